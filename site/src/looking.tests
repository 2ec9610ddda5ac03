// Helpers for tests that look at the picture.
import test_tabs { BrowserTab, TestColor, css, open_blank_tab, wait }
import ./rules/field { Point }

// Nothing is drawn until `look`, since the tests' GPU is slow.
pub fn open_orchard(width: Int = 985, height: Int = 700) -> BrowserTab {
  tab = open_blank_tab()
  tab.add_gpu()
  tab.resize(width, height)
  tab.visit("/")
  tab.set_gpu_drawing(false)
  tab.set_frame_rate(5)
  tab
}

// Lets some time pass, and then draws a frame.
pub fn look(tab: BrowserTab, after: Duration = 0s) {
  wait(after)
  tab.set_gpu_drawing(true)
  wait(200ms)
  tab.set_gpu_drawing(false)
}

// Saves a picture in tmp/screenshots. It's for use in `stet eval`.
pub fn photograph(tab: BrowserTab, name: Str, after: Duration = 0s) {
  wait(after)
  tab.set_gpu_drawing(true)
  wait(200ms)
  tab.screenshot(name)
  tab.set_gpu_drawing(false)
}

// Where a point of the field is in the window, which shows four centimeters to a pixel at first.
pub fn in_window(at: Point) -> (F64, F64) {
  (492.5 + F64(at.x - 1850) / 4, 350 + F64(at.y - 950) / 4)
}

pub fn color_at(tab: BrowserTab, at: Point) -> TestColor {
  (x, y) = in_window(at)
  tab.color_at(css("canvas"), x, y)
}

pub fn is_green(color: TestColor) -> Bool { color.g > color.r + 15 and color.g > color.b + 10 }

pub fn is_pale(color: TestColor) -> Bool { min(color.r, min(color.g, color.b)) > 170 }
