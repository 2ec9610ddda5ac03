// Helpers for tests that look at the picture.
import test_tabs { BrowserTab, TestColor, css, open_blank_tab, wait }
import ./rules/field { Point }
import ./rules/tree { Variety }
import ./rules/world { World }

// Nothing is drawn until `look`, since the tests' GPU is slow.
pub fn open_orchard(width: Int = 985, height: Int = 700) -> BrowserTab {
  tab = open_blank_tab()
  tab.add_gpu()
  tab.resize(width, height)
  tab.visit("/")
  tab.set_gpu_drawing(false)
  tab.set_frame_rate(5)
  tab
}

// Lets some time pass, and then draws a frame.
pub fn look(tab: BrowserTab, after: Duration = 0s) {
  wait(after)
  tab.set_gpu_drawing(true)
  wait(200ms)
  tab.set_gpu_drawing(false)
}

// Saves a picture in tmp/screenshots. It's for use in `stet eval`.
pub fn photograph(tab: BrowserTab, name: Str, after: Duration = 0s) {
  wait(after)
  tab.set_gpu_drawing(true)
  wait(200ms)
  tab.screenshot(name)
  tab.set_gpu_drawing(false)
}

// Where a point of the field is in the window, which shows four centimeters to a pixel at first.
pub fn in_window(at: Point) -> (F64, F64) {
  (492.5 + F64(at.x - 1850) / 4, 350 + F64(at.y - 950) / 4)
}

pub fn color_at(tab: BrowserTab, at: Point) -> TestColor {
  (x, y) = in_window(at)
  tab.color_at(css("canvas"), x, y)
}

pub fn is_green(color: TestColor) -> Bool { color.g > color.r + 15 and color.g > color.b + 10 }

pub fn is_pale(color: TestColor) -> Bool { min(color.r, min(color.g, color.b)) > 170 }

// The variety whose range of tints has this hue. Leaves, bark and shadows belong to none.
pub fn variety_shown(color: TestColor) -> Variety? {
  TestColor { r, g, b, .. } = color
  if max(r, b) < 140 { return none }
  if b > r + 10 and g > r { return :blue_pearmain }
  if b > g + 20 and r > g and b > r - 20 { return :black_oxford }
  if r <= b + 20 or r < g { return none }
  if g - b > (r - b) / 3 { :golden_noble } else { :winesap }
}

// A copy of the page's world as it is after this many ticks, if nobody has touched it.
pub fn twin_at(ticks: Int) -> World {
  var world = World(:old_orchard, 1)
  for _ in 0..ticks { world.step() }
  world
}
