// Working the page with a mouse or a finger, in a window of 985 by 700.
import test_tabs { BrowserTab, css }
import ../rules/field { Point }

// This is on the grass, in the middle of the field.
pub const alley = Point(1850, 950)

pub const upper_right_hive = Point(2640, 470)

// What a test expects the window to show. `scale` is in pixels to a centimeter.
pub data Lens { center: Point, scale: F64 }

pub const whole_field = Lens { center: Point(1850, 950), scale: 0.25 }

pub fn in_window(at: Point, lens: Lens) -> (F64, F64) {
  (492.5 + F64(at.x - lens.center.x) * lens.scale, 350 + F64(at.y - lens.center.y) * lens.scale)
}

pub fn Lens.shows(self, at: Point, margin: F64 = 25) -> Bool {
  (x, y) = in_window(at, self)
  margin < x < 985 - margin and margin < y < 700 - margin
}

// Zooms in sixteen times on a point, which has to be near enough to the middle for one drag.
pub fn close_in_on(tab: BrowserTab, center: Point) -> Lens {
  for _ in 0..2 { tab.click("Zoom in") }
  point_at(tab, whole_field.center)
  tab.pointer_down()
  point_at(tab, whole_field.center, lens: Lens { center, scale: 1 })
  tab.pointer_up()
  for _ in 0..2 { tab.click("Zoom in") }
  Lens { center, scale: 4 }
}

pub fn point_at(tab: BrowserTab, at: Point, lens: Lens = whole_field) {
  (x, y) = in_window(at, lens)
  tab.point_at(css("canvas"), x, y)
}

pub fn click_at(tab: BrowserTab, at: Point) {
  point_at(tab, at)
  tab.pointer_down()
  tab.pointer_up()
}

pub fn use_tool(tab: BrowserTab, tool: Str, at: Point) {
  tab.click(tool)
  click_at(tab, at)
}

pub fn drag(tab: BrowserTab, from: Point, to: Point) {
  point_at(tab, from)
  tab.pointer_down()
  point_at(tab, to)
  tab.pointer_up()
}

pub fn touch_at(tab: BrowserTab, at: Point, finger: Int = 1) {
  (x, y) = in_window(at, whole_field)
  tab.finger_down(css("canvas"), x, y, finger: finger)
}

pub fn slide_to(tab: BrowserTab, at: Point) {
  (x, y) = in_window(at, whole_field)
  tab.finger_move(css("canvas"), x, y)
}

// Presses and lets go of whatever is at this spot of the window.
pub fn click_spot(tab: BrowserTab, spot: (F64, F64), by_touch: Bool = false) {
  front =
    [css(".confirm"), css("dialog")].first_where(modal => tab.count(modal) > 0) else css("body")
  box = tab.bounding_box(front)
  (x, y) = (spot.0 - box.x, spot.1 - box.y)
  if by_touch {
    tab.finger_down(front, x, y)
    tab.finger_up()
  } else {
    tab.point_at(front, x, y)
    tab.pointer_down()
    tab.pointer_up()
  }
}

pub fn middle_of(tab: BrowserTab, target: Str) -> (F64, F64) {
  box = tab.bounding_box(target)
  (box.x + box.width / 2, box.y + box.height / 2)
}
