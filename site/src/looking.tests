// Helpers for tests that look at the picture.
import json
import shading { Vec2 }
import test_tabs { BrowserTab, TestColor, becomes_true, css, open_blank_tab, wait }
import ./rules/field { Point }
import ./rules/planting { Planting }
import ./rules/plans { trunk_at }
import ./rules/seasons { Season }
import ./rules/tree { Variety }

const frame = 200ms

// Nothing is drawn until `look`, since the tests' GPU is slow.
pub fn open_orchard(width: Int = 985, height: Int = 700, has_touch: Bool = false) -> BrowserTab {
  tab = open_blank_orchard(width: width, height: height, has_touch: has_touch)
  visit_orchard(tab)
  tab
}

pub fn open_blank_orchard(
  width: Int = 985,
  height: Int = 700,
  has_touch: Bool = false,
) -> BrowserTab {
  tab = open_blank_tab()
  if has_touch { tab.add_touch_screen() }
  tab.add_gpu()
  tab.resize(width, height)
  tab
}

pub fn visit_orchard(tab: BrowserTab) {
  tab.visit("/")
  tab.set_gpu_drawing(false)
  tab.set_frame_rate(5)
}

pub fn reload_paused(tab: BrowserTab) {
  tab.reload()
  tab.set_gpu_drawing(false)
  tab.set_frame_rate(5)
  tab.click("Pause")
}

// Leaves the year paused, three seconds into this season.
pub fn pause_in(tab: BrowserTab, season: Season) {
  tab.click("Pause")
  tab.click(season.title)
  expect becomes_true(20s, () => tab.texts(css("[aria-current]")) == [season.title])
  wait(1200ms)
}

pub fn date(tab: BrowserTab) -> List<Text> { tab.texts(css(".year, [aria-current=time]")) }

pub fn open_paused(width: Int = 985, height: Int = 700, has_touch: Bool = false) -> BrowserTab {
  tab = open_orchard(width: width, height: height, has_touch: has_touch)
  tab.click("Pause")
  tab
}

// Clicks a season, even the one that it is already, and waits until the hurrying is over.
pub fn go_to(tab: BrowserTab, season: Season) {
  tab.click(season.title)
  has_arrived = "Hurry on to next year's {season.name}"
  expect becomes_true(20s, () => tab.attribute(season.title, "data-tip") != has_arrived)
  expect becomes_true(20s, () => tab.attribute(season.title, "data-tip") == has_arrived)
}

// Opens the book, and shuts it again. A line has the trees, the hives and the harvests, and then
// the average, the least and the most.
pub fn read_book(tab: BrowserTab) -> List<Text> {
  tab.click("Book")
  lines = lines_of_book(tab)
  tab.press("escape")
  lines
}

pub fn lines_of_book(tab: BrowserTab) -> List<Text> {
  tab.texts(css(".book tbody tr")).map(line => line.replace(" Plant again Remove", ""))
}

// Leaves the page in its third autumn, with the fifth tree of the top row a Golden Noble.
pub fn try_a_golden_noble() -> BrowserTab {
  tab = open_paused()
  go_to(tab, :autumn)
  use_tool(tab, "Golden Noble", trunk_at(0, 4))
  expect read_book(tab) == ["The old orchard 40 4 1 2,800 2,800 2,800"]
  for _ in 0..2 { go_to(tab, :autumn) }
  tab
}

pub fn tree_named_at(tab: BrowserTab, at: Point) -> List<Text> {
  tab.click("Follow")
  point_at(tab, at)
  tab.texts(css(".caption b"))
}

pub fn field_saved_by(tab: BrowserTab) -> Planting? {
  json.try_decode<Planting>(try tab.stored(:local, "field"))
}

pub fn trees_saved_by(tab: BrowserTab) -> Int? { field_saved_by(tab)?.trees.size }

pub fn notices(tab: BrowserTab) -> List<Text> {
  tab.texts(css(".toast")).map(notice => notice.replace(" ×", ""))
}

// Lets some time pass, and draws only the last frame of it.
pub fn look(tab: BrowserTab, after: Duration = frame) {
  wait(after - frame)
  tab.set_gpu_drawing(true)
  wait(frame)
  tab.set_gpu_drawing(false)
}

// Saves a picture in tmp/screenshots. It's for use in `stet eval`.
pub fn photograph(tab: BrowserTab, name: Str, after: Duration = frame) {
  wait(after - frame)
  tab.set_gpu_drawing(true)
  wait(frame)
  tab.screenshot(name)
  tab.set_gpu_drawing(false)
}

// What a test expects the window to show. `scale` is in pixels to a centimeter.
pub data Lens { center: Point, scale: F64 }

const whole_field = Lens { center: Point(1850, 950), scale: 0.25 }

fn in_window(at: Point, lens: Lens) -> (F64, F64) {
  (492.5 + F64(at.x - lens.center.x) * lens.scale, 350 + F64(at.y - lens.center.y) * lens.scale)
}

pub fn Lens.shows(self, at: Point, margin: F64 = 25) -> Bool {
  (x, y) = in_window(at, self)
  margin < x < 985 - margin and margin < y < 700 - margin
}

pub fn point_at(tab: BrowserTab, at: Point, lens: Lens = whole_field) {
  (x, y) = in_window(at, lens)
  tab.point_at(css("canvas"), x, y)
}

pub fn click_at(tab: BrowserTab, at: Point) {
  point_at(tab, at)
  tab.pointer_down()
  tab.pointer_up()
}

// Presses and lets go of whatever is at this spot of the window.
pub fn click_spot(tab: BrowserTab, spot: (F64, F64), by_touch: Bool = false) {
  front =
    [css(".confirm"), css("dialog")].first_where(modal => tab.count(modal) > 0) else css("body")
  box = tab.bounding_box(front)
  (x, y) = (spot.0 - box.x, spot.1 - box.y)
  if by_touch {
    tab.finger_down(front, x, y)
    tab.finger_up()
  } else {
    tab.point_at(front, x, y)
    tab.pointer_down()
    tab.pointer_up()
  }
}

pub fn middle_of(tab: BrowserTab, target: Str) -> (F64, F64) {
  box = tab.bounding_box(target)
  (box.x + box.width / 2, box.y + box.height / 2)
}

pub fn use_tool(tab: BrowserTab, tool: Str, at: Point) {
  tab.click(tool)
  click_at(tab, at)
}

pub fn touch_at(tab: BrowserTab, at: Point, finger: Int = 1) {
  (x, y) = in_window(at, whole_field)
  tab.finger_down(css("canvas"), x, y, finger: finger)
}

pub fn slide_to(tab: BrowserTab, at: Point) {
  (x, y) = in_window(at, whole_field)
  tab.finger_move(css("canvas"), x, y)
}

pub fn drag(tab: BrowserTab, from: Point, to: Point) {
  point_at(tab, from)
  tab.pointer_down()
  point_at(tab, to)
  tab.pointer_up()
}

pub fn press_each(tab: BrowserTab, letters: Str) {
  for letter in letters.chars { tab.press("{letter}") }
}

// `offset` is for places between one whole centimeter and the next.
pub fn color_at(
  tab: BrowserTab,
  at: Point,
  lens: Lens = whole_field,
  offset: Vec2 = Vec2.zero(),
) -> TestColor {
  (x, y) = in_window(at, lens)
  tab.color_at(css("canvas"), x + F64(offset.x) * lens.scale, y + F64(offset.y) * lens.scale)
}

// Zooms in sixteen times on a point, which has to be near enough to the middle for one drag.
pub fn close_in_on(tab: BrowserTab, center: Point) -> Lens {
  for _ in 0..2 { tab.click("Zoom in") }
  point_at(tab, whole_field.center)
  tab.pointer_down()
  point_at(tab, whole_field.center, lens: Lens { center, scale: 1 })
  tab.pointer_up()
  for _ in 0..2 { tab.click("Zoom in") }
  Lens { center, scale: 4 }
}

pub fn is_dark(color: TestColor) -> Bool { max(color.r, max(color.g, color.b)) < 90 }

pub fn is_green(color: TestColor) -> Bool { color.g > color.r + 15 and color.g > color.b + 10 }

pub fn is_pale(color: TestColor) -> Bool { min(color.r, min(color.g, color.b)) > 170 }

// The variety whose range of tints has this hue. Leaves, bark and shadows belong to none.
pub fn variety_shown(color: TestColor) -> Variety? {
  TestColor { r, g, b, .. } = color
  if max(r, b) < 140 { return none }
  if b > r + 10 and g > r { return :blue_pearmain }
  if b > g + 20 and r > g and b > r - 20 { return :black_oxford }
  if r <= b + 20 or r < g { return none }
  if g - b > (r - b) / 3 { :golden_noble } else { :winesap }
}
