// Whether the panels leave the trees in view. These find the trees by pointing at them, so they
// share no sums with the camera.
import test_tabs { BoundingBox, BrowserTab, css, open_blank_tab, wait }
import ./helpers/looking { look }
import ./helpers/pointing { click_spot }
import ./helpers/reading { subject_of_caption }
import ./helpers/saved { field_saved_by, trees_saved_by }
import ./helpers/typing { keys_to, nearby_grass, press_each }
import ./helpers/visiting { choose_plan, go_to, open_orchard, open_paused }
import ./rules/field { Point }
import ./rules/plans { Plan, trunk_at }
import ./rules/seasons { Season }
import ./rules/tree { Variety }
import ./rules/worlds { old_orchard }

with test_tabs

// No leaf of a ready-made tree is farther than this from its trunk, up or down.
const crown_reach = 210.0

// Where the middle of the field is in the window, and how many pixels there are to a centimeter.
data Framing { x: F64, y: F64, scale: F64 }

fn Framing.place(self, at: Point) -> (F64, F64) {
  (@x + F64(at.x - 1850) * @scale, @y + F64(at.y - 950) * @scale)
}

fn Framing.crowns(self) -> List<BoundingBox> {
  reach = crown_reach * @scale
  Plan.old_orchard.trees().map(tree => {
    (x, y) = @place(tree.at)
    BoundingBox { x: x - reach, y: y - reach, width: reach * 2, height: reach * 2 }
  })
}

fn panels(tab: BrowserTab) -> List<BoundingBox> { tab.bounding_boxes(css(".panel, button")) }

fn name_under_pointer(tab: BrowserTab, x: F64, y: F64) -> Text {
  tab.point_at(css("canvas"), x, y)
  subject_of_caption(tab)
}

// The edge of the crown that's at `inside`, on the way to `outside`.
fn edge_between(tab: BrowserTab, x: F64, inside: F64, outside: F64) -> F64 {
  var near = inside, far = outside
  while (far - near).abs() > 0.5 {
    halfway = (near + far) / 2
    if name_under_pointer(tab, x, halfway).is_empty() { far = halfway } else { near = halfway }
  }

  (near + far) / 2
}

// Runs the pointer up the fifth column of trees, which has a different variety in each row. It
// starts beside the hint, since a tree's family may take more room.
fn find_framing(tab: BrowserTab) -> Framing {
  tab.hover(css(".year"))
  window = tab.bounding_box(css("canvas"))
  x = window.width / 2 - 12
  top = tab.bounding_boxes(css("header .panel")).map(box => box.y + box.height).max() else 0
  bottom = tab.bounding_box(css(".caption")).y
  stops = List.filled_by(25, k => bottom - 1 - (bottom - top - 2) * F64(k) / 24)
  names = stops.map(y => name_under_pointer(tab, x, y))
  middles = ["A Winesap tree.", "A Black Oxford tree."].map(name => {
    first = names.find_where(seen => seen == name) else panic("a whole row is hidden")
    last = names.find_last_where(seen => seen == name) else first
    if first == 0 or last == 24 { panic("a row runs under a panel") }
    lower = edge_between(tab, x, stops[first], stops[first - 1])
    (lower + edge_between(tab, x, stops[last], stops[last + 1])) / 2
  })

  framing = Framing {
    x: window.width / 2,
    y: (middles[0] + middles[1]) / 2,
    scale: (middles[1] - middles[0]) / 1440,
  }

  // The pointer is left in the alley, so that the hint is back.
  expect name_under_pointer(tab, x, framing.y).is_empty()
  framing
}

fn is_in_window(box: BoundingBox, tab: BrowserTab) -> Bool {
  window = tab.bounding_box(css("canvas"))
  box.x >= 0
    and box.y >= 0
    and box.x + box.width <= window.width
    and box.y + box.height <= window.height
}

fn expect_clear_view(tab: BrowserTab) -> Framing {
  (framing, boxes) = (find_framing(tab), panels(tab))
  crowns = framing.crowns()
  expect boxes.filter(box => crowns.any(crown => crown.overlaps(box))) == []
  framing
}

// This is what "Let go" does.
fn come_to_rest(tab: BrowserTab) {
  tab.press("escape")
  wait(3s)
}

fn show_all(tab: BrowserTab) {
  tab.click("Zoom in")
  tab.click("Show all")
}

test "on a phone, no panel covers a tree in spring or autumn, at rest or with all on show" {
  set_time_limit(8m)
  (width, height) = each((360, 640), (375, 667), (390, 800), (667, 375), (844, 390))
  tab = open_paused(width: width, height: height)
  for season in [Season.spring, :autumn] {
    if season is :autumn {
      come_to_rest(tab)
      go_to(tab, :autumn)
    }

    wait(3s)
    _ = expect_clear_view(tab)
    show_all(tab)
    crowns = expect_clear_view(tab).crowns()
    expect crowns[0].x >= 0 and crowns[39].x + crowns[39].width <= F64(width)
  }

  expect tab.texts(css(".year, [aria-current], .tally strong, .figure b"))
    == ["Year 1", "Autumn", "2,800", "873", "825", "632", "470"]
  expect tab.bounding_boxes(css(".year, .tally strong, .figure, button"))
    .all(box => is_in_window(box, tab))
}

// Leaves the year paused in the second spring, when the tally has the most to say.
fn fill_the_tally(tab: BrowserTab) {
  tab.click("Pause")
  tab.click("Spring")
  wait(20s)
  (x, y) = find_framing(tab).place(trunk_at(1, 5))
  tab.click("Clear")
  tab.point_at(css("canvas"), x, y)
  tab.pointer_down()
  tab.pointer_up()
  tab.click("Follow")
  wait(1s)
  expect tab.has_text(css(".tally"), "2,800 last year") and tab.has_text(css(".tally"), "lost")
}

test "on a phone, the fullest tally covers no tree" {
  set_time_limit(8m)
  (width, height) = each((360, 640), (667, 375))
  tab = open_orchard(width: width, height: height)
  fill_the_tally(tab)
  _ = expect_clear_view(tab)
  show_all(tab)
  _ = expect_clear_view(tab)
}

test "the four pace buttons stay together on a phone" {
  set_time_limit(8m)
  tab = open_orchard(width: 360, height: 640)
  expect tab.bounding_box("Fast").y == tab.bounding_box("Pause").y
}

// Phones, tablets and laptops, and windows on each side of where the layout changes.
const windows = [
  (320, 480), (412, 915), (559, 400), (560, 320), (640, 300), (759, 600), (760, 500), (768, 1024),
  (932, 430), (980, 400), (985, 700), (1280, 700),
]

fn expect_tidy_panels(tab: BrowserTab) {
  boxes = tab.bounding_boxes(css(".panel, .corner button"))
  expect boxes.all(box => is_in_window(box, tab))
  expect not tab.overflows_horizontally(css(".panel"))
  paces = ["Pause", "Slow motion", "Play", "Fast"].map(pace => tab.bounding_box(pace))
  expect paces.all(box => box.y == paces[0].y)
  expect_undo_in_the_clear(tab)
}

fn expect_undo_in_the_clear(tab: BrowserTab) {
  undo = tab.bounding_box("Undo")
  expect tab.bounding_boxes(css(".panel, button, .toast")).filter(box => box.overlaps(undo))
    == [undo]
}

fn expect_clear_in_every_window(season: Season, has_touch: Bool) {
  tab = open_orchard(has_touch: has_touch)
  fill_the_tally(tab)
  if season is not :spring { go_to(tab, season) }

  // The felling spoiled the year, and the notice that says so is allowed to cover trees.
  if season is :autumn | :winter { tab.click("Dismiss") }
  for (width, height) in windows {
    tab.resize(width, height)
    come_to_rest(tab)
    framing = expect_clear_view(tab)
    expect_tidy_panels(tab)

    // Nor may the trees get clear by shrinking to specks.
    expect framing.scale * 1860 > min(F64(height) / 4, F64(width) / 3)
  }
}

// Between them, these two have each season's hint, and each kind of tally with each size of button.
test "with a mouse, no panel covers a tree in a window of any shape" {
  set_time_limit(16m)
  expect_clear_in_every_window(each(Season.spring, :winter), false)
}

test "with a touch screen, no panel covers a tree in a window of any shape" {
  set_time_limit(16m)
  expect_clear_in_every_window(each(Season.summer, :autumn), true)
}

test "no notice covers Undo, since the stroke that it's about may be the one to take back" {
  set_time_limit(8m)
  tab = open_paused(has_touch: each(true, false))
  press_each(tab, keys_to(nearby_grass) + "hee")
  for (width, height) in windows {
    tab.resize(width, height)
    expect tab.count(css(".toast")) == 1
    expect_undo_in_the_clear(tab)
  }
}

test "on a phone, one tap undoes a finger's drag, and no tool brings anything over a tree" {
  set_time_limit(8m)

  // These are the narrowest that a tool's button and the calendar's were, before there was Undo.
  (width, height, least_for_tool, least_for_pace) =
    each((360, 640, 34.5, 36.0), (667, 375, 36.5, 30.0))
  tab = open_paused(width: width, height: height, has_touch: true)
  go_to(tab, :autumn)
  wait(1s)
  framing = expect_clear_view(tab)
  crowns = framing.crowns()
  for tool in ["Follow"] + Variety.all.map(variety => variety.title) + ["Hive", "Clear"] {
    tab.tap(tool)
    wait(1s)
    expect panels(tab).filter(box => crowns.any(crown => crown.overlaps(box))) == []
    expect_tidy_panels(tab)
    for (buttons, least_width, least_height) in [
      (".toolbar button", least_for_tool, 44.0),
      (".calendar button", least_for_pace, 36.0),
      (".corner button", 32.0, 32.0),
    ] {
      expect tab.bounding_boxes(css(buttons))
        .all(box => box.width >= least_width and box.height >= least_height)
    }
  }

  (from, to) = (framing.place(trunk_at(1, 3)), framing.place(trunk_at(1, 6)))
  tab.finger_down(css("canvas"), from.0, from.1)
  tab.finger_move(css("canvas"), to.0, to.1)
  tab.finger_up()
  expect trees_saved_by(tab) == 36
  tab.tap("Undo")
  expect field_saved_by(tab) == old_orchard and tab.is_disabled("Undo")
}

fn expect_hives_at(tab: BrowserTab, framing: Framing) {
  look(tab)
  for hive in Plan.old_orchard.hives() {
    (x, y) = framing.place(hive)
    straw = tab.color_at(css("canvas"), x, y)
    expect straw.r > straw.g > straw.b + 30
  }
}

test "the picture is where the pointer finds it, and a change of hint or tool doesn't move it" {
  set_time_limit(8m)
  (width, height) = each((320, 480), (667, 375))
  tab = open_paused(width: width, height: height, has_touch: true)

  // Starting over gives a view of the hives before any bee is in the way.
  choose_plan(tab, :old_orchard)
  wait(1s)
  show_all(tab)
  framing = find_framing(tab)
  tab.click("Blue Pearmain")
  expect_hives_at(tab, framing)

  tab.click("Follow")
  go_to(tab, :summer)
  wait(1s)
  later = find_framing(tab)
  expect (later.y - framing.y).abs() < 0.5 and (later.scale - framing.scale).abs() * 1440 < 1
}

fn overlapping(boxes: [BoundingBox]) -> List<BoundingBox> {
  boxes.filter(box => boxes.count(other => other.overlaps(box)) > 1)
}

test "on a tablet, no button covers another or a tree, and the end of Clear can be tapped" {
  set_time_limit(8m)
  (width, height) = each((980, 700), (1024, 768), (1024, 1366))
  tab = open_orchard(width: width, height: height, has_touch: true)
  tab.tap("Pause")
  wait(3s)
  expect overlapping(tab.bounding_boxes(css("button"))) == []
  _ = expect_clear_view(tab)

  show_all(tab)
  tab.tap("Winesap")
  clear = tab.bounding_box("Clear")
  click_spot(tab, (clear.x + clear.width - 2, clear.y + clear.height / 2), by_touch: true)
  expect tab.texts(css(".toolbar [aria-pressed=true]")) == ["Clear"] and tab.is_disabled("Zoom out")
}

// The widths step through every layout, and come to each side of where one gives way to the next.
fn widths_to_try() -> List<Int> {
  List.filled_by(70, k => 320 + k * 13)
    + [360, 560, 760, 980, 1050, 1100, 1920].flat_map(width => [width - 1, width])
}

test "at any width, no button lies over another or over the toolbar, and none shrinks" {
  set_time_limit(8m)
  (tab, has_touch) = (open_blank_tab(), each(false, true))
  if has_touch { tab.add_touch_screen() }
  tab.visit("/")

  // This leaves the longest label in hand, and buttons in a notice and in a grain's story.
  press_each(tab, each("3", keys_to(trunk_at(1, 5)) + "ehe3"))
  for width in widths_to_try() {
    tab.resize(width, 700)
    buttons = tab.bounding_boxes(css("button"))
    others = tab.bounding_boxes(css(".toolbar, button:not(.toolbar *)"))
    expect (width, overlapping(buttons) + overlapping(others)) == (width, [])
    expect others.all(box => box.x >= 0 and box.x + box.width <= F64(width))
    expect tab.bounding_boxes(css(".corner button")).all(box => min(box.width, box.height) >= 32)
  }
}
