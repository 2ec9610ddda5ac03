// Presses that weren't meant for the field.
import json
import test_tabs { BoundingBox, BrowserTab, css, in_row, open_blank_tab, open_tab, role, wait }
import ./helpers/pointing { click_at, click_spot, drag, middle_of }
import ./helpers/reading { date, notices }
import ./helpers/saved { field_saved_by, trees_saved_by }
import ./helpers/typing { keys_to, nearby_grass, press_each }
import ./helpers/visiting { choose_plan, go_to, open_paused }
import ./rules/book { book_of, lone_tree }
import ./rules/field { Point }
import ./rules/garden { Refusal }
import ./rules/plans { Plan, trunk_at }
import ./rules/worlds { old_orchard }

with test_tabs

test "a double click that shuts the book leaves the field and Undo alone" {
  set_time_limit(16m)
  tab = open_paused()
  go_to(tab, :autumn)
  tab.click("Clear")
  drag(tab, trunk_at(3, 0), trunk_at(3, 9))
  tab.click("Book")
  tab.double_click("Back to the orchard")
  expect trees_saved_by(tab) == 30
  tab.click("Undo")
  expect trees_saved_by(tab) == 40

  for tool in ["Clear", "Hive", "Golden Noble"] {
    tab.click(tool)
    tab.click("Book")
    tab.double_click("Plant again")
    expect field_saved_by(tab) == old_orchard and tab.is_disabled("Undo")
  }
}

test "a double click in the menu starts a whole orchard, and a later or farther click still fells" {
  set_time_limit(8m)
  tab = open_paused()
  tab.click("Clear")
  tab.click("New orchard")
  spot = middle_of(tab, "Patchwork")
  tab.double_click("Patchwork")
  expect field_saved_by(tab) == Plan.patchwork.planting() and tab.is_disabled("Undo")
  wait(1s)
  click_spot(tab, spot)
  expect trees_saved_by(tab) == 39

  tab.click("Undo")
  choose_plan(tab, :patchwork)
  click_at(tab, trunk_at(3, 9))
  expect field_saved_by(tab)?.trees == Plan.patchwork.trees()[..39]
}

// All that can lie over the field and be shut, with where a click might do that.
table Cover | selector: Str     | spots: Str {
  book      | ".book"           | ".book header button, .book tr:nth-child(3) button, .undo"
  guide     | ".guide"          | ".guide > button, .undo"
  menu      | "[role=menu]"     | "[role=menuitem]:nth-last-child(2), .undo, canvas"
  question  | ".confirm"        | ".confirm button"
  removal   | ".confirm"        | ".confirm button"
  notice    | ".toast"          | ".toast button"
  story     | ".caption button" | ".caption button:last-child"
  tip       | "[role=tooltip]"  | "[role=tooltip]"
}

// This is at the edge of the sixth tree of the second row.
const near_a_blossom = Point(1900, 700)

// Leaves a stroke to undo, and a planting that the page would ask before giving up.
fn bring_up(tab: BrowserTab, cover: Cover) {
  tab.store(:local, "book", json.encode(book_of(List.filled_by(6, k => (lone_tree(k), Size(9))))))
  tab.store(:local, "field", none)
  tab.reload()
  press_each(tab, keys_to(nearby_grass) + "he")
  match cover {
    :book | :removal => tab.click("Book")
    :guide => tab.click("How it works")
    :menu | :question => tab.click("New orchard")
    :notice => tab.press("e")
    :story => press_each(tab, keys_to(near_a_blossom, from: nearby_grass) + "fe")
    :tip => tab.hover("Clear")
  }

  if cover is :guide { tab.focus("Back to the orchard") }
  if cover is :question { tab.click("Patchwork") }
  if cover is :removal { tab.click(in_row("Planting 1", "Remove")) }
  wait(1s)
}

// A tool that changes nothing still shows that it was used, by a refusal or a grain's story.
fn state_of_field(tab: BrowserTab) -> (Text?, Bool, List<Text>, Int) {
  (
    tab.stored(:local, "field"),
    tab.is_disabled(css(".undo")),
    notices(tab),
    tab.count(css(".caption button")),
  )
}

// With no GPU the world stands still, so only a press can change anything.
test "whatever a click shuts, and wherever, pressing there again at once does nothing to the field" {
  set_time_limit(16m)
  (cover, (width, height, by_touch)) = (each(Cover.all), each((1280, 800, false), (360, 640, true)))

  // A finger brings up no tip.
  if cover is :tip and by_touch { return }
  tab = open_blank_tab()
  if by_touch { tab.add_touch_screen() }
  tab.resize(width, height)
  tab.visit("/")
  bring_up(tab, cover)
  var shuttings = 0
  for k, box in tab.bounding_boxes(css(cover.spots)) {
    spot = (box.x + box.width / 2, box.y + box.height / 2)
    if k > 0 { bring_up(tab, cover) }
    planting = field_saved_by(tab)
    click_spot(tab, spot, by_touch: by_touch)
    if tab.count(css(cover.selector)) > 0 { continue }
    shuttings += 1

    // The first click may start an orchard, but it doesn't reach what lay beneath it either.
    expect [planting, Plan.patchwork.planting(), lone_tree(2)].has(field_saved_by(tab))
    before = state_of_field(tab)
    for tool in ["c", "h", "2", "f"] {
      wait(100ms)
      tab.press(tool)
      click_spot(tab, spot, by_touch: by_touch)
      expect state_of_field(tab) == before
    }
  }

  expect shuttings > 0
}

fn shared_spot(tab: BrowserTab, these: [BoundingBox], others: Str) -> (F64, F64) {
  for a in these {
    b = tab.bounding_boxes(css(others)).first_where(box => box.overlaps(a)) else continue
    return (
      (max(a.x, b.x) + min(a.x + a.width, b.x + b.width)) / 2,
      (max(a.y, b.y) + min(a.y + a.height, b.y + b.height)) / 2,
    )
  }

  panic("none lies over another")
}

test "a double click doesn't go on to the button that takes the first one's place" {
  set_time_limit(8m)
  tab = open_tab("/")
  tab.resize(390, 400)
  bring_up(tab, :menu)
  (items, planting) = (tab.bounding_boxes(role(:menuitem)), field_saved_by(tab))
  tab.click("Patchwork")
  on_both = shared_spot(tab, items, ".confirm .danger")
  bring_up(tab, :menu)
  for _ in 0..2 { click_spot(tab, on_both) }
  expect tab.is_visible("Start over") and field_saved_by(tab) == planting

  bring_up(tab, :removal)
  spot = shared_spot(tab, tab.bounding_boxes(css(".confirm button")), ".book .row > :first-child")
  for _ in 0..2 { click_spot(tab, spot) }
  expect tab.count(css(".book")) == 1 and tab.count(css(".confirm")) == 0
}

test "a press is only ignored within half a second and 20 pixels of a click that shut something" {
  set_time_limit(8m)
  tab = open_tab("/")
  press_each(tab, "c")
  for (delay, across, down, is_ignored) in [
    (500ms, 12.0, 16.0, true),
    (501ms, 0.0, 0.0, false),
    (0ms, 15.0, 15.0, false),
  ] {
    tab.click("New orchard")
    click_spot(tab, (680, 324))
    wait(delay)
    click_spot(tab, (680 + across, 324 + down))
    expect tab.is_disabled("Undo") == is_ignored
    tab.press("u")
    wait(1s)
  }

  // The first of these two clicks is on a panel that stays.
  tab.press("h")
  hint = tab.bounding_box(css(".caption"))
  for y in [hint.y + 5, hint.y - 5] { click_spot(tab, (640, y)) }
  expect notices(tab) == [Refusal.outside.reason]
}

test "the press that's ignored can't drag a tool along, or hurry the year on" {
  set_time_limit(8m)
  tab = open_paused()
  tab.click("Clear")
  tab.click("New orchard")
  click_spot(tab, (121, 530))
  drag(tab, trunk_at(3, 0), trunk_at(3, 9))
  expect tab.is_disabled("Undo")

  spot = middle_of(tab, "Summer")
  tab.click("Book")
  for _ in 0..2 { click_spot(tab, spot) }
  wait(4s)
  expect tab.count(css(".book")) == 0 and date(tab) == ["Year 1", "Spring"]
}
