import json
import test_tabs { BrowserTab, css, in_row, open_blank_tab, open_tab, wait }
import ./helpers/books { lines_of_book, read_book, try_a_golden_noble }
import ./helpers/pointing { use_tool }
import ./helpers/reading { date, tally, tree_named_at }
import ./helpers/typing { keys_to, nearby_grass, press_each }
import ./helpers/visiting { give_up_question, go_to, open_blank_orchard, visit_orchard }
import ./rules/book { book_of, lone_tree }
import ./rules/field { Point }
import ./rules/plans { trunk_at }
import ./rules/tree { Tree }
import ./rules/world { World }
import ./rules/worlds { old_orchard }

with test_tabs

test "the button or the key opens the book, and an empty one says how to fill it" {
  tab = open_tab("/")
  if each(true, false) { tab.click("Book") } else { tab.press("b") }
  expect tab.has_text(css(".book"), "The book is empty. To fill it,")
  tab.click("Back to the orchard")
  expect tab.count(css(".book")) == 0
}

// The book has to be open. `line` counts from 1.
fn expect_map(tab: BrowserTab, line: Int, planting: Planting) {
  map = ".book tbody tr:nth-child({line}) .map"
  expect tab.count(css("{map} > *")) == planting.trees.size + planting.hives.size
  for tree in planting.trees {
    expect tab.count(css("{map} .{tree.variety.name}[cx='{tree.at.x}'][cy='{tree.at.y}']")) == 1
  }

  for hive in planting.hives {
    expect tab.count(css("{map} rect[x='{hive.x - 60}'][y='{hive.y - 60}']")) == 1
  }
}

fn with_golden_noble() -> Planting {
  var world = World(:old_orchard, 1)
  _ = world.plant(:golden_noble, trunk_at(0, 4))
  world.planting()
}

test "a better planting comes first, with a map of its own" {
  set_time_limit(16m)
  tab = try_a_golden_noble()
  expect read_book(tab) == [
    "Planting 1 In the field 40 4 2 3,128 3,123 3,133",
    "The old orchard 40 4 1 2,800 2,800 2,800",
  ]

  tab.click("Book")
  expect tab.texts(css(".book th")).join(" ")
    == "Planting Map Trees Hives Harvests Average Least Most Actions"
  expect_map(tab, 1, with_golden_noble())
  expect_map(tab, 2, old_orchard)
}

test "a planting can be planted again or removed, and its number isn't used twice" {
  set_time_limit(16m)
  tab = try_a_golden_noble()
  tab.click("Book")
  tab.click(in_row("The old orchard", "Plant again"))
  wait(1s)
  expect not tab.is_visible(give_up_question) and tab.count(css(".book")) == 0
  expect date(tab) == ["Year 1", "Spring"]
  expect tally(tab) == "0 of 8,800 blossoms have set fruit"
  expect tree_named_at(tab, trunk_at(0, 4)) == "A Winesap tree."

  use_tool(tab, "Clear", trunk_at(2, 2))
  tab.click("Book")
  tab.click(in_row("Planting 1", "Plant again"))
  expect tab.is_visible(give_up_question)
  tab.click("Keep it")
  for (answer, lines) in [("Keep it", 2), ("Remove it", 1)] {
    tab.click(in_row("Planting 1", "Remove"))
    expect tab.is_visible("Remove “Planting 1” from the book?")
    tab.click(answer)
    expect tab.count(css(".book tbody tr")) == lines
  }

  tab.press("escape")
  expect tree_named_at(tab, trunk_at(0, 4)) == "A Winesap tree."
  expect tree_named_at(tab, trunk_at(2, 2)) == ""
  go_to(tab, :autumn)
  lines = read_book(tab)
  expect lines.size == 2 and lines.has("The old orchard 40 4 1 2,800 2,800 2,800")
  expect lines.any(line => line.starts_with("Planting 2 In the field 39 4 1 "))
}

// Fifty plantings of nearly as many trees as the field can hold, each with a thousand harvests.
fn fullest_book() -> Text {
  var trees = List<Tree>()
  for row in 0..7 {
    for column in 0..13 - row % 2 {
      at = Point(100 + column * 291 + row % 2 * 146, 100 + row * 253)
      trees.push(Tree { variety: Variety.all[(row + column / 2) % 4], at, seed: u16(trees.size) })
    }
  }

  entries = List.filled_by(50, k => {
    hives = List.filled_by(10, hive => Point(200 + hive * 300 + k, 1800))
    harvests = List.filled_by(1000, year => 10_000 + k * 10 + year % 3)
    json.fill(
      `{"planting":{"trees":?,"hives":?},"number":?,"harvests":?}`,
      trees,
      hives,
      k + 101,
      harvests,
    )
  })

  "\{\"entries\":[{entries.join(",")}],\"last_number\":150}"
}

pub fn open_fullest_book(width: Int, height: Int, has_touch: Bool) -> BrowserTab {
  tab = open_blank_orchard(width: width, height: height, has_touch: has_touch)
  tab.store(:local, "book", fullest_book())
  visit_orchard(tab)
  tab.click("Pause")
  tab.click("Book")
  tab
}

fn expect_no_sideways_scroll(tab: BrowserTab, width: Int) {
  expect not tab.overflows_horizontally(css("html, .book, .book div, .book table, .book td"))
  expect tab.bounding_boxes(css(".book, .book td, .book button, .map"))
    .all(box => box.x >= 0 and box.x + box.width <= F64(width))
}

test "the fullest book can be read and used on a phone, without scrolling sideways" {
  set_time_limit(16m)
  (width, height) = each((360, 640), (667, 375))
  tab = open_fullest_book(width, height, true)
  lines = lines_of_book(tab)
  expect lines.size == 50
    and lines[49]
      == "Planting 101 Trees 88 Hives 10 Harvests 1,000 Average 10,001 Least 10,000 Most 10,002"
  expect_no_sideways_scroll(tab, width)

  tab.tap(in_row("Planting 101", "Plant again"))
  tab.tap("Book")
  expect lines_of_book(tab)[49].starts_with("Planting 101 In the field ")
  for size in [320, 560, 899, 900, width] {
    tab.resize(size, height)
    expect_no_sideways_scroll(tab, size)
  }

  tab.tap(in_row("Planting 101", "Remove"))
  tab.tap("Remove it")
  expect lines_of_book(tab) == lines[..49]

  // The way out is still in sight at the end of the book, and so are a wide table's headings.
  expect 0 < tab.bounding_box("Back to the orchard").y < 100
  tab.resize(985, height)
  expect 0 < tab.bounding_box(css("th", text: "Average")).y < 150
  tab.tap("Back to the orchard")
  expect tab.count(css(".book")) == 0
}

fn tab_to(tab: BrowserTab, target: Str) {
  for _ in 0..10 {
    if tab.is_focused(target) { return }
    tab.press("tab")
  }

  panic("Tab doesn't get there")
}

test "a keyboard alone can plant from the book and empty it" {
  set_time_limit(16m)
  tab = open_blank_tab()
  tab.store(:local, "book", json.encode(book_of([(lone_tree(1), 7), (lone_tree(2), 8)])))
  tab.visit("/")
  press_each(tab, keys_to(nearby_grass) + "heb")
  tab_to(tab, in_row("Planting 1", "Plant again"))
  tab.press("enter")
  tab_to(tab, "Start over")
  tab.press("enter")
  tab.press("b")
  expect lines_of_book(tab) == ["Planting 2 1 0 1 8 8 8", "Planting 1 In the field 1 0 1 7 7 7"]

  for name in ["Planting 1", "Planting 2"] {
    tab_to(tab, in_row(name, "Remove"))
    tab.press("enter")
    tab_to(tab, "Remove it")
    tab.press("enter")
  }

  // The keys that garden stay out of the book, even when the focused line has gone.
  expect tab.has_text(css(".book"), "The book is empty.")
  press_each(tab, "ce")
  tab.press("escape")
  wait(1s)
  expect tab.count(css(".book")) == 0 and tab.texts(css(".toolbar [aria-pressed=true]")) == ["Hive"]
  expect tally(tab) == "0 of 220 blossoms have set fruit"
}
