import test_tabs { BrowserTab, css, in_row, open_tab, wait }
import ./looking { date, go_to, read_book, tree_named_at, try_a_golden_noble, use_tool }
import ./rules/plans { Plan, trunk_at }
import ./rules/world { World }

with test_tabs

test "the button or the key opens the book, and an empty one says how to fill it" {
  tab = open_tab("/")
  if each(true, false) { tab.click("Book") } else { tab.press("b") }
  expect tab.has_text(css(".book"), "The book is empty. To fill it,")
  tab.click("Back to the orchard")
  expect tab.count(css(".book")) == 0
}

// The book has to be open. `line` counts from 1.
fn expect_map(tab: BrowserTab, line: Int, planting: Planting) {
  map = ".book tbody tr:nth-child({line}) .map"
  expect tab.count(css("{map} > *")) == planting.trees.size + planting.hives.size
  for tree in planting.trees {
    expect tab.count(css("{map} .{tree.variety.name}[cx='{tree.at.x}'][cy='{tree.at.y}']")) == 1
  }

  for hive in planting.hives {
    expect tab.count(css("{map} rect[x='{hive.x - 60}'][y='{hive.y - 60}']")) == 1
  }
}

fn with_golden_noble() -> Planting {
  var world = World(:old_orchard, 1)
  _ = world.plant(:golden_noble, trunk_at(0, 4))
  world.planting()
}

test "a better planting comes first, with a map of its own" {
  set_time_limit(8m)
  tab = try_a_golden_noble()
  expect read_book(tab) == [
    "Planting 1 In the field 40 4 2 3,128 3,123 3,133",
    "The old orchard 40 4 1 2,800 2,800 2,800",
  ]

  tab.click("Book")
  expect tab.texts(css(".book th")).join(" ")
    == "Planting Map Trees Hives Harvests Average Least Most Actions"
  expect_map(tab, 1, with_golden_noble())
  expect_map(tab, 2, Plan.old_orchard.planting())
}

const question = "Give up this orchard?"

test "a planting can be planted again or removed, and its number isn't used twice" {
  set_time_limit(8m)
  tab = try_a_golden_noble()
  tab.click("Book")
  tab.click(in_row("The old orchard", "Plant again"))
  wait(1s)
  expect not tab.is_visible(question) and tab.count(css(".book")) == 0
  expect date(tab) == ["Year 1", "Spring"]
  expect tab.texts(css(".tally p")) == ["0 of 8,800 blossoms have set fruit"]
  expect tree_named_at(tab, trunk_at(0, 4)) == ["A Winesap tree."]

  use_tool(tab, "Clear", trunk_at(2, 2))
  tab.click("Book")
  tab.click(in_row("Planting 1", "Plant again"))
  expect tab.is_visible(question)
  tab.click("Keep it")
  for (answer, lines) in [("Keep it", 2), ("Remove it", 1)] {
    tab.click(in_row("Planting 1", "Remove"))
    expect tab.is_visible("Remove “Planting 1” from the book?")
    tab.click(answer)
    expect tab.count(css(".book tbody tr")) == lines
  }

  tab.press("escape")
  expect tree_named_at(tab, trunk_at(0, 4)) == ["A Winesap tree."]
  expect tree_named_at(tab, trunk_at(2, 2)) == []
  go_to(tab, :autumn)
  lines = read_book(tab)
  expect lines.size == 2 and lines.has("The old orchard 40 4 1 2,800 2,800 2,800")
  expect lines.any(line => line.starts_with("Planting 2 In the field 39 4 1 "))
}
