import test_tabs { BrowserTab, css, open_tab }
import ./looking { go_to, open_paused, read_book, use_tool }
import ./rules/plans { Plan, trunk_at }
import ./rules/world { World }

with test_tabs

test "the button or the key opens the book, and an empty one says how to fill it" {
  tab = open_tab("/")
  if each(true, false) { tab.click("Book") } else { tab.press("b") }
  expect tab.has_text(css(".book"), "The book is empty. To fill it,")
  tab.click("Back to the orchard")
  expect tab.count(css(".book")) == 0
}

// The book has to be open. `line` counts from 1.
fn expect_map(tab: BrowserTab, line: Int, planting: Planting) {
  map = ".book tbody tr:nth-child({line}) .map"
  expect tab.count(css("{map} > *")) == planting.trees.size + planting.hives.size
  for tree in planting.trees {
    expect tab.count(css("{map} .{tree.variety.name}[cx='{tree.at.x}'][cy='{tree.at.y}']")) == 1
  }

  for hive in planting.hives {
    expect tab.count(css("{map} rect[x='{hive.x - 60}'][y='{hive.y - 60}']")) == 1
  }
}

fn with_golden_noble() -> Planting {
  var world = World(:old_orchard, 1)
  _ = world.plant(:golden_noble, trunk_at(0, 4))
  world.planting()
}

test "a better planting comes first, with a map of its own" {
  set_time_limit(8m)
  tab = open_paused()
  go_to(tab, :autumn)
  use_tool(tab, "Golden Noble", trunk_at(0, 4))
  expect read_book(tab) == ["The old orchard 40 4 1 2,800 2,800 2,800"]
  for _ in 0..2 { go_to(tab, :autumn) }
  expect read_book(tab) == [
    "Planting 1 In the field 40 4 2 3,128 3,123 3,133",
    "The old orchard 40 4 1 2,800 2,800 2,800",
  ]

  tab.click("Book")
  expect tab.texts(css(".book th")).join(" ")
    == "Planting Map Trees Hives Harvests Average Least Most"
  expect_map(tab, 1, with_golden_noble())
  expect_map(tab, 2, Plan.old_orchard.planting())
}
