// Presses that weren't meant for the field.
import test_tabs { BrowserTab, css, wait }
import ./looking {
  click_at, click_spot, drag, field_saved_by, go_to, middle_of, open_paused, trees_saved_by,
}
import ./rules/plans { Plan, trunk_at }

with test_tabs

test "a double click that shuts the book leaves the field and Undo alone" {
  set_time_limit(16m)
  tab = open_paused()
  go_to(tab, :autumn)
  tab.click("Clear")
  drag(tab, trunk_at(3, 0), trunk_at(3, 9))
  tab.click("Book")
  tab.double_click("Back to the orchard")
  expect trees_saved_by(tab) == 30
  tab.click("Undo")
  expect trees_saved_by(tab) == 40

  for tool in ["Clear", "Hive", "Golden Noble"] {
    tab.click(tool)
    tab.click("Book")
    tab.double_click("Plant again")
    expect field_saved_by(tab) == Plan.old_orchard.planting() and tab.is_disabled("Undo")
  }
}

test "a double click in the menu starts a whole orchard, and a later or farther click still fells" {
  set_time_limit(8m)
  tab = open_paused()
  tab.click("Clear")
  tab.click("New orchard")
  spot = middle_of(tab, "Patchwork")
  tab.double_click("Patchwork")
  expect field_saved_by(tab) == Plan.patchwork.planting() and tab.is_disabled("Undo")
  wait(1s)
  click_spot(tab, spot)
  expect trees_saved_by(tab) == 39

  for button in ["Undo", "New orchard", "Patchwork"] { tab.click(button) }
  click_at(tab, trunk_at(3, 9))
  expect field_saved_by(tab)?.trees == Plan.patchwork.trees()[..39]
}
