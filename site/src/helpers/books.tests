// Filling and reading the orchard book.
import test_tabs { BrowserTab, css }
import ../rules/plans { trunk_at }
import ./pointing { use_tool }
import ./visiting { go_to, open_paused }

// The book's line after each year of a first visit, if the orchard is left alone.
pub const first_harvest = "The old orchard In the field 40 4 1 2,800 2,800 2,800"
pub const second_harvest = "The old orchard In the field 40 4 2 2,779 2,757 2,800"
pub const third_harvest = "The old orchard In the field 40 4 3 2,775 2,757 2,800"

pub const spoiled = "The planting changed this year, so this harvest isn't in the book."

// Opens the book, and shuts it again. A line has the trees, the hives and the harvests, and then
// the average, the least and the most.
pub fn read_book(tab: BrowserTab) -> List<Text> {
  tab.click("Book")
  lines = lines_of_book(tab)
  tab.press("escape")
  lines
}

pub fn lines_of_book(tab: BrowserTab) -> List<Text> {
  tab.texts(css(".book tbody tr")).map(line => line.replace(" Plant again Remove", ""))
}

// These are the steps of README.md's example. They leave the page in its third autumn, with the
// fifth tree of the top row a Golden Noble.
pub fn try_a_golden_noble() -> BrowserTab {
  tab = open_paused()
  go_to(tab, :autumn)
  use_tool(tab, "Golden Noble", trunk_at(0, 4))
  expect read_book(tab) == ["The old orchard 40 4 1 2,800 2,800 2,800"]
  for _ in 0..2 { go_to(tab, :autumn) }
  tab
}
