// Which harvests the page enters in the book.
import test_tabs { BrowserTab, css, wait }
import ./looking { go_to, lines_of_book, notices, open_paused, read_book, use_tool }
import ./rules/field { Point }
import ./rules/plans { trunk_at }

with test_tabs

const spoiled = "The planting changed this year, so this harvest isn't in the book."
const first_harvest = "The old orchard In the field 40 4 1 2,800 2,800 2,800"
const upper_right_hive = Point(2640, 470)
const alley = Point(1850, 950)

test "each autumn enters the untouched orchard's harvest, and reading the book changes none" {
  set_time_limit(8m)
  tab = open_paused()
  expect read_book(tab) == []
  go_to(tab, :summer)
  expect read_book(tab) == []
  go_to(tab, :autumn)
  expect read_book(tab) == [first_harvest]
  go_to(tab, :autumn)
  expect read_book(tab) == ["The old orchard In the field 40 4 2 2,779 2,757 2,800"]

  // The book lies open all through the third year.
  tab.click("Autumn")
  tab.press("b")
  wait(21s)
  expect lines_of_book(tab)
    == ["The old orchard In the field 40 4 3 2,775 2,757 2,800"]
  tab.press("escape")
  expect tab.texts(css(".tally p")) == ["2,769 of 8,800 blossoms became apples · 2,757 last year"]
  expect notices(tab) == []
}

test "a harvest is entered once as autumn begins, at any pace" {
  set_time_limit(8m)
  tab = open_paused()
  go_to(tab, :summer)
  (pace, one_second) = each(("Slow motion", 4s), ("Play", 1s), ("Fast", 250ms))
  tab.click(pace)
  wait(one_second * 5)
  expect read_book(tab) == []
  wait(one_second * 2)
  expect read_book(tab) == [first_harvest]
  go_to(tab, :winter)
  expect read_book(tab) == [first_harvest]
}

test "a tree that's replaced and then put back leaves the same planting" {
  set_time_limit(8m)
  tab = open_paused()
  go_to(tab, :autumn)
  for variety in ["Golden Noble", "Winesap"] { use_tool(tab, variety, trunk_at(0, 4)) }
  go_to(tab, :autumn)
  expect read_book(tab) == ["The old orchard In the field 40 4 2 2,697 2,594 2,800"]
}

test "a tree that's felled in summer spoils that year, and the next tries what's left" {
  set_time_limit(8m)
  tab = open_paused()
  go_to(tab, :summer)
  use_tool(tab, "Clear", trunk_at(1, 5))
  go_to(tab, :autumn)
  wait(1s)
  expect tab.texts(css(".tally strong")) == ["2,619"]
  expect notices(tab) == [spoiled] and read_book(tab) == []
  go_to(tab, :autumn)
  expect read_book(tab) == ["Planting 1 In the field 39 4 1 2,359 2,359 2,359"]
}

test "a hive that's cleared in summer still counts among those that bore the harvest" {
  set_time_limit(8m)
  tab = open_paused()
  go_to(tab, :summer)
  use_tool(tab, "Clear", upper_right_hive)
  go_to(tab, :autumn)
  expect read_book(tab) == ["The old orchard 40 4 1 2,800 2,800 2,800"] and notices(tab) == []
}

test "gardening that comes to nothing doesn't spoil a spring" {
  set_time_limit(8m)
  tab = open_paused()
  use_tool(tab, "Hive", upper_right_hive)
  expect notices(tab) == ["There isn't room there."]
  use_tool(tab, "Clear", alley)
  go_to(tab, :autumn)
  expect read_book(tab) == [first_harvest] and not tab.is_visible(spoiled)
}

test "a hive that's set down in spring spoils it, even if it's cleared at once" {
  set_time_limit(8m)
  tab = open_paused()
  for tool in ["Hive", "Clear"] { use_tool(tab, tool, alley) }
  go_to(tab, :autumn)
  expect notices(tab) == [spoiled] and read_book(tab) == []
}

test "a harvest of nothing is entered, unless there were no trees" {
  set_time_limit(8m)
  (tab, is_planted) = (open_paused(), each(true, false))
  tab.click("New orchard")
  tab.click("A bare field")
  if is_planted {
    use_tool(tab, "Winesap", alley)
    use_tool(tab, "Hive", upper_right_hive)
  }

  go_to(tab, :autumn)
  expect read_book(tab).join("")
    == if is_planted { "Planting 1 In the field 1 1 1 0 0 0" } else { "" }
  expect notices(tab) == []
}
