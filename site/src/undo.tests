// Undo, as a gardener meets it on the page.
import test_tabs { BrowserTab, TestColor, css, in_row, wait }
import ./book_pages { open_fullest_book }
import ./helpers/books { first_harvest, read_book, second_harvest }
import ./helpers/looking { color_at, look }
import ./helpers/pointing { alley, click_at, drag, point_at, upper_right_hive, use_tool }
import ./helpers/reading { caption, date, notices, portrait_at, tally }
import ./helpers/saved { field_saved_by, trees_saved_by }
import ./helpers/visiting { choose_plan, go_to, open_paused, reload_paused }
import ./rules/field { Point }
import ./rules/plans { trunk_at }
import ./rules/worlds { old_orchard, old_orchard_at }

with test_tabs

fn tool_and_pace(tab: BrowserTab) -> List<Text> {
  [".toolbar", ".paces"].map(group => tab.name_of(css("{group} [aria-pressed=true]")))
}

// The colors at the apples that this tree set or fathered in the first year. Picking Hive puts the
// badges away, and the wait lets a tree that's put back finish springing up.
fn colors_of_family(tab: BrowserTab, tree: Int) -> List<TestColor> {
  orchard = old_orchard_at(3000).orchard
  tab.click("Hive")
  look(tab, after: 1s)
  List
    .filled_by(orchard.seeds.size, id => id)
    .filter(id => orchard.father_of(id) is some(father) and (father == tree or id / 220 == tree))
    .map(id => color_at(tab, orchard.canopy.blossoms[id].at))
}

test "a tree that's cleared in autumn comes back with its apples, and changes no later harvest" {
  set_time_limit(16m)
  tab = open_paused()
  tab.press("u")
  expect tab.is_disabled("Undo") and field_saved_by(tab) == old_orchard
  go_to(tab, :autumn)
  use_tool(tab, "Clear", trunk_at(1, 5))
  expect read_book(tab) == ["The old orchard 40 4 1 2,800 2,800 2,800"]
  tab.click("Undo")
  expect tool_and_pace(tab) == ["Clear", "Pause"] and tab.is_disabled("Undo")
  expect portrait_at(tab, trunk_at(1, 5))
    == "A Winesap tree. It has set 181 apples, and fathered 345 on other trees."
  expect read_book(tab) == [first_harvest]
  go_to(tab, :autumn)
  expect read_book(tab) == [second_harvest]
}

test "a whole row comes back a season later, and is saved" {
  set_time_limit(16m)
  tab = open_paused()
  go_to(tab, :autumn)
  tab.click("Clear")
  drag(tab, trunk_at(0, 0), trunk_at(0, 9))
  expect trees_saved_by(tab) == 30
  go_to(tab, :winter)
  tab.press("u")
  expect field_saved_by(tab) == old_orchard and date(tab) == ["Year 1", "Winter"]
  reload_paused(tab)
  expect read_book(tab) == [first_harvest] and tab.is_disabled("Undo")
}

test "a tree that was replaced comes back with its own tint, and autumn's hint invites no slip" {
  set_time_limit(16m)
  tab = open_paused()
  go_to(tab, :autumn)
  colors = colors_of_family(tab, 4)
  tab.click("Golden Noble")
  expect caption(tab) == "Each apple has the tint of the tree that fathered it."
  click_at(tab, trunk_at(0, 4))
  expect field_saved_by(tab) != old_orchard
  tab.press("ctrl+z")
  expect colors_of_family(tab, 4) == colors and colors.size == 34
  tab.click("Follow")
  expect caption(tab)
    == "Each apple has the tint of the tree that fathered it. Click one to trace its grain."
  expect portrait_at(tab, trunk_at(0, 4))
    == "A Winesap tree. It has set 8 apples, and fathered 26 on other trees."
  go_to(tab, :autumn)
  [line] = read_book(tab) else panic("the book should have one planting")
  expect line.starts_with("The old orchard In the field 40 4 2 ")
}

test "a stroke that changes nothing doesn't count, and hives are undone too" {
  set_time_limit(16m)
  tab = open_paused()
  go_to(tab, :winter)
  use_tool(tab, "Clear", upper_right_hive)
  click_at(tab, alley)
  use_tool(tab, "Hive", trunk_at(1, 1))
  expect notices(tab) == ["There isn't room there."]
  for zoom in ["Zoom in", "Zoom out"] { tab.click(zoom) }
  expect field_saved_by(tab)?.hives.size == 3
  tab.click("Undo")
  expect read_book(tab) == [first_harvest]

  click_at(tab, alley)
  expect field_saved_by(tab)?.hives.size == 5
  tab.press("meta+z")
  expect read_book(tab) == [first_harvest]
}

test "of two clicks, only the second is undone" {
  set_time_limit(16m)
  tab = open_paused()
  go_to(tab, :winter)
  for column in 0..2 { use_tool(tab, "Clear", trunk_at(0, column)) }
  tab.click("Undo")
  expect field_saved_by(tab)?.trees == old_orchard.trees[1..] and tab.is_disabled("Undo")
  go_to(tab, :autumn)
  expect read_book(tab).count(line => line.starts_with("Planting 1 In the field 39 4 1 ")) == 1
}

test "a row that's undone leaves a bare field, with nothing to ask about" {
  set_time_limit(8m)
  tab = open_paused()
  choose_plan(tab, :bare_field)
  tab.click("Winesap")
  drag(tab, Point(400, 950), Point(3200, 950))
  wait(1s)
  expect tally(tab) == "0 of 2,200 blossoms have set fruit"
  tab.click("Undo")
  wait(1s)
  expect tally(tab) == "0 of 0 blossoms have set fruit"
  choose_plan(tab, :patchwork)
  wait(1s)
  expect tally(tab) == "0 of 8,800 blossoms have set fruit"
}

test "Undo outlasts a look at the book, but not the year or the orchard" {
  set_time_limit(16m)
  tab = open_paused()
  go_to(tab, :winter)
  use_tool(tab, "Clear", trunk_at(1, 5))
  tab.click("Book")
  for key in ["u", "escape"] { tab.press(key) }
  expect tab.is_enabled("Undo")
  go_to(tab, :spring)
  tab.press("u")
  expect tab.is_disabled("Undo") and trees_saved_by(tab) == 39

  for is_from_book in [false, true] {
    click_at(tab, trunk_at(2, 2))
    expect tab.is_enabled("Undo")
    if is_from_book {
      tab.click("Book")
      tab.click(in_row("The old orchard", "Plant again"))
    } else {
      choose_plan(tab, :patchwork)
    }

    tab.click("Start over")
    expect tab.is_disabled("Undo")
  }
}

test "a tree that's felled in summer and put back in autumn is bare, and the year stays spoiled" {
  set_time_limit(16m)
  tab = open_paused()
  go_to(tab, :summer)
  use_tool(tab, "Clear", trunk_at(1, 5))
  go_to(tab, :autumn)
  tab.click("Play")
  tab.click("Undo")
  expect tool_and_pace(tab) == ["Clear", "Play"] and field_saved_by(tab) == old_orchard
  wait(1s)
  expect tally(tab) == "2,619 of 8,580 blossoms became apples" and read_book(tab) == []
  expect portrait_at(tab, trunk_at(1, 5))
    == "A Winesap tree. It has set 0 apples, and fathered 345 on other trees."
}

test "one drag over the fullest field is undone whole, though it used up the year's trees" {
  set_time_limit(16m)
  tab = open_fullest_book(985, 700, false)
  tab.click(in_row("Planting 150", "Plant again"))
  before = field_saved_by(tab)
  tab.click("Winesap")
  point_at(tab, Point(100, 100))
  tab.pointer_down()
  for variety in ["1", "2"] {
    tab.press(variety)
    for row in 0..7 {
      for x in [100, 3600] { point_at(tab, Point(x, 100 + row * 253)) }
    }
  }

  tab.pointer_up()
  expect notices(tab) == ["The nursery has no more trees until next spring."]
  expect field_saved_by(tab) != before
  tab.click("Undo")
  expect field_saved_by(tab) == before and before?.trees.size == 88
}

test "a tree that's felled before the bees wake and put back in summer has missed the bloom" {
  set_time_limit(16m)
  tab = open_paused()
  choose_plan(tab, :old_orchard)
  use_tool(tab, "Clear", trunk_at(1, 5))
  go_to(tab, :summer)
  tab.click("Undo")
  go_to(tab, :autumn)
  expect notices(tab) == [] and tally(tab).ends_with(" of 8,580 blossoms became apples")
  expect portrait_at(tab, trunk_at(1, 5))
    == "A Winesap tree. It has set 0 apples, and fathered 0 on other trees."
  [line] = read_book(tab) else panic("the book should have one planting")
  expect line.starts_with("Planting 1 39 4 1 ")

  go_to(tab, :autumn)
  expect tally(tab).contains(" of 8,800 blossoms became apples")
  lines = read_book(tab)
  expect lines.size == 2 and lines.has(line)
  expect lines.any(other => other.starts_with("The old orchard In the field 40 4 1 "))
}

test "Undo waits for any press on the field to be let go, even with Follow in hand" {
  set_time_limit(8m)
  tab = open_paused()
  use_tool(tab, "Clear", trunk_at(0, 0))
  tab.click("Follow")
  point_at(tab, alley)
  tab.pointer_down()
  tab.press("u")
  expect trees_saved_by(tab) == 39 and tab.is_enabled("Undo")
  tab.pointer_up()
  tab.press("u")
  expect trees_saved_by(tab) == 40
}
