// Which harvests the page enters in the book, and what the browser keeps.
import json
import random
import test_tabs { BrowserTab, css, in_row, open_blank_tab, open_tab, wait }
import ./helpers/books {
  first_harvest, lines_of_book, read_book, second_harvest, spoiled, third_harvest,
  try_a_golden_noble,
}
import ./helpers/pointing { alley, click_at, drag, upper_right_hive, use_tool }
import ./helpers/reading { date, notices, tally, tree_named_at }
import ./helpers/saved { field_saved_by, unreadable }
import ./helpers/typing { keys_to, nearby_grass, press_each }
import ./helpers/visiting {
  choose_plan, give_up_question, go_to, open_blank_orchard, open_paused, reload_paused,
  visit_orchard,
}
import ./rules/book { book_of, lone_tree }
import ./rules/planting { row_of, saved_planting }
import ./rules/field { Point }
import ./rules/plans { Plan, trunk_at }
import ./rules/worlds { old_orchard }

with test_tabs

test "each autumn enters the untouched orchard's harvest, and reading the book changes none" {
  set_time_limit(16m)
  tab = open_paused()
  expect read_book(tab) == []
  go_to(tab, :summer)
  expect read_book(tab) == []
  go_to(tab, :autumn)
  expect read_book(tab) == [first_harvest]
  go_to(tab, :autumn)
  expect read_book(tab) == [second_harvest]

  // The book lies open all through the third year.
  tab.click("Autumn")
  tab.press("b")
  wait(21s)
  expect lines_of_book(tab) == [third_harvest]
  tab.press("escape")
  expect tally(tab) == "2,769 of 8,800 blossoms became apples · 2,757 last year"
  expect notices(tab) == []
}

test "a harvest is entered once as autumn begins, at any pace" {
  set_time_limit(16m)
  tab = open_paused()
  go_to(tab, :summer)
  (pace, one_second) = each(("Slow motion", 4s), ("Play", 1s), ("Fast", 250ms))
  tab.click(pace)
  wait(one_second * 5)
  expect read_book(tab) == []
  wait(one_second * 2)
  expect read_book(tab) == [first_harvest]
  go_to(tab, :winter)
  expect read_book(tab) == [first_harvest]
}

test "a tree that's replaced and then put back leaves the same planting" {
  set_time_limit(16m)
  tab = open_paused()
  go_to(tab, :autumn)
  for variety in ["Golden Noble", "Winesap"] { use_tool(tab, variety, trunk_at(0, 4)) }
  go_to(tab, :autumn)
  expect read_book(tab) == ["The old orchard In the field 40 4 2 2,697 2,594 2,800"]
}

test "a tree that's felled in summer spoils that year, and the next tries what's left" {
  set_time_limit(16m)
  tab = open_paused()
  go_to(tab, :summer)
  use_tool(tab, "Clear", trunk_at(1, 5))
  go_to(tab, :autumn)
  wait(1s)
  expect tab.texts(css(".tally strong")) == ["2,619"]
  expect notices(tab) == [spoiled] and read_book(tab) == []
  go_to(tab, :autumn)
  expect read_book(tab) == ["Planting 1 In the field 39 4 1 2,359 2,359 2,359"]
}

test "a hive that's cleared in summer still counts among those that bore the harvest" {
  set_time_limit(16m)
  tab = open_paused()
  go_to(tab, :summer)
  use_tool(tab, "Clear", upper_right_hive)
  go_to(tab, :autumn)
  expect read_book(tab) == ["The old orchard 40 4 1 2,800 2,800 2,800"] and notices(tab) == []
}

test "gardening that comes to nothing doesn't spoil a spring" {
  set_time_limit(16m)
  tab = open_paused()
  use_tool(tab, "Hive", upper_right_hive)
  expect notices(tab) == ["There isn't room there."]
  use_tool(tab, "Clear", alley)
  go_to(tab, :autumn)
  expect read_book(tab) == [first_harvest] and not tab.is_visible(spoiled)
}

test "a hive that's set down in spring spoils it, even if it's cleared at once" {
  set_time_limit(16m)
  tab = open_paused()
  for tool in ["Hive", "Clear"] { use_tool(tab, tool, alley) }
  go_to(tab, :autumn)
  expect notices(tab) == [spoiled] and read_book(tab) == []
}

test "a harvest of nothing is entered, unless there were no trees" {
  set_time_limit(16m)
  (tab, is_planted) = (open_paused(), each(true, false))
  choose_plan(tab, :bare_field)
  if is_planted {
    use_tool(tab, "Winesap", alley)
    use_tool(tab, "Hive", upper_right_hive)
  }

  go_to(tab, :autumn)
  expect read_book(tab).join("")
    == if is_planted { "Planting 1 In the field 1 1 1 0 0 0" } else { "" }
  expect notices(tab) == []
}

const cannot_save = "This browser can't save, so the book only lasts for this visit."

fn saved_book_of(tab: BrowserTab) -> Book {
  Book.read(tab.stored(:local, "book") else "") else Book()
}

fn harvests_saved_by(tab: BrowserTab) -> List<List<Size>> {
  saved_book_of(tab).entries.map(entry => entry.harvests)
}

test "a reload keeps the book and the field, and two tabs keep each other's harvests" {
  set_time_limit(16m)
  tab = try_a_golden_noble()
  use_tool(tab, "Clear", upper_right_hive)
  (lines, planting) = (read_book(tab), field_saved_by(tab))
  reload_paused(tab)
  expect tab.browser_messages() == [] and notices(tab) == []
  expect date(tab) == ["Year 1", "Spring"] and read_book(tab) == lines and lines.size == 2
  expect tree_named_at(tab, trunk_at(0, 4)) == "A Golden Noble tree."
  expect field_saved_by(tab) == planting and planting?.hives.size == 3

  // No time passes between these clicks, so autumn begins in both tabs on the same frame.
  second = open_paused()
  for either in [tab, second] { either.click("Autumn") }
  wait(14s)
  harvests = [tab, second].map(either => either.texts(css(".tally strong"))[0].replace(",", ""))
  reload_paused(tab)
  expect read_book(tab).count(line => line.starts_with("Planting 2 In the field 40 3 2 ")) == 1
  expect read_book(second) == read_book(tab)
  expect harvests_saved_by(tab)[2].map(apples => "{apples}").sorted() == harvests.sorted()
}

test "neither a second tab nor a reload replays the first harvest" {
  set_time_limit(16m)
  (first, second) = (open_paused(), open_paused())
  first.close()
  go_to(second, :autumn)
  reload_paused(second)
  go_to(second, :autumn)
  [harvests] = harvests_saved_by(second) else panic("the book should have one planting")
  expect harvests.size == 2 and harvests[0] != harvests[1] and not harvests.has(2800)
}

test "a full book turns another planting away, and still takes one of its own" {
  set_time_limit(16m)
  tab = open_paused()
  tab.store(:local, "book", json.encode(book_of(List.filled_by(50, k => (lone_tree(k), Size(9))))))
  for step in [50, 7] {
    tab.store(:local, "field", json.encode(lone_tree(step)))
    reload_paused(tab)
    go_to(tab, :autumn)
    lines = read_book(tab)
    expect lines.size == 50
    if step == 50 {
      expect notices(tab) == ["The book is full, so this harvest isn't in it."]
      expect lines.all(line => line.ends_with(" 1 0 1 9 9 9"))
    } else {
      expect notices(tab) == [] and lines.last() == "Planting 8 In the field 1 0 2 5 0 9"
    }
  }
}

fn open_with(key: Str, saved: Str) -> BrowserTab {
  tab = open_blank_tab()
  tab.store(:local, key, saved)
  tab.visit("/")
  wait(1s)
  tab
}

test "a saved field that's rubbish or impossible gives way to the old orchard" {
  saved = each(
    "rubbish",
    "",
    "null",
    saved_planting([(500, 500), (600, 500)], []),
    saved_planting([(500, 500)], row_of(11)),
  )

  tab = open_with("field", saved)
  expect notices(tab) == [unreadable] and field_saved_by(tab) == old_orchard
  expect tally(tab) == "0 of 8,800 blossoms have set fruit"
  tab.reload()
  expect notices(tab) == []
}

test "what can't be read of a saved book isn't listed, and the page says so" {
  whole = json.encode(book_of([(lone_tree(1), 7), (lone_tree(2), 8)]))
  (saved, names, said): (Text, List<Text>, List<Text>) = each(
    (whole, ["Planting 2", "Planting 1"], []),
    (whole.replace(`"x":501`, `"x":50`), ["Planting 2"], [unreadable]),
    (whole.first_bytes(60), [], [unreadable]),
  )

  tab = open_with("book", saved)
  tab.click("Book")
  expect notices(tab) == said and tab.texts(css(".book td b")) == names
}

fn open_with_storage_full() -> BrowserTab {
  tab = open_blank_orchard()
  tab.set_storage_full(true)
  visit_orchard(tab)
  tab.click("Pause")
  tab
}

test "if the browser won't save, the page says so once, keeps the book and asks before closing" {
  set_time_limit(16m)
  tab = open_with_storage_full()
  expect notices(tab) == [cannot_save]
  for line in [first_harvest, second_harvest, third_harvest] {
    go_to(tab, :autumn)
    expect read_book(tab) == [line] and notices(tab) == []
  }

  tab.reload()
  expect tab.browser_messages() == ["Leave site?"]
}

test "closing stops asking once the browser has saved again" {
  tab = open_tab("/")
  tab.set_storage_full(true)
  press_each(tab, keys_to(nearby_grass) + "he")
  expect notices(tab) == [cannot_save]
  wait(11s)
  tab.set_storage_full(false)
  press_each(tab, "ce")
  is_full_again = each(true, false)
  tab.set_storage_full(is_full_again)
  press_each(tab, "he")
  expect notices(tab) == []
  tab.reload()
  expect tab.browser_messages().size == if is_full_again { 1 } else { 0 }
}

test "of two tabs' fields, the one that was last changed or started afresh is saved" {
  (first, second) = (open_tab("/"), open_tab("/"))
  press_each(second, keys_to(nearby_grass) + "he")
  wait(1s)
  expect field_saved_by(first)?.hives.size == 5
  choose_plan(first, :old_orchard)
  wait(1s)
  expect field_saved_by(second) == old_orchard
}

// A tab that's busy with a frame doesn't hear another's save, and so may save over it.
test "a harvest that another tab saves over at the same moment is entered again, and only once" {
  set_time_limit(16m)
  tab = open_paused()
  go_to(tab, :autumn)
  tab.store(:local, "book", json.encode(book_of([(old_orchard, 2700)])))
  wait(200ms)
  expect harvests_saved_by(tab) == [[2700, 2800]]

  // This time the other tab had heard, so the harvest is already there.
  tab.store(:local, "book", (tab.stored(:local, "book") else "").replace("2800]", "2800,2900]"))
  wait(200ms)
  expect harvests_saved_by(tab) == [[2700, 2800, 2900]]

  // A book that's wiped later on stays wiped.
  wait(6s)
  tab.store(:local, "book", none)
  wait(200ms)
  expect read_book(tab) == []
}

// Each tab has a field of its own.
fn listed_by(tab: BrowserTab) -> List<Text> {
  read_book(tab).map(line => line.replace(" In the field", ""))
}

test "a harvest that couldn't be saved is saved with the next, beside another tab's" {
  set_time_limit(16m)
  first = open_with_storage_full()
  go_to(first, :autumn)
  first.set_storage_full(false)
  second = open_paused()
  choose_plan(second, :patchwork)
  go_to(second, :autumn)
  go_to(first, :autumn)
  lines = listed_by(first)
  expect lines.size == 2 and lines[0].starts_with("Patchwork 40 4 1 ")
  expect lines[1] == "The old orchard 40 4 2 2,779 2,757 2,800" and listed_by(second) == lines

  reload_paused(first)
  expect first.browser_messages() == [] and listed_by(first) == lines
  expect field_saved_by(first) == Plan.patchwork.planting()
}

test "of two plantings that were given one number, the one that was saved first keeps it" {
  set_time_limit(16m)
  first = open_with_storage_full()
  go_to(first, :autumn)
  use_tool(first, "Clear", trunk_at(0, 4))
  go_to(first, :autumn)
  expect listed_by(first).any(line => line.starts_with("Planting 1 39 4 1 "))
  first.set_storage_full(false)
  second = open_paused()
  choose_plan(second, :old_orchard)
  for column in [1, 2] { use_tool(second, "Clear", trunk_at(3, column)) }
  go_to(second, :autumn)
  go_to(first, :autumn)
  lines = listed_by(first)
  expect lines.size == 3 and listed_by(second) == lines
  for start in ["The old orchard 40 4 1 ", "Planting 1 38 4 1 ", "Planting 2 39 4 2 "] {
    expect lines.any(line => line.starts_with(start))
  }
}

// A tree with no bees makes for a quick year. `place` tells one such planting from another.
fn try_lone_tree(tab: BrowserTab, place: Int) {
  tab.press("c")
  drag(tab, Point(400, 500), Point(700, 500))
  tab.press("1")
  click_at(tab, Point(500 + place * 4, 500))
  go_to(tab, :autumn)
}

fn open_bare_field() -> BrowserTab {
  tab = open_blank_orchard()
  tab.store(:local, "field", json.encode(Plan.bare_field.planting()))
  visit_orchard(tab)
  tab.click("Pause")
  tab
}

test "however storage comes and goes, two tabs end up with every harvest once, under its planting" {
  set_time_limit(32m)
  var rng = random.new(each(1, 2, 3))
  tabs = [open_bare_field(), open_paused()]
  var counts = [0; 4], earlier = Book()

  // A hidden tab has no frames to spend time on.
  for either in tabs { either.hide() }

  // For the last two turns the browser can save, and each tab has one.
  for turn in 0..10 {
    is_full = turn < 8 and rng.below(2) == 0
    for either in tabs { either.set_storage_full(is_full) }
    (tab, place) = (tabs[if turn < 8 { rng.below(2) } else { turn % 2 }], rng.below(4))
    tab.show()
    try_lone_tree(tab, place)
    tab.hide()
    counts[place] += 1

    // What has been saved keeps its name.
    saved = saved_book_of(tab)
    for at, entry in earlier.entries {
      expect (saved.entries[at].planting, saved.entries[at].number)
        == (entry.planting, entry.number)
    }

    earlier = saved
  }

  expect not earlier.has_gaps
  for place, count in counts {
    entry = earlier.entries.first_where(entry => entry.planting.is_same_as(lone_tree(place * 4)))
    expect (entry?.harvests.size else 0) == count
  }

  for tab in tabs {
    tab.show()
    lines = listed_by(tab)
    reload_paused(tab)
    expect tab.browser_messages() == [] and listed_by(tab) == lines
  }
}

// Leaves two harvests unsaved, of Planting 1 and Planting 2.
fn open_with_unsaved_harvests() -> BrowserTab {
  tab = open_bare_field()
  tab.set_storage_full(true)
  for place in [0, 1] { try_lone_tree(tab, place) }
  tab.set_storage_full(false)
  tab
}

test "harvests that were saved late are all entered again, if another tab saves over them" {
  set_time_limit(16m)
  tab = open_with_unsaved_harvests()
  go_to(tab, :autumn)
  tab.store(:local, "book", json.encode(book_of([(lone_tree(99), 9)])))
  wait(200ms)
  expect listed_by(tab)
    == ["Planting 1 1 0 1 9 9 9", "Planting 3 1 0 1 0 0 0", "Planting 2 1 0 2 0 0 0"]

  // No other tab has saved a field, so this one's is saved too.
  expect field_saved_by(tab)?.is_same_as(lone_tree(4)) == true
  tab.reload()
  expect tab.browser_messages() == []
}

test "the page says so if another tab has left no room for an unsaved harvest" {
  set_time_limit(16m)
  tab = open_with_unsaved_harvests()
  tab.store(
    :local,
    "book",
    json.encode(book_of(List.filled_by(50, k => (lone_tree(4 + k), Size(9))))),
  )
  wait(11s)
  go_to(tab, :autumn)
  expect notices(tab)
    == ["The book is full, so a harvest that hadn't been saved is no longer in it."]
  harvests = harvests_saved_by(tab)
  expect harvests[0] == [9, 0, 0] and harvests[1..] == List.filled(49, [9])
}

fn remove(tab: BrowserTab, name: Str) {
  tab.click("Book")
  tab.click(in_row(name, "Remove"))
  tab.click("Remove it")
  tab.press("escape")
}

test "an unsaved removal is saved later, or else can be made again, and loses no other tab's harvest" {
  set_time_limit(16m)
  (tab, has_other_saved) = (open_bare_field(), each(false, true))
  tab.store(:local, "book", json.encode(book_of([(lone_tree(99), 9)])))
  tab.set_storage_full(true)
  try_lone_tree(tab, 0)
  for name in ["Planting 1", "Planting 2"] { remove(tab, name) }
  tab.set_storage_full(false)
  if has_other_saved {
    tab.store(:local, "book", json.encode(book_of([(lone_tree(99), 9), (lone_tree(99), 8)])))
  }

  go_to(tab, :autumn)
  if has_other_saved {
    expect harvests_saved_by(tab) == [[9, 8], [0]]
    remove(tab, "Planting 1")
  }

  expect harvests_saved_by(tab) == [[0]] and listed_by(tab) == ["Planting 3 1 0 1 0 0 0"]
}

test "a field with a hive and no trees can be spoiled, but is never in the book" {
  set_time_limit(16m)
  tab = open_paused()
  choose_plan(tab, :bare_field)
  go_to(tab, :spring)
  use_tool(tab, "Hive", alley)
  go_to(tab, :autumn)
  expect notices(tab) == [spoiled]
  tab.click("Dismiss")
  go_to(tab, :autumn)
  expect notices(tab) == [] and read_book(tab) == []
  choose_plan(tab, :patchwork)
  expect tab.is_visible(give_up_question)
}

test "a planting that's removed and tried again starts a new entry, and keeps its last year" {
  set_time_limit(16m)
  tab = open_paused()
  go_to(tab, :autumn)
  remove(tab, "The old orchard")
  expect read_book(tab) == []
  go_to(tab, :autumn)
  expect read_book(tab) == ["The old orchard In the field 40 4 1 2,757 2,757 2,757"]
  expect tally(tab) == "2,757 of 8,800 blossoms became apples · 2,800 last year"
}

test "a book that's cut short is reported until the next harvest, and its text is kept" {
  set_time_limit(16m)
  tab = open_paused()
  go_to(tab, :autumn)
  wait(6s)
  whole = tab.stored(:local, "book") else panic("the book wasn't saved")
  cut = whole.first_bytes(whole.size - 1)
  tab.store(:local, "book", cut)
  for _ in 0..2 {
    reload_paused(tab)
    expect notices(tab) == [unreadable] and read_book(tab) == []
  }

  go_to(tab, :autumn)
  reload_paused(tab)
  [line] = read_book(tab) else panic("the book should have one planting")
  expect line.starts_with("The old orchard In the field 40 4 1 ") and notices(tab) == []
  expect tab.stored(:local, "book.unread") == cut
}
