import test_tabs { BrowserTab, css, open_tab, wait }
import ./helpers/pointing { alley }
import ./helpers/reading { subject_of_caption, tally }
import ./helpers/saved { trees_saved_by }
import ./helpers/typing { keys_to, press_each }
import ./helpers/visiting { choose_plan, open_paused }
import ./rules/field { Point }
import ./rules/plans { trunk_at }

with test_tabs

test "keys pick a tool and pause, and the guide lists them" {
  tab = open_tab("/")
  tab.press("3")
  tab.press("p")
  expect tab.texts(css(".toolbar [aria-pressed=true]")) == ["Blue Pearmain"]
  expect tab.attribute("Pause", "aria-pressed") == "true"
  tab.click("How it works")
  expect tab.is_visible("Plant Blue Pearmains") and tab.is_visible("Open the book")
  expect tab.has_text(css(".guide"), "The book compares plantings.")
}

test "the plus key zooms in" {
  tab = open_tab("/")
  expect tab.is_disabled("Zoom out")
  tab.press("+")
  expect tab.is_enabled("Zoom out")
}

test "the plus key still zooms in after a button has been pressed" {
  tab = open_tab("/")
  tab.click("Pause")
  tab.press("+")
  expect tab.is_enabled("Zoom out")
}

test "the keys work wherever Tab has left the focus" {
  tab = open_tab("/")
  for _ in 0..tab.count(css("button")) {
    tab.press("tab")
    for zoom_out in ["-", "0"] {
      tab.press("+")
      expect tab.is_enabled("Zoom out")
      tab.press(zoom_out)
      expect tab.is_disabled("Zoom out")
    }

    for (letter, tool) in [("h", "Hive"), ("f", "Follow")] {
      tab.press(letter)
      expect tab.texts(css(".toolbar [aria-pressed=true]")) == [tool]
    }
  }
}

test "the menu and the guide keep their keys to themselves" {
  tab = open_tab("/")
  tab.click(each("New orchard", "How it works"))
  tab.press("+")
  tab.press("p")
  tab.press("escape")
  expect tab.is_disabled("Zoom out") and tab.attribute("Play", "aria-pressed") == "true"
}

test "a keyboard alone can ask about a tree, follow its grain and fell it" {
  tab = open_tab("/")
  press_each(tab, keys_to(trunk_at(1, 5)))
  expect subject_of_caption(tab) == "A Winesap tree."
  press_each(tab, "e")
  expect subject_of_caption(tab) == "A Winesap grain."
  press_each(tab, "ce")
  wait(1s)
  expect tally(tab) == "0 of 8,580 blossoms have set fruit"
}

test "a key that's held keeps the pointer moving" {
  tab = open_tab("/")

  // From below the sixth tree of the second row, five steps up come to its trunk.
  press_each(tab, keys_to(Point(trunk_at(1, 5).x, alley.y)))
  tab.key_down("w")
  for _ in 0..4 { tab.key_repeat("w") }
  expect subject_of_caption(tab) == "A Winesap tree."
}

test "the key that clicks does nothing until the pointer is in sight" {
  tab = open_tab("/")
  press_each(tab, "hee")
  expect not tab.is_visible("There isn't room there.")
  press_each(tab, "e")
  expect tab.is_visible("There isn't room there.")
}

fn report(tab: BrowserTab) -> List<Text> { tab.texts(css(".tally p, .caption p, .toasts")) }

// With no GPU the world stands still, so the two tabs differ only in what's done to them.
test "each tool does by keyboard what it does by mouse" {
  set_time_limit(8m)
  (by_mouse, by_keys) = (open_tab("/"), open_tab("/", browser: "another"))
  var x = 640.0, y = 400.0
  for tool in by_mouse.texts(css(".toolbar button")).reversed() {
    before = report(by_keys)
    by_keys.press_in(tool, "enter")

    // The first tool is used on the seventh tree of the second row, and each of the others one tree
    // farther left. A key moves 16 pixels.
    steps = if y == 400 { "wwwwwwsddddddddd" } else { "aaaaaa" }
    press_each(by_keys, steps + "e")
    x += F64(steps.bytes.count(key => key == 'd') - steps.bytes.count(key => key == 'a')) * 16
    y += F64(steps.bytes.count(key => key == 's') - steps.bytes.count(key => key == 'w')) * 16

    by_mouse.click(tool)
    by_mouse.point_at(css("canvas"), x, y)
    by_mouse.pointer_down()
    by_mouse.pointer_up()
    for tab in [by_mouse, by_keys] { tab.press("f") }
    wait(500ms)
    expect report(by_keys) == report(by_mouse) and report(by_keys) != before
  }
}

const fell_two_trees =
  keys_to(trunk_at(1, 5)) + "ce" + keys_to(trunk_at(1, 4), from: trunk_at(1, 5)) + "e"

test "U, Ctrl+Z and ⌘Z each take back one stroke, and there's no redo" {
  (tab, key) = (open_tab("/"), each("u", "ctrl+z", "meta+z"))
  press_each(tab, fell_two_trees)
  for other in ["z", "ctrl+shift+z"] { tab.press(other) }
  expect trees_saved_by(tab) == 38
  for _ in 0..2 {
    tab.press(key)
    expect trees_saved_by(tab) == 39
  }
}

test "the guide lists the keys that undo" {
  tab = open_tab("/")
  tab.click("How it works")
  expect tab.has_text(css(".guide p"), "U, Ctrl+Z or ⌘Z")
  expect tab.texts(css(".guide dl > *")).filter(line => line.starts_with("Undo"))
    == ["Undo U", "Undo Ctrl Z"]
}

test "the keys undo nothing while the book, the guide or a question is open" {
  tab = open_tab("/")
  press_each(tab, fell_two_trees)
  opener = each("Book", "How it works", "New orchard")
  if opener == "New orchard" { choose_plan(tab, :patchwork) } else { tab.click(opener) }
  expect tab.count(css("dialog[open]")) == 1
  for key in ["u", "ctrl+z", "meta+z"] { tab.press(key) }
  tab.press("escape")
  expect trees_saved_by(tab) == 38
  tab.press("u")
  expect trees_saved_by(tab) == 39
}

// With no GPU, the field keeps its place in the window. The drag is along the second row.
test "the keys undo nothing during a drag, and then take back the whole of it" {
  set_time_limit(8m)
  tab = open_tab("/")
  tab.click("Clear")
  tab.point_at(css("canvas"), 20, 324)
  tab.pointer_down()
  tab.point_at(css("canvas"), 640, 324)
  for key in ["u", "ctrl+z"] { tab.press(key) }
  expect trees_saved_by(tab) == 35

  // A click by key is part of the drag.
  press_each(tab, keys_to(trunk_at(1, 6), from: Point(alley.x, trunk_at(1, 6).y)) + "e")
  expect trees_saved_by(tab) == 34
  tab.point_at(css("canvas"), 1260, 324)
  expect trees_saved_by(tab) == 30

  // It makes no difference where the drag ends.
  match each("field", "panel", "book") {
    "panel" => tab.hover(css(".tally"))
    "book" => tab.press("b")
    else => {}
  }

  tab.pointer_up()
  tab.press("escape")
  tab.press("u")
  expect trees_saved_by(tab) == 40
}

test "the keys still work once the Undo button has the focus and is disabled" {
  set_time_limit(8m)
  tab = open_paused()
  press_each(tab, keys_to(trunk_at(1, 5)) + "ce")
  tab.press_in("Undo", "enter")
  expect trees_saved_by(tab) == 40 and tab.is_disabled("Undo")
  press_each(tab, "e")
  expect trees_saved_by(tab) == 39
}
