import test_tabs { BrowserTab, css, open_tab, wait }
import ./helpers/looking { color_at, is_pale, look, variety_shown }
import ./helpers/pointing { alley, click_at, drag, point_at }
import ./helpers/saved { field_saved_by, trees_saved_by }
import ./helpers/visiting { choose_plan, go_to, open_orchard, open_paused }
import ./rules/plans { Plan, trunk_at }
import ./rules/seasons { Season }

with test_tabs

// How many of 100 points along a line across the field show this variety's color.
fn count_along(tab: BrowserTab, from: Point, length: Int, variety: Variety) -> Int {
  List
    .filled_by(100, k => Point(from.x + k * length / 100, from.y))
    .count(at => variety_shown(color_at(tab, at)) == variety)
}

test "a drag clears a row, another plants one, and a click replaces a tree" {
  set_time_limit(8m)
  tab = open_orchard()

  // A bee's colors could be taken for a blossom's, so this stops time before they've spread out.
  choose_plan(tab, :old_orchard)
  wait(1800ms)
  tab.click("Pause")

  tab.click("Clear")
  drag(tab, Point(300, 230), Point(3400, 230))
  tab.click("Black Oxford")
  drag(tab, Point(400, 230), Point(1700, 230))
  click_at(tab, Point(1360, 700))

  // This puts the badges away, so that the colors are the blossoms' own.
  tab.click("Hive")
  look(tab, after: 2s)
  expect count_along(tab, Point(300, 230), 1400, :black_oxford) > 30
  expect count_along(tab, Point(2000, 230), 1400, :black_oxford) == 0
  expect count_along(tab, Point(300, 230), 3100, :winesap) == 0
  expect count_along(tab, Point(1255, 710), 200, :black_oxford) > 30
  expect count_along(tab, Point(1255, 710), 200, :blue_pearmain) == 0
}

test "a hive goes where it's put, unless there's no room" {
  set_time_limit(8m)
  tab = open_orchard()
  tab.click("Hive")
  click_at(tab, alley)
  expect not tab.is_visible("There isn't room there.")
  click_at(tab, Point(1900, 950))
  expect tab.is_visible("There isn't room there.")

  point_at(tab, Point(100, 950))
  look(tab)
  straw = color_at(tab, alley)
  expect straw.r > straw.g > straw.b + 30
}

const next_spring = "These bees will come out next spring."
const no_room = "There isn't room there."

test "a hive that's accepted after spring says when its bees will come out" {
  set_time_limit(8m)
  tab = open_paused()
  tab.click("Hive")
  for season in Season.all {
    if season is not :spring { go_to(tab, season) }
    click_at(tab, alley)
    expect tab.is_visible(next_spring) == (season is not :spring) and not tab.is_visible(no_room)
    wait(6s)
    click_at(tab, alley)
    expect tab.is_visible(no_room) and not tab.is_visible(next_spring)
    wait(6s)
    tab.click("Clear")
    click_at(tab, alley)
    tab.click("Hive")
  }
}

test "the pointer is drawn where the keys have put it" {
  set_time_limit(8m)
  tab = open_orchard()
  tab.press("d")
  look(tab)
  for (x, y) in [(502.5, 350.0), (514.5, 350.0), (508.5, 344.0), (508.5, 356.0)] {
    expect is_pale(tab.color_at(css("canvas"), x, y))
  }
}

// With no GPU, the field keeps its place in the window. This drags along the second row.
fn drag_along_row(tab: BrowserTab, tool: Str) {
  tab.click(tool)
  tab.point_at(css("canvas"), 20, 324)
  tab.pointer_down()
  for x in [400.0, 800.0, 1260.0] { tab.point_at(css("canvas"), x, 324) }
  tab.pointer_up()
}

test "a drag says once that the nursery has run out, and nothing about want of room" {
  set_time_limit(8m)
  tab = open_tab("/")

  // Each of these replaces ten trees, and the orchard began with 40 of the year's 200.
  for k in 0..16 {
    expect tab.texts(css(".toasts")) == [""]
    drag_along_row(tab, ["Golden Noble", "Black Oxford"][k % 2])
  }

  for tool in ["Winesap", "Blue Pearmain"] {
    wait(10s)
    drag_along_row(tab, tool)
    expect tab.screen().split_text(Refusal.no_saplings.reason).list().size == 2
  }
}

// The variety of the badge on this trunk. No blossoms or apples are one color over so wide a patch.
fn badge_at(tab: BrowserTab, trunk: Point) -> Variety? {
  colors = [(0, 0), (40, 0), (-40, 0), (0, 40), (0, -40)].map(
    ((x, y)) => color_at(tab, Point(trunk.x + x, trunk.y + y))
  )
  if colors.all(color => color == colors[0]) { variety_shown(colors[0]) } else { none }
}

test "with a variety or Clear in hand, every tree shows its own variety, in every season" {
  set_time_limit(48m)
  (tab, trees) = (open_paused(), Plan.old_orchard.trees())
  for season in Season.all {
    if season is not :spring { go_to(tab, season) }
    tab.click("Winesap")
    look(tab)
    expect trees.all(tree => badge_at(tab, tree.at) == tree.variety)
    tab.click("Follow")
    look(tab)
    expect [4, 5, 6].all(column => badge_at(tab, trunk_at(1, column)) is none)
  }

  tab.click("Clear")
  click_at(tab, trunk_at(1, 5))
  look(tab)
  expect [4, 5, 6].map(column => badge_at(tab, trunk_at(1, column)))
    == [some(Variety.blue_pearmain), none, :blue_pearmain]
  tab.click("Hive")
  look(tab)
  expect badge_at(tab, trunk_at(1, 4)) is none
}

test "Clear takes a hive that's under the leaves before it takes the tree" {
  set_time_limit(8m)
  tab = open_paused()
  go_to(tab, :autumn)

  // That's 30 pixels below the trunk.
  under_leaves = Point(trunk_at(1, 5).x, trunk_at(1, 5).y + 120)
  for (tool, trees, hives) in [("Hive", 40, 5), ("Clear", 40, 4), ("Clear", 39, 4)] {
    tab.click(tool)
    click_at(tab, under_leaves)
    expect trees_saved_by(tab) == trees and field_saved_by(tab)?.hives.size == hives
  }
}
