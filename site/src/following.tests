import test_tabs { becomes_true, css, wait }
import ./helpers/looking { color_at, is_pale, look, variety_shown }
import ./helpers/pointing { alley, click_at, click_spot, close_in_on, use_tool }
import ./helpers/reading { caption }
import ./helpers/visiting { choose_plan, go_to, open_orchard, open_paused }
import ./rules/field { Point }
import ./rules/plans { trunk_at }
import ./rules/worlds { old_orchard_at }

with test_tabs

test "the camera closes in on a grain, which is ringed, and its story is told to the end" {
  set_time_limit(8m)
  tab = open_orchard()
  choose_plan(tab, :old_orchard)
  wait(2s)
  tab.click("Pause")
  click_at(tab, Point(2015, 710))
  look(tab, after: 5s)
  expect caption(tab) == "A Winesap grain. It's on its anther, waiting for a bee."

  // The window now shows 260 centimeters in 700 pixels, so the ring's radius is 35 pixels.
  for (x, y) in [(457.5, 350.0), (527.5, 350.0), (492.5, 315.0), (492.5, 385.0)] {
    expect tab.color_at(css("canvas"), x, y).g > 245
  }

  tab.click("Fast")
  expect becomes_true(30s, () => caption(tab).starts_with("A Winesap grain. After "))
  tab.click("Another grain")
  expect caption(tab).contains("onto a bee") or caption(tab).contains("aboard")
  tab.click("Let go")
  expect caption(tab).starts_with("A blossom needs pollen from another variety.")
}

test "an apple's grain is traced back to its father, and autumn waits meanwhile" {
  set_time_limit(8m)
  (tab, world) = (open_orchard(), old_orchard_at(3600))
  journeys = world.orchard.seeds.filter_map(seed => Journey.of(world, try seed))
  traced =
    journeys.first_where(each => each.stops == 1 and each.meters() > 2) else panic("none flew far")
  wait(58s)
  click_at(tab, traced.path[1])
  tab.click("Zoom in")
  tab.click("Show all")
  look(tab, after: 30s)
  expect caption(tab)
    == "A {traced.parent.variety.title} grain. {traced.story()} Autumn will wait for you."
  for share in [0.3, 0.5, 0.7] {
    on_path = Point.nearest_to(traced.path[0].vector().mix(traced.path[1].vector(), F32(share)))
    expect variety_shown(color_at(tab, on_path)) == traced.parent.variety
  }

  tab.click("Spring")
  wait(8s)
  expect caption(tab).starts_with("A blossom needs")
}

test "a grain has still fathered its apple when that tree is felled in autumn" {
  set_time_limit(8m)
  tab = open_paused()
  go_to(tab, :autumn)
  click_at(tab, trunk_at(1, 6))
  story = caption(tab)
  expect story.ends_with("it fathered an apple on a Blue Pearmain. Autumn will wait for you.")

  tab.click("Clear")
  click_at(tab, trunk_at(1, 6))
  expect caption(tab) == story
}

test "the apples of a tree that's felled in autumn aren't drawn, and can't be traced" {
  set_time_limit(8m)
  (tab, orchard) = (open_paused(), old_orchard_at(3000).orchard)
  go_to(tab, :autumn)
  tab.click("Clear")
  click_at(tab, trunk_at(1, 5))
  tab.click("Follow")
  click_at(tab, trunk_at(1, 5))
  expect caption(tab).starts_with("Each apple has the tint of the tree that fathered it.")

  // Nothing else in autumn is blue, and the neighbors' apples don't hang this near.
  look(tab)
  blue_apples = List
    .filled_by(220, k => 15 * 220 + k)
    .filter(id => orchard.father_of(id) is some(14 | 16))
    .map(id => orchard.canopy.blossoms[id].at)
    .filter(at => at.is_within(110, trunk_at(1, 5)))
  expect blue_apples.size > 20
  for at in blue_apples { expect variety_shown(color_at(tab, at)) != :blue_pearmain }
}

test "a traced apple loses its ring when its tree is felled" {
  set_time_limit(8m)
  tab = open_paused()
  go_to(tab, :autumn)
  click_at(tab, trunk_at(1, 6))
  look(tab, after: 5s)

  // The camera now frames the grain's path, which ends at (454, 156) in a ring of radius 10.
  on_ring = [(464.0, 156.0), (454.0, 146.0), (454.0, 165.0)]
  for (x, y) in on_ring { expect is_pale(tab.color_at(css("canvas"), x, y)) }

  tab.click("Clear")
  tab.point_at(css("canvas"), 454, 156)
  tab.pointer_down()
  tab.pointer_up()
  look(tab)
  for (x, y) in on_ring { expect not is_pale(tab.color_at(css("canvas"), x, y)) }
}

test "asking for another grain leaves the one that's being followed" {
  set_time_limit(8m)
  tab = open_paused()
  go_to(tab, :autumn)
  click_at(tab, trunk_at(1, 6))
  story = caption(tab)
  tab.press("n")
  expect caption(tab) != story and caption(tab).contains("it fathered an apple")
}

// Both apples are near (487, 423) when the whole field is in view.
test "a click on an apple that lies over another traces the one in front" {
  set_time_limit(16m)
  tab = open_paused()
  go_to(tab, :autumn)
  for (x, y, story) in [
    (508.0, 366.0, "A Winesap grain. After 3 stops and 5.7 m"),
    (524.0, 430.0, "A Winesap grain. After 3 stops and 5.7 m"),
    (508.0, 310.0, "A Black Oxford grain. After 12 stops and 10.1 m"),
  ] {
    _ = close_in_on(tab, Point(1828, 1242))
    tab.click("Zoom in")
    expect tab.is_disabled("Zoom in")
    click_spot(tab, (x, y))
    expect caption(tab).starts_with(story)
    for button in ["Let go", "Show all"] { tab.click(button) }
  }
}

test "a grain that no bee takes withers, and is then lost with its tree" {
  set_time_limit(8m)
  tab = open_paused()
  choose_plan(tab, :bare_field)
  for tool in ["Winesap", "Follow"] { use_tool(tab, tool, alley) }
  expect caption(tab) == "A Winesap grain. It's on its anther, waiting for a bee."
  go_to(tab, :summer)
  expect caption(tab) == "A Winesap grain. No bee took it, and it withered on its anther."
  use_tool(tab, "Clear", alley)
  expect caption(tab) == "A Winesap grain. It was lost with a tree that was felled."
}
