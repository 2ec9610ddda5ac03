import test_tabs { BrowserTab, becomes_true, css, wait }
import ./looking { click_at, color_at, look, open_orchard, twin_at, variety_shown }
import ./rules/field { Point }

with test_tabs

fn caption(tab: BrowserTab) -> Text { tab.texts(css(".caption p"))[0] }

test "the camera closes in on a grain, which is ringed, and its story is told to the end" {
  set_time_limit(8m)
  tab = open_orchard()
  tab.click("New orchard")
  tab.click("The old orchard")
  wait(2s)
  tab.click("Pause")
  click_at(tab, Point(2015, 710))
  look(tab, after: 5s)
  expect caption(tab) == "A Winesap grain. It's on its anther, waiting for a bee."

  // The window now shows 260 centimeters in 700 pixels, so the ring's radius is 35 pixels.
  for (x, y) in [(457.5, 350.0), (527.5, 350.0), (492.5, 315.0), (492.5, 385.0)] {
    expect tab.color_at(css("canvas"), x, y).g > 245
  }

  tab.click("Fast")
  expect becomes_true(30s, () => caption(tab).starts_with("A Winesap grain. After "))
  tab.click("Another grain")
  expect caption(tab).contains("onto a bee") or caption(tab).contains("aboard")
  tab.click("Let go")
  expect caption(tab).starts_with("A blossom needs pollen from another variety.")
}

test "an apple's grain is traced back to its father, and autumn waits meanwhile" {
  set_time_limit(8m)
  (tab, world) = (open_orchard(), twin_at(3600))
  journeys = world.orchard.seeds.filter_map(seed => Journey.of(world, try seed))
  traced =
    journeys.first_where(each => each.stops == 1 and each.meters() > 2) else panic("none flew far")
  wait(58s)
  click_at(tab, traced.path[1])
  tab.click("Zoom in")
  tab.click("Show all")
  look(tab, after: 30s)
  expect caption(tab)
    == "A {traced.parent.variety.title} grain. {traced.story()} Autumn will wait for you."
  for share in [0.3, 0.5, 0.7] {
    on_path = Point.nearest_to(traced.path[0].vector().mix(traced.path[1].vector(), F32(share)))
    expect variety_shown(color_at(tab, on_path)) == traced.parent.variety
  }

  tab.click("Spring")
  wait(8s)
  expect caption(tab).starts_with("A blossom needs")
}
