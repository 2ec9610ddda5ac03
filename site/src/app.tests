import shading { direction }
import test_tabs { BrowserTab, css, open_tab, wait }
import ./looking {
  close_in_on, color_at, is_dark, is_green, is_pale, look, open_orchard, twin_at, variety_shown,
}
import ./picture/grains
import ./picture/pose
import ./rules/field { Point }
import ./rules/world { World }

with test_tabs

const alley = Point(1850, 950)

test "a browser with no GPU is told what it needs" {
  expect open_tab("/").is_visible("This page needs a browser that has WebGPU.")
}

test "the grass is green in spring, lies under snow in winter, and is green again" {
  set_time_limit(8m)
  tab = open_orchard()
  look(tab)
  expect is_green(color_at(tab, alley))
  look(tab, after: 84s)
  expect is_pale(color_at(tab, alley))
  look(tab, after: 5s)
  expect is_green(color_at(tab, alley))
}

// How many of 40 points on an arc just outside a crown are in a shadow on the snow.
fn shadows_beside(tab: BrowserTab, trunk: Point, angle: F32) -> Int {
  List
    .filled_by(40, k => color_at(tab, trunk.moved(angle + F32(k) / 50, 195)))
    .count(color => color.b > color.r + 25 and color.r < 185)
}

test "in winter a tree's trunk is dark against the snow, and its shadow falls to the lower right" {
  set_time_limit(8m)
  tab = open_orchard()
  look(tab, after: 84s)
  expect color_at(tab, Point(1685, 710)).b < 130
  expect shadows_beside(tab, Point(1685, 710), 0.7) > 2
  expect shadows_beside(tab, Point(1685, 710), 4.2) == 0
}

test "blossoms have their own variety's color" {
  set_time_limit(8m)
  (tab, canopy) = (open_orchard(), twin_at(0).orchard.canopy)

  // Starting over gives a view of the blossoms before any bee is in the way.
  tab.click("New orchard")
  tab.click("The old orchard")
  look(tab, after: 2s)
  for id, tree in canopy.trees {
    sample = canopy.blossoms[id * 220 + 215..id * 220 + 220]
    expect sample.count(blossom => variety_shown(color_at(tab, blossom.at)) == tree.variety) >= 3
  }
}

// A neighbor may overlap an apple or a bare stalk, so these go by most of them and not by all.
test "autumn shows an apple wherever fruit set, in its father's color, and none elsewhere" {
  set_time_limit(8m)
  (tab, orchard) = (open_orchard(), twin_at(3000).orchard)
  look(tab, after: 58s)
  var are_tinted = List<Bool>(), are_bare = List<Bool>()
  for blossom in 0..orchard.seeds.size by 29 {
    shown = variety_shown(color_at(tab, orchard.canopy.blossoms[blossom].at))
    match orchard.father_of(blossom) {
      some(father) => are_tinted.push(shown == orchard.canopy.trees[father].variety)
      none => are_bare.push(shown is none)
    }
  }

  expect are_tinted.count(is_so => is_so) > are_tinted.size * 8 / 10
  expect are_bare.count(is_so => is_so) > are_bare.size * 9 / 10
}

test "each hive is drawn in straw where it stands" {
  set_time_limit(8m)
  tab = open_orchard()
  look(tab, after: 54s)
  for hive in [Point(760, 470), Point(2640, 470), Point(1060, 1430), Point(2940, 1430)] {
    straw = color_at(tab, hive)
    expect straw.r > straw.g > straw.b + 30
  }
}

// One bee may hide another that's close by.
fn is_alone(at: Point, world: World) -> Bool {
  world.apiary.bees.count(bee => (pose.place(bee, F32(world.now)) - at.vector()).length() < 16) == 1
}

test "a feeding bee sits on its blossom, with its head the way that it flew in" {
  set_time_limit(8m)
  (tab, world) = (open_orchard(), twin_at(1200))
  lens = close_in_on(tab, Point(1850, 710))
  look(tab, after: 15s)
  feeding = world.apiary.bees
    .filter(bee => bee.errand is :feeding and lens.shows(bee.flight.to))
    .filter(bee => is_alone(bee.flight.to, world))

  // It shuffles as it feeds, by up to 0.7 radians either way.
  seen = feeding.count(bee => [-0.6, -0.3, 0, 0.3, 0.6].any(turn => {
    head = direction(bee.heading + F32(turn)) * 5.3
    is_dark(color_at(tab, bee.flight.to, lens: lens, offset: head))
  }))

  expect seen == feeding.size > 2
}

test "from close by, the grains on a bee have their parents' colors" {
  set_time_limit(8m)
  (tab, world) = (open_orchard(), twin_at(1200))
  lens = close_in_on(tab, Point(1850, 710))
  look(tab, after: 15s)
  var are_tinted = List<Bool>()
  for id, grain in world.orchard.pollen.grains {
    offset = grains.place(world, id, 1200) - lens.center.vector()
    if grain.place is not :coat(_) or offset.length() > 85 { continue }
    shown = variety_shown(color_at(tab, lens.center, lens: lens, offset: offset))
    are_tinted.push(shown == world.orchard.canopy.trees[grain.parent].variety)
  }

  // Where bees jostle, one's grains may hide another's.
  expect are_tinted.count(is_so => is_so) > are_tinted.size * 9 / 10 > 50
}

test "the orchard outlasts the loss of the GPU" {
  set_time_limit(8m)
  tab = open_orchard()
  tab.click("Hive")
  looking.click_at(tab, alley)
  tab.click("Pause")
  tab.lose_gpu()
  wait(8s)
  look(tab)
  straw = color_at(tab, alley)
  expect straw.r > straw.g > straw.b + 30
}

test "the panels fit a phone, and none is on top of another" {
  tab = open_orchard(width: 390, height: 800)
  tab.click("Blue Pearmain")
  boxes = tab.bounding_boxes(css(".panel, .zoom button"))
  for box in boxes {
    expect box.x >= 0 and box.x + box.width <= 390
    expect boxes.count(other => other.overlaps(box)) == 1
  }
}
