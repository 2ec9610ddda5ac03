import shading { Camera2d, Rgb, Vec2, direction }
import test_tabs { BrowserTab, TestColor, css, open_tab, wait }
import ./helpers/looking { color_at, is_dark, is_green, is_pale, look, variety_shown }
import ./helpers/pointing { Lens, alley, click_at, close_in_on, in_window }
import ./helpers/visiting { choose_plan, open_orchard }
import ./picture/grains
import ./picture/pose
import ./picture/setting { Setting }
import ./picture/tints
import ./rules/field { Point }
import ./rules/tree { BlossomId, TreeId }
import ./rules/world { World }
import ./rules/worlds { old_orchard_at }

with test_tabs

test "a browser with no GPU is told what it needs" {
  expect open_tab("/").is_visible("This page needs a browser that has WebGPU.")
}

test "the grass is green in spring, lies under snow in winter, and is green again" {
  set_time_limit(32m)
  tab = open_orchard()
  look(tab)
  expect is_green(color_at(tab, alley))
  look(tab, after: 84s)
  expect is_pale(color_at(tab, alley))
  look(tab, after: 5s)
  expect is_green(color_at(tab, alley))
}

// How many of 40 points on an arc just outside a crown are in a shadow on the snow.
fn shadows_beside(tab: BrowserTab, trunk: Point, angle: F32) -> Int {
  List
    .filled_by(40, k => color_at(tab, trunk.moved(angle + F32(k) / 50, 195)))
    .count(color => color.b > color.r + 25 and color.r < 185)
}

test "in winter a tree's trunk is dark against the snow, and its shadow falls to the lower right" {
  set_time_limit(8m)
  tab = open_orchard()
  look(tab, after: 84s)
  expect color_at(tab, Point(1685, 710)).b < 130
  expect shadows_beside(tab, Point(1685, 710), 0.7) > 2
  expect shadows_beside(tab, Point(1685, 710), 4.2) == 0
}

test "blossoms have their own variety's color" {
  set_time_limit(8m)
  (tab, canopy) = (open_orchard(), old_orchard_at(0).orchard.canopy)

  // Starting over gives a view of the blossoms before any bee is in the way.
  choose_plan(tab, :old_orchard)
  look(tab, after: 2s)
  for id, tree in canopy.trees {
    sample = canopy.blossoms[id * 220 + 215..id * 220 + 220]
    expect sample.count(blossom => variety_shown(color_at(tab, blossom.at)) == tree.variety) >= 3
  }
}

// A neighbor may overlap an apple or a bare stalk, so these go by most of them and not by all.
test "autumn shows an apple wherever fruit set, in its father's color, and none elsewhere" {
  set_time_limit(8m)
  (tab, orchard) = (open_orchard(), old_orchard_at(3000).orchard)
  look(tab, after: 58s)
  var are_tinted = List<Bool>(), are_bare = List<Bool>()
  for blossom in 0..orchard.seeds.size by 29 {
    shown = variety_shown(color_at(tab, orchard.canopy.blossoms[blossom].at))
    match orchard.father_of(blossom) {
      some(father) => are_tinted.push(shown == orchard.canopy.trees[father].variety)
      none => are_bare.push(shown is none)
    }
  }

  expect are_tinted.count(is_so => is_so) > are_tinted.size * 8 / 10
  expect are_bare.count(is_so => is_so) > are_bare.size * 9 / 10
}

// Streaks and shadows only make a skin lighter or darker. So this matches the color's brightness to
// the pixel's, and then allows for rounding.
fn is_shade_of(seen: TestColor, color: Rgb) -> Bool {
  brightest = shading.srgb(u32(max(seen.r, max(seen.g, seen.b)))).b
  shade = (color * (brightest / max(color.r, max(color.g, color.b)))).to_srgb() * 255
  [shade.r - F32(seen.r), shade.g - F32(seen.g), shade.b - F32(seen.b)].all(gap => gap.abs() < 2)
}

// A point of an apple's skin that's clear of its stalk, its gleam and the apples drawn after it.
fn bare_skin(at: Point, later: [(Point, TreeId)]) -> Vec2? {
  List
    .filled_by(7, k => direction(F32(k) / 2 - 0.6) * 6.5)
    .first_where(
      offset => later.all(((other, _)) => (at.vector() + offset - other.vector()).length() > 12)
    )
}

test "from close by, each apple has the tint of its very father, and not just of the variety" {
  set_time_limit(8m)
  (tab, orchard) = (open_orchard(), old_orchard_at(3000).orchard)
  for button in ["Zoom in", "Zoom in", "Autumn"] { tab.click(button) }
  look(tab, after: 15s)
  lens = Lens { center: alley, scale: 1 }
  sky = Setting {
    shown: Camera2d { top_left: Vec2.zero(), size: Vec2.zero() },
    pixel: 1,
    page_pixel: 1,
    season: 2.3,
    now: 0,
    clock: 15,
  }

  var apples = List<(Point, TreeId)>()
  for id, blossom in orchard.canopy.blossoms {
    if orchard.father_of(id) is some(father) { apples.push((blossom.at, father)) }
  }

  trees = orchard.canopy.trees
  var in_window = 0, seen = 0, told_apart = 0
  for k, (at, father) in apples {
    if not lens.shows(at, margin: 85) { continue }
    in_window += 1
    offset = bare_skin(at, apples[k + 1..]) else continue
    (color, light) =
      (color_at(tab, at, lens: lens, offset: offset), sky.daylight(at.vector() + offset))
    expect is_shade_of(color, tints.of_tree(trees[father]) * light)
    seen += 1
    if trees.count(tree => is_shade_of(color, tints.of_tree(tree) * light)) == 1 { told_apart += 1 }
  }

  // Few apples were too hidden to look at, and most had a color that fits only one of the 40 trees.
  expect seen > in_window * 95 / 100 > 250
  expect told_apart > seen / 2
}

test "each hive is drawn in straw where it stands" {
  set_time_limit(8m)
  tab = open_orchard()
  choose_plan(tab, :old_orchard)
  look(tab)
  for hive in [Point(760, 470), Point(2640, 470), Point(1060, 1430), Point(2940, 1430)] {
    expect is_green(color_at(tab, Point(hive.x - 70, hive.y)))
    straw = color_at(tab, hive)
    expect straw.r > straw.g > straw.b + 30
  }
}

// One bee may hide another that's close by.
fn is_alone(at: Point, world: World) -> Bool {
  world.apiary.bees.count(bee => (pose.place(bee, F32(world.now)) - at.vector()).length() < 16) == 1
}

test "a feeding bee sits on its blossom, with its head the way that it flew in" {
  set_time_limit(8m)
  (tab, world) = (open_orchard(), old_orchard_at(1200))
  lens = close_in_on(tab, Point(1850, 710))
  look(tab, after: 15s)
  feeding = world.apiary.bees
    .filter(bee => bee.errand is :feeding and lens.shows(bee.flight.to))
    .filter(bee => is_alone(bee.flight.to, world))

  // It shuffles as it feeds, by up to 0.7 radians either way.
  seen = feeding.count(bee => [-0.6, -0.3, 0, 0.3, 0.6].any(turn => {
    head = direction(bee.heading + F32(turn)) * 5.3
    is_dark(color_at(tab, bee.flight.to, lens: lens, offset: head))
  }))

  expect seen == feeding.size > 2
}

test "from close by, the grains on a bee have their parents' colors" {
  set_time_limit(8m)
  (tab, world) = (open_orchard(), old_orchard_at(1200))
  lens = close_in_on(tab, Point(1850, 710))
  look(tab, after: 15s)
  var are_tinted = List<Bool>()
  for id, grain in world.orchard.pollen.grains {
    offset = grains.place(world, id, 1200) - lens.center.vector()
    if grain.place is not :coat(_) or offset.length() > 85 { continue }
    shown = variety_shown(color_at(tab, lens.center, lens: lens, offset: offset))
    are_tinted.push(shown == world.orchard.canopy.trees[grain.parent].variety)
  }

  // Where bees jostle, one's grains may hide another's.
  expect are_tinted.count(is_so => is_so) > are_tinted.size * 9 / 10 > 50
}

test "the orchard outlasts the loss of the GPU" {
  set_time_limit(8m)
  tab = open_orchard()
  tab.click("Hive")
  click_at(tab, alley)
  tab.click("Pause")
  tab.lose_gpu()
  wait(8s)
  look(tab)
  straw = color_at(tab, alley)
  expect straw.r > straw.g > straw.b + 30
}

test "the panels fit a phone, and none is on top of another" {
  set_time_limit(8m)
  tab = open_orchard(width: 390, height: 800)
  tab.click("Blue Pearmain")
  boxes = tab.bounding_boxes(css(".panel, .zoom button"))
  for box in boxes {
    expect box.x >= 0 and box.x + box.width <= 390
    expect boxes.count(other => other.overlaps(box)) == 1
  }
}

fn saturation(color: TestColor) -> Int {
  max(color.r, max(color.g, color.b)) - min(color.r, min(color.g, color.b))
}

fn colors_around(tab: BrowserTab, lens: Lens, at: Point, radius: F32) -> List<TestColor> {
  List.filled_by(12, k => color_at(tab, at, lens: lens, offset: direction(F32(k) * 0.52) * radius))
}

fn expect_tinted_petals(tab: BrowserTab, lens: Lens, world: World, blossoms: [BlossomId]) {
  canopy = world.orchard.canopy
  tinted = blossoms.count(id => {
    petals = colors_around(tab, lens, canopy.blossoms[id].at, 7)
    petals.count(color => variety_shown(color) == canopy.trees[id / 220].variety) >= 6
  })

  expect tinted > blossoms.size * 8 / 10
}

fn expect_grains_on_anthers(tab: BrowserTab, lens: Lens, world: World, blossoms: [BlossomId]) {
  var full = List<Bool>(), emptied = List<Bool>()
  untouched = old_orchard_at(0)
  for blossom in blossoms {
    id = blossom * 16 + 3
    offset = grains.place(untouched, id, 0) - lens.center.vector()
    is_vivid = saturation(color_at(tab, lens.center, lens: lens, offset: offset)) > 110
    if world.orchard.pollen.grains[id].place is :anther {
      full.push(is_vivid)
    } else {
      emptied.push(is_vivid)
    }
  }

  expect full.count(is_so => is_so) > full.size * 2 / 3
  expect emptied.count(is_so => is_so) < emptied.size / 3
}

// Its neighbors' rings cross a blossom's rim here and there, so this looks for half a ring or more.
fn expect_scent_rings(tab: BrowserTab, lens: Lens, world: World, blossoms: [BlossomId]) {
  canopy = world.orchard.canopy
  ringed = blossoms.filter(id => [F32(9.3), 9.8, 10.3].any(radius => {
    around = colors_around(tab, lens, canopy.blossoms[id].at, radius)
    around.count(color => is_pale(color) and saturation(color) < 25) >= 6
  }))

  expect ringed.size > 3 and ringed.all(id => canopy.is_marked(id, world.now))
}

fn expect_ripples(tab: BrowserTab, lens: Lens, world: World, blossoms: [BlossomId]) {
  var ripples = 0
  for id in blossoms {
    age = world.now - (world.orchard.fertilized_at(id) else continue)
    if not (10 < age < 35) { continue }
    father = world.orchard.canopy.trees[world.orchard.father_of(id) else continue]
    radius = 9 + F32(age) * 0.39
    around = colors_around(tab, lens, world.orchard.canopy.blossoms[id].at, radius)
    expect around.count(color => variety_shown(color) == father.variety) >= 6
    ripples += 1
  }

  expect ripples > 0
}

test "from close by, blossoms show their petals, grains and scent marks, and a ripple as they set" {
  set_time_limit(8m)
  (tab, world) = (open_orchard(), old_orchard_at(1140))
  lens = close_in_on(tab, Point(1850, 710))
  look(tab, after: 14s)
  blossoms = List
    .filled_by(8800, id => BlossomId(id))
    .filter(id => lens.shows(world.orchard.canopy.blossoms[id].at, margin: 85))
  expect_tinted_petals(tab, lens, world, blossoms)
  expect_grains_on_anthers(tab, lens, world, blossoms)
  expect_scent_rings(tab, lens, world, blossoms)
  expect_ripples(tab, lens, world, blossoms)
}
