import random as luck
import shading { Camera2d }
import ../rules/field { Point }
import ../rules/plans { Plan, trunk_at }
import ../rules/seasons
import ../rules/tree { Variety }
import ../rules/world { World }
import ../rules/worlds { old_orchard_at, run_to }
import ./grove { Grove }
import ./picking
import ./pose

const everywhere = Camera2d { top_left: vec2(-1000, -1000), size: vec2(6000, 4000) }

// The father is worked out from the seed's number, since each tree makes 3,520 grains.
fn hanging(world: World) -> List<(Vec2, Rgb)> {
  canopy = world.orchard.canopy
  var apples = List<(Vec2, Rgb)>()
  for blossom, seed in world.orchard.seeds {
    if seed is some(grain) and canopy.trees[blossom / 220].felled is none {
      apples.push((canopy.blossoms[blossom].at.vector(), tints.of_tree(canopy.trees[grain / 3520])))
    }
  }

  apples
}

fn setting_for(world: World, shown: Camera2d) -> Setting {
  now = F32(world.now)
  Setting { shown, pixel: 1, page_pixel: 1, season: seasons.passed(now), now, clock: 0 }
}

fn drawn(edit grove: Grove, world: World, shown: Camera2d) -> List<(Vec2, Rgb)> {
  setting = setting_for(world, shown)
  grove.keep_up_with(world.orchard.canopy, 0)
  in_view(world.orchard, grove.figures, setting).map(apple => (apple.at, apple.father))
}

test "all autumn, every apple is drawn once in its own father's tint, whatever was replanted" {
  set_time_limit(120s)
  var world = World(:old_orchard, 1)
  var grove = Grove(world.orchard.canopy)

  // The felled trees have fathered apples, and their going renumbers the rest next year.
  for column in [5, 2] {
    run_to(edit world, 1500)
    world.clear(trunk_at(2, column))
    expect world.plant(:black_oxford, trunk_at(1, column)) is none
    run_to(edit world, 3540)
    expect drawn(edit grove, world, everywhere) == hanging(world)

    world.clear(trunk_at(1, column + 1))
    run_to(edit world, 5039)
    expect drawn(edit grove, world, everywhere) == hanging(world)
    expect hanging(world).size > 2000
  }
}

test "a tree that's put back in autumn only has the apples that it had as autumn began" {
  set_time_limit(120s)
  (felled, count) = each((3539, 2619), (3540, 2800))
  var world = World(:old_orchard, 1)
  var grove = Grove(world.orchard.canopy)
  run_to(edit world, felled)
  all = hanging(world)
  world.begin_stroke()
  world.clear(trunk_at(1, 5))
  run_to(edit world, 3540)
  expected = if felled == 3540 { all } else { hanging(world) }
  world.undo()
  expect drawn(edit grove, world, everywhere) == expected and expected.size == count
}

test "an apple in the window is drawn, even if its trunk is outside it" {
  set_time_limit(120s)
  var world = World(:patchwork, 1)
  var grove = Grove(world.orchard.canopy)
  run_to(edit world, 3540)
  for k, apple in hanging(world) {
    if k % 7 != 0 { continue }
    expect drawn(edit grove, world, Camera2d { top_left: apple.0, size: vec2(1, 1) }).has(apple)
  }
}

// The percentage that shows of the apple which is most hidden by those that are drawn after it.
fn least_showing(world: World) -> Int {
  setting = setting_for(world, everywhere)
  apples = in_view(world.orchard, Grove(world.orchard.canopy).figures, setting)
  disc = List.filled_by(100, k => direction(F32(k) * 2.4) * ((F32(k) + 0.5) / 100).sqrt())
  var least = 100
  for k, apple in apples {
    above = apples[k + 1..].filter(other => (other.at - apple.at).length() < 20)
    showing = disc
      .map(spot => apple.at + spot * apple.radius(setting.season))
      .count(at => above.all(other => (at - other.at).length() > other.radius(setting.season)))
    least = min(least, showing)
  }

  least
}

test "no apple of the first orchard is hidden behind another" {
  set_time_limit(120s)
  world = old_orchard_at(3720)
  expect least_showing(world) > 0
}

test "a tenth of every apple shows, however closely the trees are planted" (seed: u16, turn: u8) {
  set_time_limit(120s)
  var world = World(:bare_field, seed)

  // Six trees round a seventh are as tight as the gardener can pack them.
  middle = Point(900, 900)
  for k in 0..6 {
    at = middle.moved(F32(turn) + F32(k) * 1.0472, 293)
    expect world.plant(Variety.all[k % 3], at) is none
  }

  expect world.plant(:black_oxford, middle) is none
  expect world.release_bees(middle.moved(F32(turn), 146)) is none
  run_to(edit world, 3720)
  expect hanging(world).size > 1200 and least_showing(world) >= 10
}

// This asks the shader, and goes by the order of drawing. A shadow never covers what's behind it.
fn drawn_at(apples: [Apple], at: Vec2, setting: Setting) -> Apple? {
  apples.last_where(apple => {
    quad = apple.quad(setting)
    local = (at - quad.center) / quad.across.length()
    apple.color_at(Spot { at, local }, setting).a > 0.85
  })
}

test "a click traces the apple that's drawn there, and beside the apples the nearest one" {
  set_time_limit(120s)
  var world = World(each(Plan.old_orchard, :patchwork), 1)
  run_to(edit world, each(3180, 3400, 3720, 5039))
  world.clear(trunk_at(1, 5))
  setting = Setting { ..setting_for(world, everywhere), pixel: 0.00001 }
  apples = in_view(world.orchard, Grove(world.orchard.canopy).figures, setting)
  bees = world.apiary.bees.map(bee => pose.place(bee, F32(world.now)))
  var rng = luck.new(world.now), hits = 0
  for _ in 0..1000 {
    aimed_at = apples[rng.below(apples.size)]
    at = aimed_at.at + direction(F32(rng.float() * 7)) * F32(rng.float() * 14)
    if bees.any(bee => (bee - at).length() < 9) { continue }
    near = apples.filter(apple => (apple.at - at).length() < 30)
    shown = drawn_at(near, at, setting)
    if shown is not none { hits += 1 }

    // From afar a bee is picked from a meter away, but not in place of the apple that was clicked.
    grain = picking.grain_near(world, at, if shown is none { 0 } else { 96 })
    expected = shown else near.min_by(apple => (apple.at - at).length())
    expect grain is some(seed)
      and world.orchard.pollen.grains[seed].place is :stigma(blossom)
      and world.orchard.seeds[blossom] == seed
      and world.orchard.canopy.blossoms[blossom].at.vector() == expected?.at
  }

  expect hits > 200
}
