// Audits of a whole year, from the bees' own lists of stops. They share no code with the rules.
import ./tree { Variety }
import ./world { World }
import ./worlds { old_orchard_at, run_to }

data Landing { time: Int, bee: Int, blossom: Int }

// Within a tick, the bees take their turns in the order of their numbers.
fn landings_in(world: World) -> List<Landing> {
  world.apiary.bees
    .flat_map(bee => bee.stops.map(stop => Landing {
      time: stop.time,
      bee: bee.id,
      blossom: stop.blossom,
    }))
    .sorted_by(landing => (landing.time, landing.bee))
}

// The gardener works after the bees have had their turn at that tick.
fn was_standing(world: World, blossom: Int, time: Int) -> Bool {
  host = world.orchard.canopy.trees[blossom / 220]
  (host.planted else 0) < time <= (host.felled else 9999)
}

// Replays every landing with marks of its own, and returns how many were on a fresh one.
fn audit_marks(world: World) -> Int {
  places = world.orchard.canopy.blossoms.map(blossom => blossom.at)
  var fades_at = List.filled(places.size, 0), on_marks = 0
  for Landing { time, blossom, .. } in landings_in(world) {
    expect time < 3000 and was_standing(world, blossom, time)
    if time < fades_at[blossom] {
      on_marks += 1
      for other, at in places {
        if time < fades_at[other] or not was_standing(world, other, time) { continue }
        expect (at.x - places[blossom].x).pow(2) + (at.y - places[blossom].y).pow(2) > 90 * 90
      }
    }

    fades_at[blossom] = time + 180
  }

  on_marks
}

// Each grain that has moved was taken from its own blossom, and left where the same bee landed
// later.
fn audit_rides(world: World) {
  for id, grain in world.orchard.pollen.grains {
    ride = grain.ride else continue
    stops = world.apiary.bees[ride.bee].stops
    expect stops.any(stop => stop.blossom == id / 16 and stop.time == ride.start)
    expect ride.end is some(end) and end > ride.start
    if grain.place is :stigma(blossom) {
      expect stops.any(stop => stop.blossom == blossom and stop.time == ride.end)
    }
  }
}

test "5,000 bees on a few trees only land on a fresh mark when all in reach are marked" {
  set_time_limit(120s)
  trees = each(1, 3)
  var world = World(:bare_field, trees)
  for k in 0..trees {
    expect world.plant(Variety.all[k], Point(600 + k * 295, 600)) is none
  }

  for k in 0..10 { expect world.release_bees(Point(300 + k * 120, 250)) is none }

  // The crowns mingle, so these put unmarked blossoms within reach of marked ones, and take some
  // away.
  run_to(edit world, 1200)
  expect world.plant(:black_oxford, Point(600, 895)) is none
  run_to(edit world, 2000)
  world.clear(Point(600, 600))
  run_to(edit world, 3540)

  on_marks = audit_marks(world)
  expect on_marks > 1000 and landings_in(world).size - on_marks > 1000
  audit_rides(world)
}

test "in the old orchard there's always room, so no bee lands on a fresh mark" {
  set_time_limit(120s)
  world = old_orchard_at(3540)
  expect audit_marks(world) == 0 and landings_in(world).size > 30_000
  audit_rides(world)
}

fn grains_aboard(world: World, first_bee: Int, bees: Int) -> List<Size> {
  world.orchard.pollen.hairs[first_bee * 10..(first_bee + bees) * 10].filter_map(held => held)
}

test "when a hive is cleared, each grain on its bees reaches it just as its own bee does" {
  set_time_limit(120s)
  var world = old_orchard_at(1500)
  hive = Point(2640, 470)
  world.clear(hive)
  carried = grains_aboard(world, 500, 500)
  expect carried.size == 3779
  loads = List.filled_by(500, k => grains_aboard(world, 500 + k, 1))
  world.step()
  expect grains_aboard(world, 500, 500) == carried

  while world.now < 2100 {
    world.step()
    for k, load in loads {
      bee = world.apiary.bees[500 + k]
      is_home = bee.errand is :resting and bee.flight.from == hive
      expect load.all(id => (world.orchard.pollen.grains[id].place is :hive) == is_home)
    }
  }

  expect carried.all(id => world.orchard.pollen.grains[id].place is :hive)
}

// What a viewer would see of a bee at a tick: the place that it has just reached and stopped at.
fn alights_at(before: Bee, after: Bee, now: Int) -> Point? {
  is_there = before.flight.end == now and after.flight.from == before.flight.to
  if is_there and after.flight.to == after.flight.from { after.flight.to } else { none }
}

// Takes one step, and returns how many grains moved. Each has to have done so where its bee is.
fn audit_step(edit world: World) -> Int {
  (grains, bees) = (copy world.orchard.pollen.grains, copy world.apiary.bees)
  world.step()
  var moves = 0
  for id, grain in world.orchard.pollen.grains {
    if grain.place == grains[id].place { continue }
    moves += 1
    (hair, spot) = match (grains[id].place, grain.place) {
      (:anther, :coat(hair)) => (hair, world.orchard.canopy.blossoms[id / 16].at)
      (:coat(hair), :stigma(blossom)) => (hair, world.orchard.canopy.blossoms[blossom].at)
      (:coat(hair), :hive) => (hair, world.apiary.hives[hair / 5000].at)
      else => panic("grain {id} moved with no bee")
    }

    expect alights_at(bees[hair / 10], world.apiary.bees[hair / 10], world.now) == spot
  }

  moves
}

type Upset = close_hive | fell_tree | replace_tree | end_of_bloom

test "whatever upsets the bees, a grain only moves where and when its bee alights" {
  set_time_limit(120s)
  upset = each(Upset.close_hive, :fell_tree, :replace_tree, :end_of_bloom)
  (hive, trunk) = (Point(1500, 300), Point(600, 600))
  var world = World(:bare_field, 1)
  expect world.plant(:winesap, trunk) is none
  expect world.plant(:golden_noble, Point(900, 600)) is none
  if upset is :end_of_bloom { run_to(edit world, 2500) }
  expect world.release_bees(hive) is none

  var moves = 0
  for _ in 0..500 { moves += audit_step(edit world) }
  expect moves > 500 and grains_aboard(world, 0, 500).size > 100
  match upset {
    :close_hive => world.clear(hive)
    :fell_tree => world.clear(trunk)
    :replace_tree => expect world.plant(:black_oxford, trunk) is none
    :end_of_bloom => expect world.season() is :summer
  }

  moves = 0
  for _ in 0..540 { moves += audit_step(edit world) }
  expect moves > 100
}
