import ./census { Census }
import ./tree { Tree }

const hive = Point(100, 100)

fn one_tree() -> Orchard {
  var orchard = Orchard()
  orchard.plant(Tree { variety: :winesap, at: Point(600, 500) })
  orchard.add_bees(1)
  orchard
}

// Runs a bee until it turns for home, and returns the time.
fn forage(edit bee: Bee, edit orchard: Orchard, edit rng: Rng) -> Tick {
  for now in 0..10_000 {
    bee.step(edit orchard, edit rng, now, true)
    if bee.errand is :homing { return now }
  }

  panic("the bee never went home")
}

test "a bee favors short hops" {
  var rng = random.new(1), hops = List<Int>()
  for _ in 0..20 {
    var orchard = one_tree(), bee = Bee(0, hive, 0)
    _ = forage(edit bee, edit orchard, edit rng)
    places = bee.stops.map(stop => orchard.canopy.blossoms[stop.blossom].at)
    for k in 1..places.size { hops.push(places[k].squared_distance(places[k - 1])) }
  }

  expect hops.size > 200 and hops.all(hop => hop > 0)
  expect 0 < hops.count(hop => hop > 90 * 90) < hops.size / 10

  // Only a quarter of the area within its reach is within half of that.
  expect hops.count(hop => hop <= 45 * 45) > hops.size / 2
}

test "a bee with no more work combs its pollen into the hive, and stays there" {
  var orchard = one_tree(), bee = Bee(0, hive, 0), rng = random.new(1)
  turned = forage(edit bee, edit orchard, edit rng)
  carried = Census.of(orchard).on_bees
  for now in turned..turned + 2000 { bee.step(edit orchard, edit rng, now, false) }
  expect bee.errand is :resting and bee.flight.to == hive
  expect Census.of(orchard).in_hives == carried > 0
}

test "a bee doesn't land on a tree that's felled as it approaches" {
  var orchard = one_tree(), bee = Bee(0, hive, 0), rng = random.new(1)
  for now in 0..1000 {
    bee.step(edit orchard, edit rng, now, true)
    if bee.errand is :approaching(_) { orchard.fell(0, now) }
  }

  expect orchard.canopy.trees[0].is_felled() and bee.stops.is_empty()
}

test "a bee flies on if another marks its blossom while it's on the way" {
  var orchard = one_tree(), bee = Bee(0, hive, 0), rng = random.new(1), taken: BlossomId? = none
  for now in 0..1000 {
    bee.step(edit orchard, edit rng, now, true)
    if not bee.stops.is_empty() { break }
    if taken is none and bee.errand is :approaching(blossom) {
      expect orchard.arrive(blossom, [], hive, now) is :landed
      taken = blossom
    }
  }

  expect taken is some(marked) and bee.stops[0].blossom != marked
}
