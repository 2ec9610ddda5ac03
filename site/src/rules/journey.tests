import ./worlds { old_orchard_at, run_to }

test "each apple's seed can be traced from its father to its blossom, and no other grain claims it" {
  world = old_orchard_at(1800)
  orchard = world.orchard
  var fathers = 0, fates = Set<Fate>()
  for id, grain in orchard.pollen.grains {
    journey = Journey.of(world, id)
    fates.add(journey.fate)
    expect journey.path[0].is_in_square(200, journey.parent.at)
    :stigma(blossom) = grain.place else continue
    expect journey.path.last() == orchard.canopy.blossoms[blossom].at
    expect journey.stops == journey.path.size - 1 > 0
    is_own_kind = orchard.canopy.trees[blossom / 220].variety == journey.parent.variety
    expect (journey.fate is :wasted) == is_own_kind
    if journey.fate is :fathered(_) { fathers += 1 }
  }

  expect fathers == orchard.seeds.count(seed => seed is not none)
  expect [Fate.waiting, :riding, :too_late, :wasted, :eaten].all(fate => fates.has(fate))
}

test "a story gives the distance along the path" {
  path: List<Point> = [Point(0, 0), Point(30, 40), Point(30, 140)]
  parent = Tree { variety: :winesap, at: Point(0, 0) }
  expect Journey { parent, path, stops: 2, fate: :fathered(:black_oxford) }.story()
    == "After 2 stops and 1.5 m, it fathered an apple on a Black Oxford."
}

test "a grain that no bee takes withers when spring ends, and is lost if its tree is felled" {
  var world = World(:bare_field, 1)
  _ = world.plant(:winesap, Point(500, 500))
  run_to(edit world, 2999)
  expect fate_of(world, 0) is :waiting
  world.step()
  expect fate_of(world, 0) is :withered
  world.clear(Point(500, 500))
  expect fate_of(world, 0) is :felled
}

test "a grain on a felled tree's stigma is lost, unless its apple has been picked" {
  set_time_limit(120s)
  (moment, is_picked) = each((3539, false), (3540, true))
  var world = old_orchard_at(moment)
  world.clear(world.orchard.canopy.trees[16].at)
  for id, grain in world.orchard.pollen.grains {
    if grain.place is :stigma(blossom) and tree_of(blossom) == 16 {
      is_father = is_picked and world.orchard.seeds[blossom] == id
      expect fate_of(world, id) == if is_father { :fathered(:blue_pearmain) } else { :felled }
    }
  }
}
