import ./tree { tree_of }

fn run_until(edit world: World, season: Season) {
  while world.season() != season { world.step() }
}

fn after_spring(plan: Plan) -> World {
  var world = World(plan, 1)
  run_until(edit world, :summer)
  world
}

fn apples_by_column(world: World) -> List<Int> {
  var apples = List.filled(plans.columns, 0)
  for blossom, seed in world.orchard.seeds {
    if seed is not none { apples[tree_of(blossom) % plans.columns] += 1 }
  }

  apples
}

test "an orchard of one variety bears nothing, however much pollen the bees move" {
  world = after_spring(:one_variety)
  expect world.orchard.pollen.census().on_stigmas > 50_000
  expect apples_by_column(world).sum() == 0
}

test "useful pollen runs out along a uniform row" {
  apples = apples_by_column(after_spring(:row_ends))
  expect apples[1] > 3 * apples[2] and apples[2] > 3 * apples[3] and apples[3] > 0
  expect apples[6..].sum() == 0
}

test "mixing varieties within rows bears far more than a variety to each row" {
  by_rows = apples_by_column(after_spring(:alternate_rows)).sum()
  expect apples_by_column(after_spring(:patchwork)).sum() > 2 * by_rows > 0
}

test "every bee is home by autumn, and has combed its coat" {
  var world = World(:old_orchard, 1)
  run_until(edit world, :autumn)
  expect world.apiary.bees.all(bee => bee.errand is :resting)
  expect world.orchard.pollen.census().on_bees == 0
}

test "the next spring has the same trees and hives, with fresh pollen and no fruit" {
  var world = after_spring(:old_orchard)
  run_until(edit world, :spring)
  expect world.year == 2 and world.apiary.bees.size == 2000
  expect world.orchard.canopy.trees == Plan.old_orchard.trees()
  expect world.orchard.pollen.census().on_anthers == 140_800
  expect apples_by_column(world).sum() == 0
}

const middle = Point(1800, 900)

test "a tree needs room, inside the field" {
  var world = World(:bare_field, 1)
  expect world.plant(:winesap, middle) is none
  expect world.plant(:winesap, middle) == :crowded
  expect world.plant(:black_oxford, Point(2090, 900)) == :crowded
  expect world.plant(:black_oxford, Point(2091, 900)) is none
  expect world.plant(:winesap, Point(99, 900)) == :outside
  expect world.orchard.canopy.trunks() == [middle, Point(2091, 900)]
}

test "planting on a tree of another variety replaces it where it stands" {
  var world = World(:bare_field, 1)
  _ = world.plant(:winesap, middle)
  expect world.plant(:golden_noble, Point(1850, 950)) is none
  expect world.orchard.canopy.trunks() == [middle]
  expect world.tree_at(middle) == 1 and world.orchard.canopy.trees[1].variety is :golden_noble
}

test "a felled tree's pollen still fathers apples, and the tree is gone the next spring" {
  var world = World(:row_ends, 1)
  for _ in 0..1200 { world.step() }
  for row in 0..plans.rows { world.clear(plans.trunk_at(row, 0)) }
  before = apples_by_column(world)[1]
  run_until(edit world, :summer)
  expect apples_by_column(world)[1] > before

  run_until(edit world, :spring)
  expect world.orchard.canopy.trees.size == 36
}

test "the field feeds ten hives, and taking one away makes room for another" {
  var world = World(:bare_field, 1)
  for k in 1..=10 { expect world.release_bees(Point(k * 200, 200)) is none }
  expect world.apiary.bees.size == 5000
  expect world.release_bees(middle) == :too_many_hives
  world.clear(Point(200, 200))
  expect world.release_bees(middle) is none
}

test "replanting without end runs the nursery and the beekeeper out" {
  var world = World(:bare_field, 1)
  for _ in 0..200 {
    expect world.plant(:winesap, middle) is none
    world.clear(middle)
  }

  for _ in 0..30 {
    expect world.release_bees(middle) is none
    world.clear(middle)
  }

  expect world.plant(:winesap, middle) == :no_saplings
  expect world.release_bees(middle) == :no_swarms
}

type Chore = plant(Variety) | release | clear | wait

test "no gardening upsets the bees or crowds the trees" (chores: [(Chore, u8, u8); 12]) {
  set_time_limit(120s)
  var world = World(:bare_field, 1)
  for (chore, x, y) in chores {
    at = Point(100 + Int(x) * 5, 100 + Int(y) * 5)
    match chore {
      :plant(variety) => _ = world.plant(variety, at)
      :release => _ = world.release_bees(at)
      :clear => world.clear(at)
      :wait => for _ in 0..Int(x) * 4 { world.step() }
    }
  }

  trunks = world.orchard.canopy.trunks()
  expect trunks.all(trunk => trunks.count(other => other.is_within(290, trunk)) == 1)
  pollen = world.orchard.pollen
  expect pollen.census().on_bees == pollen.hairs.count(held => held is not none)
}
