import ./census { Census }
import ./journey { Journey }
import ./tree { tree_of }
import ./worlds { hive_plot, old_orchard, old_orchard_at, run_to, run_until, saplings, three_plots }

fn after_spring(plan: Plan) -> World {
  var world = World(plan, 1)
  run_until(edit world, :summer)
  world
}

fn apples_by_column(world: World) -> List<Int> {
  var apples = List.filled(plans.columns, 0)
  for blossom, seed in world.orchard.seeds {
    if seed is not none { apples[tree_of(blossom) % plans.columns] += 1 }
  }

  apples
}

test "an orchard of one variety bears nothing, however much pollen the bees move" {
  world = after_spring(:one_variety)
  expect Census.of(world.orchard).on_stigmas > 50_000
  expect apples_by_column(world).sum() == 0
}

test "useful pollen runs out along a uniform row" {
  apples = apples_by_column(after_spring(:row_ends))
  expect apples[1] > 3 * apples[2] and apples[2] > 3 * apples[3] and apples[3] > 0
  expect apples[6..].sum() == 0
}

test "mixing varieties within rows bears far more than a variety to each row" {
  by_rows = apples_by_column(after_spring(:alternate_rows)).sum()
  expect apples_by_column(after_spring(:patchwork)).sum() > 2 * by_rows > 0
}

test "every bee is home by autumn, and has combed its coat" {
  var world = World(:old_orchard, 1)
  run_until(edit world, :autumn)
  expect world.apiary.bees.all(bee => bee.errand is :resting)
  expect Census.of(world.orchard).on_bees == 0
}

test "the next spring has the same trees and hives, with fresh pollen and no fruit" {
  var world = after_spring(:old_orchard)
  run_until(edit world, :spring)
  expect world.year == 2 and world.apiary.bees.size == 2000
  expect world.orchard.canopy.trees == Plan.old_orchard.trees()
  expect world.planting() == old_orchard
  expect not world.planting().is_same_as(Plan.patchwork.planting())
  expect Census.of(world.orchard).on_anthers == 140_800
  expect apples_by_column(world).sum() == 0
}

const middle = Point(1800, 900)

test "a tree needs room, inside the field" {
  var world = World(:bare_field, 1)
  expect world.plant(:winesap, middle) is none
  expect world.plant(:winesap, middle) == :crowded
  expect world.plant(:black_oxford, Point(2090, 900)) == :crowded
  expect world.plant(:black_oxford, Point(2091, 900)) is none
  expect world.plant(:winesap, Point(99, 900)) == :outside
  expect world.orchard.canopy.trunks() == [middle, Point(2091, 900)]
}

test "planting on a tree of another variety replaces it where it stands" {
  var world = World(:bare_field, 1)
  _ = world.plant(:winesap, middle)
  expect world.plant(:golden_noble, Point(1850, 950)) is none
  expect world.orchard.canopy.trunks() == [middle]
  expect world.tree_at(middle) == 1 and world.orchard.canopy.trees[1].variety is :golden_noble
}

test "a felled tree's pollen still fathers apples, and the tree is gone the next spring" {
  var world = World(:row_ends, 1)
  run_to(edit world, 1200)
  for row in 0..plans.rows { world.clear(plans.trunk_at(row, 0)) }
  before = apples_by_column(world)[1]
  run_until(edit world, :summer)
  expect apples_by_column(world)[1] > before

  run_until(edit world, :spring)
  expect world.orchard.canopy.trees.size == 36
}

test "the field feeds ten hives, and taking one away makes room for another" {
  var world = World(:bare_field, 1)
  for k in 1..=10 { expect world.release_bees(Point(k * 200, 200)) is none }
  expect world.apiary.bees.size == 5000
  expect world.release_bees(middle) == :too_many_hives
  world.clear(Point(200, 200))
  expect world.release_bees(middle) is none
}

test "replanting without end runs the nursery and the beekeeper out" {
  var world = World(:bare_field, 1)
  for _ in 0..200 {
    expect world.plant(:winesap, middle) is none
    world.clear(middle)
  }

  for _ in 0..30 {
    expect world.release_bees(middle) is none
    world.clear(middle)
  }

  expect world.plant(:winesap, middle) == :no_saplings
  expect world.release_bees(middle) == :no_swarms
}

type Chore = plant(Variety) | release | clear | wait

test "no gardening upsets the bees or crowds the trees" (chores: [(Chore, u8, u8); 12]) {
  set_time_limit(120s)
  var world = World(:bare_field, 1)
  for (chore, x, y) in chores {
    at = Point(100 + Int(x) * 5, 100 + Int(y) * 5)
    match chore {
      :plant(variety) => _ = world.plant(variety, at)
      :release => _ = world.release_bees(at)
      :clear => world.clear(at)
      :wait => for _ in 0..Int(x) * 4 { world.step() }
    }
  }

  trunks = world.orchard.canopy.trunks()
  expect trunks.all(trunk => trunks.count(other => other.is_within(290, trunk)) == 1)
  pollen = world.orchard.pollen
  expect Census.of(world.orchard).on_bees == pollen.hairs.count(held => held is not none)
}

// The last of these starts empty.
const plots = three_plots[..] + [Point(950, 760)]

// Each season's first and last moments, after some time for the bees to work.
const moments: [Tick; 8] = [2800, 2999, 3000, 3539, 3540, 5039, 5040, 5639]

type Change = plant(Variety) | fell | add_hive | remove_hive
type Plot = Int where 0 <= it < plots.size
type When = Int where 0 <= it < moments.size

fn make_change(edit world: World, change: Change, plot: Plot, when: When) {
  run_to(edit world, moments[when])
  match change {
    :plant(variety) => _ = world.plant(variety, plots[plot])
    :fell => world.clear(plots[plot])
    :add_hive => _ = world.release_bees(hive_plot)
    :remove_hive => world.clear(hive_plot)
  }
}

data Apple { mother: TreeId, father: TreeId, seed: Size }

// `ripe` is the same world as autumn began, and its harvest is what hung on its standing trees.
fn apples_hanging(ripe: World) -> List<Apple> {
  var apples = List<Apple>()
  for blossom, held in ripe.orchard.seeds {
    if held is some(seed) and ripe.orchard.canopy.is_standing(blossom) {
      father = ripe.orchard.pollen.grains[seed].parent
      apples.push(Apple { mother: tree_of(blossom), father, seed })
    }
  }

  apples
}

fn expect_harvest_of(ripe: World, world: World) {
  (apples, canopy) = (apples_hanging(ripe), ripe.orchard.canopy)
  blossoms = List
    .filled_by(canopy.blossoms.size, id => id)
    .count(id => canopy.is_standing(id) and (canopy.trees[tree_of(id)].planted else 0) < 3000)
  by_father: List<Size> =
    Variety.all.map(kind => apples.count(apple => canopy.trees[apple.father].variety == kind))
  expect Harvest.of(world.orchard) == Harvest { blossoms, by_father }

  for id in plots.filter_map(plot => world.tree_at(plot)) {
    expect harvest.fathers_on(world.orchard, id).size == apples.count(apple => apple.mother == id)
    expect harvest.offspring_of(world.orchard, id).size == apples.count(apple => apple.father == id)
  }

  for apple in apples {
    journey = Journey.of(world, apple.seed)
    expect journey.fate == :fathered(canopy.trees[apple.mother].variety)
    expect journey.story() == Journey.of(ripe, apple.seed).story()
  }
}

test "whatever the gardener does, the harvest is what hung on the trees as autumn began" (
  changes: [(When, Change, Plot); 6],
) {
  set_time_limit(120s)
  in_order = changes.sorted_by(change => change.0)

  // The hive comes late in spring, so that the bees still have work to do at the first change.
  var world = saplings(3)
  run_to(edit world, 2600)
  expect world.release_bees(hive_plot) is none
  for (when, change, plot) in in_order {
    if moments[when] < 3540 { make_change(edit world, change, plot, when) }
  }

  run_until(edit world, :autumn)
  ripe = copy world
  expect_harvest_of(ripe, world)
  for (when, change, plot) in in_order {
    if moments[when] < 3540 { continue }
    make_change(edit world, change, plot, when)
    expect_harvest_of(ripe, world)
  }

  expect world.last_harvest is none
  run_until(edit world, :spring)
  expect world.last_harvest == apples_hanging(ripe).size
}

test "a tree's apples are lost if it's felled at summer's last moment, and kept at autumn's first" {
  set_time_limit(120s)
  (moment, apples) = each((3539, 2619), (3540, 2800))
  var world = old_orchard_at(moment)
  world.clear(plans.trunk_at(1, 5))
  run_until(edit world, :spring)
  expect world.last_harvest == apples
}

test "the harvest outlasts as much replanting as a year allows" {
  set_time_limit(120s)
  var world = World(:old_orchard, 1)
  for k in 0..12 { _ = world.release_bees(Point(300 + k * 260, 950)) }
  expect world.apiary.hives.size == 10
  run_until(edit world, :autumn)
  ripe = copy world

  for variety in Variety.all[..] + Variety.all {
    for at in ripe.orchard.canopy.trunks() { _ = world.plant(variety, at) }
  }

  expect world.orchard.canopy.trees.size == 200
  expect_harvest_of(ripe, world)
  run_until(edit world, :spring)
  expect world.last_harvest == apples_hanging(ripe).size
}

test "every bee works, and those of a hive that's taken away go home and are gone next spring" {
  set_time_limit(120s)
  var world = old_orchard_at(1500)
  expect world.apiary.bees.all(bee => not bee.stops.is_empty())

  hives = Plan.old_orchard.hives()
  world.clear(hives[1])
  run_to(edit world, 2100)
  expect world.apiary.bees[500..1000].all(
    bee => bee.errand is :resting and bee.flight.to == hives[1]
  )
  expect world.orchard.pollen.hairs[5000..10_000].all(held => held is none)

  run_until(edit world, :summer)
  for bee in world.apiary.bees {
    expect bee.stops.any(stop => stop.time > 1500) == (bee.home != hives[1])
  }

  run_until(edit world, :spring)
  expect world.apiary.hives.map(hive => hive.at) == [hives[0], hives[2], hives[3]]
}

test "trees and a hive that are added after spring wait for the next one" {
  var world = World(:bare_field, 1)
  run_until(edit world, :summer)
  for k in 0..3 { expect world.plant(Variety.all[k], plots[k]) is none }
  expect world.release_bees(hive_plot) is none
  run_until(edit world, :winter)
  expect Census.of(world.orchard) == Census { in_bud: 3 * 3520 }
  expect Harvest.of(world.orchard) == Harvest {}

  run_until(edit world, :summer)
  expect Harvest.of(world.orchard).blossoms == 660 and Harvest.of(world.orchard).apples() > 330
}
