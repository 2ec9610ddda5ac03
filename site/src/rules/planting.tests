import ./plans { Plan, trunk_at }
import ./tree { Variety }
import ./world { World }

const old_orchard = Plan.old_orchard.planting()

test "tints, shapes and the order of planting make no difference to a planting" {
  var world = World(:old_orchard, 1)
  for variety in [Variety.golden_noble, :winesap] { _ = world.plant(variety, trunk_at(0, 4)) }
  world.clear(Point(760, 470))
  _ = world.release_bees(Point(760, 470))
  expect world.planting().trees != old_orchard.trees and world.planting().hives != old_orchard.hives
  expect Plan.of(world.planting()) == :old_orchard
}

type Change = new_variety | moved_tree | fewer_trees | moved_hive | fewer_hives | more_hives

test "any other change makes another planting" {
  var world = World(:old_orchard, 1)
  change = each(Change.all)
  if change is :moved_tree | :fewer_trees { world.clear(trunk_at(0, 4)) }
  if change is :moved_hive | :fewer_hives { world.clear(Point(760, 470)) }
  if change is :new_variety { _ = world.plant(:golden_noble, trunk_at(0, 4)) }
  if change is :moved_tree { _ = world.plant(:winesap, Point(1685, 231)) }
  if change is :moved_hive { _ = world.release_bees(Point(761, 470)) }
  if change is :more_hives { _ = world.release_bees(Point(1850, 950)) }
  expect not world.planting().is_same_as(old_orchard)
  expect not old_orchard.is_same_as(world.planting())
}

test "a planting comes up again with the same tints and shapes" {
  var world = World(:old_orchard, 1)
  _ = world.plant(:golden_noble, trunk_at(0, 4))
  again = World.of(world.planting(), 2)
  while world.year == 1 { world.step() }
  expect again.orchard.canopy == world.orchard.canopy and again.apiary.hives == world.apiary.hives
}
