import json
import ./plans { Plan, trunk_at }
import ./tree { Variety }
import ./world { World }
import ./worlds { old_orchard }

test "tints, shapes and the order of planting make no difference to a planting" {
  var world = World(:old_orchard, 1)
  for variety in [Variety.golden_noble, :winesap] { _ = world.plant(variety, trunk_at(0, 4)) }
  world.clear(Point(760, 470))
  _ = world.release_bees(Point(760, 470))
  expect world.planting().trees != old_orchard.trees and world.planting().hives != old_orchard.hives
  expect Plan.of(world.planting()) == :old_orchard
}

type Change = new_variety | moved_tree | fewer_trees | moved_hive | fewer_hives | more_hives

test "any other change makes another planting" {
  var world = World(:old_orchard, 1)
  change = each(Change.all)
  if change is :moved_tree | :fewer_trees { world.clear(trunk_at(0, 4)) }
  if change is :moved_hive | :fewer_hives { world.clear(Point(760, 470)) }
  if change is :new_variety { _ = world.plant(:golden_noble, trunk_at(0, 4)) }
  if change is :moved_tree { _ = world.plant(:winesap, Point(1685, 231)) }
  if change is :moved_hive { _ = world.release_bees(Point(761, 470)) }
  if change is :more_hives { _ = world.release_bees(Point(1850, 950)) }
  expect not world.planting().is_same_as(old_orchard)
  expect not old_orchard.is_same_as(world.planting())
}

test "a planting comes up again with the same tints and shapes" {
  var world = World(:old_orchard, 1)
  _ = world.plant(:golden_noble, trunk_at(0, 4))
  again = World.of(world.planting(), 2)
  while world.year == 1 { world.step() }
  expect again.orchard.canopy == world.orchard.canopy and again.apiary.hives == world.apiary.hives
}

// The text that's saved for Winesaps and hives at these places.
pub fn saved_planting(trunks: [(Int, Int)], hives: [(Int, Int)]) -> Text {
  trees = trunks.map(((x, y)) => json.fill(`{"variety":"winesap","at":{"x":?,"y":?}}`, x, y))
  places = hives.map(((x, y)) => json.fill(`{"x":?,"y":?}`, x, y))
  "\{\"trees\":[{trees.join(",")}],\"hives\":[{places.join(",")}]}"
}

pub fn row_of(count: Int) -> List<(Int, Int)> { List.filled_by(count, k => (200 + k * 200, 200)) }

fn can_be_gardened(trunks: [(Int, Int)], hives: [(Int, Int)]) -> Bool {
  var world = World(:bare_field, 1)
  var refusals = 0
  for (x, y) in trunks {
    if world.plant(:winesap, Point(x, y)) is not none { refusals += 1 }
  }

  for (x, y) in hives {
    if world.release_bees(Point(x, y)) is not none { refusals += 1 }
  }

  refusals == 0
}

test "a saved planting can be read just if a gardener could make it" {
  (trunks, hives, is_possible): (List<(Int, Int)>, List<(Int, Int)>, Bool) = each(
    ([], [], true),
    ([(500, 500), (791, 500)], [], true),
    ([(500, 500), (790, 500)], [], false),
    ([(500, 500), (500, 500)], [], false),
    ([(100, 100), (3600, 1800)], [(3600, 100), (100, 1800)], true),
    ([(99, 100)], [], false),
    ([(3600, 1801)], [], false),
    ([], [(3601, 100)], false),
    ([], [(100, 99)], false),
    ([(500, 500)], [(611, 500), (722, 500)], true),
    ([(500, 500)], [(610, 500)], false),
    ([], [(611, 500), (721, 500)], false),
    ([], row_of(10), true),
    ([], row_of(11), false),
  )

  expect can_be_gardened(trunks, hives) == is_possible
  expect (json.try_decode<Planting>(saved_planting(trunks, hives)) is not none) == is_possible
}

test "a saved tree can't be of an unknown variety, felled or planted partway through a year" {
  odd = each(`"pippin"`, `"winesap","felled":5`, `"winesap","planted":5`)
  saved = saved_planting([(500, 500)], [])
  expect json.try_decode<Planting>(saved.replace(`"winesap"`, odd)) is none
}

test "a ready-made planting reads back as it was saved" {
  planting = each(Plan.all).planting()
  expect json.try_decode<Planting>(json.encode(planting)) == planting
}
