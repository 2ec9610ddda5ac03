// Finds the grain that a click was meant for.
import shading { Vec2 }
import ../rules/field
import ../rules/fruit { Fruit }
import ../rules/pollen { GrainId, Pollen, grains_per_blossom, hairs_per_bee }
import ../rules/seasons
import ../rules/tree { BlossomId }
import ../rules/world { World }
import ./apples
import ./grains
import ./pose

// A click that's farther than this from any blossom or apple is on the grass.
const blossom_range: F32 = 70

// A click that's nearer than this to the middle of a bee is on it.
const bee_size: F32 = 9

// What the click is on comes first. Failing that, a bee within `bee_range` comes before any
// blossom, since its grain is already on the move.
pub fn grain_near(world: World, at: Vec2, bee_range: F32) -> GrainId? {
  on_nearest_bee(world, at, min(bee_range, bee_size))
    else in_apple_at(world, at)
    else on_nearest_bee(world, at, bee_range)
    else on_nearest_blossom(world, at, blossom_range)
}

fn in_apple_at(world: World, at: Vec2) -> GrainId? {
  grain_of(world, try apples.showing_at(world.orchard, at, seasons.passed(F32(world.now))))
}

// Hops to the nearest other bee, or else blossom, however far away that is.
pub fn grain_after(world: World, last: GrainId) -> GrainId? {
  claim result != last

  at = grains.place(world, last, F32(world.now))
  on_nearest_bee(world, at, field.width, passing: last)
    else on_nearest_blossom(world, at, field.width, passing: last)
}

fn on_nearest_bee(world: World, at: Vec2, range: F32, passing: GrainId? = none) -> GrainId? {
  var found: GrainId? = none, least = range
  for bee in world.apiary.bees {
    distance = (pose.place(bee, F32(world.now)) - at).length()
    if distance < least and newest_aboard(world.orchard.pollen, bee.id, passing) is some(grain) {
      (found, least) = (grain, distance)
    }
  }

  found
}

fn on_nearest_blossom(world: World, at: Vec2, range: F32, passing: GrainId? = none) -> GrainId? {
  var found: GrainId? = none, least = range
  for id, blossom in world.orchard.canopy.blossoms {
    distance = (blossom.at.vector() - at).length()
    if distance < least and grain_of(world, id) is some(grain) and passing != grain {
      (found, least) = (grain, distance)
    }
  }

  found
}

// It's none for a bee that's clean, or that has the grain which is being passed by.
fn newest_aboard(pollen: Pollen, bee: Int, passing: GrainId?) -> GrainId? {
  coat = pollen.hairs[bee * hairs_per_bee..(bee + 1) * hairs_per_bee]
  aboard = coat.filter_map(held => held)
  if passing is some(grain) and aboard.has(grain) { return none }
  aboard.max_by(id => pollen.grains[id].ride?.start else 0)
}

fn grain_of(world: World, blossom: BlossomId) -> GrainId? {
  orchard = world.orchard
  season = world.season()
  if not fruit.is_in_season(season) or Fruit.at(orchard, blossom) is not :hanging { return none }
  if season is :spring { next_to_leave(orchard.pollen, blossom) } else { orchard.seeds[blossom] }
}

// If the anthers are empty, it's the last grain that left them.
fn next_to_leave(pollen: Pollen, blossom: BlossomId) -> GrainId {
  first = blossom * grains_per_blossom
  own = pollen.grains[first..first + grains_per_blossom]
  first + (own.find_where(grain => grain.place is :anther) else (grains_per_blossom - 1))
}
