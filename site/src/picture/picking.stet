// Finds the grain that a click was meant for.
import shading { Vec2 }
import ../rules/field
import ../rules/pollen { GrainId, Pollen, grains_per_blossom, hairs_per_bee }
import ../rules/tree { BlossomId }
import ../rules/world { World }
import ./grains
import ./pose

// A click that's farther than this from any blossom or apple is on the grass.
const blossom_range: F32 = 70

// A bee within `bee_range` comes before any blossom, since its grain is already on the move.
pub fn grain_near(world: World, at: Vec2, bee_range: F32) -> GrainId? {
  on_nearest_bee(world, at, bee_range) else on_nearest_blossom(world, at)
}

// Hops to the nearest bee, however far away that is.
pub fn grain_after(world: World, last: GrainId) -> GrainId? {
  claim result != last

  grain_near(world, grains.place(world, last, F32(world.now)), field.width)
}

fn on_nearest_bee(world: World, at: Vec2, range: F32) -> GrainId? {
  var found: GrainId? = none, least = range
  for bee in world.apiary.bees {
    distance = (pose.place(bee, F32(world.now)) - at).length()
    if distance < least and newest_aboard(world.orchard.pollen, bee.id) is some(grain) {
      (found, least) = (grain, distance)
    }
  }

  found
}

fn on_nearest_blossom(world: World, at: Vec2) -> GrainId? {
  canopy = world.orchard.canopy
  var found: GrainId? = none, least = blossom_range
  for id, blossom in canopy.blossoms {
    distance = (blossom.at.vector() - at).length()
    if distance < least and canopy.is_standing(id) and grain_of(world, id) is some(grain) {
      (found, least) = (grain, distance)
    }
  }

  found
}

fn newest_aboard(pollen: Pollen, bee: Int) -> GrainId? {
  coat = pollen.hairs[bee * hairs_per_bee..(bee + 1) * hairs_per_bee]
  coat.filter_map(held => held).max_by(id => pollen.grains[id].ride?.start else 0)
}

fn grain_of(world: World, blossom: BlossomId) -> GrainId? {
  match world.season() {
    :spring => next_to_leave(world.orchard.pollen, blossom)
    :summer | :autumn => world.orchard.seeds[blossom]
    :winter => none
  }
}

// If the anthers are empty, it's the last grain that left them.
fn next_to_leave(pollen: Pollen, blossom: BlossomId) -> GrainId {
  first = blossom * grains_per_blossom
  own = pollen.grains[first..first + grains_per_blossom]
  first + (own.find_where(grain => grain.place is :anther) else (grains_per_blossom - 1))
}
