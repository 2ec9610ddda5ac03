// The story of one grain: where it has been, and what came of it.

// `must not panic` would cover world.stet too.
must only panic explicitly

import ./field { Point }
import ./orchard { Orchard }
import ./pollen { GrainId, birthplace }
import ./tree { BlossomId, Tree, Variety, tree_of }
import ./world { World }

// A grain is `wasted` on its own variety, and `too_late` if another had fertilized the blossom.
pub type Fate =
  | waiting
  | withered
  | riding
  | fathered(mother: Variety)
  | too_late
  | wasted
  | eaten
  | felled

// `path` begins at the grain's own blossom, and `stops` counts the ones that it was taken to.
pub data Journey { parent: Tree, path: List<Point>, stops: Int, fate: Fate }

pub fn Journey.of(world: World, id: GrainId) -> Journey {
  require id < world.orchard.pollen.grains.size
  claim never panics

  canopy = world.orchard.canopy
  grain = world.orchard.pollen.grains[id]
  var path: List<Point> = [canopy.blossoms[birthplace(id)].at], stops = 0
  if grain.ride is some(ride) {
    bee = world.apiary.bees[ride.bee]
    visits = bee.stops.filter(stop => ride.start < stop.time <= (ride.end else world.now))
    stops = visits.size
    for visit in visits { path.push(canopy.blossoms[visit.blossom].at) }
    if grain.place is :hive { path.push(bee.home) }
  }

  Journey { parent: canopy.trees[grain.parent], path, stops, fate: fate_of(world, id) }
}

fn fate_of(world: World, id: GrainId) -> Fate {
  require id < world.orchard.pollen.grains.size

  orchard = world.orchard
  match orchard.pollen.grains[id].place {
    :anther if not orchard.canopy.is_standing(birthplace(id)) => :felled
    :anther => if world.season() is :spring { :waiting } else { :withered }
    :coat(_) => :riding
    :stigma(blossom) => fate_on_stigma(orchard, id, blossom)
    :hive => :eaten
  }
}

fn fate_on_stigma(orchard: Orchard, id: GrainId, blossom: BlossomId) -> Fate {
  require id < orchard.pollen.grains.size and blossom < orchard.seeds.size

  host = orchard.canopy.trees[tree_of(blossom)]
  parent = orchard.canopy.trees[orchard.pollen.grains[id].parent]
  if orchard.seeds[blossom] == id and host.is_in_harvest() { return :fathered(host.variety) }
  if host.is_felled() or not host.is_in_harvest() { return :felled }
  if parent.variety == host.variety { :wasted } else { :too_late }
}

pub fn Journey.meters(self) -> F64 {
  var centimeters = 0.0
  for k in 1..@path.size {
    centimeters += F64(@path[k].squared_distance(@path[k - 1])).sqrt()
  }

  centimeters / 100
}

pub fn Journey.story(self) -> Text {
  trip = "{@stops.with_noun("stop", "stops")} and {@meters().to_fixed(1)} m"
  match @fate {
    :waiting => "It's on its anther, waiting for a bee."
    :withered => "No bee took it, and it withered on its anther."
    :riding if @stops == 0 => "It has just rubbed onto a bee."
    :riding => "It's still aboard, after {trip}."
    :fathered(mother) => "After {trip}, it fathered an apple on a {mother.title}."
    :too_late => "After {trip}, it reached another variety, but a rival got there first."
    :wasted => "After {trip}, it rubbed off on its own variety, and came to nothing."
    :eaten => "After {trip}, it was combed into the hive, to feed the young bees."
    :felled => "It was lost with a tree that was felled."
  }
}
