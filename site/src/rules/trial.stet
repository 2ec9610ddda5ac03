// Whether a year's harvest is a fair test of one planting.
must not panic

import ./apiary { Hive }
import ./field { Tick }
import ./planting { Planting }
import ./seasons { Season }
import ./stated
import ./tree { Tree }

part proofs/trial

// A year is a trial of the planting that stands when the bees wake.
pub type Trial = awaited | of(Planting) | spoiled

// This is for any change to the trees or the hives. In summer the bees' work is over, so only the
// loss of a tree that bloomed can still change the harvest.
pub fn Trial.disturb(edit self, now: Tick, felled: Tree? = none) {
  season = Season.at(now)
  has_lost_fruit = season is :summer and felled is some(tree) and tree.blooms()
  if self is :of(_) and (season is :spring or has_lost_fruit) { self = :spoiled }
}

// Whether some gardening spoils the year.
pub spec fn is_spoiled_by(
  trees_before: [Tree],
  trees: [Tree],
  hives_before: [Hive],
  hives: [Hive],
  now: Tick,
) -> Bool {
  if stated.bees_wake <= now < stated.summer_begins {
    return trees != trees_before or hives != hives_before
  }

  stated.summer_begins <= now < stated.autumn_begins and any id, was in trees_before {
    (was.planted else 0) < stated.summer_begins
      and not was.is_back_too_late
      and not was.is_felled()
      and trees[id].is_felled()
  }
}

// The trees that make up the harvest, as a planting would list them.
pub spec fn bearers(trees: [Tree]) -> [Tree] {
  trees
    .filter(tree => tree.is_in_harvest())
    .map(tree => Tree { variety: tree.variety, at: tree.at, seed: tree.seed })
}
