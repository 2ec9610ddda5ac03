// Whether a year's harvest is a fair test of one planting.
must not panic

import ./apiary { Hive }
import ./field { Tick }
import ./planting { Planting }
import ./seasons { Season }
import ./tree { Tree }

// A year is a trial of the planting that stands when the bees wake.
pub type Trial = awaited | of(Planting) | spoiled

// This is for any change to the trees or the hives. In summer the bees' work is over, so only the
// loss of a tree that bloomed can still change the harvest.
pub fn Trial.disturb(edit self, now: Tick, felled: Tree? = none) {
  season = Season.at(now)
  has_lost_fruit = season is :summer and felled is some(tree) and tree.blooms()
  if self is :of(_) and (season is :spring or has_lost_fruit) { self = :spoiled }
}

// Whether some gardening spoils the year. The ticks are written out, so that a slip in a constant
// can't change the rule too.
pub spec fn is_spoiled_by(
  trees_before: [Tree],
  trees: [Tree],
  hives_before: [Hive],
  hives: [Hive],
  now: Tick,
) -> Bool {
  if 90 <= now < 3000 { return trees != trees_before or hives != hives_before }
  3000 <= now < 3540 and any id, was in trees_before {
    (was.planted else 0) < 3000 and not was.is_felled() and trees[id].is_felled()
  }
}

// The trees that make up the harvest, as a planting would list them.
pub spec fn bearers(trees: [Tree]) -> [Tree] {
  trees
    .filter(tree => tree.is_in_harvest())
    .map(tree => Tree { ..tree, planted: none, felled: none })
}

// Neither a sapling that misses the bloom nor a felling that loses no apple changes them.
pub proof fn same_bearers(before: [Tree], after: [Tree]) {
  require before.size <= after.size
  require every id, tree in after {
    if before.get(id) is some(was) {
      tree.is_in_harvest() == was.is_in_harvest()
        and Tree { ..tree, planted: was.planted, felled: was.felled } == was
    } else {
      not tree.is_in_harvest()
    }
  }

  claim bearers(after) == bearers(before)

  if after.is_empty() { return }
  last = after.size - 1
  same_bearers(before[..min(last, before.size)], after[..last])
}
