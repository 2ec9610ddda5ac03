// The field as it was before a stroke, and how Undo brings it back.
must only panic explicitly

import ./apiary { Apiary, Hive }
import ./field { Tick }
import ./orchard { Orchard }
import ./seasons { Season, bees_wake }
import ./tree { Tree, TreeId }
import ./trial { Trial }

// What's taken away keeps its number until the year ends, so it can come back as itself, and in its
// old order.
pub data Snapshot { trees: List<Tree>, hives: List<Hive> }

fn Snapshot.has_tree(self, id: TreeId) -> Bool { id < @trees.size and not @trees[id].is_felled() }

fn Snapshot.has_hive(self, id: Size) -> Bool { id < @hives.size and not @hives[id].is_closed }

pub fn Snapshot.restore_trees(self, edit orchard: Orchard, edit trial: Trial, now: Tick) {
  for id in 0..orchard.canopy.trees.size {
    tree = orchard.canopy.trees[id]
    if @has_tree(id) and tree.felled is some(felled) {
      trial.disturb(now)
      orchard.put_back(id, if is_too_late(felled, now) { now } else { tree.planted })
    } else if not @has_tree(id) and not tree.is_felled() {
      trial.disturb(now, felled: tree)
      orchard.fell(id, now)
    }
  }
}

// A tree can't rejoin a harvest that was settled without it, or a trial that ran without it. So it
// then counts as newly planted, and waits for next spring.
fn is_too_late(felled: Tick, now: Tick) -> Bool {
  felled < Season.autumn.start() <= now or (felled < bees_wake and now >= Season.spring.end())
}

pub fn Snapshot.restore_hives(self, edit apiary: Apiary, edit trial: Trial, now: Tick) {
  for id in 0..apiary.hives.size {
    is_open = not apiary.hives[id].is_closed
    if is_open == @has_hive(id) { continue }
    trial.disturb(now)
    if is_open { apiary.close(id) } else { apiary.reopen(id) }
  }
}
