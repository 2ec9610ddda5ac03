// The field as it was before a stroke, and how Undo brings it back.
must only panic explicitly

import ./apiary { Apiary, Hive }
import ./field { Tick }
import ./garden
import ./orchard { Orchard }
import ./planting { Planting }
import ./seasons { Season, bees_wake }
import ./stated
import ./tree { Tree, TreeId }
import ./trial { Trial }

part proofs/snapshot

// What's taken away keeps its number until the year ends, so it can come back as itself, and in its
// old order.
pub type Snapshot { pub readonly trees: List<Tree>, pub readonly hives: List<Hive> }
  claim garden.is_roomy(@trees) and garden.is_orderly(@trees, @hives)
  claim @hives.count(hive => not hive.is_closed) <= 10

pub fn Snapshot.new(take trees: List<Tree>, take hives: List<Hive>) -> Snapshot {
  proved require garden.is_roomy(trees) and garden.is_orderly(trees, hives)
  proved require hives.count(hive => not hive.is_closed) <= 10

  Snapshot { trees, hives }
}

// The trees have the same tints and shapes too, and everything is in the same order.
pub spec fn Snapshot.shows(self, planting: Planting) -> Bool {
  planting.trees == standing(@trees) and planting.hives == open(@hives).map(hive => hive.at)
}

pub spec fn standing(trees: [Tree]) -> [Tree] {
  trees
    .filter(tree => not tree.is_felled())
    .map(tree => Tree { variety: tree.variety, at: tree.at, seed: tree.seed })
}

pub spec fn open(hives: [Hive]) -> [Hive] { hives.filter(hive => not hive.is_closed) }

// Each of its trees and hives is still on record, though it may have been taken away since.
pub spec fn Snapshot.is_remembered_in(self, trees: [Tree], hives: [Hive]) -> Bool {
  @trees.size <= trees.size
    and @hives.size <= hives.size
    and (every id, was in @trees { Tree { ..trees[id], felled: was.felled } == was })
    and every id, was in @hives { hives[id].at == was.at }
}

fn Snapshot.has_tree(self, id: TreeId) -> Bool { id < @trees.size and not @trees[id].is_felled() }

fn Snapshot.has_hive(self, id: Size) -> Bool { id < @hives.size and not @hives[id].is_closed }

pub fn Snapshot.restore_trees(self, edit orchard: Orchard, edit trial: Trial, now: Tick) {
  spec were = old orchard.canopy.trees
  claim orchard.is_undisturbed_since(old orchard) and orchard.canopy.trees.size == were.size
  claim orchard.pollen.hairs.size == old orchard.pollen.hairs.size
  claim every id, was in were { orchard.canopy.trees[id] == @restored(id, was, now) }
  claim trial == if old trial is :of(_) and @spoils(were, now) { :spoiled } else { old trial }

  for id in 0..orchard.canopy.trees.size {
    invariant every k, was in were {
      orchard.canopy.trees[k] == if k < id { @restored(k, was, now) } else { was }
    }

    invariant trial
      == if old trial is :of(_) and @spoils(were[..id], now) { :spoiled } else { old trial }

    tree = orchard.canopy.trees[id]
    if @has_tree(id) and tree.felled is some(felled) {
      trial.disturb(now)
      orchard.put_back(id, tree.is_back_too_late or is_too_late(felled, now))
    } else if not @has_tree(id) and not tree.is_felled() {
      trial.disturb(now, felled: tree)
      orchard.fell(id, now)
    }
  }
}

spec fn Snapshot.restored(self, id: TreeId, tree: Tree, now: Tick) -> Tree {
  if not @has_tree(id) { return Tree { ..tree, felled: tree.felled else now } }
  is_late = tree.felled is some(felled) and is_too_late(felled, now)
  Tree { ..tree, felled: none, is_back_too_late: tree.is_back_too_late or is_late }
}

spec fn Snapshot.spoils(self, trees: [Tree], now: Tick) -> Bool {
  any id, tree in trees {
    @has_tree(id) == tree.is_felled()
      and (now < stated.summer_begins
        or (now < stated.autumn_begins and not tree.is_felled() and tree.blooms()))
  }
}

// A tree can't rejoin a harvest that was settled without it, or a trial that ran without it. So it
// waits for next spring.
fn is_too_late(felled: Tick, now: Tick) -> Bool {
  felled < Season.autumn.start() <= now or (felled < bees_wake and now >= Season.spring.end())
}

pub fn Snapshot.restore_hives(self, edit apiary: Apiary, edit trial: Trial, now: Tick) {
  spec were = old apiary.hives
  claim identical(apiary.bees, old apiary.bees) and apiary.hives.size == were.size
  claim every id, was in were {
    apiary.hives[id] == Hive { ..was, is_closed: not @has_hive(id) }
  }

  claim trial
    == if old trial is :of(_) and now < stated.summer_begins and apiary.hives != were {
      :spoiled
    } else {
      old trial
    }

  for id in 0..apiary.hives.size {
    invariant trial
      == if old trial is :of(_)
          and now < stated.summer_begins
          and (any k in 0..id { were[k].is_closed == @has_hive(k) }) {
            :spoiled
          } else {
            old trial
          }

    is_open = not apiary.hives[id].is_closed
    if is_open == @has_hive(id) { continue }
    trial.disturb(now)
    if is_open { apiary.close(id) } else { apiary.reopen(id) }
  }
}
