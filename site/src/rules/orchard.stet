// One year of an orchard: bees visit its blossoms, pollen rubs on and off, and fruit sets.
import ./canopy { Canopy }
import ./field { Point, Tick }
import ./pollen { BeeId, GrainId, HairId, Pollen, birthplace, grains_per_tree, hairs_per_bee }
import ./tree { BlossomId, Tree, TreeId, blossoms_per_tree, tree_of }

// `seeds` has an entry for each blossom, which is the grain that made it set fruit.
pub type Orchard {
  pub readonly canopy: Canopy,
  pub readonly pollen: Pollen,
  pub readonly seeds: List<GrainId?>,
}
  claim @seeds.size == @canopy.blossoms.size
  claim @pollen.grains.size == @canopy.trees.size * grains_per_tree
  // No fruit sets without a grain from another variety, lying on that very blossom's stigma.
  claim every blossom, seed in @seeds {
    if seed is some(id) {
      id < @pollen.grains.size
        and @pollen.grains[id].place == :stigma(blossom)
        and @canopy.trees[@pollen.grains[id].parent].variety
          != @canopy.trees[tree_of(blossom)].variety
    }
  }
  // A blossom that gets such a grain never stays barren.
  claim every grain in @pollen.grains {
    if grain.place is :stigma(blossom) {
      blossom < @seeds.size
        and (@seeds[blossom] is not none
          or @canopy.trees[grain.parent].variety == @canopy.trees[tree_of(blossom)].variety)
    }
  }
  // Nothing that's done to an orchard moves a grain that has come to rest, or changes a father.
  claim every method { @follows_from(old self) }

pub spec fn Orchard.follows_from(self, before: Orchard) -> Bool {
  @canopy.trees.size >= before.canopy.trees.size
    and (every id, was in before.pollen.grains {
      if was.place is :stigma(_) | :hive { @pollen.grains[id] == was }
    })
    and every blossom, seed in before.seeds { seed is none or @seeds[blossom] == seed }
}

pub fn Orchard.new() -> Orchard { Orchard { canopy: Canopy(), pollen: Pollen(), seeds: [] } }

pub fn Orchard.plant(edit self, tree: Tree) {
  claim @canopy.trees == old @canopy.trees + [tree]
  claim @is_undisturbed_since(old self)

  @canopy.plant(tree)
  @pollen.add_tree()
  @seeds.grow_by(blossoms_per_tree, none)
}

pub fn Orchard.fell(edit self, tree: TreeId, now: Tick) {
  require tree < @canopy.trees.size
  claim @is_undisturbed_since(old self)
  claim @canopy.trees.size == old @canopy.trees.size
  claim every id, was in old @canopy.trees {
    @canopy.trees[id] == Tree { ..was, felled: if id == tree { now } else { was.felled } }
  }

  @canopy.fell(tree, now)
}

pub fn Orchard.put_back(edit self, tree: TreeId, is_back_too_late: Bool) {
  require tree < @canopy.trees.size
  claim @is_undisturbed_since(old self)
  claim @canopy.trees.size == old @canopy.trees.size
  claim every id, was in old @canopy.trees {
    @canopy.trees[id]
      == if id == tree { Tree { ..was, felled: none, is_back_too_late } } else { was }
  }

  @canopy.put_back(tree, is_back_too_late)
}

pub fn Orchard.add_bees(edit self, count: u16) {
  claim @pollen.hairs.size == old @pollen.hairs.size + count * hairs_per_bee
  claim @is_undisturbed_since(old self) and identical(@canopy, old @canopy)

  @pollen.add_bees(count)
}

// Every grain, coat, mark and fruit that was there is as it was, and every tree keeps its variety,
// its place, its tint and its age. Any new grain is on its anther, and any new blossom is unmarked
// and bare.
pub spec fn Orchard.is_undisturbed_since(self, before: Orchard) -> Bool {
  before.pollen.grains.is_prefix_of(@pollen.grains)
    and before.pollen.hairs.is_prefix_of(@pollen.hairs)
    and before.canopy.blossoms.is_prefix_of(@canopy.blossoms)
    and before.seeds.is_prefix_of(@seeds)
    and (every id, was in before.canopy.trees {
      Tree { ..@canopy.trees[id], felled: was.felled, is_back_too_late: was.is_back_too_late }
        == was
    })
    and (every id in before.pollen.grains.size..@pollen.grains.size {
      @pollen.grains[id].place is :anther
    })
    and every id in before.seeds.size..@seeds.size {
      @canopy.blossoms[id].last_visit is none and @seeds[id] is none
    }
}

// No fruit has set on a felled tree.
pub spec fn Orchard.has_no_new_fruit_on_stumps(self, before: Orchard) -> Bool {
  every blossom, seed in before.seeds {
    before.canopy.is_standing(blossom) or @seeds[blossom] == seed
  }
}

// The tree that fathered this blossom's apple, if it has set one.
pub fn Orchard.father_of(self, blossom: BlossomId) -> TreeId? {
  require blossom < @seeds.size

  @pollen.grains[try @seeds[blossom]].parent
}

pub fn Orchard.fertilized_at(self, blossom: BlossomId) -> Tick? {
  require blossom < @seeds.size

  @pollen.grains[try @seeds[blossom]].ride?.end
}

pub type Arrival = landed | passed_over(next: BlossomId)

// A bee has flown to a blossom, which another may have marked while it was on its way. So it
// decides again here, and this is its only way to land. `hairs` are those that would brush the
// blossom.
pub fn Orchard.arrive(
  edit self,
  blossom: BlossomId,
  hairs: [HairId],
  aim: Point,
  now: Tick,
) -> Arrival {
  require blossom < @seeds.size and hairs.all(hair => hair < @pollen.hairs.size)
  proved require every later in 0..hairs.size {
    every earlier in 0..later { hairs[earlier] != hairs[later] }
  }

  spec before = old @canopy
  spec here = before.blossoms[blossom].at

  // A bee passes over a freshly marked blossom whenever an unmarked one is within its reach.
  claim (result is :passed_over(_)) == before.must_pass_over(blossom, now)

  claim if result is :passed_over(next) {
    identical(self, old self) and before.is_in_reach(next, here) and not before.is_marked(next, now)
  }

  claim if result is :passed_over(next) { next < @seeds.size }
  claim if result is :landed { @canopy.has_marked(blossom, before, now) }

  // A visit changes no tree, wipes no other bee's mark, and gives no apple a new father.
  claim @canopy.trees == before.trees
  claim every id, was in before.blossoms { id == blossom or @canopy.blossoms[id] == was }
  claim every id, seed in old @seeds { seed is none or @seeds[id] == seed }

  // Only this blossom can set fruit.
  claim every id, seed in old @seeds { id == blossom or @seeds[id] == seed }

  // A landing leaves the grains from these hairs on this stigma. No other grain moves, except from
  // this blossom's anthers to those hairs.
  claim if result is :landed { @has_brushed(old self, blossom, hairs) }

  // Each of them takes a new grain, unless there's none left.
  claim if result is :landed {
    every hair in hairs {
      @pollen.hairs[hair] is not none or @pollen.is_stripped(blossom)
    }
  }

  if @canopy.is_marked(blossom, now)
      and @canopy.choose(@canopy.blossoms[blossom].at, aim, now) is some(next)
      and not @canopy.is_marked(next, now) {
    return :passed_over(next)
  }

  for k, hair in hairs {
    invariant @has_brushed(old self, blossom, hairs[..k])
    invariant every brushed in hairs[..k] {
      @pollen.hairs[brushed] is not none or @pollen.is_stripped(blossom)
    }

    @brush(blossom, hair, now)
  }

  @canopy.mark(blossom, now)
  :landed
}

spec fn Orchard.has_brushed(self, before: Orchard, blossom: BlossomId, hairs: [HairId]) -> Bool {
  every id, was in before.pollen.grains {
    grain = @pollen.grains[id]
    match was.place {
      :coat(hair) if hairs.has(hair) => grain.place == :stigma(blossom)
      :anther if birthplace(id) == blossom and grain.place is :coat(hair) => hairs.has(hair)
      else => grain == was
    }
  }
}

// A hair leaves its grain on the stigma, and takes a new one from the anthers.
fn Orchard.brush(edit self, blossom: BlossomId, hair: HairId, now: Tick) {
  require blossom < @seeds.size and hair < @pollen.hairs.size
  claim identical(@canopy, old @canopy)

  // The first useful grain to arrive is the father, and a later one can't take its place.
  claim every id, seed in old @seeds { seed is none or @seeds[id] == seed }

  if @pollen.put_down(hair, :stigma(blossom), now) is some(grain) and @seeds[blossom] is none {
    father = @canopy.trees[@pollen.grains[grain].parent]
    if father.variety != @canopy.trees[tree_of(blossom)].variety { @seeds[blossom] = grain }
  }

  @pollen.pick_up(blossom, hair, now)
}

// A bee that comes home combs all of its pollen into the hive.
pub fn Orchard.unload(edit self, bee: BeeId, now: Tick) {
  require @pollen.has_coat(bee)
  claim identical(@canopy, old @canopy) and @seeds == old @seeds

  // All of its grains go, and no others move.
  claim every id, was in old @pollen.grains {
    if was.place.is_aboard(bee) {
      @pollen.grains[id].place is :hive
    } else {
      @pollen.grains[id] == was
    }
  }

  for hair in bee * hairs_per_bee..(bee + 1) * hairs_per_bee {
    invariant every id, was in old @pollen.grains {
      is_combed = was.place is :coat(held) and bee * hairs_per_bee <= held < hair
      if is_combed { @pollen.grains[id].place is :hive } else { @pollen.grains[id] == was }
    }

    @comb(hair, now)
  }
}

fn Orchard.comb(edit self, hair: HairId, now: Tick) {
  require hair < @pollen.hairs.size

  _ = @pollen.put_down(hair, :hive, now)
}
