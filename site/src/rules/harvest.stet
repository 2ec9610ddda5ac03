// Counts the year's fruit: what's on the standing trees, and what's been picked since autumn began.
must not panic

import ./orchard { Orchard }
import ./tree { BlossomId, TreeId, Variety, blossoms_per_tree, first_blossom, tree_of }

part proofs/harvest

// `by_father` has a count for each variety, in the order of `Variety.all`.
pub data Harvest { blossoms: Int = 0, by_father: List<Size> = List.filled(Variety.all.size, 0) }
  where by_father.size == Variety.all.size

// The father of this blossom's apple, if it has one that counts toward the harvest.
pub spec fn counted_father(orchard: Orchard, blossom: Int) -> TreeId? {
  seed = try try orchard.seeds.get(blossom)
  if not orchard.canopy.trees[blossom / blossoms_per_tree].is_in_harvest() { return none }
  orchard.pollen.grains[seed].parent
}

// How many of the first `blossoms` have an apple that counts, with a father of this variety.
spec fn fathered_by(orchard: Orchard, variety: Variety, blossoms: Int) -> Int {
  range_list(0, blossoms).count(
    blossom => counted_father(orchard, blossom) is some(father)
      and orchard.canopy.trees[father].variety == variety
  )
}

pub fn Harvest.of(orchard: Orchard) -> Harvest {
  claim result.blossoms
    == orchard.canopy.trees.count(tree => tree.is_in_harvest()) * blossoms_per_tree
  claim every variety: Variety {
    result.by_father[Int(variety)] == fathered_by(orchard, variety, orchard.seeds.size)
  }

  claim result.apples() == range_list(0, orchard.seeds.size)
    .count(blossom => counted_father(orchard, blossom) is not none)

  trees = orchard.canopy.trees
  var harvest = Harvest { blossoms: trees.count(tree => tree.is_in_harvest()) * blossoms_per_tree }
  for blossom in 0..orchard.seeds.size {
    invariant every variety: Variety {
      harvest.by_father[Int(variety)] == fathered_by(orchard, variety, blossom)
    }

    invariant harvest.by_father.sum()
      == range_list(0, blossom).count(other => counted_father(orchard, other) is not none)

    father = orchard.father_of(blossom) else continue
    if trees[tree_of(blossom)].is_in_harvest() {
      harvest.by_father[Int(trees[father].variety)] += 1
    }
  }

  harvest
}

pub fn Harvest.apples(self) -> Int { @by_father.sum() }

// The father of each apple in the harvest that this tree has set.
pub fn fathers_on(orchard: Orchard, tree: TreeId) -> List<TreeId> {
  require tree < orchard.canopy.trees.size
  claim result.size == range_list(first_blossom(tree), first_blossom(tree + 1))
    .count(blossom => counted_father(orchard, blossom) is not none)

  var fathers = List<TreeId>()
  if not orchard.canopy.trees[tree].is_in_harvest() { return fathers }
  for blossom in first_blossom(tree)..first_blossom(tree + 1) {
    if orchard.father_of(blossom) is some(father) { fathers.push(father) }
  }

  fathers
}

// The blossoms in the harvest that this tree has fertilized.
pub fn offspring_of(orchard: Orchard, father: TreeId) -> List<BlossomId> {
  claim result.map(id => Int(id)) == range_list(0, orchard.seeds.size)
    .filter(blossom => counted_father(orchard, blossom) == father)

  var offspring = List<BlossomId>()
  for blossom in 0..orchard.seeds.size {
    if orchard.father_of(blossom) == father
        and orchard.canopy.trees[tree_of(blossom)].is_in_harvest() {
      offspring.push(blossom)
    }
  }

  offspring
}

// The same trees count, each keeps its variety, and each blossom has the same seed or still has
// none.
pub spec fn is_unchanged(before: Orchard, after: Orchard) -> Bool {
  (were, are) = (before.canopy.trees, after.canopy.trees)
  are.size >= were.size
    and (every id, tree in are {
      tree.is_in_harvest() == (id < were.size and were[id].is_in_harvest())
    })
    and (every id, was in were { are[id].variety == was.variety })
    and every blossom, seed in before.seeds { after.seeds[blossom] == seed }
}

// The apples that count are just those that hang on the standing trees, each with its seed's
// parent.
pub spec fn is_what_hangs(orchard: Orchard) -> Bool {
  every blossom, seed in orchard.seeds {
    if seed is some(grain) and orchard.canopy.is_standing(blossom) {
      counted_father(orchard, blossom) == orchard.pollen.grains[grain].parent
    } else {
      counted_father(orchard, blossom) is none
    }
  }
}

// A harvest that's unchanged has the same figures, however many trees have been added since.
pub proof fn unchanged_counts_the_same(before: Orchard, after: Orchard, tree: TreeId) {
  require is_unchanged(before, after)
  claim Harvest.of(after) == Harvest.of(before)
  claim offspring_of(after, tree).size == offspring_of(before, tree).size
  claim if tree < before.canopy.trees.size {
    fathers_on(after, tree).size == fathers_on(before, tree).size
  }

  prove every variety: Variety {
    fathered_by(after, variety, after.seeds.size) == fathered_by(before, variety, before.seeds.size)
  } by {
    same_apples(before, after, variety, tree, after.seeds.size)
  }

  same_apples(before, after, :winesap, tree, after.seeds.size)
  same_trees(before, after, after.canopy.trees.size)
}
