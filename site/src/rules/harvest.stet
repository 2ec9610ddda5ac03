// Counts the year's fruit: what's on the standing trees, and what's been picked since autumn began.
must not panic

import ./orchard { Orchard }
import ./tree { BlossomId, TreeId, Variety, blossoms_per_tree, first_blossom, tree_of }

// `by_father` has a count for each variety, in the order of `Variety.all`.
pub data Harvest { blossoms: Int = 0, by_father: List<Size> = List.filled(Variety.all.size, 0) }
  where by_father.size == Variety.all.size

pub fn Harvest.of(orchard: Orchard) -> Harvest {
  trees = orchard.canopy.trees
  var harvest = Harvest {}
  for id, tree in trees {
    invariant every count in harvest.by_father { count <= first_blossom(id) }

    if not tree.is_in_harvest() { continue }
    harvest.blossoms += blossoms_per_tree
    for k, father in fathers_on(orchard, id) {
      invariant every count in harvest.by_father { count <= first_blossom(id) + k }

      harvest.by_father[Int(trees[father].variety)] += 1
    }
  }

  harvest
}

pub fn Harvest.apples(self) -> Int { @by_father.sum() }

// The father of each apple on this tree.
pub fn fathers_on(orchard: Orchard, tree: TreeId) -> List<TreeId> {
  require tree < orchard.canopy.trees.size
  claim result.size <= blossoms_per_tree

  var fathers = List<TreeId>()
  for blossom in first_blossom(tree)..first_blossom(tree + 1) {
    if orchard.father_of(blossom) is some(father) { fathers.push(father) }
  }

  fathers
}

// The blossoms in the harvest that this tree has fertilized.
pub fn offspring_of(orchard: Orchard, father: TreeId) -> List<BlossomId> {
  var offspring = List<BlossomId>()
  for blossom in 0..orchard.seeds.size {
    if orchard.father_of(blossom) == father
        and orchard.canopy.trees[tree_of(blossom)].is_in_harvest() {
      offspring.push(blossom)
    }
  }

  offspring
}

// The same trees count, each keeps its variety, and each blossom has the same seed or still has
// none.
pub spec fn is_unchanged(before: Orchard, after: Orchard) -> Bool {
  (were, are) = (before.canopy.trees, after.canopy.trees)
  are.size >= were.size
    and (every id, tree in are {
      tree.is_in_harvest() == (id < were.size and were[id].is_in_harvest())
    })
    and (every id, was in were { are[id].variety == was.variety })
    and every blossom, seed in before.seeds { after.seeds[blossom] == seed }
}
