// Two inductions, which show that the trees planted since a harvest add nothing to its counts.
part of harvest

proof fn same_trees(before: Orchard, after: Orchard, trees: Size) {
  require is_unchanged(before, after) and trees <= after.canopy.trees.size

  spec were = before.canopy.trees
  claim after.canopy.trees[..trees].count(tree => tree.is_in_harvest())
    == were[..min(trees, were.size)].count(tree => tree.is_in_harvest())

  if trees > 0 { same_trees(before, after, trees - 1) }
}

proof fn same_apples(
  before: Orchard,
  after: Orchard,
  variety: Variety,
  tree: TreeId,
  blossoms: Size,
) {
  require is_unchanged(before, after)

  spec earlier = min(blossoms, before.seeds.size)
  claim fathered_by(after, variety, blossoms) == fathered_by(before, variety, earlier)
  claim range_list(0, blossoms).count(blossom => counted_father(after, blossom) == tree)
    == range_list(0, earlier).count(blossom => counted_father(before, blossom) == tree)

  if blossoms > 0 {
    same_apples(before, after, variety, tree, blossoms - 1)
    prove counted_father(after, blossoms - 1) == counted_father(before, blossoms - 1)
  }
}
