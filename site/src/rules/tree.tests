test "a tree has blossoms on every side of its trunk" (seed: u16) {
  tree = Tree { variety: :winesap, at: Point(500, 500), seed }
  blossoms = List.filled_by(blossoms_per_tree, index => tree.blossom_at(index))
  for (across, down) in [(1, 1), (1, -1), (-1, 1), (-1, -1)] {
    expect blossoms.count(at => (at.x - 500) * across > 0 and (at.y - 500) * down > 0) > 35
  }
}

test "each seed gives a tree its own shape" {
  tree = Tree { variety: :winesap, at: Point(500, 500), seed: 1 }
  expect tree.blossom_at(200) != Tree { ..tree, seed: 2 }.blossom_at(200)
}

expect tree_of(first_blossom(3)) == 3 and tree_of(first_blossom(3) - 1) == 2
