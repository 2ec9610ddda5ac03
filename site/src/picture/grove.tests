test "a tree's stalks follow its blossoms when it loses a neighbor, and it doesn't sprout again" {
  tree = Tree { variety: :winesap, at: Point(791, 500), seed: 1 }
  var crowded = Canopy(), alone = Canopy()
  crowded.plant(Tree { variety: :winesap, at: Point(500, 500) })
  crowded.plant(tree)
  alone.plant(tree)
  places = alone.blossoms.map(blossom => blossom.at)

  var grove = Grove(crowded)
  expect grove.figures[1].blossoms != places
  grove.keep_up_with(alone, 5)
  expect grove.figures[0].blossoms == places and grove.figures[0].crown.sprouted == long_ago
}
