const trunk = Point(500, 500)

fn one_tree() -> Canopy {
  var canopy = Canopy()
  canopy.plant(Tree { variety: :winesap, at: trunk })
  canopy
}

test "a bee takes the blossom that it aims at, except for three seconds after a visit" {
  var canopy = one_tree()
  aim = canopy.blossoms[12].at
  expect canopy.choose(trunk, aim, 1000) == 12

  canopy.mark(12, 1000)
  expect canopy.choose(trunk, aim, 1000) != 12
  expect canopy.choose(trunk, aim, 1179) != 12
  expect canopy.choose(trunk, aim, 1180) == 12
}

test "a bee finds the last unmarked blossom, and only then settles for a marked one" {
  var canopy = one_tree()
  for blossom in 1..blossoms_per_tree { canopy.mark(blossom, 0) }
  aim = canopy.blossoms[12].at
  expect canopy.choose(trunk, aim, 1) == 0

  canopy.mark(0, 1)
  expect canopy.choose(trunk, aim, 1) == 12
}

test "a bee sees nothing in a bare field, on a far tree or on a felled one" {
  expect Canopy().choose(trunk, trunk, 0) is none

  var canopy = one_tree()
  expect canopy.choose(Point(800, 500), trunk, 0) is none
  canopy.fell(0, 0)
  expect canopy.choose(trunk, trunk, 0) is none
}
