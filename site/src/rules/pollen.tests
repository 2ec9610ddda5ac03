fn two_trees_and_two_bees() -> Pollen {
  var pollen = Pollen()
  pollen.add_tree()
  pollen.add_tree()
  pollen.add_bees(2)
  pollen
}

test "a grain keeps its parent, and remembers its ride" {
  var pollen = two_trees_and_two_bees()
  pollen.pick_up(blossoms_per_tree, 13, 100)
  expect pollen.put_down(13, :stigma(7), 250) == grains_per_tree
  expect pollen.grains[grains_per_tree]
    == Grain { parent: 1, place: :stigma(7), ride: Ride { bee: 1, start: 100, end: 250 } }
  expect pollen.put_down(13, :stigma(8), 300) is none
}

test "a hair holds one grain, and a blossom's anthers run out" {
  var pollen = two_trees_and_two_bees()
  pollen.pick_up(0, 0, 1)
  pollen.pick_up(0, 0, 2)
  expect pollen.grains.count(grain => grain.place is :coat(_)) == 1

  for hair in 0..20 { pollen.pick_up(0, hair, 3) }
  expect pollen.grains.count(grain => grain.place is :coat(_)) == 16
}
