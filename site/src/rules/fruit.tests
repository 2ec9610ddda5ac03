import ./worlds { run_to, small_orchard, three_plots }

test "a tree's fruit is lost if it's felled before autumn, and picked if it's felled later" {
  (felled, when_felled, when_back) = each((3539, Fruit.lost, Fruit.lost), (3540, :picked, :hanging))
  var world = small_orchard()
  run_to(edit world, felled)
  expect Fruit.at(world.orchard, 0) is :hanging
  world.begin_stroke()
  world.clear(three_plots[0])
  run_to(edit world, 3540)
  expect Fruit.at(world.orchard, 0) == when_felled
  world.undo()
  expect Fruit.at(world.orchard, 0) == when_back
}
