import ./field { Point }
import ./tree { Tree }

test "a harvest is counted by father, and leaves out trees that missed the bloom or fell early" {
  var orchard = Orchard()
  orchard.plant(Tree { variety: :winesap, at: Point(500, 500) })
  orchard.plant(Tree { variety: :blue_pearmain, at: Point(900, 500) })
  orchard.plant(Tree { variety: :black_oxford, at: Point(1300, 500), planted: 3000 })
  orchard.add_bees(1)
  for blossom in [0, 220, 1, 221] { _ = orchard.arrive(blossom, [0], Point(0, 0), 10) }
  expect Harvest.of(orchard) == Harvest { blossoms: 440, by_father: [2, 0, 1, 0] }

  orchard.fell(0, 3000)
  expect Harvest.of(orchard) == Harvest { blossoms: 220, by_father: [2, 0, 0, 0] }
}
