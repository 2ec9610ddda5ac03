import ./field { Point }

test "the census counts each kind of place" {
  var orchard = Orchard()
  orchard.plant(Tree { variety: :winesap, at: Point(500, 500) })
  orchard.plant(Tree { variety: :winesap, at: Point(900, 500) })
  orchard.add_bees(2)
  _ = orchard.arrive(0, [0, 1, 2, 10], Point(0, 0), 1)
  _ = orchard.arrive(220, [0, 1], Point(0, 0), 2)
  orchard.unload(1, 2)
  expect Census.of(orchard) == Census { on_anthers: 7034, on_bees: 3, on_stigmas: 2, in_hives: 1 }

  orchard.fell(1, 3)
  orchard.plant(Tree { variety: :winesap, at: Point(1300, 500), planted: 3000 })
  expect Census.of(orchard)
    == Census { on_anthers: 3516, on_bees: 3, in_hives: 1, lost: 3520, in_bud: 3520 }
}
