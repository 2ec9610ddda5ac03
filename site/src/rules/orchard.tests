import ./census { Census }
import ./tree { Variety, first_blossom }

const anywhere = Point(0, 0)

fn row_of(varieties: [Variety]) -> Orchard {
  var orchard = Orchard()
  for k, variety in varieties {
    orchard.plant(Tree { variety, at: Point(500 + k * 1000, 500) })
  }

  orchard.add_bees(2)
  orchard
}

// One hair brushes the first blossom of each of these trees, with time between for marks to fade.
fn tour(edit orchard: Orchard, trees: [TreeId]) {
  for stop, id in trees {
    expect orchard.arrive(first_blossom(id), [0], anywhere, stop * 1000) is :landed
  }
}

test "pollen from another variety sets fruit, and from another tree of the same one doesn't" {
  var orchard = row_of([:winesap, :winesap, :golden_noble])
  tour(edit orchard, [0, 1, 2])
  expect Census.of(orchard).on_stigmas == 2
  expect orchard.father_of(first_blossom(1)) is none
  expect orchard.father_of(first_blossom(2)) == 1
}

test "the first useful grain is the father" {
  var orchard = row_of([:winesap, :golden_noble, :black_oxford])
  tour(edit orchard, [1, 0, 2, 0])
  expect orchard.father_of(first_blossom(0)) == 1
}

test "a grain that has been carried home sets no fruit" {
  var orchard = row_of([:winesap, :golden_noble])
  tour(edit orchard, [0])
  orchard.unload(0, 10)
  tour(edit orchard, [1])
  expect Census.of(orchard).in_hives == 1
  expect orchard.father_of(first_blossom(1)) is none
}

test "when two bees reach a blossom at the same moment, the second passes over it" {
  var orchard = row_of([:winesap])
  expect orchard.arrive(5, [0, 1], anywhere, 100) is :landed
  expect orchard.arrive(5, [10, 11], anywhere, 100) is :passed_over(next) and next != 5
  expect Census.of(orchard).on_bees == 2
}
