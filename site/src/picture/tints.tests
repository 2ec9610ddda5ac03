import ../rules/field { Point }
import ../rules/plans { Plan, trunk_at }
import ../rules/world { World }

fn difference(a: Rgb, b: Rgb) -> F32 { (a.r - b.r).abs() + (a.g - b.g).abs() + (a.b - b.b).abs() }

test "no two trees of a ready-made orchard share a tint, and neighbors in a row differ clearly" {
  for plan in Plan.all {
    trees = plan.trees()
    for later, tree in trees {
      for earlier in 0..later {
        least: F32 = if earlier == later - 1 { 0.09 } else { 0.002 }
        expect difference(of_tree(tree), of_tree(trees[earlier])) > least
      }
    }
  }
}

test "a tree keeps its tint when it's felled, and from year to year" (variety: Variety, seed: u16) {
  tree = Tree { variety, at: Point(500, 500), seed }
  expect of_tree(Tree { ..tree, planted: 100, felled: 200 }) == of_tree(tree)
}

test "no two trees of a planted row share a tint" {
  var world = World(:bare_field, each(0..20))
  for k in 0..12 {
    expect world.plant(:winesap, Point(200 + k * 300, 200)) is none
  }

  row = world.orchard.canopy.trees.map(of_tree)
  expect row.all(tint => row.count(other => other == tint) == 1)
}

// Among n tints of a range, there's always room for one that's 1/2n of the range from them all.
test "a sapling's tint stands clear of the year's other trees, felled or not" (
  plan: Plan,
  saplings: [(Variety, u8); 12],
) {
  set_time_limit(120s)
  var world = World(plan, 1)
  for (variety, place) in saplings {
    kin = world.orchard.canopy.trees.filter(tree => tree.variety == variety)
    if world.plant(variety, trunk_at(place % 4, place % 10)) is not none { continue }
    sapling = world.orchard.canopy.trees.last() else panic("it was planted")
    (from, to) = ranges[Int(variety)]
    for other in kin {
      share = difference(of_tree(sapling), of_tree(other)) / difference(from, to)
      expect share > 0.9 / F32(2 * kin.size)
    }
  }
}
