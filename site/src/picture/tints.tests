import ../rules/field { Point }
import ../rules/plans { Plan }
import ../rules/world { World }

fn difference(a: Rgb, b: Rgb) -> F32 { (a.r - b.r).abs() + (a.g - b.g).abs() + (a.b - b.b).abs() }

test "no two trees of a ready-made orchard share a tint, and neighbors in a row differ clearly" {
  for plan in Plan.all {
    trees = plan.trees()
    for later, tree in trees {
      for earlier in 0..later {
        least: F32 = if earlier == later - 1 { 0.09 } else { 0.002 }
        expect difference(of_tree(tree), of_tree(trees[earlier])) > least
      }
    }
  }
}

test "a tree keeps its tint when it's felled, and from year to year" (variety: Variety, seed: u16) {
  tree = Tree { variety, at: Point(500, 500), seed }
  expect of_tree(Tree { ..tree, planted: 100, felled: 200 }) == of_tree(tree)
}

test "no two trees of a planted row share a tint" {
  var world = World(:bare_field, each(0..20))
  for k in 0..12 {
    expect world.plant(:winesap, Point(200 + k * 300, 200)) is none
  }

  row = world.orchard.canopy.trees.map(of_tree)
  expect row.all(tint => row.count(other => other == tint) == 1)
}
