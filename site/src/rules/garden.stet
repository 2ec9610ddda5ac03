// Where a gardener may put a tree or a hive.
must not panic

import ./apiary { Hive }
import ./field { Point }
import ./tree { Tree, TreeId, Variety, crown_radius, shade_of, shades }

// Two crowns may mingle a little, but no more than this allows.
pub const trunk_spacing = 290
const hive_spacing = 110
const edge_margin = 100

// A point is on a tree if it's this near the trunk, which is half of the way to the next in a
// ready-made row. A few blossoms grow farther out, as far as the `crown_radius`.
pub const tree_target = 165
const hive_target = 60

pub const most_hives = 10

// What's taken away is remembered until the year ends, so these keep a year's memory in bounds.
const most_trees_in_a_year = 200
const most_hives_in_a_year = 30

// A refusal `is_local` if another spot might do. Otherwise the gardener always has to be told.
pub table Refusal | is_local: Bool | reason: Str {
  outside         | true           | "That's too near the hedge, or beyond it."
  crowded         | true           | "There isn't room there."
  no_saplings     | false          | "The nursery has no more trees until next spring."
  no_swarms       | false          | "The beekeeper has no more swarms until next spring."
  too_many_hives  | false          | "The field can't feed any more hives."
}

// No two standing trees are too close together.
pub spec fn is_roomy(trees: [Tree]) -> Bool {
  every later, a in trees {
    every earlier in 0..later {
      b = trees[earlier]
      a.is_felled() or b.is_felled() or not b.at.is_within(trunk_spacing, a.at)
    }
  }
}

// Nothing that's standing is too near the hedge, and no open hive is too near a trunk or another.
pub spec fn is_orderly(trees: [Tree], hives: [Hive]) -> Bool {
  (every tree in trees { tree.is_felled() or field.has(tree.at, 100) })
    and every later, hive in hives {
      if not hive.is_closed {
        field.has(hive.at, 100)
          and (every tree in trees { tree.is_felled() or not tree.at.is_within(110, hive.at) })
          and every earlier in 0..later {
            hives[earlier].is_closed or not hives[earlier].at.is_within(110, hive.at)
          }
      }
    }
}

// Each tree is as it was, unless it's the standing one that the gardener pointed at.
pub spec fn spares_the_rest(before: [Tree], after: [Tree], at: Point) -> Bool {
  every id, was in before {
    after.get(id) == was or (tree_at(before, at) == id and was.at.is_within(crown_radius, at))
  }
}

// These write their numbers out, so that a slip in a constant can't change the rule too.
pub spec fn has_room_for_tree(trees: [Tree], hives: [Hive], at: Point) -> Bool {
  is_open_ground(trees, hives, at, 290) and trees.size < 200
}

pub spec fn has_room_for_hive(trees: [Tree], hives: [Hive], at: Point) -> Bool {
  is_open_ground(trees, hives, at, 110)
    and hives.count(hive => not hive.is_closed) < 10
    and hives.size < 30
}

spec fn is_open_ground(trees: [Tree], hives: [Hive], at: Point, from_trunks: u16) -> Bool {
  100 <= at.x <= 3600
    and 100 <= at.y <= 1800
    and (every tree in trees { tree.is_felled() or not tree.at.is_within(from_trunks, at) })
    and every hive in hives { hive.is_closed or not hive.at.is_within(110, at) }
}

// The standing tree whose crown is over this point, or the nearest if there are two.
pub fn tree_at(trees: [Tree], at: Point) -> TreeId? {
  claim if result is some(id) { id < trees.size and not trees[id].is_felled() }

  nearest =
    try trees.filter(tree => not tree.is_felled()).min_by(tree => tree.at.squared_distance(at))
  if nearest.at.is_within(tree_target, at) { trees.find(nearest) } else { none }
}

pub fn hive_at(hives: [Hive], at: Point) -> Size? {
  hives.find_where(hive => not hive.is_closed and hive.at.is_within(hive_target, at))
}

// Where a sapling would stand, and the tree that it would replace.
pub data Site { at: Point, replaces: TreeId? = none }

// A sapling that's put on a tree of another variety takes that tree's place.
pub fn site_for(trees: [Tree], variety: Variety, at: Point) -> Site {
  if tree_at(trees, at) is some(id) and trees[id].variety != variety {
    return Site { at: trees[id].at, replaces: id }
  }

  Site { at }
}

// The seed that gives a sapling the shade that's least like those of its variety's other trees.
// Any run of `shades` seeds has every shade once, so `lot` only decides its shape.
pub fn seed_for(trees: [Tree], variety: Variety, lot: u8) -> u16 {
  taken = trees.filter(tree => tree.variety == variety).map(tree => shade_of(tree.seed))
  first = u16(lot) * 250
  var best = first, widest = 0
  for seed in first..first + shades {
    var gap = shades
    for shade in taken { gap = min(gap, (shade - shade_of(seed)).abs()) }
    if gap > widest { (best, widest) = (seed, gap) }
  }

  best
}

pub fn refusal_of_tree(trees: [Tree], hives: [Hive], site: Site) -> Refusal? {
  if trees.size >= most_trees_in_a_year { return :no_saplings }
  if site.replaces is not none { return none }
  if not field.has(site.at, edge_margin) { return :outside }
  if is_near_tree(trees, site.at, trunk_spacing) or is_near_hive(hives, site.at) { return :crowded }
  none
}

pub fn refusal_of_hive(trees: [Tree], hives: [Hive], at: Point) -> Refusal? {
  if not field.has(at, edge_margin) { return :outside }
  if is_near_tree(trees, at, hive_spacing) or is_near_hive(hives, at) { return :crowded }
  if hives.count(hive => not hive.is_closed) >= most_hives { return :too_many_hives }
  if hives.size >= most_hives_in_a_year { :no_swarms } else { none }
}

fn is_near_tree(trees: [Tree], at: Point, distance: u16) -> Bool {
  trees.any(tree => not tree.is_felled() and tree.at.is_within(distance, at))
}

fn is_near_hive(hives: [Hive], at: Point) -> Bool {
  hives.any(hive => not hive.is_closed and hive.at.is_within(hive_spacing, at))
}
