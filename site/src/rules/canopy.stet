// The trees and their blossoms, the scent marks that bees leave, and how a bee chooses among them.
import ./field { Point, Tick, ticks_per_second }
import ./tree { BlossomId, Tree, TreeId, blossoms_per_tree, crown_radius, first_blossom, tree_of }

// A bee only considers blossoms this near. It's less than the gap between two rows of trees.
pub const reach = 90

// How long the scent of a bee's feet stays fresh.
pub const mark_ticks = 3 * ticks_per_second

pub data Blossom { at: Point, last_visit: Tick? = none }

// A felled tree stays in the list until the year ends, since its pollen may still be traveling.
pub type Canopy { pub readonly trees: List<Tree>, pub readonly blossoms: List<Blossom> }
  claim @blossoms.size == @trees.size * blossoms_per_tree
  claim every id, blossom in @blossoms {
    blossom.at.is_in_square(crown_radius, @trees[tree_of(id)].at)
  }

pub fn Canopy.new() -> Canopy { Canopy { trees: [], blossoms: [] } }

pub fn Canopy.plant(edit self, tree: Tree) {
  places = tree.blossoms_among(@blossoms_around(tree.at))
  @trees.push(tree)
  @blossoms.append(places.map(at => Blossom { at }))
}

// Where the blossoms are that a crown here might mingle with.
fn Canopy.blossoms_around(self, trunk: Point) -> List<Point> {
  var places = List<Point>()
  for id, blossom in @blossoms {
    if blossom.at.is_in_square(crown_radius, trunk) and @is_standing(id) { places.push(blossom.at) }
  }

  places
}

pub fn Canopy.fell(edit self, tree: TreeId, now: Tick) {
  require tree < @trees.size

  @trees[tree].felled = now
}

pub fn Canopy.put_back(edit self, tree: TreeId, is_back_too_late: Bool) {
  require tree < @trees.size

  @trees[tree] = Tree { ..@trees[tree], felled: none, is_back_too_late }
}

// It has the same trees, with their blossoms in the same places.
pub spec fn Canopy.has_layout_of(self, other: Canopy) -> Bool {
  @trees == other.trees and every id, blossom in other.blossoms { @blossoms[id].at == blossom.at }
}

// Where the trees that are still standing are.
pub fn Canopy.trunks(self) -> List<Point> {
  @trees.filter_map(tree => if tree.is_felled() { none } else { tree.at })
}

pub fn Canopy.is_standing(self, blossom: BlossomId) -> Bool {
  require blossom < @blossoms.size

  not @trees[tree_of(blossom)].is_felled()
}

pub fn Canopy.mark(edit self, blossom: BlossomId, now: Tick) {
  require blossom < @blossoms.size

  @blossoms[blossom].last_visit = now
}

pub fn Canopy.is_marked(self, blossom: BlossomId, now: Tick) -> Bool {
  require blossom < @blossoms.size

  // A mark lasts for three seconds.
  claim if @blossoms[blossom].last_visit is some(visit) {
    result == (now - visit < 180)
  } else {
    not result
  }

  @blossoms[blossom].last_visit is some(visit) and now < visit + mark_ticks
}

// The 90 cm are written out, so that a slip in `reach` can't change the rule too.
pub spec fn Canopy.is_in_reach(self, blossom: BlossomId, from: Point) -> Bool {
  at = @blossoms[blossom].at
  @is_standing(blossom)
    and (at.x - from.x) * (at.x - from.x) + (at.y - from.y) * (at.y - from.y) <= 90 * 90
}

// Whether this blossom is freshly marked, while one that's within reach of it isn't.
pub spec fn Canopy.must_pass_over(self, blossom: BlossomId, now: Tick) -> Bool {
  @is_marked(blossom, now) and any other in 0..@blossoms.size {
    @is_in_reach(other, @blossoms[blossom].at) and not @is_marked(other, now)
  }
}

pub spec fn Canopy.is_fair_choice(self, chosen: BlossomId, from: Point, now: Tick) -> Bool {
  @is_in_reach(chosen, from)
    and if @is_marked(chosen, now) {
      every other in 0..@blossoms.size { not @is_in_reach(other, from) or @is_marked(other, now) }
    }
}

// This blossom, if a bee that has reached it may land.
pub spec fn Canopy.landing_on(self, blossom: BlossomId, now: Tick) -> BlossomId? {
  if @is_standing(blossom) and not @must_pass_over(blossom, now) { blossom } else { none }
}

// The visited blossom, if there is one, has a new mark, and every other is as it was.
pub spec fn Canopy.has_marked(self, visited: BlossomId?, before: Canopy, now: Tick) -> Bool {
  every id, was in before.blossoms {
    @blossoms[id] == if visited == id { Blossom { ..was, last_visit: now } } else { was }
  }
}

// The blossom that a bee at `from` goes to next. It's the unmarked one that's nearest to where the
// bee is aiming, or a marked one if there's no other kind within reach.
pub fn Canopy.choose(self, from: Point, aim: Point, now: Tick) -> BlossomId? {
  claim if result is some(chosen) { chosen < @blossoms.size and @is_in_reach(chosen, from) }
  claim every other in 0..@blossoms.size { @is_as_good(result, other, from, aim, now) }

  var best: BlossomId? = none
  for id, tree in @trees {
    // `best` is the right choice among the trees so far.
    invariant if best is some(chosen) { chosen < @blossoms.size and @is_in_reach(chosen, from) }

    // None of their other blossoms is better.
    invariant every other in 0..first_blossom(id) { @is_as_good(best, other, from, aim, now) }

    // Most trees are too far away for any of their blossoms to be within reach.
    if tree.is_felled() or not tree.at.is_in_square(crown_radius + reach, from) {
      prove every other in first_blossom(id)..first_blossom(id + 1) {
        not @is_in_reach(other, from)
      } by {
        @far_trees_are_out_of_reach(other, from)
      }

      continue
    }

    for blossom in first_blossom(id)..first_blossom(id + 1) {
      invariant if best is some(chosen) { chosen < @blossoms.size and @is_in_reach(chosen, from) }
      invariant every other in 0..blossom { @is_as_good(best, other, from, aim, now) }

      if not @blossoms[blossom].at.is_within(reach, from) { continue }
      if best is some(rival) and @cost(rival, aim, now) <= @cost(blossom, aim, now) { continue }
      best = blossom
    }
  }

  best
}

// The mark comes first, so that it outweighs any distance.
fn Canopy.cost(self, blossom: BlossomId, aim: Point, now: Tick) -> (Bool, Int) {
  require blossom < @blossoms.size

  (@is_marked(blossom, now), @blossoms[blossom].at.squared_distance(aim))
}

// Whether a bee that made this choice would have no reason to prefer the other blossom.
pub spec fn Canopy.is_as_good(
  self,
  choice: BlossomId?,
  other: BlossomId,
  from: Point,
  aim: Point,
  now: Tick,
) -> Bool {
  if not @is_in_reach(other, from) { return true }
  chosen = choice else return false
  if @is_marked(chosen, now) != @is_marked(other, now) { return @is_marked(other, now) }
  @blossoms[chosen].at.squared_distance(aim) <= @blossoms[other].at.squared_distance(aim)
}

proof fn Canopy.far_trees_are_out_of_reach(self, blossom: BlossomId, from: Point) {
  require blossom < @blossoms.size
  claim if @is_in_reach(blossom, from) {
    @trees[tree_of(blossom)].at.is_in_square(crown_radius + reach, from)
  }

  at = @blossoms[blossom].at
  prove if at.is_within(reach, from) { at.is_in_square(reach, from) }
}
