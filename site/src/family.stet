// The family of the tree under the pointer: the fruit that it bears, and the fruit that it
// fathered.
import shading { white }
import ./gardener
import ./picture/overlay { Line, ring }
import ./picture/tints
import ./pointer
import ./rules/field { Point }
import ./rules/fruit { Fruit }
import ./rules/garden
import ./rules/harvest
import ./rules/tree { TreeId, Variety }
import ./session
import ./viewpoint

// A finger can't hover, so it asks about a tree by keeping still for this long.
const time_to_hold = 500ms

// The place on a tree that a finger is asking about.
var held_at: Point? = none

pub action begin_hold(x: F64, y: F64) {
  restart if running

  await sleep(time_to_hold)
  at = Point.nearest_to(viewpoint.in_field(x, y))
  if tree_to_ask_about(at) is not none { @held_at = at }
}

pub fn end_hold() {
  begin_hold.stop()
  @held_at = none
}

pub fn is_finger_asking() -> Bool { @held_at is not none }

fn asked_tree() -> TreeId? {
  tree_to_ask_about(
    try (if pointer.device is :finger { @held_at } else { pointer.nearest_point() })
  )
}

fn tree_to_ask_about(at: Point) -> TreeId? {
  if gardener.tool is not :follow or session.followed is not none { return none }
  session.world.tree_at(at)
}

pub data Family { variety: Variety, borne: Int, fathered: Int }

pub fn under_pointer() -> Family? {
  id = try asked_tree()
  orchard = session.world.orchard
  Family {
    variety: orchard.canopy.trees[id].variety,
    borne: harvest.fathers_on(orchard, id).size,
    fathered: harvest.offspring_of(orchard, id).size,
  }
}

// A ring round the tree, and one round each blossom or apple that it fathered and that's still
// there.
pub fn rings() -> List<Line> {
  id = asked_tree() else return []
  canopy = session.world.orchard.canopy
  var lines: List<Line> = [
    ring(canopy.trees[id].at.vector(), garden.tree_target + 10, tints.of_tree(canopy.trees[id])),
  ]
  if not fruit.is_in_season(session.world.season()) { return lines }
  for blossom in harvest.offspring_of(session.world.orchard, id) {
    if Fruit.at(session.world.orchard, blossom) is not :hanging { continue }
    lines.push(Line { ..ring(canopy.blossoms[blossom].at.vector(), 12, white), weight: 1.2 })
  }

  lines
}
