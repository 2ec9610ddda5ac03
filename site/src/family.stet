// The family of the tree under the pointer: the fruit that it bears, and the fruit that it
// fathered.
import shading { white }
import ./gardener
import ./picture/overlay { Line, ring }
import ./picture/tints
import ./rules/garden
import ./rules/harvest
import ./rules/tree { Variety }
import ./session

pub data Family { variety: Variety, borne: Int, fathered: Int }

pub fn under_pointer() -> Family? {
  id = try gardener.asked_tree()
  orchard = session.world.orchard
  Family {
    variety: orchard.canopy.trees[id].variety,
    borne: harvest.fathers_on(orchard, id).size,
    fathered: harvest.offspring_of(orchard, id).size,
  }
}

// A ring round the tree, and one round each blossom or apple that it fathered and that's still
// there.
pub fn rings() -> List<Line> {
  id = gardener.asked_tree() else return []
  canopy = session.world.orchard.canopy
  var lines: List<Line> = [
    ring(canopy.trees[id].at.vector(), garden.tree_target + 10, tints.of_tree(canopy.trees[id])),
  ]
  if session.world.season() is :winter { return lines }
  for blossom in harvest.offspring_of(session.world.orchard, id) {
    if not canopy.is_standing(blossom) { continue }
    lines.push(Line { ..ring(canopy.blossoms[blossom].at.vector(), 12, white), weight: 1.2 })
  }

  lines
}
