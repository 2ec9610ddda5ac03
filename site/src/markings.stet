// All that the page draws over the world: rings, trails and badges.
import shading { gray, white }
import ./family
import ./following
import ./gardener
import ./picture/overlay { Line, Overlay, ring }
import ./picture/tints
import ./pointer
import ./rules/garden { tree_target }
import ./rules/tree { Tree }
import ./session
import ./viewpoint

const refused = gray(0.3)

pub fn all() -> Overlay {
  var lines = following.trail() + family.rings()
  if outline() is some(line) { lines.push(line) }
  if key_pointer() is some(line) { lines.push(line) }
  Overlay { lines, spotlight: following.place(), badged: trees_to_badge() }
}

// A ring that shows what a click would do. It's gray where the click would be refused.
fn outline() -> Line? {
  at = try pointer.nearest_point()
  (trees, hives) = (session.world.orchard.canopy.trees, session.world.apiary.hives)
  match gardener.tool {
    :follow => none
    :plant(variety) => {
      site = garden.site_for(trees, variety, at)
      is_refused = garden.refusal_of_tree(trees, hives, site) is not none
      ring(
        site.at.vector(),
        tree_target,
        if is_refused { refused } else { tints.of_variety(variety) },
      )
    }
    :hive => {
      is_refused = garden.refusal_of_hive(trees, hives, at) is not none
      ring(at.vector(), 50, if is_refused { refused } else { white })
    }
    :clear if garden.hive_at(hives, at) is some(id) => ring(hives[id].at.vector(), 70, white)
    :clear => ring(trees[try garden.tree_at(trees, at)].at.vector(), tree_target, white)
  }
}

// The mouse's arrow stays behind when the keys move the pointer, so this stands in for it.
fn key_pointer() -> Line? {
  if pointer.device is not :keys { return none }
  ring(try pointer.place(), viewpoint.camera.page_pixel() * 6, white)
}

// A gardener who's about to replant has to see what each tree is.
fn trees_to_badge() -> List<Tree> {
  if gardener.tool is :plant(_) | :clear { session.world.orchard.canopy.trees } else { [] }
}
