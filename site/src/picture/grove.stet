// The wood and leaves of the standing trees. They're made once for each tree, and stay on the GPU.
import gpu
import graphics { RenderPass }
import ../rules/canopy { Canopy }
import ../rules/field { Point }
import ../rules/tree { Tree, TreeId, first_blossom }
import ./crown { Crown }
import ./leaves { Layer, Leaf }
import ./limbs { Limb }
import ./quads
import ./setting { Setting, long_ago }

// No leaf is blown farther from its trunk than this.
const farthest_leaf = 560

pub type Figure {
  pub readonly id: TreeId,
  tree: Tree,
  blossoms: List<Point>,
  pub readonly crown: Crown,
  limbs: gpu.Buffer<Limb>,
  inner_leaves: gpu.Buffer<Leaf>,
  outer_leaves: gpu.Buffer<Leaf>,
}

fn Figure.new(id: TreeId, tree: Tree, blossoms: [Point], clock: F32) -> Figure {
  Figure {
    id,
    tree,
    blossoms,
    crown: Crown { trunk: tree.at.vector(), sprouted: clock },
    limbs: gpu.Buffer.of(limbs.of_tree(tree, blossoms)),
    inner_leaves: gpu.Buffer.of(leaves.of_tree(tree, :inner)),
    outer_leaves: gpu.Buffer.of(leaves.of_tree(tree, :outer)),
  }
}

pub type Grove { pub readonly figures: List<Figure> = [] }

// The trees that are there from the start are full grown.
pub fn Grove.new(canopy: Canopy) -> Grove {
  var grove = Grove {}
  grove.keep_up_with(canopy, long_ago)
  grove
}

// Trees are numbered afresh each spring, so a figure is matched to its tree by place and shape.
pub fn Grove.keep_up_with(edit self, canopy: Canopy, clock: F32) {
  var before = replace(edit @figures, [])
  for id, tree in canopy.trees {
    if tree.is_felled() { continue }
    found = before.find_where(figure => figure.tree.at == tree.at and figure.tree.seed == tree.seed)
    blossoms = canopy.blossoms[first_blossom(id)..first_blossom(id + 1)].map(blossom => blossom.at)
    var figure = if found is some(k) { before.remove(k) } else { Figure(id, tree, blossoms, clock) }

    // With other neighbors, this year's blossoms may lean other ways, and need new stalks.
    if figure.blossoms != blossoms { figure = Figure(id, tree, blossoms, figure.crown.sprouted) }
    figure.id = id
    @figures.push(figure)
  }
}

pub fn Grove.draw_limbs(self, edit pass: RenderPass, setting: Setting) {
  for figure in @figures {
    crown = figure.crown
    if not setting.shows(crown.trunk, farthest_leaf) { continue }
    quads.draw(
      edit pass,
      figure.limbs,
      limb => limb.quad(crown, setting),
      (spot, limb) => limb.color_at(spot.at, crown, setting),
    )
  }
}

pub fn Grove.draw_leaves(self, edit pass: RenderPass, layer: Layer, setting: Setting) {
  if layer is :outer and not (1 < setting.season < 2.2) { return }
  for figure in @figures {
    if not setting.shows(figure.crown.trunk, farthest_leaf) { continue }
    foliage = if layer is :outer { figure.outer_leaves } else { figure.inner_leaves }
    leaves.draw(edit pass, foliage, layer, figure.crown, setting)
  }
}
