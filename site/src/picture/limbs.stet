// A tree's wood, from its trunk out to the stalk of each blossom.
import math { pi }
import shading { Quad, Rgba, Vec2, mix, noise, saturate, sin, smoothstep, sqrt, srgb, vec2, white }
import ../rules/field { Point }
import ../rules/tree { Tree, blossoms_per_spur, blossoms_per_tree, spurs_per_tree }
import ./crown { Crown }
import ./setting { Setting }

const dark_bark = srgb(0x2b1c18)
const light_bark = srgb(0x8a6a4e)

// Its ends are measured from the trunk, and `bow` is how far its middle bends to one side.
pub data Limb { from: Vec2, to: Vec2, base_radius: F32, tip_radius: F32, bow: F32 }

// They're listed from the outside in, so that each bough covers the roots of its own branches.
pub fn of_tree(tree: Tree, blossoms: [Point]) -> List<Limb> {
  spurs = List.filled_by(spurs_per_tree, spur => tree.spur_offset(spur))
  var limbs = List.filled_by(blossoms_per_tree, index => {
    to = blossoms[index].vector() - tree.at.vector()
    Limb { from: spurs[index / blossoms_per_spur], to, base_radius: 1, tip_radius: 0.5, bow: 1 }
  })

  // A limb is as thick as all those that it carries, put together.
  var loads = List.filled(spurs_per_tree, F32(1))
  for spur in reverse 0..spurs_per_tree {
    var from = Vec2.zero()
    if support_of(spurs, spur) is some(support) {
      from = spurs[support]
      loads[support] += loads[spur]
    }

    radius = sqrt(loads[spur]) * 1.7
    bow = tree.chance(900 + spur) * 10 - 5
    limbs.push(Limb {
      from,
      to: spurs[spur],
      base_radius: radius * 1.4,
      tip_radius: radius * 0.9,
      bow,
    })
  }

  limbs
}

// The spur that this one's branch grows from, or none for the trunk. A near one is best, but one
// that's closer to the trunk is favored, so that the branches spread outward.
fn support_of(spurs: [Vec2], spur: Int) -> Int? {
  var best: Int? = none, least = spurs[spur].length()
  for other in 0..spur {
    cost = (spurs[spur] - spurs[other]).length() + spurs[other].length() * 0.6
    if cost < least { (best, least) = (other, cost) }
  }

  best
}

pub fn Limb.quad(self, crown: Crown, setting: Setting) -> Quad {
  size = crown.size(setting)
  margin = @base_radius + @bow.abs() + setting.pixel
  Quad.stroke(crown.trunk + @from * size, crown.trunk + @to * size, margin * size)
}

pub fn Limb.color_at(self, at: Vec2, crown: Crown, setting: Setting) -> Rgba {
  (offset, way) = ((at - crown.trunk) / max(crown.size(setting), 0.01) - @from, @to - @from)
  along = saturate(offset.dot(way) / way.length_squared())
  from_core =
    offset - way * along - way.normalize_or_zero().perpendicular() * (sin(along * pi) * @bow)
  radius = mix(@base_radius, @tip_radius, along)

  sunward = from_core.dot(vec2(-0.6, -0.8)) / radius
  furrows = noise(vec2(along * 7 + @to.x, from_core.cross(way.normalize_or_zero()) * 0.9))
  bark = dark_bark.mix(light_bark, saturate(0.15 + sunward * 0.3 + furrows * 0.35))
  snow_cap = smoothstep(0.1, 0.6, sunward) * setting.snow() * 0.5
  bark.mix(white, snow_cap).with_alpha(setting.cover(from_core.length() - radius))
}
