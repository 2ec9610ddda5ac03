// The apples. They swell under the summer leaves, ripen to the tint of the trees that fathered
// them, and drop as winter comes.
import gpu
import graphics { RenderPass }
import shading {
  Quad, Rgb, Rgba, Vec2, black, cos, direction, noise, random, saturate, smoothstep, srgb, vec2,
  white,
}
import ../rules/orchard { Orchard }
import ../rules/tree { crown_radius, first_blossom }
import ./grove { Figure }
import ./quads { Spot }
import ./setting { Setting }
import ./tints

const unripe = srgb(0x9cc24a)
const stalk = srgb(0x33200f)

// An apple's quad is this many times its size, to leave room for its shadow.
const room: F32 = 1.6

data Apple { at: Vec2, chance: F32, father: Rgb }

pub fn draw(edit pass: RenderPass, orchard: Orchard, figures: [Figure], setting: Setting) {
  quads.draw(
    edit pass,
    gpu.Buffer.of(in_view(orchard, figures, setting)),
    apple => apple.quad(setting),
    (spot, apple) => apple.color_at(spot, setting),
  )
}

fn in_view(orchard: Orchard, figures: [Figure], setting: Setting) -> List<Apple> {
  palette = orchard.canopy.trees.map(tints.of_tree)
  var apples = List<Apple>()
  if not (1 < setting.season < 3.3) { return apples }
  for figure in figures {
    if not setting.shows(figure.crown.trunk, crown_radius * 2) { continue }
    if not orchard.canopy.trees[figure.id].is_in_harvest() { continue }
    for id in first_blossom(figure.id)..first_blossom(figure.id + 1) {
      father = orchard.father_of(id) else continue
      at = orchard.canopy.blossoms[id].at.vector()
      apples.push(Apple { at, chance: random(id), father: palette[father] })
    }
  }

  apples
}

fn Apple.drop(self, setting: Setting) -> F32 {
  setting.ramp(3 + @chance * 0.15, 3.1 + @chance * 0.2)
}

fn Apple.radius(self, setting: Setting) -> F32 {
  (8 + @chance * 2) * (setting.ramp(1, 1.2) * 0.35 + setting.ramp(1.2, 2) * 0.65)
    * (1 - @drop(setting).powi(3))
}

fn Apple.quad(self, setting: Setting) -> Quad {
  Quad.square(@at + direction(@chance * 200) * (@drop(setting) * 30), @radius(setting) * room)
}

fn Apple.color_at(self, spot: Spot, setting: Setting) -> Rgba {
  offset = spot.local * room
  from_stalk = offset - direction(@chance * 400) * 0.3
  around = from_stalk.y.atan2(from_stalk.x)
  outside = (offset.length() - 1 + cos(around * 5) * 0.015) * @radius(setting)

  streaks = noise(direction(around) * 5 + @chance * 50) * smoothstep(1.1, 0.2, from_stalk.length())
  skin = unripe.mix(@father, setting.ramp(1.6, 2)) * (1.1 - streaks * 0.35)
  sunward = saturate(1.25 - (offset + vec2(0.3, 0.35)).length_squared() * 0.5)
  gleam = smoothstep(0.32, 0.05, (offset + vec2(0.38, 0.45)).length()) * 0.5
  hollow = smoothstep(0.26, 0.06, from_stalk.length())
  lit = (skin * sunward).mix(white, gleam).mix(stalk, hollow)

  (cover, shadow) = (setting.cover(outside), smoothstep(1.3, 0.8, (offset - 0.2).length()) * 0.7)
  black.mix(lit, cover).with_alpha(max(cover, shadow))
}
