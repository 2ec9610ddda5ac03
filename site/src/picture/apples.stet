// The apples. They swell under the summer leaves, ripen to the tint of the trees that fathered
// them, and drop as winter comes.
import gpu
import graphics { RenderPass }
import shading {
  Quad, Rgb, Rgba, Vec2, black, cos, direction, noise, random, saturate, smoothstep, srgb, vec2,
  white,
}
import ../rules/fruit { Fruit }
import ../rules/orchard { Orchard }
import ../rules/tree { BlossomId, crown_radius, first_blossom }
import ./grove { Figure }
import ./quads { Spot }
import ./setting { Setting }
import ./tints

const unripe = srgb(0x9cc24a)
const stalk = srgb(0x33200f)

// An apple's quad is this many times its size, to leave room for its shadow.
const room: F32 = 1.6

data Apple { at: Vec2, chance: F32, father: Rgb }

pub fn draw(edit pass: RenderPass, orchard: Orchard, figures: [Figure], setting: Setting) {
  quads.draw(
    edit pass,
    gpu.Buffer.of(in_view(orchard, figures, setting)),
    apple => apple.quad(setting),
    (spot, apple) => apple.color_at(spot, setting),
  )
}

// Apples are drawn from when summer begins until the last has dropped, in early winter.
fn are_out(season: F32) -> Bool { 1 < season < 3.3 }

// They're drawn in the order of their blossoms, so the later of two is in front.
fn in_view(orchard: Orchard, figures: [Figure], setting: Setting) -> List<Apple> {
  palette = orchard.canopy.trees.map(tints.of_tree)
  var apples = List<Apple>()
  if not are_out(setting.season) { return apples }
  for figure in figures {
    if not setting.shows(figure.crown.trunk, crown_radius * 2) { continue }
    if Fruit.on(orchard.canopy.trees[figure.id]) is not :hanging { continue }
    for id in first_blossom(figure.id)..first_blossom(figure.id + 1) {
      if Apple.of(orchard, id, palette) is some(apple) { apples.push(apple) }
    }
  }

  apples
}

// The blossom whose apple is drawn at this point, in front of any others.
pub fn showing_at(orchard: Orchard, at: Vec2, season: F32) -> BlossomId? {
  if not are_out(season) { return none }
  palette = orchard.canopy.trees.map(tints.of_tree)
  for id in reverse 0..orchard.canopy.blossoms.size {
    if Fruit.at(orchard, id) is not :hanging { continue }
    apple = Apple.of(orchard, id, palette) else continue
    if apple.outside((at - apple.center(season)) / apple.radius(season)) < 0 { return id }
  }

  none
}

fn Apple.of(orchard: Orchard, id: BlossomId, palette: [Rgb]) -> Apple? {
  father = try orchard.father_of(id)
  Apple { at: orchard.canopy.blossoms[id].at.vector(), chance: random(id), father: palette[father] }
}

fn Apple.drop(self, season: F32) -> F32 {
  smoothstep(3 + @chance * 0.15, 3.1 + @chance * 0.2, season)
}

fn Apple.center(self, season: F32) -> Vec2 { @at + direction(@chance * 200) * (@drop(season) * 30) }

fn Apple.radius(self, season: F32) -> F32 {
  (8 + @chance * 2) * (smoothstep(1, 1.2, season) * 0.35 + smoothstep(1.2, 2, season) * 0.65)
    * (1 - @drop(season).powi(3))
}

// In these two, an offset is from the apple's center, and lengths are in its radii.
fn Apple.from_stalk(self, offset: Vec2) -> Vec2 { offset - direction(@chance * 400) * 0.3 }

fn Apple.outside(self, offset: Vec2) -> F32 {
  from_stalk = @from_stalk(offset)
  offset.length() - 1 + cos(from_stalk.y.atan2(from_stalk.x) * 5) * 0.015
}

fn Apple.quad(self, setting: Setting) -> Quad {
  Quad.square(@center(setting.season), @radius(setting.season) * room)
}

fn Apple.color_at(self, spot: Spot, setting: Setting) -> Rgba {
  offset = spot.local * room
  from_stalk = @from_stalk(offset)
  around = from_stalk.y.atan2(from_stalk.x)
  outside = @outside(offset) * @radius(setting.season)

  streaks = noise(direction(around) * 5 + @chance * 50) * smoothstep(1.1, 0.2, from_stalk.length())
  skin = unripe.mix(@father, setting.ramp(1.6, 2)) * (1.1 - streaks * 0.35)
  sunward = saturate(1.25 - (offset + vec2(0.3, 0.35)).length_squared() * 0.5)
  gleam = smoothstep(0.32, 0.05, (offset + vec2(0.38, 0.45)).length()) * 0.5
  hollow = smoothstep(0.26, 0.06, from_stalk.length())
  lit = (skin * sunward).mix(white, gleam).mix(stalk, hollow)

  (cover, shadow) = (setting.cover(outside), smoothstep(1.3, 0.8, (offset - 0.2).length()) * 0.7)
  black.mix(lit, cover).with_alpha(max(cover, shadow))
}
