// The blossoms, which open in spring and drop their petals in summer.
import gpu
import graphics { RenderPass }
import math { tau }
import shading {
  Quad, Rgb, Rgba, Vec2, black, cos, direction, fract, random, saturate, smoothstep, srgb, vec2,
  white,
}
import ../rules/canopy { mark_ticks }
import ../rules/orchard { Orchard }
import ../rules/tree { blossoms_per_tree, crown_radius, first_blossom }
import ./grove { Figure }
import ./quads { Spot }
import ./setting { Setting, long_ago }
import ./tints

const radius: F32 = 10
const stigma_green = srgb(0xb9cf6a)

// `visited` and `fertilized` are ticks. `heart` is the tint of the tree that fertilized it, or else
// its own tree's.
data Flower {
  at: Vec2,
  size: F32,
  chance: F32,
  tint: Rgb,
  sunlight: F32,
  visited: F32,
  fertilized: F32,
  heart: Rgb,
}

pub fn draw(edit pass: RenderPass, orchard: Orchard, figures: [Figure], setting: Setting) {
  flowers = in_view(orchard, figures, setting)
  quads.draw(
    edit pass,
    gpu.Buffer.of(flowers),
    flower => flower.quad(setting),
    (spot, flower) => flower.color_at(spot, setting),
  )
  quads.draw(
    edit pass,
    gpu.Buffer.of(flowers.filter(flower => flower.is_rippling(setting))),
    flower => flower.ripple_quad(setting),
    (spot, flower) => flower.ripple_at(spot, setting),
  )
}

fn in_view(orchard: Orchard, figures: [Figure], setting: Setting) -> List<Flower> {
  palette = orchard.canopy.trees.map(tints.of_tree)
  var flowers = List<Flower>()
  if setting.season > 1.5 { return flowers }
  for figure in figures {
    (trunk, size) = (figure.crown.trunk, figure.crown.size(setting))
    if not setting.shows(trunk, crown_radius * 2) or not orchard.canopy.trees[figure.id].blooms() {
      continue
    }

    for id in first_blossom(figure.id)..first_blossom(figure.id + 1) {
      blossom = orchard.canopy.blossoms[id]
      at = blossom.at.vector()
      flowers.push(Flower {
        at: trunk.mix(at, size),
        size,
        chance: random(id),
        tint: palette[figure.id],
        sunlight: 1.04 - (at - trunk).dot(vec2(0.0008, 0.001)),
        visited: F32(blossom.last_visit else long_ago),
        fertilized: F32(orchard.fertilized_at(id) else long_ago),
        heart: palette[orchard.father_of(id) else figure.id],
      })
    }
  }

  flowers
}

fn Flower.fall(self, setting: Setting) -> F32 {
  setting.ramp(1 + @chance * 0.2, 1.3 + @chance * 0.2)
}

fn Flower.quad(self, setting: Setting) -> Quad {
  (opened, fall) = (setting.ramp(@chance * 0.015, 0.02 + @chance * 0.015), @fall(setting))
  drift = (vec2(150, 50) + direction(@chance * 300 + fall * 3) * 50) * fall
  across = direction(@chance * 70 + fall * 5)
    * (radius * 1.2 * @size * (0.84 + @chance * 0.14) * opened * (1 - fall.powi(3)))
  Quad { center: @at + drift, across, down: across.perpendicular() * cos(fall * 7) }
}

fn Flower.color_at(self, spot: Spot, setting: Setting) -> Rgba {
  offset = spot.local * (radius * 1.2)
  (distance, turn) = (offset.length(), offset.y.atan2(offset.x) / tau + 0.5)

  // Folding the flower in five leaves one round petal to draw.
  on_petal = direction((fract(turn * 5) - 0.5) * tau / 5) * distance
  outside = min(((on_petal - vec2(5.6, 0)) * vec2(0.88, 1)).length() - 3.85, distance - 4)
  blush = 0.3
    + smoothstep(3, radius, distance) * 0.3
    + @chance * 0.12
    + cos(turn * tau * 45) * 0.03 * setting.closeness()
  petal = white.mix(@tint, blush)
    * (1 + on_petal.y * 0.02 - smoothstep(-0.8, 0, outside) * 0.25 * setting.closeness())

  // A fertilized blossom has a collar of its father's tint.
  collar: F32 = if @fertilized >= 0 { 4.6 } else { 2.6 }
  color = petal
    .mix(@heart, setting.cover(distance - collar))
    .mix(stigma_green, setting.cover(distance - 2.6) * setting.closeness())
  @with_mark((color * @sunlight).with_alpha(setting.cover(outside)), distance, turn, setting)
}

// A scent mark dims a blossom. From close by it's also a ring, which unwinds as the scent fades.
fn Flower.with_mark(self, color: Rgba, distance: F32, turn: F32, setting: Setting) -> Rgba {
  freshness = saturate(1 - (setting.now - @visited) / mark_ticks)
  dimmed = color.rgb() * (1 - smoothstep(0, 0.3, freshness) * 0.16)
  if turn >= freshness { return dimmed.with_alpha(color.a) }

  ring = setting.cover((distance - radius * 1.08).abs() - 0.3) * setting.closeness()
  dimmed.mix(white, ring).with_alpha(max(color.a, ring * 0.6))
}

// A ripple of the father's tint spreads from a blossom for a second after it's fertilized.
fn Flower.is_rippling(self, setting: Setting) -> Bool { setting.seconds_since(@fertilized) < 1 }

fn Flower.ripple_quad(self, setting: Setting) -> Quad {
  Quad.square(@at, radius + setting.seconds_since(@fertilized) * 26)
}

fn Flower.ripple_at(self, spot: Spot, setting: Setting) -> Rgba {
  ring = smoothstep(0.6, 0.9, spot.local.length()) * smoothstep(1, 0.9, spot.local.length())
  @heart.with_alpha(ring * (1 - setting.seconds_since(@fertilized)))
}
