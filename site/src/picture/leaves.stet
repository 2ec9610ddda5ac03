// The leaves of the trees and the hedge. They have no state, since the season says where each is.
import gpu
import graphics { RenderPass }
import math { tau }
import shading {
  Quad, Rgb, Rgba, Vec2, direction, fract, mix, noise, random, sin, smoothstep, sqrt, srgb, vec2,
}
import ../rules/tree { Tree, spurs_per_tree }
import ./camera { field_size }
import ./crown { Crown }
import ./quads
import ./setting { Setting }

const deep_green = srgb(0x143c28)
const fresh_green = srgb(0x6aa344)
const deep_copper = srgb(0x8a3414)
const bright_copper = srgb(0xf09a2c)
const frost = srgb(0xdae4f3)

// A tree's inner leaves lie beneath its blossoms. Its outer ones come in summer and hide the
// fruit, until autumn blows them away.
pub type Layer = inner | outer | hedge

// `base` is measured from the trunk. `light` and `chance` run from 0.0 to 1.0.
pub data Leaf { base: Vec2, angle: F32, light: F32, chance: F32 }

pub fn of_tree(tree: Tree, layer: Layer) -> List<Leaf> {
  List.filled_by(spurs_per_tree * 12, k => {
    feature = 1000 + Int(layer) * 3000 + k * 4
    angle = tree.chance(feature) * tau
    base = tree.spur_offset(k % spurs_per_tree) + direction(angle) * (tree.chance(feature + 1) * 17)

    // Later leaves are on top, and the side toward the sun is brighter.
    light = F32(k) / (spurs_per_tree * 30)
      + tree.chance(feature + 2) * 0.25
      + 0.1
      - (base.x + base.y) / 800
    Leaf { base, angle, light, chance: tree.chance(feature + 3) }
  })
}

const hedge_leaves = 9000

pub fn of_hedge() -> List<Leaf> {
  List.filled_by(hedge_leaves, k => {
    (root, angle) = (along_hedge(random(k * 3)), random(k * 3 + 1) * tau)
    (height, fullness) = (F32(k) / hedge_leaves, noise(root / 90))
    offset = direction(angle) * (sqrt(1 - height) * (14 + fullness * 40))
    light = height * 0.25 + fullness * 0.25 + random(k * 3 + 2) * 0.2 - (offset.x + offset.y) / 260
    Leaf { base: root + offset, angle, light, chance: random(k * 3 + 2) }
  })
}

// The point that's this share of the way round the field, just outside it.
fn along_hedge(share: F32) -> Vec2 {
  size = field_size + 110
  distance = fract(share * 2) * (size.x + size.y)
  corner_to_point = vec2(min(distance, size.x), max(distance - size.x, 0))
  (if share < 0.5 { corner_to_point } else { size - corner_to_point }) - 55
}

// How far it has fallen, from 0.0 to 1.0.
fn Leaf.fall(self, layer: Layer, setting: Setting) -> F32 {
  // Most inner leaves hold on until the end of autumn, as a dark ground for the apples.
  lets_go = min(2.1 + @chance * 6, 2.85 + @chance * 0.2)
  match layer {
    :inner => setting.ramp(lets_go, lets_go + 0.15)
    :outer => setting.ramp(1.8 + @chance * 0.2, 2.02 + @chance * 0.09)
    :hedge => 0
  }
}

fn Leaf.length(self, layer: Layer, setting: Setting) -> F32 {
  grown = match layer {
    :inner => (setting.ramp(-0.02, 0.03) * 0.85 + setting.ramp(0.95, 1.3) * 0.15) * setting.ramp(
      3.4,
      3.15,
    ) + setting.ramp(3.85, 4) * 0.3
    :outer =>
      setting.ramp(1 + @chance * 0.2, 1.25 + @chance * 0.2) * (1 - @fall(layer, setting).powi(4))
    :hedge => 1
  }

  grown * (21 + fract(@chance * 37) * 9)
}

pub fn Leaf.quad(self, layer: Layer, crown: Crown, setting: Setting) -> Quad {
  (fall, size) = (@fall(layer, setting), crown.size(setting))
  gust = sin(setting.clock * 1.3 - (crown.trunk.x + @base.x) / 170 + @chance * 3)
  carried = if layer is :outer { vec2(260, 90) } else { vec2(40, 36) }
  base = crown.trunk + @base * size + (carried + direction(@chance * 90) * 60) * fall
  half = direction(@angle + gust * 0.1 + fall * 4) * (@length(layer, setting) * size / 2)
  Quad { center: base + half, across: half, down: half.perpendicular() * (0.62 - fall * 0.2) }
}

pub fn Leaf.color_at(self, local: Vec2, layer: Layer, setting: Setting) -> Rgba {
  (along, across) = (local.x / 2 + 0.5, local.y)
  half_width = along * (1 - along) * (4.4 - along * 1.8)
  veins = max(
    smoothstep(0.07, 0.02, across.abs()),
    smoothstep(0.8, 1, sin(along * 30 - across.abs() * 9)) * 0.4,
  )
  relief = 1 + smoothstep(-0.1, 0.1, across) * 0.25 + veins * 0.4 * setting.closeness()
  (@color(layer, setting) * relief * (0.6 + along * 0.45)).with_alpha(
    setting.cover((across.abs() - half_width) * 8)
  )
}

fn Leaf.color(self, layer: Layer, setting: Setting) -> Rgb {
  light = max(@light, 0).powi(2) * (if layer is :outer { 1.5 } else { 1 })
  (green, copper) = (deep_green.mix(fresh_green, light), deep_copper.mix(bright_copper, light))
  match layer {
    :inner => (green * (1 - setting.autumn() * 0.45)).mix(
      copper * 1.5,
      @fall(layer, setting) * setting.autumn(),
    )
    :outer => green.mix(copper, setting.ramp(1.55 + @chance * 0.2, 1.8 + @chance * 0.2))
    :hedge => green
      .mix(copper, setting.autumn() * smoothstep(0.2, 0.9, noise(@base / 260) + @chance * 0.4))
      .mix(frost, setting.snow() * smoothstep(0.25, 0.6, @light))
  }
}

pub fn draw(
  edit pass: RenderPass,
  leaves: gpu.Buffer<Leaf>,
  layer: Layer,
  crown: Crown,
  setting: Setting,
) {
  quads.draw(
    edit pass,
    leaves,
    leaf => leaf.quad(layer, crown, setting),
    (spot, leaf) => leaf.color_at(spot.local, layer, setting),
  )
}
