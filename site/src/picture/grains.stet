// Single grains of pollen, which come into view as the camera closes in. Each is drawn once, at
// the place that the ledger gives for it.
import gpu
import graphics { RenderPass }
import math { tau }
import shading { Quad, Rgb, Rgba, Vec2, direction, smoothstep, sqrt, vec2, white }
import ../rules/pollen { GrainId, birthplace, grains_per_blossom, hairs_per_bee }
import ../rules/tree { golden_angle, tree_of }
import ../rules/world { World }
import ./pose { Pose }
import ./quads { Spot }
import ./setting { Setting }
import ./tints

const radius: F32 = 0.8
const ticks_to_board = 18

// Anthers stand in a ring round the stigma, and a bee's hairs run down both of its sides.
const anther_spots = List.filled_by(
  grains_per_blossom,
  k => direction(F32(k * 7) * tau / grains_per_blossom) * (4.5 + F32(k % 2) * 1.1),
)

const stigma_spots =
  List.filled_by(37, k => direction(F32(k) * golden_angle) * (sqrt(F32(k)) * 0.36))

const hair_spots =
  List.filled_by(hairs_per_bee, k => vec2(2.6 - F32(k) * 0.85, F32(k % 2) * 5 - 2.5))

data Speck { at: Vec2, tint: Rgb }

pub fn draw_on_blossoms(edit pass: RenderPass, world: World, setting: Setting) {
  opacity = setting.closeness() * setting.ramp(0.02, 0.04) * setting.ramp(1.08, 1)
  if opacity > 0 {
    draw(edit pass, on_blossoms(world, setting), opacity, setting)
  }
}

pub fn draw_on_bees(edit pass: RenderPass, world: World, setting: Setting) {
  opacity = setting.closeness()
  if opacity > 0 { draw(edit pass, on_bees(world, setting), opacity, setting) }
}

fn draw(edit pass: RenderPass, specks: [Speck], opacity: F32, setting: Setting) {
  quads.draw(
    edit pass,
    gpu.Buffer.of(specks),
    speck => Quad.square(speck.at, radius + setting.pixel),
    (spot, speck) => speck.color_at(spot, opacity, setting),
  )
}

fn on_blossoms(world: World, setting: Setting) -> List<Speck> {
  canopy = world.orchard.canopy
  palette = canopy.trees.map(tints.of_tree)
  are_shown = List.filled_by(
    canopy.blossoms.size,
    id => setting.shows(canopy.blossoms[id].at.vector(), 10)
      and canopy.is_standing(id)
      and canopy.trees[tree_of(id)].blooms(),
  )

  var specks = List<Speck>()
  for id, grain in world.orchard.pollen.grains {
    blossom = match grain.place {
      :anther => birthplace(id)
      :stigma(host) => host
      :coat(_) | :hive => continue
    }

    if are_shown[blossom] {
      specks.push(Speck { at: place(world, id, setting.now), tint: palette[grain.parent] })
    }
  }

  specks
}

fn on_bees(world: World, setting: Setting) -> List<Speck> {
  pollen = world.orchard.pollen
  palette = world.orchard.canopy.trees.map(tints.of_tree)
  var specks = List<Speck>()
  for bee in world.apiary.bees {
    if not setting.shows(pose.place(bee, setting.now), 10) { continue }
    for hair in bee.id * hairs_per_bee..(bee.id + 1) * hairs_per_bee {
      id = pollen.hairs[hair] else continue
      specks.push(Speck {
        at: place(world, id, setting.now),
        tint: palette[pollen.grains[id].parent],
      })
    }
  }

  specks
}

pub fn place(world: World, id: GrainId, now: F32) -> Vec2 {
  grain = world.orchard.pollen.grains[id]
  blossoms = world.orchard.canopy.blossoms
  anther = blossoms[birthplace(id)].at.vector() + anther_spots[id % grains_per_blossom]
  ride = grain.ride else return anther
  match grain.place {
    :anther => anther
    :coat(hair) => {
      aboard = Pose(world.apiary.bees[ride.bee], now).carry(hair_spots[hair % hairs_per_bee])
      anther.mix(aboard, smoothstep(0, ticks_to_board, now - F32(ride.start)))
    }
    :stigma(blossom) => blossoms[blossom].at.vector() + stigma_spots[id % stigma_spots.size]
    :hive => world.apiary.bees[ride.bee].home.vector()
  }
}

fn Speck.color_at(self, spot: Spot, opacity: F32, setting: Setting) -> Rgba {
  offset = (spot.at - @at) / radius
  rim = smoothstep(0.55, 1, offset.length())
  gleam = smoothstep(0.4, 0, (offset + 0.35).length())
  cover = setting.cover((offset.length() - 1) * radius)
  (@tint * (1 - rim * 0.55)).mix(white, gleam * 0.4).with_alpha(cover * opacity)
}
