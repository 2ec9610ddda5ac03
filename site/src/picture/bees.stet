// The bees. Each leaves a streak in the color of the pollen that it carries.
import gpu
import graphics { RenderPass }
import shading {
  Quad, Rgb, Rgba, Vec2, black, direction, mix, noise, saturate, sin, smoothstep, srgb, vec2,
}
import ../rules/pollen { BeeId, Pollen, hairs_per_bee }
import ../rules/world { World }
import ./pose { Pose }
import ./quads { Spot }
import ./setting { Setting }
import ./tints

const amber = srgb(0xf2a81d)
const umber = srgb(0x241408)
const wing_color = srgb(0xf2f8ff)
const no_pollen = srgb(0xffe9a8)

const half_length: F32 = 8.5
const streak_ticks = 18

// `tail` is where it was a moment ago, and `dust` is the average tint of its pollen.
data Flier { pose: Pose, tail: Vec2, dust: Rgb }

pub fn draw(edit pass: RenderPass, world: World, setting: Setting) {
  fliers = gpu.Buffer.of(in_view(world, setting))
  quads.draw(edit pass, fliers, flier => flier.shadow_quad(setting), (spot, _) => shadow_at(spot))
  quads.draw(
    edit pass,
    fliers,
    flier => flier.streak_quad(setting),
    (spot, flier) => flier.streak_at(spot, setting),
  )
  quads.draw(
    edit pass,
    fliers,
    flier => flier.quad(setting),
    (spot, flier) => flier.color_at(spot, setting),
  )
}

fn in_view(world: World, setting: Setting) -> List<Flier> {
  palette = world.orchard.canopy.trees.map(tints.of_tree)
  var fliers = List<Flier>()
  for bee in world.apiary.bees {
    if bee.errand is :resting { continue }
    tail = pose.place(bee, setting.now - streak_ticks)
    if not setting.shows(tail, 400) { continue }
    dust = dust_on(bee.id, world.orchard.pollen, palette)
    fliers.push(Flier { pose: Pose(bee, setting.now), tail, dust })
  }

  fliers
}

fn dust_on(bee: BeeId, pollen: Pollen, palette: [Rgb]) -> Rgb {
  var sum = black, count: F32 = 0
  for hair in bee * hairs_per_bee..(bee + 1) * hairs_per_bee {
    grain = pollen.hairs[hair] else continue
    sum += palette[pollen.grains[grain].parent]
    count += 1
  }

  if count > 0 { sum / count } else { no_pollen }
}

fn Flier.shadow_quad(self, setting: Setting) -> Quad {
  Quad { ..@quad(setting), center: @pose.at + vec2(1, 1.3) * (1.2 + @pose.lift * 7) }
}

fn shadow_at(spot: Spot) -> Rgba {
  black.with_alpha(smoothstep(0.9, 0.3, (spot.local * vec2(1, 1.7)).length()) * 0.4)
}

fn Flier.streak_quad(self, setting: Setting) -> Quad {
  behind = @tail - @pose.at
  shortened = behind / (1 + behind.length() / 150)
  Quad.stroke(@pose.at + shortened, @pose.at, mix(5, 1.8, setting.closeness()))
}

fn Flier.streak_at(self, spot: Spot, setting: Setting) -> Rgba {
  along = spot.local.x / 2 + 0.5
  strength = @pose.lift * mix(1, 0.6, setting.closeness())
  @dust.with_alpha(smoothstep(1, 0.2, spot.local.y.abs()) * saturate(along * 1.4) * strength)
}

// From far away, bees are drawn larger than life so that they can still be seen.
fn Flier.quad(self, setting: Setting) -> Quad {
  across = @pose.forward * (half_length * @pose.size() * mix(1.15, 1, setting.closeness()))
  Quad { center: @pose.at, across, down: across.perpendicular() }
}

fn Flier.color_at(self, spot: Spot, setting: Setting) -> Rgba {
  // A bee is the same on both sides, so this draws one of them.
  point = vec2(spot.local.x, spot.local.y.abs()) * half_length
  abdomen = outside_ellipse(point - vec2(-2.7, 0), vec2(4.1, 2.7))
  thorax = outside_ellipse(point - vec2(2, 0), vec2(2.3, 2.4))
  head = outside_ellipse(point - vec2(4.8, 0), vec2(1.3, 1.7))
  antenna = outside_ellipse((point - vec2(6.5, 1.3)).rotate(direction(-0.6)), vec2(1.4, 0.16))
  fuzz = noise(spot.local * 22) - 0.5
  body =
    setting.cover(min(min(abdomen, thorax) + fuzz * 0.4, min(head, antenna)) - setting.pixel * 0.15)

  stripes = smoothstep(-0.3, 0.3, sin(point.x * 2.7 + 2.6)) * smoothstep(-6, -5.4, point.x)
  goldenness = if abdomen < thorax {
    stripes
  } else {
    smoothstep(0.6, 0, thorax) * saturate(0.7 + thorax * 0.3)
  }

  fur = umber.mix(amber, goldenness) * (1.1 - point.y * point.y * 0.07 + fuzz * 0.4)
  shaded = fur * mix(0.5, 1, max(setting.closeness(), @pose.lift))

  wing = setting.cover(@outside_wing(point, setting)) * mix(0.12, 0.4, setting.closeness())
  cover = body + wing * (1 - body)
  shaded.mix(wing_color, wing * (1 - body * 0.7) / max(cover, 0.001)).with_alpha(cover)
}

// The wings lie along its back until it takes off.
fn Flier.outside_wing(self, point: Vec2, setting: Setting) -> F32 {
  beat = sin(setting.now * 2.3 + @tail.x) * 0.35
  angle = mix(2.65, 1.9 + beat, @pose.lift)
  outside_ellipse((point - vec2(2, 1.3)).rotate(direction(-angle)) - vec2(3.4, 0), vec2(3.4, 1.35))
}

fn outside_ellipse(offset: Vec2, radii: Vec2) -> F32 {
  scaled = (offset / radii).length()
  scaled * (scaled - 1) / max((offset / (radii * radii)).length(), 0.0001)
}
