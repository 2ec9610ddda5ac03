// The ground: mown grass with wildflowers in it, which withers in autumn and lies under snow.
import math { tau }
import shading {
  Rgb, Vec2, Vec3, cos, direction, floor, noise, random, rgb, saturate, sin, smoothstep, srgb, vec2,
  vec3, white,
}
import ./camera { field_size }
import ./setting { Setting }

const deep_grass = srgb(0x35703f)
const bright_grass = srgb(0x7aab48)
const deep_hay = srgb(0x7c7a3a)
const bright_hay = srgb(0xd2b25c)
const snow = srgb(0xeef3fa)
const yolk = srgb(0xf0c840)
const shade = rgb(0.3, 0.4, 0.56)

// `shadow` is how much of the sun is hidden.
pub fn color_at(at: Vec2, shadow: F32, setting: Setting) -> Rgb {
  patches = noise(at / 420) * 0.55
    + noise(at.rotate(direction(1)) / 110) * 0.3
    + noise(at.rotate(direction(2)) / 23) * 0.15
  ground = with_daisies(grass(at, patches, setting), at, patches, setting)
  drift = smoothstep(0, 0.3, setting.snow() * 1.3 - patches)
  ground.mix(snow * (0.85 + patches * 0.2), drift) * white.mix(shade, shadow)
}

fn grass(at: Vec2, patches: F32, setting: Setting) -> Rgb {
  beyond = (at - field_size / 2).abs() - field_size / 2
  is_mown = smoothstep(30, -30, max(beyond.x, beyond.y))
  stripes = smoothstep(-0.4, 0.4, sin((at.y + 10 + patches * 24) * tau / 160)) * 0.12
  lushness = saturate(patches * 1.1 - 0.3 + (stripes + 0.2) * is_mown)
  color =
    deep_grass.mix(bright_grass, lushness).mix(deep_hay.mix(bright_hay, lushness), setting.autumn())

  var brightness: F32 = 0.88
  for layer in 0..3 {
    turned = at.rotate(direction(F32(layer) * 0.5 + 0.2)) + F32(layer) * 777
    brightness += blade(turned, setting) * (F32(layer) * 0.35 - 0.25)
  }

  color * brightness * (0.6 + is_mown * 0.4)
}

// How much of this pixel is covered by a blade of grass. There's one in each cell of a grid.
fn blade(at: Vec2, setting: Setting) -> F32 {
  (offset, chances) = cell_at(at, 17)
  along = offset.rotate(direction(chances.x * 1.3 + 0.3))
  length = along.x / (5 + chances.y * 3)
  half_width = (1 - length * length) * 0.75
  setting.cover((along.y - length * length * (chances.z * 3 - 1.5)).abs() - half_width)
    * saturate(half_width * 6)
}

fn with_daisies(ground: Rgb, at: Vec2, patches: F32, setting: Setting) -> Rgb {
  (from_middle, chances) = cell_at(at, 38)
  if chances.z > (patches - 0.52) * 1.6 { return ground }

  offset = from_middle - (chances.xy() - 0.5) * 26
  in_flower = setting.ramp(0, 0.04) * setting.ramp(1.9, 1.5)
  petals = setting.cover(offset.length() - 2.3 - cos(offset.y.atan2(offset.x) * 9) * 0.6)
  heart = setting.cover(offset.length() - 1)
  ground.mix((white * 0.7).mix(yolk, heart), petals * in_flower * 0.7)
}

// Where a point is from the middle of its cell of a grid, and three random numbers for that cell.
fn cell_at(at: Vec2, size: F32) -> (Vec2, Vec3) {
  cell = (at / size).map(floor)
  seed = u32((cell.x + cell.y * 2048 + 4_000_000).to_int_clamped(0, 8_000_000)) * 3
  (at - (cell + 0.5) * size, vec3(random(seed), random(seed + 1), random(seed + 2)))
}
