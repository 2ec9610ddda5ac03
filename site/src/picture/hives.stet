// The hives, which are skeps of coiled straw on square stands.
import gpu
import graphics { RenderPass }
import math { pi }
import shading {
  Quad, Rgb, Rgba, Vec2, black, floor, noise, saturate, sin, smoothstep, srgb, vec2, white,
}
import ../rules/field { Point }
import ./quads
import ./setting { Setting }

const radius: F32 = 38
const dark_straw = srgb(0x6b4214)
const bright_straw = srgb(0xffd77a)
const planks = srgb(0xd9d2bd)

pub fn draw(edit pass: RenderPass, hives: [Point], setting: Setting) {
  quads.draw(
    edit pass,
    gpu.Buffer.of(hives.map(hive => hive.vector())),
    center => Quad.square(center, radius * 2.4),
    (spot, center) => color_at(spot.at - center, setting),
  )
}

fn color_at(offset: Vec2, setting: Setting) -> Rgba {
  stand = setting.cover(outside_stand(offset))
  grain = noise(offset * vec2(0.05, 0.7)) * 0.25 + smoothstep(0, 0.2, sin(offset.y / 7).abs()) * 0.5
  under_skep = smoothstep(radius + 6, radius - 4, (offset - vec2(7, 9)).length())
  wood = planks * (0.2 + grain) * (1 - under_skep * 0.7)
  color = wood.mix(straw_at(offset, setting), setting.cover(offset.length() - radius))
  shadow = smoothstep(8, -8, outside_stand(offset - setting.shadow_offset() * 0.3)) * 0.6
  black.mix(color, stand).with_alpha(max(stand, shadow))
}

fn outside_stand(offset: Vec2) -> F32 { max(offset.x.abs(), offset.y.abs()) - radius - 6 }

fn straw_at(offset: Vec2, setting: Setting) -> Rgb {
  coil = offset.length() / radius * 6
  twist = sin(offset.y.atan2(offset.x) * (floor(coil) * 9 + 5) + coil * 9) * 0.07
  sunward = saturate(1.05 - (offset / radius + vec2(0.3, 0.35)).length_squared() * 0.42)
  straw = dark_straw.mix(bright_straw, sunward * (0.4 + sin(coil * pi).abs() * 0.55 + twist))
  straw.mix(white, setting.snow() * smoothstep(0.8, 0.95, sunward) * 0.8)
}
