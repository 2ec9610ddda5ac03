// A badge on each standing tree, in the color of its own variety. Its apples have their fathers'
// tints, and in winter it has none, so it would be hard to tell what's being replanted.
import gpu
import graphics { RenderPass }
import shading { Quad, Rgb, Rgba, Vec2, black, smoothstep, white }
import ../rules/tree { Tree }
import ./quads
import ./setting { Setting }
import ./tints

// A badge's radius is this many centimeters, until the camera is so close that it's this many of
// the page's pixels.
const radius_in_field: F32 = 72
const most_pixels: F32 = 24

// Its shadow reaches this many times as far.
const room: F32 = 1.5

data Badge { at: Vec2, color: Rgb }

pub fn draw(edit pass: RenderPass, trees: [Tree], setting: Setting) {
  badges = trees
    .filter(tree => not tree.is_felled())
    .map(tree => Badge { at: tree.at.vector(), color: tints.of_variety(tree.variety) })
  radius = min(radius_in_field, most_pixels * setting.page_pixel)
  quads.draw(
    edit pass,
    gpu.Buffer.of(badges),
    badge => Quad.square(badge.at, radius * room),
    (spot, badge) => badge.color_at(spot.at, radius, setting),
  )
}

// The white rim and the shadow set it off from apples of the same color, and from snow.
fn Badge.color_at(self, at: Vec2, radius: F32, setting: Setting) -> Rgba {
  distance = (at - @at).length()
  face = white.mix(@color, setting.cover(distance - radius * 0.86))
  cover = setting.cover(distance - radius)
  black.mix(face, cover).with_alpha(max(cover, smoothstep(room, 1, distance / radius) * 0.75))
}
