// Lines and rings that are drawn over the world, to point things out.
import gpu
import graphics { RenderPass }
import shading { Quad, Rgb, Rgba, Vec2, black, rgb, saturate, smoothstep, white }
import ../rules/tree { Tree }
import ./badges
import ./quads
import ./setting { Setting }

// It runs at `radius` around the path between its two ends, so it's a ring if they're the same.
// Its `weight` is in the page's pixels, and doesn't change with the zoom.
pub data Line { from: Vec2, to: Vec2, radius: F32 = 0, color: Rgb, weight: F32 = 2.5 }

pub fn ring(center: Vec2, radius: F32, color: Rgb) -> Line {
  Line { from: center, to: center + 0.01, radius, color }
}

// The world is dimmed all around the `spotlight`, if there is one. The `badged` trees show their
// own varieties.
pub data Overlay { lines: List<Line>, spotlight: Vec2?, badged: List<Tree> }

pub fn Overlay.draw(self, edit pass: RenderPass, setting: Setting) {
  if @spotlight is some(center) {
    pass.fill_with_alpha(:multiply, pixel => {
      dimness = smoothstep(14, 110, (pixel.position_2d() - center).length())
      white.mix(rgb(0.42, 0.46, 0.56), dimness).opaque()
    })
  }

  badges.draw(edit pass, @badged, setting)
  buffer = gpu.Buffer.of(@lines)

  // All the halos go first, so that none cuts across the line that it joins.
  for is_halo in [true, false] {
    quads.draw(
      edit pass,
      buffer,
      line => Quad.stroke(line.from, line.to, line.radius + line.weight * setting.page_pixel * 2),
      (spot, line) => line.color_at(spot.at, is_halo, setting),
    )
  }
}

fn Line.color_at(self, at: Vec2, is_halo: Bool, setting: Setting) -> Rgba {
  way = @to - @from
  along = saturate((at - @from).dot(way) / max(way.length_squared(), 0.0001))
  from_line = ((at - @from - way * along).length() - @radius).abs()
  width = @weight * setting.page_pixel
  if is_halo {
    return black.with_alpha(smoothstep(width * 1.8, width * 0.6, from_line) * 0.75)
  }

  @color.with_alpha(setting.cover(from_line - width / 2))
}
