// Draws a quad for each item of a buffer, as `RenderPass.draw_quads` does. That makes each quad an
// instance, and a GPU that's drawn in software takes many seconds over 100,000 of those. This draws
// them all as one list of triangles.
import gpu
import graphics { Blend, RenderPass }
import shading { Quad, Rgba, Vec2, vec2 }

// `at` is a pixel's place in the field, and `local` runs from (-1, -1) to (1, 1) across its quad.
pub data Spot { at: Vec2, local: Vec2 }

pub inline fn draw<I: Plain>(
  edit pass: RenderPass,
  items: gpu.Buffer<I>,
  place: pure fn(I) -> Quad,
  color: pure fn(Spot, I) -> Rgba,
  blend: Blend = :alpha,
) {
  camera = pass.camera
  pass.draw(
    :triangles,
    items.size * 6,
    1,
    blend,
    (vertex, _) => {
      (index, local) = (u32.wrap(vertex) / 6, corner(u32.wrap(vertex) % 6))
      quad = place(try items.items().get(index))
      at = quad.center + quad.across * local.x + quad.down * local.y
      (camera.project(at), (Spot { at, local }, index))
    },
    (_, (spot, index), _) => color(spot, try items.items().get(index)),
  )
}

// The six corners of a square's two triangles.
fn corner(number: u32) -> Vec2 {
  vec2(if number is 1 | 4 | 5 { 1 } else { -1 }, if number is 2 | 3 | 5 { 1 } else { -1 })
}
