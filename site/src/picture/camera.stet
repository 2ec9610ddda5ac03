// Which part of the field the window shows.
import shading { Camera2d, Vec2, vec2 }
import ../rules/field

pub const field_size = vec2(field.width, field.height)

// The hedge needs this many centimeters, and the page's bars need this many pixels.
const hedge_room = vec2(240, 160)
const bar_room = vec2(0, 150)

// `window` is in the page's pixels. At a `zoom` of 1.0, the whole field is in view.
pub type Camera {
  pub window: Vec2 = vec2(1280, 800),
  center: Vec2 = field_size / 2,
  pub readonly zoom: F32 = 1,
}

pub fn Camera.new() -> Camera { Camera {} }

fn Camera.pixels_per_centimeter(self) -> F32 {
  fit = (@window - bar_room).max(vec2(100, 100)) / (field_size + hedge_room)
  min(fit.x, fit.y) * @zoom
}

pub fn Camera.shown(self) -> Camera2d {
  size = @window / @pixels_per_centimeter()
  Camera2d { top_left: @center - size / 2, size }
}

pub fn Camera.to_field(self, in_window: Vec2) -> Vec2 {
  @center + (in_window - @window / 2) / @pixels_per_centimeter()
}
