// Which part of the field the window shows.
import shading { Camera2d, Vec2, clamp, vec2 }
import ../rules/field

pub const field_size = vec2(field.width, field.height)

// The hedge needs this many centimeters, and the page's bars need this many pixels.
const hedge_room = vec2(240, 160)
const bar_room = vec2(0, 150)

const most_pixels_per_centimeter: F32 = 8

// `window` is in the page's pixels. At a `zoom` of 1.0, the whole field is in view.
pub type Camera {
  pub window: Vec2 = vec2(1280, 800),
  center: Vec2 = field_size / 2,
  pub readonly zoom: F32 = 1,
}

pub fn Camera.new() -> Camera { Camera {} }

fn Camera.fitting_scale(self) -> F32 {
  fit = (@window - bar_room).max(vec2(100, 100)) / (field_size + hedge_room)
  min(fit.x, fit.y)
}

fn Camera.pixels_per_centimeter(self) -> F32 { @fitting_scale() * @zoom }

pub fn Camera.shown(self) -> Camera2d {
  size = @window / @pixels_per_centimeter()
  Camera2d { top_left: @center - size / 2, size }
}

pub fn Camera.to_field(self, in_window: Vec2) -> Vec2 {
  @center + (in_window - @window / 2) / @pixels_per_centimeter()
}

// Drags the picture by `shift`, and scales it so that what's under `pivot` stays there.
pub fn Camera.move(edit self, pivot: Vec2, shift: Vec2, scale: F32) {
  held = @to_field(pivot - shift)
  @zoom = clamp(@zoom * scale, 1, @closest_zoom())
  @look_at(@center + held - @to_field(pivot))
}

// The nearer the camera is, the farther it may stray from the middle of the field.
fn Camera.look_at(edit self, point: Vec2) {
  slack = (field_size + hedge_room) / 2 * (1 - 1 / (@zoom * @zoom))
  @center = point.max(field_size / 2 - slack).min(field_size / 2 + slack)
}

pub fn Camera.closest_zoom(self) -> F32 { max(most_pixels_per_centimeter / @fitting_scale(), 1) }
