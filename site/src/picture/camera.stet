// Which part of the field the window shows.
import shading { Camera2d, Vec2, clamp, mix, vec2 }
import ../rules/field
import ../rules/plans { trunk_at }

pub const field_size = vec2(field.width, field.height)

// The hedge needs this many centimeters, and the page's bars need this many pixels.
const hedge_room = vec2(240, 160)
const bar_room = vec2(0, 150)

// The ready-made rows take up this many centimeters, from their topmost leaf to their lowest.
const rows_height = F32(trunk_at(plans.rows - 1, 0).y - trunk_at(0, 0).y + 2 * 210)

const most_pixels_per_centimeter: F32 = 8

// How far the page's panels reach into the window, from its top and from its bottom.
pub data Bars { top: F32 = 0, bottom: F32 = 0 }

// `window` and `bars` are in the page's pixels. At a `zoom` of 1.0, the whole field is in view.
pub type Camera {
  pub window: Vec2 = vec2(1280, 800),
  pub bars: Bars = Bars {},
  center: Vec2 = field_size / 2,
  pub readonly zoom: F32 = 1,
}

pub fn Camera.new() -> Camera { Camera {} }

fn Camera.fitting_scale(self) -> F32 {
  fit = (@window - bar_room).max(vec2(100, 100)) / (field_size + hedge_room)
  min(min(fit.x, fit.y), @scale_between_bars())
}

// The whole field would be tiny in a tall window, so that rests on the middle of it.
fn Camera.resting_scale(self) -> F32 {
  max(min(@window.y / (field.height * 1.9), @scale_between_bars()), @fitting_scale())
}

// Any larger, and the rows would run under a panel. The panels may fill a tiny window altogether.
fn Camera.scale_between_bars(self) -> F32 {
  max(@window.y - @bars.top - @bars.bottom, 20) / rows_height
}

// Where `center` is shown. That's the middle of the window, unless the rows have to move up or down
// to rest between the bars.
pub fn Camera.middle(self) -> Vec2 {
  half = rows_height * @resting_scale() / 2
  vec2(@window.x / 2, max(min(@window.y / 2, @window.y - @bars.bottom - half), @bars.top + half))
}

// The width of one of the page's pixels, in centimeters.
pub fn Camera.page_pixel(self) -> F32 { 1 / (@fitting_scale() * @zoom) }

pub fn Camera.shown(self) -> Camera2d {
  Camera2d { top_left: @to_field(Vec2.zero()), size: @window * @page_pixel() }
}

pub fn Camera.to_field(self, in_window: Vec2) -> Vec2 {
  @center + (in_window - @middle()) * @page_pixel()
}

// Drags the picture by `shift`, and scales it so that what's under `pivot` stays there.
pub fn Camera.move(edit self, pivot: Vec2, shift: Vec2, scale: F32) {
  held = @to_field(pivot - shift)
  @zoom = clamp(@zoom * scale, 1, @closest_zoom())
  @look_at(@center + held - @to_field(pivot))
}

// The nearer the camera is, the farther it may stray from the middle of the field.
fn Camera.look_at(edit self, point: Vec2) {
  slack = (field_size + hedge_room) / 2 * (1 - 1 / (@zoom * @zoom))
  @center = point.max(field_size / 2 - slack).min(field_size / 2 + slack)
}

pub fn Camera.resting_zoom(self) -> F32 { @resting_scale() / @fitting_scale() }

pub fn Camera.closest_zoom(self) -> F32 { max(most_pixels_per_centimeter / @fitting_scale(), 1) }

// A part of the field that the camera should show.
pub data Focus { center: Vec2, size: Vec2 }

// These two go a `share` of the way, so that calling them on each frame makes a smooth glide.
pub fn Camera.pan_toward(edit self, point: Vec2, share: F32) { @look_at(@center.mix(point, share)) }

pub fn Camera.zoom_toward(edit self, zoom: F32, share: F32) {
  @zoom = 1 / mix(1 / @zoom, 1 / clamp(zoom, 1, @closest_zoom()), share)
  if zoom == 1 and @zoom < 1.001 { @zoom = 1 }
}

pub fn Camera.zoom_to_show(self, size: Vec2) -> F32 {
  min(@window.x / size.x, @window.y / size.y) / @fitting_scale()
}
