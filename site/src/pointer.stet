// Where the gardener is pointing, by mouse, by finger or by the keys.
import shading { Vec2, vec2 }
import ./rules/field { Point }
import ./viewpoint

pub type Device = mouse | keys | finger

const pixels_per_key: F32 = 16

// Where the pointer is in the window, while it's over the picture.
var cursor: Vec2? = none

// What last moved it.
pub var device = Device.mouse

pub fn press(event: PointerEvent) {
  if event.touch { @device = :finger }
}

pub fn move(event: PointerEvent) {
  @cursor = vec2(F32(event.x), F32(event.y))
  @device = if event.touch { :finger } else { :mouse }
}

pub fn leave() { @cursor = none }

// If the pointer isn't over the picture, it starts from the middle.
pub fn move_by_key(way: Vec2) {
  window = viewpoint.camera.window
  @cursor = ((@cursor else (window / 2)) + way * pixels_per_key).max(Vec2.zero()).min(window)
  @device = :keys
}

// Where it is in the field.
pub fn place() -> Vec2? { viewpoint.camera.to_field(try @cursor) }

pub fn nearest_point() -> Point? { Point.nearest_to(try place()) }
