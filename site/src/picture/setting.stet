// What every shader knows about a frame: where the camera is, and what time of year it is.
import shading { Camera2d, Rgb, Vec2, noise, rgb, saturate, smoothstep, vec2 }
import ../rules/field { ticks_per_second }

// A shader is given this time for what has never happened, or happened before anyone was looking.
pub const long_ago = -1_000_000

// `pixel` is the width in centimeters of one of the screen's pixels, and `page_pixel` of a CSS one.
// `season` runs from 0.0 to 4.0 over a year, so 2.5 is the middle of autumn. `now` is the world's
// time in ticks, and `clock` is the viewer's in seconds, which goes on while the world is paused.
pub data Setting { shown: Camera2d, pixel: F32, page_pixel: F32, season: F32, now: F32, clock: F32 }

// Eases from 0.0 to 1.0 between two points of the year.
pub fn Setting.ramp(self, from: F32, to: F32) -> F32 { smoothstep(from, to, @season) }

pub fn Setting.autumn(self) -> F32 { @ramp(1.7, 2.1) * @ramp(3.7, 3.4) }

pub fn Setting.snow(self) -> F32 { @ramp(3.05, 3.4) * @ramp(4, 3.65) }

pub fn Setting.seconds_since(self, tick: F32) -> F32 { (@now - tick) / ticks_per_second }

// How much of a pixel a shape covers, when the pixel is `outside` centimeters outside its edge.
pub fn Setting.cover(self, outside: F32) -> F32 { saturate(0.5 - outside / @pixel) }

// Goes from 0.0 to 1.0 as the camera comes near enough to see fine detail.
pub fn Setting.closeness(self) -> F32 {
  smoothstep(1100, 750, (@shown.size.x * @shown.size.y).sqrt())
}

pub fn Setting.shows(self, at: Vec2, margin: F32) -> Bool {
  half = @shown.size / 2
  beyond = (at - @shown.top_left - half).abs() - half
  beyond.x < margin and beyond.y < margin
}

// Where the shadow of a crown falls. The sun is in the top left, and is lower late in the year.
pub fn Setting.shadow_offset(self) -> Vec2 {
  vec2(34, 42) * (1 + @ramp(1.6, 2.6) * @ramp(4, 3.5) * 0.6)
}

// The color of the sunlight here, with the shadows of passing clouds.
pub fn Setting.daylight(self, at: Vec2) -> Rgb {
  cloud = smoothstep(0.5, 0.95, noise(at / 1100 - vec2(0.035, 0.012) * @clock))
  rgb(1, 1, 0.96).mix(rgb(0.68, 0.74, 0.86), cloud)
}
