// The page's camera, which the viewer steers unless it's following something.
import page
import shading { Vec2, vec2 }
import extra/gestures { Motion }
import ./picture/camera { Bars, Camera, Focus, field_size }

// What the camera does by itself. Zooming by hand leaves it panning, and dragging stops that too.
type Autopilot = off | pans | pans_and_zooms

pub var camera = Camera()
var autopilot = Autopilot.pans_and_zooms

pub fn fit_window() {
  (width, height) = Window.size()
  @camera.window = vec2(F32(width), F32(height))
  if measure_bars(F64(height)) is some(bars) { @camera.bars = bars }
}

// The panels' height depends on the window, the fonts and whether there's a touch screen. Each bar
// has a pixel to spare.
fn measure_bars(window_height: F64) -> Bars? {
  header = try page.rect("main > header")
  footer_top = min((try page.rect(".hint-room")).y, (try page.rect(".corner")).y)
  Bars { top: F32(header.y + header.height + 1), bottom: F32(window_height - footer_top + 1) }
}

pub fn in_field(x: F64, y: F64) -> Vec2 { @camera.to_field(vec2(F32(x), F32(y))) }

pub fn move(motion: Motion) {
  steer(vec2(F32(motion.x), F32(motion.y)), vec2(F32(motion.dx), F32(motion.dy)), F32(motion.scale))
}

pub fn zoom_by(scale: F64) { steer(@camera.middle(), Vec2.zero(), F32(scale)) }

fn steer(pivot: Vec2, shift: Vec2, scale: F32) {
  if @autopilot is not :off {
    @autopilot = if scale == 1 { :off } else { :pans }
  }

  @camera.move(pivot, shift, scale)
}

pub fn take_over() { @autopilot = :pans_and_zooms }

// With nothing to focus on, it draws back to where it rests.
pub fn glide(focus: Focus?, seconds: F64) {
  share = F32(1 - (seconds * -3).exp())
  if @autopilot is :pans_and_zooms {
    @camera.zoom_toward(
      focus.map(part => @camera.zoom_to_show(part.size)) else @camera.resting_zoom(),
      share,
    )
    @camera.pan_toward(focus?.center else (field_size / 2), share)
  } else if @autopilot is :pans and focus is some(part) {
    @camera.pan_toward(part.center, share)
  }
}
