// The page's camera.
import shading { Vec2, vec2 }
import extra/gestures { Motion }
import ./picture/camera { Camera }

pub var camera = Camera()

pub fn fit_window() {
  (width, height) = Window.size()
  @camera.window = vec2(F32(width), F32(height))
}

pub fn move(motion: Motion) {
  @camera.move(
    vec2(F32(motion.x), F32(motion.y)),
    vec2(F32(motion.dx), F32(motion.dy)),
    F32(motion.scale),
  )
}

pub fn zoom_by(scale: F64) { @camera.move(@camera.window / 2, Vec2.zero(), F32(scale)) }
