// How a tree springs up from its trunk when it's planted.
import shading { Vec2, saturate }
import ./setting { Setting }

const seconds_to_grow = 0.7

// `sprouted` is by the viewer's clock, so that a tree can be planted while the world is paused.
pub data Crown { trunk: Vec2, sprouted: F32 }

// It overshoots a little, and settles at 1.0.
pub fn Crown.size(self, setting: Setting) -> F32 {
  to_go = 1 - saturate((setting.clock - @sprouted) / seconds_to_grow)
  1 + to_go * to_go * (1.4 - 2.4 * to_go)
}
