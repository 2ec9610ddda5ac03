// The world that this page shows, and how time passes in it. It lives on the CPU, so it outlasts
// the loss of a GPU.
import ./rules/field { ticks_per_second }
import ./rules/world { World }

pub var world = World(:old_orchard, 1)

// The part of a tick that has passed since the last one, so that slow motion is smooth.
var spare_ticks = 0.0

pub fn pass_time(seconds: F64) {
  @spare_ticks += seconds * ticks_per_second
  while @spare_ticks >= 1 {
    @world.step()
    @spare_ticks -= 1
  }
}

pub fn exact_time() -> F32 { F32(@world.now) + F32(@spare_ticks) }
