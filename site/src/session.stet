// The world that this page shows, and how time passes in it. It lives on the CPU, so it outlasts
// the loss of a GPU.
import ./rules/field { Point, ticks_per_second }
import ./rules/garden { Refusal }
import ./rules/tree { Variety }
import ./rules/world { World }

pub var world = World(:old_orchard, 1)

// The part of a tick that has passed since the last one, so that slow motion is smooth.
var spare_ticks = 0.0

pub fn pass_time(seconds: F64) {
  @spare_ticks += seconds * ticks_per_second
  while @spare_ticks >= 1 {
    @world.step()
    @spare_ticks -= 1
  }
}

pub fn exact_time() -> F32 { F32(@world.now) + F32(@spare_ticks) }

pub fn plant(variety: Variety, at: Point) -> Refusal? { @world.plant(variety, at) }

pub fn release_bees(at: Point) -> Refusal? { @world.release_bees(at) }

pub fn clear(at: Point) { @world.clear(at) }
