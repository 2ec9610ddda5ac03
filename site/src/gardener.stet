// The tool in the gardener's hand, and what it does to the field.
import shading { Vec2 }
import widgets/toasts
import ./following
import ./rules/field { Point }
import ./rules/garden { Refusal }
import ./rules/tree { Variety }
import ./session

pub type Tool = follow | plant(Variety) | hive | clear

// A sweep is a drag that uses its tool, this many centimeters apart.
const stride: F32 = 20

pub var tool = Tool.follow

// A sweep only says once that there are no more trees.
var has_run_out = false

pub fn pick(chosen: Tool) { @tool = chosen }

pub fn click(place: Vec2) {
  if use_tool(@tool, place) is some(refusal) { toasts.show(refusal.reason) }
}

pub fn begin_sweep() {
  session.begin_stroke()
  @has_run_out = false
}

// Most of a sweep's attempts to plant are refused for want of room, which is what spaces the row.
pub fn sweep(used: Tool, from: Vec2, to: Vec2) {
  strides = ((to - from).length() / stride).to_int_clamped(1, 1000)
  for k in 0..=strides {
    refusal = use_tool(used, from.mix(to, F32(k) / F32(strides))) else continue
    if refusal.is_local or @has_run_out { continue }
    @has_run_out = true
    toasts.show(refusal.reason)
  }
}

fn use_tool(used: Tool, place: Vec2) -> Refusal? {
  at = Point.nearest_to(place)
  match used {
    :plant(variety) => return session.plant(variety, at)
    :hive => return set_down_hive(at)
    :clear => session.clear(at)
    :follow => following.start_near(place)
  }

  none
}

// A hive whose bees stay in would look broken, if nothing said why.
fn set_down_hive(at: Point) -> Refusal? {
  refusal = session.release_bees(at)
  if refusal is none and session.world.season() is not :spring {
    toasts.show("These bees will come out next spring.")
  }

  refusal
}
