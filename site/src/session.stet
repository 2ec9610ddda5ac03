// The world that this page shows, and how time passes in it. It lives on the CPU, so it outlasts
// the loss of a GPU.
import widgets/dialog
import ./bookkeeper
import ./fieldkeeper
import ./rules/field { Point, ticks_per_second }
import ./rules/garden { Refusal }
import ./rules/harvest { Harvest }
import ./rules/planting { Planting }
import ./rules/plans { Plan }
import ./rules/pollen { GrainId }
import ./rules/seasons { Season }
import ./rules/tree { Variety }
import ./rules/world { World }
import ./saving

pub table Pace | title: Str    | rate: F64 {
  paused       | "Pause"       | 0
  slow         | "Slow motion" | 0.25
  normal       | "Play"        | 1
  fast         | "Fast"        | 4
}

const hurrying_rate = 20.0

// A slow computer falls behind, rather than taking longer and longer over each frame.
const most_ticks_in_a_frame = 60.0

const question = "Give up this orchard?"

pub var world = opening_world()
pub live planting = @world.planting()
live is_irreplaceable = Plan.of(@planting) is none and not bookkeeper.book.has(@planting)

pub var pace = Pace.normal
var hurrying_to: Season? = none

// Grains are numbered afresh each year, so this is dropped when winter comes.
pub var followed: GrainId? = none

// The part of a tick that has passed since the last one, so that slow motion is smooth.
var spare_ticks = 0.0

// A first visit opens a few seconds into spring, with the blossoms out and the bees on their way.
// Any other has fresh luck, so that no harvest is replayed.
fn opening_world() -> World {
  last = fieldkeeper.last_planting else Plan.old_orchard.planting()
  if saving.has_anything_saved { return with_fresh_luck(last) }
  var opening = World.of(last, 1)
  for _ in 0..5 * ticks_per_second { opening.step() }
  opening
}

fn with_fresh_luck(chosen: Planting) -> World { World.of(chosen, Random.below(1_000_000)) }

// This also saves the opening orchard, so that a second tab doesn't share the first one's luck.
task save_field {
  restart on @planting

  fieldkeeper.save(@planting)
}

pub action start_over(plan: Plan) {
  skip if running

  _ = await start_orchard_of(plan.planting())
}

// Returns false if the gardener would rather keep the one that's there.
pub fn start_orchard_of(chosen: Planting) -> Bool {
  if @is_irreplaceable {
    is_sure = await dialog.confirm(
      question,
      detail: "Your planting will be lost.",
      accept: "Start over",
      decline: "Keep it",
      is_destructive: true,
    )
    if not is_sure { return false }
  }

  @world = with_fresh_luck(chosen)
  (@hurrying_to, @followed) = (none, none)

  // Even if it's the planting that was here already, another tab may have saved its own since.
  fieldkeeper.save(chosen)
  true
}

pub fn set_pace(chosen: Pace) { (@pace, @hurrying_to) = (chosen, none) }

// No tick is skipped, so hurrying doesn't change the harvest.
pub fn hurry_to(season: Season) { @hurrying_to = season }

// Hurrying stops once the season is in full swing, so from then on it has to go round the year.
pub fn hurries_into_next_year(season: Season) -> Bool { @world.now >= season.in_full_swing() }

pub fn follow(grain: GrainId?) { @followed = grain }

// The apples don't drop while a grain is being traced.
pub fn is_autumn_waiting() -> Bool {
  @followed is not none and @world.now >= Season.autumn.in_full_swing()
}

// Time slows while a followed grain is on a bee, so that the eye can keep up.
fn rate() -> F64 {
  if @hurrying_to is not none { return hurrying_rate }
  grain = @followed else return @pace.rate
  if is_autumn_waiting() { return 0 }
  if @world.orchard.pollen.grains[grain].place is :coat(_) { @pace.rate / 2 } else { @pace.rate }
}

pub fn pass_time(seconds: F64) {
  @spare_ticks += min(seconds * rate() * ticks_per_second, most_ticks_in_a_frame)
  while @spare_ticks >= 1 {
    @world.step()
    @spare_ticks -= 1
    if @world.now == Season.autumn.start() { begin_autumn() }
    if @world.season() is :winter { @followed = none }
    if @world.now == @hurrying_to?.in_full_swing() { (@hurrying_to, @spare_ticks) = (none, 0) }
  }
}

// Whatever the browser has refused to save gets another try each autumn.
fn begin_autumn() {
  bookkeeper.enter_harvest(@world.trial, Size(Harvest.of(@world.orchard).apples()))
  fieldkeeper.retry_if_unsaved()
}

pub fn exact_time() -> F32 { F32(@world.now) + F32(@spare_ticks) }

pub fn plant(variety: Variety, at: Point) -> Refusal? { @world.plant(variety, at) }

pub fn release_bees(at: Point) -> Refusal? { @world.release_bees(at) }

pub fn clear(at: Point) { @world.clear(at) }

pub fn begin_stroke() { @world.begin_stroke() }

pub fn undo() { @world.undo() }
