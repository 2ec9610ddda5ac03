// Tells what a press on the field is: a click, a drag with the tool, or a move of the camera.
import shading { Vec2 }
import extra/gestures { Motion, Pointers }
import ./family
import ./gardener { Tool }
import ./pointer
import ./session
import ./strays
import ./viewpoint

// What the pointers that are down are doing. A drag uses the tool in a `sweep`, and moves the
// camera in a `point` or a `steer`. Only the first two of those can end as a click.
type Gesture = sweep | point | steer | stray

var pointers = Pointers.new()
var gesture = Gesture.point

pub fn press(event: PointerEvent) {
  @pointers.press(event)
  pointer.press(event)
  @gesture = gesture_begun_by(event)
  if @gesture is :sweep { gardener.begin_sweep() }
  family.end_hold()
  if not event.touch { return }
  if @gesture is :point | :sweep { family.begin_hold(event.x, event.y) }
  if @gesture is :sweep { wait_for_pinch() }
}

// A second finger or another button always moves the camera, whatever the tool.
fn gesture_begun_by(event: PointerEvent) -> Gesture {
  if event.button != 0 or @pointers.count() > 1 { return :steer }
  if strays.is_repeat(event) { return :stray }
  if gardener.tool is :plant(_) | :clear { :sweep } else { :point }
}

pub fn move(event: PointerEvent) {
  pointer.move(event)
  motion = @pointers.move(event) else return
  family.end_hold()
  match @gesture {
    :sweep if edit @waiting_path is some(path) => path.push(Stretch(motion))
    :sweep => sweep(Stretch(motion))
    :point | :steer => viewpoint.move(motion)
    :stray => {}
  }
}

pub fn lift(event: PointerEvent) {
  was_asking = family.is_finger_asking()
  family.end_hold()
  stop_waiting()
  if not @pointers.lift(event) or event.button != 0 or was_asking { return }
  if @gesture is :point | :sweep { click(viewpoint.in_field(event.x, event.y)) }
}

pub fn cancel(event: PointerEvent) {
  @pointers.cancel(event)
  family.end_hold()
  stop_waiting()
}

// With no pointer in sight this only shows it, so that no tree is felled unseen.
pub fn click_by_key() {
  if pointer.place() is some(place) { click(place) } else { pointer.move_by_key(Vec2.zero()) }
}

// A click by key during a sweep is part of that stroke.
fn click(place: Vec2) {
  if not (@gesture is :sweep and is_any_down()) { session.begin_stroke() }
  gardener.click(place)
}

// Any press may yet become a stroke, so Undo does nothing until it's let go.
pub fn undo_unless_pressing() {
  if not is_any_down() { session.undo() }
}

fn is_any_down() -> Bool { @pointers.count() > 0 }

// One move of a sweep. Its ends are in the field, since the camera may move on.
data Stretch { motion: Motion, tool: Tool, from: Vec2, to: Vec2 }

fn Stretch.new(motion: Motion) -> Stretch {
  from = viewpoint.in_field(motion.x - motion.dx, motion.y - motion.dy)
  Stretch { motion, tool: gardener.tool, from, to: viewpoint.in_field(motion.x, motion.y) }
}

fn sweep(stretch: Stretch) { gardener.sweep(stretch.tool, stretch.from, stretch.to) }

// Two fingers that land within this time of each other are a pinch from the start. No gardening can
// be wholly taken back, so a finger's sweep waits that long before it takes effect. Its path then
// goes to the tool, in `stop_waiting`, unless `start_pinch` has given it to the camera.
const time_to_pinch = 250ms

var waiting_path: List<Stretch>? = none

action wait_for_pinch() {
  restart if running

  @waiting_path = []
  await sleep(time_to_pinch)
  stop_waiting()
}

fn stop_waiting() {
  for stretch in @waiting_path.take() else [] { sweep(stretch) }
}

fn start_pinch() {
  @gesture = :steer
  family.end_hold()
  for stretch in @waiting_path.take() else [] { viewpoint.move(stretch.motion) }
}

data Finger { pointer: Int, landed: F64 }

// The last finger to land, while it's down.
var last_finger: Finger? = none

// Either finger may be on a panel, so the page calls this wherever a press lands, after any
// `press`. It goes by when that happened, since a busy page may hear of it much later.
pub fn watch_for_pinch(event: PointerEvent) {
  if not event.touch { return }
  first =
    replace(edit @last_finger, Finger { pointer: event.id, landed: event.time_stamp }) else return
  if event.time_stamp - first.landed <= F64(time_to_pinch.ms()) { start_pinch() }
}

pub fn forget_finger(event: PointerEvent) {
  if @last_finger?.pointer == event.id { @last_finger = none }
}
