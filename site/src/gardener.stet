// The tool in the gardener's hand, and what the pointer does with it.
import shading { Vec2, gray, vec2, white }
import extra/gestures { Motion, Pointers }
import widgets/toasts
import ./following
import ./rules/field { Point }
import ./rules/garden { Refusal }
import ./rules/tree { Tree, TreeId, Variety }
import ./session
import ./strays
import ./viewpoint

pub type Tool = follow | plant(Variety) | hive | clear
type Device = mouse | keys | finger

// What the pointers that are down are doing. A drag uses the tool in a `sweep`, and moves the
// camera in a `point` or a `steer`. Only the first two of those can end as a click.
type Gesture = sweep | point | steer | stray

// One move of a sweep. Its ends are in the field, since the camera may move on.
data Stretch { motion: Motion, tool: Tool, from: Vec2, to: Vec2 }

// A drag uses its tool this many centimeters apart.
const stride: F32 = 20

const pixels_per_key: F32 = 16
const time_to_hold = 500ms

pub var tool = Tool.follow
var pointers = Pointers.new()
var gesture = Gesture.point
var has_run_out = false

// A finger's path so far, while its sweep waits to take effect.
var held_back: List<Stretch>? = none

// Where the pointer is in the window, while it's over the picture. The keys can move it too.
var cursor: Vec2? = none
var device = Device.mouse

// The place on a tree that a finger is asking about, once it has been held there for long enough.
var held_at: Point? = none

pub fn pick(chosen: Tool) { @tool = chosen }

pub fn press(event: PointerEvent) {
  @pointers.press(event)
  @gesture = gesture_begun_by(event)
  if @gesture is :sweep { session.begin_stroke() }
  @has_run_out = false
  end_hold()
  if not event.touch { return }
  @device = :finger
  if @gesture is :point | :sweep { hold(event.x, event.y) }
  if @gesture is :sweep { wait_for_pinch() }
}

// A second finger or another button always moves the camera, whatever the tool.
fn gesture_begun_by(event: PointerEvent) -> Gesture {
  if event.button != 0 or @pointers.count() > 1 { return :steer }
  if strays.is_repeat(event) { return :stray }
  if @tool is :plant(_) | :clear { :sweep } else { :point }
}

// A finger's sweep may yet turn out to be a pinch, and no gardening can be wholly taken back.
action wait_for_pinch() {
  restart if running

  @held_back = []
  await sleep(strays.time_to_pinch)
  stop_waiting()
}

fn stop_waiting() {
  for stretch in @held_back.take() else [] { sweep(stretch) }
}

// Either finger may be on a panel, so the page calls this after any `press`.
pub fn start_pinch() {
  @gesture = :steer
  end_hold()
  for stretch in @held_back.take() else [] { viewpoint.move(stretch.motion) }
}

// A finger can't hover, so it asks about a tree by keeping still.
action hold(x: F64, y: F64) {
  restart if running

  await sleep(time_to_hold)
  at = Point.nearest_to(in_field(x, y))
  if tree_to_ask_about(at) is not none { @held_at = at }
}

fn end_hold() {
  hold.stop()
  @held_at = none
}

pub fn move(event: PointerEvent) {
  @cursor = vec2(F32(event.x), F32(event.y))
  @device = if event.touch { :finger } else { :mouse }
  motion = @pointers.move(event) else return
  end_hold()
  match @gesture {
    :sweep if edit @held_back is some(path) => path.push(Stretch(motion))
    :sweep => sweep(Stretch(motion))
    :point | :steer => viewpoint.move(motion)
    :stray => {}
  }
}

pub fn lift(event: PointerEvent) {
  was_asking = @held_at is not none
  end_hold()
  stop_waiting()
  if not @pointers.lift(event) or event.button != 0 or was_asking { return }
  if @gesture is :point | :sweep { click(in_field(event.x, event.y)) }
}

pub fn cancel(event: PointerEvent) {
  @pointers.cancel(event)
  end_hold()
  stop_waiting()
}

pub fn leave() { @cursor = none }

// If the pointer isn't over the picture, it starts from the middle.
pub fn move_by_key(way: Vec2) {
  window = viewpoint.camera.window
  @cursor = ((@cursor else (window / 2)) + way * pixels_per_key).max(Vec2.zero()).min(window)
  @device = :keys
}

// With no pointer in sight this only shows it, so that no tree is felled unseen.
pub fn click_by_key() {
  if @cursor is some(at) { click(viewpoint.camera.to_field(at)) } else { move_by_key(Vec2.zero()) }
}

// A click by key during a sweep is part of that stroke.
fn click(place: Vec2) {
  if not (@gesture is :sweep and is_pressing()) { session.begin_stroke() }
  if use_tool(@tool, place) is some(refusal) { toasts.show(refusal.reason) }
}

pub fn undo() {
  if not is_pressing() { session.undo() }
}

fn is_pressing() -> Bool { @pointers.count() > 0 }

fn in_field(x: F64, y: F64) -> Vec2 { viewpoint.camera.to_field(vec2(F32(x), F32(y))) }

fn Stretch.new(motion: Motion) -> Stretch {
  from = in_field(motion.x - motion.dx, motion.y - motion.dy)
  Stretch { motion, tool: @tool, from, to: in_field(motion.x, motion.y) }
}

// Most of a drag's attempts to plant are refused for want of room, which is what spaces the row.
fn sweep(stretch: Stretch) {
  Stretch { from, to, .. } = stretch
  strides = ((to - from).length() / stride).to_int_clamped(1, 1000)
  for k in 0..=strides {
    refusal = use_tool(stretch.tool, from.mix(to, F32(k) / F32(strides))) else continue
    if refusal.is_local or @has_run_out { continue }
    @has_run_out = true
    toasts.show(refusal.reason)
  }
}

fn use_tool(used: Tool, place: Vec2) -> Refusal? {
  at = Point.nearest_to(place)
  match used {
    :plant(variety) => return session.plant(variety, at)
    :hive => return set_down_hive(at)
    :clear => session.clear(at)
    :follow => following.start_near(place)
  }

  none
}

// A hive whose bees stay in would look broken, if nothing said why.
fn set_down_hive(at: Point) -> Refusal? {
  refusal = session.release_bees(at)
  if refusal is none and session.world.season() is not :spring {
    toasts.show("These bees will come out next spring.")
  }

  refusal
}

pub fn pointed_at() -> Point? { Point.nearest_to(viewpoint.camera.to_field(try @cursor)) }

// Where the keys have put the pointer, if they were the last to move it.
pub fn steered_to() -> Vec2? {
  if @device is :keys { viewpoint.camera.to_field(try @cursor) } else { none }
}

// The tree whose family should be shown.
pub fn asked_tree() -> TreeId? {
  tree_to_ask_about(try (if @device is :finger { @held_at } else { pointed_at() }))
}

fn tree_to_ask_about(at: Point) -> TreeId? {
  if @tool is not :follow or session.followed is not none { return none }
  session.world.tree_at(at)
}
