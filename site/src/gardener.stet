// The tool in the gardener's hand, and what the pointer does with it.
import shading { Vec2, gray, vec2, white }
import extra/gestures { Motion, Pointers }
import widgets/toasts
import ./following
import ./picture/overlay { Stroke, ring }
import ./picture/tints
import ./rules/field { Point }
import ./rules/garden { Refusal }
import ./rules/tree { Tree, TreeId, Variety }
import ./session
import ./strays
import ./viewpoint

pub type Tool = follow | plant(Variety) | hive | clear
type Device = mouse | keys | finger

// A drag uses its tool this many centimeters apart.
const stride: F32 = 20

const pixels_per_key: F32 = 16
const time_to_hold = 500ms

pub var tool = Tool.follow
var pointers = Pointers.new()
var is_sweeping = false
var is_stray = false
var has_run_out = false

// Where the pointer is in the window, while it's over the picture. The keys can move it too.
var cursor: Vec2? = none
var device = Device.mouse

// The place on a tree that a finger is asking about, once it has been held there for long enough.
var held_at: Point? = none

pub fn pick(chosen: Tool) { @tool = chosen }

// A second finger or another button always moves the camera, whatever the tool.
pub fn press(event: PointerEvent) {
  @pointers.press(event)
  is_gardening = event.button == 0 and @pointers.count() == 1
  @is_stray = is_gardening and strays.is_repeat(event)
  @is_sweeping = is_gardening and not @is_stray and @tool is :plant(_) | :clear
  if @is_sweeping { session.begin_stroke() }
  @has_run_out = false
  end_hold()
  if not event.touch { return }
  @device = :finger
  if @pointers.count() == 1 and not @is_stray { hold(event.x, event.y) }
}

// A finger can't hover, so it asks about a tree by keeping still.
action hold(x: F64, y: F64) {
  restart if running

  await sleep(time_to_hold)
  at = Point.nearest_to(in_field(x, y))
  if tree_to_ask_about(at) is not none { @held_at = at }
}

fn end_hold() {
  hold.stop()
  @held_at = none
}

pub fn move(event: PointerEvent) {
  @cursor = vec2(F32(event.x), F32(event.y))
  @device = if event.touch { :finger } else { :mouse }
  motion = @pointers.move(event) else return
  end_hold()
  if @is_stray { return }
  if @is_sweeping { sweep(motion) } else { viewpoint.move(motion) }
}

pub fn lift(event: PointerEvent) {
  was_asking = @held_at is not none
  end_hold()
  if not @pointers.lift(event) or event.button != 0 or was_asking or @is_stray { return }
  click(in_field(event.x, event.y))
}

pub fn cancel(event: PointerEvent) {
  @pointers.cancel(event)
  end_hold()
}

pub fn leave() { @cursor = none }

// If the pointer isn't over the picture, it starts from the middle.
pub fn move_by_key(way: Vec2) {
  window = viewpoint.camera.window
  @cursor = ((@cursor else (window / 2)) + way * pixels_per_key).max(Vec2.zero()).min(window)
  @device = :keys
}

// With no pointer in sight this only shows it, so that no tree is felled unseen.
pub fn click_by_key() {
  if @cursor is some(at) { click(viewpoint.camera.to_field(at)) } else { move_by_key(Vec2.zero()) }
}

// A click by key during a sweep is part of that stroke.
fn click(place: Vec2) {
  if not (@is_sweeping and is_pressing()) { session.begin_stroke() }
  if use_tool(place) is some(refusal) { toasts.show(refusal.reason) }
}

pub fn undo() {
  if not is_pressing() { session.undo() }
}

fn is_pressing() -> Bool { @pointers.count() > 0 }

fn in_field(x: F64, y: F64) -> Vec2 { viewpoint.camera.to_field(vec2(F32(x), F32(y))) }

// Most of a drag's attempts to plant are refused for want of room, which is what spaces the row.
fn sweep(motion: Motion) {
  (from, to) = (in_field(motion.x - motion.dx, motion.y - motion.dy), in_field(motion.x, motion.y))
  strides = ((to - from).length() / stride).to_int_clamped(1, 1000)
  for k in 0..=strides {
    refusal = use_tool(from.mix(to, F32(k) / F32(strides))) else continue
    if refusal.is_local or @has_run_out { continue }
    @has_run_out = true
    toasts.show(refusal.reason)
  }
}

fn use_tool(place: Vec2) -> Refusal? {
  at = Point.nearest_to(place)
  match @tool {
    :plant(variety) => return session.plant(variety, at)
    :hive => return set_down_hive(at)
    :clear => session.clear(at)
    :follow => following.start_near(place)
  }

  none
}

// A hive whose bees stay in would look broken, if nothing said why.
fn set_down_hive(at: Point) -> Refusal? {
  refusal = session.release_bees(at)
  if refusal is none and session.world.season() is not :spring {
    toasts.show("These bees will come out next spring.")
  }

  refusal
}

fn pointed_at() -> Point? { Point.nearest_to(viewpoint.camera.to_field(try @cursor)) }

// The tree whose family should be shown.
pub fn asked_tree() -> TreeId? {
  tree_to_ask_about(try (if @device is :finger { @held_at } else { pointed_at() }))
}

fn tree_to_ask_about(at: Point) -> TreeId? {
  if @tool is not :follow or session.followed is not none { return none }
  session.world.tree_at(at)
}

// A gardener who's about to replant has to see what each tree is.
pub fn trees_to_badge() -> List<Tree> {
  if @tool is :plant(_) | :clear { session.world.orchard.canopy.trees } else { [] }
}

// The mouse's arrow stays behind when the keys move the pointer, so this stands in for it.
pub fn key_pointer() -> Stroke? {
  if @device is not :keys { return none }
  ring(viewpoint.camera.to_field(try @cursor), viewpoint.camera.page_pixel() * 6, white)
}

// A ring that shows what a click would do. It's gray where the click would be refused.
pub fn outline() -> Stroke? {
  at = try pointed_at()
  (trees, hives) = (session.world.orchard.canopy.trees, session.world.apiary.hives)
  trunk = garden.tree_at(trees, at).map(id => trees[id].at)
  match @tool {
    :follow => none
    :plant(variety) => {
      site = garden.site_for(trees, variety, at)
      is_refused = garden.refusal_of_tree(trees, hives, site) is not none
      ring(site.at.vector(), 165, if is_refused { gray(0.3) } else { tints.of_variety(variety) })
    }
    :hive => {
      is_refused = garden.refusal_of_hive(trees, hives, at) is not none
      ring(at.vector(), 50, if is_refused { gray(0.3) } else { white })
    }
    :clear if garden.hive_at(hives, at) is some(id) => ring(hives[id].at.vector(), 70, white)
    :clear => ring((try trunk).vector(), 165, white)
  }
}
