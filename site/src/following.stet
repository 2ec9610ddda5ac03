// Following one grain: choosing it, keeping the camera on it, and marking out its path.
import shading { Vec2, white }
import ./picture/camera { Focus }
import ./picture/grains
import ./picture/overlay { Line, ring }
import ./picture/picking
import ./picture/tints
import ./rules/fruit { Fruit }
import ./rules/journey { Journey }
import ./rules/pollen { GrainId }
import ./session
import ./viewpoint

// The camera shows this many centimeters around what it's following.
const elbow_room: F32 = 260

pub fn start_near(at: Vec2) {
  start(picking.grain_near(session.world, at, max(viewpoint.camera.page_pixel() * 24, 9)))
}

pub fn start_another() {
  if session.followed is some(last) { start(picking.grain_after(session.world, last)) }
}

fn start(grain: GrainId?) {
  if grain is none { return }
  session.follow(grain)
  viewpoint.take_over()
}

pub fn stop() {
  session.follow(none)
  viewpoint.take_over()
}

pub fn journey() -> Journey? { Journey.of(session.world, try session.followed) }

pub fn place() -> Vec2? {
  grains.place(session.world, try session.followed, session.exact_time())
}

// The camera rides along with the grain, and then draws back to show the whole of its path.
pub fn focus() -> Focus? {
  (so_far, at) = (try journey(), try place())
  var low = at, high = at
  if so_far.fate is not :waiting | :riding {
    for stop in so_far.path {
      (low, high) = (low.min(stop.vector()), high.max(stop.vector()))
    }
  }

  Focus { center: (low + high) / 2, size: (high - low) * 1.3 + elbow_room }
}

pub fn trail() -> List<Line> {
  (some(so_far), some(at)) = (journey(), place()) else return []
  color = tints.of_tree(so_far.parent).mix(white, 0.1)
  points = so_far.path.map(stop => stop.vector()) + [at]
  var lines: List<Line> = [ring(points[0], 12, color)]
  for k in 1..points.size {
    lines.push(Line { from: points[k - 1], to: points[k], color, weight: 3 })
    lines.push(ring(points[k - 1], 1.2, color))
  }

  if not is_in_picked_apple() { lines.push(ring(at, 13, white)) }
  lines.push(ring(at, 1.7, white))
  lines
}

fn is_in_picked_apple() -> Bool {
  grain = session.followed else return false
  orchard = session.world.orchard
  orchard.pollen.grains[grain].place is :stigma(blossom)
    and orchard.seeds[blossom] == grain
    and Fruit.at(orchard, blossom) is :picked
}
