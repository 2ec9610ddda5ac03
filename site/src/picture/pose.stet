// Where a bee is drawn. The rules only say where each flight begins and ends, and this fills in a
// curve between the two.
import math { pi, tau }
import shading { Vec2, direction, modulo, saturate, smoothstep }
import ../rules/bee { Bee }

// `lift` is 0.0 for a bee that has landed, and 1.0 in the middle of a flight.
pub data Pose { at: Vec2, forward: Vec2, lift: F32 }

pub fn Pose.new(bee: Bee, now: F32) -> Pose {
  done = progress(bee, now)
  turn = modulo(bee.heading - bee.last_heading + pi, tau) - pi
  still_to_turn = turn * smoothstep(9, 0, now - F32(bee.flight.start))
  is_sitting = bee.errand is :feeding | :resting

  // A bee that's feeding shuffles one way and then the other.
  shuffle: F32 = if is_sitting { done * (1 - done) * (1 - 2 * done) * 7 } else { 0 }
  Pose {
    at: place(bee, now),
    forward: direction(bee.heading - still_to_turn + shuffle),
    lift: if is_sitting { 0 } else { saturate(done * (1 - done) * 8) },
  }
}

// A flying bee is nearer to the viewer, and so looks larger.
pub fn Pose.size(self) -> F32 { 1 + @lift * 0.25 }

// Where a point of the bee's body is, given in centimeters with x toward its head.
pub fn Pose.carry(self, point: Vec2) -> Vec2 { @at + point.rotate(@forward) * @size() }

pub fn place(bee: Bee, now: F32) -> Vec2 {
  (from, to) = (bee.flight.from.vector(), bee.flight.to.vector())
  along = smoothstep(0, 1, progress(bee, now))
  bend = F32((bee.id * 7 + bee.flight.start) % 23 - 11) / 14
  from.mix(to, along) + (to - from).perpendicular() * (along * (1 - along) * bend)
}

fn progress(bee: Bee, now: F32) -> F32 {
  saturate((now - F32(bee.flight.start)) / F32(max(bee.flight.end - bee.flight.start, 1)))
}
