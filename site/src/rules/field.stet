// The field that the orchard stands in. The rules measure it in whole centimeters from its top left
// corner, and count time in whole ticks, so that they can be proved.
import json { Json }
import shading { Vec2, direction, vec2 }

pub const width = 3700
pub const height = 1900
pub const ticks_per_second = 60

// How long it has been since the year began.
pub type Tick = Size

// This is far more than the field needs, so that bees and the pointer can stray beyond its edges.
const farthest = 100_000
pub type Coordinate = Int where -farthest <= it <= farthest

pub data Point { x: Coordinate, y: Coordinate }
pub Point is Json

pub fn Point.new(x: Coordinate, y: Coordinate) -> Point { Point { x, y } }

pub fn Point.nearest_to(at: Vec2) -> Point {
  Point {
    x: at.x.round().to_int_clamped(-farthest, farthest),
    y: at.y.round().to_int_clamped(-farthest, farthest),
  }
}

pub fn Point.vector(self) -> Vec2 { vec2(F32(@x), F32(@y)) }

pub fn Point.moved(self, angle: F32, distance: F32) -> Point {
  Point.nearest_to(@vector() + direction(angle) * distance)
}

pub fn Point.squared_distance(self, other: Point) -> Int {
  claim result == (@x - other.x).power(2) + (@y - other.y).power(2)

  (@x - other.x) * (@x - other.x) + (@y - other.y) * (@y - other.y)
}

pub fn Point.is_within(self, distance: u16, other: Point) -> Bool {
  claim result == (@squared_distance(other) <= distance * distance)
  claim if result { @is_in_square(distance, other) }

  @squared_distance(other) <= Int(distance) * distance
}

pub fn Point.is_in_square(self, half_side: Int, center: Point) -> Bool {
  (@x - center.x).abs() <= half_side and (@y - center.y).abs() <= half_side
}

// Whether a point is in the field, and at least `margin` from its edges.
pub fn has(point: Point, margin: u16) -> Bool {
  margin <= point.x <= width - Int(margin) and margin <= point.y <= height - Int(margin)
}

expect Point(10, 20).is_within(50, Point(40, 60))
expect not Point(10, 20).is_within(49, Point(40, 60))
expect has(Point(100, 1800), 100) and not has(Point(100, 1801), 100)
