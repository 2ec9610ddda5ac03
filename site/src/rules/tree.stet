// An apple tree, seen from above. Its blossoms grow in clusters, on short shoots called spurs.
import json { Json }
import math { tau }
import shading { Vec2, direction, random, sin, sqrt }
import ./field { Point, Tick }
import ./seasons { Season }

pub const spurs_per_tree = 44
pub const blossoms_per_spur = 5
pub const blossoms_per_tree = spurs_per_tree * blossoms_per_spur
pub const crown_radius = 200

// Turning by this much each time spreads things evenly around a point.
pub const golden_angle: F32 = 2.39996

// Blossoms try to keep this far apart, so that no apple hides another.
const blossom_spacing = 12
const farthest_lean = 24

// The ways that a crowded blossom can lean, which spiral out from not at all.
const leans =
  List.filled_by(144, k => direction(F32(k) * golden_angle) * (sqrt(F32(k) / 144) * farthest_lean))

pub table Variety | title: Str {
  winesap         | "Winesap"
  golden_noble    | "Golden Noble"
  blue_pearmain   | "Blue Pearmain"
  black_oxford    | "Black Oxford"
}

// Trees are numbered in the order they were planted, and blossoms are numbered tree by tree.
pub type TreeId = Size
pub type BlossomId = Size

pub fn tree_of(blossom: BlossomId) -> TreeId {
  claim result * blossoms_per_tree <= blossom < (result + 1) * blossoms_per_tree

  blossom / blossoms_per_tree
}

pub fn first_blossom(tree: TreeId) -> Int {
  require tree <= Size.largest() / blossoms_per_tree

  tree * blossoms_per_tree
}

// `seed` gives the tree its own shape and tint. `planted` is none for a tree from an earlier year.
// One `is_back_too_late` if Undo has put it back after the bloom or the harvest went on without it.
pub data Tree {
  variety: Variety,
  at: Point,
  seed: u16 = 0,
  planted: Tick? = none,
  felled: Tick? = none,
  is_back_too_late: Bool = false,
} where field.has(at, 0)

pub Tree is Json { skip is_back_too_late }

// Each variety has this many shades to tint its trees with.
pub const shades = 500

// Steps of the golden ratio keep neighbors in a ready-made row from looking alike.
pub fn shade_of(seed: u16) -> Int { Int(seed) * 309 % shades }

pub fn Tree.is_felled(self) -> Bool { @felled is not none }

// The same tree, with nothing of this year on its record.
pub fn Tree.afresh(self) -> Tree { Tree { variety: @variety, at: @at, seed: @seed } }

// A tree that's planted after spring, or put back too late, has to wait for the next one.
pub fn Tree.blooms(self) -> Bool {
  Season.at(@planted else 0) is :spring and not @is_back_too_late
}

// Whether its blossoms and apples count toward this year's harvest. That's settled as autumn
// begins, so if it's felled after that, its apples count as picked.
pub fn Tree.is_in_harvest(self) -> Bool {
  claim result
    == ((@planted else 0) < Season.spring.end()
      and not @is_back_too_late
      and (@felled else Season.winter.end()) >= Season.summer.end())

  is_lost = @felled is some(time) and time < Season.autumn.start()
  @blooms() and not is_lost
}

// A number from 0.0 to 1.0, which is always the same for this tree and this `feature` of it.
pub fn Tree.chance(self, feature: Size) -> F32 { random(Int(@seed) * 8192 + feature) }

// Where a spur is, measured from the trunk. The spurs spiral outward, and fill a lobed crown.
pub fn Tree.spur_offset(self, spur: Int) -> Vec2 {
  require 0 <= spur < spurs_per_tree

  angle = F32(spur) * golden_angle + @chance(0) * tau
  lobes = 1 + sin(angle * 3 + @chance(1) * tau) * 0.06 + sin(angle * 5 + @chance(2) * tau) * 0.07
  distance = sqrt((F32(spur) + 1) / spurs_per_tree) * (146 + @chance(3) * 12) * lobes
  direction(angle) * distance + direction(@chance(100 + spur) * tau) * 4
}

// Where a blossom is, if it leans this far from its place in the cluster.
pub fn Tree.blossom_at(self, index: Int, lean: Vec2 = Vec2.zero()) -> Point {
  require 0 <= index < blossoms_per_tree
  claim result.is_in_square(crown_radius, @at)

  spur = index / blossoms_per_spur
  turn = F32(index) / blossoms_per_spur + @chance(200 + spur) + @chance(300 + index) * 0.06
  offset = @spur_offset(spur) + direction(turn * tau) * (12 + @chance(600 + index) * 4) + lean
  Point {
    x: @at.x + offset.x.to_int_clamped(-crown_radius, crown_radius),
    y: @at.y + offset.y.to_int_clamped(-crown_radius, crown_radius),
  }
}

// Where all of its blossoms are. Each leans clear of the earlier ones, and of the places `taken` by
// other trees'.
pub fn Tree.blossoms_among(self, take taken: List<Point>) -> List<Point> {
  claim result.size == blossoms_per_tree
  claim every place in result { place.is_in_square(crown_radius, @at) }

  var places = List<Point>()
  for index in 0..blossoms_per_tree {
    place = @roomiest_place(index, taken)
    taken.push(place)
    places.push(place)
  }

  places
}

fn Tree.roomiest_place(self, index: Int, taken: [Point]) -> Point {
  require 0 <= index < blossoms_per_tree
  claim result.is_in_square(crown_radius, @at)

  enough = blossom_spacing * blossom_spacing
  var best = @blossom_at(index), most = 0
  near = taken.filter(other => other.is_in_square(farthest_lean + blossom_spacing, best))
  for lean in leans {
    place = @blossom_at(index, lean: lean)
    var room = enough
    for other in near { room = min(room, other.squared_distance(place)) }
    if room == enough { return place }
    if room > most { (best, most) = (place, room) }
  }

  best
}
