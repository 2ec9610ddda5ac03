// Working the page by keyboard.
import test_tabs { BrowserTab }
import ../rules/field { Point }
import ../rules/plans { trunk_at }

// A key moves the pointer 16 pixels, which is this far until a GPU has drawn a frame.
const centimeters_per_key = 50.7

// The pointer first comes into sight here, in the middle of the field.
const starting_point = Point(1850, 950)

// This is open ground, one key away from there.
pub const nearby_grass = Point(1900, 950)

// The keys that take the pointer as near as it can get to a place in the field.
pub fn keys_to(at: Point, from: Point = starting_point) -> Text {
  across = keys_from_start(at.x - starting_point.x) - keys_from_start(from.x - starting_point.x)
  down = keys_from_start(at.y - starting_point.y) - keys_from_start(from.y - starting_point.y)
  (if across > 0 { "d" } else { "a" }).repeat(across.abs())
    + (if down > 0 { "s" } else { "w" }).repeat(down.abs())
}

fn keys_from_start(centimeters: Int) -> Int {
  (F64(centimeters) / centimeters_per_key).round().to_int() else panic("it's in the field")
}

expect keys_to(nearby_grass) == "d" and keys_to(trunk_at(1, 5)) == "dddwwwww"
expect keys_to(trunk_at(1, 4), from: trunk_at(1, 5)) == "aaaaaa"

pub fn press_each(tab: BrowserTab, letters: Str) {
  for letter in letters.chars { tab.press("{letter}") }
}
