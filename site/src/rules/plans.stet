// Ready-made orchards to start from. They have the same trunks and hives, so that their harvests
// can be compared.
must not panic

import ./field { Point }
import ./planting { Planting }
import ./tree { Tree, Variety }

pub const rows = 4
pub const columns = 10

pub table Plan   | title: Str {
  old_orchard    | "The old orchard"
  one_variety    | "One variety"
  row_ends       | "Strangers at the row ends"
  alternate_rows | "A variety to each row"
  patchwork      | "Patchwork"
  bare_field     | "A bare field"
}

// A letter for each tree, row by row.
table layout(plan: Plan) -> Str {
  :old_orchard    => "GWWWWWWWBW BBBBBWBBBB GGOGGGGGGW OOOOOOGOOO"
  :one_variety    => "WWWWWWWWWW WWWWWWWWWW WWWWWWWWWW WWWWWWWWWW"
  :row_ends       => "GWWWWWWWWW BWWWWWWWWW OWWWWWWWWW GWWWWWWWWW"
  :alternate_rows => "WWWWWWWWWW GGGGGGGGGG BBBBBBBBBB OOOOOOOOOO"
  :patchwork      => "WGBOWGBOWG BOWGBOWGBO WGBOWGBOWG BOWGBOWGBO"
  :bare_field     => ""
}

table variety_for(letter: u8) -> Variety {
  'G'  => :golden_noble
  'B'  => :blue_pearmain
  'O'  => :black_oxford
  else => :winesap
}

// Crowns touch along a row, but there's an alley between one row and the next.
pub fn trunk_at(row: Int, column: Int) -> Point {
  require 0 <= row < rows and 0 <= column < columns

  Point(365 + column * 330, 230 + row * 480)
}

pub fn Plan.trees(self) -> List<Tree> {
  var trees = List<Tree>()
  for row in 0..rows {
    for column in 0..columns {
      letter = layout(self).bytes.get(row * (columns + 1) + column) else break
      trees.push(Tree {
        variety: variety_for(letter),
        at: trunk_at(row, column),
        seed: u16(trees.size),
      })
    }
  }

  trees
}

pub fn Plan.hives(self) -> List<Point> {
  if self is :bare_field { return [] }
  [Point(760, 470), Point(2640, 470), Point(1060, 1430), Point(2940, 1430)]
}

pub fn Plan.planting(self) -> Planting { Planting(@trees(), @hives()) }

// The plan that has this planting, if it's ready-made.
pub fn Plan.of(planting: Planting) -> Plan? {
  Plan.all.first_where(plan => plan.planting().is_same_as(planting))
}

expect Plan.all.all(plan => Plan.of(plan.planting()) == plan)
expect Plan.all.all(plan => plan is :bare_field or plan.trees().size == rows * columns)

expect Plan.all.all(
  plan => plan is :bare_field
    or layout(plan).words().list().map(row => row.size) == List.filled(rows, columns)
)
