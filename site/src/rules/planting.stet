// What a gardener has put in the field, apart from any one year of it.
must not panic

import json { Json }
import ./field { Point }
import ./garden
import ./tree { Tree, Variety }

// The trees keep their order and their seeds, so that they can be planted again just as they were.
pub type Planting { pub readonly trees: List<Tree>, pub readonly hives: List<Point> }
  // allow(slow-guard): the sizes are tested first.
  claim could_be_made(@trees, @hives)

// That claim is tested as a planting is read, so one that no gardener could make is unreadable.
pub Planting is Json

// Whether a gardener could have these trees and hives standing as a year begins.
pub spec fn could_be_made(trees: [Tree], hives: [Point]) -> Bool {
  trees.size <= 200
    and hives.size <= 10
    and garden.is_roomy(trees)
    and (every tree in trees {
      tree.planted is none
        and not tree.is_back_too_late
        and not tree.is_felled()
        and field.has(tree.at, 100)
    })
    and (every hive in hives {
      field.has(hive, 100) and every tree in trees { not tree.at.is_within(110, hive) }
    })
    and every later in 0..hives.size {
      every earlier in 0..later { not hives[earlier].is_within(110, hives[later]) }
    }
}

pub fn Planting.new(take trees: List<Tree>, take hives: List<Point>) -> Planting {
  proved require could_be_made(trees, hives)

  Planting { trees, hives }
}

// Tints, shapes and the order of planting don't matter.
pub fn Planting.is_same_as(self, other: Planting) -> Bool {
  claim result == (every variety: Variety {
    every at: Point {
      @has_tree(variety, at) == other.has_tree(variety, at)
        and @hives.has(at) == other.hives.has(at)
    }
  })

  @is_part_of(other) and other.is_part_of(self)
}

fn Planting.is_part_of(self, whole: Planting) -> Bool {
  @hives.all(hive => whole.hives.has(hive))
    and @trees.all(
      tree => whole.trees.any(twin => twin.at == tree.at and twin.variety == tree.variety)
    )
}

spec fn Planting.has_tree(self, variety: Variety, at: Point) -> Bool {
  any tree in @trees { (tree.variety, tree.at) == (variety, at) }
}
