// Counts the year's pollen by where it is.
must not panic

import ./orchard { Orchard }
import ./pollen { Grain }
import ./tree { Tree, tree_of }

// A grain is `lost` with a felled tree, and `in_bud` on one that came too late to bloom.
pub data Census {
  on_anthers: Int = 0,
  on_bees: Int = 0,
  on_stigmas: Int = 0,
  in_hives: Int = 0,
  lost: Int = 0,
  in_bud: Int = 0,
}

spec fn is_lost(grain: Grain, trees: [Tree]) -> Bool {
  (grain.place is :anther and trees[grain.parent].is_felled())
    or (grain.place is :stigma(blossom) and trees[tree_of(blossom)].is_felled())
}

pub fn Census.of(orchard: Orchard) -> Census {
  spec grains = orchard.pollen.grains
  spec hosts = orchard.canopy.trees
  claim result.on_anthers == grains.count(
    grain => grain.place is :anther and not is_lost(grain, hosts) and hosts[grain.parent].blooms()
  )
  claim result.on_bees == grains.count(grain => grain.place is :coat(_))
  claim result.on_stigmas
    == grains.count(grain => grain.place is :stigma(_) and not is_lost(grain, hosts))
  claim result.in_hives == grains.count(grain => grain.place is :hive)
  claim result.lost == grains.count(grain => is_lost(grain, hosts))

  // Every grain is counted once.
  claim grains.size
    == result.on_anthers
      + result.on_bees
      + result.on_stigmas
      + result.in_hives
      + result.lost
      + result.in_bud

  trees = orchard.canopy.trees
  var census = Census {}
  for grain in orchard.pollen.grains {
    match grain.place {
      :anther if trees[grain.parent].is_felled() => census.lost += 1
      :anther if not trees[grain.parent].blooms() => census.in_bud += 1
      :anther => census.on_anthers += 1
      :coat(_) => census.on_bees += 1
      :stigma(blossom) if trees[tree_of(blossom)].is_felled() => census.lost += 1
      :stigma(_) => census.on_stigmas += 1
      :hive => census.in_hives += 1
    }
  }

  census
}
