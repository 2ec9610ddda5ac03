// Whether a tree's fruit is still there. All that draws, rings or traces an apple asks here.
import ./orchard { Orchard }
import ./seasons { Season }
import ./tree { BlossomId, Tree, tree_of }

// Fruit is `lost` to the harvest if its tree missed the bloom or was gone as autumn began. If the
// tree is felled after that, it's `picked`: it still counts, but it has left the picture.
pub type Fruit = hanging | picked | lost

pub fn Fruit.on(tree: Tree) -> Fruit {
  if not tree.is_in_harvest() { return :lost }
  if tree.is_felled() { :picked } else { :hanging }
}

pub fn Fruit.at(orchard: Orchard, blossom: BlossomId) -> Fruit {
  Fruit.on(orchard.canopy.trees[tree_of(blossom)])
}

// Hanging fruit can be ringed and traced until winter. It's drawn for a little longer, as it drops.
pub fn is_in_season(season: Season) -> Bool { season is not :winter }

expect Season.all.filter(is_in_season) == [Season.spring, :summer, :autumn]
