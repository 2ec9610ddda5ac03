import shading { Camera2d }
import ../rules/census { Census }
import ../rules/field { Tick }
import ../rules/tree { Variety }
import ../rules/worlds { hive_plot, old_orchard_at, run_to, saplings, three_plots }

const everywhere = Camera2d { top_left: vec2(-1000, -1000), size: vec2(6000, 4000) }

test "every grain outside the hives is drawn once, beside the blossom or the bee that has it" {
  world = old_orchard_at(1800)
  setting = Setting { shown: everywhere, pixel: 1, page_pixel: 1, season: 0.6, now: 1800, clock: 0 }
  census = Census.of(world.orchard)
  expect on_blossoms(world, setting).size == census.on_anthers + census.on_stigmas
  expect on_bees(world, setting).size == census.on_bees

  blossoms = world.orchard.canopy.blossoms
  for id, grain in world.orchard.pollen.grains {
    holder = match grain.place {
      :anther => blossoms[id / 16].at.vector()
      :coat(hair) => pose.place(world.apiary.bees[hair / 10], 1800)
      :stigma(blossom) => blossoms[blossom].at.vector()
      :hive => continue
    }

    expect (place(world, id, 1800) - holder).length() < 7.5
  }
}

test "each grain is drawn in the tint of the very tree that made it" {
  world = old_orchard_at(1800)
  setting = Setting { shown: everywhere, pixel: 1, page_pixel: 1, season: 0.6, now: 1800, clock: 0 }
  pollen = world.orchard.pollen
  settled = List
    .filled_by(pollen.grains.size, id => GrainId(id))
    .filter(id => pollen.grains[id].place is :anther | :stigma(_))
  expect on_blossoms(world, setting) == settled.map(id => speck_for(world, id))
  expect on_bees(world, setting) == pollen.hairs.filter_map(held => speck_for(world, try held))
}

fn speck_for(world: World, id: GrainId) -> Speck {
  Speck { at: place(world, id, 1800), tint: tints.of_tree(world.orchard.canopy.trees[id / 3520]) }
}

const moments: [Tick; 4] = [2600, 2800, 2999, 3000]

type Plot = Int where 0 <= it < three_plots.size

fn is_in_flower(world: World, blossom: Int) -> Bool {
  host = world.orchard.canopy.trees[blossom / 220]
  host.felled is none and (host.planted else 0) < 3000
}

// A job plants its variety, or clears the plot if it has none.
test "the grains that are drawn and counted on blossoms are those on blossoms that are there" (
  jobs: [(Variety?, Plot); 4],
) {
  set_time_limit(120s)
  var world = saplings(2)
  run_to(edit world, 2400)
  _ = world.release_bees(hive_plot)

  setting = Setting { shown: everywhere, pixel: 1, page_pixel: 1, season: 1, now: 3000, clock: 0 }
  for k, (variety, plot) in jobs {
    run_to(edit world, moments[k])
    if variety is some(kind) {
      _ = world.plant(kind, three_plots[plot])
    } else {
      world.clear(three_plots[plot])
    }

    var on_anthers = 0, on_stigmas = 0
    for id, grain in world.orchard.pollen.grains {
      if grain.place is :anther and is_in_flower(world, id / 16) { on_anthers += 1 }
      if grain.place is :stigma(blossom) and is_in_flower(world, blossom) { on_stigmas += 1 }
    }

    expect on_blossoms(world, setting).size == on_anthers + on_stigmas
    census = Census.of(world.orchard)
    expect (census.on_anthers, census.on_stigmas) == (on_anthers, on_stigmas)
  }
}
