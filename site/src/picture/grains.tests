import shading { Camera2d }

test "every grain outside the hives is drawn once, beside the blossom or the bee that has it" {
  var world = World(:old_orchard, 1)
  for _ in 0..1800 { world.step() }
  everywhere = Camera2d { top_left: vec2(-1000, -1000), size: vec2(6000, 4000) }
  setting = Setting { shown: everywhere, pixel: 1, page_pixel: 1, season: 0.6, now: 1800, clock: 0 }
  census = world.orchard.pollen.census()
  expect on_blossoms(world, setting).size == census.on_anthers + census.on_stigmas
  expect on_bees(world, setting).size == census.on_bees

  blossoms = world.orchard.canopy.blossoms
  for id, grain in world.orchard.pollen.grains {
    holder = match grain.place {
      :anther => blossoms[id / 16].at.vector()
      :coat(hair) => pose.place(world.apiary.bees[hair / 10], 1800)
      :stigma(blossom) => blossoms[blossom].at.vector()
      :hive => continue
    }

    expect (place(world, id, 1800) - holder).length() < 7.5
  }
}

test "each grain is drawn in the tint of the very tree that made it" {
  var world = World(:old_orchard, 1)
  for _ in 0..1800 { world.step() }
  everywhere = Camera2d { top_left: vec2(-1000, -1000), size: vec2(6000, 4000) }
  setting = Setting { shown: everywhere, pixel: 1, page_pixel: 1, season: 0.6, now: 1800, clock: 0 }
  pollen = world.orchard.pollen
  settled = List
    .filled_by(pollen.grains.size, id => GrainId(id))
    .filter(id => pollen.grains[id].place is :anther | :stigma(_))
  expect on_blossoms(world, setting) == settled.map(id => speck_for(world, id))
  expect on_bees(world, setting) == pollen.hairs.filter_map(held => speck_for(world, try held))
}

fn speck_for(world: World, id: GrainId) -> Speck {
  Speck { at: place(world, id, 1800), tint: tints.of_tree(world.orchard.canopy.trees[id / 3520]) }
}
