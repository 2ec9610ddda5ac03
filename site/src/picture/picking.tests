import ../rules/field { Tick }

fn old_orchard_at(moment: Tick) -> World {
  var world = World(:old_orchard, 1)
  while world.now < moment { world.step() }
  world
}

test "a click on a bee that's flying home in summer follows its grain" {
  world = old_orchard_at(3060)
  pollen = world.orchard.pollen
  hair = pollen.hairs.find_where(held => held is not none) else panic("every bee is clean")
  picked = grain_near(world, pose.place(world.apiary.bees[hair / 10], 3060), 9)
  expect picked is some(grain) and pollen.grains[grain].place is :coat(_)
}
