import ../rules/plans
import ../rules/worlds { old_orchard_at, run_to }

test "a click on a bee that's flying home in summer follows its grain" {
  world = old_orchard_at(3060)
  pollen = world.orchard.pollen
  hair = pollen.hairs.find_where(held => held is not none) else panic("every bee is clean")
  picked = grain_near(world, pose.place(world.apiary.bees[hair / 10], 3060), 9)
  expect picked is some(grain) and pollen.grains[grain].place is :coat(_)
}

// Two bees may share a blossom, so these go by the place of the one that's picked.
fn expect_each_bee_is_picked(world: World) {
  (pollen, bees, now) = (world.orchard.pollen, world.apiary.bees, F32(world.now))
  for id in 0..bees.size by 7 {
    if pollen.hairs[id * 10..id * 10 + 10].all(held => held is none) { continue }
    at = pose.place(bees[id], now)
    expect grain_near(world, at, 9) is some(grain)
      and pollen.grains[grain].place is :coat(hair)
      and pose.place(bees[hair / 10], now) == at
  }
}

fn expect_each_blossom_is_picked(world: World) {
  (orchard, blossoms) = (world.orchard, world.orchard.canopy.blossoms)
  for id in 0..blossoms.size by 13 {
    picked = grain_near(world, blossoms[id].at.vector(), 0)
    if world.season() is :spring {
      expect picked is some(grain) and grain / 16 == id
    } else if orchard.seeds[id] is some(seed) {
      expect picked == seed
    }
  }
}

test "a click on a laden bee, a blossom or an apple follows a grain of that very one" {
  set_time_limit(120s)
  world = old_orchard_at(each(300, 1500, 2999, 3000, 3150, 3540))
  expect_each_bee_is_picked(world)
  expect_each_blossom_is_picked(world)
}

test "from any grain there's another to hop to, on a different bee while any are out" {
  set_time_limit(120s)
  world = old_orchard_at(each(300, 1500, 3060, 3540))
  pollen = world.orchard.pollen
  for last in 0..pollen.grains.size by 397 {
    next = grain_after(world, last) else panic("there was no other")
    if world.season() is :autumn {
      expect next != last and world.orchard.seeds.has(next)
    } else {
      expect pollen.grains[next].place is :coat(hair)
        and not (pollen.grains[last].place is :coat(held) and held / 10 == hair / 10)
    }
  }
}

test "a tree that's put back has a grain to trace only if it has its apples" {
  set_time_limit(120s)
  (felled, trunk) = (each(3539, 3540), plans.trunk_at(1, 5))
  var world = old_orchard_at(felled)
  world.begin_stroke()
  world.clear(trunk)
  run_to(edit world, 3540)
  world.undo()
  expect (grain_near(world, trunk.vector(), 9) is not none) == (felled == 3540)
}
