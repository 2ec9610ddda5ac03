import ./world { World }
import ./worlds { Job, far_grass, run_to, small_orchard, work }

fn one_tree_and_hive_at(now: Tick) -> World {
  var world = small_orchard(trees: 1)
  run_to(edit world, now)
  world
}

test "until the bees wake, gardening only changes which planting is tried" {
  var world = one_tree_and_hive_at(each(0, 89))
  work(edit world, each(Job.all))
  expect world.trial is :awaited
  planting = world.planting()
  run_to(edit world, 3540)
  expect world.trial == :of(planting)
}

test "a year is spoiled by any change in spring, and by the loss of a tree in summer" {
  set_time_limit(120s)
  (now, job) = (each(90, 2999, 3000, 3539, 3540, 5639), each(Job.all))
  var world = one_tree_and_hive_at(now)
  planting = world.planting()
  work(edit world, job)
  spoils = if now < 3000 {
    job is not :come_to_nothing
  } else {
    now < 3540 and job is :replace | :fell
  }

  run_to(edit world, 5639)
  expect world.trial == if spoils { :spoiled } else { :of(planting) }

  // The next year starts afresh.
  run_to(edit world, 90)
  expect world.trial == :of(world.planting())
}

test "a sapling that missed the bloom can be felled or replaced in summer" {
  var world = one_tree_and_hive_at(3000)
  planting = world.planting()
  expect world.plant(:winesap, far_grass) is none and world.plant(:black_oxford, far_grass) is none
  world.clear(far_grass)
  expect world.trial == :of(planting)
}
