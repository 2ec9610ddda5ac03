import ./field { Point }
import ./world { World }

const trunk = Point(500, 500)
const hive = Point(900, 500)
const grass = Point(1500, 500)

fn run_to(edit world: World, now: Tick) {
  while world.now != now { world.step() }
}

fn one_tree_and_hive_at(now: Tick) -> World {
  var world = World(:bare_field, 1)
  _ = world.plant(:winesap, trunk)
  _ = world.release_bees(hive)
  run_to(edit world, now)
  world
}

type Job = plant | replace | fell | add_hive | remove_hive | add_and_remove_hive | come_to_nothing

fn work(edit world: World, job: Job) {
  match job {
    :plant => expect world.plant(:winesap, grass) is none
    :replace => expect world.plant(:black_oxford, trunk) is none
    :fell => world.clear(trunk)
    :add_hive => expect world.release_bees(grass) is none
    :remove_hive => world.clear(hive)
    :add_and_remove_hive => {
      expect world.release_bees(grass) is none
      world.clear(grass)
    }
    :come_to_nothing => {
      expect world.plant(:winesap, trunk) == :crowded and world.release_bees(hive) == :crowded
      world.clear(grass)
    }
  }
}

test "until the bees wake, gardening only changes which planting is tried" {
  var world = one_tree_and_hive_at(each(0, 89))
  work(edit world, each(Job.all))
  expect world.trial is :awaited
  planting = world.planting()
  run_to(edit world, 3540)
  expect world.trial == :of(planting)
}

test "a year is spoiled by any change in spring, and by the loss of a tree in summer" {
  set_time_limit(120s)
  (now, job) = (each(90, 2999, 3000, 3539, 3540, 5639), each(Job.all))
  var world = one_tree_and_hive_at(now)
  planting = world.planting()
  work(edit world, job)
  spoils = if now < 3000 {
    job is not :come_to_nothing
  } else {
    now < 3540 and job is :replace | :fell
  }

  run_to(edit world, 5639)
  expect world.trial == if spoils { :spoiled } else { :of(planting) }

  // The next year starts afresh.
  run_to(edit world, 90)
  expect world.trial == :of(world.planting())
}

test "a sapling that missed the bloom can be felled or replaced in summer" {
  var world = one_tree_and_hive_at(3000)
  planting = world.planting()
  expect world.plant(:winesap, grass) is none and world.plant(:black_oxford, grass) is none
  world.clear(grass)
  expect world.trial == :of(planting)
}
