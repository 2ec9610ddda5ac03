// Worlds for tests to start from, and ways to move them on.
import ./field { Point, Tick }
import ./plans { Plan }
import ./seasons { Season }
import ./tree { Variety }
import ./world { World }

pub const old_orchard = Plan.old_orchard.planting()

// If this tick has already passed, it goes round the year.
pub fn run_to(edit world: World, now: Tick) {
  while world.now != now { world.step() }
}

pub fn run_until(edit world: World, season: Season) {
  while world.season() != season { world.step() }
}

// This has a first visit's luck, so it's a twin of the page's world if nobody has touched that. The
// page opens at tick 300.
pub fn old_orchard_at(now: Tick) -> World {
  var world = World(:old_orchard, 1)
  run_to(edit world, now)
  world
}

// A small orchard has room for three trees round a hive, and for anything on the `far_grass`.
pub const three_plots = [Point(500, 500), Point(800, 500), Point(650, 760)]
pub const hive_plot = Point(650, 590)
pub const far_grass = Point(1500, 500)

// The first plots have just been planted, each with another variety.
pub fn saplings(count: Int) -> World {
  var world = World(:bare_field, 1)
  for k in 0..count { expect world.plant(Variety.all[k], three_plots[k]) is none }
  world
}

// The trees and the hive stand there as the year begins.
pub fn small_orchard(trees: Int = 3) -> World {
  var world = saplings(trees)
  expect world.release_bees(hive_plot) is none
  World.of(world.planting(), 1)
}

// Each kind of gardening, as it's done in a small orchard.
pub table Job         | changes_planting: Bool {
  plant               | true
  replace             | true
  fell                | true
  add_hive            | true
  remove_hive         | true
  add_and_remove_hive | false
  come_to_nothing     | false
}

pub fn work(edit world: World, job: Job) {
  trunk = three_plots[0]
  match job {
    :plant => expect world.plant(:winesap, far_grass) is none
    :replace => expect world.plant(:black_oxford, trunk) is none
    :fell => world.clear(trunk)
    :add_hive => expect world.release_bees(far_grass) is none
    :remove_hive => world.clear(hive_plot)
    :add_and_remove_hive => {
      expect world.release_bees(far_grass) is none
      world.clear(far_grass)
    }
    :come_to_nothing => {
      expect world.plant(:winesap, trunk) == :crowded and world.release_bees(hive_plot) == :crowded
      world.clear(far_grass)
    }
  }
}
