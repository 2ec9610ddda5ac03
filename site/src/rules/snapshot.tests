import ./harvest { Harvest }
import ./journey { Journey }
import ./planting { Planting }
import ./plans { trunk_at }
import ./tree { Variety }
import ./world { World }
import ./worlds {
  Job, far_grass, hive_plot, old_orchard, old_orchard_at, run_to, small_orchard, three_plots, work,
}

fn make_stroke(edit world: World, job: Job) {
  world.begin_stroke()
  work(edit world, job)
}

// Each side of the bees' waking, of spring's end and of autumn's start, and the year's last tick.
const moments: [Tick; 7] = [89, 90, 2999, 3000, 3539, 3540, 5639]

// The README's rule, for a stroke that's `made` at one moment and `undone` at another.
fn is_spoiled(job: Job, made: Tick, undone: Tick) -> Bool {
  if 90 <= made < 3000 or 90 <= undone < 3000 { return true }
  if 3000 <= made < 3540 { return job is :replace | :fell }
  made < 90 and 3000 <= undone < 3540 and job is :plant | :replace
}

test "Undo restores the planting at any time, and leaves a settled harvest and a fair trial alone" {
  set_time_limit(8m)
  (job, made) = (each(Job.all.filter(one => one.changes_planting)), each(moments))
  var world = small_orchard()
  before = world.planting()
  run_to(edit world, made)
  make_stroke(edit world, job)
  tried = if made < 90 { world.planting() } else { before }
  for undone in moments.filter(moment => moment >= made) {
    run_to(edit world, undone)
    var after = copy world
    after.undo()
    expect after.planting() == before and after.now == undone and not after.can_undo()
    if undone >= 3540 {
      expect Harvest.of(after.orchard) == Harvest.of(world.orchard)
    }

    run_to(edit after, 5639)
    borne_by = if undone < 90 { before } else { tried }
    if is_spoiled(job, made, undone) {
      expect after.trial is :spoiled
    } else {
      expect after.trial == :of(borne_by)
      expect Harvest.of(after.orchard).blossoms == borne_by.trees.size * 220
    }

    after.step()
    expect after.planting() == before
  }
}

test "a tree that's felled in summer gets its apples back until autumn begins" {
  set_time_limit(4m)
  (undone, apples) = each((3539, 2800), (3540, 2619))
  var world = old_orchard_at(3000)
  world.begin_stroke()
  world.clear(trunk_at(1, 5))
  run_to(edit world, undone)
  world.undo()
  run_to(edit world, 0)
  expect world.last_harvest == apples and world.planting() == old_orchard
}

test "a tree that comes back after the harvest is settled has set nothing, but is still a father" {
  set_time_limit(4m)
  var world = old_orchard_at(3539)
  world.begin_stroke()
  world.clear(trunk_at(1, 5))
  world.step()
  seeds = world.orchard.seeds.filter_map(seed => seed)
  stories = seeds.map(seed => Journey.of(world, seed).story())
  world.undo()
  expect world.tree_at(trunk_at(1, 5)) == 15 and harvest.fathers_on(world.orchard, 15).is_empty()
  expect harvest.offspring_of(world.orchard, 15).size == 345
  expect seeds.map(seed => Journey.of(world, seed).story()) == stories
  expect seeds.count(seed => Journey.of(world, seed).fate is :felled) == 181
}

test "after an Undo in spring, the bees at work are those of the hives that are there" {
  set_time_limit(4m)
  var world = small_orchard()
  make_stroke(edit world, each(Job.remove_hive, :add_hive))
  run_to(edit world, 1000)
  world.undo()
  run_to(edit world, 3000)
  for bee in world.apiary.bees {
    expect bee.stops.any(stop => stop.time > 1000) == (bee.home == hive_plot)
  }
}

test "Undo works when the year's trees and hives are used up, and gives none back" {
  set_time_limit(4m)
  var world = small_orchard()
  while world.plant(:winesap, far_grass) is none { world.clear(far_grass) }
  while world.release_bees(far_grass) is none { world.clear(far_grass) }
  world.begin_stroke()
  for at in [hive_plot, three_plots[0], three_plots[1]] { world.clear(at) }
  world.undo()
  expect world.planting() == small_orchard().planting()
  expect world.plant(:winesap, far_grass) == :no_saplings
    and world.release_bees(far_grass) == :no_swarms
}

test "a stroke that goes on into next year can only be undone if it changed nothing before that" {
  var world = small_orchard()
  run_to(edit world, 5639)
  world.begin_stroke()
  has_begun = each(true, false)
  world.clear(if has_begun { three_plots[0] } else { far_grass })
  world.step()
  expect not world.can_undo()
  world.clear(three_plots[1])
  expect world.can_undo() == not has_begun
  world.undo()
  expect world.planting().trees.size == if has_begun { 1 } else { 3 }
}

const places = three_plots[..] + [far_grass, hive_plot]

type Tool = plant(Variety) | hive | clear
type Spot = Int where 0 <= it < places.size
type Move = stroke(Tool, [Spot; 2]) | undo | wait

// The model only remembers the planting from before the last stroke that changed it.
test "whatever the gardener does, Undo goes back to before the last stroke that changed anything" (
  moves: [Move; 12],
) {
  set_time_limit(4m)
  var world = small_orchard(), before: Planting? = none
  for move in moves {
    (planting, year) = (world.planting(), world.year)
    match move {
      :stroke(tool, spots) => {
        world.begin_stroke()
        for at in spots.map(spot => places[spot]) {
          match tool {
            :plant(variety) => _ = world.plant(variety, at)
            :hive => _ = world.release_bees(at)
            :clear => world.clear(at)
          }
        }

        if world.planting() != planting { before = planting }
      }
      :undo => {
        world.undo()
        expect world.planting() == (before.take() else planting)
      }
      :wait => for _ in 0..1600 { world.step() }
    }

    if world.year != year { before = none }
    expect world.can_undo() == (before is not none)
  }
}
