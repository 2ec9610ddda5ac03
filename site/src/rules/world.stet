// The whole world, from one year to the next, and what the gardener can do to it.

// Nothing limits the count of years, so this can't say `must not panic`.
must only panic explicitly

import random { Rng }
import ./apiary { Apiary, Hive }
import ./bee { Bee }
import ./canopy { Canopy }
import ./field { Point, Tick }
import ./garden { Refusal }
import ./harvest { Harvest }
import ./orchard { Orchard }
import ./planting { Planting }
import ./plans { Plan }
import ./pollen { hairs_per_bee }
import ./seasons { Season, bees_wake }
import ./snapshot { Snapshot }
import ./stated
import ./tree { Tree, TreeId, Variety, tree_of }
import ./trial { Trial }

part proofs/world

pub type World {
  pub readonly orchard: Orchard = Orchard(),
  pub readonly apiary: Apiary = Apiary(),
  pub readonly year: Int = 0,
  pub readonly now: Tick = 0,
  pub readonly last_harvest: Int? = none,
  pub readonly trial: Trial = :awaited,
  // What Undo would go back to. A new stroke only replaces it once it changes something.
  before_stroke: Snapshot? = none,
  is_stroke_new: Bool = false,
  rng: Rng,
}
  // POLLEN AND BEES
  //
  // There's one coat for each bee, so no two bees share one, and no grain rides on nobody.
  claim @orchard.pollen.hairs.size == @apiary.bees.size * hairs_per_bee
  // Until the year turns, a grain that has come to rest stays there, and a fruit keeps its father.
  claim every pub method {
    if @year == old @year { @orchard.follows_from(old @orchard) }
  }

  // GARDENING
  //
  // The trees have room, and a year stays within its limits, which are written out here.
  claim garden.is_roomy(@orchard.canopy.trees)
  claim garden.is_orderly(@orchard.canopy.trees, @apiary.hives)
  claim @orchard.canopy.trees.size <= 200 and @apiary.hives.size <= 30
  claim @apiary.hives.count(hive => not hive.is_closed) <= 10
  // Gardening disturbs no grain, mark, fruit or bee, in any season, and takes no time.
  claim every pub method except [step] {
    @orchard.is_undisturbed_since(old @orchard)
      and (old @apiary.bees).is_prefix_of(@apiary.bees)
      and (@year, @now) == old (@year, @now)
  }

  // THE HARVEST
  //
  // Until autumn, the fruit that's counted is what's on the standing trees.
  claim if @now < stated.autumn_begins { harvest.is_what_hangs(@orchard) }
  // Once autumn has begun, nothing changes that year's harvest.
  claim every pub method {
    if (old self).season() is :autumn | :winter and @year == old @year {
      harvest.is_unchanged(old @orchard, @orchard)
    }
  }
  // Last year's harvest only changes as the year turns, and is then that year's count of apples.
  claim every pub method {
    if @year == old @year {
      @last_harvest == old @last_harvest
    } else {
      @last_harvest == Harvest.of(old @orchard).apples()
    }
  }

  // THE TRIAL
  //
  // It begins as the bees wake. Gardening spoils it just when the rule says, and otherwise leaves
  // it alone.
  claim (@trial is :awaited) == (@now < stated.bees_wake)
  claim every pub method except [step] {
    if trial.is_spoiled_by(
      old @orchard.canopy.trees,
      @orchard.canopy.trees,
      old @apiary.hives,
      @apiary.hives,
      @now,
    ) {
      @trial is :spoiled
    } else {
      @trial == old @trial
    }
  }
  // A harvest is never put down to a planting that didn't bear it. The planting on trial has just
  // the trees that make up the harvest, and just the hives that are open while the bees work.
  claim if @trial is :of(planting) { planting.trees == trial.bearers(@orchard.canopy.trees) }
  claim if @trial is :of(planting) and @now < stated.summer_begins {
    planting.hives == @apiary.open_hives()
  }

  // UNDO
  //
  // A stroke's first change sets what Undo goes back to, which is the planting just before it. A
  // later change in that stroke leaves it alone, and so does gardening that changes nothing.
  claim every pub method except [step, begin_stroke, undo] {
    has_changed =
      @orchard.canopy.trees != old @orchard.canopy.trees or @apiary.hives != old @apiary.hives
    if has_changed and old @is_stroke_new {
      not @is_stroke_new and @before_stroke is some(before) and before.shows(old @planting())
    } else {
      (@before_stroke, @is_stroke_new) == old (@before_stroke, @is_stroke_new)
    }
  }
  // Only Undo can mark a tree as back too late.
  claim every pub method except [step, undo] {
    every id, was in old @orchard.canopy.trees {
      @orchard.canopy.trees[id].is_back_too_late == was.is_back_too_late
    }
  }

  // STEPS THAT ONLY THE PROOFS NEED
  //
  // Each of these is explained in proofs/world.stet, or in snapshot.stet.
  claim is_within_the_year(@orchard.canopy.trees, @now)
  claim are_bees_on_course(@apiary.bees, @orchard.canopy, @now)
  claim has_fruit_only_from_the_bloom(@orchard, @now)
  claim has_no_early_fruit(@orchard, @now)
  claim if @trial is :of(_) { has_lost_no_bearer(@orchard.canopy.trees) }
  claim if @before_stroke is some(before) {
    before.is_remembered_in(@orchard.canopy.trees, @apiary.hives)
  }

pub fn World.new(plan: Plan, seed: Int) -> World { World.of(plan.planting(), seed) }

pub fn World.of(planting: Planting, seed: Int) -> World {
  claim result.is_new_year_of(planting.trees, planting.hives)
  claim result.year == 1
    and result.now == 0
    and result.last_harvest is none
    and not result.can_undo()

  var world = World { rng: random.new(seed) }
  world.begin_year(planting)
  world
}

// Only the trees and the hives last through the winter.
fn World.begin_year(edit self, planting: Planting) {
  claim @is_new_year_of(planting.trees, planting.hives) and @year == old @year + 1 and @now == 0
  claim @before_stroke is none

  (@orchard, @apiary, @now, @trial, @before_stroke) = (Orchard(), Apiary(), 0, :awaited, none)
  @year = @year.checked_add(1) else out_of_years()
  for tree in planting.trees { @orchard.plant(tree) }
  for at in planting.hives {
    invariant @orchard.pollen.hairs.size == @apiary.bees.size * hairs_per_bee

    @apiary.open(at, edit @orchard, bees_wake)
  }
}

fn out_of_years() -> never { panic("the count of years is full") }

spec fn World.is_new_year_of(self, trees: [Tree], hives: [Point]) -> Bool {
  @orchard.canopy.trees
      == trees.map(tree => Tree { ..tree, planted: none, is_back_too_late: false })
    and @apiary.hives == hives.map(at => Hive { at })
    and (every grain in @orchard.pollen.grains { grain.place is :anther })
    and (every blossom in @orchard.canopy.blossoms { blossom.last_visit is none })
    and every seed in @orchard.seeds { seed is none }
}

pub fn World.season(self) -> Season { Season.at(@now) }

pub fn World.step(edit self) {
  claim never panics except [out_of_years]

  // The standing trees and the open hives last through the winter, and nothing else does.
  claim if @year != old @year {
    @is_new_year_of(
      (old @orchard.canopy.trees).filter(tree => not tree.is_felled()),
      (old @apiary).open_hives(),
    )
  }

  // Until then, only the gardener changes them.
  claim if @year == old @year {
    @orchard.canopy.has_layout_of(old @orchard.canopy) and @apiary.hives == old @apiary.hives
  }

  // A grain moves only when its bee lands on a blossom or arrives home.
  claim if @year == old @year {
    apiary.is_carried_by_bees(
      @orchard.pollen.grains,
      @apiary.bees,
      old @orchard.pollen.grains,
      old @apiary.bees,
      @now,
    )
  }

  // The harvest is what hangs on the trees as autumn begins.
  claim if @now == stated.autumn_begins { harvest.is_what_hangs(@orchard) }

  // The year is a trial of the planting that stands when the bees wake, and time never spoils it.
  claim if @now == stated.bees_wake {
    @trial == :of(@planting())
  } else if @now > stated.bees_wake {
    @trial == old @trial
  }

  // No tick is skipped, and the year only turns at the end of winter.
  claim if old @now + 1 == stated.year_ends {
    @year == old @year + 1 and @now == 0
  } else {
    @year == old @year and @now == old @now + 1
  }

  // A stroke can be undone however long ago it was, until the year turns.
  claim @before_stroke == if @year == old @year { old @before_stroke } else { none }
  claim @is_stroke_new == old @is_stroke_new

  // However many bees arrive at once, none lands on a fresh mark that it should pass over.
  claim before Canopy.mark(canopy, blossom, time) {
    time == old @now + 1 and not canopy.must_pass_over(blossom, time)
  }

  if @now + 1 == Season.winter.end() {
    @last_harvest = Harvest.of(@orchard).apples()
    @begin_year(@planting())
  } else {
    if @now + 1 == bees_wake { @trial = :of(@planting()) }
    @now += 1
    @apiary.step(edit @orchard, edit @rng, @now)
  }
}

// Plants a tree, or says why it can't. One of another variety that's there already is replaced.
pub fn World.plant(edit self, variety: Variety, at: Point) -> Refusal? {
  claim never panics
  claim garden.spares_the_rest(old @orchard.canopy.trees, @orchard.canopy.trees, at)
  claim result is none or identical(self, old self)
  claim if result is none {
    @orchard.canopy.trees.size == old @orchard.canopy.trees.size + 1
      and @orchard.canopy.trees.last() is some(sapling)
      and sapling.variety == variety
      and sapling.planted == @now
      and not sapling.is_felled()
  }

  // Where there's room, it's planted just where the gardener pointed.
  claim if old garden.has_room_for_tree(@orchard.canopy.trees, @apiary.hives, at) {
    result is none and @orchard.canopy.trees.last()?.at == at
  }

  // A tree only makes way for a sapling of another variety, in its very place. No hive does.
  claim every id, was in old @orchard.canopy.trees {
    @orchard.canopy.trees[id] == was
      or (was.variety != variety and @orchard.canopy.trees.last()?.at == was.at)
  }

  claim identical(@apiary, old @apiary)

  site = garden.site_for(@orchard.canopy.trees, variety, at)
  if garden.refusal_of_tree(@orchard.canopy.trees, @apiary.hives, site) is some(refusal) {
    return refusal
  }

  @prepare_for_change()
  seed = garden.seed_for(@orchard.canopy.trees, variety, u8(@rng.below(256)))
  @trial.disturb(@now, felled: site.replaces.map(tree => @orchard.canopy.trees[tree]))
  if site.replaces is some(tree) { @orchard.fell(tree, @now) }
  @orchard.plant(Tree { variety, at: site.at, seed, planted: @now })
  proof if @trial is :of(_) {
    trial.same_bearers(old @orchard.canopy.trees, @orchard.canopy.trees)
  }

  none
}

// Sets down a hive, or says why it can't. Its bees only come out in spring.
pub fn World.release_bees(edit self, at: Point) -> Refusal? {
  claim never panics
  claim @orchard.canopy.trees == old @orchard.canopy.trees
  claim result is none or identical(self, old self)
  claim if result is none { @apiary.hives == old @apiary.hives + [Hive { at }] }
  claim (result is none) == old garden.has_room_for_hive(@orchard.canopy.trees, @apiary.hives, at)

  refusal = garden.refusal_of_hive(@orchard.canopy.trees, @apiary.hives, at)
  if refusal is none {
    @prepare_for_change()
    @trial.disturb(@now)
    @apiary.open(at, edit @orchard, max(@now, bees_wake))
  }

  refusal
}

// Takes away the hive that's here, or else the tree.
pub fn World.clear(edit self, at: Point) {
  claim never panics
  claim garden.spares_the_rest(old @orchard.canopy.trees, @orchard.canopy.trees, at)
  claim @orchard.canopy.trees.size == old @orchard.canopy.trees.size
  claim @apiary.hives.size == old @apiary.hives.size

  // Only the hive that was pointed at is closed, and then no tree is felled.
  spec pointed_hive = garden.hive_at(old @apiary.hives, at)
  claim every id, was in old @apiary.hives {
    if pointed_hive == id {
      was.at.is_within(60, at) and @apiary.hives[id].is_closed
    } else {
      @apiary.hives[id] == was
    }
  }

  claim if pointed_hive is not none {
    @orchard.canopy.trees == old @orchard.canopy.trees
  } else if (old self).tree_at(at) is some(id) {
    @orchard.canopy.trees[id].is_felled()
  }

  if garden.hive_at(@apiary.hives, at) is some(hive) {
    @prepare_for_change()
    @trial.disturb(@now)
    @apiary.close(hive)
  } else if @tree_at(at) is some(tree) {
    @prepare_for_change()
    @trial.disturb(@now, felled: @orchard.canopy.trees[tree])
    @orchard.fell(tree, @now)
    proof if @trial is :of(_) {
      trial.same_bearers(old @orchard.canopy.trees, @orchard.canopy.trees)
    }
  }
}

// All the gardening from here to the next call is one stroke.
pub fn World.begin_stroke(edit self) {
  claim identical(self, World { ..old self, is_stroke_new: true })

  @is_stroke_new = true
}

// Only a stroke's first change takes a snapshot. So if the year turns partway through, there's no
// going back to the middle of it.
fn World.prepare_for_change(edit self) {
  if not @is_stroke_new { return }
  @before_stroke = Snapshot(@orchard.canopy.trees, @apiary.hives)
  @is_stroke_new = false
}

pub fn World.can_undo(self) -> Bool { @before_stroke is not none }

// Takes back the last stroke that changed anything, if there's one to take back.
pub fn World.undo(edit self) {
  claim never panics
  claim if old @before_stroke is some(before) {
    before.shows(@planting())
  } else {
    identical(self, old self)
  }

  claim not @can_undo()

  // It needs none of the year's saplings or swarms.
  claim @orchard.canopy.trees.size == old @orchard.canopy.trees.size
  claim @apiary.hives.size == old @apiary.hives.size

  // A tree that bloomed is back in the harvest, unless that was settled or the bees worked without
  // it.
  claim every id, was in old @orchard.canopy.trees {
    felled = was.felled else @now
    @orchard.canopy.trees[id].is_back_too_late == was.is_back_too_late
      or felled < stated.autumn_begins <= @now
      or (felled < stated.bees_wake and @now >= stated.summer_begins)
  }

  before = @before_stroke.take() else return
  before.restore_trees(edit @orchard, edit @trial, @now)
  before.restore_hives(edit @apiary, edit @trial, @now)
  proof snapshot.same_standing(before.trees, @orchard.canopy.trees)
  proof snapshot.same_open(before.hives, @apiary.hives)
  proof if @trial is :of(_) {
    trial.same_bearers(old @orchard.canopy.trees, @orchard.canopy.trees)
  }
}

pub fn World.tree_at(self, at: Point) -> TreeId? { garden.tree_at(@orchard.canopy.trees, at) }

// What's in the field now.
pub fn World.planting(self) -> Planting {
  standing = @orchard.canopy.trees.filter(tree => not tree.is_felled())
  Planting(standing.map(tree => tree.afresh()), @apiary.open_hives())
}
