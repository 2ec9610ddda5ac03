// What a world's rules are proved from. No gardener or caller relies on these.
part of world

// The clock hasn't run past winter, and the trees' records are never ahead of it. So in spring
// none is back too late.
spec fn is_within_the_year(trees: [Tree], now: Tick) -> Bool {
  now < stated.year_ends and every tree in trees {
    (tree.planted else 0) <= now
      and (tree.felled else 0) <= now
      and if tree.is_back_too_late { now >= stated.summer_begins }
  }
}

// Each bee knows its way, and none stirs before it's time to wake.
spec fn are_bees_on_course(bees: [Bee], canopy: Canopy, now: Tick) -> Bool {
  (every bee in bees { bee.knows_its_way(canopy) })
    and if now < stated.bees_wake {
      every bee in bees { bee.flight.end >= stated.bees_wake }
    }
}

// A tree that's planted after spring bears nothing, and nor does one that's back before autumn but
// too late for the bloom.
spec fn has_fruit_only_from_the_bloom(orchard: Orchard, now: Tick) -> Bool {
  every blossom, seed in orchard.seeds {
    host = orchard.canopy.trees[tree_of(blossom)]
    if seed is not none {
      (host.planted else 0) < stated.summer_begins
        and if now < stated.autumn_begins { not host.is_back_too_late }
    }
  }
}

// No fruit sets before the bees wake, or on a tree that was felled by then.
spec fn has_no_early_fruit(orchard: Orchard, now: Tick) -> Bool {
  every blossom, seed in orchard.seeds {
    seed is none or (orchard.canopy.trees[tree_of(blossom)].felled else now) >= stated.bees_wake
  }
}

// No tree that bore fruit has been lost, so Undo can't put one back into a trial.
spec fn has_lost_no_bearer(trees: [Tree]) -> Bool {
  every tree in trees {
    not (tree.blooms()
      and tree.felled is some(felled)
      and stated.bees_wake <= felled < stated.autumn_begins)
  }
}
