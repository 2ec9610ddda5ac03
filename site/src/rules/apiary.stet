// The hives, and all the bees that live in them.
must not panic

import random { Rng }
import ./bee { Bee }
import ./field { Point, Tick, ticks_per_second }
import ./orchard { Orchard }
import ./pollen { Grain, bee_of, birthplace, hairs_per_bee }
import ./seasons { Season }

pub const bees_per_hive = 500
const ticks_to_empty_a_hive = 7 * ticks_per_second

// A hive that's taken away stays in the list until the year ends, so that its bees can come home.
pub data Hive { at: Point, is_closed: Bool = false }

// Bees are numbered hive by hive.
pub type Apiary { pub readonly hives: List<Hive>, pub readonly bees: List<Bee> }
  claim @bees.size == @hives.size * bees_per_hive
  claim every id, bee in @bees { bee.id == id and bee.home == @hives[id / bees_per_hive].at }

pub fn Apiary.new() -> Apiary { Apiary { hives: [], bees: [] } }

pub fn Apiary.open_hives(self) -> List<Point> {
  @hives.filter(hive => not hive.is_closed).map(hive => hive.at)
}

pub fn Apiary.open(edit self, at: Point, edit orchard: Orchard, now: Tick) {
  @hives.push(Hive { at })
  orchard.add_bees(bees_per_hive)
  for k in 0..bees_per_hive {
    @bees.push(Bee(@bees.size, at, now + k * ticks_to_empty_a_hive / bees_per_hive))
  }
}

pub fn Apiary.close(edit self, hive: Size) {
  require hive < @hives.size

  @hives[hive].is_closed = true
}

pub fn Apiary.reopen(edit self, hive: Size) {
  require hive < @hives.size

  @hives[hive].is_closed = false
}

// Between one tick and the next, a grain moves only when its bee lands on a blossom or arrives
// home, and no bee jumps ahead to get there. A bee that does arrive home keeps none.
pub spec fn is_carried_by_bees(
  grains: [Grain],
  bees: [Bee],
  grains_before: [Grain],
  bees_before: [Bee],
  now: Tick,
) -> Bool {
  grains.size == grains_before.size
    and bees.size == bees_before.size
    and (every id, was in bees_before { bees[id].carries_on_from(was, now) })
    and every id, was in grains_before {
      grain = grains[id]
      match (was.place, grain.place) {
        (:anther, :coat(hair)) => {
          bee = bee_of(hair)
          bee < bees.size and bees[bee].has_reached(birthplace(id), bees_before[bee], now)
        }
        (:coat(hair), place) => {
          bee = bee_of(hair)
          bee < bees.size and match place {
            :stigma(blossom) => bees[bee].has_reached(blossom, bees_before[bee], now)
            :hive => bees[bee].has_come_home(bees_before[bee], now)
            else => grain == was and not bees[bee].has_come_home(bees_before[bee], now)
          }
        }
        else => grain == was
      }
    }
}

pub fn Apiary.step(edit self, edit orchard: Orchard, edit rng: Rng, now: Tick) {
  require orchard.pollen.hairs.size == @bees.size * hairs_per_bee
  proved require every bee in @bees { bee.knows_its_way(orchard.canopy) }
  claim every bee in @bees { bee.knows_its_way(orchard.canopy) }
  claim orchard.follows_from(old orchard) and orchard.canopy.has_layout_of(old orchard.canopy)
  claim is_carried_by_bees(orchard.pollen.grains, @bees, old orchard.pollen.grains, old @bees, now)

  claim orchard.has_no_new_fruit_on_stumps(old orchard)

  // Nothing happens until some bee is due to stir.
  claim if (every bee in old @bees { now < bee.flight.end }) {
    identical(@bees, old @bees) and orchard.seeds == old orchard.seeds
  }

  // No fruit sets after spring.
  claim if Season.at(now) is not :spring {
    identical(orchard.canopy, old orchard.canopy) and orchard.seeds == old orchard.seeds
  }

  is_blooming = Season.at(now) is :spring
  for edit bee in @bees {
    bee.step(
      edit orchard,
      edit rng,
      now,
      is_blooming and not @hives[bee.id / bees_per_hive].is_closed,
    )
  }
}
