// A bee's working day. It only makes a decision when a flight or a meal ends, so thousands of bees
// are cheap to run. It knows nothing of varieties, or of what pollen it carries.
import math { tau }
import random { Rng }
import ./canopy { Canopy }
import ./field { Point, Tick, ticks_per_second }
import ./orchard { Orchard }
import ./pollen { BeeId, HairId, bee_of, birthplace, hairs_per_bee }
import ./tree { BlossomId }

// This many hairs touch each blossom, so a grain stays aboard for five stops on average.
const hairs_brushed = 2

// The share of meals that end in a longer flight. Little else takes pollen across an alley.
const restlessness = 0.08

// Speeds are in centimeters a tick.
const hopping_speed: F32 = 2.4
const cruising_speed: F32 = 5.5

// A bee hurries over a long way, so that all are home by the end of summer.
const longest_flight = 4 * ticks_per_second

pub type Errand = resting | scouting | approaching(BlossomId) | feeding | homing

// A bee that's sitting still has a flight that goes nowhere.
pub data Flight { from: Point, to: Point, start: Tick, end: Int }

pub data Stop { blossom: BlossomId, time: Tick }

// `energy` is how many more meals or searches it has in it before it goes home. `stops` has every
// blossom that it has landed on this year.
pub type Bee {
  pub readonly id: BeeId,
  pub readonly home: Point,
  pub readonly errand: Errand = :resting,
  pub readonly flight: Flight,
  pub readonly heading: F32 = 0,
  pub readonly last_heading: F32 = 0,
  energy: Int = 0,
  pub readonly stops: List<Stop> = [],
}

pub fn Bee.new(id: BeeId, home: Point, wakes: Int) -> Bee {
  Bee { id, home, flight: Flight { from: home, to: home, start: 0, end: wakes } }
}

// The blossoms that it remembers all exist, and its flight ends at the one that it's approaching,
// or at its hive if it's going home.
pub spec fn Bee.knows_its_way(self, canopy: Canopy) -> Bool {
  (every stop in @stops { stop.blossom < canopy.blossoms.size })
    and (if @errand is :homing { @flight.to == @home })
    and if @errand is :approaching(blossom) {
      blossom < canopy.blossoms.size and @flight.to == canopy.blossoms[blossom].at
    }
}

// Whether it has just flown all the way to this blossom, and is now sitting on it.
pub spec fn Bee.has_reached(self, blossom: BlossomId, before: Bee, now: Tick) -> Bool {
  before.errand == :approaching(blossom) and @errand is :feeding and @has_alighted(before, now)
}

pub spec fn Bee.has_come_home(self, before: Bee, now: Tick) -> Bool {
  before.errand is :homing and @errand is :resting and @has_alighted(before, now)
}

spec fn Bee.has_alighted(self, before: Bee, now: Tick) -> Bool {
  now >= before.flight.end and @flight.from == before.flight.to and @flight.to == before.flight.to
}

pub spec fn Bee.carries_on_from(self, before: Bee, now: Tick) -> Bool {
  identical(self, before)
    or (now >= before.flight.end and @flight.from == before.flight.to and @flight.start == now)
}

// A bee that has no work, because the bloom is over or its hive has been closed, goes home.
pub fn Bee.step(edit self, edit orchard: Orchard, edit rng: Rng, now: Tick, has_work: Bool) {
  proved require orchard.pollen.has_coat(@id)
  proved require @knows_its_way(orchard.canopy)
  claim @knows_its_way(orchard.canopy) and (@id, @home) == old (@id, @home)
  claim orchard.canopy.has_layout_of(old orchard.canopy)

  spec landing = (old self).landing(old orchard.canopy, now, has_work)

  // A bee lands just when the rule on marks lets it, and then marks that blossom and no other.
  claim @has_landed_on(landing, old self, now)
    and orchard.canopy.has_marked(landing, old orchard.canopy, now)

  // It only hops to a blossom within its reach, and only to a marked one if all of those are.
  claim if now >= old @flight.end and @errand is :approaching(next) {
    (old orchard.canopy).is_fair_choice(next, old @flight.to, now)
  }

  // A bee only moves its own grains, to the blossom that it lands on or into the hive, and those
  // that it picks up from that blossom.
  claim every id, was in old orchard.pollen.grains {
    grain = orchard.pollen.grains[id]
    grain == was or match (was.place, grain.place) {
      (:anther, :coat(hair)) => bee_of(hair) == @id and @has_reached(birthplace(id), old self, now)
      (:coat(hair), :stigma(blossom)) =>
        bee_of(hair) == @id and @has_reached(blossom, old self, now)
      (:coat(hair), :hive) => bee_of(hair) == @id and @has_come_home(old self, now)
      else => false
    }
  }

  claim orchard.has_no_new_fruit_on_stumps(old orchard)

  // Nothing cuts a flight short, and the next one starts where it ended.
  claim @carries_on_from(old self, now)

  // A bee that comes home keeps none.
  claim if old @errand is :homing and now >= old @flight.end {
    every grain in orchard.pollen.grains { not grain.place.is_aboard(@id) }
  }

  if now < @flight.end { return }
  match @errand {
    :homing => @come_home(edit orchard, edit rng, now)
    :resting => if has_work { @set_out(orchard, edit rng, now) }
    _ if not has_work or @energy <= 0 => @fly(:homing, @home, cruising_speed, now)
    :approaching(blossom) => @arrive(edit orchard, blossom, edit rng, now)
    :feeding if rng.chance(restlessness) => @wander(edit rng, now)
    :scouting | :feeding => @look_around(orchard, edit rng, now)
  }
}

// The blossom that it should land on at this moment, if there is one.
spec fn Bee.landing(self, canopy: Canopy, now: Tick, has_work: Bool) -> BlossomId? {
  :approaching(blossom) = @errand else return none
  if now >= @flight.end and has_work and @energy > 0 {
    canopy.landing_on(blossom, now)
  } else {
    none
  }
}

spec fn Bee.has_landed_on(self, landing: BlossomId?, before: Bee, now: Tick) -> Bool {
  match landing {
    some(blossom) => @errand is :feeding and @stops == before.stops + [Stop { blossom, time: now }]
    none => identical(self, before) or (@errand is not :feeding and @stops == before.stops)
  }
}

// It makes for the nearest of a few trees, so the trees near a hive get the most visitors.
fn Bee.set_out(edit self, orchard: Orchard, edit rng: Rng, now: Tick) {
  @energy = rng.between(6, 30)
  @scout_nearest(rng.sample(orchard.canopy.trunks(), 3), edit rng, now)
}

fn Bee.scout_nearest(edit self, trunks: [Point], edit rng: Rng, now: Tick) {
  require @energy > 0

  here = @flight.to
  goal = trunks.min_by(trunk => trunk.squared_distance(here)) else @home
  @energy -= 1
  @fly(
    :scouting,
    goal.moved(between(edit rng, 0, tau), between(edit rng, 20, 170)),
    cruising_speed,
    now,
  )
}

fn Bee.wander(edit self, edit rng: Rng, now: Tick) {
  @fly(:scouting, @flight.to.moved(@heading, between(edit rng, 110, 250)), cruising_speed, now)
}

fn Bee.look_around(edit self, orchard: Orchard, edit rng: Rng, now: Tick) {
  require @energy > 0

  match orchard.canopy.choose(@flight.to, @aim(edit rng), now) {
    some(blossom) => @approach(orchard, blossom, now)
    none => @scout_nearest(orchard.canopy.trunks(), edit rng, now)
  }
}

// It tends to keep its heading, and is far likelier to aim near than far.
fn Bee.aim(self, edit rng: Rng) -> Point {
  @flight.to.moved(
    @heading + between(edit rng, -0.8, 0.8),
    25 + between(edit rng, 0, 1).powi(2) * 65,
  )
}

fn Bee.approach(edit self, orchard: Orchard, blossom: BlossomId, now: Tick) {
  require blossom < orchard.seeds.size

  @fly(:approaching(blossom), orchard.canopy.blossoms[blossom].at, hopping_speed, now)
}

fn Bee.arrive(edit self, edit orchard: Orchard, blossom: BlossomId, edit rng: Rng, now: Tick) {
  require blossom < orchard.seeds.size and orchard.pollen.has_coat(@id) and @energy > 0

  spec landing = (old orchard.canopy).landing_on(blossom, now)
  claim @has_landed_on(landing, old self, now)
  claim orchard.canopy.has_marked(landing, old orchard.canopy, now)

  if not orchard.canopy.is_standing(blossom) { return @look_around(orchard, edit rng, now) }
  hairs = @some_hairs(edit rng)
  match orchard.arrive(blossom, hairs, @aim(edit rng), now) {
    :passed_over(next) => @approach(orchard, next, now)
    :landed => {
      @stops.push(Stop { blossom, time: now })
      @energy -= 1
      @stay(:feeding, rng.between(30, 60), now)
    }
  }
}

// A patch of its coat, which is different at each stop.
inline fn Bee.some_hairs(self, edit rng: Rng) -> List<HairId> {
  first = rng.below(hairs_per_bee)
  List.filled_by(hairs_brushed, k => @id * hairs_per_bee + (first + k) % hairs_per_bee)
}

fn Bee.come_home(edit self, edit orchard: Orchard, edit rng: Rng, now: Tick) {
  require orchard.pollen.has_coat(@id)

  orchard.unload(@id, now)
  @stay(:resting, rng.between(ticks_per_second, 5 * ticks_per_second), now)
}

fn Bee.fly(edit self, errand: Errand, to: Point, speed: F32, now: Tick) {
  way = to.vector() - @flight.to.vector()
  ticks = 12 + (way.length() / speed).to_int_clamped(0, longest_flight)
  (@last_heading, @heading) = (@heading, way.y.atan2(way.x))
  @flight = Flight { from: @flight.to, to, start: now, end: now + ticks }
  @errand = errand
}

fn Bee.stay(edit self, errand: Errand, ticks: Size, now: Tick) {
  @last_heading = @heading
  @flight = Flight { from: @flight.to, to: @flight.to, start: now, end: now + ticks }
  @errand = errand
}

fn between(edit rng: Rng, low: F32, high: F32) -> F32 { low + F32(rng.float()) * (high - low) }
