// Every grain of this year's pollen, and where it is. Other modules can only move a grain through
// these methods, so the rules here hold whatever they do.
import ./field { Tick }
import ./tree { BlossomId, TreeId, blossoms_per_tree, tree_of }

pub const grains_per_blossom = 16
pub const grains_per_tree = grains_per_blossom * blossoms_per_tree

// Each hair of a bee's coat has room for one grain.
pub const hairs_per_bee = 10

// Grains are numbered blossom by blossom, and hairs are numbered bee by bee.
pub type GrainId = Size
pub type BeeId = Size
pub type HairId = Size

pub fn birthplace(grain: GrainId) -> BlossomId {
  claim result * grains_per_blossom <= grain < (result + 1) * grains_per_blossom

  grain / grains_per_blossom
}

pub fn bee_of(hair: HairId) -> BeeId {
  claim result * hairs_per_bee <= hair < (result + 1) * hairs_per_bee

  hair / hairs_per_bee
}

// A grain starts on an anther of its own blossom. A bee may pick it up, and then either rub it off
// on a blossom's stigma or carry it home. It never moves again after that.
pub type Place = anther | coat(HairId) | stigma(BlossomId) | hive

pub spec fn Place.is_aboard(self, bee: BeeId) -> Bool {
  self is :coat(hair) and bee_of(hair) == bee
}

// A grain's one trip, on a bee. `end` is none while it's still aboard.
pub data Ride { bee: BeeId, start: Tick, end: Tick? = none }

pub data Grain { parent: TreeId, place: Place = :anther, ride: Ride? = none }

// `hairs` says which grain is on each hair, so that a bee needn't search for its own.
pub type Pollen { pub readonly grains: List<Grain>, pub readonly hairs: List<GrainId?> }
  // A grain's parent is always the tree whose blossom made it.
  claim every id, grain in @grains { grain.parent == tree_of(birthplace(id)) }
  // A grain that's on a hair is nowhere else: not on another hair, in a blossom or in a hive.
  claim every hair, held in @hairs {
    if held is some(id) { id < @grains.size and @grains[id].place == :coat(hair) }
  }
  // No grain goes missing from the bee that's said to have it.
  claim every id, grain in @grains {
    if grain.place is :coat(hair) { hair < @hairs.size and @hairs[hair] == id }
  }
  // A grain's ride agrees with its place, so its story names the bee that really has it.
  claim every grain in @grains {
    match grain.place {
      :anther => grain.ride is none
      :coat(hair) => grain.ride is some(ride) and ride.bee == bee_of(hair) and ride.end is none
      :stigma(_) | :hive =>
        grain.ride is some(ride) and ride.bee * hairs_per_bee < @hairs.size and ride.end is not none
    }
  }
  claim @grains.size % grains_per_tree == 0

pub fn Pollen.new() -> Pollen { Pollen { grains: [], hairs: [] } }

// Fills the anthers of the next tree.
pub fn Pollen.add_tree(edit self) {
  @grains.grow_by(grains_per_tree, Grain { parent: @grains.size / grains_per_tree })
}

pub fn Pollen.add_bees(edit self, count: u16) { @hairs.grow_by(Int(count) * hairs_per_bee, none) }

pub fn Pollen.has_coat(self, bee: BeeId) -> Bool { (bee + 1) * hairs_per_bee <= @hairs.size }

pub spec fn Pollen.is_stripped(self, blossom: BlossomId) -> Bool {
  every id, grain in @grains { birthplace(id) != blossom or grain.place is not :anther }
}

// Moves a grain from a blossom's anthers to a hair, if the hair is bare and there's a grain left.
pub fn Pollen.pick_up(edit self, blossom: BlossomId, hair: HairId, now: Tick) {
  require hair < @hairs.size and (blossom + 1) * grains_per_blossom <= @grains.size
  claim @grains.size == old @grains.size
  claim every id, was in old @grains {
    @grains[id] == was
      or (was.place is :anther and birthplace(id) == blossom and @grains[id].place == :coat(hair))
  }

  // A hair is only left bare if the anthers are empty.
  claim @hairs[hair] is not none or @is_stripped(blossom)

  if @hairs[hair] is not none { return }
  first = blossom * grains_per_blossom
  for id in first..first + grains_per_blossom {
    if @grains[id].place is not :anther { continue }
    @grains[id].place = :coat(hair)
    @grains[id].ride = Ride { bee: bee_of(hair), start: now }
    @hairs[hair] = id
    return
  }
}

// Moves the grain on a hair, if there is one, to its last resting place. Returns that grain.
pub fn Pollen.put_down(edit self, hair: HairId, place: Place, now: Tick) -> GrainId? {
  require hair < @hairs.size and place is :stigma(_) | :hive
  claim result == (old @hairs)[hair] and @hairs[hair] is none
  claim @grains.size == old @grains.size
  claim every id, was in old @grains {
    if result == id { @grains[id].place == place } else { @grains[id] == was }
  }

  id = try @hairs[hair].take()
  edit grain = @grains[id]
  grain.place = place
  if edit grain.ride is some(ride) { ride.end = now }
  id
}
