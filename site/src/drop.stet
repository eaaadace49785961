// A body of water, and the specks that float in it.
import ./breeze { Breeze }
import ./edge
import ./merging
import ./packing { Packed, holds }
import ./pigment { Pigment }
import ./point { Point }
import ./speck { Speck, tally }
import ./stain { Stain }
import ./water { Reach, Water, most_reach, ray_count }

// An edge that moves no more microns than this in a tick is only creeping.
const creep = 5
const longest_slide = 75

pub type Shift = Int where -most_reach <= it <= most_reach

// `shifts` says how far outward each part of the edge moved at the last tick. `age` and
// `snapping_for` count ticks.
pub type Drop {
  pub readonly water: Water,
  pub readonly specks: List<Speck>,
  pub readonly shifts: List<Shift>,
  pub readonly age: Size = 0,
  snapping_for: Size = 0,
} where shifts.size == ray_count
  // Every speck is under water, so it may settle right where it is. None can be left stranded.
  claim every speck in @specks { @water.depth_at(speck.at) >= speck.size }

// What the currents would do with a speck. The drop has the last word.
pub data Move { to: Point, settles: Bool = false }

pub fn Drop.new(take water: Water) -> Drop {
  claim result.specks.is_empty()

  Drop { water, specks: [], shifts: List.filled(ray_count, 0) }
}

// All of a drop, in less room.
pub data PackedDrop {
  center: Point,
  edge: List<Reach>,
  volume: Size,
  specks: Packed,
  shifts: List<Shift>,
  age: Size,
  snapping_for: Size,
} where edge.size == ray_count and shifts.size == ray_count

pub fn Drop.packed(self) -> PackedDrop {
  claim holds_drop(result, self)

  PackedDrop {
    center: @water.center,
    edge: @water.edge,
    volume: @water.volume,
    specks: Packed.of(@specks),
    shifts: @shifts,
    age: @age,
    snapping_for: @snapping_for,
  }
}

// Returns none if the water is too shallow for one of the specks.
pub fn Drop.of(packed: PackedDrop) -> Drop? {
  claim if result is some(drop) { holds_drop(packed, drop) }
  claim every drop: Drop {
    if holds_drop(packed, drop) { result is some(unpacked) and identical(unpacked, drop) }
  }

  (water, specks) = (Water(packed.center, packed.edge, packed.volume), packed.specks.specks())
  if not specks.all(speck => water.covers(speck)) { return none }
  Drop { water, specks, shifts: packed.shifts, age: packed.age, snapping_for: packed.snapping_for }
}

pub spec fn holds_drop(packed: PackedDrop, drop: Drop) -> Bool {
  packed.center == drop.water.center
    and packed.edge == drop.water.edge
    and packed.volume == drop.water.volume
    and holds(packed.specks, drop.specks)
    and packed.shifts == drop.shifts
    and packed.age == drop.age
    and packed.snapping_for == drop.snapping_for
}

// Sets a speck afloat, unless the water there is too shallow for it.
pub fn Drop.take_in(edit self, speck: Speck) -> Bool {
  claim result == (@water.depth_at(speck.at) >= speck.size)
  claim @specks == if result { old @specks + [speck] } else { old @specks }
  claim identical(@water, old @water)

  if not @water.covers(speck) { return false }
  @specks.push(speck)
  true
}

// Takes a floating speck out of the water, if there is one.
pub fn Drop.give_up(edit self) -> Speck? {
  claim old @specks == if result is some(speck) { @specks + [speck] } else { @specks }
  claim identical(@water, old @water)

  @specks.pop()
}

// One tick of drying: `loss` of the water evaporates, the edge moves, and so does each speck.
pub fn Drop.dry(edit self, edit stain: Stain, air: Breeze, loss: Size, moves: [Move]) {
  require moves.size == @specks.size
  claim keeps_count(old self, old stain, self, stain)
  claim keeps_sizes(old self, old stain, self, stain)
  claim settled_under(old @water, old stain, stain)
  claim every speck in stain.specks[old stain.specks.size..] { (old @specks).has(speck) }
  claim @specks.size <= old @specks.size

  // However suddenly the water goes, it takes no pigment with it.
  claim if @water.height == 0 { @specks.is_empty() }
  claim @water.center == old @water.center and @water.volume == max(old @water.volume - loss, 0)
  claim every ray in 0..ray_count {
    if @water.edge[ray] < (old @water).edge[ray] {
      edge.overcomes(edge.pull(old @water, air, ray), old stain, old @water, ray)
    }
  }

  // A snap anywhere shakes the whole edge loose for a moment. Then it catches on the paper again,
  // and the next ring starts there.
  @snapping_for = if @shifts.any(shift => shift < -creep) {
    one_tick_more(@snapping_for)
  } else {
    0
  }

  is_sliding = 0 < @snapping_for <= longest_slide
  reaches: List<Reach> =
    List.filled_by(ray_count, ray => edge.next_reach(@water, stain, air, ray, is_sliding))
  @shifts = List.filled_by(ray_count, ray => reaches[ray] - @water.edge[ray])
  @age = one_tick_more(@age)
  @become(edit stain, Water(@water.center, reaches, max(@water.volume - loss, 0)), moves)
}

fn one_tick_more(ticks: Size) -> Size { Size.of(ticks + 1) else too_old() }

pub fn too_old() -> never { panic("a drop has been wet for 38 million years") }

// Two drops become a new one. Any speck that its water wouldn't cover settles first.
pub fn merge(take one: Drop, take other: Drop, edit stain: Stain) -> Drop {
  claim every pigment: Pigment {
    tally(result.specks, pigment) + tally(stain.specks, pigment)
      == tally(old one.specks, pigment)
        + tally(old other.specks, pigment)
        + tally(old stain.specks, pigment)
  }

  claim is_joined_from(result, old one, old other)
  claim stain.specks
    == old stain.specks
      + stranded(old one.specks, result.water)
      + stranded(old other.specks, result.water)

  water = merging.joined(one.water, other.water)
  one.reshape(edit stain, water)
  other.reshape(edit stain, water)
  Drop { water, specks: one.specks + other.specks, shifts: List.filled(ray_count, 0) }
}

// Gives the water a new shape, and moves no speck.
fn Drop.reshape(edit self, edit stain: Stain, water: Water) {
  claim keeps_count(old self, old stain, self, stain)
  claim @specks == covered(old @specks, water)
  claim stain.specks == old stain.specks + stranded(old @specks, water)

  @become(edit stain, water, @specks.map(speck => Move { to: speck.at }))
}

// Gives the water a new shape. A speck whose move would leave it in the shallows settles instead,
// where it was, while the old water still covers it.
fn Drop.become(edit self, edit stain: Stain, take water: Water, moves: [Move]) {
  require moves.size == @specks.size
  claim keeps_count(old self, old stain, self, stain)
  claim keeps_sizes(old self, old stain, self, stain)
  claim settled_under(old @water, old stain, stain)
  claim every speck in stain.specks[old stain.specks.size..] { (old @specks).has(speck) }
  claim @specks.size <= old @specks.size
  claim identical(@water, water)
  claim if every index in 0..moves.size { moves[index] == Move { to: (old @specks)[index].at } } {
    @specks == covered(old @specks, water)
      and stain.specks == old stain.specks + stranded(old @specks, water)
  }

  var afloat = List<Speck>()
  for index, speck in @specks {
    moved = Speck { ..speck, at: moves[index].to }
    if not moves[index].settles and water.covers(moved) {
      afloat.push(moved)
    } else {
      stain.settle(speck, @water)
    }
  }

  (@water, @specks) = (water, afloat)
}

// Floating and dried together, there's as much of each pigment as there was.
spec fn keeps_count(drop: Drop, stain: Stain, drop_after: Drop, stain_after: Stain) -> Bool {
  every pigment: Pigment {
    tally(drop_after.specks, pigment) + tally(stain_after.specks, pigment)
      == tally(drop.specks, pigment) + tally(stain.specks, pigment)
  }
}

// And there are as many of each size, so no speck gets into the shallows by shrinking.
pub spec fn keeps_sizes(drop: Drop, stain: Stain, drop_after: Drop, stain_after: Stain) -> Bool {
  every size: Int {
    of_size(drop_after.specks, size) + of_size(stain_after.specks, size)
      == of_size(drop.specks, size) + of_size(stain.specks, size)
  }
}

spec fn of_size(specks: [Speck], size: Int) -> Int { specks.count(speck => speck.size == size) }

// The stain has only gained specks, and this water was at least as deep as each is large.
pub spec fn settled_under(water: Water, before: Stain, after: Stain) -> Bool {
  after.specks.size >= before.specks.size
    and after.specks[..before.specks.size] == before.specks
    and every index in before.specks.size..after.specks.size {
      water.depth_at(after.specks[index].at) >= after.specks[index].size
    }
}

// It has all the water of both, inside an edge that takes in both of theirs. Each speck that it's
// deep enough for floats on where it was.
pub spec fn is_joined_from(both: Drop, one: Drop, other: Drop) -> Bool {
  identical(both.water, merging.joined(one.water, other.water))
    and both.water.volume == one.water.volume + other.water.volume
    and merging.takes_in(both.water, one.water)
    and merging.takes_in(both.water, other.water)
    and both.specks == covered(one.specks, both.water) + covered(other.specks, both.water)
}

// The specks that this water is deep enough for, and the rest.
pub spec fn covered(specks: [Speck], water: Water) -> [Speck] {
  specks.filter(speck => water.depth_at(speck.at) >= speck.size)
}

pub spec fn stranded(specks: [Speck], water: Water) -> [Speck] {
  specks.filter(speck => water.depth_at(speck.at) < speck.size)
}
