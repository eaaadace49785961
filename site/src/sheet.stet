// A sheet of paper, with its drops, its stain and the jars beside it. Other modules can only change
// a Sheet through these methods, so its rules hold whatever they do.
import ./breeze { Breeze }
import ./drop {
  Drop, Move, PackedDrop, holds_drop, is_joined_from, keeps_sizes, merge, settled_under, stranded,
}
import ./edge
import ./packing { Packed, holds }
import ./pigment { Pigment }
import ./point { Point }
import ./speck { Speck, tallies_add_up, tally }
import ./stain { Stain }
import ./water { Water, ray_count }

// Every floating speck costs time at each tick, so no more than this are set afloat.
const most_afloat = 80_000

pub type Sheet { jars: List<Size>, pub readonly drops: List<Drop>, pub readonly stain: Stain }
  where jars.size == Pigment.all.size
  // No speck is ever made or lost. Each is in its jar, afloat or dried.
  claim every pigment: Pigment {
    @jars[Int(pigment)] + afloat_in(@drops, pigment) + tally(@stain.specks, pigment)
      == pigment.supply
  }
  // Whichever method adds to the stain, each new speck was floating right there, in a drop that was
  // deep enough for it. Only `lift` disturbs a speck that has dried.
  claim every method except [lift] {
    (old @stain.specks).is_prefix_of(@stain.specks)
      and every speck in @stain.specks[old @stain.specks.size..] {
        any drop in old @drops { was_under_water(speck, drop) }
      }
  }
  // No other method moves an edge or takes a drop away.
  claim every method except [dry, join, forget_dried_drops] {
    @drops.size >= old @drops.size and has_same_water(old @drops, @drops[..old @drops.size])
  }
  // Only placing a drop, sprinkling on one and drawing one up change what's in the jars.
  claim every method except [place, sprinkle, draw_up] { @jars == old @jars }

spec fn afloat_in(drops: [Drop], pigment: Pigment) -> Int {
  drops.sum(drop => tally(drop.specks, pigment))
}

pub spec fn floating_on(sheet: Sheet) -> Int { sheet.drops.sum(drop => drop.specks.size) }

pub spec fn has_same_jars(before: Sheet, after: Sheet) -> Bool { after.jars == before.jars }

pub fn Sheet.new() -> Sheet {
  Sheet { jars: Pigment.all.map(pigment => pigment.supply), drops: [], stain: Stain() }
}

// All of a sheet, in less room. One that was read from a file may break any rule.
pub data Snapshot { jars: List<Size>, drops: List<PackedDrop>, dried: Packed }
  where jars.size == Pigment.all.size

pub fn Sheet.snapshot(self) -> Snapshot {
  claim holds_sheet(result, self)

  Snapshot { jars: @jars, drops: @drops.map(drop => drop.packed()), dried: @stain.packed }
}

// Returns none if the snapshot breaks a rule of the sheet, or has too many specks afloat.
pub fn Sheet.of(snapshot: Snapshot) -> Sheet? {
  claim if result is some(sheet) {
    holds_sheet(snapshot, sheet) and floating_on(sheet) <= 80_000
  }

  claim every sheet: Sheet {
    if holds_sheet(snapshot, sheet) and floating_on(sheet) <= 80_000 {
      result is some(unpacked) and identical(unpacked, sheet)
    }
  }

  var drops = List<Drop>(), afloat = 0
  for at, packed in snapshot.drops {
    invariant drops.size == at
      and afloat == drops.sum(drop => drop.specks.size)
      and afloat <= 80_000
    invariant every index in 0..at { holds_drop(snapshot.drops[index], drops[index]) }
    invariant every sheet: Sheet {
      if holds_sheet(snapshot, sheet) { identical(drops[..], sheet.drops[..at]) }
    }

    drop = try Drop.of(packed)
    afloat += drop.specks.size
    prove every sheet: Sheet {
      if holds_sheet(snapshot, sheet) {
        afloat == sheet.drops[..at + 1].sum(it => it.specks.size) and afloat <= floating_on(sheet)
      }
    }

    if afloat > most_afloat { return none }
    drops.push(drop)
  }

  proof counts_add_up(drops)
  stain = Stain.of(snapshot.dried.specks())
  for pigment in Pigment.all {
    in_use = count_afloat(drops, pigment) + stain.count(pigment)
    if snapshot.jars[Int(pigment)] + in_use != pigment.supply { return none }
  }

  Sheet { jars: snapshot.jars, drops, stain }
}

pub spec fn holds_sheet(snapshot: Snapshot, sheet: Sheet) -> Bool {
  snapshot.jars == sheet.jars
    and holds(snapshot.dried, sheet.stain.specks)
    and snapshot.drops.size == sheet.drops.size
    and every index in 0..sheet.drops.size { holds_drop(snapshot.drops[index], sheet.drops[index]) }
}

pub fn Sheet.in_jar(self, pigment: Pigment) -> Size { @jars[Int(pigment)] }

pub fn Sheet.afloat(self) -> Int {
  claim never panics

  // The sum can't overflow, since there are only so many specks.
  proof counts_add_up(@drops)
  prove floating_on(self) <= Pigment.all.sum(pigment => pigment.supply)

  @drops.sum(drop => drop.specks.size)
}

proof fn counts_add_up(drops: [Drop]) {
  claim drops.sum(drop => drop.specks.size) == Pigment.all.sum(pigment => afloat_in(drops, pigment))

  if drops.last() is some(drop) {
    // It's so of the last drop, and by induction of the others.
    tallies_add_up(drop.specks)
    counts_add_up(drops[..drops.size - 1])
  }
}

// How many more specks may be set afloat.
pub fn Sheet.room_afloat(self) -> Int {
  claim never panics

  max(most_afloat - @afloat(), 0)
}

pub data Count { pigment: Pigment, in_jar: Int, afloat: Int, dried: Int }

pub fn Sheet.count(self, pigment: Pigment) -> Count {
  claim result.in_jar + result.afloat + result.dried == pigment.supply
  claim result.afloat == afloat_in(@drops, pigment)
    and result.dried == tally(@stain.specks, pigment)

  Count {
    pigment,
    in_jar: @in_jar(pigment),
    afloat: count_afloat(@drops, pigment),
    dried: @stain.count(pigment),
  }
}

fn count_afloat(drops: [Drop], pigment: Pigment) -> Int {
  proved require afloat_in(drops, pigment) <= 1_000_000
  claim result == afloat_in(drops, pigment)
  claim never panics

  prove every end in 0..=drops.size {
    0 <= afloat_in(drops[..end], pigment) <= afloat_in(drops, pigment)
  }

  drops.sum(drop => drop.specks.count(speck => speck.pigment == pigment))
}

// Places a drop, with as many of these specks as the jars have and the water covers.
pub fn Sheet.place(edit self, take water: Water, wanted: [Speck]) {
  claim @drops.size == old @drops.size + 1 and identical(@drops[..old @drops.size], old @drops[..])
  claim identical(@stain, old @stain)
  claim identical(@drops[old @drops.size].water, water)
  claim floating_on(self) <= floating_on(old self) + wanted.size
  claim floating_on(self) == floating_on(old self) + @drops[old @drops.size].specks.size
  spec covers_all = every speck in wanted { (old water).depth_at(speck.at) >= speck.size }
  claim every pigment: Pigment {
    if covers_all {
      tally(@drops[old @drops.size].specks, pigment)
        == min(tally(wanted, pigment), (old self).in_jar(pigment))
    }
  }

  var drop = Drop(water)
  for speck in wanted {
    if @jars[Int(speck.pigment)] > 0 and drop.take_in(speck) { @jars[Int(speck.pigment)] -= 1 }
  }

  @drops.push(drop)
}

// Sets afloat in a drop as many of these specks as the jars have and its water covers.
pub fn Sheet.sprinkle(edit self, index: Size, wanted: [Speck]) {
  require index < @drops.size
  spec before = old @drops[index]
  claim only_adds_specks(index, old self, self)
  claim floating_on(self) <= floating_on(old self) + wanted.size
  spec covers_all = every speck in wanted { before.water.depth_at(speck.at) >= speck.size }
  spec has_all = every pigment: Pigment { tally(wanted, pigment) <= (old self).in_jar(pigment) }
  claim if covers_all and has_all { @drops[index].specks == before.specks + wanted }

  for done, speck in wanted {
    invariant if covers_all and has_all {
      @drops[index].specks == before.specks + wanted[..done] and every pigment: Pigment {
        @in_jar(pigment) == (old self).in_jar(pigment) - tally(wanted[..done], pigment)
      }
    }

    prove tally(wanted[..done], speck.pigment) < tally(wanted, speck.pigment)
    if @jars[Int(speck.pigment)] > 0 and @drops[index].take_in(speck) {
      @jars[Int(speck.pigment)] -= 1
    }
  }
}

// The drop whose water is deepest here, unless the paper here is dry.
pub fn Sheet.drop_at(self, at: Point) -> Size? {
  claim (result is not none) == is_wet_at(self, at)
  claim if result is some(index) { index < @drops.size and @drops[index].water.depth_at(at) > 0 }

  var found: Size? = none, deepest = 0
  for index, drop in @drops {
    invariant (found is none) == (deepest == 0) and deepest >= 0

    depth = drop.water.depth_at(at)
    if depth > deepest { (found, deepest) = (index, depth) }
  }

  found
}

// Dries one drop by one tick.
pub fn Sheet.dry(edit self, index: Size, air: Breeze, loss: Size, moves: [Move]) {
  require index < @drops.size, moves.size == @drops[index].specks.size
  spec before = old @drops[index].water
  claim settled_under(before, old @stain, @stain)
  claim keeps_sizes(old @drops[index], old @stain, @drops[index], @stain)
  claim @drops.size == old @drops.size and @drops[index].water.center == before.center
  claim @drops[index].water.volume == max(before.volume - loss, 0)
  claim floating_on(self) <= floating_on(old self)
  claim changes_only(index, old @drops, @drops) and @jars == old @jars
  claim every speck in @stain.specks[old @stain.specks.size..] {
    was_under_water(speck, old @drops[index])
  }

  claim every ray in 0..ray_count {
    if @drops[index].water.edge[ray] < before.edge[ray] {
      edge.overcomes(edge.pull(before, air, ray), old @stain, before, ray)
    }
  }

  @drops[index].dry(edit @stain, air, loss, moves)
}

// Sets a dried speck afloat again, if the drop's water covers it.
pub fn Sheet.lift(edit self, dried: Size, index: Size) -> Bool {
  require dried < @stain.specks.size, index < @drops.size
  spec speck = old @stain.specks[dried]
  claim result == (@drops[index].water.depth_at(speck.at) >= speck.size)
  claim has_same_water(old @drops, @drops)
  claim changes_only(index, old @drops, @drops) and @jars == old @jars
  claim floating_on(self) == floating_on(old self) + if result { 1 } else { 0 }
  claim if not result { identical(self, old self) }

  // That one speck goes from the paper to the water, and no other is moved, made or lost.
  claim if result {
    is_permutation(@stain.specks + [speck], old @stain.specks)
      and @drops[index].specks == old @drops[index].specks + [speck]
  }

  // Soaking relies on this, as it works backward through the stain.
  claim @stain.specks[..dried] == (old @stain.specks)[..dried]

  if not @drops[index].take_in(@stain.specks[dried]) { return false }
  _ = @stain.lift(dried)
  true
}

// Returns up to this many of a drop's specks to their jars.
pub fn Sheet.draw_up(edit self, index: Size, count: Size) {
  require index < @drops.size
  spec before = old @drops[index].specks
  claim has_same_water(old @drops, @drops)
  claim identical(@stain, old @stain) and changes_only(index, old @drops, @drops)
  claim @drops[index].specks == before[..max(before.size - count, 0)]
  claim floating_on(self) <= floating_on(old self)

  for _ in 0..count {
    speck = @drops[index].give_up() else return
    @jars[Int(speck.pigment)] += 1
  }
}

// Makes two drops into one, which goes last in the list.
pub fn Sheet.join(edit self, earlier: Size, later: Size) {
  require earlier < later < @drops.size
  spec before = old @drops
  spec last = before.size - 2
  claim @drops.size == old @drops.size - 1
  claim floating_on(self) <= floating_on(old self)
  claim is_joined_from(@drops[last], before[earlier], before[later])

  // The other drops are left alone.
  claim identical(
    @drops[..last],
    before[..earlier] + before[earlier + 1..later] + before[later + 1..],
  )

  // The stain gains just the specks that the joined water is too shallow for.
  claim @stain.specks
    == old @stain.specks
      + stranded(before[earlier].specks, @drops[last].water)
      + stranded(before[later].specks, @drops[last].water)

  // Each one that settles was under the water of its own drop.
  claim every speck in @stain.specks[old @stain.specks.size..] {
    was_under_water(speck, before[earlier]) or was_under_water(speck, before[later])
  }

  other = @drops.remove(later)
  one = @drops.remove(earlier)
  @drops.push(merge(one, other, edit @stain))
}

// A drop that has no depth left has no specks left either, so nothing is lost with it.
pub fn Sheet.forget_dried_drops(edit self) {
  claim identical(@drops, (old @drops).filter(drop => drop.water.height > 0))
  claim identical(@stain, old @stain)
  claim floating_on(self) <= floating_on(old self)

  @drops.retain(drop => drop.water.height > 0)
}

pub spec fn is_wet_at(sheet: Sheet, at: Point) -> Bool {
  any drop in sheet.drops { drop.water.depth_at(at) > 0 }
}

// This drop may have more specks. No water is added, and no edge or earlier speck has moved.
pub spec fn only_adds_specks(index: Int, before: Sheet, after: Sheet) -> Bool {
  identical(after.stain, before.stain)
    and has_same_water(before.drops, after.drops)
    and changes_only(index, before.drops, after.drops)
    and before.drops[index].specks.is_prefix_of(after.drops[index].specks)
}

spec fn has_same_water(before: [Drop], after: [Drop]) -> Bool {
  after.size == before.size
    and every index in 0..after.size { identical(after[index].water, before[index].water) }
}

spec fn changes_only(index: Int, before: [Drop], after: [Drop]) -> Bool {
  after.size == before.size
    and every other in 0..after.size { other == index or identical(after[other], before[other]) }
}

spec fn was_under_water(speck: Speck, drop: Drop) -> Bool {
  drop.specks.has(speck) and drop.water.depth_at(speck.at) >= speck.size
}
