// Time passes: drops soak the stain, run together and dry, and Auto drip takes its turns.
part of world

// Ticks are all the same length, however quickly the page's frames come.
pub const ticks_per_second = 60
const blooming_ticks = 22

export fn World.tick(edit self, air: Breeze) {
  claim never panics except [drop.too_old, merging.too_much_water]
  claim terminates

  // Time and air take no pigment off the paper. Only the dripper's turn can do that.
  claim has_same_jars(old @sheet, @sheet)

  @was_lift_held_back = false
  if @sheet.drops.is_empty() { return }
  @kept_with = none
  for index in 0..@sheet.drops.size { @soak(index) }
  @join_and_dry(air)
}

// Whether, in the last tick, the limit on floating specks kept a drop from lifting one.
export fn World.is_too_wet_to_lift(self) -> Bool {
  claim never panics
  claim terminates

  @was_lift_held_back
}

// Gives the dripper its turn. `shown` is the width and height of the paper that's in view.
export fn World.tick_auto_drip(edit self, shown: Vector) {
  claim never panics
  claim terminates

  @dripper.tick(edit @sheet, shown, edit @rng)
  @kept_with = none
}

fn World.soak(edit self, index: Size) {
  require index < @sheet.drops.size

  soaked = soaking.soak(edit @sheet, index, edit @rng)
  @unseen.lifted.append(soaked.lifted.map(to_dot))
  if soaked.is_held_back { @was_lift_held_back = true }
}

// Both only add to the end of the stain, so the next scene is told of their specks together.
fn World.join_and_dry(edit self, air: Breeze) {
  dried_before = @sheet.stain.specks.size
  join_touching_drops(edit @sheet)
  dry_drops(edit @sheet, @dripper, air, edit @rng)
  settled = @sheet.stain.specks[dried_before..]
  prove @sheet.stain.specks == old @sheet.stain.specks + settled
  @unseen.settled.append(settled.map(to_dot))
}

fn join_touching_drops(edit sheet: Sheet) {
  claim only_settles(old sheet, sheet)

  while touching_drops(sheet) is some((earlier, later)) { sheet.join(earlier, later) }
}

fn touching_drops(sheet: Sheet) -> (Size, Size)? {
  for later, drop in sheet.drops {
    for earlier in 0..later {
      if are_ready_to_join(sheet.drops[earlier], drop) { return (earlier, later) }
    }
  }

  none
}

// A drop that falls into another spreads through it first, so that its color blooms.
fn are_ready_to_join(one: Drop, other: Drop) -> Bool {
  smaller_age = if one.water.radius < other.water.radius { one.age } else { other.age }
  smaller_age >= blooming_ticks and merging.are_touching(one.water, other.water)
}

fn dry_drops(edit sheet: Sheet, dripper: Dripper, air: Breeze, edit rng: Rng) {
  claim only_settles(old sheet, sheet)

  for index in 0..sheet.drops.size {
    drop = sheet.drops[index]
    loss = currents.evaporation(drop.water, air) * dripper.drying_speed(drop)
    moves = currents.moves(drop, sheet.stain, air, edit rng)
    sheet.dry(index, air, loss, moves)
  }

  sheet.forget_dried_drops()
}

// No speck has been lifted or set afloat, and the jars are as they were.
spec fn only_settles(before: Sheet, after: Sheet) -> Bool {
  before.stain.specks.is_prefix_of(after.stain.specks)
    and floating_on(after) <= floating_on(before)
    and has_same_jars(before, after)
}
