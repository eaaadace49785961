// Time passes: drops soak the stain, run together and dry, and Auto drip takes its turns.
part of world

pub const steps_per_second = 60
const blooming_steps = 22

export fn World.step(edit self, air: Breeze) {
  claim never panics except [drop.too_old, merging.too_much_water]
  claim terminates

  // Time and air take no pigment off the paper. Only the dripper's turn can do that.
  claim has_same_jars(old @sheet, @sheet)

  @was_lift_held_back = false
  if @sheet.drops.is_empty() { return }
  @kept_with = none
  for index in 0..@sheet.drops.size { @soak(index) }
  while @touching_drops() is some((earlier, later)) { @join(earlier, later) }
  for index in 0..@sheet.drops.size { @dry(index, air) }
  @sheet.forget_dried_drops()
}

// Whether, in the last step, the limit on floating specks kept a drop from lifting one.
export fn World.is_too_wet_to_lift(self) -> Bool {
  claim never panics
  claim terminates

  @was_lift_held_back
}

// Gives the dripper its turn. `shown` is the width and height of the paper that's in view.
export fn World.leave_alone(edit self, shown: Vector) {
  claim never panics
  claim terminates

  @dripper.step(edit @sheet, shown, edit @rng)
  @kept_with = none
}

fn World.soak(edit self, index: Size) {
  require index < @sheet.drops.size

  soaked = soaking.soak(edit @sheet, index, edit @rng)
  @unseen.lifted.append(soaked.lifted.map(pack))
  if soaked.is_held_back { @was_lift_held_back = true }
}

fn World.join(edit self, earlier: Size, later: Size) {
  require earlier < later < @sheet.drops.size

  dried_before = @sheet.stain.specks.size
  @sheet.join(earlier, later)
  @unseen.settled.append(@sheet.stain.specks[dried_before..].map(pack))
}

fn World.touching_drops(self) -> (Size, Size)? {
  for later, drop in @sheet.drops {
    for earlier in 0..later {
      if are_ready_to_join(@sheet.drops[earlier], drop) { return (earlier, later) }
    }
  }

  none
}

// A drop that falls into another spreads through it first, so that its color blooms.
fn are_ready_to_join(one: Drop, other: Drop) -> Bool {
  smaller_age = if one.water.radius < other.water.radius { one.age } else { other.age }
  smaller_age >= blooming_steps and merging.are_touching(one.water, other.water)
}

fn World.dry(edit self, index: Size, air: Breeze) {
  require index < @sheet.drops.size

  var loss = currents.evaporation(@sheet.drops[index].water, air)
  if @dripper.is_soaked_rinse(@sheet.drops[index]) { loss *= 9 }
  moves = currents.moves(@sheet.drops[index], @sheet.stain, air, edit @rng)
  dried_before = @sheet.stain.specks.size
  @sheet.dry(index, air, loss, moves)
  @unseen.settled.append(@sheet.stain.specks[dried_before..].map(pack))
}
