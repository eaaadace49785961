// The painter's acts: the steps, and Undo and Redo. A pinch has a part of its own.
part of world

// Returns false if the sheet is too wet for the drop.
export fn World.place_drop(edit self, recipe: Recipe, at: Point) -> Bool {
  claim never panics
  claim terminates
  claim result == fits(recipe, old @sheet)
  claim if result { has_fallen_whole(recipe, old @sheet, @sheet) }
  claim if result { is_step_from(old @sheet, old @history, @history) }
  claim if not result { identical(self, old self) }

  if not recipe.has_room_on(@sheet) { return false }
  @begin_step()
  @dripper.stand_aside()
  recipe.let_fall(edit @sheet, at, edit @rng)
}

// Takes a fresh sheet, with full jars.
export fn World.start_over(edit self, seed: Int) {
  claim never panics
  claim terminates
  claim is_step_from(old @sheet, old @history, @history)

  @begin_step()
  (@sheet, @rng, @dripper) = (Sheet(), random.new(seed), Dripper())
  @unseen = Scene { starts_bare: true }
}

// Call this as the painter switches the dripper on.
export fn World.begin_auto_drip(edit self) {
  claim never panics
  claim terminates
  claim is_step_from(@sheet, old @history, @history) and identical(@sheet, old @sheet)

  @begin_step()
}

// Call this before a press blows its first air. That does nothing to a dry sheet, so it's no step.
export fn World.begin_blowing(edit self) {
  claim never panics
  claim terminates
  claim identical(@sheet, old @sheet)
  claim if @sheet.drops.is_empty() {
    identical(self, old self)
  } else {
    is_step_from(@sheet, old @history, @history)
  }

  if not @sheet.drops.is_empty() { @begin_step() }
}

fn World.begin_step(edit self) {
  claim is_step_from(@sheet, old @history, @history)
    and identical(@sheet, old @sheet)
    and @kept_with is none

  @history.record(@sheet)
  (@kept_with, @has_acted) = (none, true)
}

// These two return false, and change nothing, if there's nothing to do.
export fn World.undo(edit self) -> Bool {
  claim never panics
  claim terminates
  claim result == old @history.can_undo()
  claim if result { is_undo(old @sheet, @sheet, old @history, @history) }
  claim if not result { identical(self, old self) }

  @retrace(:back)
}

export fn World.redo(edit self) -> Bool {
  claim never panics
  claim terminates
  claim result == old @history.can_redo()
  claim if result { is_redo(@sheet, old @history, @history) }
  claim if not result { identical(self, old self) }

  @retrace(:forward)
}

type Direction = back | forward

fn World.retrace(edit self, direction: Direction) -> Bool {
  is_possible = if direction == :back { @history.can_undo() } else { @history.can_redo() }
  if not is_possible { return false }
  @make_way()
  @has_acted = true
  if direction == :back { @history.undo(edit @sheet) } else { @history.redo(edit @sheet) }
  true
}

// Forgets what was planned for this sheet, since another is about to come back in its place.
fn World.make_way(edit self) {
  claim identical(@sheet, old @sheet) and @unseen.starts_bare and @kept_with is none

  @dripper.stand_aside()
  (@unseen, @kept_with) = (Scene { starts_bare: true }, none)
}

// Whether there's been a step, an Undo or a Redo since this was last called.
export fn World.report_act(edit self) -> Bool {
  claim never panics
  claim terminates
  claim result == old @has_acted and not @has_acted

  replace(edit @has_acted, false)
}

export fn World.can_undo_and_redo(self) -> (Bool, Bool) {
  claim never panics
  claim terminates

  (@history.can_undo(), @history.can_redo())
}
