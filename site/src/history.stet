// The sheets that Undo and Redo bring back.
import ./stack { Stack, Version, sheets_in }
import ./sheet { Sheet, floating_on }

const most_steps = 20

// The sheet from just before each step is in `done` or in `undone`, and only ever moves between
// them. `left` has the sheet as it was at each Undo that can be reversed.
pub type History { done: Stack, undone: Stack, left: Stack }
  claim @undone.size() == @left.size() and @done.size() + @undone.size() <= 20

// The sheet from just before each step that's remembered, undone or not, with the oldest first.
pub spec fn starts(history: History) -> [Sheet] {
  sheets_in(history.done) + sheets_in(history.undone).reversed()
}

// The sheets that Redo would bring back, with the next one last.
pub spec fn redoable(history: History) -> [Sheet] { sheets_in(history.left) }

// How many of the steps haven't been undone.
spec fn steps_done(history: History) -> Int { starts(history).size - redoable(history).size }

// A step was taken from this sheet. Those that were undone are forgotten, and so is a 21st.
pub spec fn is_step_from(sheet: Sheet, before: History, after: History) -> Bool {
  done = steps_done(before)
  identical(starts(after), starts(before)[max(done - 19, 0)..done] + [sheet])
    and redoable(after).is_empty()
}

// The sheet `to` is the one from just before the latest step that wasn't yet undone.
pub spec fn is_undo(from: Sheet, to: Sheet, before: History, after: History) -> Bool {
  steps_done(before) > 0
    and identical(to, starts(before)[steps_done(before) - 1])
    and identical(starts(after), starts(before))
    and identical(redoable(after), redoable(before) + [from])
}

// The sheet `to` is the one that the Undo left, and no step's start is disturbed.
pub spec fn is_redo(to: Sheet, before: History, after: History) -> Bool {
  identical(redoable(after) + [to], redoable(before)) and identical(starts(after), starts(before))
}

pub fn History.new() -> History {
  claim not result.has_steps()

  History { done: Stack(), undone: Stack(), left: Stack() }
}

pub fn History.can_undo(self) -> Bool {
  claim result == (steps_done(self) > 0)

  @done.size() > 0
}

pub fn History.can_redo(self) -> Bool {
  claim result == not redoable(self).is_empty()

  @undone.size() > 0
}

// Once a step has been taken, there's always one to undo or to redo.
pub fn History.has_steps(self) -> Bool { @can_undo() or @can_redo() }

// Call this just before a step changes the sheet.
pub fn History.record(edit self, sheet: Sheet) {
  proved require floating_on(sheet) <= 80_000
  claim is_step_from(sheet, old self, self)

  (@undone, @left) = (Stack(), Stack())
  if @done.size() == most_steps { @done.forget_bottom() }
  @done.put(Version.of(sheet))
}

pub fn History.undo(edit self, edit sheet: Sheet) {
  proved require @can_undo() and floating_on(sheet) <= 80_000
  claim is_undo(old sheet, sheet, old self, self) and floating_on(sheet) <= 80_000

  @left.put(Version.of(sheet))
  start = @done.take_top()
  start.restore(edit sheet)
  @undone.put(start)
}

pub fn History.redo(edit self, edit sheet: Sheet) {
  proved require @can_redo()
  claim is_redo(sheet, old self, self) and floating_on(sheet) <= 80_000

  @done.put(@undone.take_top())
  @left.take_top().restore(edit sheet)
}
