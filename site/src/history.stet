// The sheets that Undo and Redo bring back.
import extra/undo
import ./sheet { Sheet, Snapshot, floating_on, holds_sheet }

const most_steps = 20

// A snapshot that was taken of this very sheet. Nothing else can get into a history.
type Version { snapshot: Snapshot, sheet: ProofOnly<Sheet> }
  claim holds_sheet(@snapshot, @sheet) and floating_on(@sheet) <= 80_000

fn Version.of(sheet: Sheet) -> Version {
  proved require floating_on(sheet) <= 80_000
  claim identical(result.sheet, sheet)

  Version { snapshot: sheet.snapshot(), sheet: proof_only(sheet) }
}

fn Version.restored(self) -> Sheet {
  claim identical(result, @sheet)

  Sheet.of(@snapshot) else panic("a real sheet keeps the rules")
}

pub type History { versions: undo.History<Version> }
  claim @versions.max_steps == 20

// The next Undo would bring back this sheet, whatever is on the paper by then.
pub spec fn undoes_to(history: History, sheet: Sheet) -> Bool {
  history.can_undo() and every now: Version { identical(undone(history, now).sheet, sheet) }
}

pub spec fn redoes_to(history: History, sheet: Sheet) -> Bool {
  history.can_redo() and every now: Version { identical(redone(history, now).sheet, sheet) }
}

spec fn undone(history: History, now: Version) -> Version {
  var versions = history.versions, version = now
  versions.undo(edit version)
  version
}

spec fn redone(history: History, now: Version) -> Version {
  var versions = history.versions, version = now
  versions.redo(edit version)
  version
}

pub fn History.new() -> History {
  claim not result.has_steps()

  History { versions: undo.History<Version>.new(most_steps) }
}

pub fn History.can_undo(self) -> Bool { @versions.can_undo() }

pub fn History.can_redo(self) -> Bool { @versions.can_redo() }

// Once a step has been taken, there's always one to undo or to redo.
pub fn History.has_steps(self) -> Bool { @can_undo() or @can_redo() }

// Call this just before a step changes the sheet.
pub fn History.record(edit self, sheet: Sheet) {
  proved require floating_on(sheet) <= 80_000
  claim undoes_to(self, sheet) and not @can_redo()

  @versions.record(Version.of(sheet))
}

// These two return false, and change nothing, if there's nothing to do.
pub fn History.undo(edit self, edit sheet: Sheet) -> Bool {
  proved require floating_on(sheet) <= 80_000
  claim result == old @can_undo() and floating_on(sheet) <= 80_000
  claim if result { undoes_to(old self, sheet) and redoes_to(self, old sheet) }
  claim if not result { identical(self, old self) and identical(sheet, old sheet) }

  if not @can_undo() { return false }
  var version = Version.of(sheet)
  @versions.undo(edit version)
  sheet = version.restored()
  true
}

pub fn History.redo(edit self, edit sheet: Sheet) -> Bool {
  proved require floating_on(sheet) <= 80_000
  claim result == old @can_redo() and floating_on(sheet) <= 80_000
  claim if result { redoes_to(old self, sheet) and undoes_to(self, old sheet) }
  claim if not result { identical(self, old self) and identical(sheet, old sheet) }

  if not @can_redo() { return false }
  var version = Version.of(sheet)
  @versions.redo(edit version)
  sheet = version.restored()
  true
}
