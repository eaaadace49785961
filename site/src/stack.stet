// Sheets that are put by, one on top of another. Only the top one's stain is held whole.
import ./drop { PackedDrop }
import ./packing { Packed }
import ./patch { Patch }
import ./pigment { Pigment }
import ./sheet { Sheet, Snapshot, floating_on, holds_sheet }

// A snapshot that was taken of this very sheet. Nothing else can get into a stack.
pub type Version { snapshot: Snapshot, pub readonly sheet: ProofOnly<Sheet> }
  claim holds_sheet(@snapshot, @sheet) and floating_on(@sheet) <= 80_000

pub fn Version.of(sheet: Sheet) -> Version {
  proved require floating_on(sheet) <= 80_000
  claim identical(result.sheet, sheet)

  Version { snapshot: sheet.snapshot(), sheet: proof_only(sheet) }
}

pub fn Version.restore(self, edit sheet: Sheet) {
  claim identical(sheet, @sheet)

  // The old sheet goes first, so that the new one can have its memory.
  sheet = Sheet()
  sheet = Sheet.of(@snapshot) else panic("a real sheet keeps the rules")
}

// A version without its stain. `down` turns that stain into the one of the entry below.
type Entry { jars: List<Size>, drops: List<PackedDrop>, down: Patch, sheet: ProofOnly<Sheet> }
  where jars.size == Pigment.all.size
  claim holds_sheet(Snapshot { jars: @jars, drops: @drops, dried: @down.from }, @sheet)
  claim floating_on(@sheet) <= 80_000

pub type Stack { entries: List<Entry>, top_stain: Packed }
  claim if @entries.size > 0 { @entries[@entries.size - 1].down.from == @top_stain }
  claim every index in 1..@entries.size { @entries[index].down.to == @entries[index - 1].down.from }

// From the bottom up.
pub spec fn sheets_in(stack: Stack) -> [Sheet] { stack.entries.map(entry => entry.sheet) }

pub fn Stack.new() -> Stack {
  claim sheets_in(result).is_empty()

  Stack { entries: [], top_stain: Packed { places: [], kinds: [] } }
}

pub fn Stack.size(self) -> Size {
  claim result == sheets_in(self).size

  @entries.size
}

pub fn Stack.put(edit self, take version: Version) {
  claim identical(sheets_in(self), sheets_in(old self) + [old version.sheet])

  Version { snapshot, sheet } = take version
  Snapshot { jars, drops, dried } = take snapshot
  @entries.push(Entry { jars, drops, down: Patch.between(dried, @top_stain), sheet })
  @top_stain = dried
}

pub fn Stack.take_top(edit self) -> Version {
  proved require @size() > 0
  claim identical(sheets_in(self) + [result.sheet], sheets_in(old self))

  Entry { jars, drops, down, sheet } = @entries.pop() else panic("it isn't empty")
  below = down.apply_to(@top_stain)
  Version { snapshot: Snapshot { jars, drops, dried: replace(edit @top_stain, below) }, sheet }
}

pub fn Stack.forget_bottom(edit self) {
  proved require @size() > 0
  claim identical(sheets_in(self), sheets_in(old self)[1..])

  _ = @entries.remove(0)
}
