// Sheets that are put by, one on top of another. Only the top one's stain is held whole.
import ./drop { PackedDrop }
import ./packing { Packed }
import ./patch { Patch }
import ./pigment { Pigment }
import ./sheet { Sheet, Snapshot, floating_on, holds_sheet }

// A snapshot that was taken of this very sheet. Nothing else can get into a pile.
pub type Version { snapshot: Snapshot, pub readonly sheet: ProofOnly<Sheet> }
  claim holds_sheet(@snapshot, @sheet) and floating_on(@sheet) <= 80_000

pub fn Version.of(sheet: Sheet) -> Version {
  proved require floating_on(sheet) <= 80_000
  claim identical(result.sheet, sheet)

  Version { snapshot: sheet.snapshot(), sheet: proof_only(sheet) }
}

pub fn Version.restore(self, edit sheet: Sheet) {
  claim identical(sheet, @sheet)

  // The old sheet goes first, so that the new one can have its memory.
  sheet = Sheet()
  sheet = Sheet.of(@snapshot) else panic("a real sheet keeps the rules")
}

// A version without its stain. `down` turns that stain into the one of the layer below.
type Layer { jars: List<Size>, drops: List<PackedDrop>, down: Patch, sheet: ProofOnly<Sheet> }
  where jars.size == Pigment.all.size
  claim holds_sheet(Snapshot { jars: @jars, drops: @drops, dried: @down.from }, @sheet)
  claim floating_on(@sheet) <= 80_000

pub type Pile { layers: List<Layer>, top_stain: Packed }
  claim if @layers.size > 0 { @layers[@layers.size - 1].down.from == @top_stain }
  claim every index in 1..@layers.size { @layers[index].down.to == @layers[index - 1].down.from }

// From the bottom up.
pub spec fn sheets_in(pile: Pile) -> [Sheet] { pile.layers.map(layer => layer.sheet) }

pub fn Pile.new() -> Pile {
  claim sheets_in(result).is_empty()

  Pile { layers: [], top_stain: Packed { places: [], kinds: [] } }
}

pub fn Pile.size(self) -> Size {
  claim result == sheets_in(self).size

  @layers.size
}

pub fn Pile.put(edit self, take version: Version) {
  claim identical(sheets_in(self), sheets_in(old self) + [old version.sheet])

  Version { snapshot, sheet } = take version
  Snapshot { jars, drops, dried } = take snapshot
  @layers.push(Layer { jars, drops, down: Patch.between(dried, @top_stain), sheet })
  @top_stain = dried
}

pub fn Pile.take_top(edit self) -> Version {
  proved require @size() > 0
  claim identical(sheets_in(self) + [result.sheet], sheets_in(old self))

  Layer { jars, drops, down, sheet } = @layers.pop() else panic("it isn't empty")
  below = down.apply_to(@top_stain)
  Version { snapshot: Snapshot { jars, drops, dried: replace(edit @top_stain, below) }, sheet }
}

pub fn Pile.forget_bottom(edit self) {
  proved require @size() > 0
  claim identical(sheets_in(self), sheets_in(old self)[1..])

  _ = @layers.remove(0)
}
