// Sheets that are put by, one on top of another.
import ./sheet { Sheet, Snapshot, floating_on, holds_sheet }

// A snapshot that was taken of this very sheet. Nothing else can get into a pile.
type Layer { snapshot: Snapshot, sheet: ProofOnly<Sheet> }
  claim holds_sheet(@snapshot, @sheet) and floating_on(@sheet) <= 80_000

pub type Pile { layers: List<Layer> }

// From the bottom up.
pub spec fn sheets_in(pile: Pile) -> [Sheet] { pile.layers.map(layer => layer.sheet) }

pub fn Pile.new() -> Pile {
  claim sheets_in(result).is_empty()

  Pile { layers: [] }
}

pub fn Pile.size(self) -> Size {
  claim result == sheets_in(self).size

  @layers.size
}

pub fn Pile.put(edit self, sheet: Sheet) {
  proved require floating_on(sheet) <= 80_000
  claim identical(sheets_in(self), sheets_in(old self) + [sheet])

  @layers.push(Layer { snapshot: sheet.snapshot(), sheet: proof_only(sheet) })
}

pub fn Pile.top(self) -> Sheet {
  proved require @size() > 0
  claim identical(result, sheets_in(self)[@size() - 1]) and floating_on(result) <= 80_000

  Sheet.of(@layers[@layers.size - 1].snapshot) else panic("a real sheet keeps the rules")
}

pub fn Pile.forget_top(edit self) {
  proved require @size() > 0
  claim identical(sheets_in(self), sheets_in(old self)[..old @size() - 1])

  _ = @layers.pop()
}

pub fn Pile.forget_bottom(edit self) {
  proved require @size() > 0
  claim identical(sheets_in(self), sheets_in(old self)[1..])

  _ = @layers.remove(0)
}

pub fn Pile.move_top_to(edit self, edit other: Pile) {
  proved require @size() > 0
  spec before = sheets_in(old self)
  claim identical(sheets_in(self), before[..before.size - 1])
  claim identical(sheets_in(other), sheets_in(old other) + [before[before.size - 1]])

  other.layers.push(@layers.pop() else panic("it isn't empty"))
}
