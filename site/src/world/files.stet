// The sheet and the mix as a file to keep, and back again.
part of world

spec fn is_file_of(file: [u8], sheet: Sheet, recipe: Recipe) -> Bool {
  Painting.read(file) is some(kept) and holds_sheet(kept.sheet, sheet) and kept.recipe == recipe
}

// Returns none if the painter has only watched, or if there's nothing new to keep. If the last file
// `was_lost`, it's made again.
export fn World.file_to_keep(edit self, recipe: Recipe, was_lost: Bool) -> List<u8>? {
  claim never panics
  claim terminates
  claim if result is some(file) { @history.has_steps() and is_file_of(file, @sheet, recipe) }
  claim if @history.has_steps() and (was_lost or old @kept_with != recipe) { result is not none }
  claim identical(@sheet, old @sheet)

  if not @history.has_steps() or (@kept_with == recipe and not was_lost) { return none }
  @kept_with = recipe
  Painting { sheet: @sheet.snapshot(), recipe }.file()
}

pub type Opened = painted(recipe: Recipe) | bare | unreadable

// Brings back a kept painting. The world is left as it was unless the result is `painted`.
export fn World.open(edit self, file: [u8]) -> Opened {
  claim never panics
  claim terminates
  claim if result is :painted(recipe) {
    is_file_of(file, @sheet, recipe)
  } else {
    identical(self, old self)
  }

  // Whatever a world could have kept comes back, speck for speck, unless it's bare.
  claim every sheet: Sheet {
    every recipe: Recipe {
      if is_file_of(file, sheet, recipe) and floating_on(sheet) <= 80_000 {
        if sheet.drops.size + sheet.stain.specks.size == 0 {
          result == :bare
        } else {
          result == Opened.painted(recipe: recipe) and identical(@sheet, sheet)
        }
      }
    }
  }

  kept = Painting.read(file) else return :unreadable
  sheet = Sheet.of(kept.sheet) else return :unreadable
  if sheet.drops.is_empty() and sheet.stain.specks.is_empty() { return :bare }
  @make_way()
  @sheet = sheet
  :painted(recipe: kept.recipe)
}
