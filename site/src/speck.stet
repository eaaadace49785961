// One grain of pigment.
import ./pigment { Pigment }
import ./point { Point }

pub type SpeckSize = Int where 1 <= it <= 100

pub data Speck { pigment: Pigment, size: SpeckSize, at: Point }

// How many of these specks are of this pigment.
pub spec fn tally(specks: [Speck], pigment: Pigment) -> Int {
  specks.count(speck => speck.pigment == pigment)
}

pub proof fn tallies_add_up(specks: [Speck]) {
  claim specks.size == Pigment.all.sum(pigment => tally(specks, pigment))

  if specks.size > 0 { tallies_add_up(specks[..specks.size - 1]) }
}
