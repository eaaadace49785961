// One grain of pigment.
import ./pigment { Pigment }
import ./point { Point }

pub type SpeckSize = Int where 1 <= it <= 100

pub data Speck { pigment: Pigment, size: SpeckSize, at: Point }

// How many of these specks are of this pigment.
pub spec fn tally(specks: [Speck], pigment: Pigment) -> Int {
  specks.count(speck => speck.pigment == pigment)
}
