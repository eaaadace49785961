// The specks that have dried on the paper, and the grip that they have on a drop's edge.
import ./packing { Packed, is_packed_from }
import ./pigment { Pigment }
import ./point { Point, is_between, paper_reach }
import ./speck { Speck, tally }
import ./water { Water }

// The paper is divided into square cells, to keep track of where specks have piled up.
const cell_width = 125
const cells_across = 2 * paper_reach / cell_width
const cell_count = cells_across * cells_across

// A row or a column of cells.
type Line = Int where 0 <= it < cells_across

// `packed` is always ready, since packing a full stain at each step and each keep would drop
// frames.
pub type Stain {
  pub readonly specks: List<Speck>,
  pub readonly packed: Packed,
  piles: List<Int>,
  tallies: List<Int>,
} where piles.size == cell_count and tallies.size == Pigment.all.size
  // Each pile is exactly the specks that lie in its cell, with their sizes added up.
  claim every cell in 0..cell_count { @piles[cell] == pile_of(@specks, cell) }
  claim every pigment: Pigment { @tallies[Int(pigment)] == tally(@specks, pigment) }
  claim is_packed_from(@packed, @specks)

spec fn pile_of(specks: [Speck], cell: Int) -> Int {
  specks.sum(speck => if cell_of(speck.at.x, speck.at.y) == cell { speck.size } else { 0 })
}

pub fn Stain.new() -> Stain {
  claim result.specks.is_empty()

  Stain {
    specks: [],
    packed: Packed.of([]),
    piles: List.filled(cell_count, 0),
    tallies: List.filled(Pigment.all.size, 0),
  }
}

// Brings back a stain whose specks had already dried.
pub fn Stain.of(take specks: List<Speck>) -> Stain {
  claim result.specks == old specks

  var piles = List.filled(cell_count, 0), tallies = List.filled(Pigment.all.size, 0)
  for speck in specks {
    piles[cell_of(speck.at.x, speck.at.y)] += speck.size
    tallies[Int(speck.pigment)] += 1
  }

  Stain { packed: Packed.of(specks), specks, piles, tallies }
}

// This is the only way for a speck to dry, so every caller has to show that the water it leaves is
// at least as deep as the speck is large.
pub fn Stain.settle(edit self, speck: Speck, water: Water) {
  proved require water.depth_at(speck.at) >= speck.size
  claim @specks == old @specks + [speck]

  @specks.push(speck)
  @packed.push(speck)
  @piles[cell_of(speck.at.x, speck.at.y)] += speck.size
  @tallies[Int(speck.pigment)] += 1
}

// Takes a speck off the paper. The last speck takes its place in the list.
pub fn Stain.lift(edit self, index: Size) -> Speck {
  require index < @specks.size
  claim result == old @specks[index]
  claim is_permutation(@specks + [result], old @specks)
  claim @specks[..index] == (old @specks)[..index]
  claim every pigment: Pigment {
    tally(@specks, pigment) + tally([result], pigment) == tally(old @specks, pigment)
  }

  speck = @specks.swap_remove(index)
  @packed.swap_remove(index)
  @piles[cell_of(speck.at.x, speck.at.y)] -= speck.size
  @tallies[Int(speck.pigment)] -= 1
  speck
}

pub fn Stain.count(self, pigment: Pigment) -> Int {
  claim result == tally(@specks, pigment)

  @tallies[Int(pigment)]
}

// The sizes of the specks in this point's cell, added up.
pub fn Stain.pile_at(self, at: Point) -> Int { @piles[cell_of(at.x, at.y)] }

// How hard the deposit holds an edge at this point. Each speck nearby adds less than the last did,
// so that even a heavy ring lets go in the end.
pub fn Stain.grip_at(self, at: Point) -> Int {
  claim 0 <= result < greatest_grip

  // A real deposit always has a hold, or the rule about retreating would be an empty one.
  claim if pile_of(@specks, cell_of(at.x, at.y)) >= 250 { result >= 45 }

  @grip_in(line_of(at.x), line_of(at.y))
}

// The hardest that it holds an edge anywhere between these points.
pub fn Stain.grip_between(self, from: Point, to: Point) -> Int {
  claim 0 <= result < greatest_grip
  claim every at: Point {
    if is_between(at, from, to) { @grip_at(at) <= result }
  }

  (left, right) = (line_of(min(from.x, to.x) - 1), line_of(max(from.x, to.x) + 1))
  (top, bottom) = (line_of(min(from.y, to.y) - 1), line_of(max(from.y, to.y) + 1))
  var hardest = 0
  for row in top..=bottom {
    for column in left..=right {
      invariant every y in top..row {
        every x in left..=right { @grip_in(x, y) <= hardest }
      }

      invariant every x in left..column { @grip_in(x, row) <= hardest }

      hardest = max(hardest, @grip_in(column, row))
    }
  }

  hardest
}

fn Stain.grip_in(self, column: Line, row: Line) -> Int {
  claim 0 <= result < greatest_grip
  claim if @piles[row * cells_across + column] >= 250 { result >= 45 }

  // No pile is negative, so the sum is at least the cell's own once that has been added.
  prove every cell in 0..cell_count { @piles[cell] >= 0 }
  spec own = @piles[row * cells_across + column]
  var nearby = 0
  for down in -1..=1 {
    invariant nearby >= if down > 0 { own } else { 0 }

    for across in -1..=1 {
      invariant nearby >= if down > 0 or (down == 0 and across > 0) { own } else { 0 }

      nearby += @piles[nearest_line(row + down) * cells_across + nearest_line(column + across)]
    }
  }

  // This is greatest_grip * nearby / (nearby + half_grip_pile), in a form that can't overflow.
  greatest_grip - (greatest_grip * half_grip_pile).ceil_div(nearby + half_grip_pile)
}

pub const greatest_grip = 90
const half_grip_pile = 250

fn cell_of(x: Int, y: Int) -> Int { line_of(y) * cells_across + line_of(x) }

fn line_of(coordinate: Int) -> Line {
  (coordinate.clamp(-paper_reach, paper_reach - 1) + paper_reach) / cell_width
}

fn nearest_line(line: Int) -> Line { line.clamp(0, cells_across - 1) }
