// Random numbers that a seed repeats. Every speck rolls at every step, so this uses 32 bits, which
// a browser handles far more quickly than the 64 of std's generator.
import vectors
import ./point { Vector }

pub type Dice { state: u32 }

pub fn Dice.new(seed: Int) -> Dice { Dice { state: u32.wrap(seed) } }

// A number that's at least 0 and less than 1.
pub fn Dice.roll(edit self) -> F64 {
  @state = @state +% 0x9e3779b9
  once = (@state ^ (@state >> 16)) *% 0x21f0aaad
  twice = (once ^ (once >> 15)) *% 0x735a2d97
  F64(twice ^ (twice >> 15)) / 4_294_967_296.0
}

pub fn Dice.between(edit self, low: F64, high: F64) -> F64 { low + (high - low) * @roll() }

pub fn Dice.below(edit self, count: Int) -> Int {
  require count > 0

  (@roll() * F64(count)).to_int_clamped(0, count - 1)
}

// A step of up to `reach` each way, along both axes.
pub fn Dice.jiggle(edit self, reach: F64) -> Vector {
  x = @between(-reach, reach)
  vectors.vec2(x, @between(-reach, reach))
}
