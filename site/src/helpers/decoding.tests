// A helper that reads the pixels of a PNG, as a browser writes one.
import test_tabs { TestColor }
import cursor/low_bits { Reader }

pub type Png { pub readonly width: Int, pub readonly height: Int, channels: Int, rows: List<u8> }

pub fn Png.read(file: [u8]) -> Png {
  expect file[..4] == [0x89, 'P', 'N', 'G'] and file[24] == 8
  var compressed = List<u8>(), at = 8
  while at < file.size {
    size = number_at(file, at)
    if file[at + 4..at + 8] == "IDAT".bytes { compressed.extend(file[at + 8..][..size]) }
    at += size + 12
  }

  var png = Png {
    width: number_at(file, 16),
    height: number_at(file, 20),
    channels: if file[25] == 6 { 4 } else { 3 },
    rows: inflate(compressed[2..]),
  }

  png.unfilter()
  png
}

pub fn Png.color(self, x: Int, y: Int) -> TestColor {
  at = y * (@width * @channels + 1) + 1 + x * @channels
  alpha = if @channels == 4 { @rows[at + 3] } else { 255 }
  TestColor { r: @rows[at], g: @rows[at + 1], b: @rows[at + 2], a: alpha }
}

fn number_at(file: [u8], at: Int) -> Int { Int(file.be32(at) else panic("the file is cut short")) }

// Each row begins with a byte that says how its values were guessed from their neighbors.
fn Png.unfilter(edit self) {
  stride = @width * @channels + 1
  for y in 0..@height {
    for x in 1..stride {
      at = y * stride + x
      left: Int = if x > @channels { @rows[at - @channels] } else { 0 }
      up: Int = if y > 0 { @rows[at - stride] } else { 0 }
      corner: Int = if x > @channels and y > 0 { @rows[at - stride - @channels] } else { 0 }
      guess = match @rows[y * stride] {
        0 => 0
        1 => left
        2 => up
        3 => (left + up) / 2
        else => [left, up, corner].min_by(it => (left + up - corner - it).abs()) else 0
      }

      @rows[at] = u8.wrap(guess + @rows[at])
    }
  }
}

fn inflate(data: [u8]) -> List<u8> {
  var bits = low_bits.reader(data), out = List<u8>()
  loop {
    is_last = bits.unsigned(1) == 1
    match bits.unsigned(2) {
      0 => copy_block(edit bits, edit out)
      1 => decode_block(edit bits, edit out, fixed_codes())
      else => {
        codes = read_codes(edit bits)
        decode_block(edit bits, edit out, codes)
      }
    }

    if is_last { return out }
  }
}

fn copy_block(edit bits: Reader, edit out: List<u8>) {
  _ = bits.align()
  size = bits.unsigned(16)
  bits.skip(16)
  for _ in 0..size { out.push(u8(bits.unsigned(8))) }
}

fn decode_block(edit bits: Reader, edit out: List<u8>, codes: (Code, Code)) {
  (symbols, distances) = codes
  loop {
    match symbols.next(edit bits) {
      256 => return
      symbol if symbol < 256 => out.push(u8(symbol))
      symbol => {
        length = if symbol == 285 { 258 } else { 3 + widened(symbol - 257, 4, edit bits) }
        back = 1 + widened(distances.next(edit bits), 2, edit bits)
        for _ in 0..length { out.push(out[out.size - back]) }
      }
    }
  }
}

// Lengths and distances come in groups, each of which takes one more extra bit than the last.
fn widened(symbol: Int, group: Int, edit bits: Reader) -> Int {
  if symbol < 2 * group { return symbol }
  extra = symbol / group - 1
  ((group + symbol % group) << extra) + bits.unsigned(extra)
}

fn fixed_codes() -> (Code, Code) {
  widths = List.filled(144, 8) + List.filled(112, 9) + List.filled(24, 7) + List.filled(8, 8)
  (Code.of(widths), Code.of(List.filled(30, 5)))
}

fn read_codes(edit bits: Reader) -> (Code, Code) {
  (symbols, distances, given) = (bits.unsigned(5) + 257, bits.unsigned(5) + 1, bits.unsigned(4) + 4)
  var widths = List.filled(19, 0)
  for symbol in [16, 17, 18, 0, 8, 7, 9, 6, 10, 5, 11, 4, 12, 3, 13, 2, 14, 1, 15][..given] {
    widths[symbol] = bits.unsigned(3)
  }

  code = Code.of(widths)
  widths.clear()
  while widths.size < symbols + distances {
    match code.next(edit bits) {
      16 => widths.grow_by(3 + bits.unsigned(2), widths[widths.size - 1])
      17 => widths.grow_by(3 + bits.unsigned(3), 0)
      18 => widths.grow_by(11 + bits.unsigned(7), 0)
      width => widths.push(width)
    }
  }

  (Code.of(widths[..symbols]), Code.of(widths[symbols..]))
}

// A Huffman code, as the symbols that take each number of bits.
type Code { by_width: List<List<Int>> }

fn Code.of(widths: [Int]) -> Code {
  var by_width = List.filled(16, List<Int>())
  for symbol, width in widths { by_width[width].push(symbol) }
  Code { by_width }
}

fn Code.next(self, edit bits: Reader) -> Int {
  var rank = 0
  for symbols in @by_width[1..] {
    rank = rank * 2 + bits.unsigned(1)
    if rank < symbols.size { return symbols[rank] }
    rank -= symbols.size
  }

  panic("no symbol has this code")
}
