// Reads the PNGs that the page makes, so that tests can look at them. It only knows 8-bit color
// without interlacing, which is what a canvas writes.
import codec
import cursor/low_bits { Reader }

pub type Color = (Int, Int, Int)

// Each row of `bytes` begins with the number of its filter.
pub type Picture {
  pub readonly width: Int,
  pub readonly height: Int,
  channels: Int,
  bytes: List<u8>,
}

pub fn Picture.at(self, x: Int, y: Int) -> Color {
  require 0 <= x < @width

  start = y * (@width * @channels + 1) + 1 + x * @channels
  if @channels == 4 and @bytes[start + 3] != 255 { panic("a printed page is opaque") }
  (Int(@bytes[start]), Int(@bytes[start + 1]), Int(@bytes[start + 2]))
}

pub fn decode(file: [u8]) -> Picture {
  channels = match (file[24], file[25], file[28]) {
    (8, 2, 0) => 3
    (8, 6, 0) => 4
    else => panic("a canvas doesn't write this kind of PNG")
  }

  var packed = List<u8>(), at = 8
  while at < file.size {
    size = number_at(file, at)
    if file[at + 4..].starts_with("IDAT") { packed.extend(file[at + 8..at + 8 + size]) }
    at += size + 12
  }

  (width, height) = (number_at(file, 16), number_at(file, 20))
  var bytes = inflate(packed[2..]) catch _ { panic("the PNG is cut short") }
  for y in 0..height { unfilter(edit bytes, y, width * channels + 1, channels) }
  Picture { width, height, channels, bytes }
}

fn number_at(file: [u8], at: Int) -> Int { Int(file.be32(at) else panic("the PNG is cut short")) }

fn unfilter(edit bytes: List<u8>, y: Int, stride: Int, channels: Int) {
  start = y * stride
  filter = bytes[start]
  for i in start + 1..start + stride {
    has_left = i > start + channels
    left = if has_left { Int(bytes[i - channels]) } else { 0 }
    above = if y > 0 { Int(bytes[i - stride]) } else { 0 }
    guess = match filter {
      0 => 0
      1 => left
      2 => above
      3 => (left + above) / 2
      else =>
        paeth(left, above, if has_left and y > 0 { Int(bytes[i - stride - channels]) } else { 0 })
    }

    bytes[i] = u8.wrap(bytes[i] + guess)
  }
}

fn paeth(left: Int, above: Int, corner: Int) -> Int {
  (to_left, to_above) = ((above - corner).abs(), (left - corner).abs())
  to_corner = (left + above - 2 * corner).abs()
  if to_left <= min(to_above, to_corner) { return left }
  if to_above <= to_corner { above } else { corner }
}

// A Huffman code, as the symbols whose codes have each length.
type Code { by_length: List<List<Int>> }

fn Code.new(lengths: [Int]) -> Code {
  var by_length = List.filled(16, List<Int>())
  for symbol, length in lengths { by_length[length].push(symbol) }
  Code { by_length }
}

fn Code.next(self, edit bits: Reader) -> Int {
  var rank = 0
  for symbols in @by_length[1..] {
    rank = 2 * rank + bits.unsigned(1)
    if rank < symbols.size { return symbols[rank] }
    rank -= symbols.size
  }

  panic("no symbol has this code")
}

// RFC 1951.
fn inflate(packed: [u8]) -> List<u8> {
  var bits = low_bits.reader(packed), bytes = List<u8>()
  loop {
    is_last = bits.unsigned(1) == 1
    match bits.unsigned(2) {
      0 => {
        _ = bits.align()
        for _ in 0..bits.unsigned(32) % 65536 { bytes.push(u8(bits.unsigned(8))) }
      }
      1 => inflate_block(edit bits, fixed_codes(), edit bytes)
      else => {
        codes = read_codes(edit bits)
        inflate_block(edit bits, codes, edit bytes)
      }
    }

    if is_last { return bytes }
  }
}

data Codes { symbols: Code, distances: Code }

fn fixed_codes() -> Codes {
  lengths = List.filled(144, 8) + List.filled(112, 9) + List.filled(24, 7) + List.filled(8, 8)
  Codes { symbols: Code(lengths), distances: Code(List.filled(30, 5)) }
}

const length_order = [16, 17, 18, 0, 8, 7, 9, 6, 10, 5, 11, 4, 12, 3, 13, 2, 14, 1, 15]

fn read_codes(edit bits: Reader) -> Codes {
  symbol_count = bits.unsigned(5) + 257
  distance_count = bits.unsigned(5) + 1
  var first_lengths = List.filled(19, 0), lengths = List<Int>()
  for i in 0..bits.unsigned(4) + 4 { first_lengths[length_order[i]] = bits.unsigned(3) }

  code = Code(first_lengths)
  while lengths.size < symbol_count + distance_count {
    (times, length) = match code.next(edit bits) {
      16 => (3 + bits.unsigned(2), lengths[lengths.size - 1])
      17 => (3 + bits.unsigned(3), 0)
      18 => (11 + bits.unsigned(7), 0)
      plain => (1, plain)
    }

    lengths.grow_by(times, length)
  }

  Codes { symbols: Code(lengths[..symbol_count]), distances: Code(lengths[symbol_count..]) }
}

fn inflate_block(edit bits: Reader, codes: Codes, edit bytes: List<u8>) {
  loop {
    symbol = codes.symbols.next(edit bits)
    if symbol == 256 { return }
    if symbol < 256 {
      bytes.push(u8(symbol))
      continue
    }

    length = if symbol == 285 { 258 } else { 3 + widened(symbol - 257, 4, edit bits) }
    distance_symbol = codes.distances.next(edit bits)
    distance = 1 + widened(distance_symbol, 2, edit bits)
    for _ in 0..length { bytes.push(bytes[bytes.size - distance]) }
  }
}

// After the first two groups, each group of symbols is followed by one more bit than the last.
fn widened(symbol: Int, group: Int, edit bits: Reader) -> Int {
  if symbol < 2 * group { return symbol }
  extra = symbol / group - 1
  ((group + symbol % group) << extra) + bits.unsigned(extra)
}

// Python's zlib packed this, and its rows use each of the five filters in turn.
const sample =
  "iVBORw0KGgoAAAANSUhEUgAAAAYAAAAKCAIAAAAYbLhkAAAAfUlEQVR42k2MsQnDMBREn22Bi/CbQAqBi4Cba5M6"
    + "oBU0ijOA1sga/uNknMhSCsNxPO7gAcxoISfY0E4eiKrTDV/RAyV8rBPRW/9h4vkNpovpah5Nd1M4Tmq8dYeS58JS"
    + "lEreCnvRwIem14o3vcazuMPE+xXMm17RvOvP4gN+fQwctWNLkuUAAAAASUVORK5CYII="

test "a PNG from another writer reads back" {
  picture = decode(codec.from_base64(sample) else panic("the sample is in base64"))
  expect (picture.width, picture.height) == (6, 10)
  for y in 0..10 {
    for x in 0..6 {
      expect picture.at(x, y) == (x * x * 7, y * 25, 40 * ((x + y) % 3))
    }
  }
}
