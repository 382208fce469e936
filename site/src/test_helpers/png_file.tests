// Reads the PNG files that a canvas writes, so that a test can look at a download. It's as plain as
// can be, and panics at anything else. The format is in RFC 2083, and its compression in RFC 1951.
import codec
import test_tabs { TestColor }
import cursor/low_bits { Reader }

pub type Picture { pub readonly width: Int, pub readonly height: Int, bytes: List<u8> }

// Each row is one byte for its filter, and then four for each pixel.
pub fn Picture.color_at(self, x: Int, y: Int) -> TestColor {
  at = y * (1 + 4 * @width) + 1 + 4 * x
  TestColor { r: @bytes[at], g: @bytes[at + 1], b: @bytes[at + 2], a: @bytes[at + 3] }
}

fn number_at(file: [u8], at: Int) -> Int { file.be32(at) else panic("the file is cut short") }

pub fn read_png(file: [u8]) -> Picture {
  if file[1..4] != "PNG".bytes or file[24..29] != [8, 6, 0, 0, 0] { panic("it isn't an RGBA PNG") }
  var packed = List<u8>(), at = 8
  while at < file.size {
    size = number_at(file, at)
    if file[at + 4..at + 8] == "IDAT".bytes { packed.extend(file[at + 8..at + 8 + size]) }
    at += 12 + size
  }

  width = number_at(file, 16)
  var bytes = inflate(packed[2..]) catch _ { panic("the pixels are cut short") }
  unfilter(edit bytes, 1 + 4 * width)
  Picture { width, height: number_at(file, 20), bytes }
}

// Each byte was saved as its difference from a guess, which the row's filter chooses.
fn unfilter(edit bytes: [u8], row_size: Int) {
  for row in 0..bytes.size by row_size {
    for at in row + 1..row + row_size {
      left: Int = if at > row + 4 { bytes[at - 4] } else { 0 }
      up: Int = if row > 0 { bytes[at - row_size] } else { 0 }
      corner: Int = if at > row + 4 and row > 0 { bytes[at - row_size - 4] } else { 0 }
      guess = match bytes[row] {
        0 => 0
        1 => left
        2 => up
        3 => (left + up) / 2
        else => [left, up, corner].min_by(byte => (left + up - corner - byte).abs()) else 0
      }

      bytes[at] = u8.wrap(guess + bytes[at])
    }
  }
}

// A Huffman code: for each length, the symbols whose codes are that long.
type Code { symbols: List<List<Int>> }

fn Code.new(lengths: [Int]) -> Code {
  var symbols = List.filled(16, List<Int>())
  for symbol, length in lengths { symbols[length].push(symbol) }
  Code { symbols }
}

fn Code.read(self, edit bits: Reader) -> Int {
  var rank = 0
  for length in 1..16 {
    rank = 2 * rank + bits.unsigned(1)
    if rank < @symbols[length].size { return @symbols[length][rank] }
    rank -= @symbols[length].size
  }

  panic("no symbol has that code")
}

fn inflate(packed: [u8]) -> List<u8> {
  var bits = low_bits.reader(packed), out = List<u8>()
  loop {
    is_last = bits.unsigned(1) == 1
    kind = bits.unsigned(2)
    if kind == 0 {
      _ = bits.align()
      for _ in 0..bits.unsigned(32) % 65536 { out.push(u8(bits.unsigned(8))) }
    } else {
      (literals, distances) = if kind == 1 { fixed_codes() } else { read_codes(edit bits) }
      inflate_block(edit bits, literals, distances, edit out)
    }

    if is_last { return out }
  }
}

fn fixed_codes() -> (Code, Code) {
  lengths = List.filled(144, 8) + List.filled(112, 9) + List.filled(24, 7) + List.filled(8, 8)
  (Code(lengths), Code(List.filled(30, 5)))
}

fn read_codes(edit bits: Reader) -> (Code, Code) {
  literal_count = 257 + bits.unsigned(5)
  distance_count = 1 + bits.unsigned(5)
  order = [16, 17, 18, 0, 8, 7, 9, 6, 10, 5, 11, 4, 12, 3, 13, 2, 14, 1, 15]
  var length_lengths = List.filled(order.size, 0)
  for i in 0..4 + bits.unsigned(4) { length_lengths[order[i]] = bits.unsigned(3) }

  code = Code(length_lengths)
  var lengths = List<Int>()
  while lengths.size < literal_count + distance_count {
    match code.read(edit bits) {
      16 => lengths.grow_by(3 + bits.unsigned(2), lengths[lengths.size - 1])
      17 => lengths.grow_by(3 + bits.unsigned(3), 0)
      18 => lengths.grow_by(11 + bits.unsigned(7), 0)
      length => lengths.push(length)
    }
  }

  (Code(lengths[..literal_count]), Code(lengths[literal_count..]))
}

fn inflate_block(edit bits: Reader, literals: Code, distances: Code, edit out: List<u8>) {
  loop {
    symbol = literals.read(edit bits)
    if symbol == 256 { return }
    if symbol < 256 {
      out.push(u8(symbol))
      continue
    }

    length = if symbol == 285 { 258 } else { 3 + read_rest(edit bits, symbol - 257, 4) }
    distance = 1 + read_rest(edit bits, distances.read(edit bits), 2)
    for _ in 0..length { out.push(out[out.size - distance]) }
  }
}

// Symbols come in groups, and each group after the second takes one more bit to finish its number.
fn read_rest(edit bits: Reader, symbol: Int, group: Int) -> Int {
  if symbol < group { return symbol }
  extra = symbol / group - 1
  ((group + symbol % group) << extra) + bits.unsigned(extra)
}

test "a small PNG reads back as its pixels" {
  // Its five rows use the five filters, and the pixel at (x, y) is (40x, 50y, 9xy, 255).
  text = "iVBORw0KGgoAAAANSUhEUgAAAAMAAAAFCAYAAACAcVaiAAAAOklEQVR4nGNgYGD4rwHEAUDMyGAE4nAy"
    + "gDATkMPAYMQJxEIMzAwpDA0ikkIMIpLiDCxgGaASBgYhBgBHrAd42dC50wAAAABJRU5ErkJggg=="
  picture = read_png(codec.from_base64(text) else [])
  expect picture.width == 3 and picture.height == 5
  for y in 0..5 {
    for x in 0..3 {
      expect picture.color_at(x, y) == TestColor { r: 40 * x, g: 50 * y, b: 9 * x * y, a: 255 }
    }
  }
}
