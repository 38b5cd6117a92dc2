// Reads the pixels of a PNG that the page has saved. It knows only the kind that a canvas writes,
// with 8 bits each of red, green, blue and alpha, and no interlacing.
import test_tabs { TestColor }

pub type Png { pub readonly width: Int, pub readonly height: Int, rows: List<u8> }

pub fn Png.new(file: [u8]) -> Png {
  expect file[1..4] == "PNG" and file[24..29] == [8, 6, 0, 0, 0]
  var packed = List<u8>(), at = 8
  while at < file.size {
    size = number_at(file, at)
    if file[at + 4..at + 8] == "IDAT" { packed.extend(file[at + 8..at + 8 + size]) }
    at += size + 12
  }

  var png = Png { width: number_at(file, 16), height: number_at(file, 20), rows: inflate(packed) }
  expect png.rows.size == png.height * png.row_size()
  png.unfilter()
  png
}

pub fn Png.color_at(self, x: Int, y: Int) -> TestColor {
  at = y * @row_size() + 1 + 4 * x
  TestColor { r: @rows[at], g: @rows[at + 1], b: @rows[at + 2], a: @rows[at + 3] }
}

fn number_at(file: [u8], at: Int) -> Int { file.be32(at) else panic("the file is cut short") }

fn Png.row_size(self) -> Int { 1 + 4 * @width }

// A row's first byte says how the others were guessed from their neighbors.
fn Png.unfilter(edit self) {
  size = @row_size()
  for y in 0..@height {
    filter = @rows[y * size]
    for x in 1..size {
      at = y * size + x
      left: Int = if x > 4 { @rows[at - 4] } else { 0 }
      above: Int = if y > 0 { @rows[at - size] } else { 0 }
      corner: Int = if x > 4 and y > 0 { @rows[at - size - 4] } else { 0 }
      guess = match filter {
        0 => 0
        1 => left
        2 => above
        3 => (left + above) / 2
        else => nearer(left + above - corner, left, nearer(left + above - corner, above, corner))
      }

      @rows[at] = u8.wrap(guess + @rows[at])
    }
  }
}

fn nearer(to: Int, one: Int, other: Int) -> Int {
  if (to - one).abs() <= (to - other).abs() { one } else { other }
}

// The rest undoes zlib's compression, as RFC 1951 describes it.
type Bits { bytes: [u8], at: Int }

fn Bits.number(edit self, count: Int) -> Int {
  var value = 0
  for place in 0..count {
    value += ((Int(@bytes[@at / 8]) >> (@at % 8)) & 1) << place
    @at += 1
  }

  value
}

// A Huffman code, which gives the symbol for each string of bits that has a 1 put before it.
fn code_of(lengths: [Int]) -> Map<Int, Int> {
  var code = Map<Int, Int>(), next = 1
  for length in 1..=15 {
    next *= 2
    for symbol, its_length in lengths {
      if its_length != length { continue }
      code[next] = symbol
      next += 1
    }
  }

  code
}

fn Bits.symbol(edit self, code: Map<Int, Int>) -> Int {
  var seen = 1
  loop {
    seen = 2 * seen + @number(1)
    if code.get(seen) is some(symbol) { return symbol }
  }
}

// A block's own codes, for its bytes and lengths, and for its distances.
fn Bits.codes(edit self) -> (Map<Int, Int>, Map<Int, Int>) {
  (symbols, distances, steps) = (@number(5) + 257, @number(5) + 1, @number(4) + 4)
  var step_lengths = List.filled(19, 0), lengths = List<Int>()
  for step in [16, 17, 18, 0, 8, 7, 9, 6, 10, 5, 11, 4, 12, 3, 13, 2, 14, 1, 15][..steps] {
    step_lengths[step] = @number(3)
  }

  step_code = code_of(step_lengths)
  while lengths.size < symbols + distances {
    step = @symbol(step_code)
    lengths += match step {
      16 => List.filled(3 + @number(2), lengths[lengths.size - 1])
      17 => List.filled(3 + @number(3), 0)
      18 => List.filled(11 + @number(7), 0)
      else => [step]
    }
  }

  (code_of(lengths[..symbols]), code_of(lengths[symbols..]))
}

// Lengths and distances come in groups of symbols, and each group takes one more bit than the last.
fn Bits.amount(edit self, symbol: Int, group: Int) -> Int {
  if symbol < group { return symbol }
  extra = symbol / group - 1
  ((group + symbol % group) << extra) + @number(extra)
}

fn inflate(packed: [u8]) -> List<u8> {
  var bits = Bits { bytes: packed, at: 16 }, out = List<u8>(), is_last = false
  while not is_last {
    is_last = bits.number(1) == 1
    match bits.number(2) {
      0 => {
        bits.at = bits.at.ceil_div(8) * 8
        size = bits.number(32) & 0xffff
        for _ in 0..size { out.push(u8(bits.number(8))) }
      }
      1 => {
        lengths = [8].repeat(144) + [9].repeat(112) + [7].repeat(24) + [8].repeat(8)
        bits.unpack(edit out, (code_of(lengths), code_of([5].repeat(30))))
      }
      else => {
        codes = bits.codes()
        bits.unpack(edit out, codes)
      }
    }
  }

  out
}

fn Bits.unpack(edit self, edit out: List<u8>, codes: (Map<Int, Int>, Map<Int, Int>)) {
  loop {
    symbol = @symbol(codes.0)
    if symbol == 256 { return }
    if symbol < 256 {
      out.push(u8(symbol))
      continue
    }

    length = if symbol == 285 { 258 } else { 3 + @amount(symbol - 257, 4) }
    distance_symbol = @symbol(codes.1)
    distance = 1 + @amount(distance_symbol, 2)
    for _ in 0..length { out.push(out[out.size - distance]) }
  }
}
