// Short decimals, kept exactly in four bytes each, and read from text with vectors.
import masks

// The digits, as a whole number, and below them six bits for the power of ten.
pub type Code = u32

const exponent_bits = 6
const digits_limit = 1 << (32 - exponent_bits)
const least_exponent = -48

// The powers of ten are products of these, since a list of eight fits in one vector.
const fine_powers: [F64; 8] = [1.0, 1e1, 1e2, 1e3, 1e4, 1e5, 1e6, 1e7]
const coarse_powers: [F64; 8] = [1e-48, 1e-40, 1e-32, 1e-24, 1e-16, 1e-8, 1.0, 1e8]

// Returns the code for `digits` times ten to the `exponent`, if there is one. Zero's is always 0.
pub fn code_of(digits: Int, exponent: Int) -> Code? {
  if digits == 0 { return 0 }
  power = exponent - least_exponent
  if not (0 < digits < digits_limit and 0 <= power < 1 << exponent_bits) { return none }
  u32((digits << exponent_bits) | power)
}

// Returns the nearest float, which is what reading the decimal's text would give.
pub fn exact(code: Code) -> F64 {
  F64.from_decimal(code >> exponent_bits, Int(code % (1 << exponent_bits)) + least_exponent)
}

// Like `exact`, but for a vector's lane, and the last two bits may differ.
pub inline fn near(code: u64) -> F64 {
  F64(Int(code >> exponent_bits)) * fine_powers[Int(code & 7)] * coarse_powers[Int((code >> 3) & 7)]
}

// Stands for a cell that a `Scanner` has left to its caller. No number has this code.
pub const unread: Code = 1

// A `Scanner` looks at this many bytes on each side of its cells, whatever they are.
pub const margin = 64

// A cell is read from the `window_size` bytes that end with it, and `lanes` cells at a time.
const window_size = 16
const lanes = 16

// How many cells are copied before asking if there are more. It's above the usual count in 64
// bytes, so that the answer is easy to predict.
const burst = 10

// Reads lines of `count` numbers with commas between them. A cell lies between two of the `bounds`.
pub type Scanner { count: Size, bounds: List<Int>, windows: List<u8> }

pub fn Scanner.new(count: Size) -> Scanner {
  room = count + lanes
  Scanner { count, bounds: List.filled(room + 1, 0), windows: List.filled(room * window_size, 0) }
}

// Returns the codes of the cells in `text[start..end]`, padded with zeros, or none if there are too
// many or too few. A cell is `unread` unless it's empty, or looks like 12, 0.034 or 5.6e-07.
pub fn Scanner.scan(edit self, text: [u8], start: Size, end: Size) -> List<[Code; lanes]>? {
  require margin <= start <= end <= text.size - margin

  if not find_cells(text, start, end, @count, edit @bounds, edit @windows) { return none }
  for extra in 1..lanes { @bounds[@count + extra] = end + extra }
  read_windows(@bounds, @windows, @count.ceil_div(lanes))
}

// Returns a cell of the line that was last scanned.
pub fn Scanner.cell(self, text: [u8], column: Size) -> [u8] {
  text[@bounds[column] + 1..@bounds[column + 1]]
}

// Replaces each `unread` code by that of `number_in(column)`. Stops and returns false at a number
// that has none.
pub fn fill_unread<E>(edit blocks: [[Code; lanes]], number_in: fn(Size) -> F64 fails E) -> Bool {
  if not has_unread(blocks) { return true }
  for block, edit codes in blocks {
    for lane, edit code in codes {
      if code != unread { continue }
      (digits, exponent) = number_in(block * lanes + lane).decimal_digits() else return false
      code = code_of(digits, exponent) else return false
    }
  }

  true
}

simd fn has_unread(blocks: [[Code; lanes]]) -> Bool {
  var found: u16 = 0
  for codes in blocks { found |= masks.bitmask_x16(lane => codes[lane] == unread) }
  found != 0
}

// Notes where each cell ends, and copies its window. Returns whether there are `count` cells.
simd fn find_cells(
  text: [u8],
  start: Size,
  end: Size,
  count: Size,
  edit bounds: [Int],
  edit windows: [u8],
) -> Bool {
  bounds[0] = start - 1
  var found: Size = 0
  for at in start..end + 1 by 64 {
    nearby = text[at - window_size..][..window_size + 64]
    var ends = masks.bitmask_x64(k => nearby[window_size + k] == ',')
    if end - at < 64 {
      last = u64(1) << (end - at)
      ends = (ends & (last - 1)) | last
    }

    var next = found
    found += ends.count_ones()
    if found > count { return false }
    while ends != 0 {
      edit new_bounds = bounds[next + 1..][..burst]
      edit new_windows = windows[next * window_size..][..burst * window_size]
      for k in 0..burst {
        offset = masks.first_set_bit(ends)
        new_bounds[k] = at + offset
        new_windows.chunk(k, window_size).copy_from(nearby[offset..offset + window_size])
        ends = masks.clear_first_set_bit(ends)
      }

      next += burst
    }
  }

  found == count
}

simd fn read_windows(bounds: [Int], windows: [u8], block_count: Size) -> List<[Code; lanes]> {
  var blocks = List<[Code; lanes]>()
  blocks.reserve_exact(block_count)
  for block in 0..block_count {
    edges = bounds[block * lanes..][..lanes + 1]
    bytes = windows.chunk(block, lanes * window_size)
    var words = [u64(0); 2 * lanes], sizes = [u64(0); lanes], codes = [Code(0); lanes]
    for word in 0..2 * lanes { words[word] = bytes.load_le64(8 * word) }
    for lane in 0..lanes { sizes[lane] = u64(edges[lane + 1] - edges[lane] - 1) }
    for lane in 0..lanes {
      codes[lane] = read_window(words[2 * lane], words[2 * lane + 1], sizes[lane])
    }

    blocks.push(codes)
  }

  blocks
}

const each_byte: u64 = 0x0101_0101_0101_0101
const all_bits = u64.max_value()

// Reads the last `size` of 16 bytes, which are given as two little-endian words. It has no loops,
// and each `if` only picks a value, so that it can run in a vector's lane.
inline fn read_window(first_word: u64, last_word: u64, size: u64) -> Code {
  // Digits become their values, and whatever came before the cell becomes leading zeros.
  outside = all_bits >> Int(8 * (size & 7))
  var front = first_word ^ ('0' * each_byte), back = last_word ^ ('0' * each_byte)
  front = if size < 8 { 0 } else { front & ~outside }
  back = if size < 8 { back & ~outside } else { back }

  // An exponent is the last four bytes, and is shifted out.
  marker = ((back >> 32) ^ 0x3030) | 0x20
  is_negative = marker & 0xffff == 'e' + 256 * '-'
  has_exponent = is_negative | (marker & 0xffff == 'e' + 256 * '+')
  exponent_digits = if has_exponent { back >> 48 } else { 0 }
  magnitude = Int(10 * (exponent_digits & 0xff) + (exponent_digits >> 8))
  back = if has_exponent { (back <<% 32) | (front >> 32) } else { back }
  front = if has_exponent { front <<% 32 } else { front }

  // A point has bit 4 set, which no digit has. If it's in the back word, the digits before it move
  // up to close the gap. Nothing may be left in front but zeros, or a point that wasn't in the
  // back.
  marks = back & (0x10 * each_byte)
  is_in_back = marks != 0
  has_point = is_in_back | (front != 0)
  bits_after = (if is_in_back { marks } else { front }).leading_zeros() & 56
  moved = if is_in_back { all_bits >> bits_after } else { 0 }
  digits = (back & ~moved) | (((back <<% 8) | (front >> 56)) & moved)
  point = if is_in_back { back & moved & ~(moved >> 8) } else { front }
  places = if has_point {
    bits_after / 8 + (if is_in_back { 0 } else { 8 })
  } else {
    0
  }

  number = whole_number(digits)
  power = (if is_negative { -magnitude } else { magnitude }) - places - least_exponent
  faults = non_digits(digits)
    | non_digits(exponent_digits)
    | (if has_point { point ^ ((u64('.' ^ '0') << 56) >> bits_after) } else { 0 })
    | (if is_in_back { front <<% 8 } else { 0 })
    | (size / window_size)
    | (number / digits_limit)

  symbols: u64 = (if has_exponent { 4 } else { 0 }) + (if has_point { 1 } else { 0 })
  is_valid = (faults == 0) & (power >= 0) & (power < 64) & ((size > symbols) | (size == 0))
  code = if number == 0 { 0 } else { (number << exponent_bits) | u64(power & 63) }
  u32.wrap(if is_valid { code } else { u64(unread) })
}

// Returns 0 unless a byte is above 9.
inline fn non_digits(bytes: u64) -> u64 {
  (((bytes & (0x0f * each_byte)) + 6 * each_byte) | bytes) & (0xf0 * each_byte)
}

// Joins eight digits, one to a byte, by twos and then by fours.
inline fn whole_number(digits: u64) -> u64 {
  twos = (digits & 0x000f_000f_000f_000f) * 10 + ((digits >> 8) & 0x000f_000f_000f_000f)
  fours = (twos & 0xff_0000_00ff) * 100 + ((twos >> 16) & 0xff_0000_00ff)
  (fours & 0xffff) * 10_000 + (fours >> 32)
}
