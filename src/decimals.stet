// Short decimals, kept exactly in four bytes each, and read from text with vectors.
import masks

// The digits, as a whole number, and below them six bits for the power of ten.
pub type Code = u32

const exponent_bits = 6
const digits_limit = 1 << (32 - exponent_bits)
const least_exponent = -48

// The powers of ten are products of these, since a list of eight fits in one vector.
const fine_powers: [F64; 8] = [1.0, 1e1, 1e2, 1e3, 1e4, 1e5, 1e6, 1e7]
const coarse_powers: [F64; 8] = [1e-48, 1e-40, 1e-32, 1e-24, 1e-16, 1e-8, 1.0, 1e8]

// Returns the code for `digits` times ten to the `exponent`, if there is one. Zero's is always 0.
pub fn code_of(digits: Int, exponent: Int) -> Code? {
  if digits == 0 { return 0 }
  power = exponent - least_exponent
  if not (0 < digits < digits_limit and 0 <= power < 1 << exponent_bits) { return none }
  u32((digits << exponent_bits) | power)
}

// Returns the nearest float, which is what reading the decimal's text would give.
pub fn exact(code: Code) -> F64 {
  F64.from_decimal(code >> exponent_bits, Int(code % (1 << exponent_bits)) + least_exponent)
}

// Like `exact`, but for a vector's lane, and the last two bits may differ.
pub inline fn near(code: u64) -> F64 {
  F64(Int(code >> exponent_bits)) * fine_powers[Int(code & 7)] * coarse_powers[Int((code >> 3) & 7)]
}

// Stands for a cell that `scan` has left to its caller. No number has this code.
pub const unread: Code = 1

// `scan` looks at this many bytes on each side of its cells, whatever they are.
pub const margin = 64

// A cell is read from the `window_size` bytes that end with it, and `lanes` cells at a time.
const window_size = 16
const lanes = 16

// How many cells are copied before asking if there are more. It's above the usual count in 64
// bytes, so that the answer is easy to predict.
const burst = 10

// About this many windows are copied before any is read, so they stay in the level 1 cache.
const batch = 512

// Returns the codes of the cells in `text[start..end]`, padded with zeros, or none if there aren't
// `count` of them. A cell is `unread` unless it's empty, or looks like 12, 0.034 or 5.6e-07.
pub fn scan(text: [u8], start: Size, end: Size, count: Size) -> List<[Code; lanes]>? {
  require margin <= start <= end <= text.size - margin, text[start - 1] == ','

  var windows = [u8(0); (batch + 64 + lanes) * window_size]
  var blocks = List<[Code; lanes]>(), at = start, waiting: Size = 0
  blocks.reserve_exact(count.ceil_div(lanes))
  while at <= end {
    (at, waiting) = copy_windows(text, at, end, edit windows, waiting)
    ready = waiting - waiting % lanes
    read_windows(windows[..ready * window_size], edit blocks)
    waiting -= ready
    windows.copy_items(ready * window_size, 0, waiting * window_size)
  }

  if blocks.size * lanes + waiting != count { return none }
  if waiting > 0 {
    windows[waiting * window_size..lanes * window_size].fill(',')
    read_windows(windows[..lanes * window_size], edit blocks)
  }

  blocks
}

// Replaces each `unread` code by that of `number_in(column)`. Stops and returns false at a number
// that has none.
pub fn fill_unread<E>(edit blocks: [[Code; lanes]], number_in: fn(Size) -> F64 fails E) -> Bool {
  for block, edit codes in blocks {
    for lane, edit code in codes {
      if code != unread { continue }
      (digits, exponent) = number_in(block * lanes + lane).decimal_digits() else return false
      code = code_of(digits, exponent) else return false
    }
  }

  true
}

pub simd fn has_unread(blocks: [[Code; lanes]]) -> Bool {
  var found: u16 = 0
  for codes in blocks { found |= masks.bitmask_x16(lane => codes[lane] == unread) }
  found != 0
}

// Adds a batch of windows to the `waiting` ones. Returns where it stopped, and how many there are.
simd fn copy_windows(
  text: [u8],
  start: Size,
  end: Size,
  edit windows: [u8],
  waiting: Size,
) -> (Size, Size) {
  require margin <= start, end <= text.size - margin
  require windows.size >= (batch + 64 + lanes) * window_size

  var at = start, found = waiting
  while at <= end and found < batch {
    nearby = text[at - window_size..at + 64]
    var ends = masks.bitmask_x64(k => nearby[window_size + k] == ',')
    if end - at < 64 {
      last = u64(1) << (end - at)
      ends = (ends & (last - 1)) | last
    }

    var next = found
    found += ends.count_ones()
    while ends != 0 {
      edit copies = windows[next * window_size..(next + burst) * window_size]
      for k in 0..burst {
        offset = masks.first_set_bit(ends)
        copies.chunk(k, window_size).copy_from(nearby[offset..offset + window_size])
        ends = masks.clear_first_set_bit(ends)
      }

      next += burst
    }

    at += 64
  }

  (at, found)
}

simd fn read_windows(windows: [u8], edit blocks: List<[Code; lanes]>) {
  first = blocks.size
  blocks.grow_by(windows.size / (lanes * window_size), [0; lanes])
  for block, edit codes in blocks[first..] {
    bytes = windows.chunk(block, lanes * window_size)
    var words = [u32(0); 4 * lanes], commas = [u8(0); 2 * lanes]
    for word in 0..4 * lanes { words[word] = bytes.load_le32(4 * word) }
    for part in 0..4 {
      commas.store_le64(8 * part, masks.bitmask_x64(k => bytes[64 * part + k] == ','))
    }

    var sizes = [u32(0); lanes]
    for lane in 0..lanes {
      sizes[lane] = u32((u32(commas.load_le16(2 * lane)) << 16).leading_zeros())
    }

    for lane in 0..lanes {
      codes[lane] = read_window(
        words[4 * lane],
        words[4 * lane + 1],
        words[4 * lane + 2],
        words[4 * lane + 3],
        sizes[lane],
      )
    }
  }
}

const each_byte: u32 = 0x0101_0101
const all_bits = u32.max_value()

// Reads the last `size` of 16 bytes, which are given as four little-endian words. It has no loops,
// and each `if` only picks a value, so that it can run in a vector's lane.
inline fn read_window(first: u32, second: u32, third: u32, last: u32, size: u32) -> Code {
  a = digits_in(first, size, 12)
  b = digits_in(second, size, 8)
  c = digits_in(third, size, 4)
  d = digits_in(last, size, 0)

  // An exponent is the whole of the last word. What comes before it is `far near high low`.
  marker = (d | 0x20) <<% 16
  is_negative = marker == (u32('e' ^ 0x10) << 16) | (u32('-' ^ '0') << 24)
  has_exponent = is_negative | (marker == (u32('e' ^ 0x10) << 16) | (u32('+' ^ '0') << 24))
  exponent = if has_exponent { d >> 16 } else { 0 }
  far = if has_exponent { 0 } else { a }
  near = if has_exponent { a } else { b }
  high = if has_exponent { b } else { c }
  low = if has_exponent { c } else { d }

  // A point has bit 4 set, which no digit has. With no point, there are 128 bits after it.
  var after = bits_after_point(far)
  after = bits_after_point(near) + (if has_no_point(near) { after } else { 0 })
  after = bits_after_point(high) + (if has_no_point(high) { after } else { 0 })
  after = bits_after_point(low) + (if has_no_point(low) { after } else { 0 })
  point = (u32('.' ^ '0') << 24) >> Int(after & 24)
  through_point = all_bits >> Int(after & 24)
  low_digits = if after < 32 { low ^ point } else { low }
  high_digits = if after / 32 == 1 { high ^ point } else { high }
  near_digits = if after / 32 == 2 { near ^ point } else { near }
  far_digits = if after / 32 == 3 { far ^ point } else { far }

  // If it's among the last eight bytes, the digits before it move up to close the gap. Only zeros
  // may be left in front of those eight.
  low_moved = if after < 32 { through_point } else { 0 }
  high_moved = if after < 32 { all_bits } else if after < 64 { through_point } else { 0 }
  ones = (low & ~low_moved) | (((low <<% 8) | (high >> 24)) & low_moved)
  myriads = (high & ~high_moved) | (((high <<% 8) | (near >> 24)) & high_moved)
  false_point =
    (if after < 32 { low_digits } else { high_digits }) & (u32(0xff00_0000) >> Int(after & 24))
  leftover = far_digits | (if after < 64 { (near <<% 8) | false_point } else { near_digits })

  number = whole_number(myriads) * 10_000 + whole_number(ones)
  magnitude = i32(10 * (exponent & 0xff) + (exponent >> 8))
  places = i32((after / 8) % 16)
  power = u32.wrap((if is_negative { -magnitude } else { magnitude }) - places - least_exponent)

  symbols: u32 = (if has_exponent { 4 } else { 0 }) + (if after < 128 { 1 } else { 0 })
  faults = leftover
    | non_digits(ones)
    | non_digits(myriads)
    | non_digits(exponent)
    | (size / window_size)
    | (number / digits_limit)
    | (power >> exponent_bits)
    | (if size == symbols { size } else { 0 })

  code = if number == 0 { 0 } else { (number <<% exponent_bits) | power }
  if faults == 0 { code } else { unread }
}

// Turns a word's digits into their values, and whatever came before the cell into leading zeros.
// The word is followed by `later` bytes of the window.
inline fn digits_in(word: u32, size: u32, later: u32) -> u32 {
  partial = (word ^ ('0' * each_byte)) & ~(all_bits >> Int(8 * (size % 4)))
  if size >= later + 4 { word ^ ('0' * each_byte) } else if size >= later { partial } else { 0 }
}

inline fn has_no_point(digits: u32) -> Bool { digits & (0x10 * each_byte) == 0 }

inline fn bits_after_point(digits: u32) -> u32 {
  u32((digits & (0x10 * each_byte)).leading_zeros())
}

// Returns 0 unless a byte is above 9.
inline fn non_digits(bytes: u32) -> u32 { ((bytes +% 6 * each_byte) | bytes) & (0xf0 * each_byte) }

// Joins four digits, one to a byte. Each product adds neighbors, and what it carries out isn't
// used.
inline fn whole_number(digits: u32) -> u32 {
  twos = ((digits *% (1 + (10 << 8))) >> 8) & 0xff_00ff
  (twos *% (1 + (100 << 16))) >> 16
}
