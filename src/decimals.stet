// Short decimals, kept exactly in four bytes each, and read from text with vectors.
part window

import masks

// The digits, as a whole number, and below them six bits for the power of ten.
pub type Code = u32

const exponent_bits = 6
const digits_limit = 1 << (32 - exponent_bits)
const least_exponent = -48

// The powers of ten are products of these, since a list of eight fits in one vector.
const fine_powers: [F64; 8] = [1.0, 1e1, 1e2, 1e3, 1e4, 1e5, 1e6, 1e7]
const coarse_powers: [F64; 8] = [1e-48, 1e-40, 1e-32, 1e-24, 1e-16, 1e-8, 1.0, 1e8]

// Returns the code for `digits` times ten to the `exponent`, if there is one. Zero's is always 0.
pub fn code_of(digits: Int, exponent: Int) -> Code? {
  if digits == 0 { return 0 }
  power = exponent - least_exponent
  if not (0 < digits < digits_limit and 0 <= power < 1 << exponent_bits) { return none }
  u32((digits << exponent_bits) | power)
}

// Returns the nearest float, which is what reading the decimal's text would give.
pub fn exact(code: Code) -> F64 {
  F64.from_decimal(code >> exponent_bits, Int(code % (1 << exponent_bits)) + least_exponent)
}

// Like `exact`, but for a vector's lane, and the last two bits may differ.
pub inline fn near(code: u64) -> F64 {
  F64(Int(code >> exponent_bits)) * fine_powers[Int(code & 7)] * coarse_powers[Int((code >> 3) & 7)]
}

// Stands for a cell that `scan` has left to its caller. No number has this code.
pub const unread: Code = 1

// `scan` looks at this many bytes on each side of its cells, whatever they are.
pub const margin = 64

// A cell is read from the `window_size` bytes that end with it, and `lanes` cells at a time.
const window_size = 16
const lanes = 16

// How many cells are copied before asking if there are more. It's above the usual count in 64
// bytes, so that the answer is easy to predict.
const burst = 10

// About this many windows are copied before any is read, so they stay in the level 1 cache.
const batch = 512

// Returns the codes of the cells in `text[start..end]`, padded with zeros, or none if there aren't
// `count` of them. A cell is `unread` unless it's empty, or looks like 12, 0.034 or 5.6e-07.
pub fn scan(text: [u8], start: Size, end: Size, count: Size) -> List<[Code; lanes]>? {
  require margin <= start <= end <= text.size - margin, text[start - 1] == ','

  var windows = [u8(0); (batch + 64 + lanes) * window_size]
  var blocks = List<[Code; lanes]>(), at = start, waiting: Size = 0
  blocks.reserve_exact(count.ceil_div(lanes))
  while at <= end {
    (at, waiting) = copy_windows(text, at, end, edit windows, waiting)
    if blocks.size * lanes + waiting > count { return none }
    ready = waiting - waiting % lanes
    read_windows(windows[..ready * window_size], edit blocks)
    waiting -= ready
    windows.copy_items(ready * window_size, 0, waiting * window_size)
  }

  if blocks.size * lanes + waiting != count { return none }
  if waiting > 0 {
    windows[waiting * window_size..lanes * window_size].fill(',')
    read_windows(windows[..lanes * window_size], edit blocks)
  }

  blocks
}

// An `unread` code that got into the table would count as a purchase of nothing.
pub spec fn are_read(blocks: [[Code; lanes]]) -> Bool {
  every codes in blocks {
    every lane in 0..lanes { codes[lane] != unread }
  }
}

// Replaces each `unread` code by that of `number_in(column)`. Stops and returns false at a number
// that has none.
pub fn fill_unread<E>(edit blocks: [[Code; lanes]], number_in: fn(Size) -> F64 fails E) -> Bool {
  claim if succeeds and result { are_read(blocks) }

  for block, edit codes in blocks {
    for lane, edit code in codes {
      if code != unread { continue }
      (digits, exponent) = number_in(block * lanes + lane).decimal_digits() else return false
      code = code_of(digits, exponent) else return false
    }
  }

  true
}

pub simd fn has_unread(blocks: [[Code; lanes]]) -> Bool {
  claim result == not are_read(blocks)

  var found: u16 = 0
  for codes in blocks { found |= masks.bitmask_x16(lane => codes[lane] == unread) }
  found != 0
}

// Adds a batch of windows to the `waiting` ones. Returns where it stopped, and how many there are.
simd fn copy_windows(
  text: [u8],
  start: Size,
  end: Size,
  edit windows: [u8],
  waiting: Size,
) -> (Size, Size) {
  require margin <= start, end <= text.size - margin
  require windows.size >= (batch + 64 + lanes) * window_size

  var at = start, found = waiting
  while at <= end and found < batch {
    nearby = text[at - window_size..at + 64]
    var ends = masks.bitmask_x64(k => nearby[window_size + k] == ',')
    if end - at < 64 {
      last = u64(1) << (end - at)
      ends = (ends & (last - 1)) | last
    }

    var next = found
    found += ends.count_ones()
    while ends != 0 {
      edit copies = windows[next * window_size..(next + burst) * window_size]
      for k in 0..burst {
        offset = masks.first_set_bit(ends)
        copies.chunk(k, window_size).copy_from(nearby[offset..offset + window_size])
        ends = masks.clear_first_set_bit(ends)
      }

      next += burst
    }

    at += 64
  }

  (at, found)
}

simd fn read_windows(windows: [u8], edit blocks: List<[Code; lanes]>) {
  first = blocks.size
  blocks.grow_by(windows.size / (lanes * window_size), [0; lanes])
  for block, edit codes in blocks[first..] {
    bytes = windows.chunk(block, lanes * window_size)
    var words = [u32(0); 4 * lanes], commas = [u8(0); 2 * lanes]
    for word in 0..4 * lanes { words[word] = bytes.load_le32(4 * word) }
    for part in 0..4 {
      commas.store_le64(8 * part, masks.bitmask_x64(k => bytes[64 * part + k] == ','))
    }

    var sizes = [u32(0); lanes]
    for lane in 0..lanes {
      sizes[lane] = u32((u32(commas.load_le16(2 * lane)) << 16).leading_zeros())
    }

    for lane in 0..lanes {
      codes[lane] = read_window(
        words[4 * lane],
        words[4 * lane + 1],
        words[4 * lane + 2],
        words[4 * lane + 3],
        sizes[lane],
      )
    }
  }
}
