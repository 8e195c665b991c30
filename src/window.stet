// Reads one cell in a vector's lane, and says what its bytes have to mean.
part of decimals

// Bytes are counted back from the end of the text, which is the top of a little-endian word.
spec fn byte_of(word: u32, back: Int) -> u32 {
  if back == 0 {
    word >> 24
  } else if back == 1 {
    (word >> 16) & 0xff
  } else if back == 2 {
    (word >> 8) & 0xff
  } else {
    word & 0xff
  }
}

spec fn byte_in(first: u32, second: u32, third: u32, last: u32, back: Int) -> u32 {
  if back < 4 { return byte_of(last, back) }
  if back < 8 { return byte_of(third, back - 4) }
  if back < 12 { return byte_of(second, back - 8) }
  if back < 16 { byte_of(first, back - 12) } else { 0 }
}

// A cell is the last `size` bytes of these words.
type Cell { first: u32, second: u32, third: u32, last: u32, size: u32 }

// Gives a digit's value, and more than 9 for any other byte. A cell has zeros in front of it.
spec fn Cell.byte(self, back: Int) -> u32 {
  if back < 16 and back < @size { byte_in(@first, @second, @third, @last, back) ^ '0' } else { 0 }
}

spec fn Cell.has(self, back: Int, symbol: u32) -> Bool { @byte(back) == symbol ^ '0' }

spec fn Cell.has_exponent(self) -> Bool {
  (@has(3, 'e') or @has(3, 'E')) and (@has(2, '+') or @has(2, '-'))
}

spec fn Cell.exponent(self) -> Int {
  magnitude = 10 * Int(@byte(1)) + Int(@byte(0))
  if not @has_exponent() { 0 } else if @has(2, '-') { -magnitude } else { magnitude }
}

// Like `byte`, for what comes before the exponent.
spec fn Cell.figure(self, back: Int) -> u32 {
  if @has_exponent() { @byte(back + 4) } else { @byte(back) }
}

// Like `figure`, but skips the point. `point` is its place, or 16 if there's none.
spec fn Cell.digit(self, back: Int, point: u32) -> u32 {
  if back < point { @figure(back) } else { @figure(back + 1) }
}

spec fn Cell.four_digits(self, back: Int, point: u32) -> Int {
  1000 * @digit(back + 3, point)
    + 100 * @digit(back + 2, point)
    + 10 * @digit(back + 1, point)
    + @digit(back, point)
}

// Whether the point is at `point`, and the rest is eight digits with only zeros in front.
spec fn Cell.has_digits(self, point: u32) -> Bool {
  (point == 16 or (point < 16 and @figure(point) == '.' ^ '0')) and every back in 0..16 {
    @digit(back, point) <= if back < 8 { 9 } else { 0 }
  }
}

// A cell that fills its window may have lost its start. One that isn't empty needs a digit.
spec fn Cell.is_number(self, point: u32) -> Bool {
  symbols = (if @has_exponent() { 4 } else { 0 }) + (if point < 16 { 1 } else { 0 })
  @size < 16
    and (@size == 0 or @size > symbols)
    and @has_digits(point)
    and (not @has_exponent() or (@byte(1) <= 9 and @byte(0) <= 9))
}

// Whether the cell spells a number, and this is exactly that number's code.
spec fn Cell.has_code(self, code: Code, point: u32) -> Bool {
  @is_number(point)
    and code_of(
      10_000 * @four_digits(4, point) + @four_digits(0, point),
      @exponent() - Int(point % 16),
    ) == code
}

const each_byte: u32 = 0x0101_0101
const all_bits = u32.max_value()

// Reads the last `size` of 16 bytes, which are given as four little-endian words. It has no loops,
// and each `if` only picks a value, so that it can run in a vector's lane.
inline fn read_window(first: u32, second: u32, third: u32, last: u32, size: u32) -> Code {
  spec cell = Cell { first, second, third, last, size }
  claim result == unread or any point: u32 { cell.has_code(result, point) }

  a = digits_in(first, size, 12)
  b = digits_in(second, size, 8)
  c = digits_in(third, size, 4)
  d = digits_in(last, size, 0)

  // From here on, nothing depends on the bytes that came before the cell.
  prove every back in 0..16 { byte_in(a, b, c, d, back) == cell.byte(back) } by { cases back }

  // An exponent is the whole of the last word. What comes before it is `far near high low`.
  marker = (d | 0x20) <<% 16
  is_negative = marker == (u32('e' ^ 0x10) << 16) | (u32('-' ^ '0') << 24)
  has_exponent = is_negative | (marker == (u32('e' ^ 0x10) << 16) | (u32('+' ^ '0') << 24))
  exponent = if has_exponent { d >> 16 } else { 0 }
  far = if has_exponent { 0 } else { a }
  near = if has_exponent { a } else { b }
  high = if has_exponent { b } else { c }
  low = if has_exponent { c } else { d }

  prove has_exponent == cell.has_exponent()
  prove every back in 0..16 { byte_in(far, near, high, low, back) == cell.figure(back) }

  Digits { myriads, ones, after, leftover } = remove_point(far, near, high, low)
  number = whole_number(myriads) * 10_000 + whole_number(ones)
  magnitude = i32(10 * (exponent & 0xff) + (exponent >> 8))
  places = i32((after / 8) % 16)
  power = u32.wrap((if is_negative { -magnitude } else { magnitude }) - places - least_exponent)

  symbols: u32 = (if has_exponent { 4 } else { 0 }) + (if after < 128 { 1 } else { 0 })
  faults = leftover
    | non_digits(ones)
    | non_digits(myriads)
    | non_digits(exponent)
    | (size / window_size)
    | (number / digits_limit)
    | (power >> exponent_bits)
    | (if size == symbols { size } else { 0 })

  code = if number == 0 { 0 } else { (number <<% exponent_bits) | power }
  prove if faults == 0 {
    leftover == 0
      and non_digits(ones) == 0
      and non_digits(myriads) == 0
      and non_digits(exponent) == 0
      and number < digits_limit
      and power < 64
      and size < 16
      and (size == 0 or size != symbols)
  }

  spec point = after / 8
  prove if faults == 0 { cell.has_digits(point) }
  prove if faults == 0 and has_exponent { cell.byte(0) <= 9 and cell.byte(1) <= 9 }
  prove if faults == 0 { size >= symbols }
  prove if faults == 0 { cell.is_number(point) }
  prove if faults == 0 {
    Int(power) == cell.exponent() - Int(point % 16) - least_exponent
  }

  prove if faults == 0 {
    number == 10_000 * cell.four_digits(4, point) + cell.four_digits(0, point)
  }

  if faults == 0 { code } else { unread }
}

// A number's last eight digits, and how many bits came after its point. `leftover` is 0 unless
// there was more than zeros and a point besides.
type Digits { myriads: u32, ones: u32, after: u32, leftover: u32 }

inline fn remove_point(far: u32, near: u32, high: u32, low: u32) -> Digits {
  claim result.after <= 128
  claim if result.leftover == 0 {
    every back in 0..16 {
      if back == result.after / 8 { byte_in(far, near, high, low, back) == '.' ^ '0' }
    }
  }

  claim if result.leftover == 0 {
    every back in 0..16 {
      byte_in(0, 0, result.myriads, result.ones, back)
        == if back < result.after / 8 {
          byte_in(far, near, high, low, back)
        } else {
          byte_in(far, near, high, low, back + 1)
        }
    }
  }

  // A point has bit 4 set, which no digit has. With no point, there are 128 bits after it.
  var after = bits_after_point(far)
  after = bits_after_point(near) + (if has_no_point(near) { after } else { 0 })
  after = bits_after_point(high) + (if has_no_point(high) { after } else { 0 })
  after = bits_after_point(low) + (if has_no_point(low) { after } else { 0 })
  point = (u32('.' ^ '0') << 24) >> Int(after & 24)
  through_point = all_bits >> Int(after & 24)
  low_digits = if after < 32 { low ^ point } else { low }
  high_digits = if after / 32 == 1 { high ^ point } else { high }
  near_digits = if after / 32 == 2 { near ^ point } else { near }
  far_digits = if after / 32 == 3 { far ^ point } else { far }

  // If it's among the last eight bytes, the digits before it move up to close the gap. Only zeros
  // may be left in front of those eight.
  low_moved = if after < 32 { through_point } else { 0 }
  high_moved = if after < 32 { all_bits } else if after < 64 { through_point } else { 0 }
  ones = (low & ~low_moved) | (((low <<% 8) | (high >> 24)) & low_moved)
  myriads = (high & ~high_moved) | (((high <<% 8) | (near >> 24)) & high_moved)
  false_point =
    (if after < 32 { low_digits } else { high_digits }) & (u32(0xff00_0000) >> Int(after & 24))
  leftover = far_digits | (if after < 64 { (near <<% 8) | false_point } else { near_digits })

  Digits { myriads, ones, after, leftover }
}

// Turns a word's digits into their values, and whatever came before the cell into leading zeros.
// The word is followed by `later` bytes of the window.
inline fn digits_in(word: u32, size: u32, later: u32) -> u32 {
  proved require later % 4 == 0 and later <= 12
  claim every back in 0..4 {
    byte_of(result, back) == if later + back < size { byte_of(word, back) ^ '0' } else { 0 }
  }

  partial = (word ^ ('0' * each_byte)) & ~(all_bits >> Int(8 * (size % 4)))
  if size >= later + 4 { word ^ ('0' * each_byte) } else if size >= later { partial } else { 0 }
}

inline fn has_no_point(digits: u32) -> Bool { digits & (0x10 * each_byte) == 0 }

inline fn bits_after_point(digits: u32) -> u32 {
  u32((digits & (0x10 * each_byte)).leading_zeros())
}

// Returns 0 unless a byte is above 9.
inline fn non_digits(bytes: u32) -> u32 {
  claim (result == 0) == every back in 0..4 { byte_of(bytes, back) <= 9 }

  ((bytes +% 6 * each_byte) | bytes) & (0xf0 * each_byte)
}

// Joins four digits, one to a byte. Each product adds neighbors, and what it carries out isn't
// used.
inline fn whole_number(digits: u32) -> u32 {
  claim if non_digits(digits) == 0 {
    result
      == 1000 * byte_of(digits, 3)
        + 100 * byte_of(digits, 2)
        + 10 * byte_of(digits, 1)
        + byte_of(digits, 0)
  }

  twos = ((digits *% (1 + (10 << 8))) >> 8) & 0xff_00ff
  (twos *% (1 + (100 << 16))) >> 16
}
