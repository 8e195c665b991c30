// Short decimals, kept exactly in four bytes each.

// The digits, as a whole number, and below them six bits for the power of ten.
pub type Code = u32

const exponent_bits = 6
const digits_limit = 1 << (32 - exponent_bits)
const least_exponent = -48

// The powers of ten are products of these, since a list of eight fits in one vector.
const fine_powers: [F64; 8] = [1.0, 1e1, 1e2, 1e3, 1e4, 1e5, 1e6, 1e7]
const coarse_powers: [F64; 8] = [1e-48, 1e-40, 1e-32, 1e-24, 1e-16, 1e-8, 1.0, 1e8]

// Returns the code for `digits` times ten to the `exponent`, if there is one. Zero's is always 0.
pub fn code_of(digits: Int, exponent: Int) -> Code? {
  if digits == 0 { return 0 }
  power = exponent - least_exponent
  if not (0 < digits < digits_limit and 0 <= power < 1 << exponent_bits) { return none }
  u32((digits << exponent_bits) | power)
}

// Returns the nearest float, which is what reading the decimal's text would give.
pub fn exact(code: Code) -> F64 {
  F64.from_decimal(code >> exponent_bits, Int(code % (1 << exponent_bits)) + least_exponent)
}

// Like `exact`, but for a vector's lane, and the last two bits may differ.
pub inline fn near(code: u64) -> F64 {
  F64(Int(code >> exponent_bits)) * fine_powers[Int(code & 7)] * coarse_powers[Int((code >> 3) & 7)]
}
