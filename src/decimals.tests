test "a code gives the float that its text does" (number: u32, power: u8) {
  digits = Int(number) % digits_limit
  exponent = Int(power % 64) + least_exponent
  code = code_of(digits, exponent) else panic("that fits")
  expect exact(code) == "{digits}e{exponent}".to_float()
  expect near(code).is_near(exact(code), 2.0 * F64.epsilon() * exact(code))
}

test "a number that doesn't fit has no code" {
  (digits, exponent) = each((67_108_864, 0), (-1, 0), (1, -49), (1, 16))
  expect code_of(digits, exponent) is none
}
