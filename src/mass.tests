import sim
import tasks

fn split(whole: F64, parts: [F64]) -> List<Int> {
  mass = Mass.of(whole) else panic("that's in range")
  mass.split(parts).map(part => Int(part.kg))
}

test "a whole is rounded to the nearest kilogram, if it's in range" {
  expect [0.0, 0.499, 0.5, 2.4, 1e15].map(kg => Mass.of(kg)?.kg else -1) == [0, 0, 1, 2, max_kg]
  expect Mass.of(each(-1.0, 1.1e15, F64.infinity(), F64.nan())) is none
}

test "the parts that are nearest their next kilogram are rounded up" {
  expect split(31.0, [10.3, 10.4, 10.3]) == [10, 11, 10, 0]
  expect split(2.0, [0.5, 0.5, 0.5]) == [1, 1, 0, 0]
  expect split(100.4, [99.999999999]) == [100, 0]
  expect split(7.6, []) == [8]
}

test "parts that pass their whole by a rounding error leave nothing over" {
  expect split(1e12, [0.5e12, 0.5e12 + 0.01]) == [500_000_000_000, 500_000_000_000, 0]
}

test "parts that pass their whole by more than that stop the program" {
  sim.allow_panics(1)
  mass = Mass.of(1000.0) else panic("that's in range")
  (second, doubt_kg) = each((500.004, 0.0), (500.104, 0.1), (-0.001, 0.1), (F64.nan(), 0.1))
  expect tasks.isolated(() => mass.split([500.0, second], doubt_kg)) fails tasks.StopReport { .. }
  expect mass.split([500.0, 500.002 + doubt_kg], doubt_kg).map(part => Int(part.kg))
    == [500, 500, 0]
}

test "many parts that all round the same way don't starve the last ones" {
  parts = split(106_006.0, List.filled(10_000, 10.6006))
  expect parts[..10_000].all(kg => kg == 10 or kg == 11) and parts[10_000] == 0
}

test "every part is within a kilogram of its figure" (ten_thousandths: List<u32>, rest: u32) {
  parts = ten_thousandths.map(part => F64(part) / 1e4)
  whole = F64(ten_thousandths.sum(part => Int(part)) + rest) / 1e4
  rounded = split(whole, parts)
  for at, part in parts + [F64(rest) / 1e4] { expect F64(rounded[at]).is_near(part, 1.0001) }
}
