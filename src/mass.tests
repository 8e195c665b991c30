import sim
import tasks

fn split(whole: F64, parts: [F64]) -> List<Int> {
  mass = Mass.of(whole) else panic("that's in range")
  mass.split(parts).map(part => Int(part.kg))
}

test "a whole is rounded to the nearest kilogram, if it's in range" {
  expect [0.0, 0.499, 0.5, 2.4, 1e15].map(kg => Mass.of(kg)?.kg else -1) == [0, 0, 1, 2, max_kg]
  expect Mass.of(each(-1.0, 1.1e15, F64.infinity(), F64.nan())) is none
}

test "the parts that are nearest their next kilogram are rounded up" {
  expect split(31.0, [10.3, 10.4, 10.3]) == [10, 11, 10, 0]
  expect split(2.0, [0.5, 0.5, 0.5]) == [1, 1, 0, 0]
  expect split(100.4, [99.999999999]) == [100, 0]
  expect split(7.6, []) == [8]
}

test "parts that pass their whole by a rounding error leave nothing over" {
  expect split(1e12, [0.5e12, 0.5e12 + 0.01]) == [500_000_000_000, 500_000_000_000, 0]
}

test "parts that pass their whole by more than that stop the program" {
  sim.allow_panics(1)
  mass = Mass.of(1000.0) else panic("that's in range")
  (second, doubt_kg) = each((500.004, 0.0), (500.104, 0.1), (-0.001, 0.1), (F64.nan(), 0.1))
  expect tasks.isolated(() => mass.split([500.0, second], doubt_kg)) fails tasks.StopReport { .. }
  expect mass.split([500.0, 500.002 + doubt_kg], doubt_kg).map(part => Int(part.kg))
    == [500, 500, 0]
}

test "many parts that all round the same way don't starve the last ones" {
  parts = split(106_006.0, List.filled(10_000, 10.6006))
  expect parts[..10_000].all(kg => kg == 10 or kg == 11) and parts[10_000] == 0
}

test "every part is within a kilogram of its figure" (ten_thousandths: List<u32>, rest: u32) {
  parts = ten_thousandths.map(part => F64(part) / 1e4)
  whole = F64(ten_thousandths.sum(part => Int(part)) + rest) / 1e4
  rounded = split(whole, parts)
  for at, part in parts + [F64(rest) / 1e4] { expect F64(rounded[at]).is_near(part, 1.0001) }
}

fn shares(whole: Kilograms, parts: [F64], doubt_kg: Size = 0) -> List<Int> {
  share_out(whole, parts, doubt_kg).map(kg => Int(kg))
}

test "a whole is shared out by largest remainder, and a part of nothing gets nothing" {
  expect shares(31, [10.3, 0.0, 10.4, 10.3, 0.0]) == [10, 0, 11, 10, 0]
  expect shares(13, [0.0, 2.4999999, 9.9999999, 0.5]) == [0, 3, 10, 0]
  expect shares(1, [0.0, 0.4996]) == [0, 1]
  expect shares(0, [0.0, 0.0]) == [0, 0]
  expect shares(max_kg, [0.0, 1e15 + 1.5]) == [0, max_kg]
}

test "parts that are each a hair from a kilogram still come to their whole" {
  expect shares(100_004, List.filled(10_000, 10.0004)).count(kg => kg == 11) == 4
  expect shares(99_996, List.filled(10_000, 9.9996)).count(kg => kg == 9) == 4
}

// Added to the huge part as floats, the tiny ones would all be lost.
test "tiny parts beside a huge one stay within a kilogram, whether or not the whole has them" {
  extra = each(0, 5)
  kgs = shares(900_000_000_000_000 + extra, [9e14] + List.filled(100, 0.05))
  expect kgs[0] == 900_000_000_000_000 and kgs[1..].count(kg => kg == 1) == extra
}

test "what rounding can't make up goes to the heaviest part, if the floats can explain it" {
  sim.allow_panics(1)
  (whole, heaviest) = each((1004, 1003), (997, 997))
  expect shares(whole, [0.0, 1000.0, 0.5], 3) == [0, heaviest, whole - heaviest]
  expect tasks.isolated(() => shares(whole, [0.0, 1000.0, 0.5], 2)) fails tasks.StopReport { .. }
}

test "every share is under a kilogram from its figure" (ten_thousandths: List<u32>) {
  parts = ten_thousandths.map(part => F64(part) / 1e4)
  kgs = shares((ten_thousandths.sum(part => Int(part)) + 5000) / 10_000, parts)
  for at, part in parts { expect (F64(kgs[at]) - part).abs() < 1.0 }
}

test "a figure is taken to the gram before it's rounded down" {
  expect [0.0, 0.9994, 0.9996, 10.6, 1e15].map(kg => Int(round_down(kg))) == [0, 0, 1, 10, max_kg]
}

test "parts are lowered from the last, and no further than they have to be, or may be" {
  (whole, expected): (Kilograms, List<Kilograms>) = each(
    (61, [30, 20, 10]),
    (60, [30, 20, 10]),
    (58, [30, 20, 8]),
    (55, [28, 20, 7]),
    (0, [25, 20, 7]),
  )

  expect lower_to_fit(whole, [30, 20, 10], [25, 21, 7]) == expected
  expect lower_to_fit(whole, [], []) == []
}
