import random

test "a code gives the float that its text does" (number: u32, power: u8) {
  digits = Int(number) % digits_limit
  exponent = Int(power % 64) + least_exponent
  code = code_of(digits, exponent) else panic("that fits")
  expect exact(code) == "{digits}e{exponent}".to_float()
  expect near(code).is_near(exact(code), 2.0 * F64.epsilon() * exact(code))
}

test "a number that doesn't fit has no code" {
  (digits, exponent) = each((67_108_864, 0), (-1, 0), (1, -49), (1, 16))
  expect code_of(digits, exponent) is none
}

// The margins look like cells, and must be ignored.
fn scan_line(line: Str, count: Size) -> List<Code>? {
  padding = "1e-,.".repeat(margin)
  start = padding.size + 1
  blocks = try scan("{padding},{line}{padding}", start, start + line.size, count)
  blocks.flat_map(block => block.list())
}

test "the usual forms are read" {
  cell = each(
    "0",
    "0.0",
    "7",
    "1234567",
    "1234567.0",
    "3.141593",
    "0.0003141593",
    ".5",
    "5.",
    "3.141593e-05",
    "3.141593E+12",
    "1e-40",
    "0.000000e+00",
  )

  codes = scan_line("{cell},,{cell}", 3) else panic("there are three")
  expect codes[0] != unread and exact(codes[0]) == cell.to_float()
  expect codes == [codes[0], 0, codes[0]] + List.filled(13, Code(0))
}

test "a line with too many cells or too few is turned down" {
  expect scan_line(",".repeat(each(0, 18, 20, 500)), 20) is none
}

fn any_cell(edit rng: random.Rng) -> Text {
  parts = [
    "0",
    "000",
    "1",
    "9",
    "25",
    "67108864",
    ".",
    ".",
    "e-05",
    "E+11",
    "e-48",
    "e+99",
    "e",
    "-",
    "+",
    " ",
    ":",
    "/",
    "\"",
    "\u{1e}",
    "\u{0}",
    "é",
    "e-:1",
    "e\r05",
  ]

  List.filled_by(rng.below(6), _ => parts[rng.below(1 + rng.below(parts.size))]).join("")
}

test "a cell that's read has the value that the library gives it" (seed: u32) {
  var rng = random.new(seed)
  cells = List.filled_by(1 + rng.below(700), _ => any_cell(edit rng))
  codes = scan_line(cells.join(","), cells.size) else panic("the count is right")
  for at, cell in cells {
    if codes[at] == unread { continue }
    expect exact(codes[at]) == (if cell.is_empty() { "0" } else { cell }).to_float()
  }
}
