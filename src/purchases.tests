import random
import ./examples { FakeFile }
import ./industries as listing
import ./plain

// Reads a table in one piece, and in pieces as small as a row.
fn read_table(text: Str) -> List<List<F64>> {
  listed = listing.read("industry,output,emissions_kg\nA,100,1\n\"B\nb\",200,1\nIdle,0,0")
  examples.rows_of(read(text, listed, each(1, 20, 1000)))
}

const header = "supplier,A,\"B\nb\",Idle\n"

test "each purchase is divided by its buyer's output, in any order of rows and columns" {
  text = "\u{feff}\r\n\r\n,\"B\nb\",Idle, A\r\nIdle,0,,\r\n\r\n\"B\nb\",20,0, 25 \r\n A ,1e2,,"
  expect read_table(text) == [[0.0, 0.5, 0.0], [0.25, 0.1, 0.0], [0.0, 0.0, 0.0]]
}

test "every industry needs exactly one column" {
  (text, reason) = each(
    ("x,A,Idle", "\"B\nb\" has no column"),
    ("x,A,A", "\"A\" has more than one column"),
    ("x,A,C", "\"C\" isn't a listed industry"),
  )

  expect mistake_in(text) == Mistake { line: 1, reason }
}

test "a table that's cut short is refused" {
  expect read_table("") fails Mistake { line: none, reason: "the table is empty" }
  expect read_table("{header}A,1,1,0\n") fails Mistake { line: none, reason: "\"B\nb\" has no row" }
}

test "a mistake in a row has its line, whichever piece it's in" {
  (row, expected) = each(
    ("A,1,1", "expected 4 cells, but found 3"),
    ("C,1,1,0", "\"C\" isn't a listed industry"),
    ("\"B\nb\",1,1,0", "\"B\nb\" has two rows"),
    ("A,-1,1,0", "the purchase by \"A\" must be a number of 0 or more, but is \"-1\""),
    ("A,1,1,1", "\"Idle\" buys, but has no output"),
    ("Idle,1,0,0", "\"Idle\" sells, but has no output"),
    ("A,\"1,1,0", "a quote isn't closed"),
  )

  mistake = mistake_in("{header}\"B\nb\",1,1,0\n\n{row}\n")
  expect mistake == Mistake { line: 6, reason: expected }
}

fn mistake_in(text: Str) -> Mistake? {
  _ = read_table(text) catch mistake { return mistake }
  none
}

const quick_industries =
  "industry,output,emissions_kg\nA,3,1\n\"B, \"\"b\"\"\",7,1\nIdle,0,0\nTiny,1e-310,0"

// Returns whether the quick reader took the table. If it did, it has to agree with the other.
fn is_read_quickly(table: [u8], piece: Size) -> Bool {
  listed = listing.read(quick_industries)
  sizes = Sizes { file: table.size, piece, read: 1 + piece / 2 }
  needs = read_quickly(sizes, FakeFile { bytes: table }, listed) catch _ { return false }

  text = table.utf8() else panic("it took a file that isn't UTF-8")
  expect examples.rows_of(needs) == examples.rows_of(read(text, listed))
  true
}

fn any_table(edit rng: random.Rng) -> Text {
  amounts = [
    "", "0", "-0", "12", " 0.25 ", "\"7\"", "3.141593e-05", "1e-7", "0.12345678901234567", "1e-60",
  ]

  var names: List<Text> = ["A", "\"B, \"\"b\"\"\"", " Idle", "Tiny"]
  if rng.below(2) == 0 { rng.shuffle(edit names) }
  buyers = copy names
  rng.shuffle(edit names)
  rows = names.map(supplier => {
    cells = buyers.map(buyer => if supplier == " Idle" or buyer == " Idle" {
      amounts[rng.below(3)]
    } else if buyer == "Tiny" {
      ["0", "0", "1e-40", "1e-312"][rng.below(4)]
    } else {
      amounts[rng.below(amounts.size)]
    })

    "{["\n", "\r\n", "\n\n"][rng.below(3)]}{supplier},{cells.join(",")}"
  })

  "\u{feff}supplier,{buyers.join(",")}{rows.join("")}{"\n".repeat(rng.below(2))}"
}

test "the quick reader takes a valid table, and reads it as the other does" (seed: u32) {
  var rng = random.new(seed)
  expect is_read_quickly(any_table(edit rng), 1 + rng.below(300))
}

test "the quick reader lets no damage through" (seed: u32) {
  var rng = random.new(seed)
  for _ in 0..20 {
    _ = is_read_quickly(examples.damaged(any_table(edit rng), edit rng), 1 + rng.below(300))
  }
}

// The tables above fit in one block. This one has several, with its rows and columns in any order.
test "both readers put each cell of a wide table in its place" (seed: u32, count: u8) {
  var rng = random.new(seed)
  size = 1 + count % 70
  outputs = List.filled_by(size, at => if at % 19 == 18 { 1e250 } else { 1.0 + 1e6 * rng.float() })
  cells = outputs.map(_ => {
    is_long = rng.below(4) == 0
    outputs.map(output => if output > 1e200 and not is_long {
      ""
    } else {
      any_cell(is_long, edit rng)
    })
  })

  var buyers = List.filled_by(size, at => at), suppliers = List.filled_by(size, at => at)
  if rng.below(2) == 0 { rng.shuffle(edit buyers) }
  rng.shuffle(edit suppliers)
  rows = suppliers.map(row => "I{row},{buyers.map(buyer => cells[row][buyer]).join(",")}")
  text = "supplier,{buyers.map(buyer => "I{buyer}").join(",")}\n{rows.join("\n")}"
  lines = List.filled_by(size, at => "I{at},{outputs[at]},1")
  listed = listing.read("industry,output,emissions_kg\n{lines.join("\n")}")

  expected = cells.map(row => List.filled_by(size, buyer => {
    (row[buyer].trim().to_float() else 0.0) / outputs[buyer]
  }))

  sizes = Sizes { file: text.size, piece: 1 + rng.below(5000), read: 1 + rng.below(1000) }
  quick = read_quickly(sizes, FakeFile { bytes: text }, listed)
  expect examples.rows_of(quick) == expected
  expect examples.rows_of(read(text, listed, sizes.piece)) == expected

  // The solver reads the rows by another route, which can't divide an amount by just any output.
  ones = outputs.map(_ => 1.0)
  plain.expect_within_tolerance(
    quick.upstream([ones])[0],
    plain.transposed(expected).map(column => plain.dot(column, ones)),
  )
}

// The vectors read the first four forms, and leave the others. The last may be too long for a code.
fn any_cell(is_long: Bool, edit rng: random.Rng) -> Text {
  digits = rng.below(10.pow(1 + rng.below(7)))
  match rng.below(if is_long { 7 } else { 6 }) {
    0 => ""
    1 => "{digits}"
    2 => (F64(digits) / 1000.0).to_fixed(3)
    3 => "{digits}e-0{rng.below(10)}"
    4 => "{digits}e{rng.below(5)}"
    5 => " {digits} "
    else => "{rng.float()}"
  }
}

// Each case is a supplier's output, its buyer's, and the one cell of the table that isn't 0.
test "both readers refuse a bad purchase wherever it is in a wide table" (seed: u32) {
  (seller_output, buyer_output, cell) = each(
    ("0", "1", "5"),
    ("0", "1", "0.12345678901234567"),
    ("1", "0", "5"),
    ("1", "1e-300", "5e+15"),
    ("1", "1", "-5"),
    ("1", "1", "nan"),
    ("1", "1", "inf"),
    ("1", "1", "1e999"),
  )

  var rng = random.new(seed)
  var names = List.filled_by(50, at => "I{at}")
  rng.shuffle(edit names)
  (seller, buyer) = (copy names[0], copy names[1])
  lines = names.map(name => {
    output = if name == seller { seller_output } else if name == buyer { buyer_output } else { "1" }
    "{name},{output},0"
  })

  listed = listing.read("industry,output,emissions_kg\n{lines.sorted().join("\n")}")
  rng.shuffle(edit names)
  rows = names.map(row => {
    cells = names.map(column => if row == seller and column == buyer { cell } else { "0" })
    "{row},{cells.join(",")}"
  })

  text = "supplier,{names.join(",")}\n{rows.join("\n")}"
  expect read(text, listed) fails Mistake { .. }
  expect read_quickly(Sizes.of(text.size), FakeFile { bytes: text }, listed) fails Unusual {}
}

// The other reader stores its rows another way, which could move a figure that's on half a gram.
test "marks around names don't make the quick reader give up on a table" (seed: u32) {
  var rng = random.new(seed)
  names = List.filled_by(4, at => examples.pasted(["A", "Idle", "Tiny", "A"][at], edit rng))
  other = "\"{examples.pasted("B, \"\"b\"\"", edit rng)}\""
  rows = "{names[3]},1,,,2\n{names[1]},,,,\n{names[2]},3,,,\n{other},4,,,5\n"
  expect is_read_quickly("supplier,{names[..3].join(",")},{other}\n{rows}", 1 + rng.below(100))
}
