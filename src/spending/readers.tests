// Tests the plain reader of spending, and that the quick one agrees with it.
import random
import ../examples { FakeFile }
import ../industries as listing
import ../input { Mistake }
import ../pieces { Sizes }
import ../spending { Account, Department, Expense, Money, Order }
import ./model { Row }
import ./plain_reader
import ./quick_reader

fn read_rows(rows: Str) -> List<Department> {
  listed = listing.read("industry,output,emissions_kg\nSteel,1,1\nPower,1,1\nIdle,0,0")
  plain_reader.read_departments("department,industry,amount\n{rows}", listed)
}

test "rows are added up exactly, and refunds are taken off" {
  rows = "B,Power,0.30\nA,Power,5\nB,Steel,7\nB,Power,-0.10\nB,Power,-0.2\nA, Power ,1.500"
  expect read_rows(rows) == [
    Department {
      name: "B",
      covered: [Order { industry: 1, amount: 0 }, Order { industry: 0, amount: 7 }],
      uncovered: [],
    },
    Department { name: "A", covered: [Order { industry: 1, amount: 6.5 }], uncovered: [] },
  ]
}

test "an industry that's unknown, spelled another way, blank or idle is uncovered" {
  label = each("Catering", "steel", "", "Idle")
  expect read_rows("A,{label},2\nA,{label},3")
    == [Department { name: "A", covered: [], uncovered: [Expense { label, amount: 5 }] }]
}

test "mistakes are refused" {
  expect read_rows("A,Steel,{each("", "1.005", "$5", "1e30")}") fails Mistake { line: 2, .. }
  expect read_rows(",Steel,1") fails Mistake { line: 2, reason: "the department has no name" }
  expect read_rows("A,Steel,1\nB,Steel,5\nA,Steel,-2") fails Mistake {
    line: none,
    reason: "\"A\" got back more than it spent on \"Steel\"",
  }

  expect read_rows("A,Steel,90000000000000000\nB,Other,90000000000000000") fails Mistake {
    line: 3,
    reason: "the amounts add up to more than can be counted",
  }
}

test "every cent in the file is either covered or uncovered" (rows: List<(Bool, u8, u32)>) {
  names = ["Steel", "Power", "Idle", "Other"]
  lines = rows.map(((team, kind, cents)) => "{team},{names[kind % 4]},{Money.units(cents)}")
  departments = read_rows(lines.join("\n"))
  expect departments.sum(team => team.covered.sum(order => order.amount.units))
    == rows.sum(((_, kind, cents)) => if kind % 4 < 2 { Int(cents) } else { 0 })
  expect departments.sum(team => team.uncovered.sum(expense => expense.amount.units))
    == rows.sum(((_, kind, cents)) => if kind % 4 < 2 { 0 } else { Int(cents) })
}

const quick_industries = "industry,output,emissions_kg\nSteel,1,1\n\"Iron, cast\",1,1\nIdle,0,0"

// Returns whether the quick reader took the file. If it did, it has to agree with the other.
fn is_read_quickly(file: [u8], piece: Size) -> Bool {
  listed = listing.read(quick_industries)
  sizes = Sizes { file: file.size, piece, read: 1 + piece / 2 }
  departments = quick_reader.read_departments(sizes, FakeFile { bytes: file }, listed) catch _ {
    return false
  }

  expect departments == plain_reader.read_departments(
    file.utf8() else panic("it took a file that isn't UTF-8"),
    listed,
  )
  true
}

fn any_file(edit rng: random.Rng) -> Text {
  names = ["Steel", " Steel\u{a0}", "\"Iron, cast\"", "Idle", "Tea", "", "Café"]
  rows = List.filled_by(rng.below(20), _ => {
    who = "{names[rng.below(names.size)]},\"a \"\"note\"\"\",D{rng.below(4)}"
    refund = if rng.below(3) == 0 { "{who},-1\r\n\n" } else { "" }
    "{who},{Money.units(100 + rng.below(500))}\n{refund}"
  })

  "\u{feff}Industry,note, department,amount\n{rows.join("")}"
}

test "the quick reader takes a valid file, and reads it as the other does" (seed: u32) {
  var rng = random.new(seed)
  expect is_read_quickly(any_file(edit rng), 1 + rng.below(300))
}

// The proofs start from the rows' cells, so this starts from the file. With small pieces, each
// batch meets the departments and the unlisted names in an order of its own.
test "both readers give each department what its own rows come to" (seed: u32, piece: u8) {
  var rng = random.new(seed)
  names: List<Text> = ["Steel", "Iron, cast", "Idle", "Tea", "", "steel", "Cake"]
  rows = List.filled_by(rng.below(60), _ => Row {
    department: "D{rng.below(5)}",
    label: names[rng.below(names.size)],
    amount: Money.units(rng.below(100_000)),
  })

  var teams = List<Text>()
  for row in rows { teams.push_unique(row.department) }
  expected = teams.map(team => {
    own = rows.filter(row => row.department == team)
    var department = Department { name: team, covered: [], uncovered: [] }, seen = Set<Text>()
    for first in own {
      if not seen.add(first.label) { continue }
      amount = own.filter(row => row.label == first.label).sum(row => row.amount)
      if names[..2].find(first.label) is some(industry) {
        department.covered.push(Order { industry, amount })
      } else {
        department.uncovered.push(Expense { label: first.label, amount })
      }
    }

    department
  })

  lines = rows.map(row => "{row.amount},{row.department},\"{row.label}\"\n")
  file = "amount,department,industry\n{lines.join("")}"
  expect plain_reader.read_departments(file, listing.read(quick_industries)) == expected
  expect is_read_quickly(file, 1 + Int(piece))
}

test "the quick reader lets no damage through" (seed: u32) {
  var rng = random.new(seed)
  for _ in 0..20 {
    _ = is_read_quickly(examples.damaged(any_file(edit rng), edit rng), 1 + rng.below(300))
  }
}

test "the quick reader isn't misled by a cell of several lines, or by huge amounts" {
  rows = each(
    "A,\"x\nB,Steel,5\ny\",1\n",
    "A,Steel,90000000000000000\nB,Other,90000000000000000",
    "A,Steel,92233720368547758.07",
  )

  _ = is_read_quickly("department,industry,amount\n{rows}", each(1, 10, 100))
}

test "a refund doesn't make room for more money than can be counted" {
  huge = "60000000000000000"
  rows = "A,Steel,{huge}\n{each("A", "B")},Steel,-{huge}\nA,Steel,{huge}"
  expect read_rows(rows) fails Mistake {
    line: 3,
    reason: "the amounts add up to more than can be counted",
  }

  expect not is_read_quickly("department,industry,amount\n{rows}", each(1, 100))
}

test "both readers give every category's total, even one of zero or less" (seed: u32, piece: u8) {
  var rng = random.new(seed)
  names: List<Text> = ["Steel", "Iron, cast", "Idle", "Wages", "", "(excluded)"]
  var file = "Category,industry,amount,department\n", totals = Map<Text, Map<Text, Money>>()
  for _ in 0..rng.below(60) {
    (team, category) = ("D{rng.below(5)}", names[rng.below(names.size)])
    amount = Money.units(rng.below(7) - 3)
    file.add("\" {category}\",Power,{amount},{team}\n")
    totals.get_or_insert(team, Map()).get_or_insert(category, 0) += amount
  }

  expected = totals.map((name, own) => {
    Account { name, expenses: own.map((label, amount) => Expense { label, amount }) }
  })

  expect plain_reader.read_accounts(file) == expected
  expect quick_reader.read_accounts(
    Sizes { file: file.size, piece: 1 + Int(piece), read: 64 },
    FakeFile { bytes: file },
    listing.read(quick_industries),
  ) == expected
}

test "spending by category needs that column" {
  expect plain_reader.read_accounts("department,industry,amount\nA,Steel,1\n") fails Mistake {
    line: none,
    reason: "the header has no column \"category\"",
  }
}
