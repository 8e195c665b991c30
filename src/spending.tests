import ./industries as listing

fn read_rows(rows: Str) -> List<Department> {
  listed = listing.read("industry,output,emissions_kg\nSteel,1,1\nPower,1,1\nIdle,0,0")
  read("department,industry,amount\n{rows}", listed)
}

test "rows are added up exactly, and refunds are taken off" {
  rows = "B,Power,0.30\nA,Power,5\nB,Steel,7\nB,Power,-0.10\nB,Power,-0.2\nA, Power ,1.500"
  expect read_rows(rows) == [
    Department {
      name: "B",
      covered: [Order { industry: 1, amount: 0 }, Order { industry: 0, amount: 7 }],
      uncovered: [],
    },
    Department { name: "A", covered: [Order { industry: 1, amount: 6.5 }], uncovered: [] },
  ]
}

test "an industry that's unknown, spelled another way, blank or idle is uncovered" {
  industry = each("Catering", "steel", "", "Idle")
  expect read_rows("A,{industry},2\nA,{industry},3")
    == [Department { name: "A", covered: [], uncovered: [Expense { industry, amount: 5 }] }]
}

test "mistakes are refused" {
  expect read_rows("A,Steel,{each("", "1.005", "$5", "1e30")}") fails Mistake { line: 2, .. }
  expect read_rows(",Steel,1") fails Mistake { line: 2, reason: "the department has no name" }
  expect read_rows("A,Steel,1\nB,Steel,5\nA,Steel,-2") fails Mistake {
    line: none,
    reason: "\"A\" got back more than it spent on \"Steel\"",
  }

  expect read_rows("A,Steel,90000000000000000\nB,Other,90000000000000000") fails Mistake {
    line: 3,
    reason: "the amounts add up to more than can be counted",
  }
}

test "every cent in the file is either covered or uncovered" (rows: List<(Bool, u8, u32)>) {
  names = ["Steel", "Power", "Idle", "Other"]
  lines = rows.map(((team, kind, cents)) => "{team},{names[kind % 4]},{Money.units(cents)}")
  departments = read_rows(lines.join("\n"))
  expect departments.sum(team => team.covered.sum(order => order.amount.units))
    == rows.sum(((_, kind, cents)) => if kind % 4 < 2 { Int(cents) } else { 0 })
  expect departments.sum(team => team.uncovered.sum(expense => expense.amount.units))
    == rows.sum(((_, kind, cents)) => if kind % 4 < 2 { 0 } else { Int(cents) })
}
