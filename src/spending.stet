// Reads what each department spent, and matches it with industries.
import csv
import parallel
import unicode
import ./industries { Industries, Industry }
import ./input { Mistake }
import ./pieces { Lines, Sizes, Unusual }

const columns: [Str; 3] = ["department", "industry", "amount"]

pub type Money = Decimal(2)

// All that a department spent under one name, less its refunds.
pub data Expense { industry: Text, amount: Money }

// An expense whose industry was found, at this position in the list.
pub data Order { industry: Size, amount: Money }

pub data Department { name: Text, covered: List<Order>, uncovered: List<Expense> }

// A line of the file, for claims to refer to. The program never stores one.
pub data Row { department: Text, industry: Text, amount: Money }

pub spec fn cents_if(is_counted: Bool, amount: Money) -> Int {
  if is_counted { amount.units } else { 0 }
}

pub spec fn cents_in(rows: [Row], department: Text, industry: Text) -> Int {
  rows.sum(row => cents_if(row.department == department and row.industry == industry, row.amount))
}

pub spec fn cents_for(expenses: [Expense], industry: Text) -> Int {
  expenses.sum(expense => cents_if(expense.industry == industry, expense.amount))
}

// Whether every row's department is there once, and has just what its own rows come to.
spec fn accounts_for(departments: [Department], rows: [Row], industries: [Industry]) -> Bool {
  (every row in rows {
    any department in departments { department.name == row.department }
  })
    and (every at in 0..departments.size {
      every other in 0..at { departments[other].name != departments[at].name }
    })
    and every department in departments { is_account_of(department, rows, industries) }
}

spec fn is_account_of(department: Department, rows: [Row], industries: [Industry]) -> Bool {
  is_matched(department, industries) and is_never_negative(department) and every industry: Text {
    department.cents_for(industry, industries) == cents_in(rows, department.name, industry)
  }
}

// All that's reported under this name, whether it's covered or not.
spec fn Department.cents_for(self, name: Text, industries: [Industry]) -> Int {
  @covered.sum(order => cents_if(industries.get(order.industry)?.name == name, order.amount))
    + cents_for(@uncovered, name)
}

// Whether spending is covered just where an industry of that name has some output.
spec fn is_matched(department: Department, industries: [Industry]) -> Bool {
  (every order in department.covered {
    order.industry < industries.size and industries[order.industry].output != 0.0
  })
    and every expense in department.uncovered {
      every industry in industries { industry.name != expense.industry or industry.output == 0.0 }
    }
}

spec fn is_never_negative(department: Department) -> Bool {
  (every order in department.covered { order.amount >= 0 })
    and every expense in department.uncovered { expense.amount >= 0 }
}

// The plain reader's running totals, by department and then by industry.
type Tally {
  totals: Map<Text, Map<Text, Money>> = Map(),
  rows: ProofOnly<List<Row>> = proof_only([]),
}
  claim every row in @rows { @totals.has(row.department) }
  claim every department, amounts in @totals {
    every industry: Text {
      amounts.entry_list().sum(entry => cents_if(entry.key == industry, entry.value))
        == cents_in(@rows, department, industry)
    }
  }

fn Tally.add(edit self, department: Str, industry: Str, amount: Money) {
  claim @rows == old @rows + [Row { department, industry, amount }]

  prove every name: Text {
    @totals.has(department) or cents_in(@rows, department, name) == 0
  }

  @totals.get_or_insert(department, Map()).get_or_insert(industry, 0) += amount
  @rows = proof_only(@rows + [Row { department, industry, amount }])
}

fn Tally.departments(self, industries: Industries) -> List<Department> {
  claim if succeeds { accounts_for(result, @rows, industries.all) }

  departments = @totals.map((name, amounts) => {
    settle(name, amounts.map((industry, amount) => Expense { industry, amount }), industries)
  })

  // Naming each department's entry keeps this proof quick.
  prove every at, entry in @totals.entry_list() {
    departments[at].name == entry.key and is_account_of(departments[at], @rows, industries.all)
  }

  departments
}

// Returns the departments in the order that they first appear.
pub fn read(text: Str, industries: Industries) -> List<Department> {
  var tally = Tally {}, turnover: Money = 0
  input.each_row(text, columns, (line, cells) => {
    if cells[0].is_empty() { fail Mistake { line, reason: "the department has no name" } }
    amount = Money.read(cells[2]) else fail Mistake {
      line,
      reason: "amount must be a number with at most two decimal places, but is \"{cells[2]}\"",
    }

    // If this fits, so does any sum of the amounts.
    turnover = (if amount < 0 {
      turnover.checked_sub(amount)
    } else {
      turnover.checked_add(amount)
    }) else fail Mistake { line, reason: "the amounts add up to more than can be counted" }

    tally.add(cells[0], cells[1], amount)
  })

  tally.departments(industries)
}

fn settle(name: Str, expenses: [Expense], industries: Industries) -> Department {
  claim fails == any expense in expenses { expense.amount < 0 }
  claim if succeeds {
    result.name == name and is_matched(result, industries.all) and is_never_negative(result)
  }

  claim if succeeds {
    every industry: Text {
      result.cents_for(industry, industries.all) == cents_for(expenses, industry)
    }
  }

  if expenses.first_where(expense => expense.amount < 0) is some(refund) {
    reason = "\"{name}\" got back more than it spent on \"{refund.industry}\""
    fail Mistake { line: none, reason }
  }

  match_expenses(name, expenses, industries)
}

fn match_expenses(name: Str, expenses: [Expense], industries: Industries) -> Department {
  claim result.uncovered
    == expenses.filter(expense => covering(industries, expense.industry) is none)

  // No money goes missing, or is counted twice.
  claim result.covered.sum(order => order.amount.units)
      + result.uncovered.sum(expense => expense.amount.units)
    == expenses.sum(expense => expense.amount.units)

  claim result.name == name and is_matched(result, industries.all)
  claim if every expense in expenses { expense.amount >= 0 } { is_never_negative(result) }
  claim every industry: Text {
    result.cents_for(industry, industries.all) == cents_for(expenses, industry)
  }

  var covered = List<Order>(), uncovered = List<Expense>()
  for expense in expenses {
    if covering(industries, expense.industry) is some(industry) {
      covered.push(Order { industry, amount: expense.amount })
    } else {
      uncovered.push(expense)
    }
  }

  Department { name, covered, uncovered }
}

// An idle industry covers nothing, or money that's spent there would seem to cause no emissions.
fn covering(industries: Industries, name: Str) -> Size? {
  position = try industries.find(name)
  if industries.all[position].is_idle() { none } else { position }
}

// A row of the file. `name` is an industry's position, or past those, one of the unlisted names.
type Entry { department: u32, name: u32, amount: Money }

// The rows of a part of the file. `turnover` is in cents, and counts refunds as spending. Once
// the entries are grouped, department n has those from `starts[n]` up to `starts[n + 1]`.
type Ledger {
  entries: List<Entry> = [],
  starts: List<Int> = [],
  departments: Map<Text, Size> = Map(),
  unlisted: Map<Text, Size> = Map(),
  turnover: i128 = 0,
}

type Layout { cell_count: Size, department: Int, industry: Int, amount: Int }

// Gives what `read` does, or fails with `Unusual`.
pub fn read_quickly(
  sizes: Sizes,
  read_at: concurrent fn(Int, edit [u8]) -> Int fails Unusual,
  industries: Industries,
) -> List<Department> {
  layout = read_layout(pieces.first_line(sizes, read_at)) catch _ { fail Unusual {} }
  var ledgers = pieces.fold(sizes, read_at, Ledger {}, (edit ledger, lines) => {
    ledger.add_lines(lines, layout, industries)
  })

  if ledgers.sum(ledger => ledger.turnover) > Int.max_value() { fail Unusual {} }
  ledgers.parallel_each((_, edit ledger) => ledger.group())

  // Each ledger has its own numbers for the departments and the unlisted names.
  var departments = Set<Text>(), unlisted = Map<Text, Size>()
  renumbering = ledgers.map(ledger => {
    for name, _ in ledger.departments { departments.add(name) }
    ledger.unlisted.map((name, _) => number_of(name, edit unlisted))
  })

  names = industries.all.map(industry => industry.name) + unlisted.keys()
  parallel.map(departments.keys(), department => {
    var totals = Map<Int, Money>()
    for at, ledger in ledgers {
      for entry in ledger.entries_of(department) {
        past = entry.name - industries.all.size
        name = if past < 0 { entry.name } else { industries.all.size + renumbering[at][past] }
        totals.get_or_insert(name, 0) += entry.amount
      }
    }

    settle(
      department,
      totals.map((name, amount) => Expense { industry: names[name], amount }),
      industries,
    )
  }) catch _ {
    fail Unusual {}
  }
}

fn read_layout(header: Str) -> Layout {
  var reader = csv.named_reader(header, ',')
  positions = input.find_columns(edit reader, columns)
  Layout {
    cell_count: reader.names.size,
    department: positions[0],
    industry: positions[1],
    amount: positions[2],
  }
}

fn Ledger.add_lines(edit self, lines: Lines, layout: Layout, industries: Industries) {
  text = lines.bytes[lines.start..lines.end].utf8() else fail Unusual {}

  // The CSV reader would drop this, though it's part of a cell.
  if text.starts_with(pieces.byte_order_mark) { fail Unusual {} }
  var reader = csv.reader(text, ',')
  while reader.next() catch _ { fail Unusual {} } {
    if reader.row.size != layout.cell_count { fail Unusual {} }
    department = unicode.trim(reader.row[layout.department])
    industry = unicode.trim(reader.row[layout.industry])
    amount = Money.read(unicode.trim(reader.row[layout.amount])) else fail Unusual {}
    if department.is_empty() { fail Unusual {} }

    name =
      industries.find(industry) else (industries.all.size + number_of(industry, edit @unlisted))
    number = number_of(department, edit @departments)
    @entries.push(Entry { department: u32(number), name: u32(name), amount })
    @turnover += i128(amount.units).abs()
  }
}

// Puts each department's entries together, and keeps their order.
fn Ledger.group(edit self) {
  @entries.sort_by_int(entry => entry.department)
  @starts = List.filled(@departments.size + 1, 0)
  for at, entry in @entries { @starts[entry.department + 1] = at + 1 }
}

fn Ledger.entries_of(self, department: Str) -> [Entry] {
  number = @departments.get(department) else return []
  @entries[@starts[number]..@starts[number + 1]]
}

// Numbers names from 0, in the order that they're first seen.
fn number_of(name: Str, edit numbers: Map<Text, Size>) -> Size {
  numbers.get_or_insert(name, numbers.size)
}
