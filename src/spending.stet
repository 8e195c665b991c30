// Reads what each department spent, and matches it with industries.
import csv
import parallel
import unicode
import ./industries { Industries, Industry }
import ./input { Mistake }
import ./books { Batch, Books, rows_of }
import ./pieces { Lines, Sizes, Unusual }

// Which column of the file has the labels.
table Basis   | column: Str {
  by_industry | "industry"
  by_category | "category"
}

fn Basis.columns(self) -> [Str; 3] { ["department", @column, "amount"] }

// What the report calls its totals, which no department or category may pass for.
pub const company_name = "All departments"
pub const all_categories = "All categories"

pub type Money = Decimal(2)

// All that a department spent under one label, less its refunds. A label is what a row says that
// its money went on. That's meant to be an industry, or with a map, a category.
pub data Expense { label: Text, amount: Money }

// An expense whose industry was found, at this position in the list.
pub data Order { industry: Size, amount: Money }

pub data Department { name: Text, covered: List<Order>, uncovered: List<Expense> }

// A department's total in each category that it has rows for, even if that's below zero.
pub data Account { name: Text, expenses: List<Expense> }

// A line of the file, for claims to refer to. The program never stores one.
pub data Row { department: Text, label: Text, amount: Money }

pub spec fn cents_if(is_counted: Bool, amount: Money) -> Int {
  if is_counted { amount.units } else { 0 }
}

pub spec fn cents_in(rows: [Row], department: Text, label: Text) -> Int {
  rows.sum(row => cents_if(row.department == department and row.label == label, row.amount))
}

pub spec fn cents_for(expenses: [Expense], label: Text) -> Int {
  expenses.sum(expense => cents_if(expense.label == label, expense.amount))
}

pub spec fn has_each_label_once(expenses: [Expense]) -> Bool {
  every label: Text { expenses.count(expense => expense.label == label) <= 1 }
}

// A supplier with two orders would have each of its chains listed twice, at part of its weight.
spec fn has_each_once(department: Department) -> Bool {
  has_each_label_once(department.uncovered) and every industry: Size {
    department.covered.count(order => order.industry == industry) <= 1
  }
}

// Whether every row's department is there once, and has just what its own rows come to.
spec fn accounts_for(departments: [Department], rows: [Row], industries: [Industry]) -> Bool {
  (every row in rows {
    any department in departments { department.name == row.department }
  })
    and (every at in 0..departments.size {
      every other in 0..at { departments[other].name != departments[at].name }
    })
    and every department in departments { is_account_of(department, rows, industries) }
}

spec fn is_account_of(department: Department, rows: [Row], industries: [Industry]) -> Bool {
  is_matched(department, industries)
    and is_never_negative(department)
    and has_each_once(department)
    and every label: Text {
      department.cents_for(label, industries) == cents_in(rows, department.name, label)
    }
}

// The same as `accounts_for`, for spending by category.
spec fn are_totals_of(accounts: [Account], rows: [Row]) -> Bool {
  (every row in rows {
    any account in accounts { account.name == row.department }
  })
    and (every at in 0..accounts.size {
      every other in 0..at { accounts[other].name != accounts[at].name }
    })
    and every account in accounts { is_total_of(account, rows) }
}

spec fn is_total_of(account: Account, rows: [Row]) -> Bool {
  has_each_label_once(account.expenses) and every category: Text {
    cents_for(account.expenses, category) == cents_in(rows, account.name, category)
  }
}

// All that's reported under this name, whether it's covered or not.
spec fn Department.cents_for(self, name: Text, industries: [Industry]) -> Int {
  @covered.sum(order => cents_if(industries.get(order.industry)?.name == name, order.amount))
    + cents_for(@uncovered, name)
}

// Whether spending is covered just where an industry of that name has some output.
spec fn is_matched(department: Department, industries: [Industry]) -> Bool {
  (every order in department.covered {
    order.industry < industries.size and industries[order.industry].output != 0.0
  })
    and every expense in department.uncovered {
      every industry in industries { industry.name != expense.label or industry.output == 0.0 }
    }
}

spec fn is_never_negative(department: Department) -> Bool {
  (every order in department.covered { order.amount >= 0 })
    and every expense in department.uncovered { expense.amount >= 0 }
}

// The plain reader's running totals, by department and then by label.
type Tally {
  totals: Map<Text, Map<Text, Money>> = Map(),
  rows: ProofOnly<List<Row>> = proof_only([]),
}
  claim every row in @rows { @totals.has(row.department) }
  claim every department, amounts in @totals {
    every label: Text {
      amounts.entry_list().sum(entry => cents_if(entry.key == label, entry.value))
        == cents_in(@rows, department, label)
    }
  }

fn Tally.add(edit self, department: Str, label: Str, amount: Money) {
  claim @rows == old @rows + [Row { department, label, amount }]

  prove every name: Text {
    @totals.has(department) or cents_in(@rows, department, name) == 0
  }

  @totals.get_or_insert(department, Map()).get_or_insert(label, 0) += amount
  @rows = proof_only(@rows + [Row { department, label, amount }])
}

fn Tally.departments(self, industries: Industries) -> List<Department> {
  claim if succeeds { accounts_for(result, @rows, industries.all) }

  departments = @totals.map((name, amounts) => settle(name, expenses_in(amounts), industries))

  // Naming each department's entry keeps this proof quick.
  prove every at, entry in @totals.entry_list() {
    departments[at].name == entry.key and is_account_of(departments[at], @rows, industries.all)
  }

  departments
}

fn Tally.accounts(self) -> List<Account> {
  claim are_totals_of(result, @rows)

  @totals.map((name, amounts) => Account { name, expenses: expenses_in(amounts) })
}

fn expenses_in(amounts: Map<Text, Money>) -> List<Expense> {
  claim has_each_label_once(result)
  claim every label: Text {
    cents_for(result, label)
      == amounts.entry_list().sum(entry => cents_if(entry.key == label, entry.value))
  }

  amounts.map((label, amount) => Expense { label, amount })
}

// Returns the departments in the order that they first appear.
pub fn read(text: Str, industries: Industries) -> List<Department> {
  read_tally(text, :by_industry).departments(industries)
}

pub fn read_accounts(text: Str) -> List<Account> { read_tally(text, :by_category).accounts() }

fn read_tally(text: Str, basis: Basis) -> Tally {
  var tally = Tally {}, turnover: Money = 0
  input.each_row(text, basis.columns(), (line, cells) => {
    (department, label) = (input.name_in(cells[0]), input.name_in(cells[1]))
    if fault_in_names(department, label, basis) is some(reason) { fail Mistake { line, reason } }

    amount = Money.read(cells[2]) else fail Mistake {
      line,
      reason: "amount must be a number with at most two decimal places, but is \"{cells[2]}\"",
    }

    // If this fits, so does any sum of the amounts.
    turnover = (if amount < 0 {
      turnover.checked_sub(amount)
    } else {
      turnover.checked_add(amount)
    }) else fail Mistake { line, reason: "the amounts add up to more than can be counted" }

    tally.add(department, label, amount)
  })

  tally
}

inline fn fault_in_names(department: Str, label: Str, basis: Basis) -> Text? {
  if department.is_empty() { return "the department has no name" }
  if department == company_name {
    return "\"{department}\" is the report's name for the whole company, so give this department another name"
  }

  if basis is :by_category and label == all_categories {
    return "\"{label}\" is the report's name for their total, so give this category another name"
  }

  none
}

fn settle(name: Str, expenses: [Expense], industries: Industries) -> Department {
  claim fails == any expense in expenses { expense.amount < 0 }
  claim if succeeds {
    result.name == name and is_matched(result, industries.all) and is_never_negative(result)
  }

  claim if succeeds {
    every label: Text {
      result.cents_for(label, industries.all) == cents_for(expenses, label)
    }
  }

  claim if succeeds and has_each_label_once(expenses) { has_each_once(result) }

  if expenses.first_where(expense => expense.amount < 0) is some(refund) {
    reason = "\"{name}\" got back more than it spent on \"{refund.label}\""
    fail Mistake { line: none, reason }
  }

  match_expenses(name, expenses, industries)
}

fn match_expenses(name: Str, expenses: [Expense], industries: Industries) -> Department {
  claim result.uncovered == expenses.filter(expense => covering(industries, expense.label) is none)

  // No money goes missing, or is counted twice.
  claim result.covered.sum(order => order.amount.units)
      + result.uncovered.sum(expense => expense.amount.units)
    == expenses.sum(expense => expense.amount.units)

  claim result.name == name and is_matched(result, industries.all)
  claim if every expense in expenses { expense.amount >= 0 } { is_never_negative(result) }
  claim every label: Text {
    result.cents_for(label, industries.all) == cents_for(expenses, label)
  }

  claim if has_each_label_once(expenses) { has_each_once(result) }

  var covered = List<Order>(), uncovered = List<Expense>()
  for at, expense in expenses {
    invariant every position: Size {
      name_there = industries.all.get(position)?.name else ""
      covered.count(order => order.industry == position)
        <= expenses[..at].count(done => done.label == name_there)
    }

    if covering(industries, expense.label) is some(industry) {
      covered.push(Order { industry, amount: expense.amount })
    } else {
      uncovered.push(expense)
    }
  }

  Department { name, covered, uncovered }
}

// An idle industry covers nothing, or money that's spent there would seem to cause no emissions.
pub fn covering(industries: Industries, name: Str) -> Size? {
  position = try industries.find(name)
  if industries.all[position].is_idle() { none } else { position }
}

type Layout { cell_count: Size, department: Int, label: Int, amount: Int, basis: Basis }

// Gives what `read` does, or fails with `Unusual`.
pub fn read_quickly(
  sizes: Sizes,
  read_at: concurrent fn(Int, edit [u8]) -> Int fails Unusual,
  industries: Industries,
) -> List<Department> {
  books = read_books(sizes, read_at, industries, :by_industry)
  settle_books(books, industries) catch _ { fail Unusual {} }
}

// Gives what `read_accounts` does, or fails with `Unusual`.
pub fn read_accounts_quickly(
  sizes: Sizes,
  read_at: concurrent fn(Int, edit [u8]) -> Int fails Unusual,
  industries: Industries,
) -> List<Account> {
  accounts_in(read_books(sizes, read_at, industries, :by_category))
}

fn read_books(
  sizes: Sizes,
  read_at: concurrent fn(Int, edit [u8]) -> Int fails Unusual,
  industries: Industries,
  basis: Basis,
) -> Books {
  layout = read_layout(pieces.first_line(sizes, read_at), basis) catch _ { fail Unusual {} }
  batches = pieces.fold(sizes, read_at, Batch.new(industries), (edit batch, lines) => {
    add_lines(edit batch, lines, layout)
  })

  if batches.sum(batch => batch.turnover) > Int.max_value() { fail Unusual {} }
  Books.of(batches, industries)
}

fn settle_books(books: Books, industries: Industries) -> List<Department> {
  claim if succeeds { accounts_for(result, rows_of(books.batches), industries.all) }

  parallel.map(books.departments, name => settle(name, books.expenses_of(name), industries))
}

fn accounts_in(books: Books) -> List<Account> {
  claim are_totals_of(result, rows_of(books.batches))

  parallel.map(books.departments, name => Account { name, expenses: books.expenses_of(name) })
}

fn read_layout(first_line: Str, basis: Basis) -> Layout {
  var reader = csv.reader(first_line, ',')
  header = input.read_header(edit reader, basis.columns())
  Layout {
    cell_count: header.cell_count,
    department: header.positions[0],
    label: header.positions[1],
    amount: header.positions[2],
    basis,
  }
}

fn add_lines(edit batch: Batch, lines: Lines, layout: Layout) {
  // No row is skipped, or added twice.
  claim if succeeds {
    batch.rows.size
      == (old batch).rows.size + csv.table_of(lines.bytes[lines.start..lines.end], ',').size
  }

  text = lines.bytes[lines.start..lines.end].utf8() else fail Unusual {}

  // The CSV reader would drop this, though it's part of a cell.
  if text.starts_with(pieces.byte_order_mark) { fail Unusual {} }
  var reader = csv.reader(text, ',')
  while reader.next() catch _ { fail Unusual {} } {
    invariant batch.rows.size + csv.table_of(reader.remaining(), ',').size
      == (old batch).rows.size + csv.table_of(text, ',').size

    if reader.row.size != layout.cell_count { fail Unusual {} }
    department = input.name_in(reader.row[layout.department])
    label = input.name_in(reader.row[layout.label])
    amount = Money.read(unicode.trim(reader.row[layout.amount])) else fail Unusual {}
    if fault_in_names(department, label, layout.basis) is not none { fail Unusual {} }
    batch.add(department, label, amount)
  }
}
