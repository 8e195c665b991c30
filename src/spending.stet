// Reads what each department spent, and matches it with industries. If there's a map, a row's
// `industry` is one of the ledger's own categories, and its matching is left to that.
import csv
import parallel
import unicode
import ./industries { Industries, Industry }
import ./input { Mistake }
import ./ledger { Books, Ledger, rows_of }
import ./pieces { Lines, Sizes, Unusual }

const by_industry: [Str; 3] = ["department", "industry", "amount"]
const by_category: [Str; 3] = ["department", "category", "amount"]

// What the report calls its totals, which no department or category may pass for.
pub const company_name = "All departments"
pub const all_categories = "All categories"

pub type Money = Decimal(2)

// All that a department spent under one name, less its refunds.
pub data Expense { industry: Text, amount: Money }

// An expense whose industry was found, at this position in the list.
pub data Order { industry: Size, amount: Money }

pub data Department { name: Text, covered: List<Order>, uncovered: List<Expense> }

// A department's total in each category that it has rows for, even if that's below zero.
pub data Account { name: Text, expenses: List<Expense> }

// A line of the file, for claims to refer to. The program never stores one.
pub data Row { department: Text, industry: Text, amount: Money }

pub spec fn cents_if(is_counted: Bool, amount: Money) -> Int {
  if is_counted { amount.units } else { 0 }
}

pub spec fn cents_in(rows: [Row], department: Text, industry: Text) -> Int {
  rows.sum(row => cents_if(row.department == department and row.industry == industry, row.amount))
}

pub spec fn cents_for(expenses: [Expense], industry: Text) -> Int {
  expenses.sum(expense => cents_if(expense.industry == industry, expense.amount))
}

pub spec fn has_each_name_once(expenses: [Expense]) -> Bool {
  every industry: Text { expenses.count(expense => expense.industry == industry) <= 1 }
}

// A supplier with two orders would have each of its chains listed twice, at part of its weight.
spec fn has_each_once(department: Department) -> Bool {
  has_each_name_once(department.uncovered) and every industry: Size {
    department.covered.count(order => order.industry == industry) <= 1
  }
}

// Whether every row's department is there once, and has just what its own rows come to.
spec fn accounts_for(departments: [Department], rows: [Row], industries: [Industry]) -> Bool {
  (every row in rows {
    any department in departments { department.name == row.department }
  })
    and (every at in 0..departments.size {
      every other in 0..at { departments[other].name != departments[at].name }
    })
    and every department in departments { is_account_of(department, rows, industries) }
}

spec fn is_account_of(department: Department, rows: [Row], industries: [Industry]) -> Bool {
  is_matched(department, industries)
    and is_never_negative(department)
    and has_each_once(department)
    and every industry: Text {
      department.cents_for(industry, industries) == cents_in(rows, department.name, industry)
    }
}

// The same as `accounts_for`, for spending by category.
spec fn are_totals_of(accounts: [Account], rows: [Row]) -> Bool {
  (every row in rows {
    any account in accounts { account.name == row.department }
  })
    and (every at in 0..accounts.size {
      every other in 0..at { accounts[other].name != accounts[at].name }
    })
    and every account in accounts { is_total_of(account, rows) }
}

spec fn is_total_of(account: Account, rows: [Row]) -> Bool {
  has_each_name_once(account.expenses) and every category: Text {
    cents_for(account.expenses, category) == cents_in(rows, account.name, category)
  }
}

// All that's reported under this name, whether it's covered or not.
spec fn Department.cents_for(self, name: Text, industries: [Industry]) -> Int {
  @covered.sum(order => cents_if(industries.get(order.industry)?.name == name, order.amount))
    + cents_for(@uncovered, name)
}

// Whether spending is covered just where an industry of that name has some output.
spec fn is_matched(department: Department, industries: [Industry]) -> Bool {
  (every order in department.covered {
    order.industry < industries.size and industries[order.industry].output != 0.0
  })
    and every expense in department.uncovered {
      every industry in industries { industry.name != expense.industry or industry.output == 0.0 }
    }
}

spec fn is_never_negative(department: Department) -> Bool {
  (every order in department.covered { order.amount >= 0 })
    and every expense in department.uncovered { expense.amount >= 0 }
}

// The plain reader's running totals, by department and then by industry.
type Tally {
  totals: Map<Text, Map<Text, Money>> = Map(),
  rows: ProofOnly<List<Row>> = proof_only([]),
}
  claim every row in @rows { @totals.has(row.department) }
  claim every department, amounts in @totals {
    every industry: Text {
      amounts.entry_list().sum(entry => cents_if(entry.key == industry, entry.value))
        == cents_in(@rows, department, industry)
    }
  }

fn Tally.add(edit self, department: Str, industry: Str, amount: Money) {
  claim @rows == old @rows + [Row { department, industry, amount }]

  prove every name: Text {
    @totals.has(department) or cents_in(@rows, department, name) == 0
  }

  @totals.get_or_insert(department, Map()).get_or_insert(industry, 0) += amount
  @rows = proof_only(@rows + [Row { department, industry, amount }])
}

fn Tally.departments(self, industries: Industries) -> List<Department> {
  claim if succeeds { accounts_for(result, @rows, industries.all) }

  departments = @totals.map((name, amounts) => settle(name, expenses_in(amounts), industries))

  // Naming each department's entry keeps this proof quick.
  prove every at, entry in @totals.entry_list() {
    departments[at].name == entry.key and is_account_of(departments[at], @rows, industries.all)
  }

  departments
}

fn Tally.accounts(self) -> List<Account> {
  claim are_totals_of(result, @rows)

  @totals.map((name, amounts) => Account { name, expenses: expenses_in(amounts) })
}

fn expenses_in(amounts: Map<Text, Money>) -> List<Expense> {
  claim has_each_name_once(result)
  claim every industry: Text {
    cents_for(result, industry)
      == amounts.entry_list().sum(entry => cents_if(entry.key == industry, entry.value))
  }

  amounts.map((industry, amount) => Expense { industry, amount })
}

// Returns the departments in the order that they first appear.
pub fn read(text: Str, industries: Industries) -> List<Department> {
  read_tally(text, by_industry).departments(industries)
}

pub fn read_accounts(text: Str) -> List<Account> { read_tally(text, by_category).accounts() }

fn read_tally(text: Str, columns: [Str]) -> Tally {
  var tally = Tally {}, turnover: Money = 0
  is_by_category = columns == by_category
  input.each_row(text, columns, (line, cells) => {
    (department, industry) = (input.name_in(cells[0]), input.name_in(cells[1]))
    if fault_in_names(department, industry, is_by_category) is some(reason) {
      fail Mistake { line, reason }
    }

    amount = Money.read(cells[2]) else fail Mistake {
      line,
      reason: "amount must be a number with at most two decimal places, but is \"{cells[2]}\"",
    }

    // If this fits, so does any sum of the amounts.
    turnover = (if amount < 0 {
      turnover.checked_sub(amount)
    } else {
      turnover.checked_add(amount)
    }) else fail Mistake { line, reason: "the amounts add up to more than can be counted" }

    tally.add(department, industry, amount)
  })

  tally
}

inline fn fault_in_names(department: Str, industry: Str, is_by_category: Bool) -> Text? {
  if department.is_empty() { return "the department has no name" }
  if department == company_name {
    return "\"{department}\" is the report's name for the whole company, so give this department another name"
  }

  if is_by_category and industry == all_categories {
    return "\"{industry}\" is the report's name for their total, so give this category another name"
  }

  none
}

fn settle(name: Str, expenses: [Expense], industries: Industries) -> Department {
  claim fails == any expense in expenses { expense.amount < 0 }
  claim if succeeds {
    result.name == name and is_matched(result, industries.all) and is_never_negative(result)
  }

  claim if succeeds {
    every industry: Text {
      result.cents_for(industry, industries.all) == cents_for(expenses, industry)
    }
  }

  claim if succeeds and has_each_name_once(expenses) { has_each_once(result) }

  if expenses.first_where(expense => expense.amount < 0) is some(refund) {
    reason = "\"{name}\" got back more than it spent on \"{refund.industry}\""
    fail Mistake { line: none, reason }
  }

  match_expenses(name, expenses, industries)
}

fn match_expenses(name: Str, expenses: [Expense], industries: Industries) -> Department {
  claim result.uncovered
    == expenses.filter(expense => covering(industries, expense.industry) is none)

  // No money goes missing, or is counted twice.
  claim result.covered.sum(order => order.amount.units)
      + result.uncovered.sum(expense => expense.amount.units)
    == expenses.sum(expense => expense.amount.units)

  claim result.name == name and is_matched(result, industries.all)
  claim if every expense in expenses { expense.amount >= 0 } { is_never_negative(result) }
  claim every industry: Text {
    result.cents_for(industry, industries.all) == cents_for(expenses, industry)
  }

  claim if has_each_name_once(expenses) { has_each_once(result) }

  var covered = List<Order>(), uncovered = List<Expense>()
  for at, expense in expenses {
    invariant every position: Size {
      name_there = industries.all.get(position)?.name else ""
      covered.count(order => order.industry == position)
        <= expenses[..at].count(done => done.industry == name_there)
    }

    if covering(industries, expense.industry) is some(industry) {
      covered.push(Order { industry, amount: expense.amount })
    } else {
      uncovered.push(expense)
    }
  }

  Department { name, covered, uncovered }
}

// An idle industry covers nothing, or money that's spent there would seem to cause no emissions.
pub fn covering(industries: Industries, name: Str) -> Size? {
  position = try industries.find(name)
  if industries.all[position].is_idle() { none } else { position }
}

type Layout { cell_count: Size, department: Int, industry: Int, amount: Int, is_by_category: Bool }

// Gives what `read` does, or fails with `Unusual`.
pub fn read_quickly(
  sizes: Sizes,
  read_at: concurrent fn(Int, edit [u8]) -> Int fails Unusual,
  industries: Industries,
) -> List<Department> {
  books = read_books(sizes, read_at, industries, by_industry)
  settle_books(books, industries) catch _ { fail Unusual {} }
}

// Gives what `read_accounts` does, or fails with `Unusual`.
pub fn read_accounts_quickly(
  sizes: Sizes,
  read_at: concurrent fn(Int, edit [u8]) -> Int fails Unusual,
  industries: Industries,
) -> List<Account> {
  accounts_in(read_books(sizes, read_at, industries, by_category))
}

fn read_books(
  sizes: Sizes,
  read_at: concurrent fn(Int, edit [u8]) -> Int fails Unusual,
  industries: Industries,
  columns: [Str],
) -> Books {
  layout = read_layout(pieces.first_line(sizes, read_at), columns) catch _ { fail Unusual {} }
  ledgers = pieces.fold(sizes, read_at, Ledger.new(industries), (edit ledger, lines) => {
    add_lines(edit ledger, lines, layout)
  })

  if ledgers.sum(ledger => ledger.turnover) > Int.max_value() { fail Unusual {} }
  Books.of(ledgers, industries)
}

fn settle_books(books: Books, industries: Industries) -> List<Department> {
  claim if succeeds { accounts_for(result, rows_of(books.ledgers), industries.all) }

  parallel.map(books.departments, name => settle(name, books.expenses_of(name), industries))
}

fn accounts_in(books: Books) -> List<Account> {
  claim are_totals_of(result, rows_of(books.ledgers))

  parallel.map(books.departments, name => Account { name, expenses: books.expenses_of(name) })
}

fn read_layout(first_line: Str, columns: [Str]) -> Layout {
  var reader = csv.reader(first_line, ',')
  header = input.read_header(edit reader, columns)
  Layout {
    cell_count: header.cell_count,
    department: header.positions[0],
    industry: header.positions[1],
    amount: header.positions[2],
    is_by_category: columns == by_category,
  }
}

fn add_lines(edit ledger: Ledger, lines: Lines, layout: Layout) {
  // No row is skipped, or added twice.
  claim if succeeds {
    ledger.rows.size
      == (old ledger).rows.size + csv.table_of(lines.bytes[lines.start..lines.end], ',').size
  }

  text = lines.bytes[lines.start..lines.end].utf8() else fail Unusual {}

  // The CSV reader would drop this, though it's part of a cell.
  if text.starts_with(pieces.byte_order_mark) { fail Unusual {} }
  var reader = csv.reader(text, ',')
  while reader.next() catch _ { fail Unusual {} } {
    invariant ledger.rows.size + csv.table_of(reader.remaining(), ',').size
      == (old ledger).rows.size + csv.table_of(text, ',').size

    if reader.row.size != layout.cell_count { fail Unusual {} }
    department = input.name_in(reader.row[layout.department])
    industry = input.name_in(reader.row[layout.industry])
    amount = Money.read(unicode.trim(reader.row[layout.amount])) else fail Unusual {}
    if fault_in_names(department, industry, layout.is_by_category) is not none { fail Unusual {} }
    ledger.add(department, industry, amount)
  }
}
