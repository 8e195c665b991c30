// Says what the rows of spending have to come to. Only claims use this, and the readers are proved
// against it, so it shares no code with them.
import ../industries { Industry }
import ../spending { Account, Department, Expense, Money }

// A line of the file, for claims to refer to. The program never stores one.
pub data Row { department: Text, label: Text, amount: Money }

pub spec fn cents_if(is_counted: Bool, amount: Money) -> Int {
  if is_counted { amount.units } else { 0 }
}

pub spec fn cents_in(rows: [Row], department: Text, label: Text) -> Int {
  rows.sum(row => cents_if(row.department == department and row.label == label, row.amount))
}

pub spec fn cents_for(expenses: [Expense], label: Text) -> Int {
  expenses.sum(expense => cents_if(expense.label == label, expense.amount))
}

pub spec fn has_each_label_once(expenses: [Expense]) -> Bool {
  every label: Text { expenses.count(expense => expense.label == label) <= 1 }
}

// A supplier with two orders would have each of its chains listed twice, at part of its weight.
pub spec fn has_each_once(department: Department) -> Bool {
  has_each_label_once(department.uncovered) and every industry: Size {
    department.covered.count(order => order.industry == industry) <= 1
  }
}

// Whether every row's department is there once, and has just what its own rows come to.
pub spec fn accounts_for(departments: [Department], rows: [Row], industries: [Industry]) -> Bool {
  (every row in rows {
    any department in departments { department.name == row.department }
  })
    and (every at in 0..departments.size {
      every other in 0..at { departments[other].name != departments[at].name }
    })
    and every department in departments { is_account_of(department, rows, industries) }
}

pub spec fn is_account_of(department: Department, rows: [Row], industries: [Industry]) -> Bool {
  is_matched(department, industries)
    and is_never_negative(department)
    and has_each_once(department)
    and every label: Text {
      cents_reported(department, label, industries) == cents_in(rows, department.name, label)
    }
}

// The same as `accounts_for`, for spending by category.
pub spec fn are_totals_of(accounts: [Account], rows: [Row]) -> Bool {
  (every row in rows {
    any account in accounts { account.name == row.department }
  })
    and (every at in 0..accounts.size {
      every other in 0..at { accounts[other].name != accounts[at].name }
    })
    and every account in accounts { is_total_of(account, rows) }
}

spec fn is_total_of(account: Account, rows: [Row]) -> Bool {
  has_each_label_once(account.expenses) and every category: Text {
    cents_for(account.expenses, category) == cents_in(rows, account.name, category)
  }
}

// All that's reported under this label, whether it's covered or not.
pub spec fn cents_reported(department: Department, label: Text, industries: [Industry]) -> Int {
  department.covered.sum(
    order => cents_if(industries.get(order.industry)?.name == label, order.amount)
  ) + cents_for(department.uncovered, label)
}

// Whether spending is covered just where an industry of that name has some output.
pub spec fn is_matched(department: Department, industries: [Industry]) -> Bool {
  (every order in department.covered {
    order.industry < industries.size and industries[order.industry].output != 0.0
  })
    and every expense in department.uncovered {
      every industry in industries { industry.name != expense.label or industry.output == 0.0 }
    }
}

pub spec fn is_never_negative(department: Department) -> Bool {
  (every order in department.covered { order.amount >= 0 })
    and every expense in department.uncovered { expense.amount >= 0 }
}
