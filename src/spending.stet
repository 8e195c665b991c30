// Reads what each department spent, and matches it with industries.
import ./industries { Industries }
import ./input { Mistake }

pub type Money = Decimal(2)

// All that a department spent under one name, less its refunds.
pub data Expense { industry: Text, amount: Money }

// An expense whose industry was found, at this position in the list.
pub data Order { industry: Size, amount: Money }

pub data Department { name: Text, covered: List<Order>, uncovered: List<Expense> }

// Returns the departments in the order that they first appear.
pub fn read(text: Str, industries: Industries) -> List<Department> {
  var totals = Map<Text, Map<Text, Money>>(), turnover: Money = 0
  input.each_row(text, ["department", "industry", "amount"], (line, cells) => {
    if cells[0].is_empty() { fail Mistake { line, reason: "the department has no name" } }
    amount = Money.read(cells[2]) else fail Mistake {
      line,
      reason: "amount must be a number with at most two decimal places, but is \"{cells[2]}\"",
    }

    // If this fits, so does any sum of the amounts.
    turnover = (if amount < 0 {
      turnover.checked_sub(amount)
    } else {
      turnover.checked_add(amount)
    }) else fail Mistake { line, reason: "the amounts add up to more than can be counted" }

    totals.get_or_insert(cells[0], Map()).get_or_insert(cells[1], 0) += amount
  })

  totals.map((name, amounts) => {
    expenses = amounts.map((industry, amount) => Expense { industry, amount })
    if expenses.first_where(expense => expense.amount < 0) is some(refund) {
      reason = "\"{name}\" got back more than it spent on \"{refund.industry}\""
      fail Mistake { line: none, reason }
    }

    match_expenses(name, expenses, industries)
  })
}

fn match_expenses(name: Str, expenses: [Expense], industries: Industries) -> Department {
  claim result.uncovered
    == expenses.filter(expense => covering(industries, expense.industry) is none)

  // No money goes missing, or is counted twice.
  claim result.covered.sum(order => order.amount.units)
      + result.uncovered.sum(expense => expense.amount.units)
    == expenses.sum(expense => expense.amount.units)

  var covered = List<Order>(), uncovered = List<Expense>()
  for expense in expenses {
    if covering(industries, expense.industry) is some(industry) {
      covered.push(Order { industry, amount: expense.amount })
    } else {
      uncovered.push(expense)
    }
  }

  Department { name, covered, uncovered }
}

// An idle industry covers nothing, or money that's spent there would seem to cause no emissions.
fn covering(industries: Industries, name: Str) -> Size? {
  position = try industries.find(name)
  if industries.all[position].is_idle() { none } else { position }
}
