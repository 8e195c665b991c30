// Matches a department's expenses with the industries of the same names.
import ../industries { Industries }
import ../input { Mistake }
import ../spending { Department, Expense, Order }
import ./model {
  cents_for, cents_reported, has_each_label_once, has_each_once, is_matched, is_never_negative,
}

pub fn settle(name: Str, expenses: [Expense], industries: Industries) -> Department {
  claim fails == any expense in expenses { expense.amount < 0 }
  claim if succeeds {
    result.name == name and is_matched(result, industries.all) and is_never_negative(result)
  }

  claim if succeeds {
    every label: Text {
      cents_reported(result, label, industries.all) == cents_for(expenses, label)
    }
  }

  claim if succeeds and has_each_label_once(expenses) { has_each_once(result) }

  if expenses.first_where(expense => expense.amount < 0) is some(refund) {
    reason = "\"{name}\" got back more than it spent on \"{refund.label}\""
    fail Mistake { line: none, reason }
  }

  match_expenses(name, expenses, industries)
}

fn match_expenses(name: Str, expenses: [Expense], industries: Industries) -> Department {
  claim result.uncovered == expenses.filter(expense => covering(industries, expense.label) is none)

  // No money goes missing, or is counted twice.
  claim result.covered.sum(order => order.amount.units)
      + result.uncovered.sum(expense => expense.amount.units)
    == expenses.sum(expense => expense.amount.units)

  claim result.name == name and is_matched(result, industries.all)
  claim if every expense in expenses { expense.amount >= 0 } { is_never_negative(result) }
  claim every label: Text {
    cents_reported(result, label, industries.all) == cents_for(expenses, label)
  }

  claim if has_each_label_once(expenses) { has_each_once(result) }

  var covered = List<Order>(), uncovered = List<Expense>()
  for at, expense in expenses {
    invariant every position: Size {
      name_there = industries.all.get(position)?.name else ""
      covered.count(order => order.industry == position)
        <= expenses[..at].count(done => done.label == name_there)
    }

    if covering(industries, expense.label) is some(industry) {
      covered.push(Order { industry, amount: expense.amount })
    } else {
      uncovered.push(expense)
    }
  }

  Department { name, covered, uncovered }
}

// An idle industry covers nothing, or money that's spent there would seem to cause no emissions.
pub fn covering(industries: Industries, name: Str) -> Size? {
  position = try industries.find(name)
  if industries.all[position].is_idle() { none } else { position }
}
