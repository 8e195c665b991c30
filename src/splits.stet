// Splits what a department spent in one category, in whole cents.
import ./industries { Industries }
import ./rules { Rule, Target }
import ./spending { Expense, Money, Order, cents_if, covering }

pub type Coverage {
  pub readonly spending: Money = 0,
  pub readonly covered: Money = 0,
  pub readonly uncovered: Money = 0,
  pub readonly excluded: Money = 0,
}
  claim @covered.units + @uncovered.units + @excluded.units == @spending.units
  claim @covered >= 0 and @uncovered >= 0

pub fn Coverage.zero() -> Coverage { Coverage {} }

pub fn Coverage.plus(self, other: Coverage) -> Coverage {
  Coverage {
    spending: @spending + other.spending,
    covered: @covered + other.covered,
    uncovered: @uncovered + other.uncovered,
    excluded: @excluded + other.excluded,
  }
}

// `orders` has the covered parts.
pub type Split { pub readonly coverage: Coverage, pub readonly orders: List<Order> }
  claim @orders.sum(order => order.amount.units) == @coverage.covered.units
  claim every order in @orders { order.amount >= 0 }

pub fn split(expense: Expense, rule: read Rule?, industries: Industries) -> Split {
  claim result.coverage.spending == expense.amount

  // Only the map or a total below zero excludes money.
  claim if expense.amount < 0 {
    result.coverage.excluded == expense.amount and result.orders == []
  } else {
    result.coverage.excluded == 0
      or (rule is some(found) and any share in found.shares { share.target is :excluded })
  }

  spending = expense.amount
  if spending < 0 {
    return Split { coverage: Coverage { spending, excluded: spending }, orders: [] }
  }

  if rule is some(found) { return split_by_rule(spending, found, industries) }
  industry = covering(industries, expense.industry)
    else return Split { coverage: Coverage { spending, uncovered: spending }, orders: [] }
  Split {
    coverage: Coverage { spending, covered: spending },
    orders: [Order { industry, amount: spending }],
  }
}

fn split_by_rule(spending: Money, rule: Rule, industries: Industries) -> Split {
  require spending >= 0

  // A tie for a spare cent goes to the earlier weight, so what the rule leaves has to come last.
  weights = rule.shares.map(share => share.percent.units) + [rule.left.units]
  amounts = spending.split_by_weights(weights) else panic("a rule comes to 100 percent")
  var orders = List<Order>(), covered: Money = 0, excluded: Money = 0
  var uncovered = amounts[rule.shares.size]
  for at, share in rule.shares {
    match share.target {
      :excluded => excluded += amounts[at]
      :industry(industry) if industries.all[industry].is_idle() => uncovered += amounts[at]
      :industry(industry) => {
        orders.push(Order { industry, amount: amounts[at] })
        covered += amounts[at]
      }
    }
  }

  Split { coverage: Coverage { spending, covered, uncovered, excluded }, orders }
}
