// Splits what a department spent in one category, in whole cents.
import ./industries { Industries }
import ./rules { Rule, Target }
import ./spending { Expense, Money, Order }
import ./spending/matching { covering }
import ./spending/model { cents_if }

pub type Coverage {
  pub readonly spending: Money = 0,
  pub readonly covered: Money = 0,
  pub readonly uncovered: Money = 0,
  pub readonly excluded: Money = 0,
}
  claim @covered.units + @uncovered.units + @excluded.units == @spending.units
  claim @covered >= 0 and @uncovered >= 0

pub fn Coverage.zero() -> Coverage { Coverage {} }

pub fn Coverage.of(covered: Money, uncovered: Money) -> Coverage {
  require covered >= 0, uncovered >= 0

  Coverage { spending: covered + uncovered, covered, uncovered }
}

pub fn Coverage.plus(self, other: Coverage) -> Coverage {
  Coverage {
    spending: @spending + other.spending,
    covered: @covered + other.covered,
    uncovered: @uncovered + other.uncovered,
    excluded: @excluded + other.excluded,
  }
}

// `orders` has the covered parts.
pub type Split { pub readonly coverage: Coverage, pub readonly orders: List<Order> }
  claim @orders.sum(order => order.amount.units) == @coverage.covered.units
  claim every order in @orders { order.amount >= 0 }

spec fn cents_at(orders: [Order], industry: Size) -> Int {
  orders.sum(order => cents_if(order.industry == industry, order.amount))
}

// What the rule's first `count` rows send to the target, if each row has its own of `amounts`.
spec fn cents_to(rule: Rule, target: Target, amounts: [Money], count: Int) -> Int {
  share = rule.shares.get(count - 1) else return 0
  cents_to(rule, target, amounts, count - 1)
    + cents_if(share.target == target, amounts.get(count - 1) else 0)
}

// Whether each row's part goes where the row says. The Coverage's own claim leaves the rest
// uncovered.
spec fn follows(split: Split, rule: Rule, amounts: [Money], industries: Industries) -> Bool {
  split.coverage.excluded.units == cents_to(rule, :excluded, amounts, rule.shares.size)
    and every at, industry in industries.all {
      sent = cents_to(rule, :industry(at), amounts, rule.shares.size)
      cents_at(split.orders, at) == if industry.output == 0.0 { 0 } else { sent }
    }
}

pub fn split(expense: Expense, rule: read Rule?, industries: Industries) -> Split {
  claim result.coverage.spending == expense.amount

  // Only the map or a total below zero excludes money.
  claim if expense.amount < 0 {
    result.coverage.excluded == expense.amount and result.orders == []
  } else {
    result.coverage.excluded == 0
      or (rule is some(found) and any share in found.shares { share.target is :excluded })
  }

  claim if expense.amount >= 0 and rule is some(found) {
    expense.amount.split_by_weights(weights_of(found)) is some(amounts)
      and follows(result, found, amounts, industries)
  }

  claim if expense.amount >= 0 and rule is none {
    every at, industry in industries.all {
      cents_at(result.orders, at)
        == cents_if(industry.name == expense.label and industry.output != 0.0, expense.amount)
    }
  }

  spending = expense.amount
  if spending < 0 {
    return Split { coverage: Coverage { spending, excluded: spending }, orders: [] }
  }

  if rule is some(found) { return split_by_rule(spending, found, industries) }
  industry = covering(industries, expense.label)
    else return Split { coverage: Coverage { spending, uncovered: spending }, orders: [] }
  Split {
    coverage: Coverage { spending, covered: spending },
    orders: [Order { industry, amount: spending }],
  }
}

fn split_by_rule(spending: Money, rule: Rule, industries: Industries) -> Split {
  require spending >= 0
  claim result.coverage.spending == spending
  claim result.coverage.excluded == 0 or any share in rule.shares { share.target is :excluded }
  claim spending.split_by_weights(weights_of(rule)) is some(amounts)
    and follows(result, rule, amounts, industries)

  amounts = spending.split_by_weights(weights_of(rule)) else panic("a rule comes to 100 percent")
  var orders = List<Order>(), covered: Money = 0, excluded: Money = 0
  var uncovered = amounts[rule.shares.size]
  for at, share in rule.shares {
    invariant covered.units + uncovered.units + excluded.units
      == amounts[..at].sum(amount => amount.units) + amounts[rule.shares.size].units
    invariant excluded.units == cents_to(rule, :excluded, amounts, at)
    invariant every position, listed in industries.all {
      cents_at(orders, position)
        == if listed.output == 0.0 { 0 } else { cents_to(rule, :industry(position), amounts, at) }
    }

    match share.target {
      :excluded => excluded += amounts[at]
      :industry(industry) if industries.all[industry].is_idle() => uncovered += amounts[at]
      :industry(industry) => {
        orders.push(Order { industry, amount: amounts[at] })
        covered += amounts[at]
      }
    }
  }

  Split { coverage: Coverage { spending, covered, uncovered, excluded }, orders }
}

// A tie for a spare cent goes to the earlier weight, so what the rule leaves has to come last.
fn weights_of(rule: Rule) -> List<Int> {
  claim result == rule.shares.map(share => share.percent.units) + [rule.left.units]

  rule.shares.map(share => share.percent.units) + [rule.left.units]
}
