// Weighs the spending of many departments together, with one in each vector lane.
import ./spending { Order }

pub data Purchase { supplier: Size, amount: F64 }

// What a department spent at each of its suppliers, in the order of the list of industries.
pub type Budget = List<Purchase>

const lanes = 8

pub fn of(orders: [Order]) -> Budget {
  // Every order is there once, with all its money.
  claim is_permutation(result, orders.map(order => {
    Purchase { supplier: order.industry, amount: F64(order.amount.units) / 100.0 }
  }))

  var budget = orders.map(order => {
    Purchase { supplier: order.industry, amount: F64(order.amount.units) / 100.0 }
  })

  budget.sort_by_int(purchase => purchase.supplier)
  budget
}

// The kilograms behind one budget, added up a purchase at a time.
pub spec fn weight_of(budget: [Purchase], intensities: [F64]) -> F64 {
  claim identical(result + 0.0, result)  // So a lane that has run out can go on adding zeros.

  last = budget.last() else return 0.0
  weight_of(budget[..budget.size - 1], intensities)
    + last.amount * (intensities.get(last.supplier) else 0.0)
}

// Returns the kilograms behind each budget, given those behind a unit spent on each industry.
pub simd fn weigh(budgets: [Budget], intensities: [F64]) -> List<F64> {
  claim result.size == budgets.size
  claim every at, budget in budgets { identical(result[at], weight_of(budget, intensities)) }

  var weights = List<F64>()
  while weights.size < budgets.size {
    batch = budgets[weights.size..].first_items(lanes)
    weights.extend(weigh_batch(batch, intensities)[..batch.size])
  }

  weights
}

inline fn weigh_batch(batch: [Budget], intensities: [F64]) -> [F64; lanes] {
  require batch.size <= lanes
  claim every lane, budget in batch { identical(result[lane], weight_of(budget, intensities)) }

  var sums = [0.0; lanes], longest = 0
  for at, budget in batch {
    invariant longest >= 0 and every done in 0..at { batch[done].size <= longest }

    longest = max(longest, budget.size)
  }

  for place in 0..longest {
    invariant every lane, budget in batch {
      identical(sums[lane], weight_of(budget[..min(place, budget.size)], intensities))
    }

    var amounts = [0.0; lanes], rates = [0.0; lanes]
    for lane, budget in batch {
      invariant every other in 0..lanes {
        if other < lane and batch[other].get(place) is some(bought) {
          identical(amounts[other], bought.amount)
            and identical(rates[other], intensities.get(bought.supplier) else 0.0)
        } else {
          identical(amounts[other], 0.0) and identical(rates[other], 0.0)
        }
      }

      purchase = budget.get(place) else continue
      (amounts[lane], rates[lane]) = (purchase.amount, intensities[purchase.supplier])
    }

    spec before = sums
    for lane in 0..lanes { sums[lane] += amounts[lane] * rates[lane] }
    prove every lane in 0..lanes {
      identical(sums[lane], before[lane] + amounts[lane] * rates[lane])
    }
  }

  sums
}
