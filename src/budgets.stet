// Weighs the spending of many departments together, with one in each vector lane.
import ./spending { Department }

pub data Purchase { supplier: Size, amount: F64 }

// What a department spent at each of its suppliers, in the order of the list of industries.
pub type Budget = List<Purchase>

const lanes = 8

pub fn of(department: Department) -> Budget {
  var budget = department.covered.map(order => {
    Purchase { supplier: order.industry, amount: F64(order.amount.units) / 100.0 }
  })

  budget.sort_by_int(purchase => purchase.supplier)
  budget
}

// Returns the kilograms behind each budget, given those behind a unit spent on each industry.
pub simd fn weigh(budgets: [Budget], intensities: [F64]) -> List<F64> {
  var weights = List<F64>()
  for batch in budgets.chunks(lanes) {
    var sums = [0.0; lanes], longest = 0
    for budget in batch { longest = max(longest, budget.size) }
    for place in 0..longest {
      var amounts = [0.0; lanes], rates = [0.0; lanes]
      for lane, budget in batch {
        purchase = budget.get(place) else continue
        (amounts[lane], rates[lane]) = (purchase.amount, intensities[purchase.supplier])
      }

      for lane in 0..lanes { sums[lane] += amounts[lane] * rates[lane] }
    }

    weights.extend(sums[..batch.size])
  }

  weights
}
