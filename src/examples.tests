// Inputs that the tests of several modules share.
import ./budgets { Budget, Purchase }

// `amounts` has a number for every industry.
pub fn budget(amounts: [F64]) -> Budget {
  List
    .filled_by(amounts.size, supplier => Purchase { supplier, amount: amounts[supplier] })
    .filter(purchase => purchase.amount != 0.0)
}
