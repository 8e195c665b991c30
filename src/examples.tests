// Inputs that the tests of several modules share.
import ./budgets { Budget, Purchase }
import ./needs { Needs, blocks_of }

// `amounts` has a number for every industry.
pub fn budget(amounts: [F64]) -> Budget {
  List
    .filled_by(amounts.size, supplier => Purchase { supplier, amount: amounts[supplier] })
    .filter(purchase => purchase.amount != 0.0)
}

// `rows` has a row for each supplier, with the need of each buyer.
pub fn needs_of(rows: [List<F64>]) -> Needs {
  Needs.new(rows.map(_ => 1.0), rows.map(row => :needs(blocks_of(row))))
}

pub fn rows_of(needs: Needs) -> List<List<F64>> {
  List.filled_by(needs.size(), row => List.filled_by(needs.size(), buyer => needs.at(row, buyer)))
}
