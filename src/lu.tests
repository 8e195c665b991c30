import random
import ./examples
import ./plain

// A third of the purchases are zero.
fn expect_plain_answers(size: Size, share: F64, seed: Int) {
  var rng = random.new(seed)
  needs =
    examples.spending_share(share, size, () => if rng.below(3) == 0 { 0.0 } else { rng.float() })
  matrix = plain.identity_minus(needs)
  right_side = List.filled_by(size, _ => 1000.0 * rng.float())
  factors = factor(size, (row, column) => matrix[row][column])
  plain.expect_within_tolerance(factors.solve(right_side), plain.eliminate(matrix, right_side))
  plain.expect_within_tolerance(
    factors.solve_transposed(right_side),
    plain.eliminate(plain.transposed(matrix), right_side),
  )
}

test "two equations, worked by hand" {
  matrix = [[1.0, -0.5], [-0.25, 1.0]]
  factors = factor(2, (row, column) => matrix[row][column])
  expect factors.pivots() == [1.0, 0.875]
  expect factors.solve([7.0, 0.0]) == [8.0, 2.0] and factors.solve([0.0, 7.0]) == [4.0, 8.0]
  expect factors.solve_transposed([7.0, 0.0]) == [8.0, 4.0]
}

test "it matches plain elimination at each edge of a tile" {
  set_time_limit(120s)
  expect_plain_answers(each(0, 1, side - 1, side, side + 1, 2 * side + 5), 0.7, 1)
}

test "it matches plain elimination when the loops only just die away" {
  expect_plain_answers(side + 30, 1.0 - 1e-6, 2)
}

test "it matches plain elimination on generated tables" (size: u8, percent: u8, seed: u16) {
  expect_plain_answers(size % 20, F64(percent % 100) / 100.0, seed)
}
