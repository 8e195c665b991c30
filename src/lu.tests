import random
import ./plain

// The identity minus a table in which a third of the purchases are zero, and every industry spends
// `share` of its output on the others.
fn supply_matrix(size: Size, share: F64, edit rng: random.Rng) -> List<List<F64>> {
  var matrix = List.filled(size, List.filled(size, 0.0))
  for buyer in 0..size {
    weights = List.filled_by(size, _ => if rng.below(3) == 0 { 0.0 } else { rng.float() })
    var sum = 1e-9
    for weight in weights { sum += weight }
    for supplier, weight in weights { matrix[supplier][buyer] = -share * weight / sum }
    matrix[buyer][buyer] += 1.0
  }

  matrix
}

fn random_batch(count: Size, size: Size, edit rng: random.Rng) -> List<List<F64>> {
  List.filled_by(count, _ => List.filled_by(size, _ => 1000.0 * rng.float()))
}

fn expect_plain_answers(size: Size, share: F64, seed: Int) {
  var rng = random.new(seed)
  matrix = supply_matrix(size, share, edit rng)
  batch = random_batch(2, size, edit rng)
  answers = factor(size, (row, column) => matrix[row][column]).solve(batch)
  for lane, right_side in batch {
    for at, expected in plain.eliminate(matrix, right_side) {
      expect plain.is_within_tolerance(answers[lane][at], expected)
    }
  }
}

test "two equations, worked by hand" {
  matrix = [[1.0, -0.5], [-0.25, 1.0]]
  factors = factor(2, (row, column) => matrix[row][column])
  expect factors.pivots() == [1.0, 0.875]
  expect factors.solve([[7.0, 0.0], [0.0, 7.0]]) == [[8.0, 2.0], [4.0, 8.0]]
}

test "it matches plain elimination at each edge of a tile" {
  set_time_limit(120s)
  expect_plain_answers(each(0, 1, side - 1, side, side + 1, 2 * side + 5), 0.7, 1)
}

test "it matches plain elimination when the loops only just die away" {
  expect_plain_answers(side + 30, 1.0 - 1e-6, 2)
}

test "it matches plain elimination on generated tables" (size: u8, percent: u8, seed: u16) {
  expect_plain_answers(size % 20, F64(percent % 100) / 100.0, seed)
}

test "an answer doesn't depend on its lane or its neighbors" {
  var rng = random.new(3)
  size = side + 7
  matrix = supply_matrix(size, 0.8, edit rng)
  batch = random_batch(batch_size, size, edit rng)
  factors = factor(size, (row, column) => matrix[row][column])
  together = factors.solve(batch)
  for lane in [0, 13, batch_size - 1] { expect factors.solve([batch[lane]]) == [together[lane]] }
}
