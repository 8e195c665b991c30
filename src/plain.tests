// Slow and obvious arithmetic for the tests to compare with. It calls none of the program's code.

// Gaussian elimination, one number at a time, swapping rows for the largest pivot.
pub fn eliminate(matrix: [List<F64>], right_side: [F64]) -> List<F64> {
  size = matrix.size
  var rows = List.filled_by(size, row => matrix[row] + [right_side[row]])
  for step in 0..size {
    largest = rows[step..].find_max_by(row => row[step].abs()) else panic("a row is left")
    rows.swap(step, step + largest)
    for row in step + 1..size {
      multiple = rows[row][step] / rows[step][step]
      for column in step..=size { rows[row][column] -= multiple * rows[step][column] }
    }
  }

  var answer = List.filled(size, 0.0)
  for row in reverse 0..size {
    var rest = rows[row][size]
    for column in row + 1..size { rest -= rows[row][column] * answer[column] }
    answer[row] = rest / rows[row][row]
  }

  answer
}

// The tolerance that README.md gives.
pub fn expect_within_tolerance(actual: [F64], expected: [F64]) {
  expect actual.size == expected.size
  for at, value in expected { expect actual[at].is_near(value, 1e-8 * value.abs()) }
}

pub fn transposed(matrix: [List<F64>]) -> List<List<F64>> {
  List.filled_by(matrix.size, column => matrix.map(row => row[column]))
}

pub fn identity_minus(matrix: [List<F64>]) -> List<List<F64>> {
  List.filled_by(matrix.size, row => {
    List.filled_by(matrix.size, column => F64(Int(row == column)) - matrix[row][column])
  })
}

// What a chain's last industry emits for it.
pub fn chain_kg(direct: [F64], needs: [List<F64>], spending: [F64], chain: [Int]) -> F64 {
  var flow = spending[chain[0]]
  for at in 1..chain.size { flow *= needs[chain[at]][chain[at - 1]] }
  flow * direct[chain[chain.size - 1]]
}

// Every chain of at most `longest` industries, out of `size`.
pub fn all_chains(size: Size, longest: Size) -> List<List<Int>> {
  var all = List.filled_by(size, industry => List.filled(1, industry)), next = 0
  while next < all.size and all[next].size < longest {
    for supplier in 0..size { all.push(all[next] + [supplier]) }
    next += 1
  }

  all
}

// Every chain that's heavier than `kg`. No need may be above 1, so that a flow never grows.
pub fn chains_above(
  direct: [F64],
  needs: [List<F64>],
  spending: [F64],
  kg: F64,
) -> List<List<Int>> {
  require needs.all(row => row.all(need => need <= 1.0))

  dirtiest = direct.max_by(rate => rate) else return []
  var open = List.filled_by(spending.size, first => (List.filled(1, first), spending[first]))
  var heavier = List<List<Int>>()
  while open.pop() is some((chain, flow)) {
    buyer = chain[chain.size - 1]
    if flow * direct[buyer] > kg { heavier.push(chain) }
    for supplier, row in needs {
      if flow * row[buyer] * dirtiest > kg { open.push((chain + [supplier], flow * row[buyer])) }
    }
  }

  heavier
}

pub fn dot(left: [F64], right: [F64]) -> F64 {
  var sum = 0.0
  for at, value in left { sum += value * right[at] }
  sum
}
