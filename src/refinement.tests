import random
import ./byte_tiles { side }
import ./examples { Storage }
import ./plain

// Most of what an industry spends goes to a few suppliers, and none to a third of them.
fn concentrated_needs(size: Size, share: F64, edit rng: random.Rng) -> List<List<F64>> {
  examples.spending_share(share, size, () => F64(min(rng.below(3), 1)) * rng.float().powi(20))
}

fn plain_intensities(direct: [F64], table: [List<F64>]) -> List<F64> {
  plain.eliminate(plain.identity_minus(plain.transposed(table)), direct)
}

fn expect_plain_answers(size: Size, share: F64, seed: Int) {
  var rng = random.new(seed)
  table = concentrated_needs(size, share, edit rng)
  direct = List.filled_by(size, _ => 1e-3 + rng.float().powi(5))
  solution = solve(direct, examples.needs_of(table), 2) else panic("it gave up")
  plain.expect_within_tolerance(solution.intensities, plain_intensities(direct, table))
  for at in 1..solution.tiers.size {
    expected = plain.transposed(table).map(column => plain.dot(column, solution.tiers[at - 1]))
    plain.expect_within_tolerance(solution.tiers[at], expected)
  }
}

test "it matches plain elimination at each edge of a tile" {
  set_time_limit(120s)
  expect_plain_answers(each(1, side - 1, side, side + 1, 2 * side + 5), 0.7, 1)
}

test "it matches plain elimination when the loops die away slowly" {
  expect_plain_answers(side + 60, 0.99, 2)
}

// Refinement would hide a slip in the factors, and only be slower for it.
test "the rough factors alone are right to a percent" {
  set_time_limit(120s)
  var rng = random.new(3)
  table = concentrated_needs(2 * side + 100, 0.8, edit rng)
  direct = table.map(_ => rng.float())
  factors = rough_lu.factor(examples.needs_of(table)) else panic("the pivots are positive")
  rough = factors.solve_transposed(direct)
  for at, expected in plain_intensities(direct, table) {
    expect rough[at].is_near(expected, 0.01 * expected)
  }
}

test "four-byte rows with unequal outputs give good factors, and the plain answers" {
  set_time_limit(120s)
  var rng = random.new(6)
  table = examples.uneven_table(side + 70, 0.8, edit rng)
  needs = table.stored(each(Storage.four_bytes, :mixed))
  direct = table.outputs.map(_ => rng.float())
  expected = plain_intensities(direct, table.rows())
  factors = rough_lu.factor(needs) else panic("the pivots are positive")
  for at, rough in factors.solve_transposed(direct) {
    expect rough.is_near(expected[at], 0.01 * expected[at])
  }

  solution = solve(direct, needs, 1) else panic("it gave up")
  plain.expect_within_tolerance(solution.intensities, expected)
}

// At first, this industry's shortfall is too small for an F32 beside the others'.
test "an industry that's cut off, and far cleaner than the rest, is corrected too" {
  var rng = random.new(7)
  var table = concentrated_needs(40, 0.8, edit rng)
  for edit row in table { row[0] = 0.0 }
  table[0][0] = 0.9
  direct = List.filled_by(40, at => if at == 0 { 1e-80 } else { rng.float() })
  solution = solve(direct, examples.needs_of(table), 1) else panic("it gave up")
  expect solution.intensities[0].is_near(1e-79, 1e-91)
}

test "an industry with tiny emissions behind it, or none, is as exact as any other" {
  table: List<List<F64>> = [[0.5, 1e-20, 0.0], [0.1, 0.5, 0.0], [0.1, 0.1, 0.5]]
  solution = solve([1.0, 0.0, 0.0], examples.needs_of(table), 1) else panic("it gave up")
  plain.expect_within_tolerance(solution.intensities, [2.0, 4e-20, 0.0])
}

test "it gives up on a table that might be refused, even if nothing emits" {
  var rng = random.new(4)
  table = concentrated_needs(each(20, side + 20), each(1.0 - 1e-7, 1.0, 1.5, 1e200), edit rng)
  expect solve(table.map(_ => 0.0), examples.needs_of(table), 1) is none
}

// Three regions of a tile each. Between them, needs are `trade` times as large.
fn regional_table(trade: F64, edit rng: random.Rng) -> List<List<F64>> {
  List.filled_by(3 * side, supplier => List.filled_by(3 * side, buyer => {
    rng.float().powi(4) * 3.0 / F64(side)
      * (if supplier / side == buyer / side { 1.0 } else { trade })
  }))
}

test "it matches plain elimination when trade between regions makes faint products" {
  set_time_limit(120s)
  var rng = random.new(5)
  table = regional_table(each(0.01, 1e-7), edit rng)

  // The last region emits nothing itself, so all of its intensities come by trade.
  direct = List.filled_by(table.size, at => if at < 2 * side { rng.float() } else { 0.0 })
  solution = solve(direct, examples.needs_of(table), 1) else panic("it gave up")
  plain.expect_within_tolerance(solution.intensities, plain_intensities(direct, table))
}
