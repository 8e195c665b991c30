import random
import ./examples { Storage }

fn economy_of(needs: List<List<F64>>) -> Economy {
  Economy.new(List.filled(needs.size, 1.0), examples.needs_of(needs))
}

// Every industry buys from all the others, so the whole table is one group of loops.
fn dense_needs(share: F64, size: Size, seed: Int) -> List<List<F64>> {
  var rng = random.new(seed)
  examples.spending_share(share, size, () => (0.01 + rng.float()).powi(8))
}

test "steel needs power, and power needs steel" {
  economy = examples.steel_and_power.economy(3)
  expect economy.intensities == [4.0, 4.0]
  expect economy.tiers == [[2.0, 3.0], [1.5, 0.5], [0.25, 0.375]]
}

test "a loop that passes on all that it gets, or more, is refused" {
  expect economy_of([[each(1.0, 1.5)]]) fails :endless_loop(0)
  expect economy_of([[0.0, 2.0], [each(0.5, 0.6), 0.0]]) fails :endless_loop(1)

  // Each of these loops would die away by itself.
  expect economy_of([[0.6, 0.6], [0.6, 0.6]]) fails :endless_loop(1)
}

test "the refusal names an industry on the loop, and not its supplier or its customer" {
  gain = each(1.0, 1.0 - 1e-9)
  expect economy_of([[0.5, 0.3, 0.0], [0.0, gain, 0.3], [0.0, 0.0, 0.5]]) fails :endless_loop(1)
}

// The ring of three keeps more of its money, but takes three tiers to go round, and so is slower.
test "the refusal doesn't blame a loop that would be accepted by itself" {
  expect economy_of([[0.9999985]]) succeeds
  expect economy_of([
    [0.0, 1.0, 0.0, 0.0],
    [0.0, 0.0, 1.0, 0.0],
    [0.999998, 0.0, 0.0, 0.0],
    [0.0, 0.0, 0.0, 0.9999985],
  ]) fails :endless_loop(0 | 1 | 2)
}

test "rounding never lets a closed economy through" (size: u8, seed: u16) {
  expect economy_of(dense_needs(1.0, 1 + size % 12, seed)) fails :endless_loop(_)
}

test "a closed economy of several tiles is refused" {
  expect economy_of(dense_needs(1.0, 200, each(0..4))) fails :endless_loop(_)
}

test "loops that die away slowly are accepted, and summed" (size: u8, seed: u16) {
  count = 1 + size % 12
  economy = economy_of(dense_needs(0.99999, count, seed))
  expect math.sum(economy.intensities).is_near(1e5 * F64(count), 1e-3 * F64(count))
}

test "an industry may buy more than it sells, if the loop still dies away" {
  expect economy_of([[0.0, 1e12], [0.5e-12, 0.0]]) succeeds
  expect economy_of([[0.0, 1e12], [0.0, 0.0]]) succeeds
}

test "numbers that overflow aren't blamed on a loop" {
  expect economy_of([[0.0, 1e200, 0.0], [0.0, 0.0, 1e200], [0.0, 0.0, 0.0]]) fails :overflow
}

// The footprint would be small, but the money on its second tier would be more than a float holds.
test "a table is refused if spending on it could overflow, however little it emits" {
  expect Economy.new([0.0, 1e-305], examples.needs_of([[0.0, 0.0], [1e300, 0.0]])) fails :overflow
  expect Economy.new([5.2e-301, 0.0], examples.needs_of([
    [0.0, 2.4e299],
    [0.0, 2.2e-162],
  ])) fails :overflow
  expect Economy.new([0.0, 1e-295], examples.needs_of([[0.0, 0.0], [1e290, 0.0]])) succeeds
}

test "a large table is refined to the exact solver's answers" {
  set_time_limit(120s)
  needs = examples.needs_of(dense_needs(0.7, most_for_exact + 1, 1))
  direct = List.filled_by(needs.size(), at => F64(at % 7))
  economy = Economy.new(direct, needs, 12)
  exact = solve_exactly(direct, needs)
  expect economy.is_refined and economy.exact_scale() == exact.scale
  for at, intensity in exact.intensities {
    expect economy.intensities[at].is_near(intensity, 1e-13 * intensity)
  }

  // The first tiers came with the refinement, and the rest after it.
  expect economy.tiers.size == 12 and economy.tiers[0] == direct
  for at in 1..12 {
    expect [economy.tiers[at]] == needs.upstream([economy.tiers[at - 1]])
  }
}

test "a large table that's near the limit is left to the exact solver" {
  set_time_limit(120s)
  size = most_for_exact + 1
  expect economy_of(dense_needs(1.0, size, 2)) fails :endless_loop(_)
  economy = economy_of(dense_needs(0.99999, size, 2))
  expect not economy.is_refined and economy.intensities.all(kg => kg.is_near(1e5, 1e-3))
}

// Each industry buys only from the next, and only the last emits. So the intensities span far more
// than an F32 does, and each round of corrections only gets a little way down the line.
test "a large table whose corrections don't settle is left to the exact solver" {
  set_time_limit(120s)
  size = most_for_exact + 1
  needs = examples.needs_of(List.filled_by(size, supplier => {
    List.filled_by(size, buyer => if supplier == buyer + 1 { 0.2 } else { 0.0 })
  }))

  economy = Economy.new(List.filled_by(size, at => F64(Int(at == size - 1))), needs)
  expect not economy.is_refined
  for at, intensity in economy.intensities {
    expect intensity.is_near(0.2.powi(size - 1 - at), 1e-12 * intensity)
  }
}

// Returns a table, and a group of its industries in which each tier passes on exactly `gain`. The
// others sell to the group or buy from it, but not both, and their own loops die away quickly.
// Each industry counts its money in a unit of its own, which changes no loop's gain.
fn hidden_loop(size: Size, gain: F64, edit rng: random.Rng) -> (List<List<F64>>, List<Int>) {
  var order = List.filled_by(size, at => at), needs = List.filled(size, List.filled(size, 0.0))
  rng.shuffle(edit order)
  start = rng.below(size)
  end = start + 1 + rng.below(min(size - start, 6))
  for buyer in 0..size {
    for supplier in buyer..size {
      is_inside = start <= buyer and supplier < end
      if not is_inside {
        needs[order[supplier]][order[buyer]] = 0.5 * rng.float() / F64(size)
      }
    }
  }

  group = order[start..end]
  within = dense_needs(gain, group.size, rng.below(1000))
  for row, supplier in group {
    for column, buyer in group { needs[supplier][buyer] = within[row][column] }
  }

  spread = [1, 1, 4, 60][rng.below(4)]
  units = order.map(_ => 2.0.powi(rng.below(spread)))
  for supplier, edit row in needs {
    for buyer, edit need in row { need *= units[supplier] / units[buyer] }
  }

  (needs, group)
}

test "both solvers judge a hidden loop by its gain, and refinement is the stricter" (seed: u32) {
  var rng = random.new(seed)
  gain = each(0.5, 0.99, 0.9989, 0.9991, 0.99999, 1.0 - 1e-7, 1.0, 1.0 + 1e-9, 1.001, 3.0)
  (table, group) = hidden_loop(1 + rng.below(20), gain, edit rng)
  needs = examples.needs_of(table)
  direct = table.map(_ => F64(rng.below(2)))
  if gain <= 0.99999 {
    expect solve_exactly(direct, needs) succeeds
  } else {
    expect group.has(refused_industry(direct, needs) else -1)
  }

  // Weights can't show that purchases shrink faster than they do.
  if gain > 0.999 { expect refinement.solve(direct, needs, 1) is none }
}

// The table has separate groups of industries, and money stays in each for a known number of tiers.
// A group is one ring, or two of which the first buys from the second.
test "the refusal names an industry in a group that's too slow, whatever the others are like" (
  seed: u32,
) {
  var rng = random.new(seed)
  var order = List.filled_by(40, at => at), needs = List.filled(40, List.filled(40, 0.0))
  rng.shuffle(edit order)
  var used = 0, too_slow = List<Int>()
  for group in 0..4 {
    is_too_slow = group == 0 or rng.below(4) == 0
    tiers = if is_too_slow { 1.1e6 + 2e6 * rng.float() } else { 0.9e6 - 0.4e6 * rng.float() }
    ring_count = 1 + rng.below(2)
    for place in 0..ring_count {
      ring = order[used..][..1 + rng.below(5)]
      for at in 1..ring.size { needs[ring[at]][ring[at - 1]] = 1.0 }
      needs[ring[0]][ring[ring.size - 1]] = 1.0 - F64(ring.size * ring_count) / tiers
      if place > 0 { needs[ring[0]][order[used - 1]] = 1.0 }
      if is_too_slow { too_slow.extend(ring) }
      used += ring.size
    }
  }

  expect too_slow.has(refused_industry(order.map(_ => 1.0), examples.needs_of(needs)) else -1)
}

fn refused_industry(direct: [F64], needs: Needs) -> Int? {
  _ = Economy.new(direct, needs) catch refusal {
    return if refusal is :endless_loop(industry) { industry } else { none }
  }

  none
}

// No money reaches the loop from the other industries, and it emits nothing.
test "one endless loop among a large table's four-byte rows is refused" {
  set_time_limit(120s)
  var rng = random.new(3)
  var table = examples.uneven_table(most_for_exact + 1, 0.5, edit rng)
  (a, b) = each((0, 1), (17, 250), (most_for_exact, most_for_exact))
  for industry in [a, b] {
    table.amounts[industry].fill(0)
    table.outputs[industry] = 1e7
  }

  (table.amounts[a][b], table.amounts[b][a]) = (10_000_000, 10_000_000)
  direct = List.filled_by(table.outputs.size, at => F64(Int(at != a and at != b)))
  expect [a, b].has(refused_industry(direct, table.stored(Storage.four_bytes)) else -1)
}

test "evidence that fails for just one industry is turned down" {
  needs = examples.needs_of([[0.5, 0.25], [0.25, 0.5]])
  expect shrinks(needs, [1.0, 1.0]) and shrinks(needs, [1.0, 1.99])
  expect not shrinks(
    needs,
    each([1.0, 2.0], [2.0, 1.0], [0.0, 0.0], [-1.0, -1.0], [1.0, F64.nan()]),
  )
}
