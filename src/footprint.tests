import random
import sim
import tasks
import ./examples { orders_of, steel_and_power }
import ./plain
import ./spending { Money }

fn footprints_of(
  economy: Economy,
  departments: [List<Order>],
  chain_count: Size,
) -> List<Footprint> {
  trace_all(economy, departments.map(orders => orders[..]), Finder.new(economy, chain_count))
}

test "a footprint, worked by hand" {
  // The chains are 1400, 1050, 175, 131.25, 21.875 and so on, which come to 2800.
  [footprint] = footprints_of(steel_and_power.economy(2), [orders_of([700, 0])], 4)
    else panic("there's one department")

  expect footprint.total == 2800
  expect footprint.tiers.map(tier => (tier.total, tier.remainder))
    == [(1400, 0), (1050, 0), (350, 44)]
  expect footprint.chains().map(chain => chain.kg) == [1400, 1050, 175, 131]
}

test "a footprint that's too large to count is refused, for a department or for the company" {
  large = orders_of([200_000_000_000_000, 0])
  expect footprints_of(steel_and_power.economy(2), [large], 1) succeeds
  expect footprints_of(steel_and_power.economy(2), [large, large], 1) fails TooLarge {}
  expect footprints_of(
    steel_and_power.economy(2),
    [orders_of([0, 300_000_000_000_000])],
    1,
  ) fails TooLarge {}
}

// At 10^14 kg, floats are 16 grams apart, so the second tier can come out lighter than its chain.
test "a tiny tier of a huge footprint still has room for its chains" {
  need = each(6e-15, 6.3e-15, 7.1e-15, 33e-15)
  economy = Economy.new([1.0, 1.0], examples.needs_of([[0.0, 0.0], [need, 0.0]]), each(1, 5))
  footprint = footprints_of(economy, [orders_of([100_000_000_000_000, 0])], 10)[0]
  expect footprint.chains().map(chain => chain.industries) == [[0], [0, 1]]
  expect footprint.chains().map(chain => F64(chain.kg)) == [1e14, (1e14 * need).round()]
  expect footprint.totals().remainder == 0
}

// Returns whether the run goes on, when this tier has one chain of this weight.
fn is_let_through(total_kg: F64, tier_kgs: [F64], tier: Size, chain_kg: F64) -> Bool {
  sim.allow_panics(1)
  total = Mass.of(total_kg) else panic("that's in range")
  chain = Chain { industries: List.filled(tier, 0), kg: chain_kg }
  rounding = steel_and_power.economy(2).rounding_share()
  _ = tasks.isolated(() => split_footprint(total, tier_kgs, [chain], rounding)) catch _ {
    return false
  }

  true
}

test "chains get just a millionth and two grams, wherever rounding needs no more" {
  (total_kg, tier_kgs, tier, tier_kg): (F64, List<F64>, Size, F64) = each(
    (1e9, [1.0, 5e8], 1, 1.0),
    (1e9, [5e8, 1.0], 2, 1.0),
    (1e9, [5e8, 5e8 - 1.0], 3, 1.0),
    (1e14, [1.0, 5e13], 1, 1.0),
    (1e14, [5e13, 5e13 - 1e8], 3, 1e8),
  )

  expect is_let_through(total_kg, tier_kgs, tier, 1.000001 * tier_kg + 0.0019)
  expect not is_let_through(total_kg, tier_kgs, tier, 1.000001 * tier_kg + 0.0021)
}

test "a tiny tier of a huge footprint gets only what rounding can have taken from it" {
  // The running total makes this tier 592 grams.
  expect is_let_through(2e14, [1e14, 0.6], 2, 0.6)
  expect not is_let_through(2e14, [1e14, 0.6], 2, 0.603)

  // Here the footprint has no room left for the tier, which is the last or is before it.
  tier_kgs: List<F64> = if each(true, false) { [1e14] } else { [1e14, 20.0] }
  expect is_let_through(1e14, tier_kgs, 2, 1.0)
  expect not is_let_through(1e14, tier_kgs, 2, 20.0)
}

// Each industry buys little, and only from later ones, so the listed chains can be all of a tier.
test "rounding never stops a huge footprint whose later tiers are tiny" (seed: u32) {
  var rng = random.new(seed)
  size = if rng.below(20) == 0 { 401 + rng.below(30) } else { 2 + rng.below(40) }
  need = 10.0.pow(-6.0 - 10.0 * rng.float())
  needs = List.filled_by(size, supplier => List.filled_by(size, buyer => {
    if supplier > buyer and rng.below(size) < 2 { need * rng.float() } else { 0.0 }
  }))

  direct = List.filled_by(size, _ => rng.float())
  economy = Economy.new(direct, examples.needs_of(needs), 1 + rng.below(3))
  departments = List.filled_by(8, _ => {
    most = 10.pow(11 + rng.below(4)) / size
    orders_of(List.filled_by(size, _ => Money(rng.below(most))))
  })

  expect footprints_of(economy, departments, 3 * size) succeeds
}

data Detail { tiers: Size, chains: Size }

// Follows the money down the tiers, where the program follows the emissions up them.
fn expect_plain_figures(seed: Int, size: Size, department_count: Size, detail: Detail) {
  var rng = random.new(seed)
  direct = List.filled_by(size, _ => 3.0 * rng.float().powi(3))
  needs = List.filled_by(size, _ => List.filled_by(size, _ => rng.float() * 0.99 / F64(size)))
  amounts = List.filled_by(department_count, _ => {
    List.filled_by(size, _ => rng.below(10.pow(rng.below(8))))
  })

  matrix = plain.identity_minus(needs)
  economy = Economy.new(direct, examples.needs_of(needs), detail.tiers)
  departments = amounts.map(budget => orders_of(budget.map(Money)))
  footprints = footprints_of(economy, departments, detail.chains)
  expect footprints.size == department_count
  for at, footprint in footprints {
    spent = amounts[at].map(amount => F64(amount))
    var flow = copy spent, rest = plain.dot(direct, plain.eliminate(matrix, spent))
    expect F64(footprint.total).is_near(rest, 0.501)
    expect footprint.tiers.size == detail.tiers + 1
    for tier in footprint.tiers[..detail.tiers] {
      expect F64(tier.total).is_near(plain.dot(direct, flow), 1.001)
      rest -= plain.dot(direct, flow)
      flow = needs.map(row => plain.dot(row, flow))
    }

    expect F64(footprint.tiers[detail.tiers].total).is_near(rest, 1.001)
    expect footprint.chains().size
      == Finder.new(economy, detail.chains).find(examples.budget(spent)).size
    for chain in footprint.chains() {
      expect F64(chain.kg).is_near(plain.chain_kg(direct, needs, spent, chain.industries), 1.001)
    }
  }
}

test "every figure is the plain one, rounded" (seed: u16, size: u8, tiers: u8, count: u8) {
  expect_plain_figures(seed, 1 + size % 6, 3, Detail { tiers: 1 + tiers % 12, chains: count % 40 })
}

test "departments keep their own figures across batches" {
  expect_plain_figures(1, 5, 193, Detail { tiers: 3, chains: 5 })
}

// No real table is like these, but a file can be. One that's accepted must still add up.
test "numbers of wildly different sizes are answered or refused" (seed: u16) {
  var rng = random.new(seed)
  for _ in 0..20 {
    size = 1 + rng.below(4)
    direct = List.filled_by(size, _ => wild_number(edit rng))
    needs = List.filled_by(size, _ => List.filled_by(size, _ => wild_number(edit rng)))
    budget = List.filled_by(size, _ => rng.below(2) * 10.pow(rng.below(17)))
    economy = Economy.new(direct, examples.needs_of(needs), 4) catch _ { continue }
    footprints = footprints_of(economy, [orders_of(budget.map(Money))], 8) catch TooLarge(_) {
      continue
    }

    spent = budget.map(amount => F64(amount))
    for chain in footprints[0].chains() {
      kg = plain.chain_kg(direct, needs, spent, chain.industries)
      expect F64(chain.kg).is_near(kg, 1.001 + 1e-12 * F64(footprints[0].total))
    }
  }
}

fn wild_number(edit rng: random.Rng) -> F64 {
  if rng.below(2) == 0 { return 0.0 }
  rng.float() * 10.0.powi([-320, -300, -160, -20, 0, 0, 20, 160, 300, 308][rng.below(10)])
}

// Each industry buys only from the next, and only the last emits, so the footprint is one chain.
// Its first need and its emissions come to 10^`height`, and the needs between bring that down
// again.
test "a chain of huge and tiny numbers keeps its weight, in any order, or is refused" (seed: u32) {
  var rng = random.new(seed)
  for _ in 0..40 {
    size = 4 + rng.below(3)
    var line = List.filled_by(size, at => at), needs = List.filled(size, List.filled(size, 0.0))
    rng.shuffle(edit line)

    // Half of the heights are near a float's limit.
    height = if rng.below(2) == 0 { 330.0 * rng.float() } else { 300.0 + 10.0 * rng.float() }
    (first, kg) = (height * (0.1 + 0.4 * rng.float()), 1.0 + 20.0 * rng.float())
    between = (kg.log10() - 16.0 - height) / F64(size - 2)
    for at in 1..size {
      needs[line[at]][line[at - 1]] = 10.0.pow(if at == 1 { first } else { between })
    }

    var direct = List.filled(size, 0.0), budget = List.filled(size, 0)
    (direct[line[size - 1]], budget[line[0]]) = (10.0.pow(height - first), 10.pow(16))
    economy = Economy.new(direct, examples.needs_of(needs)) catch refusal {
      expect refusal is :overflow and height > 290.0
      continue
    }

    expect F64(footprints_of(economy, [orders_of(budget.map(Money))], 0)[0].total)
      .is_near(kg, 0.501)
  }
}
