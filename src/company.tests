import random
import sim
import tasks
import ./examples { Rates }
import ./findings
import ./plain
import ./spending { Department }

// There's no order from an industry where nothing was spent.
fn orders_in_cents(cents: [Int]) -> List<Order> {
  examples.orders_of(cents.map(amount => Money.units(amount))).filter(order => order.amount != 0)
}

fn findings_of(economy: Economy, cents: [List<Int>], chain_count: Size) -> List<Finding> {
  departments =
    cents.map(budget => Department { name: "", covered: orders_in_cents(budget), uncovered: [] })
  findings.without_map(economy, departments, Finder.new(economy, chain_count))
}

fn company_of(economy: Economy, cents: [List<Int>], chain_count: Size = 10) -> Footprint {
  trace(economy, findings_of(economy, cents, chain_count), Finder.new(economy, chain_count))
}

// Three industries that buy nothing, and emit ten grams for a cent.
fn no_trade() -> Economy {
  Economy.new([1.0, 1.0, 1.0], examples.needs_of(List.filled(3, List.filled(3, 0.0))))
}

// Returns each chain's industry and kilograms, and the remainder.
fn figures_of(cents: [List<Int>]) -> (List<(Int, Int)>, Int) {
  whole = company_of(no_trade(), cents)
  (whole.chains().map(chain => (chain.industries[0], Int(chain.kg))), whole.totals().remainder)
}

test "the company's heaviest chain may be one that no department lists" {
  whole = company_of(no_trade(), [[500, 0, 400], [0, 600, 400]], 1)
  expect whole.chains().map(chain => (chain.industries, chain.kg)) == [([2], 8)]
  expect whole.total == 19
}

test "a chain has its own weight if its tier has room, and the remainder has the rest" {
  expect figures_of(List.filled(2000, [1060])) == ([(0, 21_200)], 800)

  // Each department's part is too light for it to list.
  expect figures_of(List.filled(2000, [30, 70])) == ([(1, 1400), (0, 600)], 0)
}

test "a chain that outweighs its tier is listed with what the tier has" {
  expect figures_of(List.filled(3, [1040])) == ([(0, 30)], 0)
  expect figures_of(List.filled(2000, [40])) == ([(0, 0)], 0)
}

test "chains are rounded down before any is lowered further" {
  // The chains are 100.9 and 20.1, and their tier is 120.
  expect figures_of([[5045, 0], [5045, 0], [0, 940], [0, 1070]]) == ([(0, 100), (1, 20)], 0)
}

test "a chain doesn't pay for the rounding of departments that didn't buy it" {
  whole_kg = each(5, 1_000_000)
  (chains, remainder) = figures_of(List.filled(2000, [1040]) + [[0, 100 * whole_kg]])
  expect chains.sorted() == [(0, 20_000), (1, whole_kg)] and remainder == 0
}

test "chains that were lowered are still in the order of their kilograms" {
  expect figures_of(List.filled(10, [140]) + [[0, 1200]]) == ([(1, 12), (0, 10)], 0)
}

// Each part is a whole kilogram to the gram, but together they're two short.
test "chains fit even if their parts' grams come to more than the tier" {
  chains = List.filled(5000, ListedChain { industries: [0], kg: 1, unrounded_kg: 0.9996 })
  expect fit(chains, 4998, [[Money.units(1)]]).chains.map(chain => Int(chain.kg))
    == List.filled(4998, 1) + [0, 0]
}

test "tiers that are further out than rounding can explain stop the program" {
  sim.allow_panics(1)
  economy = no_trade()
  finder = Finder.new(economy, 1)
  found = findings_of(economy, [[10_000]], 1)[0]
  [near, far] = each([10_200, 10_300], [9800, 9700])
      .map(cents => { Finding { ..found, covered: orders_in_cents([cents]) } })
    else panic("there are two")

  expect trace(economy, [near], finder).total == 100
  expect tasks.isolated(() => trace(economy, [far], finder)) fails tasks.StopReport { .. }
}

test "the limit on a footprint applies before the departments are rounded" {
  half: List<Int> = [50 * mass.max_kg]
  expect company_of(no_trade(), [half, half]).total == mass.max_kg
  expect company_of(no_trade(), [half, half] + List.filled(5, [0, 40])) fails footprint.TooLarge {}
}

// Most needs are 0, so that the listed chains are often all of a tier.
fn sparse_rates(size: Size, most_need: F64, edit rng: random.Rng) -> Rates {
  direct = List.filled_by(size, _ => rng.float())
  needs = List.filled_by(size, _ => List.filled_by(size, _ => {
    if rng.below(size) == 0 { most_need * rng.float() / F64(size) } else { 0.0 }
  }))

  Rates { direct, needs }
}

test "with one department, the company's figures are that department's" (seed: u32) {
  var rng = random.new(seed)
  (size, count) = (1 + rng.below(6), rng.below(20))
  economy = sparse_rates(size, 0.9, edit rng).economy(1 + rng.below(4))
  cents = List.filled_by(size, _ => rng.below(10.pow(rng.below(16))))
  own = footprint.trace_all(economy, [orders_in_cents(cents)], Finder.new(economy, count))[0]
  expect company_of(economy, [cents], count) == own
}

test "the company's figures are the plain ones" (seed: u32) {
  var rng = random.new(seed)
  (size, count, tier_count) = (1 + rng.below(4), rng.below(15), 1 + rng.below(4))
  rates = sparse_rates(size, 0.9, edit rng)
  economy = rates.economy(tier_count)
  cents = List.filled_by(rng.below(40), _ => {
    List.filled_by(size, _ => rng.below(10.pow(rng.below(6))))
  })

  own = findings_of(economy, cents, count).map(department => department.footprint)
  whole = company_of(economy, cents, count)
  budgets = cents.map(budget => budget.map(amount => F64(amount) / 100.0))
  spent = List.filled_by(size, industry => budgets.sum(budget => budget[industry]))
  expect whole.tiers.size == tier_count + 1
  for at, tier in whole.tiers {
    expect tier.total == own.sum(part => part.tiers[at].total)
    kgs = tier.chains.map(chain => rates.kg_of(chain.industries, spent))
    has_room = kgs.sum(kg => (kg + 0.001).floor()) <= F64(tier.total)
    for place, chain in tier.chains {
      expect min(chain.industries.size, tier_count + 1) == at + 1
      expect F64(chain.kg) < kgs[place] + 1.001
      expect F64(chain.kg) >= budgets.sum(budget => rates.kg_of(chain.industries, budget).floor())
      if has_room { expect F64(chain.kg) > kgs[place] - 1.001 }
    }
  }

  listed = whole.chains().map(chain => chain.industries)
  weights = listed.map(chain => rates.kg_of(chain, spent))
  expect Set.of(listed).size == listed.size and listed.size <= count
  expect weights.all(kg => kg > 0.4999)
  lightest = if listed.size < count { 0.5 } else { weights.min_by(kg => kg) else return }
  for chain in plain.chains_above(rates.direct, rates.needs, spent, lightest * (1.0 + 1e-9)) {
    expect listed.has(chain)
  }
}

fn Rates.kg_of(self, chain: [Int], spent: [F64]) -> F64 {
  plain.chain_kg(@direct, @needs, spent, chain)
}

test "rounding never stops a huge company whose later tiers are tiny" (seed: u32) {
  var rng = random.new(seed)
  size = if rng.below(20) == 0 { 401 + rng.below(30) } else { 2 + rng.below(40) }
  rates = sparse_rates(size, 10.0.pow(-5.0 - 10.0 * rng.float()), edit rng)
  department_count = 1 + rng.below(8)
  most = 10.pow(14 + rng.below(4)) / size / department_count
  cents = List.filled_by(department_count, _ => List.filled_by(size, _ => rng.below(most)))
  whole = company_of(rates.economy(1 + rng.below(3)), cents, 3 * size)

  spent = List.filled_by(size, industry => F64(cents.sum(budget => budget[industry])) / 100.0)
  allowed_kg = 1.001 + F64(department_count) + 1e-12 * F64(whole.total)
  for chain in whole.chains() {
    expect F64(chain.kg).is_near(rates.kg_of(chain.industries, spent), allowed_kg)
  }
}
