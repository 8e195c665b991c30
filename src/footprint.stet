// Works out each department's footprint, and splits it into tiers and chains of whole kilograms.
import parallel
import ./budgets { Purchase }
import ./chains { Chain, Finder }
import ./economy { Economy }
import ./mass { Kilograms, Mass }
import ./spending { Order }

// The report shows `kg`. `unrounded_kg` is only for `company.fit`, which needs it to tell how far a
// chain may be lowered.
pub data ListedChain { industries: List<Int>, kg: Kilograms, unrounded_kg: F64 }

// Tier n is emitted by the last industries of the chains that have n industries.
pub type Tier {
  pub readonly chains: List<ListedChain>,
  pub readonly remainder: Kilograms,
  pub readonly total: Kilograms,
}
  claim @chains.sum(chain => chain.kg) + @remainder == @total

// The last tier also has all the deeper ones.
pub type Footprint { pub readonly tiers: List<Tier>, pub readonly total: Kilograms }
  claim @tiers.sum(tier => tier.total) == @total

pub fn Tier.of(take chains: List<ListedChain>, total: Kilograms) -> Tier {
  proved require chains.sum(chain => chain.kg) <= total

  listed = chains.sum(chain => Int(chain.kg))
  Tier { chains, remainder: total - listed, total }
}

pub fn Footprint.of(take tiers: List<Tier>) -> Footprint {
  total = tiers.sum(tier => Int(tier.total))
  Footprint { tiers, total }
}

// The company's footprint is more than `mass.max_kg`.
pub data TooLarge {}

// Whether the footprint has this budget's total and tiers, and just these chains.
pub spec fn is_footprint_of(
  footprint: Footprint,
  budget: [Purchase],
  economy: Economy,
  found: [Chain],
) -> Bool {
  tier_kgs = economy.tiers.map(tier => budgets.weight_of(budget, tier))
  Mass.of(budgets.weight_of(budget, economy.intensities)) is some(total)
    and is_split_of(footprint, total, tier_kgs)
    and lists_each_once(footprint.tiers, found)
    and weighs_each(footprint.tiers, total, tier_kgs, found, economy.rounding_share())
    and every chain in found { chain.is_behind(budget, economy) }
}

spec fn is_split_of(footprint: Footprint, total: Mass, tier_kgs: [F64]) -> Bool {
  footprint.total == total.kg
    and footprint.tiers.size == tier_kgs.size + 1
    and footprint.tiers.map(tier => tier.total) == total.split(tier_kgs).map(part => part.kg)
}

// Whether each chain is listed in the tier of its length, or in the last if it's longer, and
// nothing else is. The count shows that none falls outside all the tiers.
pub spec fn lists_each_once(tiers: [Tier], found: [Chain]) -> Bool {
  tiers.sum(tier => tier.chains.size) == found.size and every at, tier in tiers {
    lists_just(tier, found.filter(chain => min(chain.industries.size, tiers.size) == at + 1))
  }
}

spec fn lists_just(tier: Tier, chains: [Chain]) -> Bool {
  tier.chains.size == chains.size
    and every at, chain in chains { tier.chains[at].industries == chain.industries }
}

// Whether each tier's kilograms are shared out by the weights of its own chains.
spec fn weighs_each(
  tiers: [Tier],
  total: Mass,
  tier_kgs: [F64],
  found: [Chain],
  rounding: F64,
) -> Bool {
  masses = total.split(tier_kgs)
  tiers.size == masses.size and every at, tier in tiers {
    in_tier = found.filter(chain => min(chain.industries.size, masses.size) == at + 1)
    doubt_kg = doubt_about(masses[at], tier_kgs.get(at), total, rounding)
    has_shares(tier, masses[at].split(in_tier.map(chain => chain.kg), doubt_kg))
  }
}

spec fn has_shares(tier: Tier, shares: [Mass]) -> Bool {
  shares.size == tier.chains.size + 1
    and every at, chain in tier.chains { chain.kg == shares[at].kg }
}

// Returns a footprint for each department's orders, which lists the chains that `finder` finds.
pub fn trace_all(economy: Economy, departments: [[Order]], finder: Finder) -> List<Footprint> {
  proved require identical(finder.economy, proof_only(economy))
  claim if succeeds { result.size == departments.size }
  claim if succeeds {
    every at, orders in departments {
      is_footprint_of(result[at], budgets.of(orders), economy, finder.find(budgets.of(orders)))
    }
  }

  claim if succeeds {
    every footprint in result {
      footprint.tiers.sum(tier => tier.chains.size) <= finder.count
    }
  }

  claim if succeeds { result.sum(footprint => footprint.total) <= mass.max_kg }

  spent = parallel.map(departments, orders => budgets.of(orders))
  totals = count_kilograms(budgets.weigh(spent, economy.intensities))
  tiers = parallel.map(economy.tiers, tier => budgets.weigh(spent, tier))
  rounding = economy.rounding_share()
  footprints = parallel.filled_by(spent.size, at => {
    split_footprint(totals[at], tiers.map(tier => tier[at]), finder.find(spent[at]), rounding)
  })

  prove every at, budget in spent {
    identical(
      tiers.map(tier => tier[at]),
      economy.tiers.map(tier => budgets.weight_of(budget, tier)),
    )
  }

  prove every at, footprint in footprints {
    is_split_of(footprint, totals[at], tiers.map(tier => tier[at]))
  }

  prove footprints.map(footprint => footprint.total) == totals.map(total => total.kg)
  footprints
}

// Rounds the departments' footprints.
fn count_kilograms(kgs: [F64]) -> List<Mass> {
  claim succeeds
    == ((every kg in kgs { Mass.of(kg) is not none })
      and kgs.sum(kg => Mass.of(kg)?.kg else 0) <= mass.max_kg)
  claim if succeeds {
    result.size == kgs.size and every at, kg in kgs { Mass.of(kg) == result[at] }
  }

  claim if succeeds { result.sum(total => total.kg) <= mass.max_kg }

  totals = kgs.map(kg => Mass.of(kg) else fail TooLarge {})
  if totals.sum(total => i128(total.kg)) > mass.max_kg { fail TooLarge {} }
  totals
}

// Tiers are rounded before chains, so that listing more chains never changes a tier's total.
fn split_footprint(total: Mass, tier_kgs: [F64], chains: [Chain], rounding: F64) -> Footprint {
  proved require every chain in chains { chain.industries.size >= 1 }
  claim result.total == total.kg and is_split_of(result, total, tier_kgs)
  claim lists_each_once(result.tiers, chains)
  claim weighs_each(result.tiers, total, tier_kgs, chains, rounding)

  masses = total.split(tier_kgs)
  var tiers = List<Tier>()
  for at, tier_mass in masses {
    invariant tiers.size == at and every done in 0..at { tiers[done].total == masses[done].kg }
    invariant tiers.sum(tier => tier.chains.size)
      == chains.count(chain => min(chain.industries.size, masses.size) <= at)
    invariant every done, tier in tiers {
      lists_just(tier, chains.filter(chain => min(chain.industries.size, masses.size) == done + 1))
    }

    in_tier = chains.filter(chain => min(chain.industries.size, masses.size) == at + 1)
    tiers.push(
      split_tier(tier_mass, in_tier, doubt_about(tier_mass, tier_kgs.get(at), total, rounding))
    )
  }

  Footprint { tiers, total: total.kg }
}

// Returns the room that a tier's chains need, beyond the millionth and two grams that any parts
// get. A tier is taken from its footprint, so all of that one's rounding error can land on it. The
// last tier has no figure of its own, but any other's shows how much really did.
fn doubt_about(tier: Mass, own_kg: F64?, total: Mass, rounding: F64) -> F64 {
  tier_kg = F64(tier.grams) / 1000.0
  most_kg = rounding * F64(total.kg)
  lost_kg = if own_kg is some(kg) { min(kg - tier_kg, most_kg) } else { most_kg }

  // The other half of the usual allowance is for the tier's own errors.
  if lost_kg > 0.5e-6 * tier_kg + 0.001 { lost_kg } else { 0.0 }
}

fn split_tier(total: Mass, chains: [Chain], doubt_kg: F64) -> Tier {
  claim result.total == total.kg and lists_just(result, chains)
  claim has_shares(result, total.split(chains.map(chain => chain.kg), doubt_kg))

  masses = total.split(chains.map(chain => chain.kg), doubt_kg)
  var listed = List<ListedChain>()
  for at, chain in chains {
    listed.push(ListedChain {
      industries: chain.industries,
      kg: masses[at].kg,
      unrounded_kg: chain.kg,
    })
  }

  Tier { chains: listed, remainder: masses[chains.size].kg, total: total.kg }
}

// Returns the listed chains of all the tiers, heaviest first.
pub fn Footprint.chains(self) -> List<ListedChain> {
  claim result.sum(chain => chain.kg) + @tiers.sum(tier => tier.remainder) == @total
  claim is_permutation(result, @tiers.flat_map(tier => tier.chains))
  claim every at in 1..result.size { result[at - 1].kg >= result[at].kg }

  var all = List<ListedChain>()
  for at, tier in @tiers {
    invariant all.sum(chain => chain.kg) + @tiers[..at].sum(done => done.remainder)
      == @tiers[..at].sum(done => done.total)

    all.extend(tier.chains)
  }

  all.sort_by(chain => -chain.kg)
  all
}

// One line of the report's tables.
pub type Totals { pub readonly listed: Int, pub readonly remainder: Int, pub readonly total: Int }
  claim @listed + @remainder == @total and @listed >= 0 and @remainder >= 0

pub fn Tier.totals(self) -> Totals {
  claim result.total == @total and result.remainder == @remainder

  Totals { listed: @chains.sum(chain => Int(chain.kg)), remainder: @remainder, total: @total }
}

pub fn Footprint.totals(self) -> Totals {
  claim result.total == @total and result.remainder == @tiers.sum(tier => tier.remainder)

  var sum = Totals { listed: 0, remainder: 0, total: 0 }
  for at, tier in @tiers {
    invariant sum.total == @tiers[..at].sum(done => done.total)

    sum = sum.plus(tier.totals())
  }

  sum
}

pub fn company_totals(footprints: [read Footprint]) -> Totals {
  claim result.total == footprints.sum(footprint => footprint.total)
  claim result.remainder == footprints.sum(footprint => footprint.tiers.sum(tier => tier.remainder))

  var sum = Totals { listed: 0, remainder: 0, total: 0 }
  for footprint in footprints { sum = sum.plus(footprint.totals()) }
  sum
}

fn Totals.plus(self, other: Totals) -> Totals {
  Totals {
    listed: @listed + other.listed,
    remainder: @remainder + other.remainder,
    total: @total + other.total,
  }
}
