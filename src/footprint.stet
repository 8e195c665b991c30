// Works out each department's footprint, and splits it into tiers and chains of whole kilograms.
import parallel
import ./budgets
import ./chains { Chain, Finder }
import ./economy { Economy }
import ./mass { Kilograms, Mass }
import ./spending { Department }

pub data ListedChain { industries: List<Int>, kg: Kilograms }

// Tier n is emitted by the last industries of the chains that have n industries.
pub type Tier {
  pub readonly chains: List<ListedChain>,
  pub readonly remainder: Kilograms,
  pub readonly total: Kilograms,
}
  claim @chains.sum(chain => chain.kg) + @remainder == @total

// The last tier also has all the deeper ones.
pub type Footprint { pub readonly tiers: List<Tier>, pub readonly total: Kilograms }
  claim @tiers.sum(tier => tier.total) == @total

// The share by which a footprint may be out. All of that error can end up in its smallest tier.
const tolerance = 1e-8

// The company's footprint is more than `mass.max_kg`.
pub data TooLarge {}

// Returns a footprint for each department, which lists at most `chain_count` chains.
pub fn trace_all(
  economy: Economy,
  departments: [Department],
  chain_count: Size,
) -> List<Footprint> {
  spent = parallel.map(departments, department => budgets.of(department))
  totals = budgets.weigh(spent, economy.intensities)
  tiers = parallel.map(economy.tiers, tier => budgets.weigh(spent, tier))
  finder = Finder.new(economy, chain_count)
  footprints = parallel.filled_by(spent.size, at => {
    total = Mass.of(totals[at]) else fail TooLarge {}
    split_footprint(total, tiers.map(tier => tier[at]), finder.find(spent[at]))
  })

  if footprints.sum(footprint => i128(footprint.total)) > mass.max_kg { fail TooLarge {} }
  footprints
}

// Tiers are rounded before chains, so that listing more chains never changes a tier's total.
fn split_footprint(total: Mass, tier_kgs: [F64], chains: [Chain]) -> Footprint {
  claim result.total == total.kg

  masses = total.split(tier_kgs)
  var tiers = List<Tier>()
  for at, tier_mass in masses {
    in_tier = chains.filter(chain => min(chain.industries.size, masses.size) == at + 1)
    tiers.push(split_tier(tier_mass, in_tier, tolerance * F64(total.kg)))
  }

  Footprint { tiers, total: total.kg }
}

fn split_tier(total: Mass, chains: [Chain], doubt_kg: F64) -> Tier {
  claim result.total == total.kg

  masses = total.split(chains.map(chain => chain.kg), doubt_kg)
  var listed = List<ListedChain>()
  for at, chain in chains {
    listed.push(ListedChain { industries: chain.industries, kg: masses[at].kg })
  }

  Tier { chains: listed, remainder: masses[chains.size].kg, total: total.kg }
}

// Returns the listed chains of all the tiers, heaviest first.
pub fn Footprint.chains(self) -> List<ListedChain> {
  claim result.sum(chain => chain.kg) + @tiers.sum(tier => tier.remainder) == @total

  var all = List<ListedChain>()
  for at, tier in @tiers {
    invariant all.sum(chain => chain.kg) + @tiers[..at].sum(done => done.remainder)
      == @tiers[..at].sum(done => done.total)

    all.extend(tier.chains)
  }

  all.sort_by(chain => -chain.kg)
  all
}

// One line of the report's tables.
pub type Totals { pub readonly listed: Int, pub readonly remainder: Int, pub readonly total: Int }
  claim @listed + @remainder == @total and @listed >= 0 and @remainder >= 0

pub fn Tier.totals(self) -> Totals {
  claim result.total == @total and result.remainder == @remainder

  Totals { listed: @chains.sum(chain => Int(chain.kg)), remainder: @remainder, total: @total }
}

pub fn Footprint.totals(self) -> Totals {
  claim result.total == @total and result.remainder == @tiers.sum(tier => tier.remainder)

  var sum = Totals { listed: 0, remainder: 0, total: 0 }
  for at, tier in @tiers {
    invariant sum.total == @tiers[..at].sum(done => done.total)

    sum = sum.plus(tier.totals())
  }

  sum
}

pub fn company_totals(footprints: [Footprint]) -> Totals {
  claim result.total == footprints.sum(footprint => footprint.total)

  var sum = Totals { listed: 0, remainder: 0, total: 0 }
  for footprint in footprints { sum = sum.plus(footprint.totals()) }
  sum
}

fn Totals.plus(self, other: Totals) -> Totals {
  Totals {
    listed: @listed + other.listed,
    remainder: @remainder + other.remainder,
    total: @total + other.total,
  }
}
