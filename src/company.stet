// Works out the tiers and chains of the whole company.
//
// Its chains are those of one department that does all the spending. But its tiers are sums of the
// departments' rounded ones, so they may have less room for those chains.
import parallel
import ./budgets
import ./chains { Finder }
import ./economy { Economy }
import ./findings { Finding }
import ./footprint { Footprint, ListedChain, Tier, lists_each_once }
import ./mass { Kilograms }
import ./spending { Money, Order }
import ./spending/model { cents_if }

spec fn cents_at(department: Finding, industry: Int) -> Int {
  department.covered.sum(order => cents_if(order.industry == industry, order.amount))
}

spec fn kg_in_tier(departments: [Finding], at: Int) -> Int {
  departments.sum(own => own.footprint.tiers.get(at)?.total else 0)
}

pub fn trace(economy: Economy, departments: [Finding], finder: Finder) -> Footprint {
  proved require identical(finder.economy, proof_only(economy))
  require departments.all(own => own.footprint.tiers.size == economy.tiers.size + 1)
  claim if succeeds { result.total == departments.sum(own => own.footprint.total) }
  claim if succeeds {
    result.tiers.size == economy.tiers.size + 1
      and every at, tier in result.tiers { tier.total == kg_in_tier(departments, at) }
  }

  claim if succeeds {
    together = pool(amounts_by_supplier(departments, economy.direct.size))
    lists_each_once(result.tiers, finder.find(budgets.of(together)))
  }

  amounts = amounts_by_supplier(departments, economy.direct.size)
  pooled = footprint.trace_all(economy, [pool(amounts)], finder)[0]

  // Rounding moves a tier by under a kilogram in each footprint. Floats can add to that in a huge
  // one, both when it's pooled and when it isn't.
  doubt_kg = (2.0 * economy.rounding_share() * F64(pooled.total)).to_int_clamped(0, pooled.total)
  tiers = parallel.filled_by(pooled.tiers.size, at => {
    total = departments.sum(own => Int(own.footprint.tiers[at].total))
    if (pooled.tiers[at].total - total).abs() > departments.size + 1 + doubt_kg {
      panic("the departments' tiers don't come to the company's")
    }

    fit(pooled.tiers[at].chains, total, amounts)
  })

  proof tiers_add_up(departments, tiers)
  prove tiers.map(tier => tier.chains.size) == pooled.tiers.map(tier => tier.chains.size)
  prove tiers.sum(tier => tier.chains.size) == pooled.tiers.sum(tier => tier.chains.size)
  Footprint.of(tiers)
}

// Adding up by tier gives the same as adding up by department.
proof fn tiers_add_up(departments: [Finding], tiers: [Tier]) {
  require every own in departments { own.footprint.tiers.size >= tiers.size }
  require every at, tier in tiers { tier.total == kg_in_tier(departments, at) }
  claim tiers.sum(tier => tier.total)
    == departments.sum(own => kg_before(own.footprint, tiers.size))

  if tiers.size > 0 {
    last = tiers.size - 1
    tiers_add_up(departments, tiers[..last])
    prove every own in departments {
      kg_before(own.footprint, tiers.size)
        == kg_before(own.footprint, last) + (own.footprint.tiers.get(last)?.total else 0)
    }
  }
}

spec fn kg_before(footprint: Footprint, end: Int) -> Int {
  footprint.tiers[..end.clamp(0, footprint.tiers.size)].sum(tier => tier.total)
}

// Returns, for each industry, what each of the departments that buy from it spent there.
fn amounts_by_supplier(departments: [Finding], industry_count: Size) -> List<List<Money>> {
  claim result.size == industry_count and every industry, spent in result {
    spent.sum(amount => amount.units) == departments.sum(own => cents_at(own, industry))
  }

  var amounts = List.filled(industry_count, List<Money>())
  for department in departments {
    for order in department.covered { amounts[order.industry].push(order.amount) }
  }

  amounts
}

fn pool(amounts: [List<Money>]) -> List<Order> {
  claim result.size == amounts.size and every industry, order in result {
    order.industry == industry
      and order.amount.units == amounts[industry].sum(amount => amount.units)
  }

  List.filled_by(amounts.size, industry => Order { industry, amount: amounts[industry].sum() })
}

// Makes a tier of these chains, which are heaviest first. If they outweigh it, they give up their
// own rounding first, and then what their departments' rounding can have taken from the tier.
fn fit(chains: [ListedChain], total: Kilograms, amounts: [List<Money>]) -> Tier {
  claim result.total == total and result.chains.size == chains.size
  claim every at, chain in chains {
    result.chains[at].industries == chain.industries and result.chains[at].kg <= chain.kg
  }

  // Nothing is taken from a chain while there's a remainder that could give way.
  claim result.remainder == max(total - chains.sum(chain => chain.kg), 0)
  claim if chains.sum(chain => chain.kg) <= total {
    every at, chain in chains { result.chains[at].kg == chain.kg }
  }

  // A chain stays within a kilogram of its weight, if the tier has room for them all to.
  claim if chains.sum(chain => mass.round_down(chain.unrounded_kg)) <= total {
    every at, chain in chains {
      result.chains[at].kg >= min(chain.kg, mass.round_down(chain.unrounded_kg))
    }
  }

  var kgs = chains.map(chain => chain.kg)
  if kgs.sum(kg => Int(kg)) > total {
    kgs = mass.lower_to_fit(total, kgs, chains.map(chain => mass.round_down(chain.unrounded_kg)))
    spec rounded_down = kgs
    prove if chains.sum(chain => mass.round_down(chain.unrounded_kg)) <= total {
      kgs.sum() <= total
    }

    kgs = mass.lower_to_fit(total, kgs, chains.map(chain => parts_rounded_down(chain, amounts)))

    // Those floors fit in the tier, but for errors in its grams or its floats.
    kgs = mass.lower_to_fit(total, kgs, List<Size>.filled(kgs.size, 0))
    prove if rounded_down.sum() <= total {
      every at, kg in kgs { kg == rounded_down[at] }
    }
  }

  Tier.of(List.filled_by(chains.size, at => ListedChain { ..chains[at], kg: kgs[at] }), total)
}

// Departments share a chain in proportion to what they spent at its first industry.
fn parts_rounded_down(chain: ListedChain, amounts: [List<Money>]) -> Size {
  spent = amounts[chain.industries[0]]
  kg_per_cent = chain.unrounded_kg / F64(spent.sum().units)
  spent.sum(amount => mass.round_down(kg_per_cent * F64(amount.units)))
}
