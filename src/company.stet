// Works out the tiers and chains of the whole company.
//
// Its chains are those of one department that does all the spending. But its tiers are sums of the
// departments' rounded ones, so they may have less room for those chains.
import ./chains { Finder }
import ./economy { Economy }
import ./footprint { Footprint, ListedChain, Tier }
import ./mass { Kilograms }
import ./spending { Department, Money, Order }

// `footprints` has each department's own.
pub fn trace(
  economy: Economy,
  departments: [Department],
  footprints: [Footprint],
  finder: Finder,
) -> Footprint {
  proved require identical(finder.economy, proof_only(economy))

  amounts = amounts_by_supplier(departments, economy.direct.size)
  pooled = footprint.trace_all(economy, [pool(amounts)], finder)[0]

  // Rounding moves a tier by under a kilogram in each footprint. Floats can add to that in a huge
  // one, both when it's pooled and when it isn't.
  doubt_kg = (2.0 * economy.rounding_share() * F64(pooled.total)).to_int_clamped(0, pooled.total)
  Footprint.of(List.filled_by(pooled.tiers.size, at => {
    total = footprints.sum(own => Int(own.tiers[at].total))
    if (pooled.tiers[at].total - total).abs() > footprints.size + 1 + doubt_kg {
      panic("the departments' tiers don't come to the company's")
    }

    fit(pooled.tiers[at].chains, total, amounts)
  }))
}

// Returns, for each industry, what each of the departments that buy from it spent there.
fn amounts_by_supplier(departments: [Department], industry_count: Size) -> List<List<Money>> {
  var amounts = List.filled(industry_count, List<Money>())
  for department in departments {
    for order in department.covered { amounts[order.industry].push(order.amount) }
  }

  amounts
}

fn pool(amounts: [List<Money>]) -> Department {
  covered = List.filled_by(amounts.size, industry => {
    Order { industry, amount: amounts[industry].sum() }
  })

  Department { name: "", covered, uncovered: [] }
}

// Makes a tier of these chains, which are heaviest first. If they outweigh it, they give up their
// own rounding first, and then what their departments' rounding can have taken from the tier.
fn fit(chains: [ListedChain], total: Kilograms, amounts: [List<Money>]) -> Tier {
  var kgs = chains.map(chain => chain.kg)
  if kgs.sum(kg => Int(kg)) > total {
    kgs = mass.lower_to_fit(total, kgs, chains.map(chain => mass.round_down(chain.unrounded_kg)))
    kgs = mass.lower_to_fit(total, kgs, chains.map(chain => parts_rounded_down(chain, amounts)))

    // Those floors fit in the tier, but for errors in its grams or its floats.
    kgs = mass.lower_to_fit(total, kgs, List<Size>.filled(kgs.size, 0))
  }

  Tier.of(List.filled_by(chains.size, at => ListedChain { ..chains[at], kg: kgs[at] }), total)
}

// Departments share a chain in proportion to what they spent at its first industry.
fn parts_rounded_down(chain: ListedChain, amounts: [List<Money>]) -> Size {
  spent = amounts[chain.industries[0]]
  kg_per_cent = chain.unrounded_kg / F64(spent.sum().units)
  spent.sum(amount => mass.round_down(kg_per_cent * F64(amount.units)))
}
