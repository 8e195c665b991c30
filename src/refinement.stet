// Solves a table with rough factors, and corrects the answer against the table itself until it's as
// good as exact factors would give. It never refuses a table, but only gives up on it.
import ./needs { Needs }
import ./rough_lu

// See `Economy` for the fields. `tiers` has as many as came for free, and at least one.
pub data Solution { intensities: List<F64>, scale: List<F64>, tiers: List<List<F64>> }

// Every industry's equation has to hold to this share of its own intensity.
const tolerance = 1e-14

// A usual table takes under ten, and this many take about a tenth as long as exact factors do.
const most_rounds = 40

pub fn solve(direct: [F64], needs: Needs, tier_count: Size) -> Solution? {
  factors = try rough_lu.factor(needs)
  evidence = factors.solve_transposed(direct.map(_ => 1.0))
  var intensities = factors.solve_transposed(direct), tiers: List<List<F64>> = [direct]
  for round in 0..most_rounds {
    // A pass over the table takes little longer with more lists.
    var upstream = if round == 0 {
      needs.upstream([intensities, evidence, direct])
    } else if tiers.size < tier_count {
      needs.upstream([intensities, tiers[tiers.size - 1]])
    } else {
      needs.upstream([intensities])
    }

    if round == 0 and not is_far_from_refusal(direct, evidence, upstream.remove(1)) { return none }
    tiers.append(upstream.split_off(1))

    implied = List.filled_by(direct.size, at => direct[at] + upstream[0][at])
    shortfalls = List.filled_by(direct.size, at => implied[at] - intensities[at])
    if is_settled(intensities, shortfalls) {
      tiers.truncate(tier_count)
      return Solution { intensities: implied, scale: evidence.map(weight => 1.0 / weight), tiers }
    }

    for at, change in factors.solve_transposed(shortfalls) { intensities[at] += change }
  }

  none
}

fn is_settled(intensities: [F64], shortfalls: [F64]) -> Bool {
  for at, intensity in intensities {
    if not (intensity.is_finite() and shortfalls[at].abs() <= tolerance * intensity) {
      return false
    }
  }

  true
}

// Whether the exact solver is sure to accept the table. Weighted by `evidence`, purchases then
// shrink by a thousandth at each tier. Even between weights that are 10^30 apart, and over 10^6
// industries, that leaves next to nothing after 10^5 tiers, where a refusal takes an average of
// 10^6. Nor can anything overflow.
fn is_far_from_refusal(direct: [F64], evidence: [F64], upstream: [F64]) -> Bool {
  for at, weight in evidence {
    if not (1.0 <= weight <= 1e30 and upstream[at] <= 0.999 * weight and direct[at] <= 1e100) {
      return false
    }
  }

  true
}
