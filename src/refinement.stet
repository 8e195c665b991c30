// Solves a table with rough factors, and corrects the answer against the table itself until it's as
// good as exact factors would give. It never refuses a table, but only gives up on it.
import ./needs { Needs }
import ./rough_lu

// See `Economy` for the fields. `tiers` has as many as came for free, and at least one.
pub data Solution { intensities: List<F64>, scale: List<F64>, tiers: List<List<F64>> }

// Every industry's equation has to hold to this share of its own intensity. The claims below spell
// the number out, so that their proofs fail if it's changed.
const tolerance = 1e-14

// A usual table takes under ten, and this many take about a tenth as long as exact factors do.
const most_rounds = 40

// A table is left to the exact solver unless it's well inside these margins.
pub const most_passed_on = 0.999
pub const most_weight = 1e30
pub const most_direct = 1e100

// Whether the industries have weights by which every one of them buys less than it makes. Any
// spending then shrinks at each tier, whichever loops it goes round.
pub spec fn dies_away_quickly(direct: [F64], needs: Needs) -> Bool {
  any weights: List<F64> { is_evidence(direct, needs, weights) }
}

spec fn is_evidence(direct: [F64], needs: Needs, weights: [F64]) -> Bool {
  weights.size == direct.size and every buyer, weight in weights {
    is_within_margins(direct[buyer], weight, needs.upstream_of(weights, buyer))
  }
}

spec fn is_within_margins(direct: F64, weight: F64, bought: F64) -> Bool {
  1.0 <= weight <= most_weight and bought <= most_passed_on * weight and direct <= most_direct
}

// Whether the intensities are the direct emissions plus those upstream by some estimate, and are
// the same as that estimate to 14 digits. Then each industry's equation holds.
pub spec fn is_solved(direct: [F64], needs: Needs, intensities: [F64]) -> Bool {
  any estimate: List<F64> { is_confirmed(direct, needs, intensities, estimate) }
}

spec fn is_confirmed(direct: [F64], needs: Needs, intensities: [F64], estimate: [F64]) -> Bool {
  intensities.size == direct.size
    and estimate.size == direct.size
    and every at, intensity in intensities {
      identical(intensity, direct[at] + needs.upstream_of(estimate, at))
        and estimate[at].is_finite()
        and (intensity - estimate[at]).abs() <= 1e-14 * estimate[at]
    }
}

// Whether the first tier has the direct emissions, and each of the others is upstream of the last.
pub spec fn are_tiers(tiers: [List<F64>], direct: [F64], needs: Needs) -> Bool {
  tiers.size >= 1
    and identical(tiers[0], direct)
    and every at in 1..tiers.size { needs.is_upstream(tiers[at], tiers[at - 1]) }
}

// Nothing here depends on the rough factors, so a slip in those can only make this give up.
pub fn solve(direct: [F64], needs: Needs, tier_count: Size) -> Solution? {
  require needs.size() == direct.size, tier_count >= 1
  claim if result is not none { dies_away_quickly(direct, needs) }
  claim if result is some(solution) { is_solved(direct, needs, solution.intensities) }
  claim if result is some(solution) {
    are_tiers(solution.tiers, direct, needs) and solution.tiers.size <= tier_count
  }

  factors = try rough_lu.factor(needs)
  evidence = factors.solve_transposed(direct.map(_ => 1.0))
  var intensities = factors.solve_transposed(direct), tiers: List<List<F64>> = [direct]
  for round in 0..most_rounds {
    invariant intensities.size == direct.size and are_tiers(tiers, direct, needs)
    invariant if round == 0 { tiers.size == 1 } else { is_evidence(direct, needs, evidence) }

    // A pass over the table takes little longer with more lists.
    var upstream = if round == 0 {
      needs.upstream([intensities, evidence, direct])
    } else if tiers.size < tier_count {
      needs.upstream([intensities, tiers[tiers.size - 1]])
    } else {
      needs.upstream([intensities])
    }

    if round == 0 and not is_far_from_refusal(direct, evidence, upstream.remove(1)) { return none }
    prove is_evidence(direct, needs, evidence)
    prove upstream.size >= 1 and needs.is_upstream(upstream[0], intensities)
    prove upstream.size == 1
      or (upstream.size == 2 and needs.is_upstream(upstream[1], tiers[tiers.size - 1]))
    tiers.append(upstream.split_off(1))
    prove are_tiers(tiers, direct, needs)

    implied = List.filled_by(direct.size, at => direct[at] + upstream[0][at])
    shortfalls = List.filled_by(direct.size, at => implied[at] - intensities[at])
    if is_settled(intensities, shortfalls) {
      prove is_confirmed(direct, needs, implied, intensities)
      tiers.truncate(tier_count)
      return Solution { intensities: implied, scale: evidence.map(weight => 1.0 / weight), tiers }
    }

    for at, change in factors.solve_transposed(shortfalls) { intensities[at] += change }
  }

  none
}

fn is_settled(intensities: [F64], shortfalls: [F64]) -> Bool {
  require shortfalls.size == intensities.size
  claim result == every at, intensity in intensities {
    intensity.is_finite() and shortfalls[at].abs() <= 1e-14 * intensity
  }

  for at, intensity in intensities {
    if not (intensity.is_finite() and shortfalls[at].abs() <= tolerance * intensity) {
      return false
    }
  }

  true
}

// Whether the table is so far inside the limits that the exact solver should accept it too.
// `economy.check_margins` has the argument.
fn is_far_from_refusal(direct: [F64], evidence: [F64], upstream: [F64]) -> Bool {
  require direct.size == evidence.size, upstream.size == evidence.size
  claim result
    == every at, weight in evidence { is_within_margins(direct[at], weight, upstream[at]) }

  for at, weight in evidence {
    if not (1.0 <= weight <= most_weight
        and upstream[at] <= most_passed_on * weight
        and direct[at] <= most_direct) {
      return false
    }
  }

  true
}
