// A table of purchases whose supply loops are known to die away, factored and ready to solve.
//
// With A for the needs and d for the direct emissions, spending y calls for the outputs x that
// solve (I - A) x = y. Its footprint is d·x, of which tier k emits d·A^(k-1) y. The footprint is
// also m·y, where m (I - A) = d, so one solve for the intensities m serves every department.
import math
import parallel
import ./lu
import ./needs { Needs }

// The least by which purchases have to shrink at each tier. Loops that never die away can seem to,
// by a rounding error, so "any amount" wouldn't do. This also bounds the error in a footprint.
const least_decay = 1e-6

pub type TierCount = Int where it >= 1

pub type Refusal =
  | endless_loop(industry: Int)  // The industry is on such a loop.
  | overflow

// `scale` has a positive number for each industry, and A times it is smaller in every place. That
// is the evidence that the loops die away. `intensities` has the kilograms, over all tiers, behind
// a unit that's spent on each industry.
pub type Economy {
  pub readonly direct: List<F64>,
  pub readonly needs: Needs,
  pub readonly scale: List<F64>,
  pub readonly intensities: List<F64>,
}

pub fn Economy.new(take direct: List<F64>, take needs: Needs) -> Economy {
  require needs.size() == direct.size

  factors =
    lu.factor(direct.size, (row, column) => { F64(Int(row == column)) - needs.at(row, column) })

  // A pivot is 1 less what comes back to its industry through the earlier ones. So the loops die
  // away exactly if all the pivots are positive, which is the Hawkins-Simon condition.
  pivots = factors.pivots()
  for industry, pivot in pivots {
    if not pivot.is_finite() { fail Refusal.overflow }
    if pivot <= 0.0 { fail Refusal.endless_loop(industry) }
  }

  // Solving twice weights each purchase by its tier. So `scale` over `outputs` is the average tier
  // of an industry's sales, whatever units its money is in.
  outputs = factors.solve(List.filled(direct.size, 1.0))
  scale = factors.solve(outputs)

  // This bounds every product that's later formed from the table alone.
  if not (math.dot(direct, outputs) * math.sum(scale)).is_finite() { fail Refusal.overflow }
  if not shrinks(needs, scale) {
    fail Refusal.endless_loop(pivots.find_min_by(pivot => pivot) else panic("there's an industry"))
  }

  intensities = factors.solve_transposed(direct)
  Economy { direct, needs, scale, intensities }
}

// Checks the evidence against the table itself. These sums have no negative terms, so unlike a
// pivot they can't lose their digits by cancellation.
fn shrinks(needs: Needs, scale: [F64]) -> Bool {
  parallel
    .filled_by(scale.size, supplier => {
      row = List.filled_by(scale.size, buyer => needs.at(supplier, buyer))
      scale[supplier] > 0.0 and math.dot(row, scale) <= (1.0 - least_decay) * scale[supplier]
    })
    .all(is_smaller => is_smaller)
}

// Returns, for each of the first tiers, what it emits for a unit that's spent on each industry.
pub fn Economy.tier_intensities(self, count: TierCount) -> List<List<F64>> {
  var tiers: List<List<F64>> = [@direct]
  while tiers.size < count { tiers.append(@needs.upstream([tiers[tiers.size - 1]])) }

  tiers
}

pub fn Economy.exact_scale(self) -> List<F64> { @scale }
