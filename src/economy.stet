// A table of purchases whose supply loops are known to die away, and its solution.
//
// With A for the needs and d for the direct emissions, spending y calls for the outputs x that
// solve (I - A) x = y. Its footprint is d·x, of which tier k emits d·A^(k-1) y. The footprint is
// also m·y, where m (I - A) = d, so one solve for the intensities m serves every department.
import math
import parallel
import ./lu
import ./needs { Needs }
import ./refinement { Solution, are_tiers, dies_away_quickly, is_solved }

// The least by which purchases have to shrink at each tier. Loops that never die away can seem to,
// by a rounding error, so "any amount" wouldn't do. This also bounds the error in a footprint.
const least_decay = 1e-6

// More than a company can spend, since its cents are counted in 64 bits.
const most_spending = 1e17

pub const most_tiers = 1000

pub type TierCount = Int where 1 <= it <= most_tiers

pub type Refusal =
  | endless_loop(industry: Int)  // The industry is on such a loop.
  | overflow

// Up to this many industries, exact factors are as quick as rough ones.
const most_for_exact = 400

// For a unit that's spent on each industry, `tiers` has the kilograms that each of the first tiers
// emits, and `intensities` those of all tiers. `scale` has a positive number for each industry, and
// a need times its buyer's is always less than its supplier's.
pub type Economy {
  pub readonly direct: List<F64>,
  pub readonly needs: Needs,
  pub readonly tiers: List<List<F64>>,
  pub readonly intensities: List<F64>,
  pub readonly scale: List<F64>,
  is_refined: Bool,
}
  // There's no way to accept a table without evidence, for every industry, that its loops die away.
  claim if @is_refined { dies_away_quickly(@direct, @needs) } else { dies_away(@needs, @scale) }
  claim @needs.size() == @direct.size and are_tiers(@tiers, @direct, @needs)
  claim if @is_refined { is_solved(@direct, @needs, @intensities) }

  // Each tier has a number for every industry, so too many would exhaust memory. This spells out
  // the limit, so that the proof fails if `most_tiers` is raised.
  claim @tiers.size <= 1000

// Whether making `scale` of each industry's output takes less than that of every one, by a
// millionth. Any spending is under some multiple of `scale`, and so shrinks at each tier. The
// millionth is spelled out, so that the proof fails if `least_decay` is changed.
spec fn dies_away(needs: Needs, scale: [F64]) -> Bool {
  scale.size == needs.size() and every supplier, amount in scale {
    amount > 0.0 and needs.sold_for(supplier, scale) <= (1.0 - 1e-6) * amount
  }
}

pub fn Economy.new(
  take direct: List<F64>,
  take needs: Needs,
  tier_count: TierCount = 1,
) -> Economy {
  require needs.size() == direct.size
  claim if succeeds {
    identical(result.direct, old direct)
      and identical(result.needs, old needs)
      and result.tiers.size == tier_count
  }

  refined = if direct.size > most_for_exact {
    refinement.solve(direct, needs, tier_count)
  } else {
    none
  }

  is_refined = refined is not none
  solution = refined else solve_exactly(direct, needs)
  var tiers = solution.tiers
  while tiers.size < tier_count { tiers.append(needs.upstream([tiers[tiers.size - 1]])) }

  Economy {
    direct,
    needs,
    tiers,
    intensities: solution.intensities,
    scale: solution.scale,
    is_refined,
  }
}

// The most that rounding can set a footprint apart from its first tiers, as a share of it. For each
// tier, the solve and the sums lose up to 16 roundings of 1.1e-16 for each industry, or else the
// 1e-14 that refinement allows. The errors of deeper tiers are a share of those tiers alone.
pub fn Economy.rounding_share(self) -> F64 {
  min(F64(@tiers.size + 1) * (2e-15 * F64(@direct.size) + 2e-14), 1e-8)
}

// Returns a scale that doesn't depend on how the table was solved. It may take a new factoring.
pub fn Economy.exact_scale(self) -> List<F64> {
  if not @is_refined { return @scale }
  factors = factor_exactly(@needs)
  factors.solve(factors.solve(@direct.map(_ => 1.0)))
}

// Every need is first multiplied by `growth`.
fn factor_exactly(needs: Needs, growth: F64 = 1.0) -> lu.Factors {
  lu.factor(needs.size(), (row, column) => F64(Int(row == column)) - growth * needs.at(row, column))
}

// A times this solution's scale is smaller in every place, which shows that the loops die away.
fn solve_exactly(direct: [F64], needs: Needs) -> Solution {
  claim if succeeds { dies_away(needs, result.scale) }
  claim if succeeds {
    result.tiers.size == 1 and identical(result.tiers[0], direct)
  }

  factors = factor_exactly(needs)

  // A pivot is 1 less what comes back to its industry through the earlier ones. So the loops die
  // away exactly if all the pivots are positive, which is the Hawkins-Simon condition.
  pivots = factors.pivots()
  for industry, pivot in pivots {
    if not pivot.is_finite() { fail Refusal.overflow }
    if pivot <= 0.0 { fail Refusal.endless_loop(industry) }
  }

  // Solving twice weights each purchase by its tier. So `scale` over `outputs` is the average tier
  // of an industry's sales, whatever units its money is in.
  outputs = factors.solve(List.filled(direct.size, 1.0))
  scale = factors.solve(outputs)

  // This bounds every product that's later formed from the table, and the money on any chain.
  // It also bounds the kilograms behind a need of 1 anywhere in the table, so a need that
  // underflows in the factors stands for far less than a gram.
  largest = max(math.dot(direct, outputs), 1.0) * most_spending * math.sum(scale)
  if not largest.is_finite() { fail Refusal.overflow }
  if not shrinks(needs, scale) {
    _ = take factors  // This makes room for another factoring.
    average_tiers = List.filled_by(scale.size, at => scale[at] / outputs[at])
    fail Refusal.endless_loop(on_slow_loop(needs, pivots, average_tiers))
  }

  Solution { intensities: factors.solve_transposed(direct), scale, tiers: [direct] }
}

// Returns an industry on a loop that dies away too slowly. A small pivot doesn't show one, since it
// says nothing of a loop's length. How far the pivot falls when every need grows a little does.
fn on_slow_loop(needs: Needs, pivots: [F64], average_tiers: [F64]) -> Int {
  grown = factor_exactly(needs, 1.0 / (1.0 - least_decay)).pivots()
  if grown.find_where(pivot => pivot <= 0.0) is some(industry) { return industry }

  // No loop is too slow by itself, but purchases go round several, one after another.
  List.filled_by(pivots.size, at => at).min_by(at => {
    is_reached_in_time = average_tiers[at] < 0.99 / least_decay
    (is_reached_in_time, grown[at] / pivots[at])
  }) else panic("there's an industry")
}

// Checks the evidence against the table itself. These sums have no negative terms, so unlike a
// pivot they can't lose their digits by cancellation.
fn shrinks(needs: Needs, scale: [F64]) -> Bool {
  require scale.size == needs.size()
  claim result == dies_away(needs, scale)

  parallel
    .filled_by(scale.size, supplier => {
      scale[supplier] > 0.0
        and needs.sales(supplier, scale) <= (1.0 - least_decay) * scale[supplier]
    })
    .all(is_smaller => is_smaller)
}

// The constants of the two solvers are chosen so that `solve_exactly` should accept every table
// that refinement does. The build only checks that argument's arithmetic, so that no constant is
// changed too far unnoticed. The argument itself isn't proved.
const margins_are_safe: Bool = check_margins()

pub proof fn constants_leave_safe_margins() { claim margins_are_safe }

// `shrinks` passes if the average tier of each industry's sales is under 1 / `least_decay`. The
// weights that refinement found put a limit on the sales in each tier, and so on that average.
fn check_margins() -> Bool {
  // No table is this large, and its sums' rounding errors would be smaller than this.
  (industry_count, rounding) = (1e9, 1e-6)
  passed_on = refinement.most_passed_on + rounding
  tier_sum = 1.0 / (1.0 - passed_on)

  // For a unit spent on every industry, none sells more than `first * passed_on^k` after k tiers.
  // Each sells at least a unit in all, so tiers past `cut` add at most `tail` to the average.
  first = industry_count * refinement.most_weight
  cut = 0.5 / least_decay
  tail = first * passed_on.pow(cut) * (cut + tier_sum) * tier_sum

  // These bound the two sums in the test for overflow.
  outputs = industry_count * first * tier_sum
  largest = max(refinement.most_direct * outputs, 1.0) * most_spending * outputs * tier_sum
  passed_on < 1.0 and cut + tail < 0.9 / least_decay and largest.is_finite()
}
