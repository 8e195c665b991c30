// Rounds to whole kilograms in such a way that parts still add up to their whole.
//
// Floats stop here. A figure is first taken to the gram, and all that follows is exact.

// About twenty times what the world emits in a year. A float can't count kilograms much further.
pub const max_kg = 1_000_000_000_000_000

pub type Kilograms = Int where 0 <= it <= max_kg
type Grams = Int where 0 <= it <= 1000 * max_kg

// `kg` is the figure to report, and `grams` is what it stands for.
pub type Mass { pub readonly grams: Grams, pub readonly kg: Kilograms }
  claim is_rounded(@kg, @grams)

// Whether `kg` is `grams` rounded up or down.
pub spec fn is_rounded(kg: Int, grams: Int) -> Bool { grams - 1000 < 1000 * kg < grams + 1000 }

// Whether `grams` is `kg` to the nearest gram, as far as a float can tell.
spec fn is_in_grams(grams: Grams, kg: F64) -> Bool {
  (F64(grams) - 1000.0 * kg).abs() <= 0.501 + 1e-12 * kg
}

// Rounds to the nearest kilogram, or returns none if the figure is out of range.
pub fn Mass.of(kg: F64) -> Mass? {
  claim if result is some(mass) { mass.grams - 500 < 1000 * mass.kg <= mass.grams + 500 }
  claim if 0.0 <= kg <= 1e15 { result is some(mass) and is_in_grams(mass.grams, kg) }
  claim if not (-0.001 < kg < 1.001e15) { result is none }

  grams = try (1000.0 * kg).round().to_int(0, 1000 * max_kg)
  Mass { grams, kg: (grams + 500) / 1000 }
}

// Returns a mass for each of these parts, which are in kilograms, and then one for the rest.
// `doubt_kg` is how far this mass may be out, if it was taken from a far larger one.
pub fn Mass.split(self, parts: [F64], doubt_kg: F64 = 0.0) -> List<Mass> {
  claim result.size == parts.size + 1
  claim result.sum(part => part.kg) == @kg
  claim every at in 0..parts.size {
    result[at].grams == grams_of(parts[..at + 1], @grams) - grams_of(parts[..at], @grams)
  }

  apportion(@kg, split_grams(@grams, parts, doubt_kg))
}

spec fn kg_of(parts: [F64]) -> F64 {
  last = parts.last() else return 0.0
  kg_of(parts[..parts.size - 1]) + last
}

// What these parts come to, to the nearest gram, or all of the whole if that's less.
spec fn grams_of(parts: [F64], whole: Grams) -> Int {
  (1000.0 * kg_of(parts)).round().to_int_clamped(0, whole)
}

// Rounds the running total and not each part, so that the errors of many parts don't pile up.
fn split_grams(whole: Grams, parts: [F64], doubt_kg: F64) -> List<Grams> {
  require 0.0 <= doubt_kg <= 1e15
  claim result.size == parts.size + 1 and result.sum() == whole
  claim every at in 0..parts.size {
    result[at] == grams_of(parts[..at + 1], whole) - grams_of(parts[..at], whole)
  }

  var grams = List<Grams>(), running_kg = 0.0, used: Grams = 0
  for at, part in parts {
    invariant grams.size == at and grams.sum() == used and used <= whole
    invariant identical(running_kg, kg_of(parts[..at])) and running_kg >= 0.0
    invariant used == grams_of(parts[..at], whole)
    invariant every done in 0..at {
      grams[done] == grams_of(parts[..done + 1], whole) - grams_of(parts[..done], whole)
    }

    // The whole was worked out by another route, so the parts may pass it, but only by a hair.
    running_kg += part
    if not (part >= 0.0 and 1000.0 * (running_kg - doubt_kg) <= 1.000001 * F64(whole) + 2.0) {
      panic("the parts of a mass don't fit in it")
    }

    prove identical(running_kg, kg_of(parts[..at + 1]))
    prove 0.0 <= kg_of(parts[..at]) <= running_kg
    prove running_kg <= 1e16
    prove 0.0 <= 1000.0 * kg_of(parts[..at]) <= 1000.0 * running_kg <= 2e19
    proof rounding_keeps_order(1000.0 * kg_of(parts[..at]), 1000.0 * running_kg)
    prove used <= grams_of(parts[..at + 1], whole)
    reached = (1000.0 * running_kg).round().to_int_clamped(used, whole)
    prove reached == grams_of(parts[..at + 1], whole)
    grams.push(reached - used)
    used = reached
  }

  grams.push(whole - used)
  grams
}

proof fn rounding_keeps_order(low: F64, high: F64) {
  require 0.0 <= low <= high <= 2e19
  claim low.round() <= high.round()
}

// Whether `kg` is the figure rounded down or up, or is at most `doubt_kg` beyond those.
pub spec fn is_within(kg: Int, figure: F64, doubt_kg: Int) -> Bool {
  below = figure.floor().to_int_clamped(0, max_kg)
  below - doubt_kg <= kg <= below + Int(F64(below) != figure) + doubt_kg
}

// Rounds parts that make up all of `whole`, so that they add up to it. Unlike `Mass.split`, this
// has no rest to put errors in, so it takes each part by itself. In a huge whole, the floats may be
// out by more than rounding can make up. The heaviest part takes that, up to `doubt_kg`.
pub fn share_out(whole: Kilograms, parts: [F64], doubt_kg: Size) -> List<Kilograms> {
  claim result.size == parts.size and result.sum() == whole
  claim every at, part in parts {
    if part == 0.0 { result[at] == 0 }
  }

  claim every at, part in parts { is_within(result[at], part, doubt_kg) }

  grams = parts.map(part => grams_between(part))
  (least, most) = (grams.sum(part => part / 1000), grams.sum(part => part.ceil_div(1000)))
  reachable = whole.clamp(least, most)
  var kgs = apportion(reachable, grams).map(part => part.kg)
  if reachable == whole { return kgs }

  if most == 0 or (whole - reachable).abs() > doubt_kg {
    panic("the parts of a mass don't come to it")
  }

  heaviest = grams.find_max_by(part => part) else panic("there's a part")
  kgs[heaviest] += whole - reachable
  kgs
}

// Rounds to the gram, but not onto a whole kilogram. Thousands of parts that are each a hair over
// one can come to several more, so each has to be free to round either way.
fn grams_between(kg: F64) -> Grams {
  require kg >= 0.0

  below = kg.floor().to_int_clamped(0, max_kg)
  if below == max_kg or F64(below) == kg { return 1000 * below }
  1000 * below + (1000.0 * (kg - F64(below))).round().to_int_clamped(1, 999)
}

// Takes a figure to the gram, and then to the kilogram below.
pub fn round_down(kg: F64) -> Size {
  ((1000.0 * kg).round().to_int(0, Int.max_value()) else panic("that's a mass")) / 1000
}

// Lowers the parts just until they fit in `whole`, starting with the last. None is taken below its
// floor, so they may still not fit.
pub fn lower_to_fit(whole: Kilograms, parts: [Kilograms], floors: [Size]) -> List<Kilograms> {
  require floors.size == parts.size
  claim result.size == parts.size
  claim every at, part in parts { min(part, floors[at]) <= result[at] <= part }
  claim result.sum() >= min(parts.sum(), whole)
  claim result.sum() <= whole or every at, floor in floors { result[at] <= floor }
  claim if floors.sum() <= whole { result.sum() <= whole }

  var lowered = copy parts, excess = max(parts.sum(part => Int(part)) - whole, 0)
  for at in reverse 0..parts.size {
    invariant excess == max(lowered.sum() - whole, 0) and lowered.sum() >= min(parts.sum(), whole)

    cut = min(excess, max(parts[at] - floors[at], 0))
    lowered[at] -= cut
    excess -= cut
  }

  lowered
}

// The method of largest remainders: rounds every part down, and then rounds up just enough of them.
fn apportion(kg: Size, parts: [Grams]) -> List<Mass> {
  proved require is_rounded(kg, parts.sum())
    or parts.sum(part => part / 1000) <= kg <= parts.sum(part => part.ceil_div(1000))
  claim result.size == parts.size and result.sum(part => part.kg) == kg
  claim every at in 0..parts.size { result[at].grams == parts[at] }

  var short: Int = kg, uneven = 0
  for at, grams in parts {
    invariant short == kg - parts[..at].sum(part => part / 1000)
    invariant uneven == parts[..at].count(part => part % 1000 != 0)
    invariant 1000 * (kg - short) <= parts[..at].sum() <= 1000 * (kg - short + uneven)

    short -= grams / 1000
    uneven += Int(grams % 1000 != 0)
  }

  // The sort only says which parts are best rounded up. The sum comes out right whatever it says.
  is_preferred = largest_remainders(parts, short)
  var masses = List<Mass>()
  for at, grams in parts {
    invariant masses.size == at and every done in 0..at { masses[done].grams == parts[done] }
    invariant 0 <= short <= uneven and uneven == parts[at..].count(part => part % 1000 != 0)
    invariant masses.sum(part => part.kg) + parts[at..].sum(part => part / 1000) + short == kg

    is_uneven = grams % 1000 != 0
    rounds_up = is_uneven and short > 0 and (is_preferred[at] or short == uneven)
    masses.push(Mass { grams, kg: grams / 1000 + Int(rounds_up) })
    short -= Int(rounds_up)
    uneven -= Int(is_uneven)
  }

  masses
}

// Marks the `count` parts that are nearest to their next kilogram. A tie goes to the earlier one.
fn largest_remainders(parts: [Grams], count: Size) -> List<Bool> {
  var order = List.filled_by(parts.size, at => at), is_marked = List.filled(parts.size, false)
  order.sort_by_int(at => -(parts[at] % 1000))
  for at in order[..count] { is_marked[at] = true }
  is_marked
}
