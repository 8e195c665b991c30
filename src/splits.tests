import random
import ./industries as listing
import ./rules as mapping

// Returns the money for Steel, for Power, uncovered and excluded. `rows` is the category's rule.
fn cents_of(category: Str, cents: Int, rows: [Text]) -> List<Int> {
  listed = listing.read("industry,output,emissions_kg\nSteel,1,1\nPower,1,1\nIdle,0,0")
  lines = rows.map(row => "{category},{row}\n")
  map = mapping.read("category,industry,percent\n{lines.join("")}", listed)
  expense = Expense { label: category, amount: Money.units(cents) }
  parts = split(expense, map.find(category, "Lab"), listed)
  List.filled_by(
    2,
    at => parts.orders.filter(order => order.industry == at).sum(order => order.amount.units),
  ) + [parts.coverage.uncovered.units, parts.coverage.excluded.units]
}

test "spare cents go to the largest fractions, and a tie to the earlier row" {
  expect cents_of("A", 5, ["(excluded),33.33", "Power,33.34"]) == [0, 2, 1, 2]
  expect cents_of("A", 3, ["Power,50", "Steel,50"]) == [1, 2, 0, 0]
  expect cents_of("A", 1, ["Steel,50"]) == [1, 0, 0, 0]
  expect cents_of("A", 1, ["Steel,49.99"]) == [0, 0, 1, 0]
}

test "an idle industry's part is uncovered, but takes its own turn for a spare cent" {
  expect cents_of("A", 1, ["Idle,50", "Steel,50"]) == [0, 0, 1, 0]
  expect cents_of("A", 1, ["Idle,30", "Steel,40"]) == [1, 0, 0, 0]
}

test "a category is matched by its own name only if it has no rule" {
  expect cents_of("Steel", 7, []) == [7, 0, 0, 0]
  expect cents_of("Steel", 100, ["Power,10"]) == [0, 10, 90, 0]
  expect cents_of(each("steel", "Idle", "", "(excluded)"), 7, []) == [0, 0, 7, 0]
}

test "a total below zero is all excluded, whatever its rule" {
  rows: List<Text> = if each(true, false) { ["Power,60"] } else { [] }
  expect cents_of(each("Steel", "Tea"), -1, rows) == [0, 0, 0, -1]
}

test "the most money that can be counted is split exactly" {
  half = Int.max_value() / 2
  expect cents_of("A", Int.max_value(), ["Power,50", "Steel,50"]) == [half, half + 1, 0, 0]
}

// Hands out the spare cents one at a time. Round percents make ties common.
test "any total is split by largest fractions, with ties in the order of the rows" (seed: u32) {
  var rng = random.new(seed), targets = [0, 1, 2, 3], weights = List<Int>()
  rng.shuffle(edit targets)
  step = [1, 1250][rng.below(2)]
  while weights.size < 4 and weights.sum() < 10_000 {
    weights.push(step * (1 + rng.below((10_000 - weights.sum()) / step)))
  }

  names = ["Steel", "Power", "Idle", "(excluded)"]
  rows = List.filled_by(weights.size, at => "{names[targets[at]]},{Money.units(weights[at])}")
  weights.push(10_000 - weights.sum())
  cents = rng.below(10.pow(1 + rng.below(12)))
  var parts = weights.map(weight => cents * weight / 10_000)
  var fractions = weights.map(weight => cents * weight % 10_000)
  while parts.sum() < cents {
    first = fractions.find(fractions.max() else 0) else panic("there's a largest")
    parts[first] += 1
    fractions[first] = -1
  }

  var expected = List.filled(4, 0)
  for at, part in parts {
    expected[if at < rows.size { targets[at] } else { 2 }] += part
  }

  expect cents_of("A", cents, rows) == expected
}
