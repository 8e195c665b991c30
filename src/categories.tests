import random
import ./chains { Finder }
import ./economy { Economy }
import ./examples { steel_and_power }
import ./findings { Finding }
import ./industries as listing
import ./plain
import ./rules as mapping
import ./spending/plain_reader

const names: [Str; 3] = ["Steel", "Power", "Idle"]

// The third industry has no output, so it neither buys, sells nor emits.
const needs: List<List<F64>> = steel_and_power.needs.map(row => row + [0.0]) + [List.filled(3, 0.0)]
const direct: List<F64> = steel_and_power.direct + [0.0]

fn traced(ledger: Str, map: Str, emissions: [F64] = direct) -> List<Finding> {
  listed = listing.read("industry,output,emissions_kg\nSteel,1,2\nPower,1,3\nIdle,0,0")
  economy = Economy.new(emissions, examples.needs_of(needs), 2)
  findings.with_map(
    economy,
    plain_reader.read_accounts("department,category,amount\n{ledger}"),
    mapping.read("category,industry,percent,department\n{map}", listed),
    listed,
    Finder.new(economy, 5),
  )
}

fn kgs_in(table: [Category]) -> List<Text> { table.map(line => "{line.name} {line.kg}") }

test "an industry gets one order, from all the categories that buy from it" {
  map = "Metal,Steel,100,\nMixed,Steel,50,\nMixed,Power,25,\nPower,Steel,100,\n"
  outcome = traced("A,Metal,10\nA,Mixed,40\nA,Steel,5\nA,Power,-3", map)
  expect outcome.map(department => department.name) == ["A"]
  expect outcome[0].covered
    == [Order { industry: 0, amount: 35 }, Order { industry: 1, amount: 10 }]
  expect outcome[0].categories().map(line => line.coverage.uncovered) == [10, 0, 0, 0]
  expect kgs_in(outcome[0].categories()) == ["Mixed 120", "Metal 40", "Steel 20", "Power 0"]
}

test "a tie for a kilogram, or for a place, goes to the first name in byte order" {
  ledger = each("A,b,0.1\nA,Z,0.1\nA,é,5\nA,,1\nA,a,0.1", "A,a,0.1\nA,,1\nA,é,5\nA,Z,0.1\nA,b,0.1")
  outcome = traced(ledger, "a,Steel,100,\nb,Power,100,\nZ,Steel,100,\n")
  expect kgs_in(outcome[0].categories()) == ["Z 1", " 0", "a 0", "b 0", "é 0"]
}

test "the company's kilograms are the departments' sums, and aren't rounded again" {
  outcome = traced("A,Steel,0.15\nB,Steel,0.15\nC,Steel,0.15\nC,Power,0.5", "")
  tables = outcome.map(department => department.categories())
  expect kgs_in(company_table(tables)) == ["Steel 3", "Power 2"]
}

// Amounts go up to where the company's footprint is nearly too large to count.
test "each category is under a kilogram from its own footprint, and they add up" (seed: u32) {
  var rng = random.new(seed)
  emissions = [3.0 * rng.float(), rng.float().powi(8), 0.0]
  matrix = plain.identity_minus(plain.transposed(needs))
  intensities = plain.eliminate(matrix, emissions)
  var ledger = "", map = "", own = Map<Text, F64>()
  for at in 0..1 + rng.below(300) {
    industry = rng.below(3)
    cents = rng.below(10.pow(if at < 2 { rng.below(17) } else { rng.below(4) }))
    ledger.add("A,C{at},{Money.units(cents)}\n")
    map.add("C{at},{names[industry]},100,\n")
    own["C{at}"] = F64(cents) / 100.0 * intensities[industry]
  }

  outcome = traced(ledger, map, emissions)
  expect outcome[0].categories().size == own.size
  expect total_of(outcome[0].categories()).kg == outcome[0].footprint.total
  for category in outcome[0].categories() {
    expect F64(category.kg).is_near(own.get(category.name) else panic("it's in the ledger"), 1.0)
    if category.coverage.covered == 0 { expect category.kg == 0 }
  }
}
