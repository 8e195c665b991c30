import random
import ./examples { Storage, steel_and_power }
import ./plain

fn find(direct: List<F64>, needs: List<List<F64>>, spending: [F64], count: Size) -> List<Chain> {
  Finder.new(Economy.new(direct, examples.needs_of(needs)), count).find(examples.budget(spending))
}

test "chains go round a loop until they would round to nothing" {
  expect find(steel_and_power.direct, steel_and_power.needs, [4.0, 0.0], 10) == [
    Chain { industries: [0], kg: 8.0 },
    Chain { industries: [0, 1], kg: 6.0 },
    Chain { industries: [0, 1, 0], kg: 1.0 },
    Chain { industries: [0, 1, 0, 1], kg: 0.75 },
  ]
}

test "there are no chains if none is wanted, nothing is spent or nothing emits" {
  expect find([1.0], [[0.5]], [100.0], 0) == []
  expect find([1.0], [[0.5]], [0.0], 5) == []
  expect find([0.0], [[0.5]], [100.0], 5) == []
}

test "a chain of half a kilogram is listed, and a lighter one isn't" {
  expect find([0.5, 0.499], [[0.0, 0.0], [0.0, 0.0]], [1.0, 1.0], 5)
    == [Chain { industries: [0], kg: 0.5 }]
}

test "the heaviest chain is found behind many industries that emit nothing" {
  needs =
    List.filled_by(150, supplier => List.filled_by(150, buyer => F64(Int(supplier == buyer + 1))))
  direct = List.filled_by(150, industry => F64(Int(industry == 149)))
  spending = List.filled_by(150, industry => 8.0 * F64(Int(industry == 0)))
  expect find(direct, needs, spending, 3)
    == [Chain { industries: List.filled_by(150, i => i), kg: 8.0 }]
}

// With only a few values, many chains tie. `units` gives each industry's money a size of its own,
// so that some buy more than a unit for each unit that they make.
test "no chain that's left out is heavier than one that's listed" (seed: u16, wanted: u8) {
  var rng = random.new(seed)
  size = 1 + rng.below(4)
  count = Int(wanted % 30)
  units = List.filled_by(size, _ => [1.0, 1.0, 64.0][rng.below(3)])
  direct = units.map(unit => F64(rng.below(4)) / unit)
  spending = units.map(unit => 1000.0 * F64(rng.below(3)) * unit)
  needs = units.map(supplier => units.map(buyer => F64(rng.below(4)) / 16.0 * supplier / buyer))

  found = find(direct, needs, spending, count)
  expect found.size <= count and Set.of(found.map(chain => chain.industries)).size == found.size
  expect found.map(chain => -chain.kg).is_sorted()
  for chain in found {
    expect chain.kg == plain.chain_kg(direct, needs, spending, chain.industries) and chain.kg >= 0.5
  }

  for other in plain.all_chains(size, 6) {
    if found.any(chain => chain.industries == other) { continue }
    kg = plain.chain_kg(direct, needs, spending, other)
    expect kg < 0.5 or (found.size == count and found.all(chain => chain.kg >= kg))
  }
}

test "asking for fewer chains gives the first of a longer list" (seed: u16, wanted: u8) {
  var rng = random.new(seed)
  direct = List.filled_by(25, _ => rng.float())
  spending = List.filled_by(25, _ => 1e6 * rng.float().powi(20))
  needs = List.filled_by(25, _ => List.filled_by(25, _ => 0.2 * rng.float().powi(8)))
  count = Int(wanted % 8)
  expect find(direct, needs, spending, count)
    == find(direct, needs, spending, 40).first_items(count)
}

// Most industries emit nothing, so the search has to look far for each one's heaviest chain. With
// only a few values, many chains tie.
test "the chains don't depend on the currency, or on how many are wanted" (seed: u16) {
  var rng = random.new(seed)
  direct = List.filled_by(12, _ => F64(Int(rng.below(5) == 0)))
  spending = direct.map(_ => 1e9 * F64(Int(rng.below(3) == 0)))
  needs = direct.map(_ => direct.map(_ => F64(Int(rng.below(4) == 0)) / 16.0))
  found = find(direct, needs, spending, 20)

  rate = 2.0.powi(each(-40, 0, 80))
  count = each(1, 20)
  expect find(direct.map(kg => kg / rate), needs, spending.map(amount => amount * rate), count)
    == found.first_items(count)
}

fn expect_heaviest(seed: Int, size: Size, count: Size, storage: Storage) {
  var rng = random.new(seed)
  table = examples.uneven_table(size, 0.8, edit rng)
  needs = table.rows()
  direct = needs.map(_ => rng.float().powi(3))
  finder = Finder.new(Economy.new(direct, table.stored(storage)), count)

  // With only a few suppliers, a department's chains have to go deep into the table.
  for _ in 0..10 {
    var spending = List.filled(size, 0.0)
    for _ in 0..=rng.below(3) { spending[rng.below(size)] = 1e9 * (0.1 + rng.float()) }
    found = finder.find(examples.budget(spending))
    listed = Set.of(found.map(chain => chain.industries))
    expect listed.size == found.size and found.size <= count
    for chain in found {
      expect chain.kg == plain.chain_kg(direct, needs, spending, chain.industries)
    }

    // The search multiplies in another order, so chains that tie may differ in their last bits.
    bar = if found.size == count { found[count - 1].kg * (1.0 + 1e-12) } else { 0.5 }
    expect found.all(chain => chain.kg * (1.0 + 2e-12) >= bar)
    expect plain.chains_above(direct, needs, spending, bar).filter(chain => not listed.has(chain))
      == []
  }
}

test "the heaviest chains are found among unequal outputs, however the rows are stored" (
  seed: u16,
  size: u8,
  count: u8,
  storage: Storage,
) {
  expect_heaviest(seed, 1 + size % 60, 1 + count % 20, storage)
}

// Each core's strip has several blocks, and with 10 chains there are floors. The larger table is
// solved by refinement.
test "so are those of large tables" {
  set_time_limit(120s)
  (size, count, storage) =
    each((300, 100, Storage.four_bytes), (300, 10, :mixed), (450, 10, :four_bytes))
  expect_heaviest(1, size, count, storage)
}
