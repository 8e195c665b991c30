import random
import ./decimals { Code }
import ./examples { Storage, Table }

// Dijkstra's algorithm over the whole table, and then a sort of each buyer's whole column.
fn plain_rank(direct: [F64], needs: [List<F64>], scale: [F64], count: Size) -> List<List<Choice>> {
  var heaviest = direct.map(weight => Choice { step: :end, weight })
  var open = List.filled_by(direct.size, industry => industry)
  while open.find_max_by(industry => heaviest[industry].weight * scale[industry]) is some(at) {
    supplier = open.remove(at)
    for buyer in open {
      weight = needs[supplier][buyer] * heaviest[supplier].weight
      if weight > heaviest[buyer].weight {
        heaviest[buyer] = Choice { step: :buy(supplier, needs[supplier][buyer]), weight }
      }
    }
  }

  List.filled_by(direct.size, buyer => {
    purchases = List.filled_by(direct.size, supplier => Choice {
      step: :buy(supplier, needs[supplier][buyer]),
      weight: needs[supplier][buyer] * heaviest[supplier].weight,
    })

    var others = purchases.filter(choice => choice.weight > 0.0).sorted_by(choice => -choice.weight)
    others.truncate(count)
    others.push(Choice { step: :end, weight: direct[buyer] })
    others.retain(choice => choice.step != heaviest[buyer].step)
    [heaviest[buyer]] + others.sorted_by(choice => -choice.weight)
  })
}

// With few `levels`, many choices tie. `units` gives each industry's money a size of its own.
fn expect_plain_ranking(seed: Int, size: Size, count: Size, levels: Int, storage: Storage) {
  var rng = random.new(seed)
  units = List.filled_by(size, _ => [1, 1, 64][rng.below(3)])
  direct = units.map(unit => F64(rng.below(2) * rng.below(levels)).powi(4) / F64(unit))
  sparseness = [1, 2, 1 + size / 3][rng.below(3)]
  amounts = units.map(unit => units.map(_ => {
    if rng.below(sparseness) == 0 { rng.below(levels) * unit } else { 0 }
  }))

  table = Table { amounts, outputs: units.map(unit => F64(levels * size * unit)) }
  economy = Economy.new(direct, table.stored(storage))
  expect rank(economy, count) == plain_rank(direct, table.rows(), economy.exact_scale(), count)
}

test "small tables are ranked as the plain search ranks them, ties and all" (
  seed: u32,
  size: u8,
  count: u8,
) {
  expect_plain_ranking(seed, 1 + size % 20, 2 + count % 10, [3, 1000][seed % 2], each(Storage.all))
}

test "so are tables that are large enough to have floors" {
  expect_plain_ranking(each(0..8), 130, each(2, 7), each(3, 1000), each(Storage.all))
}

// With outputs that are powers of two, a weight fits in a prefix, and so can be a floor itself.
test "a purchase that's exactly on its floor is kept" {
  expect_plain_ranking(each(0..4), 128, each(2, 7), 4, each(Storage.four_bytes, :full))
}

// `find_buyers` is proved for the needs as vectors see them, and this ties those to the exact ones.
test "the vectors find a purchase that beats its bar by only the last bit" (seed: u32) {
  var rng = random.new(seed)
  outputs = List.filled_by(2 * lanes, _ => 10.0.pow(400.0 * rng.float() - 200.0))
  needs =
    Needs.new(outputs, outputs.map(_ => :amounts(List.filled_by(2, _ => any_codes(edit rng)))))
  for supplier in 0..outputs.size {
    weight = 10.0.pow(40.0 * rng.float() - 20.0)
    exact = List.filled_by(outputs.size, buyer => needs.at(supplier, buyer) * weight)
    var buyers = List<Int>()
    just_below = exact.map(kg => F64.from_bits(kg.bits() - 1))
    find_buyers(needs, supplier, weight, 0, blocks_of(just_below), edit buyers)
    expect buyers == List.filled_by(outputs.size, buyer => buyer)

    well_above = exact.map(kg => kg * (1.0 + 1e-12))
    find_buyers(needs, supplier, weight, 0, blocks_of(well_above), edit buyers)
    expect buyers == []
  }
}

fn any_codes(edit rng: random.Rng) -> [Code; lanes] {
  var codes = [Code(0); lanes]
  for edit code in codes {
    code = decimals.code_of(1 + rng.below(9_999_999), rng.below(64) - 48) else panic("that fits")
  }

  codes
}
