// Ranks the ways in which a chain can go on from each industry.
//
// Vectors pass over the table and set aside the few purchases that might matter. Only those are
// then worked out exactly, so the vectors' last bits never change an answer.
import masks
import parallel
import ./economy { Economy }
import ./needs { Block, Needs, blocks_of, lanes, rows_together }

// How a chain goes on from an industry. `amount` is for each unit of that industry's output.
pub type Step = end | buy(supplier: Int, amount: F64)

// `weight` is that of the heaviest chain that begins with the step, for each unit of output.
pub data Choice { step: Step, weight: F64 }

pub fn Choice.supplier(self) -> Int? {
  if @step is :buy(supplier, _) { supplier } else { none }
}

// How many of the choices go on to this supplier, or end the chain if it's none.
pub spec fn ways_to(next: Int?, choices: [Choice]) -> Int {
  choices.count(choice => choice.supplier() == next)
}

spec fn are_distinct(choices: [Choice]) -> Bool {
  every next: Int? { ways_to(next, choices) <= 1 }
}

// Whether the choice has the table's own figure, for a purchase or for the buyer's own emissions.
pub spec fn Choice.is_from(self, economy: Economy, buyer: Int) -> Bool {
  if @step is :end {
    identical(@weight, economy.direct.get(buyer) else 0.0)
  } else {
    @is_purchase(economy.needs, buyer)
  }
}

spec fn Choice.is_purchase(self, needs: Needs, buyer: Int) -> Bool {
  @step is :buy(supplier, amount) and identical(amount, needs.exact(supplier, buyer))
}

pub spec fn are_choices(choices: [Choice], economy: Economy, buyer: Int) -> Bool {
  are_distinct(choices) and every choice in choices { choice.is_from(economy, buyer) }
}

spec fn are_purchases(choices: [Choice], needs: Needs, buyer: Int) -> Bool {
  are_distinct(choices) and every choice in choices { choice.is_purchase(needs, buyer) }
}

// Far more than the factor by which a block of needs can be out.
const slack = 1.0 + 1e-13

// Returns each industry's choices, best first. They include its `count` best purchases.
pub fn rank(economy: Economy, count: Size) -> List<List<Choice>> {
  claim every buyer, choices in result { are_choices(choices, economy, buyer) }

  weights = heaviest_weights(economy)

  // It takes two to show a tie.
  wanted = max(count, 2)
  var ranked =
    best_purchases(economy.needs, weights, wanted, find_floors(economy.needs, weights, wanted))

  ranked.parallel_each((buyer, edit choices) => {
    invariant every other, own in ranked {
      if other < buyer {
        are_choices(own, economy, other)
      } else {
        are_purchases(own, economy.needs, other)
      }
    }

    add_end(edit choices, buyer, economy, weights[buyer])
  })

  if ranked.any(choices => has_tie(choices)) {
    scale = economy.exact_scale()
    ranked.parallel_each((buyer, edit choices) => {
      if has_tie(choices) { break_tie(edit choices, buyer, economy, weights, scale) }
    })
  }

  ranked
}

// Ending wins a tie, so that following the first choices is sure to lead to an end.
fn add_end(edit choices: List<Choice>, buyer: Int, economy: Economy, heaviest: F64) {
  proved require are_purchases(choices, economy.needs, buyer)
  claim are_choices(choices, economy, buyer)

  end = Choice { step: :end, weight: economy.direct[buyer] }
  choices.insert(
    choices.count(choice => choice.weight >= end.weight and heaviest > end.weight),
    end,
  )
}

fn has_tie(choices: [Choice]) -> Bool {
  choices[0].step is not :end and choices[0].weight == choices[1].weight
}

// Of several best purchases, puts first the one whose supplier weighs most by the economy's scale.
fn break_tie(
  edit choices: List<Choice>,
  buyer: Int,
  economy: Economy,
  weights: [F64],
  scale: [F64],
) {
  proved require are_choices(choices, economy, buyer)
  claim are_choices(choices, economy, buyer)

  needs = economy.needs
  weight = choices[0].weight
  tied = List
    .filled_by(weights.size, supplier => supplier)
    .filter(supplier => needs.at(supplier, buyer) * weights[supplier] == weight)
  winner = tied.max_by(supplier => weights[supplier] * scale[supplier]) else panic("there's a tie")
  first = Choice { step: :buy(winner, needs.at(winner, buyer)), weight }
  choices.retain(choice => choice.supplier() != winner)
  choices.insert(0, first)
}

// Returns the weight of the heaviest chain from each industry. One pass on all cores tries the
// chains of two, and Dijkstra's algorithm goes on from the industries that gained by it. An
// industry can need more than a unit from a supplier, but not when both are measured by the
// economy's scale, so that sets the order.
fn heaviest_weights(economy: Economy) -> List<F64> {
  var weights = blocks_of(economy.direct)

  // This is above zero for an industry whose buyers have yet to be offered its weight.
  var priorities = List.filled(weights.size, [0.0; lanes])
  for buyer, best in best_purchases(economy.needs, economy.direct, 1, weights) {
    for choice in best {
      raise(buyer, choice.weight, economy, edit weights, edit priorities)
    }
  }

  while find_largest(priorities) is some(supplier) {
    priorities[supplier / lanes][supplier % lanes] = 0.0
    weight = weights[supplier / lanes][supplier % lanes]
    var buyers = List<Int>()
    find_buyers(economy.needs, supplier, weight, 0, weights, edit buyers)
    for buyer in buyers {
      raise(
        buyer,
        economy.needs.at(supplier, buyer) * weight,
        economy,
        edit weights,
        edit priorities,
      )
    }
  }

  List.filled_by(economy.direct.size, at => weights[at / lanes][at % lanes])
}

fn raise(
  industry: Int,
  weight: F64,
  economy: Economy,
  edit weights: [Block],
  edit priorities: [Block],
) {
  (block, lane) = (industry / lanes, industry % lanes)
  if weight <= weights[block][lane] { return }
  weights[block][lane] = weight
  priorities[block][lane] = max(weight * economy.scale[industry], F64.smallest_normal())
}

// Returns the position of the largest number, if that's above zero.
simd fn find_largest(blocks: [Block]) -> Int? {
  var largest = [0.0; lanes], places = [0; lanes]
  for at, block in blocks {
    for lane in 0..lanes {
      is_larger = block[lane] > largest[lane]
      places[lane] = if is_larger { at } else { places[lane] }
      largest[lane] = if is_larger { block[lane] } else { largest[lane] }
    }
  }

  best = try largest.find_max_by(number => number)
  if largest[best] > 0.0 { places[best] * lanes + best } else { none }
}

// Returns each buyer's `count` best purchases, heaviest first, out of those above its floor.
fn best_purchases(
  needs: Needs,
  weights: [F64],
  count: Size,
  floors: [Block],
) -> List<List<Choice>> {
  claim every buyer, choices in result { are_purchases(choices, needs, buyer) }

  // Each core takes a strip of buyers down the whole table.
  strip_blocks = floors.size.ceil_div(16)
  var ranked = List.filled(weights.size, List<Choice>())
  ranked.parallel_chunks(strip_blocks * lanes, (first_buyer, edit strip) => {
    strip_floors = floors[first_buyer / lanes..].first_items(strip_blocks)
    fill_strip(edit strip, first_buyer, needs, weights, count, strip_floors)
  })

  ranked
}

fn fill_strip(
  edit strip: [List<Choice>],
  first_buyer: Size,
  needs: Needs,
  weights: [F64],
  count: Size,
  floors: [Block],
) {
  claim every at, best in strip { are_purchases(best, needs, first_buyer + at) }

  strip.fill([])
  var to_beat = copy floors, buyers = List<Int>()
  for supplier, supplier_weight in weights {
    invariant every place, own in strip {
      are_purchases(own, needs, first_buyer + place) and are_before(own, supplier)
    }

    find_buyers(needs, supplier, supplier_weight, first_buyer / lanes, to_beat, edit buyers)
    for turn, at in buyers {
      invariant every place, own in strip {
        are_purchases(own, needs, first_buyer + place)
          and are_before(own, supplier + Int(buyers[..turn].has(place)))
      }

      prove not buyers[..turn].has(at)

      amount = needs.at(supplier, first_buyer + at)
      weight = amount * supplier_weight
      if weight <= to_beat[at / lanes][at % lanes] { continue }
      edit best = strip[at]
      best.push(Choice { step: :buy(supplier, amount), weight })
      if best.size >= 2 * count {
        keep_best(edit best, count)
        to_beat[at / lanes][at % lanes] = best[count - 1].weight
      }
    }
  }

  for edit best in strip {
    invariant every place, own in strip { are_purchases(own, needs, first_buyer + place) }

    keep_best(edit best, count)
  }
}

spec fn are_before(choices: [Choice], end: Int) -> Bool {
  every choice in choices { choice.supplier() is some(supplier) and supplier < end }
}

// Keeps the `count` heaviest choices, in order. A tie goes to the earlier one.
pub fn keep_best(edit choices: List<Choice>, count: Size) {
  claim every next: Int? { ways_to(next, choices) <= ways_to(next, old choices) }

  choices.sort_by(choice => -choice.weight)
  choices.truncate(count)
}

spec fn may_beat(
  needs: Needs,
  supplier: Int,
  weight: F64,
  first_block: Int,
  to_beat: [Block],
  place: Int,
) -> Bool {
  0 <= place < to_beat.size * lanes
    and needs.near(supplier, first_block * lanes + place) * (weight * slack)
      > to_beat[place / lanes][place % lanes]
}

// Lists the places in `to_beat` whose buyers may beat that by a purchase from this supplier.
simd fn find_buyers(
  needs: Needs,
  supplier: Int,
  weight: F64,
  first_block: Size,
  to_beat: [Block],
  edit buyers: List<Int>,
) {
  claim every place in 0..to_beat.size * lanes {
    buyers.has(place) == may_beat(needs, supplier, weight, first_block, to_beat, place)
  }

  claim every place: Int { buyers.count_of(place) <= 1 }

  buyers.clear()
  spec var visited = 0
  generous = weight * slack
  needs.visit_blocks(supplier, first_block, to_beat.size, (block, amounts) => {
    invariant every place in 0..to_beat.size * lanes {
      buyers.has(place)
        == (place < visited * lanes
          and may_beat(needs, supplier, weight, first_block, to_beat, place))
    }

    prove block == visited and needs.is_block(amounts, supplier, first_block + block)
    bars = to_beat[block]
    var found = u64(masks.bitmask_x16(lane => amounts[lane] * generous > bars[lane]))
    spec all = found
    spec before = buyers
    prove every lane in 0..lanes {
      ((all >> lane) & 1 == 1)
        == may_beat(needs, supplier, weight, first_block, to_beat, block * lanes + lane)
    }

    while found != 0 {
      invariant found & all == found and found < 1 << lanes
      invariant every place in 0..to_beat.size * lanes {
        buyers.has(place)
          == (before.has(place)
            or (place / lanes == block
              and (all >> (place % lanes)) & 1 == 1
              and (found >> (place % lanes)) & 1 == 0))
      }

      prove not buyers.has(block * lanes + masks.first_set_bit(found))
      buyers.push(block * lanes + masks.first_set_bit(found))
      found = masks.clear_first_set_bit(found)
    }

    spec visited += 1
  })
}

// Returns a weight for each buyer that `count` of its purchases are above, or else zero. Suppliers
// are dealt into groups, and only the best purchase from each group is considered.
fn find_floors(needs: Needs, weights: [F64], count: Size) -> List<Block> {
  // An odd number is less likely to put one sector of every region in the same group.
  group_count = 2 * count + 11
  if group_count * rows_together > weights.size {
    return List.filled(needs.block_count(), [0.0; lanes])
  }

  groups =
    parallel.filled_by(group_count, first => best_of_group(needs, weights, first, group_count))
  parallel.filled_by(needs.block_count(), block => {
    floor_of(groups.map(group => group[block]), count)
  })
}

// The first 16 bits of each of a block's floats. They're in the same order as the floats.
type Prefixes = [u16; lanes]

simd fn best_of_group(needs: Needs, weights: [F64], start: Size, stride: Size) -> List<Prefixes> {
  var best = List.filled(needs.block_count(), [0.0; lanes]), first = start
  while first < weights.size {
    // Past the end, the first row is read again.
    var suppliers = [Int(first); rows_together], row_weights = [0.0; rows_together]
    for row in 0..rows_together {
      if first + row * stride < weights.size { suppliers[row] = first + row * stride }
      row_weights[row] = weights[suppliers[row]]
    }

    needs.fold_rows(suppliers, edit best, (so_far, row, amounts) => {
      var largest = copy so_far
      for lane in 0..lanes {
        weight = amounts[lane] * row_weights[row]
        largest[lane] = if weight > largest[lane] { weight } else { largest[lane] }
      }

      largest
    })

    first += rows_together * stride
  }

  best.map(block => prefixes_of(block))
}

inline fn prefixes_of(block: Block) -> Prefixes {
  var prefixes = [u16(0); lanes]
  for lane in 0..lanes { prefixes[lane] = u16(block[lane].bits() >> 48) }
  prefixes
}

// Finds the largest prefix that `count` of the groups reach, a bit at a time.
simd fn floor_of(groups: [Prefixes], count: Size) -> Block {
  var found = [u16(0); lanes]
  for bit in reverse 0..15 {
    var reached = [0; lanes]
    for group in groups {
      for lane in 0..lanes {
        reached[lane] += Int(group[lane] >= (found[lane] | (u16(1) << bit)))
      }
    }

    for lane in 0..lanes {
      found[lane] |= if reached[lane] >= count { u16(1) << bit } else { 0 }
    }
  }

  var floors = [0.0; lanes]
  for lane in 0..lanes { floors[lane] = F64.from_bits(u64(found[lane]) << 48) / slack }
  floors
}
