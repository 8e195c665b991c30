// Finds the heaviest supply chains behind some spending.
//
// Loops make the chains endless in number. But once the heaviest chain from each industry is known,
// the next heaviest of all is always one detour from a chain that's already been found. So the
// search never follows a dead end, and misses nothing.
import parallel
import ./budgets { Purchase }
import ./economy { Economy }

// Each industry is bought from by the one before it, and the first by the department. `kg` is what
// the last one emits to fill that one order.
pub data Chain { industries: List<Int>, kg: F64 }

// A lighter chain would round to nothing.
const lightest_kg = 0.5

// How a chain goes on from an industry. `amount` is for each unit of that industry's output.
type Step = end | buy(supplier: Int, amount: F64)

// `weight` is that of the heaviest chain that begins with the step, for each unit of output.
type Choice { step: Step, weight: F64 }

// For each industry, `heaviest` has its best choice, and `choices` its `count` best, in order.
pub type Finder { count: Size, heaviest: List<Choice>, choices: List<List<Choice>> }

// Prepares to find `count` chains at a time. All departments share this work.
pub fn Finder.new(economy: Economy, count: Size) -> Finder {
  heaviest = heaviest_choices(economy)
  choices = parallel.filled_by(heaviest.size, buyer => {
    var others = best_purchases(
      List.filled_by(heaviest.size, supplier => economy.needs.at(supplier, buyer)),
      heaviest,
      count,
    )
    others.push(Choice { step: :end, weight: economy.direct[buyer] })
    others.retain(choice => choice.step != heaviest[buyer].step)
    others.sort_by(choice => -choice.weight)

    // A tie mustn't displace the first choice, because only those are sure to lead to an end.
    others.insert(0, heaviest[buyer])
    others
  })

  Finder { count, heaviest, choices }
}

// Dijkstra's algorithm, with products in place of sums. An industry can need more than a unit from
// a supplier, but not when both are measured by the economy's scale, so that sets the order.
fn heaviest_choices(economy: Economy) -> List<Choice> {
  var heaviest = economy.direct.map(weight => Choice { step: :end, weight })
  var open = List.filled_by(heaviest.size, industry => industry)
  while open.find_max_by(industry => heaviest[industry].weight * economy.scale[industry])
      is some(at) {
    supplier = open.remove(at)
    supplier_weight = heaviest[supplier].weight
    for buyer in open {
      need = economy.needs.at(supplier, buyer)
      weight = need * supplier_weight
      if weight > heaviest[buyer].weight {
        heaviest[buyer] = Choice { step: :buy(supplier, need), weight }
      }
    }
  }

  heaviest
}

// Returns the `count` best of these purchases from each industry, heaviest first.
fn best_purchases(amounts: [F64], heaviest: [Choice], count: Size) -> List<Choice> {
  var best = List<Choice>(), to_beat = 0.0
  for supplier, amount in amounts {
    weight = amount * heaviest[supplier].weight
    if weight <= to_beat { continue }
    best.push(Choice { step: :buy(supplier, amount), weight })
    if best.size > 2 * count {
      best.sort_by(choice => -choice.weight)
      to_beat = best[count].weight
      best.truncate(count)
    }
  }

  best.sort_by(choice => -choice.weight)
  best.truncate(count)
  best
}

// A chain that shares the first `shared_size` industries of the found chain number `parent`, where
// `flow` is the output that's called for. It then takes the choice of this rank, and the best ones
// from there on.
type Detour { parent: Size, shared_size: Size, flow: F64, rank: Size, kg: F64 }

fn is_heavier(a: Detour, b: Detour) -> Bool { a.kg > b.kg }

// Returns the heaviest chains, heaviest first.
pub fn Finder.find(self, budget: [Purchase]) -> List<Chain> {
  var first_choices = budget.map(purchase => Choice {
    step: :buy(purchase.supplier, purchase.amount),
    weight: purchase.amount * @heaviest[purchase.supplier].weight,
  })

  first_choices.retain(choice => choice.weight > 0.0)
  first_choices.sort_by(choice => -choice.weight)
  first_choices.truncate(@count)

  var found = List<Chain>(), detours = Heap<Detour>()
  if first_choices.first() is some(first) {
    detours.push(
      Detour { parent: 0, shared_size: 0, flow: 1.0, rank: 0, kg: first.weight },
      is_heavier,
    )
  }

  while found.size < @count
      and detours.pop(is_heavier) is some(detour)
      and detour.kg >= lightest_kg {
    found.push(@follow(detour, found, first_choices, edit detours))
  }

  found
}

// Follows a detour to its end, and notes the next best choice at each place on the way.
fn Finder.follow(
  self,
  detour: Detour,
  found: [Chain],
  first_choices: [Choice],
  edit detours: Heap<Detour>,
) -> Chain {
  var industries = List<Int>(), flow = detour.flow, rank = detour.rank
  if detour.shared_size > 0 {
    industries.extend(found[detour.parent].industries[..detour.shared_size])
  }

  loop {
    choices = if industries.last() is some(buyer) { @choices[buyer][..] } else { first_choices }
    if choices.get(rank + 1) is some(next) {
      detours.push(
        Detour {
          parent: found.size,
          shared_size: industries.size,
          flow,
          rank: rank + 1,
          kg: flow * next.weight,
        },
        is_heavier,
      )
    }

    :buy(supplier, amount) = choices[rank].step
      else return Chain { industries, kg: flow * choices[rank].weight }
    industries.push(supplier)
    flow *= amount
    rank = 0
  }
}
