// Finds the heaviest supply chains behind some spending.
//
// Loops make the chains endless in number. But once the heaviest chain from each industry is known,
// the next heaviest of all is always one detour from a chain that's already been found. So the
// search never follows a dead end, and misses nothing.
import ./budgets { Purchase }
import ./choices as ranking { Choice, are_choices, ways_to }
import ./economy { Economy }

// Each industry is bought from by the one before it, and the first by the department. `kg` is what
// the last one emits to fill that one order.
pub data Chain { industries: List<Int>, kg: F64 }

// A lighter chain would round to nothing.
const lightest_kg = 0.5

// `choices` has each industry's, best first.
pub type Finder {
  pub readonly economy: ProofOnly<Economy>,
  pub readonly count: Size,
  choices: List<List<Choice>>,
}
  claim every buyer, choices in @choices { are_choices(choices, @economy, buyer) }

// What the last of these industries is paid, if the department spends `amount` at the first.
spec fn flow_along(amount: F64, industries: [Int], economy: Economy) -> F64 {
  if industries.size <= 1 { return amount }
  last = industries.size - 1
  flow_along(amount, industries[..last], economy)
    * economy.needs.exact(industries[last], industries[last - 1])
}

// Whether the chain starts at one of the budget's purchases, and weighs what the table says.
pub spec fn Chain.is_behind(self, budget: [Purchase], economy: Economy) -> Bool {
  @industries.last() is some(last) and any purchase in budget {
    flow = flow_along(purchase.amount, @industries, economy)
    purchase.supplier == @industries[0]
      and identical(@kg, flow * (economy.direct.get(last) else 0.0))
  }
}

spec fn is_flow(flow: F64, industries: [Int], budget: [Purchase], economy: Economy) -> Bool {
  if industries.size == 0 { return identical(flow, 1.0) }
  any purchase in budget {
    purchase.supplier == industries[0]
      and identical(flow, flow_along(purchase.amount, industries, economy))
  }
}

spec fn are_bought(choices: [Choice], budget: [Purchase]) -> Bool {
  every choice in choices {
    choice.step is :buy(supplier, amount) and any purchase in budget {
      purchase.supplier == supplier and identical(purchase.amount, amount)
    }
  }
}

// Prepares to find `count` chains at a time. All departments share this work.
pub fn Finder.new(economy: Economy, count: Size) -> Finder {
  claim identical(result.economy, proof_only(economy)) and result.count == count

  Finder { economy: proof_only(economy), count, choices: ranking.rank(economy, count) }
}

// A chain that shares the first `shared_size` industries of the found chain number `parent`, where
// `flow` is the output that's called for. It then takes the choice of this rank, and the best ones
// from there on.
type Detour {
  parent: Size,
  shared_size: Size,
  shared: ProofOnly<List<Int>>,
  flow: F64,
  rank: Size,
  kg: F64,
}

// How many ways there are to reach `path` from the industries in `shared`, by a choice of this rank
// or a later one.
spec fn Finder.ways_from(self, shared: [Int], rank: Int, first: [Choice], path: [Int]) -> Int {
  claim result >= 0

  choices = if shared.last() is some(buyer) { @choices.get(buyer) else [] } else { first }
  if not (shared.is_prefix_of(path) and 0 <= rank < choices.size) { return 0 }
  ways_to(path.get(shared.size), choices[rank..])
}

// Following a detour uses up one way to one chain, and passes the rest on to new detours.
spec fn Finder.ways_left(self, detours: [Detour], first: [Choice], path: [Int]) -> Int {
  detours.sum(detour => @ways_from(detour.shared, detour.rank, first, path))
}

pub spec fn times_listed(chains: [Chain], path: [Int]) -> Int {
  chains.count(chain => chain.industries == path)
}

// Whether the detour branches off a chain that's been found, with the flow that it has there.
spec fn Detour.fits(self, found: [Chain], budget: [Purchase], economy: Economy) -> Bool {
  if @shared_size == 0 { return identical(@flow, 1.0) and @shared == [] }
  @parent < found.size and @branches_off(found[@parent].industries, budget, economy)
}

spec fn Detour.branches_off(self, industries: [Int], budget: [Purchase], economy: Economy) -> Bool {
  @shared_size <= industries.size
    and @shared == industries[..@shared_size]
    and is_flow(@flow, @shared, budget, economy)
}

fn is_heavier(a: Detour, b: Detour) -> Bool { a.kg > b.kg }

// Returns the heaviest chains, heaviest first.
pub fn Finder.find(self, budget: [Purchase]) -> List<Chain> {
  claim result.size <= @count
  claim every chain in result {
    chain.industries.size >= 1 and chain.is_behind(budget, @economy)
  }

  // No chain is listed twice, unless the budget has its first supplier twice.
  claim every path: List<Int> {
    times_listed(result, path) <= budget.count(purchase => path.get(0) == purchase.supplier)
  }

  var first_choices = budget.map(purchase => Choice {
    step: :buy(purchase.supplier, purchase.amount),
    weight: purchase.amount * @choices[purchase.supplier][0].weight,
  })

  first_choices.retain(choice => choice.weight > 0.0)
  ranking.keep_best(edit first_choices, @count)

  prove are_bought(first_choices, budget)
  prove every next: Int? {
    ways_to(next, first_choices) <= budget.count(purchase => next == purchase.supplier)
  }

  var found = List<Chain>(), detours = Heap<Detour>()
  if first_choices.first() is some(first) {
    detours.push(
      Detour {
        parent: 0,
        shared_size: 0,
        shared: proof_only([]),
        flow: 1.0,
        rank: 0,
        kg: first.weight,
      },
      is_heavier,
    )
  }

  while found.size < @count
      and detours.pop(is_heavier) is some(detour)
      and detour.kg >= lightest_kg {
    invariant every open in detours.items() { open.fits(found, budget, @economy) }
    invariant every path: List<Int> {
      times_listed(found, path) + @ways_left(detours.items(), first_choices, path)
        <= ways_to(path.get(0), first_choices)
    }

    found.push(@follow(detour, found, first_choices, proof_only(budget), edit detours))
  }

  found
}

// Follows a detour to its end, and notes the next best choice at each place on the way.
fn Finder.follow(
  self,
  detour: Detour,
  found: [Chain],
  first_choices: [Choice],
  budget: ProofOnly<[Purchase]>,
  edit detours: Heap<Detour>,
) -> Chain {
  proved require are_bought(first_choices, budget) and detour.fits(found, budget, @economy)
  proved require every open in detours.items() { open.fits(found, budget, @economy) }
  claim result.is_behind(budget, @economy)
  claim every open in detours.items() {
    open.fits(found, budget, @economy)
      or (open.parent == found.size and open.branches_off(result.industries, budget, @economy))
  }

  claim every path: List<Int> {
    Int(result.industries == path) + @ways_left(detours.items(), first_choices, path)
      <= @ways_left((old detours).items(), first_choices, path)
        + @ways_from(detour.shared, detour.rank, first_choices, path)
  }

  var industries = List<Int>(), flow = detour.flow, rank = detour.rank
  if detour.shared_size > 0 {
    industries.extend(found[detour.parent].industries[..detour.shared_size])
  }

  loop {
    invariant is_flow(flow, industries, budget, @economy)
    invariant every open in detours.items() {
      open.fits(found, budget, @economy)
        or (open.parent == found.size and open.branches_off(industries, budget, @economy))
    }

    invariant every path: List<Int> {
      @ways_from(industries, rank, first_choices, path)
          + @ways_left(detours.items(), first_choices, path)
        <= @ways_left((old detours).items(), first_choices, path)
          + @ways_from(detour.shared, detour.rank, first_choices, path)
    }

    choices = if industries.last() is some(buyer) { @choices[buyer][..] } else { first_choices }
    if choices.get(rank + 1) is some(next) {
      detours.push(
        Detour {
          parent: found.size,
          shared_size: industries.size,
          shared: proof_only(industries),
          flow,
          rank: rank + 1,
          kg: flow * next.weight,
        },
        is_heavier,
      )
    }

    :buy(supplier, amount) = choices[rank].step
      else return Chain { industries, kg: flow * choices[rank].weight }
    industries.push(supplier)
    prove identical(1.0 * amount, amount)  // A chain's first flow is the department's own amount.
    flow *= amount
    rank = 0
  }
}
