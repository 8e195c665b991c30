// Finds the heaviest supply chains behind some spending.
//
// Loops make the chains endless in number. But once the heaviest chain from each industry is known,
// the next heaviest of all is always one detour from a chain that's already been found. So the
// search never follows a dead end, and misses nothing.
import ./budgets { Purchase }
import ./choices as ranking { Choice }
import ./economy { Economy }

// Each industry is bought from by the one before it, and the first by the department. `kg` is what
// the last one emits to fill that one order.
pub data Chain { industries: List<Int>, kg: F64 }

// A lighter chain would round to nothing.
const lightest_kg = 0.5

// `choices` has each industry's, best first.
pub type Finder { count: Size, choices: List<List<Choice>> }

// Prepares to find `count` chains at a time. All departments share this work.
pub fn Finder.new(economy: Economy, count: Size) -> Finder {
  Finder { count, choices: ranking.rank(economy, count) }
}

// A chain that shares the first `shared_size` industries of the found chain number `parent`, where
// `flow` is the output that's called for. It then takes the choice of this rank, and the best ones
// from there on.
type Detour { parent: Size, shared_size: Size, flow: F64, rank: Size, kg: F64 }

fn is_heavier(a: Detour, b: Detour) -> Bool { a.kg > b.kg }

// Returns the heaviest chains, heaviest first.
pub fn Finder.find(self, budget: [Purchase]) -> List<Chain> {
  claim result.size <= @count
  claim every chain in result { chain.industries.size >= 1 }

  var first_choices = budget.map(purchase => Choice {
    step: :buy(purchase.supplier, purchase.amount),
    weight: purchase.amount * @choices[purchase.supplier][0].weight,
  })

  first_choices.retain(choice => choice.weight > 0.0)
  ranking.keep_best(edit first_choices, @count)

  var found = List<Chain>(), detours = Heap<Detour>()
  if first_choices.first() is some(first) {
    detours.push(
      Detour { parent: 0, shared_size: 0, flow: 1.0, rank: 0, kg: first.weight },
      is_heavier,
    )
  }

  while found.size < @count
      and detours.pop(is_heavier) is some(detour)
      and detour.kg >= lightest_kg {
    invariant found.size <= @count and every chain in found { chain.industries.size >= 1 }

    found.push(@follow(detour, found, first_choices, edit detours))
  }

  found
}

// Follows a detour to its end, and notes the next best choice at each place on the way.
fn Finder.follow(
  self,
  detour: Detour,
  found: [Chain],
  first_choices: [Choice],
  edit detours: Heap<Detour>,
) -> Chain {
  proved require every choice in first_choices { choice.step is not :end }
  claim result.industries.size >= 1

  var industries = List<Int>(), flow = detour.flow, rank = detour.rank
  if detour.shared_size > 0 {
    industries.extend(found[detour.parent].industries[..detour.shared_size])
  }

  loop {
    choices = if industries.last() is some(buyer) { @choices[buyer][..] } else { first_choices }
    if choices.get(rank + 1) is some(next) {
      detours.push(
        Detour {
          parent: found.size,
          shared_size: industries.size,
          flow,
          rank: rank + 1,
          kg: flow * next.weight,
        },
        is_heavier,
      )
    }

    :buy(supplier, amount) = choices[rank].step
      else return Chain { industries, kg: flow * choices[rank].weight }
    industries.push(supplier)
    flow *= amount
    rank = 0
  }
}
