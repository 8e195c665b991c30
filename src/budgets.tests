import random
import ./examples
import ./plain

test "a weight doesn't depend on its lane or its neighbors" (seed: u16, count: u8) {
  var rng = random.new(seed)
  intensities = List.filled_by(12, _ => rng.float())
  amounts =
    List.filled_by(count % 30, _ => { List.filled_by(12, _ => F64(rng.below(2)) * rng.float()) })

  expect weigh(amounts.map(spent => examples.budget(spent)), intensities)
    == amounts.map(spent => plain.dot(spent, intensities))
}
