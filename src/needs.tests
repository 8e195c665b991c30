import random
import ./plain

test "both kinds of row give the plain needs and sums" (seed: u16, count: u8) {
  var rng = random.new(seed), rows = List<Sales>(), expected = List<List<F64>>()
  outputs = List.filled_by(1 + count % 70, _ => 1.0 + 1e6 * rng.float())
  for _ in outputs {
    var codes = List.filled(outputs.size.ceil_div(lanes), [u32(0); lanes]), row = List<F64>()
    for buyer, output in outputs {
      cents = rng.below(2) * rng.below(1_000_000)
      codes[buyer / lanes][buyer % lanes] = decimals.code_of(cents, -2) else panic("that fits")
      row.push(F64(cents) / 100.0 / output)
    }

    rows.push(if rng.below(2) == 0 { :amounts(codes) } else { :needs(blocks_of(row)) })
    expected.push(row)
  }

  needs = Needs.new(outputs, rows)
  intensities = [outputs.map(_ => rng.float()), outputs.map(_ => rng.float())]
  sums = needs.upstream([intensities[0], intensities[1]])
  for buyer, column in plain.transposed(expected) {
    expect List.filled_by(outputs.size, supplier => needs.at(supplier, buyer)) == column
    for which, sum in sums {
      expect sum[buyer].is_near(plain.dot(intensities[which], column), 1e-14 * sum[buyer])
    }
  }
}
