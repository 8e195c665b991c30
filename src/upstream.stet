// Works out what each buyer's suppliers emit for it, in one pass over the table on all cores.
part of needs

import parallel

// Suppliers are shared among the cores in this many parts, whatever the number of cores.
const part_count = 16

// The sum of every supplier's intensity times the buyer's need of it.
pub spec fn Needs.upstream_of(self, intensities: [F64], buyer: Int) -> F64 {
  opaque
  part_size = max(@rows.size.ceil_div(part_count), 64)
  @sum_of_parts(intensities, buyer, part_size, @rows.size.ceil_div(part_size))
}

pub spec fn Needs.is_upstream(self, sums: [F64], intensities: [F64]) -> Bool {
  sums.size == @rows.size
    and every buyer, sum in sums { identical(sum, @upstream_of(intensities, buyer)) }
}

// A sum of floats depends on its order, so these go by the same parts as the code.
spec fn Needs.sum_of_parts(self, weights: [F64], buyer: Int, part_size: Int, count: Int) -> F64 {
  if count <= 0 { return 0.0 }
  (start, end) = ((count - 1) * part_size, min(count * part_size, @rows.size))
  @sum_of_parts(weights, buyer, part_size, count - 1)
    + @sum_of_rows(weights, buyer, start, end, padded(end - start))
}

// Adds `count` rows from `start` on. Past `end`, the last one is added again with a weight of zero.
spec fn Needs.sum_of_rows(
  self,
  weights: [F64],
  buyer: Int,
  start: Int,
  end: Int,
  count: Int,
) -> F64 {
  if count <= 0 { return 0.0 }
  supplier = start + count - 1
  before = @sum_of_rows(weights, buyer, start, end, count - 1)
  weight = weights.get(supplier) else 0.0
  (if supplier < end { weight } else { 0.0 }).mul_add(@near(min(supplier, end - 1), buyer), before)
}

spec fn padded(row_count: Int) -> Int { row_count.ceil_div(rows_together) * rows_together }

// A block of sums for each of the lists of intensities.
type Sums<n> = [Block; n]

spec fn Needs.are_sums<n>(
  self,
  totals: [Sums<n>],
  intensities: [[F64]; n],
  start: Int,
  end: Int,
  count: Int,
) -> Bool {
  totals.size == @per_output.size and every block, total in totals {
    every which in 0..n {
      every lane in 0..lanes {
        identical(
          total[which][lane],
          @sum_of_rows(intensities[which], block * lanes + lane, start, end, count),
        )
      }
    }
  }
}

// For each list of what the suppliers emit for a unit, returns what they emit for a unit of each
// buyer's output. The lists share one pass over the table.
pub fn Needs.upstream<n>(self, intensities: [[F64]; n]) -> List<List<F64>> {
  claim result.size == n and every which in 0..n { @is_upstream(result[which], intensities[which]) }

  part_size = max(@size().ceil_div(part_count), 64)
  parts = parallel.filled_by(@size().ceil_div(part_size), part => {
    @upstream_part(intensities, part * part_size, min((part + 1) * part_size, @size()))
  })

  parallel.filled_by(n, which => @add_parts(parts, part_size, intensities, which))
}

fn Needs.add_parts<n>(
  self,
  parts: [List<Sums<n>>],
  part_size: Int,
  intensities: [[F64]; n],
  which: Size,
) -> List<F64> {
  require which < n
  proved require every at, part in parts {
    end = min((at + 1) * part_size, @rows.size)
    @are_sums(part, intensities, at * part_size, end, padded(end - at * part_size))
  }

  claim result.size == @rows.size and every buyer, sum in result {
    identical(sum, @sum_of_parts(intensities[which], buyer, part_size, parts.size))
  }

  var sums = List.filled(@block_count(), [0.0; lanes])
  for at, part in parts {
    invariant sums.size == @per_output.size and every block, sum in sums {
      every lane in 0..lanes {
        identical(sum[lane], @sum_of_parts(intensities[which], block * lanes + lane, part_size, at))
      }
    }

    add_part(edit sums, part, which)
  }

  List.filled_by(@size(), buyer => sums[buyer / lanes][buyer % lanes])
}

fn add_part<n>(edit sums: [Block], part: [Sums<n>], which: Size) {
  require part.size == sums.size, which < n
  claim every block, sum in sums {
    every lane in 0..lanes {
      identical(sum[lane], (old sums)[block][lane] + part[block][which][lane])
    }
  }

  for block, edit sum in sums {
    for lane in 0..lanes { sum[lane] += part[block][which][lane] }
  }
}

simd fn Needs.upstream_part<n>(
  self,
  intensities: [[F64]; n],
  start: Size,
  end: Size,
) -> List<Sums<n>> {
  require start <= end
  claim @are_sums(result, intensities, start, end, padded(end - start))

  var totals = List.filled(@block_count(), [[0.0; lanes]; n])
  for group in 0..(end - start).ceil_div(rows_together) {
    invariant @are_sums(totals, intensities, start, end, group * rows_together)

    // Past the end, the last row is read again with a weight of zero.
    first = start + group * rows_together
    var suppliers = [end - 1; rows_together], weights = [[0.0; n]; rows_together]
    for row in 0..rows_together {
      if first + row >= end { continue }
      suppliers[row] = first + row
      for which in 0..n { weights[row][which] = intensities[which][first + row] }
    }

    prove every row in 0..rows_together { suppliers[row] == min(first + row, end - 1) }
    prove every row in 0..rows_together {
      every which in 0..n {
        identical(
          weights[row][which],
          if first + row < end { intensities[which].get(first + row) else 0.0 } else { 0.0 },
        )
      }
    }

    @add_rows(suppliers, weights, edit totals)
  }

  totals
}

inline fn Needs.add_rows<n>(
  self,
  suppliers: [Int; rows_together],
  weights: [[F64; n]; rows_together],
  edit totals: [Sums<n>],
) {
  claim every block, total in totals {
    every which in 0..n {
      every lane in 0..lanes {
        buyer = block * lanes + lane
        a = weights[0][which].mul_add(@near(suppliers[0], buyer), (old totals)[block][which][lane])
        b = weights[1][which].mul_add(@near(suppliers[1], buyer), a)
        c = weights[2][which].mul_add(@near(suppliers[2], buyer), b)
        identical(total[which][lane], weights[3][which].mul_add(@near(suppliers[3], buyer), c))
      }
    }
  }

  @fold_rows(suppliers, edit totals, (sums, row, needs) => plus_weighted(sums, weights[row], needs))
}

inline fn plus_weighted<n>(sums: Sums<n>, weights: [F64; n], needs: Block) -> Sums<n> {
  claim every which in 0..n {
    every lane in 0..lanes {
      identical(result[which][lane], weights[which].mul_add(needs[lane], sums[which][lane]))
    }
  }

  var next = copy sums
  for which in 0..n {
    weight = weights[which]
    for lane in 0..lanes {
      next[which][lane] = weight.mul_add(needs[lane], next[which][lane])
    }
  }

  next
}
