// The table in memory. A need is what a buyer spends at a supplier for each unit of its own output.
//
// The table is read a dozen times, at the speed of memory. So where a row's amounts have few
// digits, as most published ones do, it keeps them as decimals in four bytes each, and loses
// nothing.
import parallel
import ./decimals { Code }

// Rows are padded with zeros to whole blocks of this many buyers.
pub const lanes = 16

pub type Block = [F64; lanes]

// A supplier's row has either the amounts that it sold, or its buyers' needs.
pub type Sales = amounts(List<[Code; lanes]>) | needs(List<Block>)

pub type Needs { outputs: List<F64>, per_output: List<Block>, rows: List<Sales> }

// A buyer may have amounts other than zero only if `can_divide_amounts` is true of its output.
pub fn Needs.new(take outputs: List<F64>, take rows: List<Sales>) -> Needs {
  require outputs.size == rows.size

  per_output = outputs.map(output => if can_divide_amounts(output) { 1.0 / output } else { 0.0 })
  Needs { outputs, per_output: blocks_of(per_output), rows }
}

// Whether any `Code` can be divided by this output, far from the ends of a float's range.
pub fn can_divide_amounts(output: F64) -> Bool { 1e-200 <= output <= 1e200 }

pub fn blocks_of(numbers: [F64]) -> List<Block> {
  var blocks = List.filled(numbers.size.ceil_div(lanes), [0.0; lanes])
  for at, number in numbers { blocks[at / lanes][at % lanes] = number }
  blocks
}

pub fn Needs.size(self) -> Size { @rows.size }

pub fn Needs.block_count(self) -> Size { @per_output.size }

pub fn Needs.at(self, supplier: Int, buyer: Int) -> F64 {
  match @rows[supplier] {
    :amounts(codes) => {
      code = codes[buyer / lanes][buyer % lanes]
      if code == 0 { 0.0 } else { decimals.exact(code) / @outputs[buyer] }
    }
    :needs(blocks) => blocks[buyer / lanes][buyer % lanes]
  }
}

// Returns the needs of a block of buyers, which may differ from `at`'s in their last three bits.
pub inline fn Needs.block(self, supplier: Int, block: Int) -> Block {
  var needs = [0.0; lanes]
  match @rows[supplier] {
    :amounts(blocks) => {
      (codes, per_output) = (blocks[block], @per_output[block])
      var wide = [u64(0); lanes]
      for lane in 0..lanes { wide[lane] = codes[lane] }
      for lane in 0..lanes { needs[lane] = decimals.near(wide[lane]) * per_output[lane] }
    }
    :needs(blocks) => needs = blocks[block]
  }

  needs
}

pub inline fn Needs.prefetch(self, supplier: Int, block: Int) {
  row = @rows.get(supplier) else return
  match row {
    :amounts(blocks) => blocks.prefetch(block)
    :needs(blocks) => blocks.prefetch(block)
  }
}

// Rows that are read side by side, which keeps more of memory busy, and how far ahead to fetch
// them.
pub const rows_together = 4
pub const blocks_ahead = 16

// Suppliers are shared among the cores in this many parts, whatever the number of cores.
const part_count = 32

// For each list of what the suppliers emit for a unit, returns what they emit for a unit of each
// buyer's output. The lists share one pass over the table.
pub fn Needs.upstream<n>(self, intensities: [[F64]; n]) -> List<List<F64>> {
  part_size = max(@size().ceil_div(part_count), 64)
  parts = parallel.filled_by(@size().ceil_div(part_size), part => {
    @upstream_part(intensities, part * part_size, min((part + 1) * part_size, @size()))
  })

  parallel.filled_by(n, which => {
    var sums = List.filled(@block_count(), [0.0; lanes])
    for part in parts {
      for block, edit sum in sums {
        for lane in 0..lanes { sum[lane] += part[block][which][lane] }
      }
    }

    List.filled_by(@size(), buyer => sums[buyer / lanes][buyer % lanes])
  })
}

simd fn Needs.upstream_part<n>(
  self,
  intensities: [[F64]; n],
  start: Size,
  end: Size,
) -> List<[Block; n]> {
  var totals = List.filled(@block_count(), [[0.0; lanes]; n])
  for first in start..end by rows_together {
    // Past the end, the last row is read again with a weight of zero.
    var weights = [[0.0; n]; rows_together]
    for row in 0..min(rows_together, end - first) {
      for which in 0..n { weights[row][which] = intensities[which][first + row] }
    }

    for block, edit total in totals {
      var sums = [[0.0; lanes]; n]
      for row in 0..rows_together {
        supplier = min(first + row, end - 1)
        @prefetch(supplier, block + blocks_ahead)
        needs = @block(supplier, block)
        for which in 0..n {
          weight = weights[row][which]
          for lane in 0..lanes {
            sums[which][lane] = weight.mul_add(needs[lane], sums[which][lane])
          }
        }
      }

      for which in 0..n {
        for lane in 0..lanes { total[which][lane] += sums[which][lane] }
      }
    }
  }

  totals
}
