// The table in memory. A need is what a buyer spends at a supplier for each unit of its own output.
//
// The table is read a dozen times, at the speed of memory. So where a row's amounts have few
// digits, as most published ones do, it keeps them as decimals in four bytes each, and loses
// nothing.
import parallel
import ./decimals { Code }

// Rows are padded with zeros to whole blocks of this many buyers.
pub const lanes = 16

pub type Block = [F64; lanes]

// A supplier's row has either the amounts that it sold, or its buyers' needs.
pub type Sales = amounts(List<[Code; lanes]>) | needs(List<Block>)

pub type Needs { outputs: List<F64>, per_output: List<Block>, rows: List<Sales> }

// A buyer may have amounts other than zero only if `can_divide_amounts` is true of its output.
pub fn Needs.new(take outputs: List<F64>, take rows: List<Sales>) -> Needs {
  require outputs.size == rows.size

  per_output = outputs.map(output => if can_divide_amounts(output) { 1.0 / output } else { 0.0 })
  Needs { outputs, per_output: blocks_of(per_output), rows }
}

// Whether any `Code` can be divided by this output, far from the ends of a float's range.
pub fn can_divide_amounts(output: F64) -> Bool { 1e-200 <= output <= 1e200 }

pub fn blocks_of(numbers: [F64]) -> List<Block> {
  var blocks = List.filled(numbers.size.ceil_div(lanes), [0.0; lanes])
  for at, number in numbers { blocks[at / lanes][at % lanes] = number }
  blocks
}

pub fn Needs.size(self) -> Size { @rows.size }

pub fn Needs.block_count(self) -> Size { @per_output.size }

pub fn Needs.at(self, supplier: Int, buyer: Int) -> F64 {
  match @rows[supplier] {
    :amounts(codes) => {
      code = codes[buyer / lanes][buyer % lanes]
      if code == 0 { 0.0 } else { decimals.exact(code) / @outputs[buyer] }
    }
    :needs(blocks) => blocks[buyer / lanes][buyer % lanes]
  }
}

// A need as the vectors see it.
pub spec fn Needs.near(self, supplier: Int, buyer: Int) -> F64 {
  (block, lane) = (buyer / lanes, buyer % lanes)
  if buyer < 0 { return 0.0 }
  row = @rows.get(supplier) else return 0.0
  match row {
    :amounts(codes) => {
      if block >= codes.size or block >= @per_output.size { return 0.0 }
      decimals.near(codes[block][lane]) * @per_output[block][lane]
    }
    :needs(blocks) => if block < blocks.size { blocks[block][lane] } else { 0.0 }
  }
}

pub spec fn Needs.is_block(self, needs: Block, supplier: Int, block: Int) -> Bool {
  every lane in 0..lanes {
    identical(needs[lane], @near(supplier, block * lanes + lane))
  }
}

// Returns the needs of a block of buyers, which may differ from `at`'s in their last three bits.
inline fn Needs.block(self, supplier: Int, block: Int) -> Block {
  claim @is_block(result, supplier, block)

  match @rows[supplier] {
    :amounts(blocks) => decode(blocks[block], @per_output[block])
    :needs(blocks) => blocks[block]
  }
}

inline fn decode(codes: [Code; lanes], per_output: Block) -> Block {
  claim every lane in 0..lanes {
    identical(result[lane], decimals.near(codes[lane]) * per_output[lane])
  }

  var wide = [u64(0); lanes], needs = [0.0; lanes]
  for lane in 0..lanes { wide[lane] = codes[lane] }
  for lane in 0..lanes { needs[lane] = decimals.near(wide[lane]) * per_output[lane] }
  needs
}

// Visits `count` blocks of a row, numbered from 0, and fetches those of a row that's soon to come.
pub inline fn Needs.visit_blocks(
  self,
  supplier: Int,
  first: Size,
  count: Size,
  visit: fn(Int, Block),
) {
  upcoming = @rows[min(supplier + 3, @rows.size - 1)]
  if @rows[supplier] is :amounts(row) and upcoming is :amounts(upcoming_row) {
    (blocks, per_output) = (row[first..][..count], @per_output[first..][..count])
    for at in 0..count {
      upcoming_row.prefetch(first + at)
      visit(at, decode(blocks[at], per_output[at]))
    }
  } else {
    for at in 0..count { visit(at, @block(supplier, first + at)) }
  }
}

// Rows that are read side by side, which keeps more of memory busy, and how far ahead to fetch
// them.
pub const rows_together = 4
const blocks_ahead = 16

// Calls `add` with each block of these suppliers' rows, and the total for that block.
pub inline fn Needs.fold_rows<T: Plain>(
  self,
  suppliers: [Int; rows_together],
  edit totals: [T],
  add: fn(edit T, Int, Block),
) {
  (:amounts(a), :amounts(b), :amounts(c), :amounts(d)) = (
    @rows[suppliers[0]],
    @rows[suppliers[1]],
    @rows[suppliers[2]],
    @rows[suppliers[3]],
  ) else {
    for block, edit total in totals {
      for row in 0..rows_together { add(edit total, row, @block(suppliers[row], block)) }
    }

    return
  }

  size = totals.size
  (first, second, third, fourth) = (a[..size], b[..size], c[..size], d[..size])
  for block, per_output in @per_output[..size] {
    var total = copy totals[block]
    add(edit total, 0, stream(first, block, per_output))
    add(edit total, 1, stream(second, block, per_output))
    add(edit total, 2, stream(third, block, per_output))
    add(edit total, 3, stream(fourth, block, per_output))
    totals[block] = total
  }
}

inline fn stream(blocks: [[Code; lanes]], block: Int, per_output: Block) -> Block {
  blocks.prefetch(block + blocks_ahead)
  decode(blocks[block], per_output)
}

// Suppliers are shared among the cores in this many parts, whatever the number of cores.
const part_count = 16

// For each list of what the suppliers emit for a unit, returns what they emit for a unit of each
// buyer's output. The lists share one pass over the table.
pub fn Needs.upstream<n>(self, intensities: [[F64]; n]) -> List<List<F64>> {
  part_size = max(@size().ceil_div(part_count), 64)
  parts = parallel.filled_by(@size().ceil_div(part_size), part => {
    @upstream_part(intensities, part * part_size, min((part + 1) * part_size, @size()))
  })

  parallel.filled_by(n, which => {
    var sums = List.filled(@block_count(), [0.0; lanes])
    for part in parts {
      for block, edit sum in sums {
        for lane in 0..lanes { sum[lane] += part[block][which][lane] }
      }
    }

    List.filled_by(@size(), buyer => sums[buyer / lanes][buyer % lanes])
  })
}

simd fn Needs.upstream_part<n>(
  self,
  intensities: [[F64]; n],
  start: Size,
  end: Size,
) -> List<[Block; n]> {
  var totals = List.filled(@block_count(), [[0.0; lanes]; n])
  for first in start..end by rows_together {
    // Past the end, the first row is read again with a weight of zero.
    var suppliers = [first; rows_together], weights = [[0.0; n]; rows_together]
    for row in 0..rows_together {
      if first + row >= end { continue }
      suppliers[row] = first + row
      for which in 0..n { weights[row][which] = intensities[which][first + row] }
    }

    @fold_rows(suppliers, edit totals, (edit sums, row, needs) => {
      for which in 0..n {
        weight = weights[row][which]
        for lane in 0..lanes {
          sums[which][lane] = weight.mul_add(needs[lane], sums[which][lane])
        }
      }
    })
  }

  totals
}
