// The table in memory. A need is what a buyer spends at a supplier for each unit of its own output.
//
// The table is read a dozen times, at the speed of memory. So where a row's amounts have few
// digits, as most published ones do, it keeps them as decimals in four bytes each, and loses
// nothing.
part upstream

import ./decimals { Code }

// Rows are padded with zeros to whole blocks of this many buyers.
pub const lanes = 16

pub type Block = [F64; lanes]

// A supplier's row has either the amounts that it sold, or its buyers' needs.
pub type Sales = amounts(List<[Code; lanes]>) | needs(List<Block>)

pub type Needs { outputs: List<F64>, per_output: List<Block>, rows: List<Sales> }

// A buyer may have amounts other than zero only if `can_divide_amounts` is true of its output.
pub fn Needs.new(take outputs: List<F64>, take rows: List<Sales>) -> Needs {
  require outputs.size == rows.size

  per_output = outputs.map(output => if can_divide_amounts(output) { 1.0 / output } else { 0.0 })
  Needs { outputs, per_output: blocks_of(per_output), rows }
}

// Whether any `Code` can be divided by this output, far from the ends of a float's range.
pub fn can_divide_amounts(output: F64) -> Bool { 1e-200 <= output <= 1e200 }

pub fn blocks_of(numbers: [F64]) -> List<Block> {
  var blocks = List.filled(numbers.size.ceil_div(lanes), [0.0; lanes])
  for at, number in numbers { blocks[at / lanes][at % lanes] = number }
  blocks
}

pub fn Needs.size(self) -> Size { @rows.size }

pub fn Needs.block_count(self) -> Size { @per_output.size }

pub fn Needs.at(self, supplier: Int, buyer: Int) -> F64 {
  claim identical(result, @exact(supplier, buyer))

  match @rows[supplier] {
    :amounts(codes) => {
      code = codes[buyer / lanes][buyer % lanes]
      if code == 0 { 0.0 } else { decimals.exact(code) / @outputs[buyer] }
    }
    :needs(blocks) => blocks[buyer / lanes][buyer % lanes]
  }
}

// A need is the amount in the file over the buyer's output.
pub spec fn Needs.exact(self, supplier: Int, buyer: Int) -> F64 {
  if buyer < 0 { return 0.0 }
  row = @rows.get(supplier) else return 0.0
  match row {
    :amounts(blocks) => {
      codes = blocks.get(buyer / lanes) else return 0.0
      code = codes[buyer % lanes]
      if code == 0 { 0.0 } else { decimals.exact(code) / (@outputs.get(buyer) else 0.0) }
    }
    :needs(blocks) => {
      block = blocks.get(buyer / lanes) else return 0.0
      block[buyer % lanes]
    }
  }
}

// What the supplier has to sell for the buyers to make these outputs.
pub spec fn Needs.sold_for(self, supplier: Int, outputs: [F64]) -> F64 {
  output = outputs.last() else return 0.0
  buyer = outputs.size - 1
  @sold_for(supplier, outputs[..buyer]) + @exact(supplier, buyer) * output
}

pub fn Needs.sales(self, supplier: Int, outputs: [F64]) -> F64 {
  claim identical(result, @sold_for(supplier, outputs))

  var sum = 0.0
  for buyer, output in outputs { sum += @at(supplier, buyer) * output }
  sum
}

// A need as the vectors see it.
pub spec fn Needs.near(self, supplier: Int, buyer: Int) -> F64 {
  (block, lane) = (buyer / lanes, buyer % lanes)
  if buyer < 0 { return 0.0 }
  row = @rows.get(supplier) else return 0.0
  match row {
    :amounts(codes) => {
      if block >= codes.size or block >= @per_output.size { return 0.0 }
      decimals.near(codes[block][lane]) * @per_output[block][lane]
    }
    :needs(blocks) => if block < blocks.size { blocks[block][lane] } else { 0.0 }
  }
}

pub spec fn Needs.is_block(self, needs: Block, supplier: Int, block: Int) -> Bool {
  every lane in 0..lanes {
    identical(needs[lane], @near(supplier, block * lanes + lane))
  }
}

// Returns the needs of a block of buyers, which may differ from `at`'s in their last three bits.
inline fn Needs.block(self, supplier: Int, block: Int) -> Block {
  claim @is_block(result, supplier, block)

  match @rows[supplier] {
    :amounts(blocks) => decode(blocks[block], @per_output[block])
    :needs(blocks) => blocks[block]
  }
}

inline fn decode(codes: [Code; lanes], per_output: Block) -> Block {
  claim every lane in 0..lanes {
    identical(result[lane], decimals.near(codes[lane]) * per_output[lane])
  }

  var wide = [u64(0); lanes], needs = [0.0; lanes]
  for lane in 0..lanes { wide[lane] = codes[lane] }
  for lane in 0..lanes { needs[lane] = decimals.near(wide[lane]) * per_output[lane] }
  needs
}

// Visits `count` blocks of a row, numbered from 0, and fetches those of a row that's soon to come.
pub inline fn Needs.visit_blocks(
  self,
  supplier: Int,
  first: Size,
  count: Size,
  visit: fn(Int, Block),
) {
  upcoming = @rows[min(supplier + 3, @rows.size - 1)]
  if @rows[supplier] is :amounts(row) and upcoming is :amounts(upcoming_row) {
    (blocks, per_output) = (row[first..][..count], @per_output[first..][..count])
    for at in 0..count {
      upcoming_row.prefetch(first + at)
      visit(at, decode(blocks[at], per_output[at]))
    }
  } else {
    for at in 0..count { visit(at, @block(supplier, first + at)) }
  }
}

// Rows that are read side by side, which keeps more of memory busy, and how far ahead to fetch
// them.
pub const rows_together = 4
const blocks_ahead = 16

// Passes each block of these suppliers' rows to `add`, with the total for that block so far.
pub inline fn Needs.fold_rows<T: Plain>(
  self,
  suppliers: [Int; rows_together],
  edit totals: [T],
  add: fn(T, Int, Block) -> T,
) {
  claim every block, total in totals {
    identical(total, @fold_block(suppliers, block, (old totals)[block], add))
  }

  (:amounts(a), :amounts(b), :amounts(c), :amounts(d)) = (
    @rows[suppliers[0]],
    @rows[suppliers[1]],
    @rows[suppliers[2]],
    @rows[suppliers[3]],
  ) else {
    for block, edit total in totals { total = @fold_block(suppliers, block, total, add) }
    return
  }

  size = totals.size
  (first, second, third, fourth) = (a[..size], b[..size], c[..size], d[..size])
  for block, per_output in @per_output[..size] {
    invariant every at, total in totals {
      identical(
        total,
        if at < block {
          @fold_block(suppliers, at, (old totals)[at], add)
        } else {
          (old totals)[at]
        },
      )
    }

    var total = add(totals[block], 0, stream(first, block, per_output))
    total = add(total, 1, stream(second, block, per_output))
    total = add(total, 2, stream(third, block, per_output))
    totals[block] = add(total, 3, stream(fourth, block, per_output))
  }
}

// What `fold_rows` does to one block, for rows of any kind.
inline fn Needs.fold_block<T: Plain>(
  self,
  suppliers: [Int; rows_together],
  block: Int,
  before: T,
  add: fn(T, Int, Block) -> T,
) -> T {
  var total = add(before, 0, @block(suppliers[0], block))
  total = add(total, 1, @block(suppliers[1], block))
  total = add(total, 2, @block(suppliers[2], block))
  add(total, 3, @block(suppliers[3], block))
}

inline fn stream(blocks: [[Code; lanes]], block: Int, per_output: Block) -> Block {
  blocks.prefetch(block + blocks_ahead)
  decode(blocks[block], per_output)
}
