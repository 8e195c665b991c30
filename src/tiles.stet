// Vector arithmetic on square tiles of a matrix, where the exact solver in lu.stet spends nearly
// all its time. Large tables usually go through byte_tiles.stet instead.
//
// Each lane holds one column, and no function adds across lanes. So a column's answer doesn't
// depend on its neighbors, or on how wide the processor's vectors are.

// Three tiles fit in the level 2 cache, and blocks of registers divide a tile evenly.
pub const side = 96

pub type Row = [F64; side]
pub type Tile = [Row; side]

// A product is summed in blocks of eight vectors, which are enough to keep AVX-512 busy. Twelve are
// no faster there, and half as fast with AVX2, where a vector takes two registers.
const block_rows = 4
const block_vectors = 2
const lanes = 8

// Subtracts the matrix product of `left` and `right` from `target`.
pub simd fn subtract_product(edit target: Tile, left: Tile, right: Tile) {
  for across in 0..side / (block_vectors * lanes) {
    first_column = across * block_vectors * lanes
    for down in 0..side / block_rows {
      first_row = down * block_rows
      var sums = [[[0.0; lanes]; block_vectors]; block_rows]
      for k in 0..side {
        for row in 0..block_rows {
          factor = left[first_row + row][k]
          for vector in 0..block_vectors {
            for lane in 0..lanes {
              column = first_column + vector * lanes + lane
              sums[row][vector][lane] = factor.mul_add(right[k][column], sums[row][vector][lane])
            }
          }
        }
      }

      for row in 0..block_rows {
        for vector in 0..block_vectors {
          for lane in 0..lanes {
            column = first_column + vector * lanes + lane
            target[first_row + row][column] -= sums[row][vector][lane]
          }
        }
      }
    }
  }
}

// Factors a tile in place, without swapping rows. It ends with U on and above the diagonal, and L
// below it. L's own diagonal is all ones, and isn't stored.
pub fn factor(edit tile: Tile) {
  for pivot in 0..side { eliminate(edit tile[pivot + 1..], pivot, tile[pivot]) }
}

// Replaces `target` by the X for which X U = target, where U is the upper half of a factored tile.
pub fn divide_by_upper(edit target: [Row], factored: Tile) {
  for pivot in 0..side { eliminate(edit target, pivot, factored[pivot]) }
}

// Clears one entry of each row with a multiple of the pivot's row, and stores the multiple there.
simd fn eliminate(edit rows: [Row], pivot: Size, pivot_row: Row) {
  require pivot < side

  for edit row in rows {
    row[pivot] /= pivot_row[pivot]
    multiple = row[pivot]
    add_multiple(edit row[pivot + 1..], -multiple, pivot_row[pivot + 1..])
  }
}

// Replaces `target` by the X for which L X = target, where L is the lower half of a factored tile.
pub fn solve_lower(edit target: Tile, factored: Tile) {
  for row in 1..side {
    subtract_rows(edit target[row], factored[row][..row], target[..row])
  }
}

// Replaces `target` by the x for which x L = target, where L is the lower half of a factored tile.
pub fn divide_by_lower(edit target: Row, factored: Tile) {
  for row in reverse 1..side {
    add_multiple(edit target[..row], -target[row], factored[row][..row])
  }
}

// Like `solve_lower`, for a single column.
pub fn solve_lower_column(edit target: Row, factored: Tile) {
  for row in 1..side {
    for k in 0..row { target[row] -= factored[row][k] * target[k] }
  }
}

// Replaces `target` by the x for which U x = target, where U is the upper half of a factored tile.
pub fn solve_upper_column(edit target: Row, factored: Tile) {
  for row in reverse 0..side {
    for k in row + 1..side { target[row] -= factored[row][k] * target[k] }
    target[row] /= factored[row][row]
  }
}

// Like `subtract_product`, for a single column.
pub simd fn subtract_column(edit target: Row, left: Tile, right: Row) {
  for row in 0..side {
    var sum = 0.0
    for k in 0..side { sum = left[row][k].mul_add(right[k], sum) }
    target[row] -= sum
  }
}

pub fn subtract_rows(edit target: Row, weights: [F64], rows: [Row]) {
  require weights.size == rows.size

  for at, row in rows { add_multiple(edit target, -weights[at], row) }
}

pub simd fn add_multiple(edit target: [F64], multiple: F64, source: [F64]) {
  require target.size == source.size

  for at in 0..target.size { target[at] += multiple * source[at] }
}
