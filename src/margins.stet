// A number for each row and each column of a tile, and what those say about a product of tiles.
//
// A product is faint if it adds about a step of a byte, or less, to the average entry of every row
// and column of its target. Rounding the target would lose the detail of such a product, and keep
// only its sums. So its sums are estimated from those of its factors, and spread over the target.
import ./byte_tiles { Row, Tile, across_lanes, lanes, negligible, side }

pub type Margins { rows: Row = [0.0; side], columns: Row = [0.0; side] }

pub fn Margins.zero() -> Margins { Margins {} }

pub simd fn sums(tile: Tile) -> Margins { fold(tile, (a, b) => a + b) }

pub simd fn peaks(tile: Tile) -> Margins {
  fold(tile, (a, b) => if a > b { a } else { b })
}

inline fn fold(tile: Tile, join: fn(F32, F32) -> F32) -> Margins {
  var rows = [F32(0); side], columns = [F32(0); side]
  for at, row in tile {
    var joined = [F32(0); lanes]
    for vector in 0..side / lanes {
      for lane in 0..lanes {
        column = vector * lanes + lane
        joined[lane] = join(row[column], joined[lane])
        columns[column] = join(row[column], columns[column])
      }
    }

    rows[at] = across_lanes(joined, join)
  }

  Margins { rows, columns }
}

// Adds the sums of the product of two tiles with these sums, if it's faint beside a target with
// these peaks. Returns whether it was.
pub simd fn Margins.add_if_faint(
  edit self,
  left: Margins,
  right: Margins,
  target: Margins,
) -> Bool {
  mass = total(at => left.columns[at] * right.rows[at])
  if mass == 0.0 { return true }
  row_gain = mass / total(at => left.rows[at])
  column_gain = mass / total(at => right.columns[at])

  // A row has about as many entries as a byte has steps, so a step in each adds up to its peak.
  var faint_count: u32 = 0
  for at in 0..side {
    is_faint = (left.rows[at] * row_gain <= target.rows[at])
      & (right.columns[at] * column_gain <= target.columns[at])
    faint_count += if is_faint { 1 } else { 0 }
  }

  if faint_count < side { return false }
  for at in 0..side {
    @rows[at] += left.rows[at] * row_gain
    @columns[at] += right.columns[at] * column_gain
  }

  true
}

// Adds the tile that has these sums, and whose rows are all in proportion.
pub simd fn Margins.spread_over(self, edit target: Tile) {
  mass = total(at => @columns[at])
  if mass < negligible { return }
  var shares = [F32(0); side]
  for at, sum in @columns {
    shares[at] = if sum < negligible * mass { 0.0 } else { sum / mass }
  }

  for at, edit row in target {
    sum = @rows[at]
    if sum < negligible { continue }
    for column in 0..side { row[column] = sum.mul_add(shares[column], row[column]) }
  }
}

inline fn total(term: fn(Int) -> F32) -> F32 {
  var parts = [F32(0); lanes]
  for vector in 0..side / lanes {
    for lane in 0..lanes { parts[lane] += term(vector * lanes + lane) }
  }

  across_lanes(parts, (a, b) => a + b)
}
