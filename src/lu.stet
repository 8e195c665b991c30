// Blocked LU factoring, and solving with the factors.
//
// Rows are never swapped. That's stable for the matrices of supply tables, whose pivots are
// positive and whose other entries are not, and it lets a pivot stand for one industry.
import ./tiles { Row, Tile, side }

// `bands[i][j]` is the tile in row i and column j. The matrix is padded to whole tiles with the
// identity.
pub type Factors { size: Size, bands: List<List<Tile>> }

// Factors the square matrix that has `entry(row, column)` in each place.
pub fn factor(size: Size, entry: pure fn(Int, Int) -> F64) -> Factors {
  count = size.ceil_div(side)
  var bands = List.filled(count, List<Tile>())
  bands.parallel_each((down, edit band) => {
    band = List.filled(count, [[0.0; side]; side])
    for across, edit tile in band {
      fill(edit tile, down * side, across * side, (row, column) => {
        if row < size and column < size { entry(row, column) } else { F64(Int(row == column)) }
      })
    }
  })

  for step in 0..count {
    edit pivot_band = bands[step]
    factor_band(edit pivot_band[step..])
    eliminate_below(edit bands[step + 1..], bands[step], step)
  }

  Factors { size, bands }
}

inline fn fill(edit tile: Tile, first_row: Int, first_column: Int, entry: fn(Int, Int) -> F64) {
  for row, edit entries in tile {
    for column, edit value in entries { value = entry(first_row + row, first_column + column) }
  }
}

// Factors a band's diagonal tile, which comes first, and turns the tiles after it into U's.
fn factor_band(edit band: [Tile]) {
  tiles.factor(edit band[0])
  diagonal = copy band[0]
  band[1..].parallel_each((_, edit tile) => tiles.solve_lower(edit tile, diagonal))
}

fn eliminate_below(edit bands: [List<Tile>], pivot_band: [Tile], step: Size) {
  bands.parallel_each((_, edit band) => {
    tiles.divide_by_upper(edit band[step], pivot_band[step])
    multiples = copy band[step]
    for across in step + 1..band.size {
      tiles.subtract_product(edit band[across], multiples, pivot_band[across])
    }
  })
}

// Returns U's diagonal. After a pivot of zero, the rest mean nothing.
pub fn Factors.pivots(self) -> List<F64> {
  List.filled_by(@size, at => @bands[at / side][at / side][at % side][at % side])
}

// Returns the x for which L U x = `right_side`.
pub fn Factors.solve(self, right_side: [F64]) -> List<F64> {
  var stack = @stack_of(right_side)
  for step in 0..stack.size {
    tiles.solve_lower_column(edit stack[step], @bands[step][step])
    substitute(edit stack[step + 1..], @bands[step + 1..], step, stack[step])
  }

  for step in reverse 0..stack.size {
    tiles.solve_upper_column(edit stack[step], @bands[step][step])
    substitute(edit stack[..step], @bands[..step], step, stack[step])
  }

  List.filled_by(@size, at => stack[at / side][at % side])
}

// Takes the unknowns that were solved at this step out of the equations that are still open.
fn substitute(edit open: [Row], bands: [List<Tile>], step: Size, solved: Row) {
  open.parallel_each((at, edit part) => tiles.subtract_column(edit part, bands[at][step], solved))
}

// Returns the x for which x L U = `right_side`.
pub fn Factors.solve_transposed(self, right_side: [F64]) -> List<F64> {
  var stack = @stack_of(right_side)
  for step, band in @bands {
    tiles.divide_by_upper(edit stack[step..step + 1], band[step])
    substitute_transposed(edit stack[step + 1..], band[step + 1..], stack[step])
  }

  for step, band in reverse @bands {
    tiles.divide_by_lower(edit stack[step], band[step])
    substitute_transposed(edit stack[..step], band[..step], stack[step])
  }

  List.filled_by(@size, at => stack[at / side][at % side])
}

fn substitute_transposed(edit open: [Row], band: [Tile], solved: Row) {
  open.parallel_each((at, edit part) => {
    var change = [0.0; side]
    tiles.subtract_rows(edit change, solved, band[at])
    tiles.add_multiple(edit part, 1.0, change)
  })
}

fn Factors.stack_of(self, vector: [F64]) -> List<Row> {
  require vector.size == @size

  var stack = List.filled(@bands.size, [0.0; side])
  for at, value in vector { stack[at / side][at % side] = value }
  stack
}
