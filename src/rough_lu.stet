// Blocked LU factoring of I - A, with the factors rounded to bytes. A solve with them is right to
// two or three digits, and `refinement` makes up the rest.
//
// In tiles, I - A = (I - L)(D - U), where no entry of L or U is negative. Each tile is made once,
// in Crout's order, from A's tile and those that are already rounded. So only bytes are ever
// stored.
import parallel
import ./byte_tiles { Left, Right, Row, Tile, side }
import ./needs { Needs, lanes }

// A diagonal tile of D, with L's tiles to its left and U's above it. D's inverse is I + `feedback`.
type Arm { left: List<Left> = [], above: List<Right> = [], feedback: Box<Tile>? = none }

pub type Factors { size: Size, arms: List<Arm> }

// Returns none if a pivot isn't positive.
pub fn factor(needs: Needs) -> Factors? {
  require needs.size() > 0

  var arms = List.filled(needs.size().ceil_div(side), Arm {})
  arms[0].close(needs, 0)
  for step in 0..arms.size {
    feedback = [Right.of(try arms[step].feedback)]
    extend_arms(edit arms[step + 1..], arms[step], feedback, needs)
  }

  Factors { size: needs.size(), arms }
}

// Gives each open arm its next two tiles. That completes the first, which is closed meanwhile.
fn extend_arms(edit open: [Arm], pivot: Arm, feedback: [Right], needs: Needs) {
  step = pivot.left.size
  open.parallel_each((at, edit arm) => {
    position = step + 1 + at
    _ = parallel.both_complete(
      () => extend_left(edit arm.left, position, pivot.above, feedback, needs),
      () => extend_above(edit arm.above, position, pivot.left, needs),
    )

    if at == 0 { arm.close(needs, position) }
  })
}

fn extend_left(
  edit left: List<Left>,
  position: Size,
  above: [Right],
  feedback: [Right],
  needs: Needs,
) {
  var tile = [[F32(0); side]; side]
  load(edit tile, needs, position, left.size)
  byte_tiles.add_products(edit tile, left, above)
  byte_tiles.add_products(edit tile, [Left.of(tile)], feedback)
  left.reserve_exact(position - left.size)
  left.push(Left.of(tile))
}

fn extend_above(edit above: List<Right>, position: Size, left: [Left], needs: Needs) {
  var tile = [[F32(0); side]; side]
  load(edit tile, needs, above.size, position)
  byte_tiles.add_products(edit tile, left, above)
  above.reserve_exact(position - above.size)
  above.push(Right.of(tile))
}

fn Arm.close(edit self, needs: Needs, position: Size) {
  var tile = [[F32(0); side]; side]
  load(edit tile, needs, position, position)
  byte_tiles.add_products(edit tile, @left, @above)
  if byte_tiles.sum_powers(edit tile) { @feedback = Box.of(tile) }
}

// Copies a part of A into a tile of zeros.
simd fn load(edit tile: Tile, needs: Needs, down: Size, across: Size) {
  first_block = across * (side / lanes)
  block_count = min(side / lanes, needs.block_count() - first_block)
  row_count = min(side, needs.size() - down * side)
  for at, edit row in tile[..row_count] {
    needs.visit_blocks(down * side + at, first_block, block_count, (block, entries) => {
      edit part = row.chunk(block, lanes)
      for lane in 0..lanes { part[lane] = F32(entries[lane]) }
    })
  }
}

// Returns roughly the x for which x (I - A) = `right_side`.
pub fn Factors.solve_transposed(self, right_side: [F64]) -> List<F64> {
  require right_side.size == @size

  // This keeps the numbers within an F32's range.
  var unit = F64.smallest_normal()
  for value in right_side { unit = max(unit, value.abs()) }

  var stack = List.filled(@arms.size, [F32(0); side])
  for at, value in right_side { stack[at / side][at % side] = F32(value / unit) }
  for step, arm in @arms {
    feedback = arm.feedback else panic("every arm is closed")
    byte_tiles.add_rows(edit stack[step], copy stack[step], feedback)
    solved = copy stack[step]
    stack[step + 1..].parallel_each((at, edit part) => {
      byte_tiles.add_right_rows(edit part, solved, @arms[step + 1 + at].above[step])
    })
  }

  for step, arm in reverse @arms {
    solved = copy stack[step]
    stack[..step].parallel_each(
      (at, edit part) => byte_tiles.add_left_rows(edit part, solved, arm.left[at])
    )
  }

  List.filled_by(@size, at => F64(stack[at / side][at % side]) * unit)
}
