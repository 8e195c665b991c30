import random

fn tile_of(entry: fn(Int, Int) -> F64) -> Tile {
  var tile = [[0.0; side]; side]
  for row in 0..side {
    for column in 0..side { tile[row][column] = entry(row, column) }
  }

  tile
}

// The diagonal outweighs the rest of its row, so the tile can be factored without swapping rows.
fn random_tile(seed: Int) -> Tile {
  var rng = random.new(seed)
  tile_of((row, column) => rng.float() - 0.5 + if row == column { F64(side) } else { 0.0 })
}

fn plain_product(left: Tile, right: Tile) -> Tile {
  tile_of((row, column) => {
    var sum = 0.0
    for k in 0..side { sum += left[row][k] * right[k][column] }
    sum
  })
}

fn lower_of(factored: Tile) -> Tile {
  tile_of((row, column) => if row > column {
    factored[row][column]
  } else {
    F64(Int(row == column))
  })
}

fn upper_of(factored: Tile) -> Tile {
  tile_of((row, column) => if row <= column { factored[row][column] } else { 0.0 })
}

fn transposed(tile: Tile) -> Tile { tile_of((row, column) => tile[column][row]) }

fn expect_near(actual: Tile, expected: Tile) {
  for row in 0..side {
    for column in 0..side {
      expect actual[row][column].is_near(expected[row][column], 1e-10)
    }
  }
}

test "the plain product is subtracted" {
  start = random_tile(1)
  left = random_tile(2)
  right = random_tile(3)
  var target = copy start
  subtract_product(edit target, left, right)

  product = plain_product(left, right)
  expect_near(target, tile_of((row, column) => start[row][column] - product[row][column]))
}

test "a tile's factors multiply back to it" {
  var factored = random_tile(4)
  factor(edit factored)
  expect_near(plain_product(lower_of(factored), upper_of(factored)), random_tile(4))
}

test "each triangular solve undoes a product" {
  var factored = random_tile(5)
  factor(edit factored)
  answer = random_tile(6)

  var target = plain_product(lower_of(factored), answer)
  solve_lower(edit target, factored)
  expect_near(target, answer)

  target = transposed(plain_product(lower_of(factored), answer))
  for edit column in target { solve_lower_column(edit column, factored) }
  expect_near(target, transposed(answer))

  target = transposed(plain_product(upper_of(factored), answer))
  for edit column in target { solve_upper_column(edit column, factored) }
  expect_near(target, transposed(answer))

  target = plain_product(answer, lower_of(factored))
  for edit row in target { divide_by_lower(edit row, factored) }
  expect_near(target, answer)

  target = plain_product(answer, upper_of(factored))
  divide_by_upper(edit target, factored)
  expect_near(target, answer)
}
