import random

// Only the corner of `size` by `size` isn't zero.
fn random_tile(seed: Int, size: Size) -> Tile {
  var rng = random.new(seed), tile = [[F32(0); side]; side]
  for edit row in tile[..size] {
    for edit entry in row[..size] { entry = F32(rng.float() / F64(side)) }
  }

  tile
}

fn plain_rows(weights: Row, tile: Tile) -> Row {
  var sums = [F32(0); side]
  for at, row in tile {
    for column, entry in row { sums[column] += weights[at] * entry }
  }

  sums
}

fn expect_near(actual: Row, expected: Row, tolerance: F32) {
  for at, entry in expected { expect actual[at].is_near(entry, tolerance * entry) }
}

test "products are within a percent of the plain ones" {
  size = each(0, 67, side)
  (left, right) = (random_tile(1, size), random_tile(2, size))
  (left_bytes, right_bytes) = (Left.of(left), Right.of(right))
  var product = [[F32(0); side]; side]
  add_products(edit product, [left_bytes], [right_bytes])
  for at, row in left { expect_near(product[at], plain_rows(row, right), 0.01) }

  var sums = [[F32(0); side]; 3]
  add_rows(edit sums[0], left[0], right)
  add_left_rows(edit sums[1], left[0], Left.of(right))
  add_right_rows(edit sums[2], left[0], right_bytes)
  for sum in sums { expect_near(sum, plain_rows(left[0], right), 0.01) }
}

test "the sum G of a tile's powers is S + S G" {
  tile = random_tile(3, side)
  var sum = copy tile
  expect sum_powers(edit sum)
  for at in [0, 100, side - 1] {
    var expected = plain_rows(tile[at], sum)
    for column, edit entry in expected { entry += tile[at][column] }
    expect_near(sum[at], expected, 1e-4)
  }
}

test "powers that don't shrink have no sum" {
  var tile = random_tile(4, 2)
  tile[1][1] = each(F32(1), F32.infinity(), F32.nan())
  expect not sum_powers(edit tile)
}

fn scaled(take tile: Tile, factor: F32) -> Tile {
  for edit row in tile {
    for edit entry in row { entry *= factor }
  }

  tile
}

test "a faint product keeps its sums, and each entry to a step of a byte" {
  (left, right) = (scaled(random_tile(5, side), 0.01), random_tile(6, side))
  before = random_tile(7, side)
  var after = copy before, faint = Margins.zero()
  expect faint.add_if_faint(margins.sums(left), margins.sums(right), margins.peaks(before))
  add_products(edit after, [Left.of(left)], [Right.of(right)])
  for at in [0, 100, side - 1] {
    expected = plain_rows(left[at], right)
    added = List.filled_by(side, column => after[at][column] - before[at][column])
    expect added.sum().is_near(expected.sum(), 0.01 * expected.sum())
    for column, entry in expected { expect added[column].is_near(entry, 1.0 / F32(255 * side)) }
  }
}

test "a product isn't faint if it matters to just one row or column" {
  (left, right) = (scaled(random_tile(5, side), 0.01), random_tile(6, side))
  var target = random_tile(7, side), faint = Margins.zero()
  if each(false, true) {
    target[70] = [1e-6; side]
  } else {
    for edit row in target { row[70] = 1e-6 }
  }

  expect not faint.add_if_faint(margins.sums(left), margins.sums(right), margins.peaks(target))
}
