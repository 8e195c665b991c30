// Square tiles of numbers that aren't negative, rounded to a byte each. A processor multiplies
// bytes eight times as fast as F64s.
import ./margins { Margins }

pub const side = 192

pub type Row = [F32; side]
pub type Tile = [Row; side]

// A product is summed in blocks of 24 vectors. With the operands, that fills AVX-512's registers.
pub const lanes = 16
const block_rows = 6
const block_vectors = 4
const block_columns = block_vectors * lanes

// A row or a column with nothing larger counts as zero. That keeps products of scales from becoming
// subnormal, which is slow.
pub const negligible: F32 = 1e-15

// The left factor of a product. Each row has its own scale, and those from `height` on are zero.
pub type Left { bytes: [[u8; side]; side], scales: Row, height: Size, sums: Margins }

// Four rows of a vector's columns, with each column's four bytes together.
type Quad = [i8; 4 * lanes]

// The right factor of a product, in the order that it's read. Each column has its own scale, and
// those from `width` on are zero.
pub type Right {
  strips: [[[Quad; block_vectors]; side / 4]; side / block_columns],
  scales: Row,
  width: Size,
  sums: Margins,
}

// Small entries round to zero. So that they aren't lost, each scale restores its row's sum.
pub simd fn Left.of(tile: Tile) -> Left {
  var left = Left {
    bytes: [[0; side]; side],
    scales: [0.0; side],
    height: 0,
    sums: margins.sums(tile),
  }

  for at, row in tile {
    var largest = [F32(0); lanes], sums = [F32(0); lanes], rounded_sums = [F32(0); lanes]
    for vector in 0..side / lanes {
      for lane in 0..lanes {
        entry = row[vector * lanes + lane]
        largest[lane] = if entry > largest[lane] { entry } else { largest[lane] }
        sums[lane] += entry
      }
    }

    peak = across_lanes(largest, (a, b) => if a > b { a } else { b })
    if peak < negligible { continue }
    gain = 255.0 / peak
    edit bytes = left.bytes[at]
    for vector in 0..side / lanes {
      var levels = [i32(0); lanes]
      for lane in 0..lanes {
        levels[lane] = nearest(row[vector * lanes + lane], gain, 255)
      }

      for lane in 0..lanes { rounded_sums[lane] += F32(levels[lane]) }
      for lane in 0..lanes { bytes[vector * lanes + lane] = u8(levels[lane]) }
    }

    left.scales[at] =
      across_lanes(sums, (a, b) => a + b) / across_lanes(rounded_sums, (a, b) => a + b)
    left.height = at + 1
  }

  left
}

pub simd fn Right.of(tile: Tile) -> Right {
  var right = Right {
    strips: [[[[0; 4 * lanes]; block_vectors]; side / 4]; side / block_columns],
    scales: [0.0; side],
    width: 0,
    sums: margins.sums(tile),
  }

  for vector in 0..side / lanes {
    first = vector * lanes
    var largest = [F32(0); lanes], sums = [F32(0); lanes], rounded_sums = [F32(0); lanes]
    for row in tile {
      for lane in 0..lanes {
        entry = row[first + lane]
        largest[lane] = if entry > largest[lane] { entry } else { largest[lane] }
        sums[lane] += entry
      }
    }

    var gains = [F32(0); lanes]
    for lane in 0..lanes {
      gains[lane] = if largest[lane] < negligible { 0.0 } else { 127.0 / largest[lane] }
    }

    for k in 0..side / 4 {
      var words = [u32(0); lanes]
      for row in 0..4 {
        for lane in 0..lanes {
          level = nearest(tile[4 * k + row][first + lane], gains[lane], 127)
          words[lane] |= u32(level) << (8 * row)
          rounded_sums[lane] += F32(level)
        }
      }

      edit quad = right.strips[vector / block_vectors][k][vector % block_vectors]
      for at in 0..4 * lanes { quad[at] = i8.wrap(words[at / 4] >> (8 * (at % 4))) }
    }

    for lane in 0..lanes {
      right.scales[first + lane] = if gains[lane] > 0.0 {
        sums[lane] / rounded_sums[lane]
      } else {
        0.0
      }
    }
  }

  right.width = right.scales.find_last_where(scale => scale != 0.0).map(last => last + 1) else 0
  right
}

inline fn nearest(entry: F32, gain: F32, top: Int) -> i32 {
  i32(entry.mul_add(gain, 0.5).to_int_clamped(0, top))
}

pub inline fn across_lanes<T: Plain>(values: [T; lanes], join: fn(T, T) -> T) -> T {
  var eight = [values[0]; 8], four = [values[0]; 4]
  for lane in 0..8 { eight[lane] = join(values[lane], values[lane + 8]) }
  for lane in 0..4 { four[lane] = join(eight[lane], eight[lane + 4]) }
  join(join(four[0], four[1]), join(four[2], four[3]))
}

// Adds the matrix product of each pair of tiles to `target`, as finely as bytes could hold the sum.
pub fn add_products(edit target: Tile, lefts: [Left], rights: [Right]) {
  require lefts.size == rights.size

  peaks = margins.peaks(target)
  var faint = Margins.zero(), strong = List<Int>()
  for pair, left in lefts {
    if not faint.add_if_faint(left.sums, rights[pair].sums, peaks) { strong.push(pair) }
  }

  faint.spread_over(edit target)
  for at, pair in strong {
    left = lefts[pair]
    right = rights[pair]
    next = strong[min(at + 1, strong.size - 1)]
    for across in 0..right.width.ceil_div(block_columns) {
      upcoming = Upcoming {
        rows: lefts[next].bytes.chunk(across, block_columns),
        strip: rights[next].strips[across],
      }

      add_strip(edit target, across, left, right.strips[across], right.scales, upcoming)
    }
  }
}

// The part of the next pair of tiles to fetch while a strip is multiplied.
type Upcoming { rows: [[u8; side]], strip: [[Quad; block_vectors]] }

// `strip` is a slice because the loop over an array would be unrolled, which halves the speed.
simd fn add_strip(
  edit target: Tile,
  across: Size,
  left: Left,
  strip: [[Quad; block_vectors]],
  scales: Row,
  upcoming: Upcoming,
) {
  require across < side / block_columns, strip.size <= side / 4, left.height <= side

  for down in 0..(left.height + block_rows - 1) / block_rows {
    for part in 0..2 {
      upcoming.rows.prefetch(2 * down + part)
      upcoming.strip.prefetch(2 * down + part)
    }

    add_block(edit target, down * block_rows, across, left, strip, scales)
  }
}

inline fn add_block(
  edit target: Tile,
  first_row: Int,
  across: Int,
  left: Left,
  strip: [[Quad; block_vectors]],
  scales: Row,
) {
  var sums = [[[i32(0); lanes]; block_vectors]; block_rows]
  for k, quads in strip {
    for row in 0..block_rows {
      var a = [u8(0); 4 * lanes]
      for at in 0..4 * lanes { a[at] = left.bytes[first_row + row][4 * k + at % 4] }
      for vector in 0..block_vectors {
        var b = [i8(0); 4 * lanes]
        for at in 0..4 * lanes { b[at] = quads[vector][at] }

        // This loop is one instruction. A sum is at most 192 * 255 * 127, so it never wraps.
        for lane in 0..lanes {
          sums[row][vector][lane] = sums[row][vector][lane] +% (
            i32(a[4 * lane]) * i32(b[4 * lane]) + i32(a[4 * lane + 1]) * i32(b[4 * lane + 1])
              + i32(a[4 * lane + 2]) * i32(b[4 * lane + 2])
              + i32(a[4 * lane + 3]) * i32(b[4 * lane + 3])
          )
        }
      }
    }
  }

  for row in 0..block_rows {
    row_scale = left.scales[first_row + row]
    for vector in 0..block_vectors {
      for lane in 0..lanes {
        column = across * block_columns + vector * lanes + lane
        product = F32(sums[row][vector][lane]) * scales[column]
        target[first_row + row][column] =
          product.mul_add(row_scale, target[first_row + row][column])
      }
    }
  }
}

// Replaces a tile S by S + S^2 + S^3 + ..., by Gauss-Jordan elimination. Returns false if that
// doesn't converge.
pub simd fn sum_powers(edit tile: [Row]) -> Bool {
  require tile.size <= side

  // Several steps share each pass over the tile, which is too large for the level 1 cache.
  for first in 0..tile.size by 8 {
    var pivot_rows = List<Row>()
    for original in tile[first..].first_items(8) {
      var row = copy original
      eliminate(edit row, first, pivot_rows)
      pivot = 1.0 - row[first + pivot_rows.size]
      if not (pivot > 0.0) { return false }
      for edit entry in row {
        entry = if entry < negligible { 0.0 } else { entry / pivot }
      }

      pivot_rows.push(row)
    }

    for edit row in tile { eliminate(edit row, first, pivot_rows) }
  }

  true
}

inline fn eliminate(edit row: Row, first: Size, pivot_rows: [Row]) {
  for at, pivot_row in pivot_rows {
    multiple = row[first + at]
    if multiple < negligible { continue }
    for column in 0..side {
      row[column] = multiple.mul_add(pivot_row[column], row[column])
    }
  }
}

// Each of these three adds up a tile's rows, times their weights, and adds that to `target`.
pub simd fn add_rows(edit target: Row, weights: Row, tile: [Row]) {
  for at, row in tile {
    for column in 0..side {
      target[column] = weights[at].mul_add(row[column], target[column])
    }
  }
}

pub simd fn add_left_rows(edit target: Row, weights: Row, left: Left) {
  var sums = [[F32(0); lanes]; side / lanes]
  for at, row in left.bytes {
    left.bytes.prefetch(at + 12)
    weight = weights[at] * left.scales[at]
    for vector in 0..side / lanes {
      for lane in 0..lanes {
        sums[vector][lane] = weight.mul_add(F32(row[vector * lanes + lane]), sums[vector][lane])
      }
    }
  }

  for vector in 0..side / lanes {
    for lane in 0..lanes { target[vector * lanes + lane] += sums[vector][lane] }
  }
}

pub simd fn add_right_rows(edit target: Row, weights: Row, right: Right) {
  for across, strip in right.strips {
    var sums = [[[F32(0); lanes]; 4]; block_vectors]
    for k, quads in strip {
      strip.prefetch(k + 8)
      for vector in 0..block_vectors {
        var bytes = [i8(0); 4 * lanes]
        for at in 0..4 * lanes { bytes[at] = quads[vector][at] }
        for row in 0..4 {
          weight = weights[4 * k + row]
          for lane in 0..lanes {
            sums[vector][row][lane] =
              weight.mul_add(F32(bytes[4 * lane + row]), sums[vector][row][lane])
          }
        }
      }
    }

    for vector in 0..block_vectors {
      for row in 0..4 {
        for lane in 0..lanes {
          column = across * block_columns + vector * lanes + lane
          target[column] += sums[vector][row][lane] * right.scales[column]
        }
      }
    }
  }
}
