// Reads a large CSV file on all cores, a piece at a time, without ever holding all of it.
//
// This is the quick way, for a valid file that has one row on each line. Anything else is
// `Unusual`, and is read again from the start by a reader that takes any CSV, and explains its
// mistakes.
import cores
import ./decimals { margin }

pub data Unusual {}

pub trait Source {
  // Fills a buffer from an offset, or as much as the file has, and returns how much that is.
  read_at(self, at: Int, edit into: [u8]) -> Int fails Unusual
}

// The size of a file, of the pieces that cores take, and of the reads that they make.
pub data Sizes { file: Size, piece: Size, read: Size }

// A read fits in the level 2 cache.
pub fn Sizes.of(file: Size) -> Sizes {
  Sizes { file, piece: file.ceil_div(16).clamp(1 << 18, 1 << 23), read: 1 << 18 }
}

// Whole lines, which are `bytes[start..end]`. There's a margin on each side of them.
pub data Lines { bytes: [u8], start: Size, end: Size }

pub const byte_order_mark = "\u{feff}"

pub fn first_line(sizes: Sizes, source: any Source) -> Text {
  var line = ""
  each_run(
    sizes,
    0,
    1,
    (at, edit into) => source.read_at(at, edit into),
    lines => {
      line.add(lines.bytes[lines.start..lines.end].utf8() else fail Unusual {})
    },
  )

  line
}

// Passes all lines but the first to `add`. Each piece has its own total, and they're returned in
// order.
pub fn fold<T: Copy + Owned>(
  sizes: Sizes,
  source: any Source,
  empty: T,
  add: concurrent fn(edit T, Lines) fails Unusual,
) -> List<T> {
  starts = List.filled_by(sizes.file.ceil_div(sizes.piece), piece => 1 + piece * sizes.piece)
  cores.map(starts, start => {
    var total = copy empty
    each_run(
      sizes,
      start,
      start + sizes.piece,
      (at, edit into) => source.read_at(at, edit into),
      lines => add(edit total, lines),
    )
    total
  })
}

// Visits the lines that begin at the offsets `from..to`, several at a time. It takes a function,
// and not a Source, so that a test can count what it reads.
fn each_run(
  sizes: Sizes,
  from: Size,
  to: Size,
  read_at: fn(Int, edit [u8]) -> Int fails Unusual,
  visit: fn(Lines) fails Unusual,
) {
  // `buffer[margin..end]` has part of a line, and is followed in the file by `offset`.
  var buffer = List<u8>(), end: Size = margin, offset = max(from - 1, 0)
  var is_in_earlier_line = from > 0
  read_size = min(sizes.read, sizes.file + 1)
  loop {
    buffer.grow_to(end + read_size + margin, 0)
    size = read_at(offset, edit buffer[end..end + read_size])
    fresh = buffer[end..end + size]
    var start: Size = margin
    if is_in_earlier_line {
      is_in_earlier_line = not fresh.has('\n')
      if is_in_earlier_line and offset + size >= to - 1 { return }  // No line begins in this piece.
      start = end + min(fresh.find_or_end('\n') + 1, size)
    }

    // The last line is the one that has the byte before `to`.
    before_last = (to - 1 - offset).clamp(0, size)
    last_break = fresh[before_last..].find('\n')
    if last_break is not none or size < read_size {
      finish = end + (last_break.map(at => before_last + at + 1) else size)
      visit(Lines { bytes: buffer, start, end: finish })
      return
    }

    rest = fresh.find_last('\n').map(at => end + at + 1) else start
    if rest > start { visit(Lines { bytes: buffer, start, end: rest }) }
    kept = end + size - rest

    // A long line is already in place, and moving it after every read would take quadratic time.
    if rest > margin { buffer.copy_items(rest, margin, kept) }
    (end, offset) = (margin + kept, offset + size)
  }
}

// Visits each line that isn't blank, without its ending.
pub fn Lines.each(self, visit: fn(Lines) fails Unusual) {
  var start = @start
  while start < @end {
    line_break = start + @bytes[start..@end].find_or_end('\n')
    end = line_break - Int(start < line_break < @end and @bytes[line_break - 1] == '\r')
    if end > start { visit(Lines { bytes: @bytes, start, end }) }
    start = line_break + 1
  }
}
