import ./examples { FakeFile }

test "every line is visited once, whole and in order" (breaks: List<Bool>, piece: u8, read: u8) {
  text = breaks.map(is_break => if is_break { "\n" } else { "abc" }).join("")
  sizes = Sizes { file: text.size, piece: 1 + piece % 20, read: 1 + read % 20 }
  header = first_line(sizes, FakeFile { bytes: text })
  runs = fold(sizes, FakeFile { bytes: text }, List<Text>(), (edit seen, lines) => {
    expect lines.start >= margin and lines.end + margin <= lines.bytes.size
    if lines.end > lines.start { seen.push(lines.bytes[lines.start..lines.end].utf8_lossy()) }
  }).flatten()

  expect header == text.first_bytes(text.find_or_end('\n') + 1)
  expect header + runs.join("") == text
  for at in 1..runs.size { expect runs[at - 1].ends_with("\n") }
}

test "a carriage return is only dropped before a line feed" {
  text = "a\r\n\r\n\nb\rc\nd\r"
  var seen = List<Text>()
  Lines { bytes: text.bytes, start: 0, end: text.size }.each(line => {
    seen.push(text[line.start..line.end])
  })

  expect seen == ["a", "b\rc", "d\r"]
}

// A file whose lines end in a lone CR is one long line. Small reads stand in for a large file.
test "a line that takes a million reads is read in time" {
  text = "abc\r".repeat(4 << 20)
  sizes = Sizes { file: text.size, piece: text.size, read: 16 }
  expect first_line(sizes, FakeFile { bytes: text }) == text
}

// A piece reads its own bytes, and the rest of the last line that it begins.
test "the pieces read little more than the file, however long its lines are" (
  lengths: List<u8>,
  piece: u8,
  read: u8,
) {
  text = lengths.map(length => "a".repeat(length)).join("\n")
  sizes = Sizes { file: text.size, piece: 1 + piece % 20, read: 1 + read % 20 }
  var total = 0
  for start in 1..=text.size by sizes.piece {
    each_run(
      sizes,
      start,
      start + sizes.piece,
      (at, edit into) => {
        size = FakeFile { bytes: text }.read_at(at, edit into)
        total += size
        size
      },
      _ => {},
    )
  }

  expect text.size <= total <= 2 * text.size + sizes.read * text.size.ceil_div(sizes.piece)
}
