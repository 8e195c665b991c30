// What the readers of the CSV files have in common.
import csv
import unicode

// A mistake in a file. It has no line if it's about something that's missing.
pub data Mistake { line: Int?, reason: Text }

pub fn csv_mistake(error: csv.ParseError) -> Mistake {
  Mistake { line: error.line, reason: "{error.kind.message()}" }
}

// Calls `visit` with each row's line, and its trimmed cells in the order of `columns`. The header
// may have those in any order and any case, and may have others too. If it has the `optional`
// column, that cell comes last.
pub fn each_row(
  text: Str,
  columns: [Str],
  optional: Str? = none,
  visit: fn(Int, [Str]) fails Mistake,
) fails Mistake {
  var reader = csv.reader(text, ',')
  header = read_header(edit reader, columns, optional)
  while reader.next() catch e { fail csv_mistake(e) } {
    if reader.row.size != header.cell_count {
      fail csv_mistake(csv.ParseError { line: reader.line, kind: :wrong_cell_count })
    }

    visit(reader.line, header.positions.map(position => unicode.trim(reader.row[position])))
  }
}

// `positions` has the place in a row of each column that's wanted.
pub data Header { cell_count: Size, positions: List<Int> }

// Only the wanted columns need names of their own, which is why this isn't `csv.named_reader`.
pub fn read_header(edit reader: csv.Reader, columns: [Str], optional: Str? = none) -> Header {
  _ = reader.next() catch e { fail csv_mistake(e) }
  names = reader.row.map(name => unicode.trim(name).lower_ascii())
  var positions = columns.map(column => {
    find_column(names, column, reader.line)
      else fail Mistake { line: none, reason: "the header has no column \"{column}\"" }
  })

  if optional is some(column) and find_column(names, column, reader.line) is some(position) {
    positions.push(position)
  }

  Header { cell_count: names.size, positions }
}

fn find_column(names: [Text], column: Str, line: Int) -> Int? {
  if names.count(name => name == column) > 1 {
    fail Mistake { line, reason: "the header has more than one column \"{column}\"" }
  }

  names.find_where(name => name == column)
}

// Reads the name of an industry, a department or a category.
pub inline fn name_in(cell: Str) -> Str {
  // Most have nothing to trim, and a ledger has millions.
  if cell.bytes.first() is some('!'..='~') and cell.bytes.last() is some('!'..='~') { return cell }
  unicode.trim_where(cell, char => char.is_space() or is_invisible_mark(char))
}

// Pasted text often has these at its ends.
fn is_invisible_mark(char: Char) -> Bool {
  char is '\u{200b}' | '\u{200e}' | '\u{200f}' | '\u{202a}'..='\u{202e}' | '\u{2060}'
    | '\u{2066}'..='\u{2069}' | '\u{feff}'
}

// Reads a finite number that isn't negative.
pub fn quantity(cell: Str) -> F64? {
  number = try cell.to_float()
  if number.is_finite() and number >= 0.0 { number } else { none }
}

pub fn bad_quantity(line: Int, what: Str, cell: Str) -> Mistake {
  Mistake { line, reason: "{what} must be a number of 0 or more, but is \"{cell}\"" }
}
