// What the readers of the three CSV files have in common.
import csv
import unicode

// A mistake in a file. It has no line if it's about something that's missing.
pub data Mistake { line: Int?, reason: Text }

pub fn csv_mistake(error: csv.ParseError) -> Mistake {
  Mistake { line: error.line, reason: "{error.kind.message()}" }
}

// Calls `visit` with each row's line, and its trimmed cells in the order of `columns`. The header
// may have those in any order and any case, and may have others too.
pub fn each_row(text: Str, columns: [Str], visit: fn(Int, [Str]) fails Mistake) fails Mistake {
  var reader = csv.named_reader(text, ',') catch e { fail csv_mistake(e) }
  positions = find_columns(edit reader, columns)
  while reader.next() catch e { fail csv_mistake(e) } {
    visit(reader.line, positions.map(position => unicode.trim(reader.row[position])))
  }
}

pub fn find_columns(edit reader: csv.Reader, columns: [Str]) -> List<Int> {
  reader.rename_columns(name => unicode.trim(name).lower_ascii()) catch e { fail csv_mistake(e) }
  columns.map(column => {
    reader.names.find_where(name => name == column)
      else fail Mistake { line: none, reason: "the header has no column \"{column}\"" }
  })
}

// Reads a finite number that isn't negative.
pub fn quantity(cell: Str) -> F64? {
  number = try cell.to_float()
  if number.is_finite() and number >= 0.0 { number } else { none }
}

pub fn bad_quantity(line: Int, what: Str, cell: Str) -> Mistake {
  Mistake { line, reason: "{what} must be a number of 0 or more, but is \"{cell}\"" }
}
