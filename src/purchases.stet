// Reads the square table of purchases, which has a row for each supplier and a column for each
// buyer. It can be hundreds of megabytes, so each core reads pieces of its own.
import csv
import parallel
import unicode
import csv/split
import ./industries { Industries, Industry }
import ./input { Mistake }
import ./needs { Needs, Sales, blocks_of }

type Header { line: Int, buyers: List<Size> }
type Piece { text: Str, lines_before: Int }
type SupplierRow { line: Int, supplier: Size, sales: Sales }

pub fn read(text: Str, industries: Industries, piece_bytes: Size = 1 << 20) -> Needs {
  header = read_header(text, industries)
  pieces = parallel.map(cut(text, piece_bytes), piece => read_piece(piece, header, industries))

  var rows = List<SupplierRow>()
  for piece in take pieces { rows.append(piece) }
  assemble(rows, industries)
}

// Puts the rows in the order of the list of industries.
fn assemble(take rows: List<SupplierRow>, industries: Industries) -> Needs {
  var has_row = List.filled(industries.all.size, false)
  var sales = List<Sales>.filled(industries.all.size, :needs([]))
  for row in take rows {
    if has_row[row.supplier] {
      name = industries.all[row.supplier].name
      fail Mistake { line: row.line, reason: "\"{name}\" has two rows" }
    }

    has_row[row.supplier] = true
    sales[row.supplier] = take row.sales
  }

  if has_row.find(false) is some(missing) {
    fail Mistake { line: none, reason: "\"{industries.all[missing].name}\" has no row" }
  }

  Needs.new(industries.all.map(industry => industry.output), sales)
}

// The header's first cell is the table's corner, and may say anything.
fn read_header(text: Str, industries: Industries) -> Header {
  var reader = csv.reader(text, ',')
  has_header = reader.next() catch e { fail input.csv_mistake(e) }
  if not has_header { fail Mistake { line: none, reason: "the table is empty" } }

  line = reader.line
  buyers = reader.row[1..].map(name => position_of(name, line, industries))
  var column_counts = List.filled(industries.all.size, 0)
  for buyer in buyers { column_counts[buyer] += 1 }
  if column_counts.find_where(count => count != 1) is some(wrong) {
    problem = if column_counts[wrong] == 0 { "no column" } else { "more than one column" }
    fail Mistake { line, reason: "\"{industries.all[wrong].name}\" has {problem}" }
  }

  Header { line, buyers }
}

fn position_of(cell: Str, line: Int, industries: Industries) -> Size {
  name = unicode.trim(cell)
  industries.find(name) else fail Mistake { line, reason: "\"{name}\" isn't a listed industry" }
}

fn cut(text: Str, piece_bytes: Size) -> List<Piece> {
  var pieces = List<Piece>(), start = 0, lines_before = 0
  for end in split.split_offsets(text.bytes, piece_bytes) + [text.size] {
    piece = text[start..end]
    pieces.push(Piece { text: piece, lines_before })
    lines_before += piece.count("\n")
    start = end
  }

  pieces
}

fn read_piece(piece: Piece, header: Header, industries: Industries) -> List<SupplierRow> {
  var reader = csv.reader(piece.text, ','), rows = List<SupplierRow>()
  loop {
    has_row = reader.next() catch e {
      fail input.csv_mistake(csv.ParseError { ..e, line: piece.lines_before + e.line })
    }

    if not has_row { return rows }
    line = piece.lines_before + reader.line
    if line != header.line {
      rows.push(read_row(reader.row, line, header.buyers, industries))
    }
  }
}

fn read_row(cells: [Text], line: Int, buyers: [Size], industries: Industries) -> SupplierRow {
  if cells.size != buyers.size + 1 {
    fail Mistake { line, reason: "expected {buyers.size + 1} cells, but found {cells.size}" }
  }

  supplier = position_of(cells[0], line, industries)
  var needs = List.filled(buyers.size, 0.0)
  for column, buyer in buyers {
    cell = cells[column + 1].trim()
    needs[buyer] = read_need(cell, line, industries.all[supplier], industries.all[buyer])
  }

  SupplierRow { line, supplier, sales: :needs(blocks_of(needs)) }
}

fn read_need(cell: Str, line: Int, supplier: Industry, buyer: Industry) -> F64 {
  if cell.is_empty() { return 0.0 }
  amount = input.quantity(cell)
    else fail input.bad_quantity(line, "the purchase by \"{buyer.name}\"", cell)

  if amount == 0.0 { return 0.0 }
  if supplier.is_idle() {
    fail Mistake { line, reason: "\"{supplier.name}\" sells, but has no output" }
  }

  need = amount / buyer.output
  if not need.is_finite() {
    fail Mistake { line, reason: "\"{buyer.name}\" buys, but has no output" }
  }

  need
}
