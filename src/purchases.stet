// Reads the square table of purchases, which has a row for each supplier and a column for each
// buyer. It can be hundreds of megabytes, so each core reads pieces of its own.
import csv
import parallel
import csv/split
import ./decimals { Code }
import ./industries { Industries, Industry }
import ./input { Mistake }
import ./needs { Needs, Sales, blocks_of, can_divide_amounts, lanes }
import ./pieces { Lines, Sizes, Source, Unusual }

type Header { line: Int, buyers: List<Size> }
type Piece { text: Str, lines_before: Int }
type SupplierRow { line: Int?, supplier: Size, sales: Sales }

pub fn read(text: Str, industries: Industries, piece_bytes: Size = 1 << 20) -> Needs {
  header = read_header(text, industries)
  parts = parallel.map(cut(text, piece_bytes), piece => read_piece(piece, header, industries))
  assemble(parts, industries)
}

// Puts the rows in the order of the list of industries.
fn assemble(take parts: List<List<SupplierRow>>, industries: Industries) -> Needs {
  var rows = List<SupplierRow>()
  for part in take parts { rows.append(part) }

  var has_row = List.filled(industries.all.size, false)
  var sales = List<Sales>.filled(industries.all.size, :needs([]))
  for row in take rows {
    if has_row[row.supplier] {
      name = industries.all[row.supplier].name
      fail Mistake { line: row.line, reason: "\"{name}\" has two rows" }
    }

    has_row[row.supplier] = true
    sales[row.supplier] = take row.sales
  }

  if has_row.find(false) is some(missing) {
    fail Mistake { line: none, reason: "\"{industries.all[missing].name}\" has no row" }
  }

  Needs.new(industries.all.map(industry => industry.output), sales)
}

// The header's first cell is the table's corner, and may say anything.
fn read_header(text: Str, industries: Industries) -> Header {
  var reader = csv.reader(text, ',')
  has_header = reader.next() catch e { fail input.csv_mistake(e) }
  if not has_header { fail Mistake { line: none, reason: "the table is empty" } }

  line = reader.line
  buyers = reader.row[1..].map(name => position_of(name, line, industries))
  var column_counts = List.filled(industries.all.size, 0)
  for buyer in buyers { column_counts[buyer] += 1 }
  if column_counts.find_where(count => count != 1) is some(wrong) {
    problem = if column_counts[wrong] == 0 { "no column" } else { "more than one column" }
    fail Mistake { line, reason: "\"{industries.all[wrong].name}\" has {problem}" }
  }

  Header { line, buyers }
}

fn position_of(cell: Str, line: Int, industries: Industries) -> Size {
  name = input.name_in(cell)
  industries.find(name) else fail Mistake { line, reason: "\"{name}\" isn't a listed industry" }
}

fn cut(text: Str, piece_bytes: Size) -> List<Piece> {
  var parts = List<Piece>(), start = 0, lines_before = 0
  for end in split.split_offsets(text.bytes, piece_bytes) + [text.size] {
    piece = text[start..end]
    parts.push(Piece { text: piece, lines_before })
    lines_before += piece.count("\n")
    start = end
  }

  parts
}

fn read_piece(piece: Piece, header: Header, industries: Industries) -> List<SupplierRow> {
  var reader = csv.reader(piece.text, ','), rows = List<SupplierRow>()
  loop {
    has_row = reader.next() catch e {
      fail input.csv_mistake(csv.ParseError { ..e, line: piece.lines_before + e.line })
    }

    if not has_row { return rows }
    line = piece.lines_before + reader.line
    if line != header.line {
      rows.push(read_row(reader.row, line, header.buyers, industries))
    }
  }
}

fn read_row(cells: [Text], line: Int, buyers: [Size], industries: Industries) -> SupplierRow {
  if cells.size != buyers.size + 1 {
    fail Mistake { line, reason: "expected {buyers.size + 1} cells, but found {cells.size}" }
  }

  supplier = position_of(cells[0], line, industries)
  var needs = List.filled(buyers.size, 0.0)
  for column, buyer in buyers {
    cell = cells[column + 1].trim()
    needs[buyer] = read_need(cell, line, industries.all[supplier], industries.all[buyer])
  }

  SupplierRow { line, supplier, sales: :needs(blocks_of(needs)) }
}

fn read_need(cell: Str, line: Int, supplier: Industry, buyer: Industry) -> F64 {
  if cell.is_empty() { return 0.0 }
  amount = input.quantity(cell)
    else fail input.bad_quantity(line, "the purchase by \"{buyer.name}\"", cell)

  if amount == 0.0 { return 0.0 }
  if supplier.is_idle() {
    fail Mistake { line, reason: "\"{supplier.name}\" sells, but has no output" }
  }

  need = amount / buyer.output
  if not need.is_finite() {
    fail Mistake { line, reason: "\"{buyer.name}\" buys, but has no output" }
  }

  need
}

// `awkward_columns` are those of buyers whose output is zero, or too extreme to divide amounts by.
type Layout { buyers: List<Size>, is_in_order: Bool, awkward_columns: List<Int> }

// Gives what `read` does, or fails with `Unusual`.
pub fn read_quickly(sizes: Sizes, source: any Source, industries: Industries) -> Needs {
  header = read_header(pieces.first_line(sizes, source), industries) catch _ { fail Unusual {} }
  buyers = header.buyers
  awkward_columns = List.filled_by(buyers.size, column => column).filter(column => {
    not can_divide_amounts(industries.all[buyers[column]].output)
  })

  layout = Layout { buyers, is_in_order: buyers.is_sorted(), awkward_columns }
  parts = pieces.fold(sizes, source, List<SupplierRow>(), (edit rows, lines) => {
    lines.each(line => rows.push(scan_row(line, layout, industries)))
  })

  assemble(parts, industries) catch _ { fail Unusual {} }
}

fn scan_row(line: Lines, layout: Layout, industries: Industries) -> SupplierRow {
  claim if succeeds and result.sales is :amounts(codes) { decimals.are_read(codes) }

  name = first_cell(line.bytes[line.start..line.end]) else fail Unusual {}
  supplier = position_of(csv.rows(name, ',')[0][0], 0, industries) catch _ { fail Unusual {} }
  start = line.start + name.size
  var codes = decimals.scan(line.bytes, start, line.end, layout.buyers.size) else fail Unusual {}
  has_unread = decimals.has_unread(codes)
  cells: List<[u8]> = if has_unread { line.bytes[start..line.end].split(',').list() } else { [] }
  has_codes =
    not has_unread or decimals.fill_unread(edit codes, column => scan_amount(cells[column]))
  is_short =
    has_codes and layout.awkward_columns.all(column => codes[column / lanes][column % lanes] == 0)

  if industries.all[supplier].is_idle() and codes.any(block => block != [Code(0); lanes]) {
    fail Unusual {}
  }

  if is_short {
    return SupplierRow { line: none, supplier, sales: :amounts(in_order(codes, layout)) }
  }

  var needs = List.filled(codes.size, [0.0; lanes])
  for column, buyer in layout.buyers {
    code = codes[column / lanes][column % lanes]
    if code == 0 { continue }
    amount = if code == decimals.unread { scan_amount(cells[column]) } else { decimals.exact(code) }

    if amount == 0.0 { continue }
    need = amount / industries.all[buyer].output
    if not need.is_finite() { fail Unusual {} }
    needs[buyer / lanes][buyer % lanes] = need
  }

  SupplierRow { line: none, supplier, sales: :needs(needs) }
}

const mark_before_quote = "{pieces.byte_order_mark}\""

// Returns a line as far as its first comma outside quotes, including that.
fn first_cell(line: [u8]) -> Str? {
  // The CSV reader would drop this, and so miss that the quote isn't at the start of its cell.
  if line.starts_with(mark_before_quote) { return none }
  var is_quoted = false
  for at, byte in line {
    if byte == '"' { is_quoted = not is_quoted }
    if byte == ',' and not is_quoted { return line[..at + 1].utf8() }
  }

  none
}

fn scan_amount(cell: [u8]) -> F64 {
  is_quoted = cell.size >= 2 and cell[0] == '"' and cell[cell.size - 1] == '"'
  digits = (if is_quoted { cell[1..cell.size - 1] } else { cell }).trim_chars(" ")
  if digits.is_empty() { return 0.0 }
  amount = digits.to_float() else fail Unusual {}
  if amount < 0.0 { fail Unusual {} }
  amount.abs()
}

fn in_order(take codes: List<[Code; lanes]>, layout: Layout) -> List<[Code; lanes]> {
  claim if decimals.are_read(old codes) { decimals.are_read(result) }

  if layout.is_in_order { return codes }
  var ordered = List.filled(codes.size, [Code(0); lanes])
  for column, buyer in layout.buyers {
    ordered[buyer / lanes][buyer % lanes] = codes[column / lanes][column % lanes]
  }

  ordered
}
