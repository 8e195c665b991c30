// Reads spending in pieces, on all cores. It gives just what the plain reader does, or else fails
// with `Unusual`.
import csv
import parallel
import unicode
import ../industries { Industries }
import ../input
import ../pieces { Lines, Sizes, Source, Unusual }
import ../spending { Account, Department, Money }
import ./books { Batch, Books, rows_of }
import ./columns { Basis, fault_in_names }
import ./matching { settle }
import ./model { accounts_for, are_totals_of }

type Layout { cell_count: Size, department: Int, label: Int, amount: Int, basis: Basis }

pub fn read_departments(
  sizes: Sizes,
  source: any Source,
  industries: Industries,
) -> List<Department> {
  books = read_books(sizes, source, industries, :by_industry)
  settle_books(books, industries) catch _ { fail Unusual {} }
}

pub fn read_accounts(sizes: Sizes, source: any Source, industries: Industries) -> List<Account> {
  accounts_in(read_books(sizes, source, industries, :by_category))
}

fn read_books(sizes: Sizes, source: any Source, industries: Industries, basis: Basis) -> Books {
  layout = read_layout(pieces.first_line(sizes, source), basis) catch _ { fail Unusual {} }
  batches = pieces.fold(sizes, source, Batch.new(industries), (edit batch, lines) => {
    add_lines(edit batch, lines, layout)
  })

  if batches.sum(batch => batch.turnover) > Int.max_value() { fail Unusual {} }
  Books.of(batches, industries)
}

fn settle_books(books: Books, industries: Industries) -> List<Department> {
  claim if succeeds { accounts_for(result, rows_of(books.batches), industries.all) }

  parallel.map(books.departments, name => settle(name, books.expenses_of(name), industries))
}

fn accounts_in(books: Books) -> List<Account> {
  claim are_totals_of(result, rows_of(books.batches))

  parallel.map(books.departments, name => Account { name, expenses: books.expenses_of(name) })
}

fn read_layout(first_line: Str, basis: Basis) -> Layout {
  var reader = csv.reader(first_line, ',')
  header = input.read_header(edit reader, basis.columns())
  Layout {
    cell_count: header.cell_count,
    department: header.positions[0],
    label: header.positions[1],
    amount: header.positions[2],
    basis,
  }
}

fn add_lines(edit batch: Batch, lines: Lines, layout: Layout) {
  // No row is skipped, or added twice.
  claim if succeeds {
    batch.rows.size
      == (old batch).rows.size + csv.table_of(lines.bytes[lines.start..lines.end], ',').size
  }

  text = lines.bytes[lines.start..lines.end].utf8() else fail Unusual {}

  // The CSV reader would drop this, though it's part of a cell.
  if text.starts_with(pieces.byte_order_mark) { fail Unusual {} }
  var reader = csv.reader(text, ',')
  while reader.next() catch _ { fail Unusual {} } {
    invariant batch.rows.size + csv.table_of(reader.remaining(), ',').size
      == (old batch).rows.size + csv.table_of(text, ',').size

    if reader.row.size != layout.cell_count { fail Unusual {} }
    department = input.name_in(reader.row[layout.department])
    label = input.name_in(reader.row[layout.label])
    amount = Money.read(unicode.trim(reader.row[layout.amount])) else fail Unusual {}
    if fault_in_names(department, label, layout.basis) is not none { fail Unusual {} }
    batch.add(department, label, amount)
  }
}
