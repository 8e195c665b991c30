// Lays out the report: a summary of the company, and then a section for each department.
import parallel
import printf
import unicode
import ./categories { Category, Table }
import ./footprint { Footprint, Totals, company_totals }
import ./industries { Industry }
import ./spending { Department, Expense, Money, company_name }

// Returns the report in parts, which are to be printed in order. If there's a map, `tables` has
// each department's categories. If `company` is given, it gets a section before theirs.
pub fn render(
  industries: [Industry],
  departments: [Department],
  footprints: [Footprint],
  tables: [Table]? = none,
  company: Footprint? = none,
) -> List<Text> {
  require departments.size == footprints.size

  var parts = parallel.filled_by(1 + departments.size, part => if part == 0 {
    "Supply chain emissions, in kg\n\n" + summary(departments, footprints, tables)
  } else {
    section(
      departments[part - 1],
      footprints[part - 1],
      tables.map(all => all[part - 1][..]),
      industries,
    )
  })

  if company is some(whole) {
    parts.insert(1, tiers_and_chains(company_name, whole, industries))
  }

  parts
}

fn section(
  department: Department,
  footprint: Footprint,
  table: [Category]?,
  industries: [Industry],
) -> Text {
  var text = tiers_and_chains(department.name, footprint, industries)
  if table is some(lines) {
    text.add("\n{category_table(lines)}")
  } else if not department.uncovered.is_empty() {
    text.add("\n{uncovered_table(department.uncovered)}")
  }

  text
}

fn tiers_and_chains(name: Str, footprint: Footprint, industries: [Industry]) -> Text {
  title = printf.replace_control_chars(name)
  "\n== {title} ==\n\n{tier_table(footprint)}\n{chain_table(footprint, industries)}"
}

const totals_header: List<Text> = ["Listed chains", "Remainder", "Total"]

fn totals_cells(totals: Totals) -> List<Text> {
  [totals.listed.with_commas(), totals.remainder.with_commas(), totals.total.with_commas()]
}

fn summary(departments: [Department], footprints: [Footprint], tables: [Table]?) -> Text {
  var rows = List<List<Text>>()
  rows.push(["Department", "Covered spending", "Uncovered spending"] + totals_header)
  for at, department in departments {
    rows.push(summary_row(department.name, departments[at..at + 1], footprints[at].totals()))
  }

  rows.push(summary_row(company_name, departments, company_totals(footprints)))
  alignments: [unicode.Align; 7] = [:left, :right, :right, :right, :right, :right, :right]
  all = tables else return unicode.format_table(rows, alignments)

  company = categories.company_table(all)
  excluded = all.map(table => excluded_text(table))
  for at, cell in ["Excluded spending"] + excluded + [excluded_text(company)] {
    rows[at].insert(3, cell)
  }

  "{unicode.format_table(rows, alignments)}\n{category_table(company)}"
}

fn excluded_text(table: [Category]) -> Text {
  money_text(categories.total_of(table).coverage.excluded)
}

fn summary_row(name: Str, departments: [Department], totals: Totals) -> List<Text> {
  covered = departments.sum(department => department.covered.sum(order => order.amount))
  uncovered = departments.sum(department => department.uncovered.sum(expense => expense.amount))
  [name, money_text(covered), money_text(uncovered)] + totals_cells(totals)
}

fn tier_table(footprint: Footprint) -> Text {
  var rows = List<List<Text>>()
  rows.push(["Tier"] + totals_header)
  for at, tier in footprint.tiers {
    label = if at + 1 < footprint.tiers.size { "{at + 1}" } else { "{at + 1} and beyond" }
    rows.push([label] + totals_cells(tier.totals()))
  }

  rows.push(["All tiers"] + totals_cells(footprint.totals()))
  unicode.format_table(rows, [:left, :right, :right, :right])
}

fn chain_table(footprint: Footprint, industries: [Industry]) -> Text {
  var rows: List<List<Text>> = [["kg", "Tier", "Chain"]]
  for chain in footprint.chains() {
    names = chain.industries.map(industry => industries[industry].name)
    rows.push([chain.kg.with_commas(), "{names.size}", names.join(" <- ")])
  }

  totals = footprint.totals()
  rows.push([totals.remainder.with_commas(), "", "Remainder"])
  rows.push([totals.total.with_commas(), "", "Total"])
  unicode.format_table(rows, [:right, :right, :left])
}

fn uncovered_table(expenses: [Expense]) -> Text {
  var rows: List<List<Text>> = [["Uncovered spending", "Amount"]]
  for expense in expenses.sorted_by(expense => -expense.amount.units) {
    name = if expense.label.is_empty() { "(no industry given)" } else { expense.label }
    rows.push([name, money_text(expense.amount)])
  }

  unicode.format_table(rows, [:left, :right])
}

fn category_table(table: [Category]) -> Text {
  var rows: List<List<Text>> = [["Category", "Spending", "Covered", "Uncovered", "Excluded", "kg"]]
  for category in table { rows.push(category_row(category)) }
  rows.push(category_row(categories.total_of(table)))
  unicode.format_table(rows, [:left, :right, :right, :right, :right, :right])
}

fn category_row(category: Category) -> List<Text> {
  [
    if category.name.is_empty() { "(no category given)" } else { category.name },
    money_text(category.coverage.spending),
    money_text(category.coverage.covered),
    money_text(category.coverage.uncovered),
    money_text(category.coverage.excluded),
    category.kg.with_commas(),
  ]
}

fn money_text(amount: Money) -> Text { amount.text().with_commas() }
