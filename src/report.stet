// Lays out the report: a summary of the company, and then a section for each department.
import parallel
import printf
import unicode
import ./categories { Category }
import ./findings { Finding }
import ./footprint { Footprint, Totals, company_totals }
import ./industries { Industry }
import ./spending { Expense, Money, company_name }
import ./splits { Coverage }

// `company` is there if it was asked for. A map shapes the summary even if there are no
// departments.
pub data Report { has_map: Bool, departments: List<Finding>, company: Footprint? }

// Returns the report in parts, which are to be printed in order.
pub fn Report.render(take self, industries: [Industry]) -> List<Text> {
  parts = parallel.filled_by(1 + @departments.size, part => if part == 0 {
    @opening(industries)
  } else {
    section(@departments[part - 1], industries)
  })

  // allow(lost-edit): this only frees the footprints, whose many small lists are slow on one core.
  @departments.parallel_each((_, edit department) => department.footprint = Footprint.of([]))
  parts
}

// Returns all that comes before the first department's section.
fn Report.opening(self, industries: [Industry]) -> Text {
  var text = "Supply chain emissions, in kg\n\n{@summary()}"
  if @has_map {
    tables = @departments.map(department => department.categories())
    text.add("\n{category_table(categories.company_table(tables))}")
  }

  if @company is some(whole) { text.add(tiers_and_chains(company_name, whole, industries)) }
  text
}

fn section(department: Finding, industries: [Industry]) -> Text {
  var text = tiers_and_chains(department.name, department.footprint, industries)
  match department.breakdown {
    :categories(table) => text.add("\n{category_table(table)}")
    :uncovered(expenses) => if not expenses.is_empty() { text.add("\n{uncovered_table(expenses)}") }
  }

  text
}

fn tiers_and_chains(name: Str, footprint: Footprint, industries: [Industry]) -> Text {
  title = printf.replace_control_chars(name)
  "\n== {title} ==\n\n{tier_table(footprint)}\n{chain_table(footprint, industries)}"
}

const totals_header: List<Text> = ["Listed chains", "Remainder", "Total"]

fn totals_cells(totals: Totals) -> List<Text> {
  [totals.listed.with_commas(), totals.remainder.with_commas(), totals.total.with_commas()]
}

// The summary's columns of spending.
table Column | heading: Str {
  covered    | "Covered spending"
  uncovered  | "Uncovered spending"
  excluded   | "Excluded spending"
}

fn Report.summary(self) -> Text {
  columns: List<Column> = if @has_map {
    [:covered, :uncovered, :excluded]
  } else {
    [:covered, :uncovered]
  }

  var rows = List<List<Text>>(), all_spending = Coverage.zero()
  rows.push(["Department"] + columns.map(column => "{column.heading}") + totals_header)
  for department in @departments {
    coverage = department.coverage()
    rows.push(summary_row(department.name, columns, coverage, department.footprint.totals()))
    all_spending = all_spending.plus(coverage)
  }

  footprints: List<read Footprint> = @departments.map(department => department.footprint)
  rows.push(summary_row(company_name, columns, all_spending, company_totals(footprints)))
  unicode.format_table(rows, [:left, :right, :right, :right, :right, :right, :right])
}

fn summary_row(name: Str, columns: [Column], coverage: Coverage, totals: Totals) -> List<Text> {
  spending = columns.map(column => money_text(match column {
    :covered => coverage.covered
    :uncovered => coverage.uncovered
    :excluded => coverage.excluded
  }))

  [name] + spending + totals_cells(totals)
}

fn tier_table(footprint: Footprint) -> Text {
  var rows = List<List<Text>>()
  rows.push(["Tier"] + totals_header)
  for at, tier in footprint.tiers {
    label = if at + 1 < footprint.tiers.size { "{at + 1}" } else { "{at + 1} and beyond" }
    rows.push([label] + totals_cells(tier.totals()))
  }

  rows.push(["All tiers"] + totals_cells(footprint.totals()))
  unicode.format_table(rows, [:left, :right, :right, :right])
}

fn chain_table(footprint: Footprint, industries: [Industry]) -> Text {
  var rows: List<List<Text>> = [["kg", "Tier", "Chain"]]
  for chain in footprint.chains() {
    names = chain.industries.map(industry => industries[industry].name)
    rows.push([chain.kg.with_commas(), "{names.size}", names.join(" <- ")])
  }

  totals = footprint.totals()
  rows.push([totals.remainder.with_commas(), "", "Remainder"])
  rows.push([totals.total.with_commas(), "", "Total"])
  unicode.format_table(rows, [:right, :right, :left])
}

fn uncovered_table(expenses: [Expense]) -> Text {
  var rows: List<List<Text>> = [["Uncovered spending", "Amount"]]
  for expense in expenses.sorted_by(expense => -expense.amount.units) {
    name = if expense.label.is_empty() { "(no industry given)" } else { expense.label }
    rows.push([name, money_text(expense.amount)])
  }

  unicode.format_table(rows, [:left, :right])
}

fn category_table(table: [Category]) -> Text {
  var rows: List<List<Text>> = [["Category", "Spending", "Covered", "Uncovered", "Excluded", "kg"]]
  for category in table { rows.push(category_row(category)) }
  rows.push(category_row(categories.total_of(table)))
  unicode.format_table(rows, [:left, :right, :right, :right, :right, :right])
}

fn category_row(category: Category) -> List<Text> {
  [
    if category.name.is_empty() { "(no category given)" } else { category.name },
    money_text(category.coverage.spending),
    money_text(category.coverage.covered),
    money_text(category.coverage.uncovered),
    money_text(category.coverage.excluded),
    category.kg.with_commas(),
  ]
}

fn money_text(amount: Money) -> Text { amount.text().with_commas() }
