// Lays out the report: a summary of the company, and then a section for each department.
import parallel
import printf
import unicode
import ./footprint { Footprint, Totals, company_totals }
import ./industries { Industry }
import ./spending { Department, Expense, Money }

// Returns the report in parts, which are to be printed in order.
pub fn render(
  industries: [Industry],
  departments: [Department],
  footprints: [Footprint],
) -> List<Text> {
  require departments.size == footprints.size

  parallel.filled_by(1 + departments.size, part => if part == 0 {
    "Supply chain emissions, in kg\n\n" + summary(departments, footprints)
  } else {
    section(departments[part - 1], footprints[part - 1], industries)
  })
}

fn section(department: Department, footprint: Footprint, industries: [Industry]) -> Text {
  var text = "\n== {printf.replace_control_chars(department.name)} ==\n"
  text.add("\n{tier_table(footprint)}\n{chain_table(footprint, industries)}")
  if not department.uncovered.is_empty() { text.add("\n{uncovered_table(department.uncovered)}") }
  text
}

const totals_header: List<Text> = ["Listed chains", "Remainder", "Total"]

fn totals_cells(totals: Totals) -> List<Text> {
  [totals.listed.with_commas(), totals.remainder.with_commas(), totals.total.with_commas()]
}

fn summary(departments: [Department], footprints: [Footprint]) -> Text {
  var rows = List<List<Text>>()
  rows.push(["Department", "Covered spending", "Uncovered spending"] + totals_header)
  for at, department in departments {
    rows.push(summary_row(department.name, departments[at..at + 1], footprints[at].totals()))
  }

  rows.push(summary_row("All departments", departments, company_totals(footprints)))
  unicode.format_table(rows, [:left, :right, :right, :right, :right, :right])
}

fn summary_row(name: Str, departments: [Department], totals: Totals) -> List<Text> {
  covered = departments.sum(department => department.covered.sum(order => order.amount))
  uncovered = departments.sum(department => department.uncovered.sum(expense => expense.amount))
  [name, money_text(covered), money_text(uncovered)] + totals_cells(totals)
}

fn tier_table(footprint: Footprint) -> Text {
  var rows = List<List<Text>>()
  rows.push(["Tier"] + totals_header)
  for at, tier in footprint.tiers {
    label = if at + 1 < footprint.tiers.size { "{at + 1}" } else { "{at + 1} and beyond" }
    rows.push([label] + totals_cells(tier.totals()))
  }

  rows.push(["All tiers"] + totals_cells(footprint.totals()))
  unicode.format_table(rows, [:left, :right, :right, :right])
}

fn chain_table(footprint: Footprint, industries: [Industry]) -> Text {
  var rows: List<List<Text>> = [["kg", "Tier", "Chain"]]
  for chain in footprint.chains() {
    names = chain.industries.map(industry => industries[industry].name)
    rows.push([chain.kg.with_commas(), "{names.size}", names.join(" <- ")])
  }

  totals = footprint.totals()
  rows.push([totals.remainder.with_commas(), "", "Remainder"])
  rows.push([totals.total.with_commas(), "", "Total"])
  unicode.format_table(rows, [:right, :right, :left])
}

fn uncovered_table(expenses: [Expense]) -> Text {
  var rows: List<List<Text>> = [["Uncovered spending", "Amount"]]
  for expense in expenses.sorted_by(expense => -expense.amount.units) {
    name = if expense.industry.is_empty() { "(no industry given)" } else { expense.industry }
    rows.push([name, money_text(expense.amount)])
  }

  unicode.format_table(rows, [:left, :right])
}

fn money_text(amount: Money) -> Text { amount.text().with_commas() }
