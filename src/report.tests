import random
import ./chains { Finder }
import ./examples
import ./findings
import ./spending { Department, Order }

fn report_on(take departments: List<Department>) -> Text {
  industries = [
    Industry { name: "Steel", output: 1.0, direct: 2.0 },
    Industry { name: "Power", output: 1.0, direct: 3.0 },
  ]

  economy = examples.steel_and_power.economy(2)
  found = findings.without_map(economy, departments, Finder.new(economy, 3))
  Report { has_map: false, departments: found, company: none }.render(industries).join("")
}

test "the whole layout" {
  works = Department {
    name: "Works",
    covered: [Order { industry: 0, amount: 700 }],
    uncovered: [Expense { label: "", amount: 0.5 }, Expense { label: "Tea", amount: 1200 }],
  }

  expect report_on([works]) == """
    Supply chain emissions, in kg

    Department       Covered spending  Uncovered spending  Listed chains  Remainder  Total
    Works                      700.00            1,200.50          2,625        175  2,800
    All departments            700.00            1,200.50          2,625        175  2,800

    == Works ==

    Tier          Listed chains  Remainder  Total
    1                     1,400          0  1,400
    2                     1,050          0  1,050
    3 and beyond            175        175    350
    All tiers             2,625        175  2,800

       kg  Tier  Chain
    1,400     1  Steel
    1,050     2  Steel <- Power
      175     3  Steel <- Power <- Steel
      175        Remainder
    2,800        Total

    Uncovered spending     Amount
    Tea                  1,200.00
    (no industry given)      0.50

    """
}

// Returns a table's lines after its header, with one space between words and no commas.
fn lines_of(table: Str) -> List<Text> {
  table.lines()[1..].map(line => line.replace(",", "").words().list().join(" "))
}

test "each department's own spending is on the page, and all of it" (seed: u16) {
  var rng = random.new(seed)
  departments = List.filled_by(2 + rng.below(4), team => Department {
    name: "D{team}",
    covered: List.filled_by(rng.below(3), industry => {
      Order { industry, amount: Money.units(rng.below(1_000_000)) }
    }),
    uncovered: List.filled_by(rng.below(30), at => {
      Expense { label: "U{team}-{at}", amount: Money.units(10_000 * at + rng.below(10_000)) }
    }),
  })

  parts = report_on(departments).split_text("\n== ").list()
  summary = lines_of(parts[0].split_text("\n\n").list()[1])
  expect parts.size == departments.size + 1 and summary.size == departments.size + 1

  var all_covered: Money = 0, all_uncovered: Money = 0
  for at, department in departments {
    covered = department.covered.sum(order => order.amount)
    uncovered = department.uncovered.sum(expense => expense.amount)
    expect summary[at].starts_with("D{at} {covered} {uncovered} ")
    all_covered += covered
    all_uncovered += uncovered

    // The title, the tiers and the chains come first. The expenses were made smallest first.
    tables = parts[at + 1].split_text("\n\n").list()
    expect tables[0] == "D{at} =="
    expect tables[3..].flat_map(table => lines_of(table))
      == department.uncovered.reversed().map(expense => "{expense.label} {expense.amount}")
  }

  expect summary[departments.size].starts_with("All departments {all_covered} {all_uncovered} ")
}

test "a name can't add a line to the report, or move the cursor" {
  name = "A\n\u{1b}[2J"
  report =
    report_on([Department { name, covered: [], uncovered: [Expense { label: name, amount: 1 }] }])
  expect not report.contains("A\n") and not report.contains("\u{1b}")
}
