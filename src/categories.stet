// Turns spending by category into orders from industries, and ties each footprint back to its
// categories.
import parallel
import ./economy { Economy }
import ./footprint { Footprint }
import ./industries { Industries }
import ./mass { Kilograms }
import ./rules { Rules }
import ./spending { Account, Department, Expense, Money, Order }
import ./splits { Coverage, Split }

// One line of a table of categories.
pub data Category { name: Text, coverage: Coverage, kg: Size }

// A table is in the report's order.
pub type Table = List<Category>

// Each list has an item for each department.
pub data Traced { departments: List<Department>, footprints: List<Footprint>, tables: List<Table> }

// A category whose kilograms aren't rounded yet.
type Weighed { name: Text, coverage: Coverage, kg: F64 }

pub fn trace_all(
  economy: Economy,
  accounts: [Account],
  rules: Rules,
  industries: Industries,
  chain_count: Size,
) -> Traced {
  mapped = parallel.map(accounts, account => apply(rules, account, industries, economy.intensities))
  departments = parallel.map(mapped, ((department, _)) => department)
  footprints = footprint.trace_all(economy, departments, chain_count)
  tables = parallel.filled_by(mapped.size, at => {
    table_of(mapped[at].1, footprints[at].total, economy.rounding_share())
  })

  Traced { departments, footprints, tables }
}

// Each category is weighed at once, since all of their parts could be far more than the file has.
// They're taken by name, so that the order of its rows can't decide a tie for a kilogram.
fn apply(
  rules: Rules,
  account: Account,
  industries: Industries,
  intensities: [F64],
) -> (Department, List<Weighed>) {
  var totals = Map<Size, Money>(), uncovered = List<Expense>(), categories = List<Weighed>()
  for expense in account.expenses.sorted_by(expense => expense.industry[..]) {
    name = expense.industry
    split = splits.split(expense, rules.find(name, account.name), industries)
    for order in split.orders { totals.get_or_insert(order.industry, 0) += order.amount }
    if split.coverage.uncovered > 0 {
      uncovered.push(Expense { industry: name, amount: split.coverage.uncovered })
    }

    categories.push(Weighed {
      name,
      coverage: split.coverage,
      kg: weigh(split.orders, intensities),
    })
  }

  covered = totals.map((industry, amount) => Order { industry, amount })
  (Department { name: account.name, covered, uncovered }, categories)
}

fn weigh(orders: [Order], intensities: [F64]) -> F64 {
  var kg = 0.0
  for order in orders {
    kg += F64(order.amount.units) / 100.0 * intensities[order.industry]
  }

  kg
}

fn table_of(categories: [Weighed], total: Kilograms, rounding: F64) -> Table {
  doubt_kg = (rounding * F64(total)).to_int_clamped(0, total)
  kgs = mass.share_out(total, categories.map(category => category.kg), doubt_kg)
  in_order(List.filled_by(categories.size, at => {
    Category { name: categories[at].name, coverage: categories[at].coverage, kg: kgs[at] }
  }))
}

fn in_order(take categories: List<Category>) -> Table {
  categories.sort_by(category => (-category.kg, category.name[..]))
  categories
}

pub fn company_table(tables: [Table]) -> Table {
  var sums = Map<Text, Category>()
  for table in tables {
    for category in table {
      sums.get_or_insert_by(category.name, () => Category.empty(category.name)).add(category)
    }
  }

  in_order(sums.values())
}

// Returns the line that ends a table.
pub fn total_of(table: [Category]) -> Category {
  var sum = Category.empty("All categories")
  for category in table { sum.add(category) }
  sum
}

fn Category.empty(name: Str) -> Category { Category { name, coverage: Coverage.zero(), kg: 0 } }

fn Category.add(edit self, other: Category) {
  @coverage = @coverage.plus(other.coverage)
  @kg += other.kg
}
