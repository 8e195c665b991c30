// Turns spending by category into orders from industries, and ties each footprint back to its
// categories.
import ./industries { Industries }
import ./mass { Kilograms }
import ./rules { Rules }
import ./spending { Account, Money, Order }
import ./spending/model { cents_for, cents_if }
import ./splits { Coverage }

// One line of a table of categories.
pub data Category { name: Text, coverage: Coverage, kg: Size }

// A table is in the report's order.
pub type Table = List<Category>

// A category whose kilograms aren't rounded yet.
pub data Weighed { name: Text, coverage: Coverage, kg: F64 }

// An account that the map has split. `covered` adds up its categories' parts by industry.
pub data Mapped { covered: List<Order>, categories: List<Weighed> }

type Column = spending | covered | uncovered | excluded

spec fn cents_of(coverage: Coverage, column: Column) -> Int {
  match column {
    :spending => coverage.spending.units
    :covered => coverage.covered.units
    :uncovered => coverage.uncovered.units
    :excluded => coverage.excluded.units
  }
}

spec fn cents_under(table: [Category], name: Text, column: Column) -> Int {
  table.sum(category => if category.name == name { cents_of(category.coverage, column) } else { 0 })
}

spec fn kg_under(table: [Category], name: Text) -> Int {
  table.sum(category => if category.name == name { Int(category.kg) } else { 0 })
}

spec fn column_of(table: [Category], column: Column) -> Int {
  table.sum(category => cents_of(category.coverage, column))
}

// Whether the table has all the account's money, and covers just what the orders come to.
pub spec fn ties_up(table: [Category], account: Account, covered: [Order]) -> Bool {
  table.size == account.expenses.size
    and (every name: Text {
      cents_under(table, name, :spending) == cents_for(account.expenses, name)
    })
    and column_of(table, :covered) == covered.sum(order => order.amount.units)
}

// Each category is weighed at once, since all of their parts could be far more than the file has.
// They're taken by name, so that the order of its rows can't decide a tie for a kilogram.
pub fn apply(rules: Rules, account: Account, industries: Industries, intensities: [F64]) -> Mapped {
  claim result.categories.size == account.expenses.size
  claim every name: Text {
    result.categories.sum(category => cents_if(category.name == name, category.coverage.spending))
      == cents_for(account.expenses, name)
  }

  claim result.covered.sum(order => order.amount.units)
    == result.categories.sum(category => category.coverage.covered.units)

  // A supplier with two orders would have each of its chains listed twice.
  claim every industry: Size {
    result.covered.count(order => order.industry == industry) <= 1
  }

  var totals = Map<Size, Money>(), categories = List<Weighed>()
  expenses = account.expenses.sorted_by(expense => expense.label[..])
  for at, expense in expenses {
    invariant categories.size == at and every name: Text {
      categories.sum(category => cents_if(category.name == name, category.coverage.spending))
        == cents_for(expenses[..at], name)
    }

    invariant totals.entry_list().sum(entry => entry.value.units)
      == categories.sum(category => category.coverage.covered.units)

    name = expense.label
    split = splits.split(expense, rules.find(name, account.name), industries)
    add_orders(edit totals, split.orders)
    categories.push(Weighed {
      name,
      coverage: split.coverage,
      kg: weigh(split.orders, intensities),
    })
  }

  covered = totals.map((industry, amount) => Order { industry, amount })
  Mapped { covered, categories }
}

fn add_orders(edit totals: Map<Size, Money>, orders: [Order]) {
  claim totals.entry_list().sum(entry => entry.value.units)
    == (old totals).entry_list().sum(entry => entry.value.units)
      + orders.sum(order => order.amount.units)

  for order in orders { totals.get_or_insert(order.industry, 0) += order.amount }
}

fn weigh(orders: [Order], intensities: [F64]) -> F64 {
  var kg = 0.0
  for order in orders {
    kg += F64(order.amount.units) / 100.0 * intensities[order.industry]
  }

  kg
}

pub fn table_of(categories: [Weighed], total: Kilograms, rounding: F64) -> Table {
  claim result.size == categories.size and result.sum(category => category.kg) == total
  claim column_of(result, :covered) == categories.sum(category => category.coverage.covered.units)
  claim column_of(result, :uncovered)
    == categories.sum(category => category.coverage.uncovered.units)
  claim every line in result {
    any category in categories {
      line.name == category.name
        and line.coverage == category.coverage
        and mass.is_within(line.kg, category.kg, (rounding * F64(total)).to_int_clamped(0, total))
    }
  }

  claim every name: Text {
    cents_under(result, name, :spending)
      == categories.sum(category => cents_if(category.name == name, category.coverage.spending))
  }

  doubt_kg = (rounding * F64(total)).to_int_clamped(0, total)
  kgs = mass.share_out(total, categories.map(category => category.kg), doubt_kg)
  in_order(List.filled_by(categories.size, at => {
    Category { name: categories[at].name, coverage: categories[at].coverage, kg: kgs[at] }
  }))
}

fn in_order(take categories: List<Category>) -> Table {
  claim is_permutation(result, old categories)
  claim every at in 1..result.size { result[at - 1].kg >= result[at].kg }

  categories.sort_by(category => (-category.kg, category.name[..]))
  categories
}

pub fn company_table(tables: [[Category]]) -> Table {
  claim every name: Text {
    kg_under(result, name) == tables.sum(table => kg_under(table, name))
  }

  claim every name: Text {
    every column: Column {
      cents_under(result, name, column) == tables.sum(table => cents_under(table, name, column))
    }
  }

  claim result.sum(category => category.kg)
    == tables.sum(table => table.sum(category => category.kg))

  var sums = Map<Text, Category>()
  for at, table in tables {
    invariant every name: Text {
      kg_under(sums.values(), name) == tables[..at].sum(done => kg_under(done, name))
    }

    invariant every name: Text {
      every column: Column {
        cents_under(sums.values(), name, column)
          == tables[..at].sum(done => cents_under(done, name, column))
      }
    }

    invariant sums.values().sum(sum => sum.kg)
      == tables[..at].sum(done => done.sum(category => category.kg))

    add_table(edit sums, table)
  }

  in_order(sums.values())
}

fn add_table(edit sums: Map<Text, Category>, table: [Category]) {
  proved require every name, sum in sums { sum.name == name }
  claim every name, sum in sums { sum.name == name }
  claim every name: Text {
    kg_under(sums.values(), name) == kg_under((old sums).values(), name) + kg_under(table, name)
  }

  claim every name: Text {
    every column: Column {
      cents_under(sums.values(), name, column)
        == cents_under((old sums).values(), name, column) + cents_under(table, name, column)
    }
  }

  claim sums.values().sum(sum => sum.kg)
    == (old sums).values().sum(sum => sum.kg) + table.sum(category => category.kg)

  for category in table {
    sums.get_or_insert_by(category.name, () => Category.empty(category.name)).add(category)
  }
}

// Returns the line that ends a table.
pub fn total_of(table: [Category]) -> Category {
  claim result.kg == table.sum(category => category.kg)
  claim every column: Column {
    cents_of(result.coverage, column) == column_of(table, column)
  }

  var sum = Category.empty(spending.all_categories)
  for category in table { sum.add(category) }
  sum
}

fn Category.empty(name: Str) -> Category { Category { name, coverage: Coverage.zero(), kg: 0 } }

fn Category.add(edit self, other: Category) {
  @coverage = @coverage.plus(other.coverage)
  @kg += other.kg
}
