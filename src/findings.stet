// Works out what the report says of each department, with a map or without one.
import parallel
import ./budgets
import ./categories { Category, Table, ties_up }
import ./chains { Finder }
import ./economy { Economy }
import ./footprint { Footprint, is_footprint_of }
import ./industries { Industries }
import ./rules { Rules }
import ./spending { Account, Department, Expense, Order }
import ./splits { Coverage }

pub data Finding { name: Text, covered: List<Order>, footprint: Footprint, breakdown: Breakdown }

// Without a map, only the uncovered spending is listed. With one, every category is.
pub type Breakdown = uncovered(List<Expense>) | categories(Table)

pub fn Finding.categories(self) -> [Category] {
  match @breakdown {
    :uncovered(_) => []
    :categories(table) => table
  }
}

pub fn Finding.coverage(self) -> Coverage {
  claim if @breakdown is :categories(table) {
    result.covered.units == table.sum(line => line.coverage.covered.units)
      and result.uncovered.units == table.sum(line => line.coverage.uncovered.units)
  }

  match @breakdown {
    :uncovered(expenses) => {
      Coverage.of(@covered.sum(order => order.amount), expenses.sum(expense => expense.amount))
    }
    :categories(table) => categories.total_of(table).coverage
  }
}

pub fn without_map(
  economy: Economy,
  take departments: List<Department>,
  finder: Finder,
) -> List<Finding> {
  proved require identical(finder.economy, proof_only(economy))
  claim if succeeds {
    every finding in result {
      budget = budgets.of(finding.covered)
      is_footprint_of(finding.footprint, budget, economy, finder.find(budget))
    }
  }

  claim if succeeds {
    result.size == (old departments).size and every at, finding in result {
      department = (old departments)[at]
      finding.name == department.name
        and finding.covered == department.covered
        and finding.breakdown is :uncovered(expenses)
        and expenses == department.uncovered
    }
  }

  footprints = footprint.trace_all(economy, departments.map(own => own.covered[..]), finder)
  var findings = List<Finding>()
  for at, footprint in take footprints {
    edit department = departments[at]
    findings.push(Finding {
      name: replace(edit department.name, ""),
      covered: department.covered.take(),
      footprint,
      breakdown: :uncovered(department.uncovered.take()),
    })
  }

  findings
}

pub fn with_map(
  economy: Economy,
  accounts: [Account],
  rules: Rules,
  industries: Industries,
  finder: Finder,
) -> List<Finding> {
  proved require identical(finder.economy, proof_only(economy))
  claim if succeeds {
    every finding in result {
      budget = budgets.of(finding.covered)
      is_footprint_of(finding.footprint, budget, economy, finder.find(budget))
    }
  }

  claim if succeeds {
    result.size == accounts.size and every at, finding in result {
      finding.name == accounts[at].name
        and finding.breakdown is :categories(table)
        and ties_up(table, accounts[at], finding.covered)
        and table.sum(category => category.kg) == finding.footprint.total
    }
  }

  var mapped = parallel.map(accounts, account => {
    categories.apply(rules, account, industries, economy.intensities)
  })

  footprints = footprint.trace_all(economy, mapped.map(own => own.covered[..]), finder)
  var tables = parallel.filled_by(mapped.size, at => {
    categories.table_of(mapped[at].categories, footprints[at].total, economy.rounding_share())
  })

  var findings = List<Finding>()
  for at, footprint in take footprints {
    findings.push(Finding {
      name: accounts[at].name,
      covered: mapped[at].covered.take(),
      footprint,
      breakdown: :categories(tables[at].take()),
    })
  }

  findings
}
