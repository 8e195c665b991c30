// Reads spending from any CSV, and says what's wrong with a file that it refuses.
import ../industries { Industries }
import ../input { Mistake }
import ../spending { Account, Department, Expense, Money }
import ./columns { Basis, fault_in_names }
import ./matching { settle }
import ./model {
  Row, accounts_for, are_totals_of, cents_for, cents_if, cents_in, has_each_label_once,
  is_account_of,
}

// The running totals, by department and then by label.
type Tally {
  totals: Map<Text, Map<Text, Money>> = Map(),
  rows: ProofOnly<List<Row>> = proof_only([]),
}
  claim every row in @rows { @totals.has(row.department) }
  claim every department, amounts in @totals {
    every label: Text {
      amounts.entry_list().sum(entry => cents_if(entry.key == label, entry.value))
        == cents_in(@rows, department, label)
    }
  }

fn Tally.add(edit self, department: Str, label: Str, amount: Money) {
  claim @rows == old @rows + [Row { department, label, amount }]

  prove every name: Text {
    @totals.has(department) or cents_in(@rows, department, name) == 0
  }

  @totals.get_or_insert(department, Map()).get_or_insert(label, 0) += amount
  @rows = proof_only(@rows + [Row { department, label, amount }])
}

fn Tally.departments(self, industries: Industries) -> List<Department> {
  claim if succeeds { accounts_for(result, @rows, industries.all) }

  departments = @totals.map((name, amounts) => settle(name, expenses_in(amounts), industries))

  // Naming each department's entry keeps this proof quick.
  prove every at, entry in @totals.entry_list() {
    departments[at].name == entry.key and is_account_of(departments[at], @rows, industries.all)
  }

  departments
}

fn Tally.accounts(self) -> List<Account> {
  claim are_totals_of(result, @rows)

  @totals.map((name, amounts) => Account { name, expenses: expenses_in(amounts) })
}

fn expenses_in(amounts: Map<Text, Money>) -> List<Expense> {
  claim has_each_label_once(result)
  claim every label: Text {
    cents_for(result, label)
      == amounts.entry_list().sum(entry => cents_if(entry.key == label, entry.value))
  }

  amounts.map((label, amount) => Expense { label, amount })
}

// Returns the departments in the order that they first appear.
pub fn read_departments(text: Str, industries: Industries) -> List<Department> {
  read_tally(text, :by_industry).departments(industries)
}

pub fn read_accounts(text: Str) -> List<Account> { read_tally(text, :by_category).accounts() }

fn read_tally(text: Str, basis: Basis) -> Tally {
  var tally = Tally {}, turnover: Money = 0
  input.each_row(text, basis.columns(), (line, cells) => {
    (department, label) = (input.name_in(cells[0]), input.name_in(cells[1]))
    if fault_in_names(department, label, basis) is some(reason) { fail Mistake { line, reason } }

    amount = Money.read(cells[2]) else fail Mistake {
      line,
      reason: "amount must be a number with at most two decimal places, but is \"{cells[2]}\"",
    }

    // If this fits, so does any sum of the amounts.
    turnover = (if amount < 0 {
      turnover.checked_sub(amount)
    } else {
      turnover.checked_add(amount)
    }) else fail Mistake { line, reason: "the amounts add up to more than can be counted" }

    tally.add(department, label, amount)
  })

  tally
}
