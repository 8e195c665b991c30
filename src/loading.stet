// Reads all of a run's files, each with its own readers.
import cli
import ./files { Readings }
import ./industries { Industries }
import ./needs { Needs }
import ./purchases
import ./rules { Rules }
import ./spending { Account, Department }
import ./spending/plain_reader
import ./spending/quick_reader

pub type Spending = by_industry(List<Department>) | by_category(List<Account>, Rules)

pub data Inputs { listed: Industries, needs: Needs, spent: Spending, warnings: List<Text> }

// If several files are at fault, the order here decides which one is refused.
pub fn load(
  industries_file: cli.File,
  purchases_file: cli.File,
  spending_file: cli.File,
  map_file: cli.File?,
) -> Inputs {
  var readings = Readings.new()
  listed = readings.read(industries_file, industries.read)
  (spent, warnings) = load_spending(edit readings, spending_file, map_file, listed)
  needs = readings.read_large(
    purchases_file,
    quickly: (sizes, source) => purchases.read_quickly(sizes, source, listed),
    plainly: text => purchases.read(text, listed),
  )

  Inputs { listed, needs, spent, warnings }
}

// Returns the spending, and any warnings about its map.
fn load_spending(
  edit readings: Readings,
  spending_file: cli.File,
  map_file: cli.File?,
  listed: Industries,
) -> (Spending, List<Text>) {
  if map_file is some(file) {
    map = readings.read(file, text => rules.read(text, listed))
    accounts = readings.read_large(
      spending_file,
      quickly: (sizes, source) => quick_reader.read_accounts(sizes, source, listed),
      plainly: plain_reader.read_accounts,
    )

    warnings = absent_department_warnings(accounts, map, file)
    return (:by_category(accounts, map), warnings)
  }

  departments = readings.read_large(
    spending_file,
    quickly: (sizes, source) => quick_reader.read_departments(sizes, source, listed),
    plainly: text => plain_reader.read_departments(text, listed),
  )

  (:by_industry(departments), [])
}

// One map may serve several ledgers, so this isn't a mistake.
fn absent_department_warnings(accounts: [Account], map: Rules, file: cli.File) -> List<Text> {
  present = Set.of(accounts.map(account => account.name))
  var warnings = List<Text>()
  for name, line in map.first_lines {
    if not present.has(name) {
      warnings.push("{file}:{line}: warning: no spending has the department \"{name}\"")
    }
  }

  warnings
}
