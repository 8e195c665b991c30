// The command. It's the only module that prints.
import cli
import cores
import io
import system
import ./categories
import ./chains { Finder }
import ./company
import ./economy { Economy, Refusal, TierCount, most_tiers }
import ./files { Readings, read_at }
import ./footprint
import ./industries { Industries }
import ./input { Mistake }
import ./mass
import ./purchases
import ./report
import ./rules { Rules }
import ./spending { Account, Department }
import ./spending/plain_reader
import ./spending/quick_reader

type Unit = Int where it >= 1

// Reports the emissions behind each department's spending, by supplier tier and by chain.
data Options {
  industries: cli.File,  // CSV with the columns industry, output and emissions_kg
  purchases: cli.File,   // CSV with a row for each supplier and a column for each buyer
  spending: cli.File,    // CSV with the columns department, industry and amount
  map: cli.File?,        // CSV of category, industry and percent, if spending is by category
  tiers: TierCount = 5,  // show N tiers by themselves, and the deeper ones together
  chains: Size = 10,     // list each department's N heaviest chains
  unit: Unit = 1,        // the two tables count money in units of N, such as 1000000
  company: Bool,         // show the tiers and chains of all departments together too
}

Options is cli.Cli {
  industries as "INDUSTRIES",
  purchases as "PURCHASES",
  spending as "SPENDING",
  map as "--map FILE",
  tiers as "--tiers N",
  chains as "--chains N",
  unit as "--unit N",
  company as "--company"
}

type Spending = by_industry(List<Department>) | by_category(List<Account>, Rules)

type Failure = refused(Text) | write_failed(Text)

fn load<T: Owned>(edit readings: Readings, file: cli.File, read: fn(Str) -> T fails Mistake) -> T {
  text = readings.read_text(file.path())
  read(text) catch mistake {
    place = if mistake.line is some(line) { "{file}:{line}" } else { "{file}" }
    fail Failure.refused("{place}: {mistake.reason}")
  }
}

fn load_spending(edit readings: Readings, options: Options, listed: Industries) -> Spending {
  if options.map is some(map_file) {
    map = load(edit readings, map_file, text => rules.read(text, listed))
    accounts = readings.read_quickly(options.spending.path(), (sizes, file) => {
      quick_reader.read_accounts(sizes, (at, edit into) => read_at(file, at, edit into), listed)
    }) else load(edit readings, options.spending, text => plain_reader.read_accounts(text))

    return :by_category(accounts, map)
  }

  departments = readings.read_quickly(options.spending.path(), (sizes, file) => {
    quick_reader.read_departments(sizes, (at, edit into) => read_at(file, at, edit into), listed)
  }) else load(edit readings, options.spending, text => plain_reader.read_departments(text, listed))

  :by_industry(departments)
}

fn report_on(
  spent: Spending,
  economy: Economy,
  listed: Industries,
  options: Options,
) -> List<Text> {
  finder = Finder.new(economy, options.chains)
  match spent {
    :by_industry(departments) => {
      orders = departments.map(department => department.covered[..])
      footprints = footprint.trace_all(economy, orders, finder)
      whole = if options.company {
        company.trace(economy, orders, footprints, finder)
      } else {
        none
      }

      report.render(listed.all, departments, footprints, company: whole)
    }
    :by_category(accounts, map) => {
      traced = categories.trace_all(economy, accounts, map, listed, finder)
      orders = traced.departments.map(department => department.covered[..])
      whole = if options.company {
        company.trace(economy, orders, traced.footprints, finder)
      } else {
        none
      }

      report.render(listed.all, traced.departments, traced.footprints, traced.tables[..], whole)
    }
  }
}

fn explain(refusal: Refusal, listed: Industries) -> Text {
  match refusal {
    :endless_loop(industry) => {
      "the supply loops through \"{listed.all[industry].name}\" never die away, or too slowly to tell"
    }
    :overflow => "the table's numbers are too large to work with"
  }
}

// One map may serve several ledgers, so this isn't a mistake.
fn warn_of_absent_departments(accounts: [Account], map: Rules, file: cli.File) {
  present = Set.of(accounts.map(account => account.name))
  for name, line in map.first_lines {
    if not present.has(name) {
      print_message("{file}:{line}: warning: no spending has the department \"{name}\"")
    }
  }
}

fn run(options: Options) {
  var readings = Readings.new()
  listed = load(edit readings, options.industries, text => industries.read(text))
  spent = load_spending(edit readings, options, listed)
  needs = readings.read_quickly(options.purchases.path(), (sizes, file) => {
    purchases.read_quickly(sizes, (at, edit into) => read_at(file, at, edit into), listed)
  }) else load(edit readings, options.purchases, text => purchases.read(text, listed))

  // Needs are ratios of money to money, so only the emissions depend on the tables' unit.
  direct = listed.all.map(industry => industry.direct / F64(options.unit))
  economy = Economy.new(direct, needs, options.tiers) catch refusal {
    fail Failure.refused("{options.purchases}: {explain(refusal, listed)}")
  }

  pages = report_on(spent, economy, listed, options) catch footprint.TooLarge(_) {
    fail Failure.refused(
      "the footprint is over {mass.max_kg.with_commas()} kg, which is too large to count"
    )
  }

  // Nothing can be refused from here on, and a reader that leaves early would end the program.
  if spent is :by_category(accounts, map) and options.map is some(file) {
    warn_of_absent_departments(accounts, map, file)
  }

  io.with_stdout(add => for page in pages { add(page) }) catch e {
    fail Failure.write_failed("the report is incomplete: {e.text()}")
  }
}

fn why_unread(error: io.Error) -> Text {
  if error.reason is not :changed { return error.unquoted() }
  "{error.path}: the file changed while it was being read"
}

// Prints it on standard error, with any control characters escaped.
fn print_message(message: Str) { Log.line("emissions: {system.unquoted_line(message)}") }

fn report_error(exit_code: u8, message: Str) -> u8 {
  print_message(message)
  exit_code
}

// For a number that's too large even for an Int, `cli` only says that it's out of range.
fn with_tier_limit(error: cli.Error) -> cli.Error {
  if error.reason is not :invalid or "{error.name}" != "--tiers" { return error }
  cli.invalid("emissions", "--tiers must be 1 to {most_tiers}")
}

fn main() -> u8 {
  cores.use_huge_pages()
  options = cli.read<Options>("emissions") catch e { return cli.report(with_tier_limit(e)) }
  run(options) catch failure {
    return match failure {
      Failure(:refused(message)) => report_error(1, message)
      io.Error(error) => report_error(2, why_unread(error))
      Failure(:write_failed(message)) => report_error(3, message)
    }
  }

  0
}
