// The command. It's the only module that prints.
import cli
import cores
import io
import system
import ./chains { Finder }
import ./company
import ./economy { Economy, Refusal, TierCount, most_tiers }
import ./files
import ./findings
import ./footprint
import ./industries { Industries }
import ./loading { Inputs, Spending }
import ./mass
import ./report { Report }

type Unit = Int where it >= 1

// Reports the emissions behind each department's spending, by supplier tier and by chain.
data Options {
  industries: cli.File,  // CSV with the columns industry, output and emissions_kg
  purchases: cli.File,   // CSV with a row for each supplier and a column for each buyer
  spending: cli.File,    // CSV with the columns department, industry and amount
  map: cli.File?,        // CSV of category, industry and percent, if spending is by category
  tiers: TierCount = 5,  // show N tiers by themselves, and the deeper ones together
  chains: Size = 10,     // list each department's N heaviest chains
  unit: Unit = 1,        // the two tables count money in units of N, such as 1000000
  company: Bool,         // show the tiers and chains of all departments together too
}

Options is cli.Cli {
  industries as "INDUSTRIES",
  purchases as "PURCHASES",
  spending as "SPENDING",
  map as "--map FILE",
  tiers as "--tiers N",
  chains as "--chains N",
  unit as "--unit N",
  company as "--company"
}

type Failure = refused(Text) | write_failed(Text)

fn report_on(
  take spent: Spending,
  economy: Economy,
  listed: Industries,
  options: Options,
) -> List<Text> {
  finder = Finder.new(economy, options.chains)
  has_map = spent is :by_category(_, _)
  departments = match take spent {
    :by_industry(matched) => findings.without_map(economy, matched, finder)
    :by_category(accounts, map) => findings.with_map(economy, accounts, map, listed, finder)
  }

  whole = if options.company { company.trace(economy, departments, finder) } else { none }
  Report { has_map, departments, company: whole }.render(listed.all)
}

fn explain(refusal: Refusal, listed: Industries) -> Text {
  match refusal {
    :endless_loop(industry) => {
      "the supply loops through \"{listed.all[industry].name}\" never die away, or too slowly to tell"
    }
    :overflow => "the table's numbers are too large to work with"
  }
}

fn run(options: Options) {
  Inputs { listed, needs, spent, warnings } =
    loading.load(options.industries, options.purchases, options.spending, options.map)

  // Needs are ratios of money to money, so only the emissions depend on the tables' unit.
  direct = listed.all.map(industry => industry.direct / F64(options.unit))
  economy = Economy.new(direct, needs, options.tiers) catch refusal {
    fail Failure.refused("{options.purchases}: {explain(refusal, listed)}")
  }

  pages = report_on(spent, economy, listed, options) catch footprint.TooLarge(_) {
    fail Failure.refused(
      "the footprint is over {mass.max_kg.with_commas()} kg, which is too large to count"
    )
  }

  // Nothing can be refused from here on, and a reader that leaves early would end the program.
  for warning in warnings { print_message(warning) }
  io.with_stdout(add => for page in pages { add(page) }) catch e {
    fail Failure.write_failed("the report is incomplete: {e.text()}")
  }
}

fn why_unread(error: io.Error) -> Text {
  if error.reason is not :changed { return error.unquoted() }
  "{error.path}: the file changed while it was being read"
}

// Prints it on standard error, with any control characters escaped.
fn print_message(message: Str) { Log.line("emissions: {system.unquoted_line(message)}") }

fn report_error(exit_code: u8, message: Str) -> u8 {
  print_message(message)
  exit_code
}

// For a number that's too large even for an Int, `cli` only says that it's out of range.
fn with_tier_limit(error: cli.Error) -> cli.Error {
  if error.reason is not :invalid or "{error.name}" != "--tiers" { return error }
  cli.invalid("emissions", "--tiers must be 1 to {most_tiers}")
}

fn main() -> u8 {
  cores.use_huge_pages()
  options = cli.read<Options>("emissions") catch e { return cli.report(with_tier_limit(e)) }
  run(options) catch failure {
    return match failure {
      files.Refused(mistake) => report_error(1, mistake.message)
      Failure(:refused(message)) => report_error(1, message)
      io.Error(error) => report_error(2, why_unread(error))
      Failure(:write_failed(message)) => report_error(3, message)
    }
  }

  0
}
