// The command line.
import server/scenarios { CommandResult, run_command, write_file }
import ../main { Files, mining, unmapped, with_files, words_of, write_files }

test "tables in thousands give the same report" with scenarios {
  with_files(unmapped, () => {
    in_ones = run_command("i p s --chains 3")
    write_file("i", "industry,output,emissions_kg\nSteel,0.1,200\nPower,0.2,600\n")
    write_file("p", "supplier,Steel,Power\nSteel,0,0.05\nPower,0.05,0\n")
    expect run_command("i p s --chains 3 --unit 1000") == in_ones
  })
}

test "the page has as many chains as were asked for, even if that's a thousand" with scenarios {
  files = Files {
    purchases: "supplier,Steel,Power\nSteel,25,50\nPower,25,50\n",
    spending: "department,industry,amount\nWorks,Steel,1000000000\n",
  }

  with_files(files, () => {
    page = run_command("i p s --chains 1000").stdout
    expect page.lines().count(line => line.contains("  Steel")) == 1000
  })
}

test "1,000 tiers are allowed, as the help says" with scenarios {
  stdout = """
    Supply chain emissions, in kg

    Department       Covered spending  Uncovered spending  Listed chains  Remainder  Total
    All departments              0.00                0.00              0          0      0

    """

  with_files(unmapped, () => {
    expect words_of(run_command("i p s --tiers 1000").stdout)
      .contains(" 1000 0 0 0 1001 and beyond ")
    write_files(mining("department,industry,amount\n"))
    expect run_command("i p s --tiers 1000") == CommandResult { stdout }
    help = run_command("--help").stdout
    expect help.lines().any(line => line.contains("--tiers") and line.contains("1000"))
  })
}

test "more than 1,000 tiers is a wrong command line" with scenarios {
  count = each("1001", "1000000000", "99999999999999999999999")
  with_files(unmapped, () => {
    outcome = run_command("i p s --tiers {count}")
    expect outcome.exit_code == 2 and outcome.stdout == ""
    expect outcome.stderr.contains("--tiers") and outcome.stderr.contains("1000")
  })
}

test "--company takes no value" with scenarios {
  with_files(unmapped, () => {
    expect run_command("--company i p s") == run_command("i p s --company")
    expect run_command(each("i p s --company 3", "i p s --company=3")).exit_code == 2
  })
}

test "a wrong command line, or a file that can't be read, exits with 2" with scenarios {
  with_files(unmapped, () => {
    expect run_command("i p x")
      == CommandResult { exit_code: 2, stderr: "emissions: x: no such file or folder\n" }
    for arguments in ["i p", "i p s --tiers 0", "i p s --chains -1", "i p s --unit 0"] {
      expect run_command(arguments).exit_code == 2
    }
  })
}
