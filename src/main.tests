// These tests run the real main on a simulated machine.
import sim
import server/scenarios { CommandResult, run_command, start_command, write_file }

const industries_file = "industry,output,emissions_kg\nSteel,100,200\nPower,200,600\n"
const purchases_file = "supplier,Steel,Power\nSteel,,50\n\"Power\",50,0\n"
const spending_file = "department,industry,amount\nWorks,Steel,700\nWorks,Tea,9.50\n"

fn with_tool(scene: fn()) {
  files = [("i", industries_file), ("p", purchases_file), ("s", spending_file)]
  scenarios.run(main, autostart: false, files: files.map(x => (x.0, x.1.bytes)), scene)
}

fn refusal(message: Str) -> CommandResult {
  CommandResult { exit_code: 1, stderr: "emissions: {message}\n" }
}

test "a report, from the files to the page" with scenarios {
  expected = """
    Supply chain emissions, in kg

    Department       Covered spending  Uncovered spending  Listed chains  Remainder  Total
    Works                      700.00                9.50          2,450        350  2,800
    All departments            700.00                9.50          2,450        350  2,800

    == Works ==

    Tier          Listed chains  Remainder  Total
    1                     1,400          0  1,400
    2 and beyond          1,050        350  1,400
    All tiers             2,450        350  2,800

       kg  Tier  Chain
    1,400     1  Steel
    1,050     2  Steel <- Power
      350        Remainder
    2,800        Total

    Uncovered spending  Amount
    Tea                   9.50

    """

  with_tool(() => {
    expect run_command("i p s --tiers 1 --chains 2") == CommandResult { stdout: expected }
  })
}

test "tables in thousands give the same report" with scenarios {
  with_tool(() => {
    in_ones = run_command("i p s --chains 3")
    write_file("i", "industry,output,emissions_kg\nSteel,0.1,200\nPower,0.2,600\n")
    write_file("p", "supplier,Steel,Power\nSteel,0,0.05\nPower,0.05,0\n")
    expect run_command("i p s --chains 3 --unit 1000") == in_ones
  })
}

test "columns that aren't used may share a name" with scenarios {
  (file, contents) = each(
    ("i", "industry,output,unit,emissions_kg,unit\nSteel,100,EUR,200,kg\nPower,200,EUR,600,kg\n"),
    ("s", "department,Code,industry,code,amount\nWorks,7,Steel,24,700\nWorks,7,Tea,,9.50\n"),
  )

  with_tool(() => {
    without = run_command("i p s")
    write_file(file, contents)
    expect run_command("i p s") == without
  })
}

test "the page has as many chains as were asked for, even if that's a thousand" with scenarios {
  with_tool(() => {
    write_file("p", "supplier,Steel,Power\nSteel,25,50\nPower,25,50\n")
    write_file("s", "department,industry,amount\nWorks,Steel,1000000000\n")
    page = run_command("i p s --chains 1000").stdout
    expect page.lines().count(line => line.contains("  Steel")) == 1000
  })
}

test "a company that spent nothing has a footprint of nothing" with scenarios {
  with_tool(() => {
    write_file("s", "department,industry,amount\n")
    expect run_command("i p s").stdout
      .words()
      .list()
      .join(" ")
      .ends_with("All departments 0.00 0.00 0 0 0")
  })
}

test "an endless loop is refused, even if nobody spends money on it" with scenarios {
  with_tool(() => {
    write_file("p", "supplier,Steel,Power\nSteel,0,0\nPower,0,200\n")
    expect run_command("i p s")
      == refusal("p: the supply loops through \"Power\" never die away, or too slowly to tell")
  })
}

test "other refusals name the file and the line, and print no report" with scenarios {
  (file, contents, message) = each(
    ("i", "{industries_file}Steel,1,1", "i:4: \"Steel\" is listed twice"),
    ("p", "supplier,Steel,Power\nSteel,1,1", "p: \"Power\" has no row"),
    (
      "p",
      "supplier,Steel,Power\nSteel,0,1e300\nPower,0,0",
      "p: the table's numbers are too large to work with",
    ),
    ("s", "{spending_file},Steel,1", "s:4: the department has no name"),
    (
      "s",
      "{spending_file}Works,Steel,1000000000000000",
      "the footprint is over 1,000,000,000,000,000 kg, which is too large to count",
    ),
  )

  with_tool(() => {
    write_file(file, contents)
    expect run_command("i p s") == refusal(message)
  })
}

// A <- B <- C <- D weighs 9 kg. C is eliminated first, and B's need of D is too small for a float.
test "a table is refused if its solution could lose a chain by underflow" with scenarios {
  with_tool(() => {
    write_file("i", "industry,output,emissions_kg\nC,1,0\nA,1,0\nB,1,0\nD,1,5e157\n")
    write_file("p", "supplier,A,B,C,D\nA,,,,\nB,1e150,,,\nC,,1e-162,,\nD,,,2e-162,\n")
    write_file("s", "department,industry,amount\nWorks,A,90000000000000000\n")
    expect run_command(each("i p s --tiers 1 --chains 0", "i p s"))
      == refusal("p: the table's numbers are too large to work with")
  })
}

test "a wrong command line, or a file that can't be read, exits with 2" with scenarios {
  with_tool(() => {
    expect run_command("i p x")
      == CommandResult { exit_code: 2, stderr: "emissions: x: no such file or folder\n" }
    for arguments in ["i p", "i p s --tiers 0", "i p s --chains -1", "i p s --unit 0"] {
      expect run_command(arguments).exit_code == 2
    }
  })
}

test "a reader that goes away ends the tool with 141" with scenarios {
  with_tool(() => {
    process = start_command("i p s")
    process.close_output()
    expect process.wait_for_exit(1m) == 141
  })
}

test "whichever read or write fails, the tool gives the whole report or says why not"
    with scenarios {
  with_tool(() => {
    whole = run_command("i p s")
    outcome = simulate(() => run_command("i p s"))
    match outcome.exit_code {
      2 => expect outcome.stdout == "" and outcome.stderr.lines().size == 1
      3 => expect outcome.stderr.starts_with("emissions: the report is incomplete")
      137 => expect whole.stdout.starts_with(outcome.stdout)  // The simulation killed it.
      else => expect outcome == whole
    }
  })
}

// The quick reader learns the file's size and its columns before it reads the rows.
test "spending that's rewritten while it's read isn't mixed with what was there" with scenarios {
  with_tool(() => {
    before = run_command("i p s")
    operation = each(1..=60)
    (outcome, rewrite) = sim.pause_at_file_operation(
      operation,
      1m,
      () => run_command("i p s"),
      _ => write_file("s", "industry,department,amount\nPower,Office,20\n"),
    )

    if operation == 60 { expect rewrite is none }  // So no operation was left out.
    expect outcome == before or outcome == run_command("i p s")
  })
}

// Changes one byte of one file, or cuts the file short there.
test "damaged input gives a report or one message" (which: u8, position: u16, new_byte: u8?)
    with scenarios {
  (name, text) = [("i", industries_file), ("p", purchases_file), ("s", spending_file)][which % 3]
  var bytes = copy text.bytes
  at = Int(position) % bytes.size
  if new_byte is some(byte) { bytes[at] = byte } else { bytes.truncate(at) }
  with_tool(() => {
    write_file(name, bytes)
    outcome = run_command("i p s")
    if outcome.exit_code == 0 {
      expect outcome.stdout.contains("All departments") and outcome.stderr == ""
    } else {
      expect outcome.exit_code == if bytes.utf8() is none { 2 } else { 1 }
      expect outcome.stdout == "" and outcome.stderr.lines().size == 1
    }
  })
}
