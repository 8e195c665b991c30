// Files that are refused, and reads and writes that fail.
import server/scenarios { CommandResult, run_command, start_command, write_file }
import ../main { Files, mapped, mining, refusal, unmapped, with_files }

test "an endless loop is refused, even if nobody spends money on it" with scenarios {
  files = Files { purchases: "supplier,Steel,Power\nSteel,0,0\nPower,0,200\n" }
  with_files(files, () => {
    expect run_command("i p s")
      == refusal("p: the supply loops through \"Power\" never die away, or too slowly to tell")
  })
}

// A <- B <- C <- D weighs 9 kg. C is eliminated first, and B's need of D is too small for a float.
test "a table is refused if its solution could lose a chain by underflow" with scenarios {
  files = Files {
    industries: "industry,output,emissions_kg\nC,1,0\nA,1,0\nB,1,0\nD,1,5e157\n",
    purchases: "supplier,A,B,C,D\nA,,,,\nB,1e150,,,\nC,,1e-162,,\nD,,,2e-162,\n",
    spending: "department,industry,amount\nWorks,A,90000000000000000\n",
  }

  with_files(files, () => {
    expect run_command(each("i p s --tiers 1 --chains 0", "i p s"))
      == refusal("p: the table's numbers are too large to work with")
  })
}

test "a refund of more than a department spent is refused, whatever the others spent"
    with scenarios {
  spent = "department,industry,amount\nWorks,Steel,100\nDepot,Steel,500\nWorks,Steel,-100.01\n"
  with_files(mining(spent), () => {
    expect run_command("i p s") == refusal("s: \"Works\" got back more than it spent on \"Steel\"")
  })
}

test "a table that has lost its last row is refused, even if that row was empty" with scenarios {
  whole = mining("department,industry,amount\nWorks,Steel,100\n")
  files = Files { ..whole, purchases: whole.purchases.trim_suffix("Freight,,,,\n") }
  with_files(files, () => {
    expect run_command("i p s") == refusal("p: \"Freight\" has no row")
  })
}

test "other refusals name the file and the line, and print no report" with scenarios {
  (file, contents, message) = each(
    ("i", "{unmapped.industries}Steel,1,1", "i:4: \"Steel\" is listed twice"),
    ("p", "supplier,Steel,Power\nSteel,1,1", "p: \"Power\" has no row"),
    (
      "p",
      "supplier,Steel,Power\nSteel,0,1e300\nPower,0,0",
      "p: the table's numbers are too large to work with",
    ),
    ("s", "{unmapped.spending},Steel,1", "s:4: the department has no name"),
    (
      "s",
      "{unmapped.spending}Works,Steel,1000000000000000",
      "the footprint is over 1,000,000,000,000,000 kg, which is too large to count",
    ),
  )

  with_files(unmapped, () => {
    write_file(file, contents)
    expect run_command("i p s") == refusal(message)
  })
}

// Changes one byte of one file, or cuts the file short there.
test "damaged input gives a report or one message" (which: u8, position: u16, new_byte: u8?)
    with scenarios {
  (name, text) =
    [("i", unmapped.industries), ("p", unmapped.purchases), ("s", unmapped.spending)][which % 3]
  var bytes = copy text.bytes
  at = Int(position) % bytes.size
  if new_byte is some(byte) { bytes[at] = byte } else { bytes.truncate(at) }
  with_files(unmapped, () => {
    write_file(name, bytes)
    outcome = run_command("i p s")
    if outcome.exit_code == 0 {
      expect outcome.stdout.contains("All departments") and outcome.stderr == ""
    } else {
      expect outcome.exit_code == if bytes.utf8() is none { 2 } else { 1 }
      expect outcome.stdout == "" and outcome.stderr.lines().size == 1
    }
  })
}

test "a reader that goes away ends the tool with 141" with scenarios {
  with_files(unmapped, () => {
    process = start_command("i p s")
    process.close_output()
    expect process.wait_for_exit(1m) == 141
  })
}

test "whichever read or write fails, the tool gives the whole report or says why not"
    with scenarios {
  (files, arguments) = each((unmapped, "i p s"), (mapped, "i p s --map m"))
  with_files(files, () => {
    whole = run_command(arguments)
    outcome = simulate(() => run_command(arguments))
    match outcome.exit_code {
      2 => expect outcome.stdout == "" and outcome.stderr.lines().size == 1
      3 => expect outcome.stderr.starts_with("emissions: the report is incomplete")
      137 => expect whole.stdout.starts_with(outcome.stdout)  // The simulation killed it.
      else => expect outcome == whole
    }
  })
}
