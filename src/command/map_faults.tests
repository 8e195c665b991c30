// Refusals and warnings, with a map.
import random
import server/scenarios { CommandResult, run_command, write_file }
import ../examples
import ../main { Files, mapped, mining, peat, refusal, unmapped, with_files, words_of, write_files }

test "a fault in the map is refused with its line, even if the rule is unused" with scenarios {
  (category, rows, message) = each(
    (
      "Steel",
      "Fuel,Power,60\nMetal,Steel,100\nFuel,Steel,40.01\n",
      "m:4: the rule for \"Fuel\" comes to over 100 percent",
    ),
    ("Metal", "Fuel,Power,100\nMetal,Steal,100\n", "m:3: \"Steal\" isn't a listed industry"),
  )

  (ledger, map) =
    ("department,category,amount\nLab,{category},10\n", "category,industry,percent\n{rows}")
  with_files(peat(ledger, map), () => {
    expect run_command("i p s --map m --tiers 1 --chains 2") == refusal(message)
  })
}

test "an endless loop is refused, even if the map excludes everything" with scenarios {
  files = Files {
    ..peat(
      "department,category,amount\nLab,Wages,10\n",
      "category,industry,percent\nWages,(excluded),100\n",
    ),
    purchases: "supplier,Steel,Power,Peat\nSteel,,1000,\nPower,1000,,\nPeat,,,\n",
  }

  message = "p: the supply loops through \"Power\" never die away, or too slowly to tell"
  with_files(files, () => {
    expect run_command("i p s --map m --tiers 1 --chains 1") == refusal(message)
  })
}

test "the other refusals hold with a map, and it has to be there" with scenarios {
  with_files(mapped, () => {
    expect run_command("i p s") == refusal("s: the header has no column \"industry\"")
    expect run_command("i p s --map x")
      == CommandResult { exit_code: 2, stderr: "emissions: x: no such file or folder\n" }

    write_file("s", unmapped.spending)
    expect run_command("i p s --map m") == refusal("s: the header has no column \"category\"")
    write_file("s", "{mapped.spending},Metal,1")
    expect run_command("i p s --map m") == refusal("s:4: the department has no name")
    write_file("s", "{mapped.spending}Works,Steel,1000000000000000")
    expect run_command("i p s --map m")
      == refusal("the footprint is over 1,000,000,000,000,000 kg, which is too large to count")
  })
}

test "a missing map isn't done without, even if every category is an industry" with scenarios {
  with_files(mining("department,category,amount\nWorks,Steel,100\n"), () => {
    expect run_command("i p s --map missing.csv")
      == CommandResult { exit_code: 2, stderr: "emissions: missing.csv: no such file or folder\n" }
  })
}

test "a damaged map gives one message, or a report with all the money" (seed: u32) with scenarios {
  var rng = random.new(seed)
  bytes = examples.damaged(mapped.map, edit rng)
  with_files(mapped, () => {
    write_file("m", bytes)
    outcome = run_command("i p s --map m")
    if outcome.exit_code == 0 {
      expect words_of(outcome.stdout).contains("All categories -122,756.05 ")
    } else {
      expect outcome.exit_code == if bytes.utf8() is none { 2 } else { 1 }
      expect outcome.stdout == "" and outcome.stderr.lines().size == 1
    }
  })
}

test "a mistyped department in the map gets a warning, and the report stays" with scenarios {
  map = """
    category,industry,percent,department
    Utilities,Power,80,
    Utilities,Freight,20,
    Utilities,Power,90,works
    Utilities,Mining,10,works

    """

  stdout = """
    Supply chain emissions, in kg

    Department       Covered spending  Uncovered spending  Excluded spending  Listed chains  Remainder   Total
    Works                   10,000.00                0.00               0.00         27,200      4,600  31,800
    All departments         10,000.00                0.00               0.00         27,200      4,600  31,800

    Category         Spending    Covered  Uncovered  Excluded      kg
    Utilities       10,000.00  10,000.00       0.00      0.00  31,800
    All categories  10,000.00  10,000.00       0.00      0.00  31,800

    == Works ==

    Tier          Listed chains  Remainder   Total
    1                    24,000      1,400  25,400
    2 and beyond          3,200      3,200   6,400
    All tiers            27,200      4,600  31,800

        kg  Tier  Chain
    24,000     1  Power
     3,200     2  Power <- Mining
     4,600        Remainder
    31,800        Total

    Category         Spending    Covered  Uncovered  Excluded      kg
    Utilities       10,000.00  10,000.00       0.00      0.00  31,800
    All categories  10,000.00  10,000.00       0.00      0.00  31,800

    """

  stderr = "emissions: m:4: warning: no spending has the department \"works\"\n"
  files = mining("department,category,amount\nWorks,Utilities,10000\n", map)
  with_files(files, () => {
    expect run_command("i p s --map m --tiers 1 --chains 2") == CommandResult { stdout, stderr }
  })
}

test "rows that add up to zero still count, and a department is only warned of once"
    with scenarios {
  ledger = "department,category,amount\nWorks,Utilities,300\nWorks,Utilities,-300\n"
  map = """
    category,industry,percent,department
    Utilities,Power,100,Works
    Utilities,Power,50,Yard
    Rent,Freight,10,Yard

    """

  stderr = "emissions: m:3: warning: no spending has the department \"Yard\"\n"
  stdout = """
    Supply chain emissions, in kg

    Department       Covered spending  Uncovered spending  Excluded spending  Listed chains  Remainder  Total
    Works                        0.00                0.00               0.00              0          0      0
    All departments              0.00                0.00               0.00              0          0      0

    Category        Spending  Covered  Uncovered  Excluded  kg
    Utilities           0.00     0.00       0.00      0.00   0
    All categories      0.00     0.00       0.00      0.00   0

    == Works ==

    Tier          Listed chains  Remainder  Total
    1                         0          0      0
    2 and beyond              0          0      0
    All tiers                 0          0      0

    kg  Tier  Chain
     0        Remainder
     0        Total

    Category        Spending  Covered  Uncovered  Excluded  kg
    Utilities           0.00     0.00       0.00      0.00   0
    All categories      0.00     0.00       0.00      0.00   0

    """

  with_files(mining(ledger, map), () => {
    expect run_command("i p s --map m --tiers 1") == CommandResult { stdout, stderr }
  })
}

// The refusals come from each stage that follows the reading of the map.
test "each department in the map has spending or one warning, unless the run is refused" (seed: u32)
    with scenarios {
  var rng = random.new(seed)
  teams = ["Works", "works", "Depot", "Lab 2", "Büro"]
  var spent = "department,category,amount\n", spenders = Set<Text>()
  for _ in 0..rng.below(5) {
    team = teams[rng.below(teams.size)]
    spent.add(" {team},C{rng.below(3)},{rng.below(3) - 1}\n")
    spenders.add(team)
  }

  var map = "category,industry,percent,department\n", named = Set<Text>(), warnings = ""
  for row in 0..rng.below(12) {
    map.add("\n".repeat(rng.below(2)))
    (line, team) = (map.count("\n") + 1, teams.get(rng.below(teams.size + 1)) else "")
    map.add("C{row % 3},{["Steel", "Power", "Mining", "(excluded)"][row / 3]},10,{team} \n")
    if team != "" and named.add(team) and not spenders.has(team) {
      warnings.add("emissions: m:{line}: warning: no spending has the department \"{team}\"\n")
    }
  }

  files = mining(spent, map)
  refused = [
    Files { ..files, spending: "{spent},Steel,1\n" },
    Files { ..files, purchases: files.purchases.replace("400,500", "400,1000") },
    Files { ..files, spending: "{spent}Other,Steel,1000000000000000\n" },
  ][rng.below(3)]

  with_files(files, () => {
    outcome = run_command("i p s --map m")
    expect outcome.exit_code == 0 and outcome.stderr == warnings
    write_files(refused)
    failed = run_command("i p s --map m")
    expect failed.exit_code == 1 and failed.stderr.lines().size == 1
    expect not failed.stderr.contains("warning")
  })
}
