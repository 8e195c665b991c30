// These tests run the real main on a simulated machine.
import file_details
import random
import sim
import server/scenarios { CommandResult, main_host, run_command, start_command, wait, write_file }
import ./examples

// The contents of the files i, p, s and m.
data Files {
  industries: Text = "industry,output,emissions_kg\nSteel,100,200\nPower,200,600\n",
  purchases: Text = "supplier,Steel,Power\nSteel,,50\n\"Power\",50,0\n",
  spending: Text = "department,industry,amount\nWorks,Steel,700\nWorks,Tea,9.50\n",
  map: Text = "",
}

const unmapped = Files {}

const mapped = Files {
  spending: "department,category,amount\nWorks,Metal,700\nWorks,Refunds,-123456.05\n",
  map: "category,industry,percent,department\nMetal,Steel,50,\nMetal,Power,12.5,Works\n",
}

const mining_industries = """
  industry,output,emissions_kg
  Steel,1000,2000
  Power,1000,3000
  Mining,1000,1000
  Freight,1000,700

  """

const mining_purchases = """
  supplier,Steel,Power,Mining,Freight
  Steel,,,,
  Power,200,,,
  Mining,100,400,500,
  Freight,,,,

  """

fn mining(spending: Str, map: Str = "") -> Files {
  Files { industries: mining_industries, purchases: mining_purchases, spending, map }
}

fn Files.by_name(self) -> List<(Str, [u8])> {
  [("i", @industries.bytes), ("p", @purchases.bytes), ("s", @spending.bytes), ("m", @map.bytes)]
}

// Runs `scene` on a machine that has the tool and these files.
fn with_files(files: Files, scene: fn()) {
  scenarios.run(main, autostart: false, files: files.by_name(), scene)
}

fn write_files(files: Files) {
  for (name, contents) in files.by_name() { write_file(name, contents) }
}

fn refusal(message: Str) -> CommandResult {
  CommandResult { exit_code: 1, stderr: "emissions: {message}\n" }
}

test "a report, from the files to the page" with scenarios {
  expected = """
    Supply chain emissions, in kg

    Department       Covered spending  Uncovered spending  Listed chains  Remainder  Total
    Works                      700.00                9.50          2,450        350  2,800
    All departments            700.00                9.50          2,450        350  2,800

    == Works ==

    Tier          Listed chains  Remainder  Total
    1                     1,400          0  1,400
    2 and beyond          1,050        350  1,400
    All tiers             2,450        350  2,800

       kg  Tier  Chain
    1,400     1  Steel
    1,050     2  Steel <- Power
      350        Remainder
    2,800        Total

    Uncovered spending  Amount
    Tea                   9.50

    """

  with_files(unmapped, () => {
    expect run_command("i p s --tiers 1 --chains 2") == CommandResult { stdout: expected }
  })
}

test "tables in thousands give the same report" with scenarios {
  with_files(unmapped, () => {
    in_ones = run_command("i p s --chains 3")
    write_file("i", "industry,output,emissions_kg\nSteel,0.1,200\nPower,0.2,600\n")
    write_file("p", "supplier,Steel,Power\nSteel,0,0.05\nPower,0.05,0\n")
    expect run_command("i p s --chains 3 --unit 1000") == in_ones
  })
}

test "columns that aren't used may share a name" with scenarios {
  (file, contents) = each(
    ("i", "industry,output,unit,emissions_kg,unit\nSteel,100,EUR,200,kg\nPower,200,EUR,600,kg\n"),
    ("s", "department,Code,industry,code,amount\nWorks,7,Steel,24,700\nWorks,7,Tea,,9.50\n"),
  )

  with_files(unmapped, () => {
    without = run_command("i p s")
    write_file(file, contents)
    expect run_command("i p s") == without
  })
}

test "the page has as many chains as were asked for, even if that's a thousand" with scenarios {
  files = Files {
    purchases: "supplier,Steel,Power\nSteel,25,50\nPower,25,50\n",
    spending: "department,industry,amount\nWorks,Steel,1000000000\n",
  }

  with_files(files, () => {
    page = run_command("i p s --chains 1000").stdout
    expect page.lines().count(line => line.contains("  Steel")) == 1000
  })
}

test "a company that spent nothing has a footprint of nothing" with scenarios {
  files = Files { spending: "department,industry,amount\n" }
  with_files(files, () => {
    expect run_command("i p s").stdout
      .words()
      .list()
      .join(" ")
      .ends_with("All departments 0.00 0.00 0 0 0")
  })
}

test "an endless loop is refused, even if nobody spends money on it" with scenarios {
  files = Files { purchases: "supplier,Steel,Power\nSteel,0,0\nPower,0,200\n" }
  with_files(files, () => {
    expect run_command("i p s")
      == refusal("p: the supply loops through \"Power\" never die away, or too slowly to tell")
  })
}

test "other refusals name the file and the line, and print no report" with scenarios {
  (file, contents, message) = each(
    ("i", "{unmapped.industries}Steel,1,1", "i:4: \"Steel\" is listed twice"),
    ("p", "supplier,Steel,Power\nSteel,1,1", "p: \"Power\" has no row"),
    (
      "p",
      "supplier,Steel,Power\nSteel,0,1e300\nPower,0,0",
      "p: the table's numbers are too large to work with",
    ),
    ("s", "{unmapped.spending},Steel,1", "s:4: the department has no name"),
    (
      "s",
      "{unmapped.spending}Works,Steel,1000000000000000",
      "the footprint is over 1,000,000,000,000,000 kg, which is too large to count",
    ),
  )

  with_files(unmapped, () => {
    write_file(file, contents)
    expect run_command("i p s") == refusal(message)
  })
}

// A <- B <- C <- D weighs 9 kg. C is eliminated first, and B's need of D is too small for a float.
test "a table is refused if its solution could lose a chain by underflow" with scenarios {
  files = Files {
    industries: "industry,output,emissions_kg\nC,1,0\nA,1,0\nB,1,0\nD,1,5e157\n",
    purchases: "supplier,A,B,C,D\nA,,,,\nB,1e150,,,\nC,,1e-162,,\nD,,,2e-162,\n",
    spending: "department,industry,amount\nWorks,A,90000000000000000\n",
  }

  with_files(files, () => {
    expect run_command(each("i p s --tiers 1 --chains 0", "i p s"))
      == refusal("p: the table's numbers are too large to work with")
  })
}

test "a wrong command line, or a file that can't be read, exits with 2" with scenarios {
  with_files(unmapped, () => {
    expect run_command("i p x")
      == CommandResult { exit_code: 2, stderr: "emissions: x: no such file or folder\n" }
    for arguments in ["i p", "i p s --tiers 0", "i p s --chains -1", "i p s --unit 0"] {
      expect run_command(arguments).exit_code == 2
    }
  })
}

test "a reader that goes away ends the tool with 141" with scenarios {
  with_files(unmapped, () => {
    process = start_command("i p s")
    process.close_output()
    expect process.wait_for_exit(1m) == 141
  })
}

test "whichever read or write fails, the tool gives the whole report or says why not"
    with scenarios {
  (files, arguments) = each((unmapped, "i p s"), (mapped, "i p s --map m"))
  with_files(files, () => {
    whole = run_command(arguments)
    outcome = simulate(() => run_command(arguments))
    match outcome.exit_code {
      2 => expect outcome.stdout == "" and outcome.stderr.lines().size == 1
      3 => expect outcome.stderr.starts_with("emissions: the report is incomplete")
      137 => expect whole.stdout.starts_with(outcome.stdout)  // The simulation killed it.
      else => expect outcome == whole
    }
  })
}

// How a writer leaves a file. A `backdated` one has its old size, and its old time too.
type Change = overwritten | backdated | cut_short | emptied | grown | not_utf8

fn change_file(name: Str, change: Change) {
  path = system.any_path(name)
  main_host().run_function(() => {
    file = io.open_to_write(path)
    was = file_details.metadata_of(file)
    digit = io.read(path).find_last('5') else io.read(path).find_last('6') else panic("it's there")
    match change {
      :overwritten | :backdated => file.write_at(digit, "4")
      :cut_short => file.resize(digit)
      :emptied => file.resize(0)
      :grown => file.add("Tea,")
      :not_utf8 => file.write_at(digit, [0xff])
    }

    if change is :backdated { file_details.set_times(path, was.modified, was.accessed) }
  })
}

// Runs the command once for each of its file operations, with `interfere` just before that one.
// Returns each outcome, and whether the tool had a file open at that point. The last run ends
// before it's disturbed.
fn outcomes_during(
  arguments: Str,
  files: Files,
  interfere: concurrent fn(),
) -> List<(CommandResult, Bool)> {
  var outcomes = List<(CommandResult, Bool)>()
  loop {
    write_files(files)
    wait(1s)
    (outcome, is_open) = sim.pause_at_file_operation(
      outcomes.size + 1,
      1m,
      () => run_command(arguments),
      _ => {
        is_open = main_host().edit_disk(disk => disk.open_count() > 0)
        interfere()
        is_open
      },
    )

    outcomes.push((outcome, is_open else false))
    if is_open is none { return outcomes }
  }
}

fn stages_of(outcomes: [(CommandResult, Bool)]) -> List<CommandResult> {
  var stages = outcomes.map(((outcome, _)) => outcome)
  stages.dedup()
  stages
}

fn changed(name: Str) -> CommandResult {
  stderr = "emissions: {name}: the file changed while it was being read\n"
  CommandResult { exit_code: 2, stderr }
}

// A header of two lines makes the quick reader give up, so that file is read twice.
const noted_spending = "department,industry,amount,\"a\nb\"\nWorks,Steel,750,\n"
const noted_ledger = "department,category,amount,\"a\nb\"\nWorks,Metal,750,\n"
const noted_purchases = "\"a\nb\",Steel,Power\nSteel,,50\nPower,50,0\n"
const ledger_and_map = "department,category,amount,industry,percent\nWorks,Metal,700,Steel,50\n"

test "a change to a file is refused, from its first reading to the end of its last" with scenarios {
  (files, arguments, name) = each(
    (unmapped, "i p s", "i"),
    (unmapped, "i p s", "p"),
    (Files { purchases: noted_purchases }, "i p s", "p"),
    (unmapped, "i p s", "s"),
    (Files { spending: noted_spending }, "i p s", "s"),
    (mapped, "i p s --map m", "s"),
    (Files { ..mapped, spending: noted_ledger }, "i p s --map m", "s"),
    (mapped, "i p s --map m", "m"),
    (Files { spending: ledger_and_map }, "i p s --map s", "s"),
  )

  change = each(Change.all)
  with_files(files, () => {
    before = run_command(arguments)
    change_file(name, change)
    after = run_command(arguments)
    expect before.exit_code == 0 and after != before

    outcomes = outcomes_during(arguments, files, () => change_file(name, change))
    expect stages_of(outcomes) == [after, changed(name), before]

    // The refusals begin before the file is open, so no reading saw the change and went on.
    first_refused = outcomes.first_where(((outcome, _)) => outcome != after)
    expect first_refused == (changed(name), false)
  })
}

// The quick reader learns the file's size and its columns before it reads the rows.
test "spending that's rewritten while it's read isn't mixed with what was there" with scenarios {
  reordered = "industry,department,amount\nPower,Office,20\n"
  with_files(unmapped, () => {
    before = run_command("i p s")
    write_file("s", reordered)
    after = run_command("i p s")

    outcomes = outcomes_during("i p s", unmapped, () => write_file("s", reordered))
    expect stages_of(outcomes) == [after, changed("s"), before]
  })
}

test "a file that's renamed over or removed is only refused if it has yet to be opened"
    with scenarios {
  (contents, is_removed) = (each(unmapped.spending, noted_spending), each(false, true))
  files = Files { spending: contents }
  with_files(files, () => {
    before = run_command("i p s")
    unlink_spending(is_removed)
    after = run_command("i p s")

    outcomes = outcomes_during("i p s", files, () => unlink_spending(is_removed))
    expect stages_of(outcomes) == [after, changed("s"), before]
    expect outcomes.has((changed("s"), true)) == (contents == noted_spending)
  })
}

fn unlink_spending(is_removed: Bool) {
  main_host().run_function(() => {
    if is_removed { io.remove("s") } else { io.save("s", "{unmapped.spending}Works,Power,1\n") }
  })
}

// Changes one byte of one file, or cuts the file short there.
test "damaged input gives a report or one message" (which: u8, position: u16, new_byte: u8?)
    with scenarios {
  (name, text) =
    [("i", unmapped.industries), ("p", unmapped.purchases), ("s", unmapped.spending)][which % 3]
  var bytes = copy text.bytes
  at = Int(position) % bytes.size
  if new_byte is some(byte) { bytes[at] = byte } else { bytes.truncate(at) }
  with_files(unmapped, () => {
    write_file(name, bytes)
    outcome = run_command("i p s")
    if outcome.exit_code == 0 {
      expect outcome.stdout.contains("All departments") and outcome.stderr == ""
    } else {
      expect outcome.exit_code == if bytes.utf8() is none { 2 } else { 1 }
      expect outcome.stdout == "" and outcome.stderr.lines().size == 1
    }
  })
}

// Peat has no output.
fn peat(spending: Str, map: Str) -> Files {
  Files {
    industries: "industry,output,emissions_kg\nSteel,1000,200000\nPower,1000,500000\nPeat,0,0\n",
    purchases: "supplier,Steel,Power,Peat\nSteel,,100,\nPower,300,,\nPeat,,,\n",
    spending,
    map,
  }
}

test "a report with a map, from the files to the page" with scenarios {
  listed = """
    industry,output,emissions_kg
    Steel,40000000,52000000
    Power,60000000,150000000
    Mining,25000000,17500000
    Freight,50000000,35000000
    Machinery,80000000,4000000
    Services,200000000,4000000

    """

  table = """
    supplier,Steel,Power,Mining,Freight,Machinery,Services
    Steel,4000000,1800000,1000000,500000,20000000,
    Power,6000000,3000000,3000000,1000000,3200000,6000000
    Mining,8000000,12000000,1250000,,,
    Freight,2400000,1800000,2000000,5000000,4000000,4000000
    Machinery,1200000,3000000,2500000,4000000,9600000,2000000
    Services,2000000,4200000,2000000,7500000,12000000,40000000

    """

  ledger = """
    department,category,amount
    Workshop,Raw materials,120000
    Workshop,Utilities,30000
    Workshop,Wages,410000
    Workshop,Raw materials,-4500.50
    Workshop,Freight,9000
    Office,Utilities,8000
    Office,Rent,240000
    Office,Catering,12750.25
    Office,Wages,655000

    """

  map = """
    category,industry,percent,department
    Raw materials,Steel,80,
    Raw materials,Mining,12.5,
    Utilities,Power,70,
    Utilities,Services,30,
    Utilities,Power,100,Workshop
    Rent,Services,85,
    Rent,(excluded),15,
    Wages,(excluded),100,
    Travel,Freight,100,

    """

  stdout = """
    Supply chain emissions, in kg

    Department       Covered spending  Uncovered spending  Excluded spending  Listed chains  Remainder    Total
    Workshop               145,837.04            8,662.46         410,000.00        229,770    113,392  343,162
    Office                 212,000.00           12,750.25         691,000.00         33,608     20,527   54,135
    All departments        357,837.04           21,412.71       1,101,000.00        263,378    133,919  397,297

    Category            Spending     Covered  Uncovered      Excluded       kg
    Raw materials     115,499.50  106,837.04   8,662.46          0.00  241,183
    Utilities          38,000.00   38,000.00       0.00          0.00  110,886
    Rent              240,000.00  204,000.00       0.00     36,000.00   36,332
    Freight             9,000.00    9,000.00       0.00          0.00    8,896
    Catering           12,750.25        0.00  12,750.25          0.00        0
    Wages           1,065,000.00        0.00       0.00  1,065,000.00        0
    All categories  1,480,249.75  357,837.04  21,412.71  1,101,000.00  397,297

    == Workshop ==

    Tier          Listed chains  Remainder    Total
    1                   195,120     16,406  211,526
    2                    34,650     46,677   81,327
    3 and beyond              0     50,309   50,309
    All tiers           229,770    113,392  343,162

         kg  Tier  Chain
    120,120     1  Steel
     75,000     1  Power
     34,650     2  Steel <- Power
    113,392        Remainder
    343,162        Total

    Category          Spending     Covered  Uncovered    Excluded       kg
    Raw materials   115,499.50  106,837.04   8,662.46        0.00  241,183
    Utilities        30,000.00   30,000.00       0.00        0.00   93,083
    Freight           9,000.00    9,000.00       0.00        0.00    8,896
    Wages           410,000.00        0.00       0.00  410,000.00        0
    All categories  564,499.50  145,837.04   8,662.46  410,000.00  343,162

    == Office ==

    Tier          Listed chains  Remainder   Total
    1                    18,128          0  18,128
    2                    15,480      5,660  21,140
    3 and beyond              0     14,867  14,867
    All tiers            33,608     20,527  54,135

        kg  Tier  Chain
    15,480     2  Services <- Power
    14,000     1  Power
     4,128     1  Services
    20,527        Remainder
    54,135        Total

    Category          Spending     Covered  Uncovered    Excluded      kg
    Rent            240,000.00  204,000.00       0.00   36,000.00  36,332
    Utilities         8,000.00    8,000.00       0.00        0.00  17,803
    Catering         12,750.25        0.00  12,750.25        0.00       0
    Wages           655,000.00        0.00       0.00  655,000.00       0
    All categories  915,750.25  212,000.00  12,750.25  691,000.00  54,135

    """

  files = Files { industries: listed, purchases: table, spending: ledger, map }
  with_files(files, () => {
    expect run_command("i p s --map m --tiers 2 --chains 3") == CommandResult { stdout }
  })
}

test "rows are added up before they're split, and ties for a cent go by the map" with scenarios {
  ledger = """
    department,category,amount
    A,Halves,0.01
    A,Halves,0.01
    A,Halves,0.01
    B,Part,0.01
    C,Thirds,0.05

    """

  map = """
    Percent,Industry,note,Category
    50,Power,,Halves
    50,Steel,,Part
    33.33,(excluded),,Thirds
    50,Steel,,Halves
    33.34,Power,,Thirds

    """

  stdout = """
    Supply chain emissions, in kg

    Department       Covered spending  Uncovered spending  Excluded spending  Listed chains  Remainder  Total
    A                            0.03                0.00               0.00             10          4     14
    B                            0.01                0.00               0.00              2          2      4
    C                            0.02                0.01               0.02             10          1     11
    All departments              0.06                0.01               0.02             22          7     29

    Category        Spending  Covered  Uncovered  Excluded  kg
    Halves              0.03     0.03       0.00      0.00  14
    Thirds              0.05     0.02       0.01      0.02  11
    Part                0.01     0.01       0.00      0.00   4
    All categories      0.09     0.06       0.01      0.02  29

    == A ==

    Tier          Listed chains  Remainder  Total
    1                        10          2     12
    2 and beyond              0          2      2
    All tiers                10          4     14

    kg  Tier  Chain
    10     1  Power
     4        Remainder
    14        Total

    Category        Spending  Covered  Uncovered  Excluded  kg
    Halves              0.03     0.03       0.00      0.00  14
    All categories      0.03     0.03       0.00      0.00  14

    == B ==

    Tier          Listed chains  Remainder  Total
    1                         2          0      2
    2 and beyond              0          2      2
    All tiers                 2          2      4

    kg  Tier  Chain
     2     1  Steel
     2        Remainder
     4        Total

    Category        Spending  Covered  Uncovered  Excluded  kg
    Part                0.01     0.01       0.00      0.00   4
    All categories      0.01     0.01       0.00      0.00   4

    == C ==

    Tier          Listed chains  Remainder  Total
    1                        10          0     10
    2 and beyond              0          1      1
    All tiers                10          1     11

    kg  Tier  Chain
    10     1  Power
     1        Remainder
    11        Total

    Category        Spending  Covered  Uncovered  Excluded  kg
    Thirds              0.05     0.02       0.01      0.02  11
    All categories      0.05     0.02       0.01      0.02  11

    """

  with_files(peat(ledger, map), () => {
    expect run_command("i p s --map m --tiers 1 --chains 1") == CommandResult { stdout }
  })
}

test "refunds, idle industries and blank categories, with a map" with scenarios {
  ledger = """
    department,category,amount
    Plant,Steel,10
    Plant,Metal,20
    Plant,Returns,-25
    Plant,Fuel,8
    Plant,,3
    Plant,Deposit,40
    Plant,Deposit,-40
    Shop,Returns,5
    Shop,Power,-70

    """

  map = """
    category,industry,percent
    Steel,Power,100
    Metal,Steel,100
    Returns,Steel,100
    Fuel,Peat,75
    Fuel,Power,25

    """

  stdout = """
    Supply chain emissions, in kg

    Department       Covered spending  Uncovered spending  Excluded spending  Listed chains  Remainder   Total
    Plant                       32.00                9.00             -25.00         10,000      3,649  13,649
    Shop                         5.00                0.00             -70.00          1,750         54   1,804
    All departments             37.00                9.00             -95.00         11,750      3,703  15,453

    Category             Spending  Covered  Uncovered  Excluded      kg
    Metal                   20.00    20.00       0.00      0.00   7,216
    Steel                   10.00    10.00       0.00      0.00   5,361
    Returns                -20.00     5.00       0.00    -25.00   1,804
    Fuel                     8.00     2.00       6.00      0.00   1,072
    (no category given)      3.00     0.00       3.00      0.00       0
    Deposit                  0.00     0.00       0.00      0.00       0
    Power                  -70.00     0.00       0.00    -70.00       0
    All categories         -49.00    37.00       9.00    -95.00  15,453

    == Plant ==

    Tier          Listed chains  Remainder   Total
    1                    10,000          0  10,000
    2 and beyond              0      3,649   3,649
    All tiers            10,000      3,649  13,649

        kg  Tier  Chain
     6,000     1  Power
     4,000     1  Steel
     3,649        Remainder
    13,649        Total

    Category             Spending  Covered  Uncovered  Excluded      kg
    Metal                   20.00    20.00       0.00      0.00   7,216
    Steel                   10.00    10.00       0.00      0.00   5,361
    Fuel                     8.00     2.00       6.00      0.00   1,072
    (no category given)      3.00     0.00       3.00      0.00       0
    Deposit                  0.00     0.00       0.00      0.00       0
    Returns                -25.00     0.00       0.00    -25.00       0
    All categories          16.00    32.00       9.00    -25.00  13,649

    == Shop ==

    Tier          Listed chains  Remainder  Total
    1                     1,000          0  1,000
    2 and beyond            750         54    804
    All tiers             1,750         54  1,804

       kg  Tier  Chain
    1,000     1  Steel
      750     2  Steel <- Power
       54        Remainder
    1,804        Total

    Category        Spending  Covered  Uncovered  Excluded     kg
    Returns             5.00     5.00       0.00      0.00  1,804
    Power             -70.00     0.00       0.00    -70.00      0
    All categories    -65.00     5.00       0.00    -70.00  1,804

    """

  with_files(peat(ledger, map), () => {
    expect run_command("i p s --map m --tiers 1 --chains 2") == CommandResult { stdout }
  })
}

test "categories are rounded by largest remainder" with scenarios {
  ledger = """
    department,category,amount
    Lab,Wire,1.14
    Lab,Bolts,1.06
    Lab,Nails,1.19
    Lab,Tax,5

    """

  map = """
    category,industry,percent
    Wire,Steel,100
    Bolts,Steel,100
    Nails,Steel,100
    Tax,(excluded),100

    """

  stdout = """
    Supply chain emissions, in kg

    Department       Covered spending  Uncovered spending  Excluded spending  Listed chains  Remainder  Total
    Lab                          3.39                0.00               5.00            678        545  1,223
    All departments              3.39                0.00               5.00            678        545  1,223

    Category        Spending  Covered  Uncovered  Excluded     kg
    Nails               1.19     1.19       0.00      0.00    429
    Wire                1.14     1.14       0.00      0.00    411
    Bolts               1.06     1.06       0.00      0.00    383
    Tax                 5.00     0.00       0.00      5.00      0
    All categories      8.39     3.39       0.00      5.00  1,223

    == Lab ==

    Tier          Listed chains  Remainder  Total
    1                       678          0    678
    2 and beyond              0        545    545
    All tiers               678        545  1,223

       kg  Tier  Chain
      678     1  Steel
      545        Remainder
    1,223        Total

    Category        Spending  Covered  Uncovered  Excluded     kg
    Nails               1.19     1.19       0.00      0.00    429
    Wire                1.14     1.14       0.00      0.00    411
    Bolts               1.06     1.06       0.00      0.00    383
    Tax                 5.00     0.00       0.00      5.00      0
    All categories      8.39     3.39       0.00      5.00  1,223

    """

  with_files(peat(ledger, map), () => {
    expect run_command("i p s --map m --tiers 1 --chains 1") == CommandResult { stdout }
  })
}

test "a fault in the map is refused with its line, even if the rule is unused" with scenarios {
  (category, rows, message) = each(
    (
      "Steel",
      "Fuel,Power,60\nMetal,Steel,100\nFuel,Steel,40.01\n",
      "m:4: the rule for \"Fuel\" comes to over 100 percent",
    ),
    ("Metal", "Fuel,Power,100\nMetal,Steal,100\n", "m:3: \"Steal\" isn't a listed industry"),
  )

  (ledger, map) =
    ("department,category,amount\nLab,{category},10\n", "category,industry,percent\n{rows}")
  with_files(peat(ledger, map), () => {
    expect run_command("i p s --map m --tiers 1 --chains 2") == refusal(message)
  })
}

test "an endless loop is refused, even if the map excludes everything" with scenarios {
  files = Files {
    ..peat(
      "department,category,amount\nLab,Wages,10\n",
      "category,industry,percent\nWages,(excluded),100\n",
    ),
    purchases: "supplier,Steel,Power,Peat\nSteel,,1000,\nPower,1000,,\nPeat,,,\n",
  }

  message = "p: the supply loops through \"Power\" never die away, or too slowly to tell"
  with_files(files, () => {
    expect run_command("i p s --map m --tiers 1 --chains 1") == refusal(message)
  })
}

test "a huge footprint with a tiny last tier is answered" with scenarios {
  stdout = """
    Supply chain emissions, in kg

    Department             Covered spending  Uncovered spending        Listed chains  Remainder                Total
    D                100,000,000,000,000.00                0.00  100,000,000,000,001          0  100,000,000,000,001
    All departments  100,000,000,000,000.00                0.00  100,000,000,000,001          0  100,000,000,000,001

    == D ==

    Tier                Listed chains  Remainder                Total
    1             100,000,000,000,000          0  100,000,000,000,000
    2 and beyond                    1          0                    1
    All tiers     100,000,000,000,001          0  100,000,000,000,001

                     kg  Tier  Chain
    100,000,000,000,000     1  A
                      1     2  A <- B
                      0        Remainder
    100,000,000,000,001        Total

    """

  files = Files {
    industries: "industry,output,emissions_kg\nA,1,1\nB,1,1\n",
    purchases: "supplier,A,B\nA,,\nB,6e-15,\n",
    spending: "department,industry,amount\nD,A,100000000000000\n",
  }

  with_files(files, () => {
    expect run_command("i p s --tiers 1") == CommandResult { stdout }
  })
}

fn words_of(page: Str) -> Text { page.words().list().join(" ") }

test "a large refund is shown with its sign and its commas" with scenarios {
  with_files(mapped, () => {
    page = words_of(run_command("i p s --map m").stdout)
    expect page.contains("All departments 87.50 612.50 -123,456.05 ")
    expect page.ends_with("All categories -122,756.05 87.50 612.50 -123,456.05 350")
  })
}

test "a ledger with no rows still has the map's columns and table" with scenarios {
  files = Files { ..mapped, spending: "department,category,amount\n" }
  with_files(files, () => {
    expect words_of(run_command("i p s --map m").stdout).ends_with(
      "All departments 0.00 0.00 0.00 0 0 0 Category Spending Covered Uncovered Excluded kg "
        + "All categories 0.00 0.00 0.00 0.00 0"
    )
  })
}

test "a category's name can't add a line to the report, or move the cursor" with scenarios {
  files = Files { ..mapped, spending: "department,category,amount\nWorks,\"A\n\u{1b}[2J\",1\n" }
  with_files(files, () => {
    page = run_command("i p s --map m").stdout
    expect page.contains("[2J") and not page.contains("A\n") and not page.contains("\u{1b}")
  })
}

test "the other refusals hold with a map, and it has to be there" with scenarios {
  with_files(mapped, () => {
    expect run_command("i p s") == refusal("s: the header has no column \"industry\"")
    expect run_command("i p s --map x")
      == CommandResult { exit_code: 2, stderr: "emissions: x: no such file or folder\n" }

    write_file("s", unmapped.spending)
    expect run_command("i p s --map m") == refusal("s: the header has no column \"category\"")
    write_file("s", "{mapped.spending},Metal,1")
    expect run_command("i p s --map m") == refusal("s:4: the department has no name")
    write_file("s", "{mapped.spending}Works,Steel,1000000000000000")
    expect run_command("i p s --map m")
      == refusal("the footprint is over 1,000,000,000,000,000 kg, which is too large to count")
  })
}

test "a damaged map gives one message, or a report with all the money" (seed: u32) with scenarios {
  var rng = random.new(seed)
  bytes = examples.damaged(mapped.map, edit rng)
  with_files(mapped, () => {
    write_file("m", bytes)
    outcome = run_command("i p s --map m")
    if outcome.exit_code == 0 {
      expect words_of(outcome.stdout).contains("All categories -122,756.05 ")
    } else {
      expect outcome.exit_code == if bytes.utf8() is none { 2 } else { 1 }
      expect outcome.stdout == "" and outcome.stderr.lines().size == 1
    }
  })
}

const two_departments = """
  department,industry,amount
  Works,Steel,10000
  Works,Power,4000
  Depot,Steel,5000
  Depot,Power,2000

  """

// The report has to be `expected` with --company, and without it just that less the one section.
fn expect_with_and_without_company(arguments: Str, expected: Str) {
  [before, rest] = expected.split_text("\n== All departments ==\n").list() else panic("it's there")
  after = rest[(rest.find_bytes("\n== ") else rest.size)..]
  expect run_command("{arguments} --company") == CommandResult { stdout: expected }
  expect run_command(arguments) == CommandResult { stdout: before + after }
}

test "a chain that two departments bought is one chain of the company's" with scenarios {
  expected = """
    Supply chain emissions, in kg

    Department       Covered spending  Uncovered spending  Listed chains  Remainder   Total
    Works                   14,000.00                0.00         38,000      6,800  44,800
    Depot                    7,000.00                0.00         19,000      3,400  22,400
    All departments         21,000.00                0.00         57,000     10,200  67,200

    == All departments ==

    Tier          Listed chains  Remainder   Total
    1                    48,000          0  48,000
    2                     9,000      3,900  12,900
    3 and beyond              0      6,300   6,300
    All tiers            57,000     10,200  67,200

        kg  Tier  Chain
    30,000     1  Steel
    18,000     1  Power
     9,000     2  Steel <- Power
    10,200        Remainder
    67,200        Total

    == Works ==

    Tier          Listed chains  Remainder   Total
    1                    32,000          0  32,000
    2                     6,000      2,600   8,600
    3 and beyond              0      4,200   4,200
    All tiers            38,000      6,800  44,800

        kg  Tier  Chain
    20,000     1  Steel
    12,000     1  Power
     6,000     2  Steel <- Power
     6,800        Remainder
    44,800        Total

    == Depot ==

    Tier          Listed chains  Remainder   Total
    1                    16,000          0  16,000
    2                     3,000      1,300   4,300
    3 and beyond              0      2,100   2,100
    All tiers            19,000      3,400  22,400

        kg  Tier  Chain
    10,000     1  Steel
     6,000     1  Power
     3,000     2  Steel <- Power
     3,400        Remainder
    22,400        Total

    """

  with_files(mining(two_departments), () => {
    expect_with_and_without_company("i p s --tiers 2 --chains 3", expected)
  })
}

test "the company's chains are its own heaviest, and the summary's are the departments'"
    with scenarios {
  spent = """
    department,industry,amount
    Depot,Freight,20000
    Works,Steel,10000
    Office,Power,5000
    Office,Catering,812.40

    """

  expected = """
    Supply chain emissions, in kg

    Department       Covered spending  Uncovered spending  Listed chains  Remainder   Total
    Depot                   20,000.00                0.00         14,000          0  14,000
    Works                   10,000.00                0.00         26,000      3,600  29,600
    Office                   5,000.00              812.40         17,000      2,000  19,000
    All departments         35,000.00              812.40         57,000      5,600  62,600

    == All departments ==

    Tier          Listed chains  Remainder   Total
    1                    35,000     14,000  49,000
    2                         0      9,000   9,000
    3 and beyond              0      4,600   4,600
    All tiers            35,000     27,600  62,600

        kg  Tier  Chain
    20,000     1  Steel
    15,000     1  Power
    27,600        Remainder
    62,600        Total

    == Depot ==

    Tier          Listed chains  Remainder   Total
    1                    14,000          0  14,000
    2                         0          0       0
    3 and beyond              0          0       0
    All tiers            14,000          0  14,000

        kg  Tier  Chain
    14,000     1  Freight
         0        Remainder
    14,000        Total

    == Works ==

    Tier          Listed chains  Remainder   Total
    1                    20,000          0  20,000
    2                     6,000      1,000   7,000
    3 and beyond              0      2,600   2,600
    All tiers            26,000      3,600  29,600

        kg  Tier  Chain
    20,000     1  Steel
     6,000     2  Steel <- Power
     3,600        Remainder
    29,600        Total

    == Office ==

    Tier          Listed chains  Remainder   Total
    1                    15,000          0  15,000
    2                     2,000          0   2,000
    3 and beyond              0      2,000   2,000
    All tiers            17,000      2,000  19,000

        kg  Tier  Chain
    15,000     1  Power
     2,000     2  Power <- Mining
     2,000        Remainder
    19,000        Total

    Uncovered spending  Amount
    Catering            812.40

    """

  with_files(mining(spent), () => {
    expect_with_and_without_company("i p s --tiers 2 --chains 2", expected)
  })
}

test "with a map, the company's section follows its categories" with scenarios {
  spent = """
    department,category,amount
    Works,Utilities,10000
    Works,Wages,50000
    Office,Utilities,5000
    Office,Rebates,-300

    """

  map = """
    category,industry,percent,department
    Utilities,Power,80,
    Utilities,Freight,20,
    Utilities,Power,100,Works
    Wages,(excluded),100,

    """

  expected = """
    Supply chain emissions, in kg

    Department       Covered spending  Uncovered spending  Excluded spending  Listed chains  Remainder   Total
    Works                   10,000.00                0.00          50,000.00         34,000      4,000  38,000
    Office                   5,000.00                0.00            -300.00         13,600      2,300  15,900
    All departments         15,000.00                0.00          49,700.00         47,600      6,300  53,900

    Category         Spending    Covered  Uncovered   Excluded      kg
    Utilities       15,000.00  15,000.00       0.00       0.00  53,900
    Rebates           -300.00       0.00       0.00    -300.00       0
    Wages           50,000.00       0.00       0.00  50,000.00       0
    All categories  64,700.00  15,000.00       0.00  49,700.00  53,900

    == All departments ==

    Tier          Listed chains  Remainder   Total
    1                    42,000        700  42,700
    2                     5,600          0   5,600
    3 and beyond              0      5,600   5,600
    All tiers            47,600      6,300  53,900

        kg  Tier  Chain
    42,000     1  Power
     5,600     2  Power <- Mining
     6,300        Remainder
    53,900        Total

    == Works ==

    Tier          Listed chains  Remainder   Total
    1                    30,000          0  30,000
    2                     4,000          0   4,000
    3 and beyond              0      4,000   4,000
    All tiers            34,000      4,000  38,000

        kg  Tier  Chain
    30,000     1  Power
     4,000     2  Power <- Mining
     4,000        Remainder
    38,000        Total

    Category         Spending    Covered  Uncovered   Excluded      kg
    Utilities       10,000.00  10,000.00       0.00       0.00  38,000
    Wages           50,000.00       0.00       0.00  50,000.00       0
    All categories  60,000.00  10,000.00       0.00  50,000.00  38,000

    == Office ==

    Tier          Listed chains  Remainder   Total
    1                    12,000        700  12,700
    2                     1,600          0   1,600
    3 and beyond              0      1,600   1,600
    All tiers            13,600      2,300  15,900

        kg  Tier  Chain
    12,000     1  Power
     1,600     2  Power <- Mining
     2,300        Remainder
    15,900        Total

    Category        Spending   Covered  Uncovered  Excluded      kg
    Utilities       5,000.00  5,000.00       0.00      0.00  15,900
    Rebates          -300.00      0.00       0.00   -300.00       0
    All categories  4,700.00  5,000.00       0.00   -300.00  15,900

    """

  with_files(mining(spent, map), () => {
    expect_with_and_without_company("i p s --map m --tiers 2 --chains 2", expected)
  })
}

test "the company's section is there with one department, and has no uncovered spending"
    with scenarios {
  spent = """
    department,industry,amount
    Works,Mining,9000
    Works,Mining,-1000
    Works,Sundries,45.10

    """

  expected = """
    Supply chain emissions, in kg

    Department       Covered spending  Uncovered spending  Listed chains  Remainder   Total
    Works                    8,000.00               45.10         15,000      1,000  16,000
    All departments          8,000.00               45.10         15,000      1,000  16,000

    == All departments ==

    Tier          Listed chains  Remainder   Total
    1                     8,000          0   8,000
    2 and beyond          7,000      1,000   8,000
    All tiers            15,000      1,000  16,000

        kg  Tier  Chain
     8,000     1  Mining
     4,000     2  Mining <- Mining
     2,000     3  Mining <- Mining <- Mining
     1,000     4  Mining <- Mining <- Mining <- Mining
     1,000        Remainder
    16,000        Total

    == Works ==

    Tier          Listed chains  Remainder   Total
    1                     8,000          0   8,000
    2 and beyond          7,000      1,000   8,000
    All tiers            15,000      1,000  16,000

        kg  Tier  Chain
     8,000     1  Mining
     4,000     2  Mining <- Mining
     2,000     3  Mining <- Mining <- Mining
     1,000     4  Mining <- Mining <- Mining <- Mining
     1,000        Remainder
    16,000        Total

    Uncovered spending  Amount
    Sundries             45.10

    """

  with_files(mining(spent), () => {
    expect_with_and_without_company("i p s --tiers 1 --chains 4", expected)
  })
}

test "the company's section may list no chains" with scenarios {
  expected = """
    Supply chain emissions, in kg

    Department       Covered spending  Uncovered spending  Listed chains  Remainder   Total
    Works                   14,000.00                0.00              0     44,800  44,800
    Depot                    7,000.00                0.00              0     22,400  22,400
    All departments         21,000.00                0.00              0     67,200  67,200

    == All departments ==

    Tier          Listed chains  Remainder   Total
    1                         0     48,000  48,000
    2 and beyond              0     19,200  19,200
    All tiers                 0     67,200  67,200

        kg  Tier  Chain
    67,200        Remainder
    67,200        Total

    == Works ==

    Tier          Listed chains  Remainder   Total
    1                         0     32,000  32,000
    2 and beyond              0     12,800  12,800
    All tiers                 0     44,800  44,800

        kg  Tier  Chain
    44,800        Remainder
    44,800        Total

    == Depot ==

    Tier          Listed chains  Remainder   Total
    1                         0     16,000  16,000
    2 and beyond              0      6,400   6,400
    All tiers                 0     22,400  22,400

        kg  Tier  Chain
    22,400        Remainder
    22,400        Total

    """

  with_files(mining(two_departments), () => {
    expect_with_and_without_company("i p s --tiers 1 --chains 0", expected)
  })
}

test "the company's section is there with no departments" with scenarios {
  expected = """
    Supply chain emissions, in kg

    Department       Covered spending  Uncovered spending  Listed chains  Remainder  Total
    All departments              0.00                0.00              0          0      0

    == All departments ==

    Tier          Listed chains  Remainder  Total
    1                         0          0      0
    2 and beyond              0          0      0
    All tiers                 0          0      0

    kg  Tier  Chain
     0        Remainder
     0        Total

    """

  with_files(mining("department,industry,amount\n"), () => {
    expect_with_and_without_company("i p s --tiers 1", expected)
  })
}

// Each department's chain is 10.4 kg.
test "the company's figures add up where its chain outweighs its departments' tiers"
    with scenarios {
  files = Files {
    purchases: "supplier,Steel,Power\nSteel,,\nPower,,\n",
    spending: "department,industry,amount\nA,Steel,5.20\nB,Steel,5.20\nC,Steel,5.20\n",
  }

  with_files(files, () => {
    expect words_of(run_command("i p s --tiers 1 --company").stdout).contains(
      "== All departments == Tier Listed chains Remainder Total 1 30 0 30 2 and beyond 0 0 0 "
        + "All tiers 30 0 30 kg Tier Chain 30 1 Steel 0 Remainder 30 Total == A =="
    )
  })
}

test "--company takes no value" with scenarios {
  with_files(unmapped, () => {
    expect run_command("--company i p s") == run_command("i p s --company")
    expect run_command(each("i p s --company 3", "i p s --company=3")).exit_code == 2
  })
}

test "a mistyped department in the map gets a warning, and the report stays" with scenarios {
  map = """
    category,industry,percent,department
    Utilities,Power,80,
    Utilities,Freight,20,
    Utilities,Power,90,works
    Utilities,Mining,10,works

    """

  stdout = """
    Supply chain emissions, in kg

    Department       Covered spending  Uncovered spending  Excluded spending  Listed chains  Remainder   Total
    Works                   10,000.00                0.00               0.00         27,200      4,600  31,800
    All departments         10,000.00                0.00               0.00         27,200      4,600  31,800

    Category         Spending    Covered  Uncovered  Excluded      kg
    Utilities       10,000.00  10,000.00       0.00      0.00  31,800
    All categories  10,000.00  10,000.00       0.00      0.00  31,800

    == Works ==

    Tier          Listed chains  Remainder   Total
    1                    24,000      1,400  25,400
    2 and beyond          3,200      3,200   6,400
    All tiers            27,200      4,600  31,800

        kg  Tier  Chain
    24,000     1  Power
     3,200     2  Power <- Mining
     4,600        Remainder
    31,800        Total

    Category         Spending    Covered  Uncovered  Excluded      kg
    Utilities       10,000.00  10,000.00       0.00      0.00  31,800
    All categories  10,000.00  10,000.00       0.00      0.00  31,800

    """

  stderr = "emissions: m:4: warning: no spending has the department \"works\"\n"
  files = mining("department,category,amount\nWorks,Utilities,10000\n", map)
  with_files(files, () => {
    expect run_command("i p s --map m --tiers 1 --chains 2") == CommandResult { stdout, stderr }
  })
}

// The refusals come from each stage that follows the reading of the map.
test "each department in the map has spending or one warning, unless the run is refused" (seed: u32)
    with scenarios {
  var rng = random.new(seed)
  teams = ["Works", "works", "Depot", "Lab 2", "Büro"]
  var spent = "department,category,amount\n", spenders = Set<Text>()
  for _ in 0..rng.below(5) {
    team = teams[rng.below(teams.size)]
    spent.add(" {team},C{rng.below(3)},{rng.below(3) - 1}\n")
    spenders.add(team)
  }

  var map = "category,industry,percent,department\n", named = Set<Text>(), warnings = ""
  for row in 0..rng.below(12) {
    map.add("\n".repeat(rng.below(2)))
    (line, team) = (map.count("\n") + 1, teams.get(rng.below(teams.size + 1)) else "")
    map.add("C{row % 3},{["Steel", "Power", "Mining", "(excluded)"][row / 3]},10,{team} \n")
    if team != "" and named.add(team) and not spenders.has(team) {
      warnings.add("emissions: m:{line}: warning: no spending has the department \"{team}\"\n")
    }
  }

  files = mining(spent, map)
  refused = [
    Files { ..files, spending: "{spent},Steel,1\n" },
    Files { ..files, purchases: mining_purchases.replace("400,500", "400,1000") },
    Files { ..files, spending: "{spent}Other,Steel,1000000000000000\n" },
  ][rng.below(3)]

  with_files(files, () => {
    outcome = run_command("i p s --map m")
    expect outcome.exit_code == 0 and outcome.stderr == warnings
    write_files(refused)
    failed = run_command("i p s --map m")
    expect failed.exit_code == 1 and failed.stderr.lines().size == 1
    expect not failed.stderr.contains("warning")
  })
}

test "pasted names in the spending match" with scenarios {
  spent = """
    department,industry,amount
    Works,Steel\u{200e},6000
    Works\u{200e},\u{feff} Steel \u{200b},4000
    \u{202a}Works\u{202c},\u{2066}Power\u{2069},5000
    all departments,Freight\u{2060},1000

    """

  stdout = """
    Supply chain emissions, in kg

    Department       Covered spending  Uncovered spending  Listed chains  Remainder   Total
    Works                   15,000.00                0.00         35,000     13,600  48,600
    all departments          1,000.00                0.00            700          0     700
    All departments         16,000.00                0.00         35,700     13,600  49,300

    == Works ==

    Tier          Listed chains  Remainder   Total
    1                    35,000          0  35,000
    2 and beyond              0     13,600  13,600
    All tiers            35,000     13,600  48,600

        kg  Tier  Chain
    20,000     1  Steel
    15,000     1  Power
    13,600        Remainder
    48,600        Total

    == all departments ==

    Tier          Listed chains  Remainder  Total
    1                       700          0    700
    2 and beyond              0          0      0
    All tiers               700          0    700

     kg  Tier  Chain
    700     1  Freight
      0        Remainder
    700        Total

    """

  with_files(mining(spent), () => {
    expect run_command("i p s --tiers 1 --chains 2") == CommandResult { stdout }
  })
}

test "pasted names match across all four files" with scenarios {
  listed = mining_industries.replace("Power", "Power\u{200e}")
  table =
    mining_purchases.replace(",Steel", ",Steel\u{200f}").replace("\nMining", "\n\u{2060}Mining")
  spent = "department,category,amount\nWorks,Utilities\u{200f},10000\nWorks,\u{200b},25\n"
  map = """
    category,industry,percent,department
    Utilities,Freight,100,\u{200e}
    \u{200e}Utilities,Power\u{200b},60,Works\u{200e}
    Utilities,Steel,40,Works

    """

  stdout = """
    Supply chain emissions, in kg

    Department       Covered spending  Uncovered spending  Excluded spending  Listed chains  Remainder   Total
    Works                   10,000.00               25.00               0.00         26,000      8,640  34,640
    All departments         10,000.00               25.00               0.00         26,000      8,640  34,640

    Category              Spending    Covered  Uncovered  Excluded      kg
    Utilities            10,000.00  10,000.00       0.00      0.00  34,640
    (no category given)      25.00       0.00      25.00      0.00       0
    All categories       10,025.00  10,000.00      25.00      0.00  34,640

    == Works ==

    Tier          Listed chains  Remainder   Total
    1                    26,000          0  26,000
    2 and beyond              0      8,640   8,640
    All tiers            26,000      8,640  34,640

        kg  Tier  Chain
    18,000     1  Power
     8,000     1  Steel
     8,640        Remainder
    34,640        Total

    Category              Spending    Covered  Uncovered  Excluded      kg
    Utilities            10,000.00  10,000.00       0.00      0.00  34,640
    (no category given)      25.00       0.00      25.00      0.00       0
    All categories       10,025.00  10,000.00      25.00      0.00  34,640

    """

  files = Files { industries: listed, purchases: table, spending: spent, map }
  with_files(files, () => {
    expect run_command("i p s --map m --tiers 1 --chains 2") == CommandResult { stdout }
  })
}

test "a department of nothing but marks is blank" with scenarios {
  spent = "department,industry,amount\nWorks,Steel,10\n\u{200e} \u{200b},Steel,10\n"
  with_files(mining(spent), () => {
    expect run_command("i p s --tiers 1 --chains 2") == refusal("s:3: the department has no name")
  })
}

// In these, each name is in angle brackets. A first cell of two lines leaves a file to the plain
// reader. Some of the spending and the maps are refused, and some get a warning.
const bracketed_industries = "output,industry,emissions_kg\n100,<Steel>,200\n200,<Power>,600\n"

const bracketed_purchases = ["supplier", "\"a\nb\""].map(corner => {
  "{corner},<Power>,\"<Steel>\"\n<Steel>,50,\n\"<Power>\",0,50\n"
})

const bracketed_spending: List<Text> = [
  "department,industry,category,amount\n<A>,<Steel>,<Metal>,700\n<A>,<Tea>,<Power>,9\n<B>,<>,<>,1",
  "category,industry,department,amount\n\"<Metal>\",<Power>,<B>,7\n<Metal>,<Power>,\"<B>\",-2\n",
  "\"a\nb\",department,industry,category,amount\n,<A>,<Steel>,<Metal>,7\n,<A>,<Tea>,<>,9\n",
  "department,industry,category,amount\n<A>,<Steel>,<Metal>,700\n<>,<Steel>,<Metal>,1\n",
]

const bracketed_maps: List<Text> = [
  "category,industry,percent,department\n<Metal>,<Steel>,50,<>\n<Metal>,<Power>,9,<A>\n",
  "industry,category,percent,department\n<(excluded)>,<Metal>,5,<>\n<Steel>,<Tea>,9,<C>\n",
  "category,industry,percent\n<Metal>,<Steel>,50\n<Metal>,<Steel>,9\n",
  "category,industry,percent\n<>,<Steel>,50\n",
]

fn with_names(bracketed: Str, write: fn(Str) -> Text) -> Text {
  var text = ""
  for part in bracketed.split('<') {
    (name, rest) = part.cut('>')
    text.add(if rest is some(after) { write(name) + after } else { name })
  }

  text
}

test "marks around any name, in any file, change nothing that's printed" (seed: u32)
    with scenarios {
  var rng = random.new(seed)
  chosen: List<Text> = [
    bracketed_industries,
    bracketed_purchases[rng.below(2)],
    bracketed_spending[rng.below(4)],
    bracketed_maps[rng.below(4)],
  ]

  bare = chosen.map(file => with_names(file, name => name))
  pasted = chosen.map(file => with_names(file, name => examples.pasted(name, edit rng)))
  with_files(unmapped, () => {
    for options in ["--company", "--map m"] {
      outcomes = [bare, pasted].map(texts => {
        write_files(Files {
          industries: texts[0],
          purchases: texts[1],
          spending: texts[2],
          map: texts[3],
        })

        run_command("i p s {options}")
      })

      expect outcomes[1] == outcomes[0]
    }
  })
}

test "a mark isn't trimmed from a number, or from a column's heading" with scenarios {
  spent =
    each("amount,department,industry\n\u{feff}5,A,Steel", "department\u{200e},industry,amount")
  with_files(mining(spent), () => { expect run_command("i p s").exit_code == 1 })
}

const company_refusal = "\"All departments\" is the report's name for the whole company, so give this department another name"

const total_refusal =
  "\"All categories\" is the report's name for their total, so give this category another name"

test "a department can't pass for the company" with scenarios {
  spent = "department,industry,amount\nC,Steel,100\n All departments\u{200e},Steel,1000\n"
  with_files(mining(spent), () => {
    expect run_command("i p s --tiers 1 --chains 2 --company") == refusal("s:3: {company_refusal}")
  })
}

test "a category can't pass for the total" with scenarios {
  spent = "department,category,amount\nWorks,Steel,100\nWorks,Power,50\nWorks,All categories,150\n"
  files = mining(spent, "category,industry,percent\nUtilities,Power,100\n")
  with_files(files, () => {
    expect run_command("i p s --map m --tiers 1 --chains 2") == refusal("s:4: {total_refusal}")
  })
}

// The first cell of each line of a table, or a section's title.
fn labels_in(page: Str) -> List<Text> {
  page.lines().map(line => "{line.trim_chars("=").trim().cut_text("  ").0}")
}

// The names come from a report, so a total can't be given a name that spending may have.
test "a name from the report is refused just if it would pass for its table's total" (seed: u32)
    with scenarios {
  var rng = random.new(seed)
  (is_mapped, is_department) = (rng.below(2) == 0, rng.below(2) == 0)
  options = if is_mapped { "--company --map m" } else { "--company" }
  note = ["note", "\"a\nb\""][rng.below(2)]  // The second leaves it to the plain reader.
  start = "department,industry,category,amount,{note}\nWorks,Steel,Metal,5,\n"
  with_files(mining(start, mapped.map), () => {
    sample = run_command("i p s --company --map m").stdout
    [_, summary, by_category, ..] = sample.split_text("\n\n").list() else panic("it has those")
    (company, total) = (labels_in(summary).last() else "", labels_in(by_category).last() else "")
    labels = [company, total] + labels_in(sample).filter(label => label != "")
    label = labels[rng.below(if rng.below(3) == 0 { labels.size } else { 2 })]
    name = [label, label, label.lower_ascii(), label.upper_ascii(), "{label}."][rng.below(5)]

    cell = "\"{examples.pasted(name, edit rng)}\""
    cells = if is_department { "{cell},Steel,Metal" } else { "Works,{cell},{cell}" }
    write_file("s", "{start}{cells},{rng.below(3)},\n")
    outcome = run_command("i p s {options}")
    line = start.count("\n") + 1
    if is_department and name == company {
      expect outcome == refusal("s:{line}: {company_refusal}")
    } else if is_mapped and not is_department and name == total {
      expect outcome == refusal("s:{line}: {total_refusal}")
    } else {
      expect outcome.exit_code == 0 and outcome.stdout.count("\n== {company} ==\n") == 1
    }
  })
}

test "more than 1,000 tiers is a wrong command line" with scenarios {
  count = each("1001", "1000000000", "99999999999999999999999")
  with_files(unmapped, () => {
    outcome = run_command("i p s --tiers {count}")
    expect outcome.exit_code == 2 and outcome.stdout == ""
    expect outcome.stderr.contains("--tiers") and outcome.stderr.contains("1000")
  })
}

test "1,000 tiers are allowed, as the help says" with scenarios {
  stdout = """
    Supply chain emissions, in kg

    Department       Covered spending  Uncovered spending  Listed chains  Remainder  Total
    All departments              0.00                0.00              0          0      0

    """

  with_files(unmapped, () => {
    expect words_of(run_command("i p s --tiers 1000").stdout)
      .contains(" 1000 0 0 0 1001 and beyond ")
    write_files(mining("department,industry,amount\n"))
    expect run_command("i p s --tiers 1000") == CommandResult { stdout }
    help = run_command("--help").stdout
    expect help.lines().any(line => line.contains("--tiers") and line.contains("1000"))
  })
}
