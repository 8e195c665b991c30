// Whole reports, without a map.
import server/scenarios { CommandResult, run_command, write_file }
import ../main { Files, unmapped, with_files }

test "a report, from the files to the page" with scenarios {
  expected = """
    Supply chain emissions, in kg

    Department       Covered spending  Uncovered spending  Listed chains  Remainder  Total
    Works                      700.00                9.50          2,450        350  2,800
    All departments            700.00                9.50          2,450        350  2,800

    == Works ==

    Tier          Listed chains  Remainder  Total
    1                     1,400          0  1,400
    2 and beyond          1,050        350  1,400
    All tiers             2,450        350  2,800

       kg  Tier  Chain
    1,400     1  Steel
    1,050     2  Steel <- Power
      350        Remainder
    2,800        Total

    Uncovered spending  Amount
    Tea                   9.50

    """

  with_files(unmapped, () => {
    expect run_command("i p s --tiers 1 --chains 2") == CommandResult { stdout: expected }
  })
}

test "a company that spent nothing has a footprint of nothing" with scenarios {
  files = Files { spending: "department,industry,amount\n" }
  with_files(files, () => {
    expect run_command("i p s").stdout
      .words()
      .list()
      .join(" ")
      .ends_with("All departments 0.00 0.00 0 0 0")
  })
}

test "a huge footprint with a tiny last tier is answered" with scenarios {
  stdout = """
    Supply chain emissions, in kg

    Department             Covered spending  Uncovered spending        Listed chains  Remainder                Total
    D                100,000,000,000,000.00                0.00  100,000,000,000,001          0  100,000,000,000,001
    All departments  100,000,000,000,000.00                0.00  100,000,000,000,001          0  100,000,000,000,001

    == D ==

    Tier                Listed chains  Remainder                Total
    1             100,000,000,000,000          0  100,000,000,000,000
    2 and beyond                    1          0                    1
    All tiers     100,000,000,000,001          0  100,000,000,000,001

                     kg  Tier  Chain
    100,000,000,000,000     1  A
                      1     2  A <- B
                      0        Remainder
    100,000,000,000,001        Total

    """

  files = Files {
    industries: "industry,output,emissions_kg\nA,1,1\nB,1,1\n",
    purchases: "supplier,A,B\nA,,\nB,6e-15,\n",
    spending: "department,industry,amount\nD,A,100000000000000\n",
  }

  with_files(files, () => {
    expect run_command("i p s --tiers 1") == CommandResult { stdout }
  })
}

test "columns that aren't used may share a name" with scenarios {
  (file, contents) = each(
    ("i", "industry,output,unit,emissions_kg,unit\nSteel,100,EUR,200,kg\nPower,200,EUR,600,kg\n"),
    ("s", "department,Code,industry,code,amount\nWorks,7,Steel,24,700\nWorks,7,Tea,,9.50\n"),
  )

  with_files(unmapped, () => {
    without = run_command("i p s")
    write_file(file, contents)
    expect run_command("i p s") == without
  })
}
