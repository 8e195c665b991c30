// The section that --company adds.
import server/scenarios { CommandResult, run_command }
import ../main { Files, mining, with_files, words_of }

const two_departments = """
  department,industry,amount
  Works,Steel,10000
  Works,Power,4000
  Depot,Steel,5000
  Depot,Power,2000

  """

// The report has to be `expected` with --company, and without it just that less the one section.
fn expect_with_and_without_company(arguments: Str, expected: Str) {
  [before, rest] = expected.split_text("\n== All departments ==\n").list() else panic("it's there")
  after = rest[(rest.find_bytes("\n== ") else rest.size)..]
  expect run_command("{arguments} --company") == CommandResult { stdout: expected }
  expect run_command(arguments) == CommandResult { stdout: before + after }
}

test "a chain that two departments bought is one chain of the company's" with scenarios {
  expected = """
    Supply chain emissions, in kg

    Department       Covered spending  Uncovered spending  Listed chains  Remainder   Total
    Works                   14,000.00                0.00         38,000      6,800  44,800
    Depot                    7,000.00                0.00         19,000      3,400  22,400
    All departments         21,000.00                0.00         57,000     10,200  67,200

    == All departments ==

    Tier          Listed chains  Remainder   Total
    1                    48,000          0  48,000
    2                     9,000      3,900  12,900
    3 and beyond              0      6,300   6,300
    All tiers            57,000     10,200  67,200

        kg  Tier  Chain
    30,000     1  Steel
    18,000     1  Power
     9,000     2  Steel <- Power
    10,200        Remainder
    67,200        Total

    == Works ==

    Tier          Listed chains  Remainder   Total
    1                    32,000          0  32,000
    2                     6,000      2,600   8,600
    3 and beyond              0      4,200   4,200
    All tiers            38,000      6,800  44,800

        kg  Tier  Chain
    20,000     1  Steel
    12,000     1  Power
     6,000     2  Steel <- Power
     6,800        Remainder
    44,800        Total

    == Depot ==

    Tier          Listed chains  Remainder   Total
    1                    16,000          0  16,000
    2                     3,000      1,300   4,300
    3 and beyond              0      2,100   2,100
    All tiers            19,000      3,400  22,400

        kg  Tier  Chain
    10,000     1  Steel
     6,000     1  Power
     3,000     2  Steel <- Power
     3,400        Remainder
    22,400        Total

    """

  with_files(mining(two_departments), () => {
    expect_with_and_without_company("i p s --tiers 2 --chains 3", expected)
  })
}

test "the company's chains are its own heaviest, and the summary's are the departments'"
    with scenarios {
  spent = """
    department,industry,amount
    Depot,Freight,20000
    Works,Steel,10000
    Office,Power,5000
    Office,Catering,812.40

    """

  expected = """
    Supply chain emissions, in kg

    Department       Covered spending  Uncovered spending  Listed chains  Remainder   Total
    Depot                   20,000.00                0.00         14,000          0  14,000
    Works                   10,000.00                0.00         26,000      3,600  29,600
    Office                   5,000.00              812.40         17,000      2,000  19,000
    All departments         35,000.00              812.40         57,000      5,600  62,600

    == All departments ==

    Tier          Listed chains  Remainder   Total
    1                    35,000     14,000  49,000
    2                         0      9,000   9,000
    3 and beyond              0      4,600   4,600
    All tiers            35,000     27,600  62,600

        kg  Tier  Chain
    20,000     1  Steel
    15,000     1  Power
    27,600        Remainder
    62,600        Total

    == Depot ==

    Tier          Listed chains  Remainder   Total
    1                    14,000          0  14,000
    2                         0          0       0
    3 and beyond              0          0       0
    All tiers            14,000          0  14,000

        kg  Tier  Chain
    14,000     1  Freight
         0        Remainder
    14,000        Total

    == Works ==

    Tier          Listed chains  Remainder   Total
    1                    20,000          0  20,000
    2                     6,000      1,000   7,000
    3 and beyond              0      2,600   2,600
    All tiers            26,000      3,600  29,600

        kg  Tier  Chain
    20,000     1  Steel
     6,000     2  Steel <- Power
     3,600        Remainder
    29,600        Total

    == Office ==

    Tier          Listed chains  Remainder   Total
    1                    15,000          0  15,000
    2                     2,000          0   2,000
    3 and beyond              0      2,000   2,000
    All tiers            17,000      2,000  19,000

        kg  Tier  Chain
    15,000     1  Power
     2,000     2  Power <- Mining
     2,000        Remainder
    19,000        Total

    Uncovered spending  Amount
    Catering            812.40

    """

  with_files(mining(spent), () => {
    expect_with_and_without_company("i p s --tiers 2 --chains 2", expected)
  })
}

test "with a map, the company's section follows its categories" with scenarios {
  spent = """
    department,category,amount
    Works,Utilities,10000
    Works,Wages,50000
    Office,Utilities,5000
    Office,Rebates,-300

    """

  map = """
    category,industry,percent,department
    Utilities,Power,80,
    Utilities,Freight,20,
    Utilities,Power,100,Works
    Wages,(excluded),100,

    """

  expected = """
    Supply chain emissions, in kg

    Department       Covered spending  Uncovered spending  Excluded spending  Listed chains  Remainder   Total
    Works                   10,000.00                0.00          50,000.00         34,000      4,000  38,000
    Office                   5,000.00                0.00            -300.00         13,600      2,300  15,900
    All departments         15,000.00                0.00          49,700.00         47,600      6,300  53,900

    Category         Spending    Covered  Uncovered   Excluded      kg
    Utilities       15,000.00  15,000.00       0.00       0.00  53,900
    Rebates           -300.00       0.00       0.00    -300.00       0
    Wages           50,000.00       0.00       0.00  50,000.00       0
    All categories  64,700.00  15,000.00       0.00  49,700.00  53,900

    == All departments ==

    Tier          Listed chains  Remainder   Total
    1                    42,000        700  42,700
    2                     5,600          0   5,600
    3 and beyond              0      5,600   5,600
    All tiers            47,600      6,300  53,900

        kg  Tier  Chain
    42,000     1  Power
     5,600     2  Power <- Mining
     6,300        Remainder
    53,900        Total

    == Works ==

    Tier          Listed chains  Remainder   Total
    1                    30,000          0  30,000
    2                     4,000          0   4,000
    3 and beyond              0      4,000   4,000
    All tiers            34,000      4,000  38,000

        kg  Tier  Chain
    30,000     1  Power
     4,000     2  Power <- Mining
     4,000        Remainder
    38,000        Total

    Category         Spending    Covered  Uncovered   Excluded      kg
    Utilities       10,000.00  10,000.00       0.00       0.00  38,000
    Wages           50,000.00       0.00       0.00  50,000.00       0
    All categories  60,000.00  10,000.00       0.00  50,000.00  38,000

    == Office ==

    Tier          Listed chains  Remainder   Total
    1                    12,000        700  12,700
    2                     1,600          0   1,600
    3 and beyond              0      1,600   1,600
    All tiers            13,600      2,300  15,900

        kg  Tier  Chain
    12,000     1  Power
     1,600     2  Power <- Mining
     2,300        Remainder
    15,900        Total

    Category        Spending   Covered  Uncovered  Excluded      kg
    Utilities       5,000.00  5,000.00       0.00      0.00  15,900
    Rebates          -300.00      0.00       0.00   -300.00       0
    All categories  4,700.00  5,000.00       0.00   -300.00  15,900

    """

  with_files(mining(spent, map), () => {
    expect_with_and_without_company("i p s --map m --tiers 2 --chains 2", expected)
  })
}

test "the company's section is there with one department, and has no uncovered spending"
    with scenarios {
  spent = """
    department,industry,amount
    Works,Mining,9000
    Works,Mining,-1000
    Works,Sundries,45.10

    """

  expected = """
    Supply chain emissions, in kg

    Department       Covered spending  Uncovered spending  Listed chains  Remainder   Total
    Works                    8,000.00               45.10         15,000      1,000  16,000
    All departments          8,000.00               45.10         15,000      1,000  16,000

    == All departments ==

    Tier          Listed chains  Remainder   Total
    1                     8,000          0   8,000
    2 and beyond          7,000      1,000   8,000
    All tiers            15,000      1,000  16,000

        kg  Tier  Chain
     8,000     1  Mining
     4,000     2  Mining <- Mining
     2,000     3  Mining <- Mining <- Mining
     1,000     4  Mining <- Mining <- Mining <- Mining
     1,000        Remainder
    16,000        Total

    == Works ==

    Tier          Listed chains  Remainder   Total
    1                     8,000          0   8,000
    2 and beyond          7,000      1,000   8,000
    All tiers            15,000      1,000  16,000

        kg  Tier  Chain
     8,000     1  Mining
     4,000     2  Mining <- Mining
     2,000     3  Mining <- Mining <- Mining
     1,000     4  Mining <- Mining <- Mining <- Mining
     1,000        Remainder
    16,000        Total

    Uncovered spending  Amount
    Sundries             45.10

    """

  with_files(mining(spent), () => {
    expect_with_and_without_company("i p s --tiers 1 --chains 4", expected)
  })
}

test "the company's section may list no chains" with scenarios {
  expected = """
    Supply chain emissions, in kg

    Department       Covered spending  Uncovered spending  Listed chains  Remainder   Total
    Works                   14,000.00                0.00              0     44,800  44,800
    Depot                    7,000.00                0.00              0     22,400  22,400
    All departments         21,000.00                0.00              0     67,200  67,200

    == All departments ==

    Tier          Listed chains  Remainder   Total
    1                         0     48,000  48,000
    2 and beyond              0     19,200  19,200
    All tiers                 0     67,200  67,200

        kg  Tier  Chain
    67,200        Remainder
    67,200        Total

    == Works ==

    Tier          Listed chains  Remainder   Total
    1                         0     32,000  32,000
    2 and beyond              0     12,800  12,800
    All tiers                 0     44,800  44,800

        kg  Tier  Chain
    44,800        Remainder
    44,800        Total

    == Depot ==

    Tier          Listed chains  Remainder   Total
    1                         0     16,000  16,000
    2 and beyond              0      6,400   6,400
    All tiers                 0     22,400  22,400

        kg  Tier  Chain
    22,400        Remainder
    22,400        Total

    """

  with_files(mining(two_departments), () => {
    expect_with_and_without_company("i p s --tiers 1 --chains 0", expected)
  })
}

test "the company's section is there with no departments" with scenarios {
  expected = """
    Supply chain emissions, in kg

    Department       Covered spending  Uncovered spending  Listed chains  Remainder  Total
    All departments              0.00                0.00              0          0      0

    == All departments ==

    Tier          Listed chains  Remainder  Total
    1                         0          0      0
    2 and beyond              0          0      0
    All tiers                 0          0      0

    kg  Tier  Chain
     0        Remainder
     0        Total

    """

  with_files(mining("department,industry,amount\n"), () => {
    expect_with_and_without_company("i p s --tiers 1", expected)
  })
}

// Each department's chain is 10.4 kg.
test "the company's figures add up where its chain outweighs its departments' tiers"
    with scenarios {
  files = Files {
    purchases: "supplier,Steel,Power\nSteel,,\nPower,,\n",
    spending: "department,industry,amount\nA,Steel,5.20\nB,Steel,5.20\nC,Steel,5.20\n",
  }

  with_files(files, () => {
    expect words_of(run_command("i p s --tiers 1 --company").stdout).contains(
      "== All departments == Tier Listed chains Remainder Total 1 30 0 30 2 and beyond 0 0 0 "
        + "All tiers 30 0 30 kg Tier Chain 30 1 Steel 0 Remainder 30 Total == A =="
    )
  })
}

// Each department's chain is 10.36 kg.
test "nothing in the report says that a chain was lowered to fit" with scenarios {
  spent = "department,industry,amount\nA,Freight,14.80\nB,Freight,14.80\nC,Freight,14.80\n"
  expected = """
    Supply chain emissions, in kg

    Department       Covered spending  Uncovered spending  Listed chains  Remainder  Total
    A                           14.80                0.00             10          0     10
    B                           14.80                0.00             10          0     10
    C                           14.80                0.00             10          0     10
    All departments             44.40                0.00             30          0     30

    == All departments ==

    Tier          Listed chains  Remainder  Total
    1                        30          0     30
    2 and beyond              0          0      0
    All tiers                30          0     30

    kg  Tier  Chain
    30     1  Freight
     0        Remainder
    30        Total

    == A ==

    Tier          Listed chains  Remainder  Total
    1                        10          0     10
    2 and beyond              0          0      0
    All tiers                10          0     10

    kg  Tier  Chain
    10     1  Freight
     0        Remainder
    10        Total

    == B ==

    Tier          Listed chains  Remainder  Total
    1                        10          0     10
    2 and beyond              0          0      0
    All tiers                10          0     10

    kg  Tier  Chain
    10     1  Freight
     0        Remainder
    10        Total

    == C ==

    Tier          Listed chains  Remainder  Total
    1                        10          0     10
    2 and beyond              0          0      0
    All tiers                10          0     10

    kg  Tier  Chain
    10     1  Freight
     0        Remainder
    10        Total

    """

  with_files(mining(spent), () => expect_with_and_without_company("i p s --tiers 1", expected))
}
