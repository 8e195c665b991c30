// Whole reports, without a map.
import server/scenarios { CommandResult, run_command, write_file }
import ../main { Files, unmapped, with_files }

test "a report, from the files to the page" with scenarios {
  expected = """
    Supply chain emissions, in kg

    Department       Covered spending  Uncovered spending  Listed chains  Remainder  Total
    Works                      700.00                9.50          2,450        350  2,800
    All departments            700.00                9.50          2,450        350  2,800

    == Works ==

    Tier          Listed chains  Remainder  Total
    1                     1,400          0  1,400
    2 and beyond          1,050        350  1,400
    All tiers             2,450        350  2,800

       kg  Tier  Chain
    1,400     1  Steel
    1,050     2  Steel <- Power
      350        Remainder
    2,800        Total

    Uncovered spending  Amount
    Tea                   9.50

    """

  with_files(unmapped, () => {
    expect run_command("i p s --tiers 1 --chains 2") == CommandResult { stdout: expected }
  })
}

test "spending on an idle, blank or unlisted industry is uncovered, and listed largest first"
    with scenarios {
  listed = """
    industry,output,emissions_kg
    Steel,1000,2000
    Power,1000,3000
    Mining,1000,1000
    Freight,1000,700
    Peat,0,0

    """

  table = """
    supplier,Steel,Power,Mining,Freight,Peat
    Steel,,,,,
    Power,200,,,,
    Mining,100,400,500,,
    Freight,,,,,
    Peat,,,,,

    """

  spent = """
    department,industry,amount
    Works,Peat,40
    Works,Power,1000
    Works,,7.50
    Canteen,All categories,12.000
    Works,steel,1500
    Works,Peat,-15

    """

  stdout = """
    Supply chain emissions, in kg

    Department       Covered spending  Uncovered spending  Listed chains  Remainder  Total
    Works                    1,000.00            1,532.50          3,400        400  3,800
    Canteen                      0.00               12.00              0          0      0
    All departments          1,000.00            1,544.50          3,400        400  3,800

    == Works ==

    Tier          Listed chains  Remainder  Total
    1                     3,000          0  3,000
    2 and beyond            400        400    800
    All tiers             3,400        400  3,800

       kg  Tier  Chain
    3,000     1  Power
      400     2  Power <- Mining
      400        Remainder
    3,800        Total

    Uncovered spending     Amount
    steel                1,500.00
    Peat                    25.00
    (no industry given)      7.50

    == Canteen ==

    Tier          Listed chains  Remainder  Total
    1                         0          0      0
    2 and beyond              0          0      0
    All tiers                 0          0      0

    kg  Tier  Chain
     0        Remainder
     0        Total

    Uncovered spending  Amount
    All categories       12.00

    """

  with_files(Files { industries: listed, purchases: table, spending: spent }, () => {
    expect run_command("i p s --tiers 1 --chains 2") == CommandResult { stdout }
  })
}

test "a company that spent nothing has a footprint of nothing" with scenarios {
  files = Files { spending: "department,industry,amount\n" }
  with_files(files, () => {
    expect run_command("i p s").stdout
      .words()
      .list()
      .join(" ")
      .ends_with("All departments 0.00 0.00 0 0 0")
  })
}

test "a huge footprint with a tiny last tier is answered" with scenarios {
  stdout = """
    Supply chain emissions, in kg

    Department             Covered spending  Uncovered spending        Listed chains  Remainder                Total
    D                100,000,000,000,000.00                0.00  100,000,000,000,001          0  100,000,000,000,001
    All departments  100,000,000,000,000.00                0.00  100,000,000,000,001          0  100,000,000,000,001

    == D ==

    Tier                Listed chains  Remainder                Total
    1             100,000,000,000,000          0  100,000,000,000,000
    2 and beyond                    1          0                    1
    All tiers     100,000,000,000,001          0  100,000,000,000,001

                     kg  Tier  Chain
    100,000,000,000,000     1  A
                      1     2  A <- B
                      0        Remainder
    100,000,000,000,001        Total

    """

  files = Files {
    industries: "industry,output,emissions_kg\nA,1,1\nB,1,1\n",
    purchases: "supplier,A,B\nA,,\nB,6e-15,\n",
    spending: "department,industry,amount\nD,A,100000000000000\n",
  }

  with_files(files, () => {
    expect run_command("i p s --tiers 1") == CommandResult { stdout }
  })
}

test "columns and rows may be in any order, with any case of heading and any line ending"
    with scenarios {
  files = Files {
    industries: "Emissions_kg,code,Industry,OUTPUT\r\n2000,24,Steel,1\r\n3000,35,Power,1\r\n"
      + "1000,7,Mining,1\r\n700,49,Freight,1\r\n",
    purchases: ",Mining,Freight,Steel,Power\r\nPower,0,,0.2,\r\n"
      + "Freight,,,,\r\nMining,5e-1,,0.1,0.4\r\nSteel,,,,",
    spending: "department,industry,amount\nWorks,Steel,10000\n",
  }

  stdout = """
    Supply chain emissions, in kg

    Department       Covered spending  Uncovered spending  Listed chains  Remainder   Total
    Works                   10,000.00                0.00         29,375        225  29,600
    All departments         10,000.00                0.00         29,375        225  29,600

    == Works ==

    Tier          Listed chains  Remainder   Total
    1                    20,000          0  20,000
    2                     7,000          0   7,000
    3                     1,300          0   1,300
    4                       650          0     650
    5                       325          0     325
    6 and beyond            100        225     325
    All tiers            29,375        225  29,600

        kg  Tier  Chain
    20,000     1  Steel
     6,000     2  Steel <- Power
     1,000     2  Steel <- Mining
       800     3  Steel <- Power <- Mining
       500     3  Steel <- Mining <- Mining
       400     4  Steel <- Power <- Mining <- Mining
       250     4  Steel <- Mining <- Mining <- Mining
       200     5  Steel <- Power <- Mining <- Mining <- Mining
       125     5  Steel <- Mining <- Mining <- Mining <- Mining
       100     6  Steel <- Power <- Mining <- Mining <- Mining <- Mining
       225        Remainder
    29,600        Total

    """

  with_files(files, () => {
    expect run_command("i p s --unit 1000") == CommandResult { stdout }
  })
}

test "columns that aren't used may share a name" with scenarios {
  (file, contents) = each(
    ("i", "industry,output,unit,emissions_kg,unit\nSteel,100,EUR,200,kg\nPower,200,EUR,600,kg\n"),
    ("s", "department,Code,industry,code,amount\nWorks,7,Steel,24,700\nWorks,7,Tea,,9.50\n"),
  )

  with_files(unmapped, () => {
    without = run_command("i p s")
    write_file(file, contents)
    expect run_command("i p s") == without
  })
}
