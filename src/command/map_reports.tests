// Whole reports, with a map.
import server/scenarios { CommandResult, run_command }
import ../main { Files, mapped, mining, peat, with_files, words_of }

test "a report with a map, from the files to the page" with scenarios {
  listed = """
    industry,output,emissions_kg
    Steel,40000000,52000000
    Power,60000000,150000000
    Mining,25000000,17500000
    Freight,50000000,35000000
    Machinery,80000000,4000000
    Services,200000000,4000000

    """

  table = """
    supplier,Steel,Power,Mining,Freight,Machinery,Services
    Steel,4000000,1800000,1000000,500000,20000000,
    Power,6000000,3000000,3000000,1000000,3200000,6000000
    Mining,8000000,12000000,1250000,,,
    Freight,2400000,1800000,2000000,5000000,4000000,4000000
    Machinery,1200000,3000000,2500000,4000000,9600000,2000000
    Services,2000000,4200000,2000000,7500000,12000000,40000000

    """

  ledger = """
    department,category,amount
    Workshop,Raw materials,120000
    Workshop,Utilities,30000
    Workshop,Wages,410000
    Workshop,Raw materials,-4500.50
    Workshop,Freight,9000
    Office,Utilities,8000
    Office,Rent,240000
    Office,Catering,12750.25
    Office,Wages,655000

    """

  map = """
    category,industry,percent,department
    Raw materials,Steel,80,
    Raw materials,Mining,12.5,
    Utilities,Power,70,
    Utilities,Services,30,
    Utilities,Power,100,Workshop
    Rent,Services,85,
    Rent,(excluded),15,
    Wages,(excluded),100,
    Travel,Freight,100,

    """

  stdout = """
    Supply chain emissions, in kg

    Department       Covered spending  Uncovered spending  Excluded spending  Listed chains  Remainder    Total
    Workshop               145,837.04            8,662.46         410,000.00        229,770    113,392  343,162
    Office                 212,000.00           12,750.25         691,000.00         33,608     20,527   54,135
    All departments        357,837.04           21,412.71       1,101,000.00        263,378    133,919  397,297

    Category            Spending     Covered  Uncovered      Excluded       kg
    Raw materials     115,499.50  106,837.04   8,662.46          0.00  241,183
    Utilities          38,000.00   38,000.00       0.00          0.00  110,886
    Rent              240,000.00  204,000.00       0.00     36,000.00   36,332
    Freight             9,000.00    9,000.00       0.00          0.00    8,896
    Catering           12,750.25        0.00  12,750.25          0.00        0
    Wages           1,065,000.00        0.00       0.00  1,065,000.00        0
    All categories  1,480,249.75  357,837.04  21,412.71  1,101,000.00  397,297

    == Workshop ==

    Tier          Listed chains  Remainder    Total
    1                   195,120     16,406  211,526
    2                    34,650     46,677   81,327
    3 and beyond              0     50,309   50,309
    All tiers           229,770    113,392  343,162

         kg  Tier  Chain
    120,120     1  Steel
     75,000     1  Power
     34,650     2  Steel <- Power
    113,392        Remainder
    343,162        Total

    Category          Spending     Covered  Uncovered    Excluded       kg
    Raw materials   115,499.50  106,837.04   8,662.46        0.00  241,183
    Utilities        30,000.00   30,000.00       0.00        0.00   93,083
    Freight           9,000.00    9,000.00       0.00        0.00    8,896
    Wages           410,000.00        0.00       0.00  410,000.00        0
    All categories  564,499.50  145,837.04   8,662.46  410,000.00  343,162

    == Office ==

    Tier          Listed chains  Remainder   Total
    1                    18,128          0  18,128
    2                    15,480      5,660  21,140
    3 and beyond              0     14,867  14,867
    All tiers            33,608     20,527  54,135

        kg  Tier  Chain
    15,480     2  Services <- Power
    14,000     1  Power
     4,128     1  Services
    20,527        Remainder
    54,135        Total

    Category          Spending     Covered  Uncovered    Excluded      kg
    Rent            240,000.00  204,000.00       0.00   36,000.00  36,332
    Utilities         8,000.00    8,000.00       0.00        0.00  17,803
    Catering         12,750.25        0.00  12,750.25        0.00       0
    Wages           655,000.00        0.00       0.00  655,000.00       0
    All categories  915,750.25  212,000.00  12,750.25  691,000.00  54,135

    """

  files = Files { industries: listed, purchases: table, spending: ledger, map }
  with_files(files, () => {
    expect run_command("i p s --map m --tiers 2 --chains 3") == CommandResult { stdout }
  })
}

test "rows are added up before they're split, and ties for a cent go by the map" with scenarios {
  ledger = """
    department,category,amount
    A,Halves,0.01
    A,Halves,0.01
    A,Halves,0.01
    B,Part,0.01
    C,Thirds,0.05

    """

  map = """
    Percent,Industry,note,Category
    50,Power,,Halves
    50,Steel,,Part
    33.33,(excluded),,Thirds
    50,Steel,,Halves
    33.34,Power,,Thirds

    """

  stdout = """
    Supply chain emissions, in kg

    Department       Covered spending  Uncovered spending  Excluded spending  Listed chains  Remainder  Total
    A                            0.03                0.00               0.00             10          4     14
    B                            0.01                0.00               0.00              2          2      4
    C                            0.02                0.01               0.02             10          1     11
    All departments              0.06                0.01               0.02             22          7     29

    Category        Spending  Covered  Uncovered  Excluded  kg
    Halves              0.03     0.03       0.00      0.00  14
    Thirds              0.05     0.02       0.01      0.02  11
    Part                0.01     0.01       0.00      0.00   4
    All categories      0.09     0.06       0.01      0.02  29

    == A ==

    Tier          Listed chains  Remainder  Total
    1                        10          2     12
    2 and beyond              0          2      2
    All tiers                10          4     14

    kg  Tier  Chain
    10     1  Power
     4        Remainder
    14        Total

    Category        Spending  Covered  Uncovered  Excluded  kg
    Halves              0.03     0.03       0.00      0.00  14
    All categories      0.03     0.03       0.00      0.00  14

    == B ==

    Tier          Listed chains  Remainder  Total
    1                         2          0      2
    2 and beyond              0          2      2
    All tiers                 2          2      4

    kg  Tier  Chain
     2     1  Steel
     2        Remainder
     4        Total

    Category        Spending  Covered  Uncovered  Excluded  kg
    Part                0.01     0.01       0.00      0.00   4
    All categories      0.01     0.01       0.00      0.00   4

    == C ==

    Tier          Listed chains  Remainder  Total
    1                        10          0     10
    2 and beyond              0          1      1
    All tiers                10          1     11

    kg  Tier  Chain
    10     1  Power
     1        Remainder
    11        Total

    Category        Spending  Covered  Uncovered  Excluded  kg
    Thirds              0.05     0.02       0.01      0.02  11
    All categories      0.05     0.02       0.01      0.02  11

    """

  with_files(peat(ledger, map), () => {
    expect run_command("i p s --map m --tiers 1 --chains 1") == CommandResult { stdout }
  })
}

test "refunds, idle industries and blank categories, with a map" with scenarios {
  ledger = """
    department,category,amount
    Plant,Steel,10
    Plant,Metal,20
    Plant,Returns,-25
    Plant,Fuel,8
    Plant,,3
    Plant,Deposit,40
    Plant,Deposit,-40
    Shop,Returns,5
    Shop,Power,-70

    """

  map = """
    category,industry,percent
    Steel,Power,100
    Metal,Steel,100
    Returns,Steel,100
    Fuel,Peat,75
    Fuel,Power,25

    """

  stdout = """
    Supply chain emissions, in kg

    Department       Covered spending  Uncovered spending  Excluded spending  Listed chains  Remainder   Total
    Plant                       32.00                9.00             -25.00         10,000      3,649  13,649
    Shop                         5.00                0.00             -70.00          1,750         54   1,804
    All departments             37.00                9.00             -95.00         11,750      3,703  15,453

    Category             Spending  Covered  Uncovered  Excluded      kg
    Metal                   20.00    20.00       0.00      0.00   7,216
    Steel                   10.00    10.00       0.00      0.00   5,361
    Returns                -20.00     5.00       0.00    -25.00   1,804
    Fuel                     8.00     2.00       6.00      0.00   1,072
    (no category given)      3.00     0.00       3.00      0.00       0
    Deposit                  0.00     0.00       0.00      0.00       0
    Power                  -70.00     0.00       0.00    -70.00       0
    All categories         -49.00    37.00       9.00    -95.00  15,453

    == Plant ==

    Tier          Listed chains  Remainder   Total
    1                    10,000          0  10,000
    2 and beyond              0      3,649   3,649
    All tiers            10,000      3,649  13,649

        kg  Tier  Chain
     6,000     1  Power
     4,000     1  Steel
     3,649        Remainder
    13,649        Total

    Category             Spending  Covered  Uncovered  Excluded      kg
    Metal                   20.00    20.00       0.00      0.00   7,216
    Steel                   10.00    10.00       0.00      0.00   5,361
    Fuel                     8.00     2.00       6.00      0.00   1,072
    (no category given)      3.00     0.00       3.00      0.00       0
    Deposit                  0.00     0.00       0.00      0.00       0
    Returns                -25.00     0.00       0.00    -25.00       0
    All categories          16.00    32.00       9.00    -25.00  13,649

    == Shop ==

    Tier          Listed chains  Remainder  Total
    1                     1,000          0  1,000
    2 and beyond            750         54    804
    All tiers             1,750         54  1,804

       kg  Tier  Chain
    1,000     1  Steel
      750     2  Steel <- Power
       54        Remainder
    1,804        Total

    Category        Spending  Covered  Uncovered  Excluded     kg
    Returns             5.00     5.00       0.00      0.00  1,804
    Power             -70.00     0.00       0.00    -70.00      0
    All categories    -65.00     5.00       0.00    -70.00  1,804

    """

  with_files(peat(ledger, map), () => {
    expect run_command("i p s --map m --tiers 1 --chains 2") == CommandResult { stdout }
  })
}

test "categories are rounded by largest remainder" with scenarios {
  ledger = """
    department,category,amount
    Lab,Wire,1.14
    Lab,Bolts,1.06
    Lab,Nails,1.19
    Lab,Tax,5

    """

  map = """
    category,industry,percent
    Wire,Steel,100
    Bolts,Steel,100
    Nails,Steel,100
    Tax,(excluded),100

    """

  stdout = """
    Supply chain emissions, in kg

    Department       Covered spending  Uncovered spending  Excluded spending  Listed chains  Remainder  Total
    Lab                          3.39                0.00               5.00            678        545  1,223
    All departments              3.39                0.00               5.00            678        545  1,223

    Category        Spending  Covered  Uncovered  Excluded     kg
    Nails               1.19     1.19       0.00      0.00    429
    Wire                1.14     1.14       0.00      0.00    411
    Bolts               1.06     1.06       0.00      0.00    383
    Tax                 5.00     0.00       0.00      5.00      0
    All categories      8.39     3.39       0.00      5.00  1,223

    == Lab ==

    Tier          Listed chains  Remainder  Total
    1                       678          0    678
    2 and beyond              0        545    545
    All tiers               678        545  1,223

       kg  Tier  Chain
      678     1  Steel
      545        Remainder
    1,223        Total

    Category        Spending  Covered  Uncovered  Excluded     kg
    Nails               1.19     1.19       0.00      0.00    429
    Wire                1.14     1.14       0.00      0.00    411
    Bolts               1.06     1.06       0.00      0.00    383
    Tax                 5.00     0.00       0.00      5.00      0
    All categories      8.39     3.39       0.00      5.00  1,223

    """

  with_files(peat(ledger, map), () => {
    expect run_command("i p s --map m --tiers 1 --chains 1") == CommandResult { stdout }
  })
}

test "a column headed dept is ignored, and money that's moved keeps its emissions" with scenarios {
  ledger = "department,category,amount\nOffice,Utilities,1000\nDepot,Utilities,-1000\n"
  map = "category,industry,percent,dept\nUtilities,Power,100,Works\n"
  stdout = """
    Supply chain emissions, in kg

    Department       Covered spending  Uncovered spending  Excluded spending  Listed chains  Remainder  Total
    Office                   1,000.00                0.00               0.00          3,400        400  3,800
    Depot                        0.00                0.00          -1,000.00              0          0      0
    All departments          1,000.00                0.00          -1,000.00          3,400        400  3,800

    Category        Spending   Covered  Uncovered   Excluded     kg
    Utilities           0.00  1,000.00       0.00  -1,000.00  3,800
    All categories      0.00  1,000.00       0.00  -1,000.00  3,800

    == Office ==

    Tier          Listed chains  Remainder  Total
    1                     3,000          0  3,000
    2 and beyond            400        400    800
    All tiers             3,400        400  3,800

       kg  Tier  Chain
    3,000     1  Power
      400     2  Power <- Mining
      400        Remainder
    3,800        Total

    Category        Spending   Covered  Uncovered  Excluded     kg
    Utilities       1,000.00  1,000.00       0.00      0.00  3,800
    All categories  1,000.00  1,000.00       0.00      0.00  3,800

    == Depot ==

    Tier          Listed chains  Remainder  Total
    1                         0          0      0
    2 and beyond              0          0      0
    All tiers                 0          0      0

    kg  Tier  Chain
     0        Remainder
     0        Total

    Category         Spending  Covered  Uncovered   Excluded  kg
    Utilities       -1,000.00     0.00       0.00  -1,000.00   0
    All categories  -1,000.00     0.00       0.00  -1,000.00   0

    """

  with_files(mining(ledger, map), () => {
    expect run_command("i p s --map m --tiers 1 --chains 2") == CommandResult { stdout }
  })
}

test "a large refund is shown with its sign and its commas" with scenarios {
  with_files(mapped, () => {
    page = words_of(run_command("i p s --map m").stdout)
    expect page.contains("All departments 87.50 612.50 -123,456.05 ")
    expect page.ends_with("All categories -122,756.05 87.50 612.50 -123,456.05 350")
  })
}

test "a ledger with no rows still has the map's columns and table" with scenarios {
  files = Files { ..mapped, spending: "department,category,amount\n" }
  with_files(files, () => {
    expect words_of(run_command("i p s --map m").stdout).ends_with(
      "All departments 0.00 0.00 0.00 0 0 0 Category Spending Covered Uncovered Excluded kg "
        + "All categories 0.00 0.00 0.00 0.00 0"
    )
  })
}
