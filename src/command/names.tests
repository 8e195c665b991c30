// Names with invisible marks or control characters, and names that could pass for a total.
import random
import server/scenarios { CommandResult, run_command, write_file }
import ../examples
import ../main { Files, mapped, mining, refusal, unmapped, with_files, write_files }

test "pasted names in the spending match" with scenarios {
  spent = """
    department,industry,amount
    Works,Steel\u{200e},6000
    Works\u{200e},\u{feff} Steel \u{200b},4000
    \u{202a}Works\u{202c},\u{2066}Power\u{2069},5000
    all departments,Freight\u{2060},1000

    """

  stdout = """
    Supply chain emissions, in kg

    Department       Covered spending  Uncovered spending  Listed chains  Remainder   Total
    Works                   15,000.00                0.00         35,000     13,600  48,600
    all departments          1,000.00                0.00            700          0     700
    All departments         16,000.00                0.00         35,700     13,600  49,300

    == Works ==

    Tier          Listed chains  Remainder   Total
    1                    35,000          0  35,000
    2 and beyond              0     13,600  13,600
    All tiers            35,000     13,600  48,600

        kg  Tier  Chain
    20,000     1  Steel
    15,000     1  Power
    13,600        Remainder
    48,600        Total

    == all departments ==

    Tier          Listed chains  Remainder  Total
    1                       700          0    700
    2 and beyond              0          0      0
    All tiers               700          0    700

     kg  Tier  Chain
    700     1  Freight
      0        Remainder
    700        Total

    """

  with_files(mining(spent), () => {
    expect run_command("i p s --tiers 1 --chains 2") == CommandResult { stdout }
  })
}

test "pasted names match across all four files" with scenarios {
  spent = "department,category,amount\nWorks,Utilities\u{200f},10000\nWorks,\u{200b},25\n"
  map = """
    category,industry,percent,department
    Utilities,Freight,100,\u{200e}
    \u{200e}Utilities,Power\u{200b},60,Works\u{200e}
    Utilities,Steel,40,Works

    """

  stdout = """
    Supply chain emissions, in kg

    Department       Covered spending  Uncovered spending  Excluded spending  Listed chains  Remainder   Total
    Works                   10,000.00               25.00               0.00         26,000      8,640  34,640
    All departments         10,000.00               25.00               0.00         26,000      8,640  34,640

    Category              Spending    Covered  Uncovered  Excluded      kg
    Utilities            10,000.00  10,000.00       0.00      0.00  34,640
    (no category given)      25.00       0.00      25.00      0.00       0
    All categories       10,025.00  10,000.00      25.00      0.00  34,640

    == Works ==

    Tier          Listed chains  Remainder   Total
    1                    26,000          0  26,000
    2 and beyond              0      8,640   8,640
    All tiers            26,000      8,640  34,640

        kg  Tier  Chain
    18,000     1  Power
     8,000     1  Steel
     8,640        Remainder
    34,640        Total

    Category              Spending    Covered  Uncovered  Excluded      kg
    Utilities            10,000.00  10,000.00       0.00      0.00  34,640
    (no category given)      25.00       0.00      25.00      0.00       0
    All categories       10,025.00  10,000.00      25.00      0.00  34,640

    """

  bare = mining(spent, map)
  files = Files {
    ..bare,
    industries: bare.industries.replace("Power", "Power\u{200e}"),
    purchases: bare.purchases
      .replace(",Steel", ",Steel\u{200f}")
      .replace("\nMining", "\n\u{2060}Mining"),
  }

  with_files(files, () => {
    expect run_command("i p s --map m --tiers 1 --chains 2") == CommandResult { stdout }
  })
}

test "a department of nothing but marks is blank" with scenarios {
  spent = "department,industry,amount\nWorks,Steel,10\n\u{200e} \u{200b},Steel,10\n"
  with_files(mining(spent), () => {
    expect run_command("i p s --tiers 1 --chains 2") == refusal("s:3: the department has no name")
  })
}

// In these, each name is in angle brackets. A first cell of two lines leaves a file to the plain
// reader. Some of the spending and the maps are refused, and some get a warning.
const bracketed_industries = "output,industry,emissions_kg\n100,<Steel>,200\n200,<Power>,600\n"

const bracketed_purchases = ["supplier", "\"a\nb\""].map(corner => {
  "{corner},<Power>,\"<Steel>\"\n<Steel>,50,\n\"<Power>\",0,50\n"
})

const bracketed_spending: List<Text> = [
  "department,industry,category,amount\n<A>,<Steel>,<Metal>,700\n<A>,<Tea>,<Power>,9\n<B>,<>,<>,1",
  "category,industry,department,amount\n\"<Metal>\",<Power>,<B>,7\n<Metal>,<Power>,\"<B>\",-2\n",
  "\"a\nb\",department,industry,category,amount\n,<A>,<Steel>,<Metal>,7\n,<A>,<Tea>,<>,9\n",
  "department,industry,category,amount\n<A>,<Steel>,<Metal>,700\n<>,<Steel>,<Metal>,1\n",
]

const bracketed_maps: List<Text> = [
  "category,industry,percent,department\n<Metal>,<Steel>,50,<>\n<Metal>,<Power>,9,<A>\n",
  "industry,category,percent,department\n<(excluded)>,<Metal>,5,<>\n<Steel>,<Tea>,9,<C>\n",
  "category,industry,percent\n<Metal>,<Steel>,50\n<Metal>,<Steel>,9\n",
  "category,industry,percent\n<>,<Steel>,50\n",
]

fn with_names(bracketed: Str, write: fn(Str) -> Text) -> Text {
  var text = ""
  for part in bracketed.split('<') {
    (name, rest) = part.cut('>')
    text.add(if rest is some(after) { write(name) + after } else { name })
  }

  text
}

test "marks around any name, in any file, change nothing that's printed" (seed: u32)
    with scenarios {
  var rng = random.new(seed)
  chosen: List<Text> = [
    bracketed_industries,
    bracketed_purchases[rng.below(2)],
    bracketed_spending[rng.below(4)],
    bracketed_maps[rng.below(4)],
  ]

  bare = chosen.map(file => with_names(file, name => name))
  pasted = chosen.map(file => with_names(file, name => examples.pasted(name, edit rng)))
  with_files(unmapped, () => {
    for options in ["--company", "--map m"] {
      outcomes = [bare, pasted].map(texts => {
        write_files(Files {
          industries: texts[0],
          purchases: texts[1],
          spending: texts[2],
          map: texts[3],
        })

        run_command("i p s {options}")
      })

      expect outcomes[1] == outcomes[0]
    }
  })
}

test "a mark isn't trimmed from a number, or from a column's heading" with scenarios {
  spent =
    each("amount,department,industry\n\u{feff}5,A,Steel", "department\u{200e},industry,amount")
  with_files(mining(spent), () => { expect run_command("i p s").exit_code == 1 })
}

test "a category's name can't add a line to the report, or move the cursor" with scenarios {
  files = Files { ..mapped, spending: "department,category,amount\nWorks,\"A\n\u{1b}[2J\",1\n" }
  with_files(files, () => {
    page = run_command("i p s --map m").stdout
    expect page.contains("[2J") and not page.contains("A\n") and not page.contains("\u{1b}")
  })
}

const company_refusal = "\"All departments\" is the report's name for the whole company, so give this department another name"

const total_refusal =
  "\"All categories\" is the report's name for their total, so give this category another name"

test "a department can't pass for the company" with scenarios {
  spent = "department,industry,amount\nC,Steel,100\n All departments\u{200e},Steel,1000\n"
  with_files(mining(spent), () => {
    expect run_command("i p s --tiers 1 --chains 2 --company") == refusal("s:3: {company_refusal}")
  })
}

test "a category can't pass for the total" with scenarios {
  spent = "department,category,amount\nWorks,Steel,100\nWorks,Power,50\nWorks,All categories,150\n"
  files = mining(spent, "category,industry,percent\nUtilities,Power,100\n")
  with_files(files, () => {
    expect run_command("i p s --map m --tiers 1 --chains 2") == refusal("s:4: {total_refusal}")
  })
}

// The first cell of each line of a table, or a section's title.
fn labels_in(page: Str) -> List<Text> {
  page.lines().map(line => "{line.trim_chars("=").trim().cut_text("  ").0}")
}

// The names come from a report, so a total can't be given a name that spending may have.
test "a name from the report is refused just if it would pass for its table's total" (seed: u32)
    with scenarios {
  var rng = random.new(seed)
  (is_mapped, is_department) = (rng.below(2) == 0, rng.below(2) == 0)
  options = if is_mapped { "--company --map m" } else { "--company" }
  note = ["note", "\"a\nb\""][rng.below(2)]  // The second leaves it to the plain reader.
  start = "department,industry,category,amount,{note}\nWorks,Steel,Metal,5,\n"
  with_files(mining(start, mapped.map), () => {
    sample = run_command("i p s --company --map m").stdout
    [_, summary, by_category, ..] = sample.split_text("\n\n").list() else panic("it has those")
    (company, total) = (labels_in(summary).last() else "", labels_in(by_category).last() else "")
    labels = [company, total] + labels_in(sample).filter(label => label != "")
    label = labels[rng.below(if rng.below(3) == 0 { labels.size } else { 2 })]
    name = [label, label, label.lower_ascii(), label.upper_ascii(), "{label}."][rng.below(5)]

    cell = "\"{examples.pasted(name, edit rng)}\""
    cells = if is_department { "{cell},Steel,Metal" } else { "Works,{cell},{cell}" }
    write_file("s", "{start}{cells},{rng.below(3)},\n")
    outcome = run_command("i p s {options}")
    line = start.count("\n") + 1
    if is_department and name == company {
      expect outcome == refusal("s:{line}: {company_refusal}")
    } else if is_mapped and not is_department and name == total {
      expect outcome == refusal("s:{line}: {total_refusal}")
    } else {
      expect outcome.exit_code == 0 and outcome.stdout.count("\n== {company} ==\n") == 1
    }
  })
}
