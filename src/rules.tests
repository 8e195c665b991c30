import ./industries as listing

fn read_text(text: Str) -> Rules {
  read(
    text,
    listing.read("industry,output,emissions_kg\nSteel,1,1\nPower,1,1\nIdle,0,0\n(excluded),1,1"),
  )
}

fn read_rows(rows: Str) -> Rules { read_text("category,industry,percent,department\n{rows}") }

fn Rules.shares_for(self, category: Str, department: Str) -> List<(Target, Percent)> {
  rule = @find(category, department) else return []
  rule.shares.map(share => (share.target, share.percent))
}

test "a department's own rows replace the general rule, wherever they stand" {
  rules = read_rows("Fuel,Power,60,\nFuel,Steel,10,Lab\nTea,Idle,0.01,Lab\nFuel,Steel,40, \n")
  expect rules.shares_for("Fuel", "Shop") == [(:industry(1), 60), (:industry(0), 40)]
  expect rules.shares_for("Fuel", "Lab") == [(:industry(0), 10)]
  expect rules.shares_for("Tea", "Lab") == [(:industry(2), 0.01)]
  expect rules.find(each("Tea", "fuel", ""), "Shop") is none
}

test "(excluded) is never an industry, even if one is listed by that name" {
  expect read_rows("Wages,(excluded),100,").shares_for("Wages", "Lab") == [(:excluded, 100)]
}

test "headers and names are read as spending's are, and the department is optional" {
  text = each(
    "\u{feff}Percent,note, INDUSTRY ,note,Category\r\n 12.500 ,a, Power\u{a0},b,\" Fuel\"",
    "Department,percent,industry,category\n Lab ,12.5,Power,Fuel\n\n",
  )

  expect read_text(text).shares_for("Fuel", "Lab") == [(:industry(1), 12.5)]
}

test "a header needs its three columns, and may have no used one twice" {
  expect read_text("category,industry,department\n") fails Mistake {
    line: none,
    reason: "the header has no column \"percent\"",
  }

  expect read_text("category,industry,percent,department,Department\n") fails Mistake {
    line: 1,
    reason: "the header has more than one column \"department\"",
  }
}

test "the first line at fault is refused" {
  (row, reason) = each(
    (" ,Steel,1,", "the category has no name"),
    (",,,", "the category has no name"),
    ("Tea,steel,1,", "\"steel\" isn't a listed industry"),
    ("Tea,,1,", "\"\" isn't a listed industry"),
    ("Tea,Fuel,1,", "\"Fuel\" isn't a listed industry"),
    ("Fuel, Power,1,", "the rule for \"Fuel\" has \"Power\" twice"),
    ("Fuel,(excluded),1,Lab", "the rule for \"Fuel\" in \"Lab\" has \"(excluded)\" twice"),
    ("Fuel,Steel,40.01,", "the rule for \"Fuel\" comes to over 100 percent"),
    ("Fuel,Power,30.01,Lab", "the rule for \"Fuel\" in \"Lab\" comes to over 100 percent"),
    ("Fuel,Steel,92233720368547758.07,", "the rule for \"Fuel\" comes to over 100 percent"),
    ("Tea,Steel,1", "a row has a different number of cells than the header"),
  )

  expect read_rows("Fuel,Power,60,\nFuel,(excluded),70,Lab\n{row}\n,Wrong,0,\n\"") fails Mistake {
    line: 4,
    reason,
  }
}

test "a percent has to be above 0, in whole hundredths" {
  cell = each("", "0", "-0.00", "-5", "0.001", "33.333", "50%", "half", "1e30")
  reason = "percent must be above 0, with at most two decimal places, but is \"{cell}\""
  expect read_rows("Fuel,Power,{cell},") fails Mistake { line: 2, reason }
}
