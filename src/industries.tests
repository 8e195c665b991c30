import ./examples

const header = "industry,output,emissions_kg\n"

test "columns are found by name, and cells are trimmed" {
  industries = read(
    "\u{feff}Emissions_kg, Industry ,code,OUTPUT\r\n50,\"Iron, cast\",24, 2e2\r\n\r\n0, Whaling ,3,0\r\n"
  )

  expect industries.all == [
    Industry { name: "Iron, cast", output: 200.0, direct: 0.25 },
    Industry { name: "Whaling", output: 0.0, direct: 0.0 },
  ]
  expect industries.all.map(industry => industry.is_idle()) == [false, true]
  expect industries.find("Whaling") == 1 and industries.find("whaling") is none
}

test "a number that's missing, negative or not finite is refused" {
  cell = each("", "-1", "ten", "nan", "inf", "1e999", "1 000")
  expect read("{header}Steel,{cell},1") fails Mistake {
    line: 2,
    reason: "output must be a number of 0 or more, but is \"{cell}\"",
  }

  expect read("{header}Steel,1,{cell}") fails Mistake { line: 2, .. }
}

test "other mistakes say where they are" {
  expect read("") fails Mistake { line: none, reason: "the header has no column \"industry\"" }
  expect read("industry,output,emissions_kg,Output") fails Mistake {
    line: 1,
    reason: "the header has more than one column \"output\"",
  }

  expect read(header) fails Mistake { line: none, reason: "there are no industries" }
  expect read("{header}A,1,1\n A,2,2") fails Mistake { line: 3, reason: "\"A\" is listed twice" }
  expect read("{header},1,1") fails Mistake { line: 2, reason: "the industry has no name" }
  expect read("{header}A,1,1\nB,1") fails Mistake { line: 3, .. }
  expect read("{header}A,0,1") fails Mistake {
    line: 2,
    reason: "\"A\" has emissions, but no output to spread them over",
  }
}

test "a name loses just the spaces and marks at its ends" {
  for code in 0..=0xffff {
    char = Char.of(u32(code)) else continue
    if char == '"' { continue }
    name = "{char}A{char}B{char}"
    expect read("{header}\"{name}\",1,1").all[0].name
      == if char.is_space() or examples.marks.contains("{char}") { "A{char}B" } else { name }
  }
}
