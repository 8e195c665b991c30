// Reads the list of industries, with what each produces and emits.
import ./input { Mistake }

// `output` is in money, and `direct` is the kilograms that the industry itself emits for each unit
// of that.
pub data Industry { name: Text, output: F64, direct: F64 }

// Published tables have industries that produce nothing, and say nothing of what those would emit.
pub fn Industry.is_idle(self) -> Bool { @output == 0.0 }

pub type Industries { pub readonly all: List<Industry> = [], positions: Map<Text, Size> = Map() }
  claim every at, industry in @all { @positions.get(industry.name) == at }
  claim every name, at in @positions { at < @all.size and @all[at].name == name }

pub fn Industries.find(self, name: Str) -> Size? {
  claim if result is some(at) { at < @all.size and @all[at].name == name }
  claim every at, industry in @all {
    if industry.name == name { result == at }
  }

  @positions.get(name)
}

pub fn read(text: Str) -> Industries {
  var industries = Industries {}
  input.each_row(text, ["industry", "output", "emissions_kg"], (line, cells) => {
    industry = read_industry(line, input.name_in(cells[0]), cells[1], cells[2])
    if industries.positions.has(industry.name) {
      fail Mistake { line, reason: "\"{industry.name}\" is listed twice" }
    }

    industries.positions[industry.name] = industries.all.size
    industries.all.push(industry)
  })

  if industries.all.is_empty() {
    fail Mistake { line: none, reason: "there are no industries" }
  }

  industries
}

fn read_industry(line: Int, name: Str, output_cell: Str, emissions_cell: Str) -> Industry {
  if name.is_empty() { fail Mistake { line, reason: "the industry has no name" } }
  output = input.quantity(output_cell) else fail input.bad_quantity(line, "output", output_cell)
  emissions = input.quantity(emissions_cell)
    else fail input.bad_quantity(line, "emissions_kg", emissions_cell)

  direct = if emissions == 0.0 { 0.0 } else { emissions / output }
  if not direct.is_finite() {
    fail Mistake { line, reason: "\"{name}\" has emissions, but no output to spread them over" }
  }

  Industry { name, output, direct }
}
