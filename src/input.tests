import random

// Each cell below the header holds its own position, so a row shows which columns were read.
test "a header is taken just if it has each wanted column once, whatever else it has" (seed: u32) {
  var rng = random.new(seed)
  wanted: [Str; 2] = ["name", "amount"]
  var names = List<Text>()
  for name in wanted {
    for _ in 0..[0, 1, 1, 1, 1, 2][rng.below(6)] { names.push(name) }
  }

  others = ["", "note", "unit", "names", "amount due"]
  for _ in 0..2 + rng.below(5) { names.push(others[rng.below(others.size)]) }
  rng.shuffle(edit names)
  header = names.map(name => [name, name.upper_ascii(), " {name} ", "\"{name}\""][rng.below(4)])
  text = "{header.join(",")}\n{List.filled_by(names.size, at => "{at}").join(",")}\n"

  if wanted.all(column => names.count(name => name == column) == 1) {
    expect rows_in(text, wanted)
      == [wanted.map(column => "{names.find_where(name => name == column) else -1}")]
  } else {
    expect rows_in(text, wanted) fails Mistake { .. }
  }
}

test "a row with more or fewer cells than the header is refused" {
  expect rows_in("a,b,c\n1,2,3\n\n{each("1", "1,2", "1,2,3,", "1,2,3,4")}\n", ["a"]) fails Mistake {
    line: 4,
    reason: "a row has a different number of cells than the header",
  }
}

fn rows_in(text: Str, columns: [Str]) -> List<List<Text>> {
  var rows = List<List<Text>>()
  each_row(text, columns, (_, cells) => rows.push(cells.map(cell => "{cell}")))
  rows
}
