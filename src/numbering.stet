// Numbers names from 0, in the order that they're first seen.

pub type Numbering { numbers: Map<Text, Size> = Map() }
  claim every at, entry in @numbers.entry_list() { entry.value == at }

pub fn Numbering.new() -> Numbering {
  claim result.names() == []

  Numbering {}
}

pub fn Numbering.size(self) -> Size {
  claim result == @names().size

  @numbers.size
}

// Returns each name once, at its number.
pub fn Numbering.names(self) -> List<Text> {
  claim every at in 0..result.size {
    every other in 0..at { result[other] != result[at] }
  }

  @numbers.keys()
}

pub fn Numbering.find(self, name: Str) -> Size? {
  claim if result is some(number) { @names().get(number) == name }
  claim every number, known in @names() {
    if known == name { result == number }
  }

  @numbers.get(name)
}

// A name that's new gets the next number.
pub fn Numbering.number_of(edit self, name: Str) -> Size {
  claim @names().get(result) == name
  claim (old self).names().is_prefix_of(@names())
  claim every known in @names() { known == name or (old self).names().has(known) }

  @numbers.get_or_insert(name, @numbers.size)
}

// Whether each of `numbers` is where `all` has the matching one of `names`.
pub spec fn are_numbers_of(numbers: [Size], names: [Text], all: [Text]) -> Bool {
  numbers.size == names.size and every at, number in numbers { all.get(number) == names[at] }
}

// Adds another numbering's names, and returns the number here for each of its own.
pub fn Numbering.merge(edit self, other: Numbering) -> List<Size> {
  claim are_numbers_of(result, other.names(), @names())
  claim (old self).names().is_prefix_of(@names())
  claim every known in @names() { other.names().has(known) or (old self).names().has(known) }

  var numbers = List<Size>()
  for name, _ in other.numbers {
    invariant numbers.size <= other.names().size
      and numbers.size + _rest.size() == other.names().size
    invariant are_numbers_of(numbers, other.names()[..numbers.size], @names())
    invariant (old self).names().is_prefix_of(@names())
    invariant every known in @names() { other.names().has(known) or (old self).names().has(known) }

    numbers.push(@number_of(name))
  }

  numbers
}
