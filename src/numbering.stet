// Numbers names from 0, so that a loop which meets them millions of times can index by them.

pub type Numbering { numbers: Map<Text, Size> = Map() }
  claim every name, number in @numbers {
    number < @numbers.size and every other, its in @numbers { other == name or its != number }
  }

pub fn Numbering.new() -> Numbering { Numbering {} }

pub fn Numbering.size(self) -> Size { @numbers.size }

pub fn Numbering.get(self, name: Str) -> Size? { @numbers.get(name) }

// Returns the name's number, which is the next one if it had none.
pub fn Numbering.add(edit self, name: Str) -> Size {
  claim @get(name) == some(result)
  claim every other: Text { other == name or @get(other) == (old self).get(other) }
  claim if (old self).get(name) is some(number) {
    result == number and @size() == (old self).size()
  } else {
    result == (old self).size() and @size() == result + 1
  }

  if @numbers.get(name) is some(number) { return number }
  number = @numbers.size
  @numbers[name] = number
  number
}

// Says that each name has kept its number, and that no new name has been given one of those.
pub spec fn Numbering.extends(self, earlier: Numbering) -> Bool {
  @size() >= earlier.size() and every name: Text {
    @get(name) == earlier.get(name)
      or (earlier.get(name) is none and @get(name) is some(number) and number >= earlier.size())
  }
}

test "a name keeps its number" {
  var numbering = Numbering.new()
  expect ["b", "a", "b", "c"].map(name => numbering.add(name)) == [0, 1, 0, 2]
  expect numbering.get("a") == some(1) and numbering.get("d") is none
}
