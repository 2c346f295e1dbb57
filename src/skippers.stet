// Who skips each test. A claim may ask millions of times, so it asks by the test's number.
import ./numbering { Numbering }

pub type Skippers {
  pub readonly numbering: Numbering = Numbering.new(),
  by_number: List<Set<Text>> = [],  // as far as the last test that anyone skips
}
  claim @by_number.size <= @numbering.size()

pub fn Skippers.new() -> Skippers { Skippers {} }

pub fn Skippers.is_empty(self) -> Bool { @by_number.is_empty() }

pub fn Skippers.has(self, number: Size, volunteer: Str) -> Bool {
  number < @by_number.size and @by_number[number].has(volunteer)
}

pub fn Skippers.add(edit self, volunteer: Text, skipped: [Text]) {
  claim every test: Text {
    every other: Text {
      @lists(other, test)
        == ((old self).lists(other, test) or (other == volunteer and skipped.has(test)))
    }
  }

  for done, named in skipped {
    invariant @by_number.size <= @numbering.size() and every test: Text {
      every other: Text {
        @lists(other, test)
          == ((old self).lists(other, test) or (other == volunteer and skipped[..done].has(test)))
      }
    }

    number = @numbering.add(named)
    if @by_number.size <= number { @by_number.grow_to(number + 1, Set()) }
    @by_number[number].add(volunteer)
  }
}

// Returns these tests' numbers, and gives one to each that had none.
pub fn Skippers.number_all(edit self, tests: [Text]) -> List<Size> {
  claim @are_numbers(tests, result) and @numbering.extends(old @numbering)
  claim every test: Text {
    every volunteer: Text { @lists(volunteer, test) == (old self).lists(volunteer, test) }
  }

  var numbers = List<Size>()
  for test in tests { numbers.push(@numbering.add(test)) }
  numbers
}

// ## What the claims say of them

pub spec fn Skippers.lists(self, volunteer: Str, test: Str) -> Bool {
  @numbering.get(test) is some(number)
    and number < @by_number.size
    and @by_number[number].has(volunteer)
}

pub spec fn Skippers.are_numbers(self, tests: [Text], numbers: [Size]) -> Bool {
  numbers.size == tests.size
    and every i in 0..numbers.size { @numbering.get(tests[i]) == some(numbers[i]) }
}
