// A Bloom filter of who made some runs. It shows that most other volunteers made none of them.
import ./verdicts { Run }

pub type Marks { bits: u32 }

// A member's id ends in random digits.
fn bit_for(volunteer: Str) -> Int {
  claim 0 <= result < 32

  volunteer.bytes.last_items(4).sum(byte => Int(byte)) % 32
}

pub fn Marks.may_have(self, volunteer: Str) -> Bool { (@bits >> bit_for(volunteer)) & 1 == 1 }

pub fn Marks.anyone() -> Marks {
  claim every volunteer: Text { result.may_have(volunteer) }

  Marks { bits: u32.max_value() }
}

pub fn Marks.of(runs: [Run]) -> Marks {
  claim every run in runs { result.may_have(run.volunteer) }

  var bits: u32 = 0
  for run in runs { bits |= u32(1) << bit_for(run.volunteer) }
  Marks { bits }
}

test "marks rule out most of those who made no run" {
  marks = Marks.of(["m1a", "m2b"].map(volunteer => Run { volunteer, outcome: :passed }))
  expect marks.may_have("m1a") and marks.may_have("m2b") and marks.may_have("ma1")
  expect not marks.may_have("m1b") and not marks.may_have("")
}
