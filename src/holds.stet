// The runs that are held, as a claim looks them up.
import ./evidence { Evidence }
import ./numbering { Numbering }
import ./state { Slot, State }
import ./terms { is_held_on, unheld_runs, verdict_in }

// Each test and revision has a flag for each build that it's held on. A set of slots would repeat
// the tests' names, and with every run held, that's more memory than a request may use.
pub type Held { builds: Numbering = Numbering.new(), by_test: Map<(Text, Int), List<Bool>> = Map() }
  claim every _, flags in @by_test { flags.size <= @builds.size() }

fn is_set(flags: [Bool], number: Size?) -> Bool {
  number is some(at) and at < flags.size and flags[at]
}

pub fn is_held(held: Held, slot: Slot) -> Bool {
  held.by_test.get((slot.test, slot.revision)) is some(flags)
    and is_set(flags, held.builds.get(slot.build))
}

fn Held.add(edit self, slot: Slot) {
  claim every other: Slot {
    is_held(self, other) == (other == slot or is_held(old self, other))
  }

  number = @builds.add(slot.build)
  edit flags = @by_test.get_or_insert((slot.test, slot.revision), [])
  if flags.size <= number { flags.grow_to(number + 1, false) }
  flags[number] = true
}

pub spec fn are_held(state: State, now: Moment, held: Held) -> Bool {
  every slot: Slot {
    is_held(held, slot) == (state.holds.row(slot) is some(hold) and now < hold.expires)
  }
}

pub fn held_slots(state: State, now: Moment) -> Held {
  claim are_held(state, now, result)

  var held = Held {}
  for row in state.holds.all() {
    invariant every slot: Slot {
      is_held(held, slot)
        == (state.holds.row(slot) is some(hold)
          and now < hold.expires
          and not _rest.rows_left().has(slot))
    }

    if row.value().is_live(now) { held.add(row.key()) }
  }

  held
}

// Returns how many runs each build has left that nobody holds.
pub fn count_unheld(
  state: ProofOnly<State>,
  now: Moment,
  held: Held,
  evidence: Evidence,
) -> List<Size> {
  proved require are_held(state, now, held) and evidence.is_true(state)
  claim result.size == evidence.standings.size
  claim every i in 0..result.size {
    result[i] == unheld_runs(state, now, evidence.feature, evidence.standings[i].build)
  }

  Evidence { feature, tests, standings, .. } = evidence
  numbers = standings.map(standing => held.builds.get(standing.build))
  var unheld = standings.map(standing => standing.runs_left)
  for at, test in feature.tests {
    invariant unheld.size == standings.size and every i in 0..standings.size {
      unheld[i]
        == standings[i].runs_left - held_runs(state, now, feature.tests[..at], standings[i].build)
    }

    prove every i in 0..standings.size {
      is_held(held, Slot { test, revision: tests[at].revision, build: standings[i].build })
        == is_held_on(state, now, test, standings[i].build)
    }

    flags = held.by_test.get((test, tests[at].revision)) else continue
    for i, standing in standings {
      if standing.verdicts[at] is not :passed and is_set(flags, numbers[i]) { unheld[i] -= 1 }
    }
  }

  prove every i in 0..standings.size {
    unheld[i] == unheld_runs(state, now, feature, standings[i].build)
  } by {
    adds_up(state, now, feature.tests, standings[i].build)
  }

  unheld
}

spec fn held_runs(state: State, now: Moment, tests: [Text], build: Str) -> Int {
  tests.count(
    test => verdict_in(state, test, build) is not :passed and is_held_on(state, now, test, build)
  )
}

proof fn adds_up(state: State, now: Moment, tests: [Text], build: Str) {
  claim tests.count(test => verdict_in(state, test, build) is not :passed)
    == held_runs(state, now, tests, build) + tests.count(test => {
      verdict_in(state, test, build) is not :passed and not is_held_on(state, now, test, build)
    })
}
