// The runs that are held, as a claim looks them up.
import ./evidence { Current, are_current, are_standings }
import ./pairs { Standing }
import ./state { Feature, Slot, State }
import ./terms { unheld_runs }

// The builds that each test and revision is held on. A set of slots would repeat the tests' names,
// and with every run held, that's more memory than a request may use.
pub type Held = Map<(Text, Int), Set<Text>>

pub fn is_held(held: Held, slot: Slot) -> Bool {
  held.get((slot.test, slot.revision)) is some(builds) and builds.has(slot.build)
}

pub spec fn are_held(state: State, now: Moment, held: Held) -> Bool {
  every slot: Slot {
    is_held(held, slot) == (state.holds.row(slot) is some(hold) and now < hold.expires)
  }
}

pub fn held_slots(state: State, now: Moment) -> Held {
  claim are_held(state, now, result)

  var held = Held()
  for row in state.holds.all() {
    invariant every slot: Slot {
      is_held(held, slot)
        == (state.holds.row(slot) is some(hold)
          and now < hold.expires
          and not _rest.rows_left().has(slot))
    }

    if not row.value().is_live(now) { continue }
    slot = row.key()
    held.get_or_insert((slot.test, slot.revision), Set()).add(slot.build)
  }

  held
}

// Returns how many runs each build has left that nobody holds.
pub fn count_unheld(
  state: ProofOnly<State>,
  now: Moment,
  held: Held,
  feature: Feature,
  tests: [Current],
  standings: [Standing],
) -> List<Size> {
  proved require are_held(state, now, held)
  proved require are_current(state, feature, tests) and are_standings(state, feature, standings)
  claim result.size == standings.size
  claim every i in 0..standings.size {
    result[i] == unheld_runs(state, now, feature, standings[i].build)
  }

  var unheld = standings.map(standing => standing.runs_left)
  for at, test in feature.tests {
    builds = held.get((test, tests[at].revision)) else continue
    for i, standing in standings {
      if standing.verdicts[at] is not :passed and builds.has(standing.build) { unheld[i] -= 1 }
    }
  }

  unheld
}
