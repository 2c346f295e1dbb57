// Works out whether those who have offers could make all the runs that a build has left.
import ./evidence { Current, are_current, is_faithful }
import ./pairs { Standing }
import ./sheets { runs_at }
import ./state { Feature, State }
import ./terms { is_covered, offers_build }
import ./verdicts { Run }

// The volunteers whose offers name each build. It's gathered once, for all of the features.
pub type Offerers = Map<Text, Set<Text>>

spec fn lists(offerers: Offerers, volunteer: Str, build: Str) -> Bool {
  offerers.get(build) is some(volunteers) and volunteers.has(volunteer)
}

pub spec fn are_offerers(state: State, now: Moment, offerers: Offerers) -> Bool {
  every build: Text {
    every volunteer: Text {
      lists(offerers, volunteer, build) == offers_build(state, now, volunteer, build)
    }
  }
}

pub fn offerers_at(state: State, now: Moment) -> Offerers {
  claim are_offerers(state, now, result)

  var offerers = Offerers()
  for row in state.offers.all() {
    (volunteer, offer) = (row.key(), row.value())
    if not offer.is_live(now) { continue }
    for build in offer.builds { offerers.get_or_insert(build, Set()).add(volunteer) }
  }

  offerers
}

pub fn covers(
  state: ProofOnly<State>,
  now: Moment,
  offerers: Offerers,
  feature: Feature,
  tests: [Current],
  standing: Standing,
) -> Bool {
  proved require are_offerers(state, now, offerers) and are_current(state, feature, tests)
  proved require is_faithful(state, feature, standing)
  claim result == is_covered(state, now, feature, standing.build)

  if not standing.can_qualify { return false }
  volunteers = offerers.get(standing.build) else return standing.qualifies()
  for at, verdict in standing.verdicts {
    if verdict is :passed { continue }
    if not has_newcomer(volunteers, runs_at(tests[at].sheet, standing.column)) { return false }
  }

  true
}

// Whether one of these volunteers made none of these runs. There may be a thousand of each.
fn has_newcomer(volunteers: Set<Text>, runs: [Run]) -> Bool {
  claim result == any volunteer in volunteers {
    every run in runs { run.volunteer != volunteer }
  }

  if volunteers.size > runs.size { return true }
  runners = Set.of(runs.map(run => run.volunteer[..]))
  volunteers.any(volunteer => not runners.has(volunteer))
}
