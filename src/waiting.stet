// Decides which builds wait, for one feature, because covered builds are ahead of them.
import ./coverage { Coverage, are_leaders }
import ./evidence { Evidence, are_standings }
import ./holds { Held, are_held }
import ./pairs { Standing }
import ./state { Feature, State }
import ./terms { counts, engine_of, is_ahead, unheld_runs, waits }

// Says of each standing whether its build waits.
pub fn who_waits(
  state: ProofOnly<State>,
  now: Moment,
  held: Held,
  edit coverage: Coverage,
  evidence: Evidence,
) -> List<Bool> {
  proved require are_held(state, now, held) and coverage.is_true(state, now)
  proved require evidence.is_true(state)
  claim coverage.is_true(state, now) and result.size == evidence.standings.size
  claim every i in 0..result.size {
    result[i] == waits(state, now, evidence.feature, evidence.standings[i].build)
  }

  Evidence { feature, standings, .. } = evidence
  unheld = holds.count_unheld(state, now, held, evidence)

  // No other build can make one wait, unless these do.
  leaders = coverage.leaders(state, now, evidence, unheld)
  prove every at in 0..standings.size {
    is_behind(standings, unheld, leaders, at) == waits(state, now, feature, standings[at].build)
  } by {
    leaders_decide(state, now, feature, standings, unheld, leaders, at)
  }

  List.filled_by(standings.size, at => is_behind(standings, unheld, leaders, at))
}

// The first leader is ahead of any build that the second is, and their engines differ.
fn is_behind(standings: [Standing], unheld: [Size], leaders: [Size], at: Size) -> Bool {
  first = leaders.first() else return false
  if standings[first].engine == standings[at].engine { return unheld[first] < unheld[at] }
  leaders.get(1) is some(second) and unheld[second] < unheld[at]
}

proof fn leaders_decide(
  state: State,
  now: Moment,
  feature: Feature,
  standings: [Standing],
  unheld: [Size],
  leaders: [Size],
  at: Size,
) {
  require are_standings(state, feature, standings) and at < standings.size
  require unheld.size == standings.size and every i in 0..standings.size {
    unheld[i] == unheld_runs(state, now, feature, standings[i].build)
  }

  require are_leaders(state, now, feature, standings, unheld, leaders)
  claim is_behind(standings, unheld, leaders, at) == waits(state, now, feature, standings[at].build)

  spec own = standings[at].build
  prove every build: Text {
    if is_ahead(state, now, feature, build, own) {
      leaders.size > 0
        and unheld[leaders[0]] < unheld[at]
        and (engine_of(state, build) == engine_of(state, standings[leaders[0]].build)
          or (leaders.size == 2 and unheld[leaders[1]] < unheld[at]))
    }
  }
}
