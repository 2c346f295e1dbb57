// Decides which builds wait, for one feature, because covered builds are ahead of them.
import ./coverage { Coverage }
import ./evidence { Current, are_current, are_standings }
import ./holds { Held, are_held }
import ./pairs { Standing }
import ./state { Feature, State }
import ./terms { waits }

// Says of each standing whether its build waits.
pub fn who_waits(
  state: ProofOnly<State>,
  now: Moment,
  held: Held,
  edit coverage: Coverage,
  feature: Feature,
  tests: [Current],
  standings: [Standing],
) -> List<Bool> {
  proved require are_held(state, now, held) and coverage.is_true(state, now)
  proved require are_current(state, feature, tests) and are_standings(state, feature, standings)
  claim coverage.is_true(state, now) and result.size == standings.size
  claim every i in 0..standings.size { result[i] == waits(state, now, feature, standings[i].build) }

  unheld = holds.count_unheld(state, now, held, feature, tests, standings)

  // No other build can make one wait, unless these do.
  leaders = coverage.leaders(state, now, feature, tests, standings, unheld)
  List.filled_by(standings.size, at => {
    leaders.count(leader => unheld[leader] < unheld[at]) == 2
      or leaders.any(
        leader => unheld[leader] < unheld[at] and standings[leader].engine == standings[at].engine
      )
  })
}
