// Decides which builds wait, for one feature, because covered builds are ahead of them.
import ./coverage { Offerers, are_offerers }
import ./evidence { Current, are_current, are_standings }
import ./holds { Held, are_held }
import ./pairs { Standing }
import ./state { Feature, State }
import ./terms { waits }

// Returns the positions of the covered build that has the fewest `unheld` runs, and of the next
// that has another engine. No other build can make one wait unless these do. Finding that a build
// is covered may take a look at each of its disputes, so this asks that of as few as it can.
fn leaders_of(
  standings: [Standing],
  unheld: [Size],
  is_covered: pure fn(Standing) -> Bool,
) -> List<Size> {
  require unheld.size == standings.size

  var order = List.filled_by(standings.size, at => Size(at))
  order.sort_by_int(at => unheld[at])
  var first: Size? = none
  for at in order {
    if first is some(leader) and standings[leader].engine == standings[at].engine { continue }
    if not is_covered(standings[at]) { continue }
    if first is some(leader) { return [leader, at] }
    first = at
  }

  if first is some(leader) { [leader] } else { [] }
}

// Says of each standing whether its build waits.
pub fn who_waits(
  state: ProofOnly<State>,
  now: Moment,
  held: Held,
  offerers: Offerers,
  feature: Feature,
  tests: [Current],
  standings: [Standing],
) -> List<Bool> {
  proved require are_held(state, now, held) and are_offerers(state, now, offerers)
  proved require are_current(state, feature, tests) and are_standings(state, feature, standings)
  claim result.size == standings.size
  claim every i in 0..standings.size { result[i] == waits(state, now, feature, standings[i].build) }

  unheld = holds.count_unheld(state, now, held, feature, tests, standings)
  leaders = leaders_of(standings, unheld, standing => {
    coverage.covers(state, now, offerers, feature, tests, standing)
  })

  List.filled_by(standings.size, at => {
    leaders.count(leader => unheld[leader] < unheld[at]) == 2
      or leaders.any(
        leader => unheld[leader] < unheld[at] and standings[leader].engine == standings[at].engine
      )
  })
}
