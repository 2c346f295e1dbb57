// Works out whether those who have offers could make all the runs that a build has left.
import ./evidence { Current, are_current, are_standings, is_faithful }
import ./numbering { Numbering }
import ./pairs { Standing }
import ./sheets { Sheet, may_have_run, runs_at }
import ./state { Feature, Slot, State }
import ./terms { has_run_on, has_runner, is_covered, offers_build }
import ./verdicts { Run }

// The volunteers whose offers name each build.
type Offerers = Map<Text, Set<Text>>

// What one claim or report knows of the offers. A dispute may have a thousand runs, and be in a
// thousand features, so each is looked through just once.
pub type Coverage {
  offerers: Offerers,
  tests: Numbering = Numbering.new(),
  // By build and a test's number, whether someone who offers the build hasn't run the test there.
  known: Map<Text, List<Bool?>> = Map(),
}

pub fn Coverage.at(state: State, now: Moment) -> Coverage {
  claim result.is_true(state, now)

  var offerers = Offerers()
  for row in state.offers.all() {
    invariant has_no_empty_set(offerers) and every build: Text {
      every volunteer: Text {
        lists(offerers, volunteer, build)
          == (offers_build(state, now, volunteer, build) and not _rest.rows_left().has(volunteer))
      }
    }

    offer = row.value()
    if offer.is_live(now) { add_offer(edit offerers, row.key(), offer.builds) }
  }

  Coverage { offerers }
}

fn add_offer(edit offerers: Offerers, volunteer: Text, builds: [Text]) {
  claim if has_no_empty_set(old offerers) { has_no_empty_set(offerers) }
  claim every build: Text {
    every other: Text {
      lists(offerers, other, build)
        == (lists(old offerers, other, build) or (other == volunteer and builds.has(build)))
    }
  }

  for done, named in builds {
    invariant if has_no_empty_set(old offerers) { has_no_empty_set(offerers) }
    invariant every build: Text {
      every other: Text {
        lists(offerers, other, build)
          == (lists(old offerers, other, build)
            or (other == volunteer and builds[..done].has(build)))
      }
    }

    offerers.get_or_insert(named, Set()).add(volunteer)
  }
}

pub fn Coverage.covers(
  edit self,
  state: ProofOnly<State>,
  now: Moment,
  feature: Feature,
  tests: [Current],
  standing: Standing,
) -> Bool {
  proved require @is_true(state, now) and are_current(state, feature, tests)
  proved require is_faithful(state, feature, standing)
  claim @is_true(state, now)
  claim result == is_covered(state, now, feature, standing.build)

  var numbers = List<Size>()
  @covers_numbered(state, now, feature, tests, edit numbers, standing)
}

// Returns the positions of the covered build that has the lowest rank, and of the next that has
// another engine, as far as there are any. It looks at no more builds than it has to.
pub fn Coverage.leaders(
  edit self,
  state: ProofOnly<State>,
  now: Moment,
  feature: Feature,
  tests: [Current],
  standings: [Standing],
  ranks: [Size],
) -> List<Size> {
  proved require @is_true(state, now) and are_current(state, feature, tests)
  proved require are_standings(state, feature, standings) and ranks.size == standings.size
  claim @is_true(state, now)
  claim are_leaders(state, now, feature, standings, ranks, result)

  var order = List.filled_by(standings.size, at => Size(at))
  order.sort_by_int(at => ranks[at])
  var first: Size? = none, numbers = List<Size>()
  prove every at in 0..standings.size { order.has(at) }
  for done, at in order {
    invariant @is_true(state, now) and (numbers.is_empty() or are_numbers(@tests, feature, numbers))
    invariant if first is some(leader) {
      leader < standings.size
        and is_covered(state, now, feature, standings[leader].build)
        and every later in order[done..] { ranks[leader] <= ranks[later] }
    }

    invariant every earlier in order[..done] {
      if is_covered(state, now, feature, standings[earlier].build) {
        first is some(leader)
          and ranks[leader] <= ranks[earlier]
          and standings[leader].engine == standings[earlier].engine
      }
    }

    if first is some(leader) and standings[leader].engine == standings[at].engine { continue }
    if not @covers_numbered(state, now, feature, tests, edit numbers, standings[at]) { continue }
    if first is some(leader) { return [leader, at] }
    first = at
  }

  if first is some(leader) { [leader] } else { [] }
}

fn Coverage.number_tests(
  edit self,
  state: ProofOnly<State>,
  now: Moment,
  feature: Feature,
) -> List<Size> {
  proved require @is_true(state, now)
  claim @is_true(state, now) and are_numbers(@tests, feature, result)

  var numbers = List<Size>()
  for test in feature.tests { numbers.push(@tests.add(test)) }
  numbers
}

// `numbers` has those of the feature's tests, or is empty until a dispute calls for them.
fn Coverage.covers_numbered(
  edit self,
  state: ProofOnly<State>,
  now: Moment,
  feature: Feature,
  tests: [Current],
  edit numbers: List<Size>,
  standing: Standing,
) -> Bool {
  proved require @is_true(state, now) and are_current(state, feature, tests)
  proved require is_faithful(state, feature, standing)
  proved require numbers.is_empty() or are_numbers(@tests, feature, numbers)
  claim @is_true(state, now) and (numbers.is_empty() or are_numbers(@tests, feature, numbers))
  claim result == is_covered(state, now, feature, standing.build)

  if not standing.can_qualify { return false }
  if not @offerers.has(standing.build) { return standing.qualifies() }

  // Any of them could make a run that nobody has, so only a dispute can leave the build uncovered.
  proof shows_runners(state, now, @offerers, feature, tests, standing)
  if not standing.verdicts.has(:disputed) { return true }
  if numbers.is_empty() { numbers = @number_tests(state, now, feature) }
  edit known = @known.get_or_insert(standing.build, [])
  can_settle_all(state, now, @offerers, @tests, edit known, feature, tests, numbers, standing)
}

// Whether each of a build's disputes could be settled by someone who offers it.
fn can_settle_all(
  state: ProofOnly<State>,
  now: Moment,
  offerers: Offerers,
  numbering: Numbering,
  edit known: List<Bool?>,
  feature: Feature,
  tests: [Current],
  numbers: [Size],
  standing: Standing,
) -> Bool {
  proved require are_offerers(state, now, offerers) and offerers.has(standing.build)
  proved require are_current(state, feature, tests) and is_faithful(state, feature, standing)
  proved require are_numbers(numbering, feature, numbers)
  proved require are_answers(state, now, numbering, standing.build, known)
  claim are_answers(state, now, numbering, standing.build, known)
  claim result == every i in 0..tests.size {
    if standing.verdicts[i] is :disputed {
      has_runner(state, now, feature.tests[i], standing.build)
    }
  }

  proof shows_runners(state, now, offerers, feature, tests, standing)
  volunteers = offerers[standing.build]
  for at, verdict in standing.verdicts {
    invariant are_answers(state, now, numbering, standing.build, known)

    if verdict is not :disputed { continue }
    if known.size <= numbers[at] { known.grow_to(numbers[at] + 1, none) }
    can_settle = known[numbers[at]] else has_newcomer(volunteers, tests[at].sheet, standing.column)
    prove can_settle == has_runner(state, now, feature.tests[at], standing.build)
    known[numbers[at]] = can_settle
    if not can_settle { return false }
  }

  true
}

// Whether one of these volunteers made none of this column's runs.
fn has_newcomer(volunteers: Set<Text>, sheet: Frozen<Sheet>?, column: Size?) -> Bool {
  claim result == any_is_new(volunteers, runs_at(sheet, column))

  // There may be ten million disputes, which leaves no time to read the runs of each.
  if volunteers.any(volunteer => not may_have_run(sheet, column, volunteer)) { return true }
  runners = Set.of(runs_at(sheet, column).map(run => run.volunteer[..]))
  volunteers.any(volunteer => not runners.has(volunteer))
}

// ## What the claims say of it

pub spec fn Coverage.is_true(self, state: State, now: Moment) -> Bool {
  opaque
  are_offerers(state, now, @offerers)
    and every build, known in @known { are_answers(state, now, @tests, build, known) }
}

spec fn are_offerers(state: State, now: Moment, offerers: Offerers) -> Bool {
  has_no_empty_set(offerers) and every build: Text {
    every volunteer: Text {
      lists(offerers, volunteer, build) == offers_build(state, now, volunteer, build)
    }
  }
}

spec fn has_no_empty_set(offerers: Offerers) -> Bool {
  every _, volunteers in offerers { volunteers.size > 0 }
}

spec fn lists(offerers: Offerers, volunteer: Str, build: Str) -> Bool {
  offerers.get(build) is some(volunteers) and volunteers.has(volunteer)
}

spec fn are_answers(
  state: State,
  now: Moment,
  tests: Numbering,
  build: Str,
  known: [Bool?],
) -> Bool {
  known.size <= tests.size() and every test: Text {
    if tests.get(test) is some(number) and number < known.size and known[number] is some(answer) {
      answer == has_runner(state, now, test, build)
    }
  }
}

spec fn are_numbers(tests: Numbering, feature: Feature, numbers: [Size]) -> Bool {
  numbers.size == feature.tests.size
    and every i in 0..numbers.size { tests.get(feature.tests[i]) == some(numbers[i]) }
}

// Says that the leaders are covered and have different engines, that no covered build is ranked
// before the first, and that none with another engine is ranked before the second.
pub spec fn are_leaders(
  state: State,
  now: Moment,
  feature: Feature,
  standings: [Standing],
  ranks: [Size],
  leaders: [Size],
) -> Bool {
  leaders.size <= 2
    and (every at in leaders {
      at < standings.size and is_covered(state, now, feature, standings[at].build)
    })
    and (if leaders.size == 2 {
      standings[leaders[0]].engine != standings[leaders[1]].engine
        and ranks[leaders[0]] <= ranks[leaders[1]]
    })
    and every at in 0..standings.size {
      if is_covered(state, now, feature, standings[at].build) {
        leaders.size > 0
          and ranks[leaders[0]] <= ranks[at]
          and (standings[at].engine == standings[leaders[0]].engine
            or (leaders.size == 2 and ranks[leaders[1]] <= ranks[at]))
      }
    }
}

spec fn any_is_new(volunteers: Set<Text>, runs: [Run]) -> Bool {
  any volunteer in volunteers {
    every run in runs { run.volunteer != volunteer }
  }
}

// The sheets show whether someone who offers a build could run each test there.
proof fn shows_runners(
  state: State,
  now: Moment,
  offerers: Offerers,
  feature: Feature,
  tests: [Current],
  standing: Standing,
) {
  require are_offerers(state, now, offerers) and offerers.has(standing.build)
  require are_current(state, feature, tests) and is_faithful(state, feature, standing)
  claim every i in 0..tests.size {
    has_runner(state, now, feature.tests[i], standing.build)
        == any_is_new(offerers[standing.build], runs_at(tests[i].sheet, standing.column))
      and (if standing.verdicts[i] is :unrun {
        has_runner(state, now, feature.tests[i], standing.build)
      })
  } by {
    shows_runner(
      state,
      now,
      offerers,
      feature.tests[i],
      standing.build,
      runs_at(tests[i].sheet, standing.column),
    )
  }
}

proof fn shows_runner(
  state: State,
  now: Moment,
  offerers: Offerers,
  test: Text,
  build: Text,
  runs: [Run],
) {
  require are_offerers(state, now, offerers) and offerers.has(build)
  require state.tests.row(test) is some(saved)
    and runs == state.saved_runs(Slot { test, revision: saved.revision, build })
  claim has_runner(state, now, test, build) == any_is_new(offerers[build], runs)
  claim if runs.size == 0 { has_runner(state, now, test, build) }
}
