// Works out whether those who have offers could make all the runs that a build has left.
import ./evidence { Current, Evidence, are_current, is_faithful }
import ./numbering { Numbering }
import ./pairs { Standing }
import ./sheets { Sheet, may_have_run, runs_at }
import ./state { Feature, Slot, State }
import ./terms { has_run_on, has_runner, is_covered, offers_build, skips_test }
import ./verdicts { Run }

// The volunteers whose offers name each build.
type Offerers = Map<Text, Set<Text>>

// What one claim or report knows of the offers. A dispute may have a thousand runs, and be in a
// thousand features, so each is looked through just once.
pub type Coverage {
  offerers: Offerers,
  tests: Numbering,
  // By a test's number, those with offers who skip it. It ends with the last test that has any.
  skippers: List<Set<Text>>,
  // By build and a test's number, whether someone who offers the build could run the test there.
  known: Map<Text, List<Bool?>> = Map(),
}

pub fn Coverage.at(state: State, now: Moment) -> Coverage {
  claim result.is_true(state, now)

  var offerers = Offerers(), tests = Numbering.new(), skippers = List<Set<Text>>()
  for row in state.offers.all() {
    invariant has_no_empty_set(offerers) and every build: Text {
      every volunteer: Text {
        lists(offerers, volunteer, build)
          == (offers_build(state, now, volunteer, build) and not _rest.rows_left().has(volunteer))
      }
    }

    invariant skippers.size <= tests.size() and every test: Text {
      every volunteer: Text {
        notes_skip(tests, skippers, volunteer, test)
          == (offers_but_skips(state, now, volunteer, test)
            and not _rest.rows_left().has(volunteer))
      }
    }

    (volunteer, offer) = (row.key(), row.value())
    if not offer.is_live(now) { continue }
    add_offer(edit offerers, volunteer, offer.builds)
    add_skips(edit tests, edit skippers, volunteer, state.skipped_by(volunteer))
  }

  Coverage { offerers, tests, skippers }
}

fn add_offer(edit offerers: Offerers, volunteer: Text, builds: [Text]) {
  claim if has_no_empty_set(old offerers) { has_no_empty_set(offerers) }
  claim every build: Text {
    every other: Text {
      lists(offerers, other, build)
        == (lists(old offerers, other, build) or (other == volunteer and builds.has(build)))
    }
  }

  for done, named in builds {
    invariant if has_no_empty_set(old offerers) { has_no_empty_set(offerers) }
    invariant every build: Text {
      every other: Text {
        lists(offerers, other, build)
          == (lists(old offerers, other, build)
            or (other == volunteer and builds[..done].has(build)))
      }
    }

    offerers.get_or_insert(named, Set()).add(volunteer)
  }
}

fn add_skips(
  edit tests: Numbering,
  edit skippers: List<Set<Text>>,
  volunteer: Text,
  skipped: [Text],
) {
  proved require skippers.size <= tests.size()
  claim skippers.size <= tests.size() and every test: Text {
    every other: Text {
      notes_skip(tests, skippers, other, test)
        == (notes_skip(old tests, old skippers, other, test)
          or (other == volunteer and skipped.has(test)))
    }
  }

  for done, named in skipped {
    invariant skippers.size <= tests.size() and every test: Text {
      every other: Text {
        notes_skip(tests, skippers, other, test)
          == (notes_skip(old tests, old skippers, other, test)
            or (other == volunteer and skipped[..done].has(test)))
      }
    }

    number = tests.add(named)
    if skippers.size <= number { skippers.grow_to(number + 1, Set()) }
    skippers[number].add(volunteer)
  }
}

fn is_skipper(skippers: [Set<Text>], number: Size, volunteer: Str) -> Bool {
  number < skippers.size and skippers[number].has(volunteer)
}

pub fn Coverage.covers(
  edit self,
  state: ProofOnly<State>,
  now: Moment,
  feature: Feature,
  tests: [Current],
  standing: Standing,
) -> Bool {
  proved require @is_true(state, now) and are_current(state, feature, tests)
  proved require is_faithful(state, feature, standing)
  claim @is_true(state, now)
  claim result == is_covered(state, now, feature, standing.build)

  var numbers = List<Size>()
  @covers_numbered(state, now, feature, tests, edit numbers, standing)
}

// Whether someone who offers this build could run the feature's test at `at` there.
pub fn Coverage.covers_test(
  edit self,
  state: ProofOnly<State>,
  now: Moment,
  feature: Feature,
  tests: [Current],
  standing: Standing,
  at: Size,
) -> Bool {
  proved require @is_true(state, now) and are_current(state, feature, tests)
  proved require is_faithful(state, feature, standing) and at < feature.tests.size
  claim @is_true(state, now)
  claim result == has_runner(state, now, feature.tests[at], standing.build)

  volunteers = @offerers.get(standing.build) else return false
  number = @tests.add(feature.tests[at])
  proof shows_runner(
    state,
    now,
    @offerers,
    @tests,
    @skippers,
    feature.tests[at],
    standing.build,
    runs_at(tests[at].sheet, standing.column),
  )
  edit known = @known.get_or_insert(standing.build, [])
  recall_newcomer(edit known, volunteers, @skippers, number, tests[at].sheet, standing.column)
}

// Returns the positions of the covered build that has the lowest rank, and of the next that has
// another engine, as far as there are any. It looks at no more builds than it has to.
pub fn Coverage.leaders(
  edit self,
  state: ProofOnly<State>,
  now: Moment,
  evidence: Evidence,
  ranks: [Size],
) -> List<Size> {
  proved require @is_true(state, now) and evidence.is_true(state)
  proved require ranks.size == evidence.standings.size
  claim @is_true(state, now)
  claim are_leaders(state, now, evidence.feature, evidence.standings, ranks, result)

  Evidence { feature, tests, standings, .. } = evidence
  var order = List.filled_by(standings.size, at => Size(at))
  order.sort_by_int(at => ranks[at])
  var first: Size? = none, numbers = List<Size>()
  prove every at in 0..standings.size { order.has(at) }
  for done, at in order {
    invariant @is_true(state, now) and (numbers.is_empty() or are_numbers(@tests, feature, numbers))
    invariant if first is some(leader) {
      leader < standings.size
        and is_covered(state, now, feature, standings[leader].build)
        and every later in order[done..] { ranks[leader] <= ranks[later] }
    }

    invariant every earlier in order[..done] {
      if is_covered(state, now, feature, standings[earlier].build) {
        first is some(leader)
          and ranks[leader] <= ranks[earlier]
          and standings[leader].engine == standings[earlier].engine
      }
    }

    if first is some(leader) and standings[leader].engine == standings[at].engine { continue }
    if not @covers_numbered(state, now, feature, tests, edit numbers, standings[at]) { continue }
    if first is some(leader) { return [leader, at] }
    first = at
  }

  if first is some(leader) { [leader] } else { [] }
}

fn Coverage.number_tests(
  edit self,
  state: ProofOnly<State>,
  now: Moment,
  feature: Feature,
) -> List<Size> {
  proved require @is_true(state, now)
  claim @is_true(state, now) and are_numbers(@tests, feature, result)

  var numbers = List<Size>()
  for test in feature.tests { numbers.push(@tests.add(test)) }
  numbers
}

// `numbers` has those of the feature's tests, or is empty until a dispute or a skip calls for them.
fn Coverage.covers_numbered(
  edit self,
  state: ProofOnly<State>,
  now: Moment,
  feature: Feature,
  tests: [Current],
  edit numbers: List<Size>,
  standing: Standing,
) -> Bool {
  proved require @is_true(state, now) and are_current(state, feature, tests)
  proved require is_faithful(state, feature, standing)
  proved require numbers.is_empty() or are_numbers(@tests, feature, numbers)
  claim @is_true(state, now) and (numbers.is_empty() or are_numbers(@tests, feature, numbers))
  claim result == is_covered(state, now, feature, standing.build)

  if not standing.can_qualify { return false }
  if not @offerers.has(standing.build) { return standing.qualifies() }

  // Only a dispute or a skip can keep all of them from a run.
  proof shows_unrun_covered(state, now, @offerers, @tests, @skippers, feature, tests, standing)
  if @skippers.is_empty() and not standing.verdicts.has(:disputed) { return true }
  if numbers.is_empty() { numbers = @number_tests(state, now, feature) }
  edit known = @known.get_or_insert(standing.build, [])
  can_run_all(
    state,
    now,
    @offerers,
    @tests,
    @skippers,
    edit known,
    feature,
    tests,
    numbers,
    standing,
  )
}

// Whether each run that a build has left could be made by someone who offers it.
fn can_run_all(
  state: ProofOnly<State>,
  now: Moment,
  offerers: Offerers,
  numbering: Numbering,
  skippers: [Set<Text>],
  edit known: List<Bool?>,
  feature: Feature,
  tests: [Current],
  numbers: [Size],
  standing: Standing,
) -> Bool {
  proved require are_offerers(state, now, offerers) and offerers.has(standing.build)
  proved require are_current(state, feature, tests) and is_faithful(state, feature, standing)
  proved require are_skippers(state, now, numbering, skippers)
    and are_numbers(numbering, feature, numbers)
  proved require are_answers(state, now, numbering, standing.build, known)
  claim are_answers(state, now, numbering, standing.build, known)
  claim result == every i in 0..tests.size {
    standing.verdicts[i] is :passed or has_runner(state, now, feature.tests[i], standing.build)
  }

  volunteers = offerers[standing.build]
  for at, verdict in standing.verdicts {
    invariant are_answers(state, now, numbering, standing.build, known)

    if verdict is :passed { continue }
    can_run = recall_newcomer(
      edit known,
      volunteers,
      skippers,
      numbers[at],
      tests[at].sheet,
      standing.column,
    )
    proof shows_runner(
      state,
      now,
      offerers,
      numbering,
      skippers,
      feature.tests[at],
      standing.build,
      runs_at(tests[at].sheet, standing.column),
    )
    prove can_run == has_runner(state, now, feature.tests[at], standing.build)
    if not can_run { return false }
  }

  true
}

// Calls `has_newcomer`, unless its answer is known.
fn recall_newcomer(
  edit known: List<Bool?>,
  volunteers: Set<Text>,
  skippers: [Set<Text>],
  number: Size,
  sheet: Frozen<Sheet>?,
  column: Size?,
) -> Bool {
  if known.size <= number { known.grow_to(number + 1, none) }
  answer = known[number] else has_newcomer(volunteers, skippers, number, sheet, column)
  known[number] = answer
  answer
}

// Whether one of these volunteers made none of this column's runs, and doesn't skip its test.
fn has_newcomer(
  volunteers: Set<Text>,
  skippers: [Set<Text>],
  number: Size,
  sheet: Frozen<Sheet>?,
  column: Size?,
) -> Bool {
  claim result == any_is_new(volunteers, skippers, number, runs_at(sheet, column))

  // There may be ten million disputes, which leaves no time to read the runs of each.
  if volunteers.any(
    it => not may_have_run(sheet, column, it) and not is_skipper(skippers, number, it)
  ) {
    return true
  }

  runners = Set.of(runs_at(sheet, column).map(run => run.volunteer[..]))
  volunteers.any(it => not runners.has(it) and not is_skipper(skippers, number, it))
}

// ## What the claims say of it

pub spec fn Coverage.is_true(self, state: State, now: Moment) -> Bool {
  opaque
  are_offerers(state, now, @offerers)
    and are_skippers(state, now, @tests, @skippers)
    and every build, known in @known { are_answers(state, now, @tests, build, known) }
}

spec fn are_offerers(state: State, now: Moment, offerers: Offerers) -> Bool {
  has_no_empty_set(offerers) and every build: Text {
    every volunteer: Text {
      lists(offerers, volunteer, build) == offers_build(state, now, volunteer, build)
    }
  }
}

spec fn has_no_empty_set(offerers: Offerers) -> Bool {
  every _, volunteers in offerers { volunteers.size > 0 }
}

spec fn lists(offerers: Offerers, volunteer: Str, build: Str) -> Bool {
  offerers.get(build) is some(volunteers) and volunteers.has(volunteer)
}

spec fn are_skippers(state: State, now: Moment, tests: Numbering, skippers: [Set<Text>]) -> Bool {
  skippers.size <= tests.size() and every test: Text {
    every volunteer: Text {
      notes_skip(tests, skippers, volunteer, test) == offers_but_skips(state, now, volunteer, test)
    }
  }
}

spec fn notes_skip(tests: Numbering, skippers: [Set<Text>], volunteer: Str, test: Str) -> Bool {
  tests.get(test) is some(number) and number < skippers.size and skippers[number].has(volunteer)
}

spec fn offers_but_skips(state: State, now: Moment, volunteer: Str, test: Str) -> Bool {
  state.offers.row(volunteer) is some(offer)
    and now < offer.until
    and skips_test(state, volunteer, test)
}

spec fn are_answers(
  state: State,
  now: Moment,
  tests: Numbering,
  build: Str,
  known: [Bool?],
) -> Bool {
  known.size <= tests.size() and every test: Text {
    if tests.get(test) is some(number) and number < known.size and known[number] is some(answer) {
      answer == has_runner(state, now, test, build)
    }
  }
}

spec fn are_numbers(tests: Numbering, feature: Feature, numbers: [Size]) -> Bool {
  numbers.size == feature.tests.size
    and every i in 0..numbers.size { tests.get(feature.tests[i]) == some(numbers[i]) }
}

// Says that the leaders are covered and have different engines, that no covered build is ranked
// before the first, and that none with another engine is ranked before the second.
pub spec fn are_leaders(
  state: State,
  now: Moment,
  feature: Feature,
  standings: [Standing],
  ranks: [Size],
  leaders: [Size],
) -> Bool {
  leaders.size <= 2
    and (every at in leaders {
      at < standings.size and is_covered(state, now, feature, standings[at].build)
    })
    and (if leaders.size == 2 {
      standings[leaders[0]].engine != standings[leaders[1]].engine
        and ranks[leaders[0]] <= ranks[leaders[1]]
    })
    and every at in 0..standings.size {
      if is_covered(state, now, feature, standings[at].build) {
        leaders.size > 0
          and ranks[leaders[0]] <= ranks[at]
          and (standings[at].engine == standings[leaders[0]].engine
            or (leaders.size == 2 and ranks[leaders[1]] <= ranks[at]))
      }
    }
}

spec fn any_is_new(
  volunteers: Set<Text>,
  skippers: [Set<Text>],
  number: Size,
  runs: [Run],
) -> Bool {
  any volunteer in volunteers {
    (number >= skippers.size or not skippers[number].has(volunteer))
      and every run in runs { run.volunteer != volunteer }
  }
}

// While none of those who offer a build skips anything, they could run each of its unrun tests.
proof fn shows_unrun_covered(
  state: State,
  now: Moment,
  offerers: Offerers,
  numbering: Numbering,
  skippers: [Set<Text>],
  feature: Feature,
  tests: [Current],
  standing: Standing,
) {
  require are_offerers(state, now, offerers) and offerers.has(standing.build)
  require are_skippers(state, now, numbering, skippers)
  require are_current(state, feature, tests) and is_faithful(state, feature, standing)
  claim every i in 0..tests.size {
    if skippers.size == 0 and standing.verdicts[i] is :unrun {
      has_runner(state, now, feature.tests[i], standing.build)
    }
  } by {
    shows_runner(
      state,
      now,
      offerers,
      numbering,
      skippers,
      feature.tests[i],
      standing.build,
      runs_at(tests[i].sheet, standing.column),
    )
  }
}

// The sheets and the skippers show whether someone who offers a build could run a test there.
proof fn shows_runner(
  state: State,
  now: Moment,
  offerers: Offerers,
  numbering: Numbering,
  skippers: [Set<Text>],
  test: Text,
  build: Text,
  runs: [Run],
) {
  require are_offerers(state, now, offerers) and offerers.has(build)
  require are_skippers(state, now, numbering, skippers)
  require state.tests.row(test) is some(saved)
    and runs == state.sheets.runs(Slot { test, revision: saved.revision, build })
  claim if numbering.get(test) is some(number) {
    has_runner(state, now, test, build) == any_is_new(offerers[build], skippers, number, runs)
  }

  claim if runs.size == 0 and skippers.size == 0 { has_runner(state, now, test, build) }
}
