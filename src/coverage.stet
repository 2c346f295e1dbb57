// Works out whether those who have offers could make the runs that a build has left. A *runner* for
// a test on a build is someone who offers the build, hasn't run the test there and doesn't skip it.
import ./evidence { Evidence, is_faithful }
import ./numbering { Numbering }
import ./pairs { Standing }
import ./sheets { Sheet, may_have_run, runs_at }
import ./skippers { Skippers }
import ./state { Feature, Slot, State }
import ./terms { has_runner, is_covered, offers_build, skips_test }
import ./verdicts { Run }

// Those who offer one build. A dispute may have a thousand runs, and be in a thousand features, so
// `answers` remembers whether they have a runner for it. That's by the test's number.
type Offerers { volunteers: Set<Text> = Set(), answers: List<Bool?> = [] }

// What one claim or report knows of the offers.
pub type Coverage {
  offerers: Map<Text, Offerers>,  // by build
  skippers: Skippers,
  // The last feature in which a dispute or a skip called for its tests' numbers, and those numbers.
  numbered_feature: Text? = none,
  test_numbers: List<Size> = [],
}

pub fn Coverage.at(state: State, now: Moment) -> Coverage {
  claim result.is_true(state, now)

  var offerers = Map<Text, Offerers>(), skippers = Skippers.new()
  for row in state.offers.all() {
    invariant are_fresh(offerers) and every build: Text {
      every volunteer: Text {
        lists(offerers, volunteer, build)
          == (offers_build(state, now, volunteer, build) and not _rest.rows_left().has(volunteer))
      }
    }

    invariant every test: Text {
      every volunteer: Text {
        skippers.lists(volunteer, test)
          == (offers_but_skips(state, now, volunteer, test)
            and not _rest.rows_left().has(volunteer))
      }
    }

    (volunteer, offer) = (row.key(), row.value())
    if not offer.is_live(now) { continue }
    add_offer(edit offerers, volunteer, offer.builds)
    skippers.add(volunteer, state.skipped_by(volunteer))
  }

  Coverage { offerers, skippers }
}

fn add_offer(edit offerers: Map<Text, Offerers>, volunteer: Text, builds: [Text]) {
  claim if are_fresh(old offerers) { are_fresh(offerers) }
  claim every build: Text {
    every other: Text {
      lists(offerers, other, build)
        == (lists(old offerers, other, build) or (other == volunteer and builds.has(build)))
    }
  }

  for done, named in builds {
    invariant if are_fresh(old offerers) { are_fresh(offerers) }
    invariant every build: Text {
      every other: Text {
        lists(offerers, other, build)
          == (lists(old offerers, other, build)
            or (other == volunteer and builds[..done].has(build)))
      }
    }

    offerers.get_or_insert(named, Offerers {}).volunteers.add(volunteer)
  }
}

pub fn Coverage.covers(
  edit self,
  state: ProofOnly<State>,
  now: Moment,
  evidence: Evidence,
  standing: Standing,
) -> Bool {
  proved require @is_true(state, now) and evidence.is_true(state)
  proved require is_faithful(state, evidence.feature, standing)
  claim @is_true(state, now)
  claim result == is_covered(state, now, evidence.feature, standing.build)

  if standing.qualifies() { return true }
  standing.can_qualify and @has_runners(state, now, evidence, standing, 0, evidence.tests.size)
}

// Whether there's a runner for each run that this build has left among the tests at `from..to`.
// There has to be at least one such run.
pub fn Coverage.has_runners(
  edit self,
  state: ProofOnly<State>,
  now: Moment,
  evidence: Evidence,
  standing: Standing,
  from: Size,
  to: Size,
) -> Bool {
  proved require @is_true(state, now) and evidence.is_true(state)
  proved require is_faithful(state, evidence.feature, standing)
    and from <= to <= evidence.tests.size
  proved require any i in from..to { standing.verdicts[i] is :unrun | :disputed }
  claim @is_true(state, now)
  claim result == every i in from..to {
    standing.verdicts[i] is :passed | :failed
      or has_runner(state, now, evidence.feature.tests[i], standing.build)
  }

  Evidence { name, feature, tests, .. } = evidence
  spec start = self
  edit offerers = @offerers.get(standing.build) else return false

  // Only a dispute or a skip can keep all of them from a run.
  prove every i in from..to {
    if start.skippers.is_empty() and standing.verdicts[i] is :unrun {
      has_runner(state, now, feature.tests[i], standing.build)
    }
  } by {
    shows_runner(start, state, now, evidence, standing, i)
  }

  if @skippers.is_empty() and not standing.verdicts[from..to].has(:disputed) { return true }

  if @numbered_feature is not some(last) or last != name {
    @numbered_feature = name
    @test_numbers = @skippers.number_all(feature.tests)
  }

  prove @is_true(state, now)
  for at in from..to {
    invariant @is_true(state, now)
    invariant every i in from..at {
      standing.verdicts[i] is :passed | :failed
        or has_runner(state, now, feature.tests[i], standing.build)
    }

    if standing.verdicts[at] is :passed | :failed { continue }
    proof shows_runner(self, state, now, evidence, standing, at)
    can_run = offerers.have_runner(@skippers, @test_numbers[at], tests[at].sheet, standing.column)

    // Without these steps, the proof needs a long search.
    prove can_run == has_runner(state, now, feature.tests[at], standing.build)
    prove are_answers(state, now, @skippers.numbering, standing.build, offerers.answers)
    prove are_offerers(state, now, @offerers)
    if not can_run { return false }
  }

  true
}

// Whether one of them made none of this column's runs, and doesn't skip the test with this number.
fn Offerers.have_runner(
  edit self,
  skippers: Skippers,
  number: Size,
  sheet: Frozen<Sheet>?,
  column: Size?,
) -> Bool {
  if number < @answers.size and @answers[number] is some(known) { return known }
  answer = @look_for_runner(skippers, number, sheet, column)
  if @answers.size <= number { @answers.grow_to(number + 1, none) }
  @answers[number] = answer
  answer
}

fn Offerers.look_for_runner(
  self,
  skippers: Skippers,
  number: Size,
  sheet: Frozen<Sheet>?,
  column: Size?,
) -> Bool {
  claim result == any_could_run(@volunteers, skippers, number, runs_at(sheet, column))

  // There may be ten million disputes, which leaves no time to read the runs of each.
  if @volunteers.any(it => not may_have_run(sheet, column, it) and not skippers.has(number, it)) {
    return true
  }

  have_run = Set.of(runs_at(sheet, column).map(run => run.volunteer[..]))
  @volunteers.any(it => not have_run.has(it) and not skippers.has(number, it))
}

// Returns the positions of the covered build that has the lowest rank, and of the next that has
// another engine, as far as there are any. It looks at no more builds than it has to.
pub fn Coverage.leaders(
  edit self,
  state: ProofOnly<State>,
  now: Moment,
  evidence: Evidence,
  ranks: [Size],
) -> List<Size> {
  proved require @is_true(state, now) and evidence.is_true(state)
  proved require ranks.size == evidence.standings.size
  claim @is_true(state, now)
  claim are_leaders(state, now, evidence.feature, evidence.standings, ranks, result)

  Evidence { feature, standings, .. } = evidence
  var order = List.filled_by(standings.size, at => Size(at))
  order.sort_by_int(at => ranks[at])
  var first: Size? = none
  prove every at in 0..standings.size { order.has(at) }
  for done, at in order {
    invariant @is_true(state, now)
    invariant if first is some(leader) {
      leader < standings.size
        and is_covered(state, now, feature, standings[leader].build)
        and every later in order[done..] { ranks[leader] <= ranks[later] }
    }

    invariant every earlier in order[..done] {
      if is_covered(state, now, feature, standings[earlier].build) {
        first is some(leader)
          and ranks[leader] <= ranks[earlier]
          and standings[leader].engine == standings[earlier].engine
      }
    }

    if first is some(leader) and standings[leader].engine == standings[at].engine { continue }
    if not @covers(state, now, evidence, standings[at]) { continue }
    if first is some(leader) { return [leader, at] }
    first = at
  }

  if first is some(leader) { [leader] } else { [] }
}

// ## What the claims say of it

pub spec fn Coverage.is_true(self, state: State, now: Moment) -> Bool {
  opaque
  are_offerers(state, now, @offerers)
    and are_skippers(state, now, @skippers)
    and (every build, offerers in @offerers {
      are_answers(state, now, @skippers.numbering, build, offerers.answers)
    })
    and if @numbered_feature is some(name) {
      state.features.row(name) is some(feature)
        and @skippers.are_numbers(feature.tests, @test_numbers)
    }
}

spec fn are_offerers(state: State, now: Moment, offerers: Map<Text, Offerers>) -> Bool {
  (every _, it in offerers { it.volunteers.size > 0 }) and every build: Text {
    every volunteer: Text {
      lists(offerers, volunteer, build) == offers_build(state, now, volunteer, build)
    }
  }
}

// Says that someone offers each of these builds, and that nothing has been asked of them yet.
spec fn are_fresh(offerers: Map<Text, Offerers>) -> Bool {
  every _, it in offerers { it.volunteers.size > 0 and it.answers.size == 0 }
}

spec fn lists(offerers: Map<Text, Offerers>, volunteer: Str, build: Str) -> Bool {
  offerers.get(build) is some(it) and it.volunteers.has(volunteer)
}

spec fn are_skippers(state: State, now: Moment, skippers: Skippers) -> Bool {
  every test: Text {
    every volunteer: Text {
      skippers.lists(volunteer, test) == offers_but_skips(state, now, volunteer, test)
    }
  }
}

spec fn offers_but_skips(state: State, now: Moment, volunteer: Str, test: Str) -> Bool {
  state.offers.row(volunteer) is some(offer)
    and now < offer.until
    and skips_test(state, volunteer, test)
}

spec fn are_answers(
  state: State,
  now: Moment,
  numbering: Numbering,
  build: Str,
  answers: [Bool?],
) -> Bool {
  answers.size <= numbering.size() and every test: Text {
    if numbering.get(test) is some(number)
        and number < answers.size
        and answers[number] is some(answer) {
      answer == has_runner(state, now, test, build)
    }
  }
}

// Says that the leaders are covered and have different engines, that no covered build is ranked
// before the first, and that none with another engine is ranked before the second.
pub spec fn are_leaders(
  state: State,
  now: Moment,
  feature: Feature,
  standings: [Standing],
  ranks: [Size],
  leaders: [Size],
) -> Bool {
  leaders.size <= 2
    and (every at in leaders {
      at < standings.size and is_covered(state, now, feature, standings[at].build)
    })
    and (if leaders.size == 2 {
      standings[leaders[0]].engine != standings[leaders[1]].engine
        and ranks[leaders[0]] <= ranks[leaders[1]]
    })
    and every at in 0..standings.size {
      if is_covered(state, now, feature, standings[at].build) {
        leaders.size > 0
          and ranks[leaders[0]] <= ranks[at]
          and (standings[at].engine == standings[leaders[0]].engine
            or (leaders.size == 2 and ranks[leaders[1]] <= ranks[at]))
      }
    }
}

spec fn any_could_run(
  volunteers: Set<Text>,
  skippers: Skippers,
  number: Size,
  runs: [Run],
) -> Bool {
  any volunteer in volunteers {
    not skippers.has(number, volunteer) and every run in runs { run.volunteer != volunteer }
  }
}

// The sheets and the skippers show whether a test has a runner on a build that's offered.
proof fn shows_runner(
  coverage: Coverage,
  state: State,
  now: Moment,
  evidence: Evidence,
  standing: Standing,
  at: Int,
) {
  require are_offerers(state, now, coverage.offerers) and coverage.offerers.has(standing.build)
  require are_skippers(state, now, coverage.skippers) and evidence.is_true(state)
  require is_faithful(state, evidence.feature, standing) and 0 <= at < evidence.tests.size

  spec test = evidence.feature.tests[at]
  spec runs = runs_at(evidence.tests[at].sheet, standing.column)
  claim if coverage.skippers.numbering.get(test) is some(number) {
    has_runner(state, now, test, standing.build) == any_could_run(
      coverage.offerers[standing.build].volunteers,
      coverage.skippers,
      number,
      runs,
    )
  }

  claim if standing.verdicts[at] is :unrun and coverage.skippers.is_empty() {
    has_runner(state, now, test, standing.build)
  }
}
