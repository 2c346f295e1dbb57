// The chair's report: which features are proven, open or at risk, and which tests are in the way.
import json { Json }
import server/http { Request }
import server/verbs { Verbs }
import ./access { Editor }
import ./coverage { Coverage, are_leaders }
import ./evidence {
  Evidence, are_standings, entrants_of, is_faithful, shows_qualified, shows_unproven,
}
import ./pairs { Pair, Standing, passes_all }
import ./sheets
import ./state { Feature, State }
import ./terms {
  counts, distance, engine_of, has_suspects, is_blocking_failure, is_covered, is_suspect, is_proof,
  is_proof_once_settled, is_proven, is_unblocked, verdict_in,
}
import ./verdicts { Verdict }

pub fn add_routes(edit router: http.Router<Text>) {
  router.with(http.Options { cpu: 10s }, group => group.read("GET /report", show_report))
}

data Report is Json { proven: List<Proven> = [], open: List<Open> = [], at_risk: List<AtRisk> = [] }

data Proven is Json { feature: Text, title: Text, pair: List<SideView> }

data Open is Json {
  feature: Text,
  title: Text,
  pair: List<SideView>,
  runs_left: Int,
  doubtful: Bool,
  needs_volunteers: List<Text>,
  blocking_tests: List<BlockingTest>,
}

data AtRisk is Json { feature: Text, title: Text, reason: Risk, blocking_tests: List<BlockingTest> }

type Risk = no_tests | too_few_engines | failures

data SideView is Json { build: Text, engine: Text }

// Each list has the names of builds.
data BlockingTest is Json {
  test: Text,
  failed_in: List<Text>,
  disputed_in: List<Text>,
  unrun_in: List<Text>,
  suspect_in: List<Text>,
}

fn show_report(_: Editor, request: Request) -> Report {
  now = Clock.now()
  sheets.read(request, state => report_of(state, now))
}

fn report_of(state: State, now: Moment) -> Report {
  // Each feature is listed once, and nothing else is.
  claim every name: Text {
    result.times_listed(name) == if state.features.row(name) is none { 0 } else { 1 }
  }

  claim result.is_true(state, now)

  entrants = entrants_of(state)
  var coverage = Coverage.at(state, now)
  var report = Report {}
  for row in state.features.all() {
    invariant every name: Text {
      report.times_listed(name)
        == if state.features.row(name) is none or _rest.rows_left().has(name) { 0 } else { 1 }
    }

    evidence = Evidence.of(state, entrants, row.key(), row.value())
    report.add(proof_only(state), now, edit coverage, evidence)
  }

  report
}

fn Report.add(
  edit self,
  state: ProofOnly<State>,
  now: Moment,
  edit coverage: Coverage,
  evidence: Evidence,
) {
  proved require coverage.is_true(state, now) and evidence.is_true(state)
  spec name = evidence.name
  spec feature = evidence.feature
  claim coverage.is_true(state, now)
  claim every other: Text {
    @times_listed(other) == (old self).times_listed(other) + if other == name { 1 } else { 0 }
  }

  claim if (old self).is_true(state, now) { @is_true(state, now) }

  // A feature is listed as proven only with two builds that prove it, and always if there are two.
  claim @proven == old @proven
    or (@proven.last() is some(added)
      and @proven == old @proven + [added]
      and added.feature == name
      and added.pair.size == 2
      and is_proof(state, feature, added.pair[0].build, added.pair[1].build))

  claim every first: Text {
    every second: Text {
      if is_proof(state, feature, first, second) { @proven.size == (old @proven).size + 1 }
    }
  }

  // A feature is never at risk while settling disputes could still prove it.
  claim every first: Text {
    every second: Text {
      if is_proof_once_settled(state, feature, first, second) { @at_risk == old @at_risk }
    }
  }

  (title, standings) = (evidence.feature.title, evidence.standings)
  match pairs.status_of(standings) {
    :proven(pair) => {
      @proven.push(Proven { feature: evidence.name, title, pair: view_of(standings, pair) })
    }
    :open(pair) => @open.push(open_of(state, now, edit coverage, evidence, pair))
    :at_risk => @at_risk.push(AtRisk {
      feature: evidence.name,
      title,
      reason: risk_of(state, evidence.feature, standings),
      blocking_tests: blocking_tests(state, evidence.feature, standings, []),
    })
  }
}

fn open_of(
  state: ProofOnly<State>,
  now: Moment,
  edit coverage: Coverage,
  evidence: Evidence,
  pair: Pair,
) -> Open {
  proved require coverage.is_true(state, now) and evidence.is_true(state)
  proved require pairs.status_of(evidence.standings) == :open(pair)
  claim coverage.is_true(state, now) and result.feature == evidence.name
  claim result.is_true(state, evidence.feature)
    and result.shows_outlook(state, now, evidence.feature)

  Evidence { name, feature, standings, .. } = evidence
  proof shows_unproven(state, feature, standings)
  Open {
    feature: name,
    title: feature.title,
    pair: view_of(standings, pair),
    runs_left: pair.runs_left(standings),
    doubtful: is_in_doubt(state, feature, standings),
    needs_volunteers: lacking_volunteers(state, now, edit coverage, evidence, pair),
    blocking_tests: blocking_tests(state, feature, standings, [
      standings[pair.first],
      standings[pair.second],
    ]),
  }
}

fn view_of(standings: [Standing], pair: Pair) -> List<SideView> {
  [pair.first, pair.second].map(at => SideView {
    build: standings[at].build,
    engine: standings[at].engine,
  })
}

fn is_in_doubt(state: ProofOnly<State>, feature: Feature, standings: [Standing]) -> Bool {
  proved require are_standings(state, feature, standings)
  claim result == is_doubtful(state, feature)

  first = standings.first_where(it => it.can_qualify and not it.has_suspects) else return true
  standings.all(it => not it.can_qualify or it.has_suspects or it.engine == first.engine)
}

// Returns the pair's builds that aren't covered, unless there's some pair whose builds both are.
fn lacking_volunteers(
  state: ProofOnly<State>,
  now: Moment,
  edit coverage: Coverage,
  evidence: Evidence,
  pair: Pair,
) -> List<Text> {
  proved require coverage.is_true(state, now) and evidence.is_true(state)
  proved require pair.first < evidence.standings.size and pair.second < evidence.standings.size
  claim coverage.is_true(state, now)
  claim every build: Text {
    result.has(build)
      == ((build == evidence.standings[pair.first].build
          or build == evidence.standings[pair.second].build)
        and needs_volunteer(state, now, evidence.feature, build))
  }

  Evidence { feature, standings, .. } = evidence
  ranks = standings.map(standing => standing.runs_left)
  leaders = coverage.leaders(state, now, evidence, ranks)
  proof shows_covered_pair(state, now, feature, standings, ranks, leaders)
  if leaders.size == 2 { return [] }

  var lacking = List<Text>()
  (first, second) = (standings[pair.first], standings[pair.second])
  if not coverage.covers(state, now, evidence, first) { lacking.push(first.build) }
  if not coverage.covers(state, now, evidence, second) { lacking.push(second.build) }
  lacking
}

fn risk_of(state: ProofOnly<State>, feature: Feature, standings: [Standing]) -> Risk {
  proved require are_standings(state, feature, standings)
  claim is_reason(state, feature, result)

  if feature.tests.is_empty() { return :no_tests }
  if standings.all(it => it.engine == standings[0].engine) { :too_few_engines } else { :failures }
}

// Lists the failures, and the runs that the closest pair has left.
fn blocking_tests(
  state: ProofOnly<State>,
  feature: Feature,
  standings: [Standing],
  pair: [Standing],
) -> List<BlockingTest> {
  proved require are_standings(state, feature, standings)
  proved require every side in pair { is_faithful(state, feature, side) }
  claim are_blocking(state, feature, pair.map(side => side.build), result)

  spec names = pair.map(side => side.build)
  unqualified = unqualified_of(standings)
  proof shows_qualified(state, feature, standings)
  var blocking = List<BlockingTest>()
  for at, test in feature.tests {
    invariant every it in blocking { it.is_true(state, feature, names) }
    invariant every i in 0..at {
      if is_in_the_way(state, feature, names, feature.tests[i]) {
        any it in blocking { it.test == feature.tests[i] }
      }
    }

    failed_in = builds_with(unqualified, at, :failed)
    disputed_in = builds_with(pair, at, :disputed)
    unrun_in = builds_with(pair, at, :unrun)
    suspect_in = builds_suspecting(pair, at)
    prove every build: Text {
      failed_in.has(build) == is_blocking_failure(state, feature, test, build)
    }

    prove every build: Text {
      disputed_in.has(build) == (names.has(build) and verdict_in(state, test, build) is :disputed)
    }

    prove every build: Text {
      unrun_in.has(build) == (names.has(build) and verdict_in(state, test, build) is :unrun)
    }

    prove every side in pair { side.suspects[at] == is_suspect(state, test, side.build) }
    prove every build: Text {
      suspect_in.has(build) == (names.has(build) and is_suspect(state, test, build))
    }

    if failed_in.is_empty() and disputed_in.is_empty() and unrun_in.is_empty() { continue }
    prove (failed_in + disputed_in + unrun_in).first() is some(build)
      and (failed_in.has(build) or disputed_in.has(build) or unrun_in.has(build))
    prove is_in_the_way(state, feature, names, test)
    blocking.push(BlockingTest { test, failed_in, disputed_in, unrun_in, suspect_in })
  }

  blocking
}

// A failure blocks nothing if another build with its engine has passed every test.
fn unqualified_of(standings: [Standing]) -> List<Standing> {
  claim every own in result {
    standings.has(own)
      and every other in standings { other.engine != own.engine or not passes_all(other) }
  }

  claim every own in standings {
    result.has(own) or any other in standings { other.engine == own.engine and passes_all(other) }
  }

  qualified = Set.of(standings.filter(it => it.qualifies()).map(it => it.engine))
  standings.filter(standing => not qualified.has(standing.engine))
}

fn builds_with(standings: [Standing], test_at: Size, verdict: Verdict) -> List<Text> {
  proved require every it in standings { test_at < it.verdicts.size }
  claim every build: Text {
    result.has(build)
      == any it in standings { it.build == build and it.verdicts[test_at] == verdict }
  }

  standings.filter_map(it => if it.verdicts[test_at] == verdict { it.build } else { none })
}

fn builds_suspecting(standings: [Standing], test_at: Size) -> List<Text> {
  proved require every it in standings { test_at < it.suspects.size }
  claim every build: Text {
    result.has(build) == any it in standings { it.build == build and it.suspects[test_at] }
  }

  standings.filter_map(it => if it.suspects[test_at] { it.build } else { none })
}

// ## What the claims say of a report

spec fn Report.times_listed(self, name: Str) -> Int {
  @proven.count(it => it.feature == name)
    + @open.count(it => it.feature == name)
    + @at_risk.count(it => it.feature == name)
}

spec fn Report.is_true(self, state: State, now: Moment) -> Bool {
  (every it in @proven {
    state.features.row(it.feature) is some(feature) and it.is_true(state, feature)
  })
    and (every it in @open {
      state.features.row(it.feature) is some(feature)
        and it.is_true(state, feature)
        and it.shows_outlook(state, now, feature)
    })
    and (every it in @at_risk {
      state.features.row(it.feature) is some(feature) and it.is_true(state, feature)
    })
}

spec fn Proven.is_true(self, state: State, feature: Feature) -> Bool {
  is_pair(state, @pair) and is_proof(state, feature, @pair[0].build, @pair[1].build)
}

// An open feature isn't proven, and has the closest of the pairs that could still prove it.
spec fn Open.is_true(self, state: State, feature: Feature) -> Bool {
  not is_proven(state, feature)
    and is_pair(state, @pair)
    and is_unblocked(state, feature, @pair[0].build, @pair[1].build)
    and @runs_left == distance(state, feature, @pair[0].build, @pair[1].build)
    and are_blocking(state, feature, @pair.map(side => side.build), @blocking_tests)
    and every first: Text {
      every second: Text {
        if is_unblocked(state, feature, first, second) {
          @runs_left <= distance(state, feature, first, second)
        }
      }
    }
}

spec fn Open.shows_outlook(self, state: State, now: Moment, feature: Feature) -> Bool {
  opaque
  @doubtful == is_doubtful(state, feature) and every build: Text {
    @needs_volunteers.has(build)
      == ((any side in @pair { side.build == build })
        and needs_volunteer(state, now, feature, build))
  }
}

// Says that each pair that could still prove the feature has a suspect test on one of its builds.
spec fn is_doubtful(state: State, feature: Feature) -> Bool {
  opaque
  every first: Text {
    every second: Text {
      if is_unblocked(state, feature, first, second) {
        has_suspects(state, feature, first) or has_suspects(state, feature, second)
      }
    }
  }
}

spec fn needs_volunteer(state: State, now: Moment, feature: Feature, build: Str) -> Bool {
  not is_covered(state, now, feature, build) and not has_covered_pair(state, now, feature)
}

spec fn has_covered_pair(state: State, now: Moment, feature: Feature) -> Bool {
  opaque
  any first: Text {
    any second: Text {
      is_covered(state, now, feature, first)
        and is_covered(state, now, feature, second)
        and engine_of(state, first) != engine_of(state, second)
    }
  }
}

proof fn shows_covered_pair(
  state: State,
  now: Moment,
  feature: Feature,
  standings: [Standing],
  ranks: [Size],
  leaders: [Size],
) {
  require are_standings(state, feature, standings) and ranks.size == standings.size
  require are_leaders(state, now, feature, standings, ranks, leaders)
  claim has_covered_pair(state, now, feature) == (leaders.size == 2)

  // With fewer than two leaders, every covered build has the same engine.
  prove every build: Text {
    if leaders.size < 2 and is_covered(state, now, feature, build) {
      leaders.size == 1 and engine_of(state, build) == engine_of(state, standings[leaders[0]].build)
    }
  }
}

// A feature is at risk only if no pair is left.
spec fn AtRisk.is_true(self, state: State, feature: Feature) -> Bool {
  is_reason(state, feature, @reason)
    and are_blocking(state, feature, [], @blocking_tests)
    and every first: Text {
      every second: Text { not is_unblocked(state, feature, first, second) }
    }
}

spec fn is_reason(state: State, feature: Feature, reason: Risk) -> Bool {
  has_two_engines = any first: Text {
    any second: Text {
      counts(state, feature, first)
        and counts(state, feature, second)
        and engine_of(state, first) != engine_of(state, second)
    }
  }

  match reason {
    :no_tests => feature.tests.size == 0
    :too_few_engines => feature.tests.size > 0 and not has_two_engines
    :failures => feature.tests.size > 0 and has_two_engines
  }
}

// Says that these are all of the tests that are in the way, and no others. `pair` has the builds
// of an open feature's closest pair.
spec fn are_blocking(state: State, feature: Feature, pair: [Text], listed: [BlockingTest]) -> Bool {
  (every it in listed { it.is_true(state, feature, pair) }) and every test in feature.tests {
    if is_in_the_way(state, feature, pair, test) {
      any it in listed { it.test == test }
    }
  }
}

spec fn is_in_the_way(state: State, feature: Feature, pair: [Text], test: Str) -> Bool {
  any build: Text {
    is_blocking_failure(state, feature, test, build)
      or (pair.has(build) and verdict_in(state, test, build) is :disputed | :unrun)
  }
}

spec fn BlockingTest.is_true(self, state: State, feature: Feature, pair: [Text]) -> Bool {
  feature.tests.has(@test) and is_in_the_way(state, feature, pair, @test) and every build: Text {
    verdict = verdict_in(state, @test, build)
    @failed_in.has(build) == is_blocking_failure(state, feature, @test, build)
      and @disputed_in.has(build) == (pair.has(build) and verdict is :disputed)
      and @unrun_in.has(build) == (pair.has(build) and verdict is :unrun)
      and @suspect_in.has(build) == (pair.has(build) and is_suspect(state, @test, build))
  }
}

spec fn is_pair(state: State, pair: [SideView]) -> Bool {
  pair.size == 2 and every side in pair {
    engine_of(state, side.build) is some(engine) and engine == side.engine
  }
}
