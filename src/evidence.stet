// Gathers the saved results for a feature, as a standing for each build.
import ./pairs { Standing, passes_all }
import ./state { Feature, Sheet, State }
import ./terms {
  can_pass, counts, engine_of, has_engine_qualified, has_passed, runs_needed, verdict_in,
}
import ./verdicts { Verdict, verdict_of }

// A test as it is now. `sheet` is none if this revision hasn't been run.
pub data Current { revision: Int, sheet: Frozen<Sheet>? }

// Says that there's one of those for each of the feature's tests.
pub spec fn are_current(state: State, feature: Feature, tests: [Current]) -> Bool {
  tests.size == feature.tests.size and every i in 0..tests.size {
    state.tests.row(feature.tests[i]) is some(saved)
      and saved.revision == tests[i].revision
      and identical(state.sheets.row((feature.tests[i], saved.revision)), tests[i].sheet)
  }
}

pub fn current_tests(state: State, feature: Feature) -> List<Current> {
  claim are_current(state, feature, result)

  var tests = List<Current>()
  for test in feature.tests {
    revision =
      state.tests.read(test, saved => saved.revision) else panic("a feature lists an unknown test")
    tests.push(Current { revision, sheet: state.sheets.get((test, revision)) })
  }

  tests
}

fn Current.verdict_on(self, build: Str) -> Verdict {
  if @sheet is some(by_build) and by_build.get(build) is some(runs) {
    verdict_of(runs)
  } else {
    :unrun
  }
}

// Says that a standing has its build's engine and verdicts, and what follows from those.
pub spec fn is_faithful(state: State, feature: Feature, standing: Standing) -> Bool {
  counts(state, feature, standing.build)
    and standing.verdicts.size == feature.tests.size
    and (every i in 0..feature.tests.size {
      standing.verdicts[i] == verdict_in(state, feature.tests[i], standing.build)
    })
    and sums_up(state, feature, standing, standing.build)
}

spec fn sums_up(state: State, feature: Feature, standing: Standing, build: Str) -> Bool {
  engine_of(state, build) is some(engine)
    and engine == standing.engine
    and standing.runs_left == runs_needed(state, feature, build)
    and standing.can_qualify == can_pass(state, feature, build)
    and passes_all(standing) == has_passed(state, feature, build)
}

// Says that the standings are faithful, and that one of them speaks for each build that counts.
pub spec fn are_standings(state: State, feature: Feature, standings: [Standing]) -> Bool {
  (every standing in standings { is_faithful(state, feature, standing) }) and every name: Text {
    if counts(state, feature, name) {
      any standing in standings { speaks_for(state, feature, standing, name) }
    }
  }
}

// A build under test has its own standing. A retired one may share that of another build with its
// engine, which has passed every test.
spec fn speaks_for(state: State, feature: Feature, standing: Standing, name: Str) -> Bool {
  state.builds.row(name) is some(build)
    and engine_of(state, name) is some(engine)
    and engine == standing.engine
    and (standing.build == name
      or (build.is_retired and runs_needed(state, feature, standing.build) == 0))
}

// What judging needs to know of a build. It's looked up once, for all of the features.
pub data Entrant { build: Text, engine: Text, is_retired: Bool }

spec fn Entrant.is_true(self, state: State) -> Bool {
  state.builds.row(@build) is some(saved)
    and saved.is_retired == @is_retired
    and engine_of(state, @build) is some(engine)
    and engine == @engine
}

pub spec fn are_entrants(state: State, entrants: [Entrant]) -> Bool {
  (every entrant in entrants { entrant.is_true(state) }) and every name: Text {
    if state.builds.row(name) is not none {
      any entrant in entrants { entrant.build == name }
    }
  }
}

// These are in the order of the builds' names.
pub fn entrants_of(state: State) -> List<Entrant> {
  claim are_entrants(state, result)

  var entrants = List<Entrant>()
  for (name, build) in state.builds.all().to_list() {
    browser = state.browsers.get(build.browser) else panic("a build has an unknown browser")
    entrants.push(Entrant { build: name, engine: browser.engine, is_retired: build.is_retired })
  }

  entrants
}

// Whether each test is passed or disputed on this build. `gaps` has the positions of the tests that
// stopped earlier builds. Builds tend to lack the same passes, so those are tried first.
fn has_no_gap(tests: [Current], entrant: Entrant, edit gaps: List<Size>) -> Bool {
  proved require every at in gaps { at < tests.size }
  claim every at in gaps { at < tests.size }
  claim result == every test in tests { test.verdict_on(entrant.build) is :passed | :disputed }

  if gaps.any(at => tests[at].verdict_on(entrant.build) is :unrun | :failed) { return false }
  gap = tests.find_where(test => test.verdict_on(entrant.build) is :unrun | :failed)
    else return true
  gaps.push(gap)
  false
}

// Returns a standing for each build under test, in the entrants' order. A retired build has one
// only if it counts, and no earlier build with its engine has passed every test.
// Retired builds come to have most of the results, and a claim hasn't the time to read them all.
pub fn standings_of(
  state: ProofOnly<State>,
  entrants: [Entrant],
  feature: Feature,
  tests: [Current],
) -> List<Standing> {
  proved require are_entrants(state, entrants) and are_current(state, feature, tests)
  claim are_standings(state, feature, result)

  var standings = List<Standing>(), finished_engines = List<Text>(), gaps = List<Size>()
  for done, entrant in entrants {
    invariant every it in standings { is_faithful(state, feature, it) }
    invariant every engine in finished_engines {
      any it in standings { it.engine == engine and it.runs_left == 0 }
    }

    invariant every earlier in entrants[..done] {
      if counts(state, feature, earlier.build) {
        any it in standings { speaks_for(state, feature, it, earlier.build) }
      }
    }

    if entrant.is_retired {
      if finished_engines.has(entrant.engine) { continue }
      if not has_no_gap(tests, entrant, edit gaps) { continue }
    }

    verdicts = tests.map(test => test.verdict_on(entrant.build))
    standing = Standing(entrant.build, entrant.engine, verdicts)
    if standing.runs_left == 0 { finished_engines.push_unique(entrant.engine) }
    standings.push(standing)
  }

  standings
}

// The standings show whether a build's engine has qualified.
pub proof fn shows_qualified(state: State, feature: Feature, standings: [Standing]) {
  require are_standings(state, feature, standings)
  claim every own in standings {
    has_engine_qualified(state, feature, own.build)
      == any other in standings { other.engine == own.engine and passes_all(other) }
  }
}
