// Gathers the saved results for a feature, as a standing for each build.
import ./pairs { Standing, passes_all }
import ./state { Feature, Slot, State }
import ./verdicts { Verdict, verdict_of }

// Returns the slot of the test's current revision.
pub fn current_slot(state: State, test: Str, build: Str) -> Slot {
  revision =
    state.tests.read(test, saved => saved.revision) else panic("a feature lists an unknown test")
  Slot { test, revision, build }
}

// Says that `verdict` comes from this build's runs of the test as it is now.
spec fn is_verdict(state: State, test: Str, build: Str, verdict: Verdict) -> Bool {
  state.tests.row(test) is some(saved)
    and match state.runs.row(Slot { test, revision: saved.revision, build }) {
      none => verdict is :unrun
      some(runs) => verdict == verdict_of(runs)
    }
}

fn verdict_on(state: State, test: Str, build: Str) -> Verdict {
  claim is_verdict(state, test, build, result)

  state.runs.read(current_slot(state, test, build), runs => verdict_of(runs)) else :unrun
}

// Says that a standing has its build's engine, and that build's verdict for each test.
spec fn is_faithful(state: State, feature: Feature, standing: Standing) -> Bool {
  state.builds.row(standing.build) is some(build)
    and state.browsers.row(build.browser) is some(browser)
    and browser.engine == standing.engine
    and standing.verdicts.size == feature.tests.size
    and every i in 0..feature.tests.size {
      is_verdict(state, feature.tests[i], standing.build, standing.verdicts[i])
    }
}

// Nobody will run a retired build again, so it has no standing unless it has passed every test.
fn standing_of(state: State, feature: Feature, name: Str) -> Standing? {
  claim if result is some(standing) {
    standing.build == name and is_faithful(state, feature, standing)
  }

  claim if state.builds.row(name) is some(build) and not build.is_retired { result is not none }

  build = state.builds.get(name) else panic("there's no such build")
  var verdicts = List<Verdict>()
  for at, test in feature.tests {
    invariant verdicts.size == at
    invariant every i in 0..at { is_verdict(state, feature.tests[i], name, verdicts[i]) }

    verdict = verdict_on(state, test, name)
    if build.is_retired and verdict is not :passed { return none }
    verdicts.push(verdict)
  }

  browser = state.browsers.get(build.browser) else panic("a build has an unknown browser")
  Standing(name, browser.engine, verdicts)
}

// These are in the order of the builds' names.
pub fn standings_of(state: State, feature: Feature) -> List<Standing> {
  claim every standing in result { is_faithful(state, feature, standing) }

  var standings = List<Standing>()
  for name in state.builds.all().keys() {
    if standing_of(state, feature, name) is some(standing) { standings.push(standing) }
  }

  standings
}
