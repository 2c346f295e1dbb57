// Gathers the saved results for a feature, as a standing for each build.
import ./names { Name }
import ./pairs { Standing, passes_all }
import ./state { Feature, Sheet, Slot, State }
import ./verdicts { Verdict, verdict_of }

fn current_revision(state: State, test: Str) -> Int {
  state.tests.read(test, saved => saved.revision) else panic("a feature lists an unknown test")
}

pub fn current_slot(state: State, test: Str, build: Str) -> Slot {
  Slot { test, revision: current_revision(state, test), build }
}

// Says that `sheet` has the runs of the test as it is now, or is none if it hasn't been run.
spec fn is_current_sheet(state: State, test: Str, sheet: Frozen<Sheet>?) -> Bool {
  state.tests.row(test) is some(saved)
    and identical(state.sheets.row((test, saved.revision)), sheet)
}

fn current_sheets(state: State, feature: Feature) -> List<Frozen<Sheet>?> {
  claim result.size == feature.tests.size
  claim every i in 0..result.size { is_current_sheet(state, feature.tests[i], result[i]) }

  var sheets = List<Frozen<Sheet>?>()
  for test in feature.tests {
    sheets.push(state.sheets.get((test, current_revision(state, test))))
  }

  sheets
}

// Says that `verdict` comes from this build's runs of the test as it is now.
spec fn is_verdict(state: State, test: Str, build: Str, verdict: Verdict) -> Bool {
  state.tests.row(test) is some(saved)
    and if state.sheets.row((test, saved.revision)) is some(sheet)
        and sheet.get(build) is some(runs) {
          verdict == verdict_of(runs)
        } else {
          verdict is :unrun
        }
}

fn verdict_on(sheet: Frozen<Sheet>?, build: Str) -> Verdict {
  if sheet is some(by_build) and by_build.get(build) is some(runs) {
    verdict_of(runs)
  } else {
    :unrun
  }
}

// Says that this one build has passed each of the feature's tests, and that there are some.
pub spec fn has_passed(state: State, feature: Feature, build: Str) -> Bool {
  feature.tests.size > 0
    and every i in 0..feature.tests.size { is_verdict(state, feature.tests[i], build, :passed) }
}

pub spec fn engine_of(state: State, build: Str) -> Name? {
  saved = try state.builds.row(build)
  (try state.browsers.row(saved.browser)).engine
}

// The working group's rule for keeping a feature.
pub spec fn is_proof(state: State, feature: Feature, first: Str, second: Str) -> Bool {
  has_passed(state, feature, first)
    and has_passed(state, feature, second)
    and engine_of(state, first) is some(one)
    and engine_of(state, second) is some(other)
    and one != other
}

// Says that a standing has its build's engine, and that build's verdict for each test.
spec fn is_faithful(state: State, feature: Feature, standing: Standing) -> Bool {
  state.builds.row(standing.build) is some(build)
    and state.browsers.row(build.browser) is some(browser)
    and browser.engine == standing.engine
    and standing.verdicts.size == feature.tests.size
    and every i in 0..feature.tests.size {
      is_verdict(state, feature.tests[i], standing.build, standing.verdicts[i])
    }
}

// Nobody will run a retired build again, so it has no standing unless it has passed every test.
fn standing_of(state: State, feature: Feature, sheets: [Frozen<Sheet>?], name: Str) -> Standing? {
  proved require sheets.size == feature.tests.size
  proved require every i in 0..sheets.size { is_current_sheet(state, feature.tests[i], sheets[i]) }
  claim if result is some(standing) {
    standing.build == name and is_faithful(state, feature, standing)
  }

  claim if state.builds.row(name) is some(build) and not build.is_retired { result is not none }
  claim if has_passed(state, feature, name) { result is some(standing) and passes_all(standing) }

  build = state.builds.get(name) else panic("there's no such build")
  var verdicts = List<Verdict>()
  for at, sheet in sheets {
    invariant verdicts.size == at
    invariant every i in 0..at { is_verdict(state, feature.tests[i], name, verdicts[i]) }

    verdict = verdict_on(sheet, name)
    if build.is_retired and verdict is not :passed { return none }
    verdicts.push(verdict)
  }

  browser = state.browsers.get(build.browser) else panic("a build has an unknown browser")
  Standing(name, browser.engine, verdicts)
}

// These are in the order of the builds' names.
pub fn standings_of(state: State, feature: Feature) -> List<Standing> {
  claim every standing in result { is_faithful(state, feature, standing) }
  claim every standing in result {
    if passes_all(standing) { has_passed(state, feature, standing.build) }
  }

  claim every name: Text {
    if state.builds.row(name) is not none and has_passed(state, feature, name) {
      any standing in result { standing.build == name and passes_all(standing) }
    }
  }

  sheets = current_sheets(state, feature)
  var standings = List<Standing>()
  for name in state.builds.all().keys() {
    if standing_of(state, feature, sheets, name) is some(standing) { standings.push(standing) }
  }

  standings
}
