// Gathers the saved results for a feature, as a standing for each build.
import ./pairs { Standing, passes_all }
import ./state { Feature, Sheet, Slot, State }
import ./terms {
  can_pass, counts, engine_of, has_engine_qualified, has_passed, runs_needed, verdict_in,
}
import ./verdicts { Verdict, verdict_of }

fn current_revision(state: State, test: Str) -> Int {
  state.tests.read(test, saved => saved.revision) else panic("a feature lists an unknown test")
}

pub fn current_slot(state: State, test: Str, build: Str) -> Slot {
  Slot { test, revision: current_revision(state, test), build }
}

// Says that `sheet` has the runs of the test as it is now, or is none if it hasn't been run.
spec fn is_current_sheet(state: State, test: Str, sheet: Frozen<Sheet>?) -> Bool {
  state.tests.row(test) is some(saved)
    and identical(state.sheets.row((test, saved.revision)), sheet)
}

fn current_sheets(state: State, feature: Feature) -> List<Frozen<Sheet>?> {
  claim result.size == feature.tests.size
  claim every i in 0..result.size { is_current_sheet(state, feature.tests[i], result[i]) }

  var sheets = List<Frozen<Sheet>?>()
  for test in feature.tests {
    sheets.push(state.sheets.get((test, current_revision(state, test))))
  }

  sheets
}

fn verdict_on(sheet: Frozen<Sheet>?, build: Str) -> Verdict {
  if sheet is some(by_build) and by_build.get(build) is some(runs) {
    verdict_of(runs)
  } else {
    :unrun
  }
}

// Says that a standing has its build's engine and verdicts, and what follows from those.
pub spec fn is_faithful(state: State, feature: Feature, standing: Standing) -> Bool {
  counts(state, feature, standing.build)
    and engine_of(state, standing.build) is some(engine)
    and engine == standing.engine
    and standing.verdicts.size == feature.tests.size
    and (every i in 0..feature.tests.size {
      standing.verdicts[i] == verdict_in(state, feature.tests[i], standing.build)
    })
    and standing.runs_left == runs_needed(state, feature, standing.build)
    and standing.can_qualify == can_pass(state, feature, standing.build)
    and passes_all(standing) == has_passed(state, feature, standing.build)
}

// Says that there's a faithful standing for each build that counts, and for no other.
pub spec fn are_standings(state: State, feature: Feature, standings: [Standing]) -> Bool {
  (every standing in standings { is_faithful(state, feature, standing) }) and every name: Text {
    if counts(state, feature, name) {
      any standing in standings { standing.build == name }
    }
  }
}

// Nobody will run a retired build again, so it has no standing unless it has passed every test.
fn standing_of(state: State, feature: Feature, sheets: [Frozen<Sheet>?], name: Str) -> Standing? {
  proved require sheets.size == feature.tests.size
  proved require every i in 0..sheets.size { is_current_sheet(state, feature.tests[i], sheets[i]) }
  claim if result is some(standing) {
    standing.build == name and is_faithful(state, feature, standing)
  }

  claim (result is not none) == counts(state, feature, name)

  build = state.builds.get(name) else panic("there's no such build")
  var verdicts = List<Verdict>()
  for at, sheet in sheets {
    invariant verdicts.size == at
    invariant every i in 0..at { verdicts[i] == verdict_in(state, feature.tests[i], name) }

    verdict = verdict_on(sheet, name)
    if build.is_retired and verdict is not :passed { return none }
    verdicts.push(verdict)
  }

  browser = state.browsers.get(build.browser) else panic("a build has an unknown browser")
  Standing(name, browser.engine, verdicts)
}

// These are in the order of the builds' names.
pub fn standings_of(state: State, feature: Feature) -> List<Standing> {
  claim are_standings(state, feature, result)

  sheets = current_sheets(state, feature)
  var standings = List<Standing>()
  for name in state.builds.all().keys() {
    if standing_of(state, feature, sheets, name) is some(standing) { standings.push(standing) }
  }

  standings
}

// The standings show whether a build's engine has qualified.
pub proof fn shows_qualified(state: State, feature: Feature, standings: [Standing]) {
  require are_standings(state, feature, standings)
  claim every own in standings {
    has_engine_qualified(state, feature, own.build)
      == any other in standings { other.engine == own.engine and passes_all(other) }
  }
}
