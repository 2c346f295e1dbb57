// What the words of NOTES.md mean, in terms of the saved data. The claims about the report and the
// queue are written with these, and no code calls them.
import ./names { Name }
import ./state { Feature, Slot, State }
import ./verdicts { Verdict, verdict_of }

// What this build's runs say of the test as it is now.
pub spec fn verdict_in(state: State, test: Str, build: Str) -> Verdict {
  saved = state.tests.row(test) else return :unrun
  verdict_of(state.saved_runs(Slot { test, revision: saved.revision, build }))
}

pub spec fn engine_of(state: State, build: Str) -> Name? {
  saved = try state.builds.row(build)
  (try state.browsers.row(saved.browser)).engine
}

pub spec fn has_engine(state: State, build: Str, engine: Str) -> Bool {
  engine_of(state, build) is some(own) and own == engine
}

// Says that this one build has passed each of the feature's tests, and that there are some.
pub spec fn has_passed(state: State, feature: Feature, build: Str) -> Bool {
  feature.tests.size > 0
    and every test in feature.tests { verdict_in(state, test, build) is :passed }
}

// The working group's rule for keeping a feature.
pub spec fn is_proof(state: State, feature: Feature, first: Str, second: Str) -> Bool {
  has_passed(state, feature, first)
    and has_passed(state, feature, second)
    and engine_of(state, first) is some(one)
    and engine_of(state, second) is some(other)
    and one != other
}

pub spec fn is_proven(state: State, feature: Feature) -> Bool {
  any first: Text {
    any second: Text { is_proof(state, feature, first, second) }
  }
}

// Says that these two builds would prove the feature if each of their disputes ended in a pass.
pub spec fn is_proof_once_settled(state: State, feature: Feature, first: Str, second: Str) -> Bool {
  feature.tests.size > 0
    and engine_of(state, first) is some(one)
    and engine_of(state, second) is some(other)
    and one != other
    and every test in feature.tests {
      verdict_in(state, test, first) is :passed | :disputed
        and verdict_in(state, test, second) is :passed | :disputed
    }
}

// A retired build counts only if all that it has left are disputes.
pub spec fn counts(state: State, feature: Feature, build: Str) -> Bool {
  state.builds.row(build) is some(saved)
    and (not saved.is_retired
      or every test in feature.tests { verdict_in(state, test, build) is :passed | :disputed })
}

pub spec fn can_pass(state: State, feature: Feature, build: Str) -> Bool {
  counts(state, feature, build)
    and feature.tests.size > 0
    and every test in feature.tests { verdict_in(state, test, build) is not :failed }
}

// Says that these two builds prove the feature, or still could.
pub spec fn is_unblocked(state: State, feature: Feature, first: Str, second: Str) -> Bool {
  can_pass(state, feature, first)
    and can_pass(state, feature, second)
    and engine_of(state, first) != engine_of(state, second)
}

pub spec fn runs_needed(state: State, feature: Feature, build: Str) -> Int {
  feature.tests.count(test => verdict_in(state, test, build) is not :passed)
}

pub spec fn distance(state: State, feature: Feature, first: Str, second: Str) -> Int {
  runs_needed(state, feature, first) + runs_needed(state, feature, second)
}

// Says that some build with this one's engine has passed every test.
pub spec fn has_engine_qualified(state: State, feature: Feature, build: Str) -> Bool {
  any other: Text {
    engine_of(state, other) == engine_of(state, build) and has_passed(state, feature, other)
  }
}

// A failure blocks nothing once its build is retired, or its engine has qualified.
pub spec fn is_blocking_failure(state: State, feature: Feature, test: Str, build: Str) -> Bool {
  verdict_in(state, test, build) is :failed
    and state.builds.row(build) is some(saved)
    and not saved.is_retired
    and not has_engine_qualified(state, feature, build)
}

// Says that the test has failed on some build with this engine, and passed on none. Retired builds
// count too.
pub spec fn only_fails_on(state: State, test: Str, engine: Str) -> Bool {
  opaque
  (any build: Text {
    has_engine(state, build, engine) and verdict_in(state, test, build) is :failed
  })
    and every build: Text {
      if has_engine(state, build, engine) { verdict_in(state, test, build) is not :passed }
    }
}

pub spec fn is_suspect(state: State, test: Str, build: Str) -> Bool {
  verdict_in(state, test, build) is :unrun
    and engine_of(state, build) is some(engine)
    and only_fails_on(state, test, engine)
}

pub spec fn has_suspects(state: State, feature: Feature, build: Str) -> Bool {
  any test in feature.tests { is_suspect(state, test, build) }
}
