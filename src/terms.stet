// What the words of README.md mean, in terms of the tables and the sheets. The claims about the
// report and the queue are written with these, and no code calls them.
import ./names { Name }
import ./state { Feature, Slot, State }
import ./verdicts { Verdict, verdict_of }

// What this build's runs say of the test as it is now.
pub spec fn verdict_in(state: State, test: Str, build: Str) -> Verdict {
  saved = state.tests.row(test) else return :unrun
  verdict_of(state.sheets.runs(Slot { test, revision: saved.revision, build }))
}

pub spec fn engine_of(state: State, build: Str) -> Name? {
  saved = try state.builds.row(build)
  (try state.browsers.row(saved.browser)).engine
}

pub spec fn has_engine(state: State, build: Str, engine: Str) -> Bool {
  engine_of(state, build) is some(own) and own == engine
}

// Says that this one build has passed each of the feature's tests, and that there are some.
pub spec fn has_passed(state: State, feature: Feature, build: Str) -> Bool {
  feature.tests.size > 0
    and every test in feature.tests { verdict_in(state, test, build) is :passed }
}

// The working group's rule for keeping a feature.
pub spec fn is_proof(state: State, feature: Feature, first: Str, second: Str) -> Bool {
  has_passed(state, feature, first)
    and has_passed(state, feature, second)
    and engine_of(state, first) is some(one)
    and engine_of(state, second) is some(other)
    and one != other
}

pub spec fn is_proven(state: State, feature: Feature) -> Bool {
  any first: Text {
    any second: Text { is_proof(state, feature, first, second) }
  }
}

// Says that these two builds would prove the feature if each of their disputes ended in a pass.
pub spec fn is_proof_once_settled(state: State, feature: Feature, first: Str, second: Str) -> Bool {
  feature.tests.size > 0
    and engine_of(state, first) is some(one)
    and engine_of(state, second) is some(other)
    and one != other
    and every test in feature.tests {
      verdict_in(state, test, first) is :passed | :disputed
        and verdict_in(state, test, second) is :passed | :disputed
    }
}

// A retired build counts only if all that it has left are disputes.
pub spec fn counts(state: State, feature: Feature, build: Str) -> Bool {
  state.builds.row(build) is some(saved)
    and (not saved.is_retired
      or every test in feature.tests { verdict_in(state, test, build) is :passed | :disputed })
}

pub spec fn can_pass(state: State, feature: Feature, build: Str) -> Bool {
  counts(state, feature, build)
    and feature.tests.size > 0
    and every test in feature.tests { verdict_in(state, test, build) is not :failed }
}

// Says that these two builds prove the feature, or still could.
pub spec fn is_unblocked(state: State, feature: Feature, first: Str, second: Str) -> Bool {
  can_pass(state, feature, first)
    and can_pass(state, feature, second)
    and engine_of(state, first) != engine_of(state, second)
}

pub spec fn runs_needed(state: State, feature: Feature, build: Str) -> Int {
  feature.tests.count(test => verdict_in(state, test, build) is not :passed)
}

pub spec fn distance(state: State, feature: Feature, first: Str, second: Str) -> Int {
  runs_needed(state, feature, first) + runs_needed(state, feature, second)
}

// Says that some build with this one's engine has passed every test.
pub spec fn has_engine_qualified(state: State, feature: Feature, build: Str) -> Bool {
  any other: Text {
    engine_of(state, other) == engine_of(state, build) and has_passed(state, feature, other)
  }
}

// A failure blocks nothing once its build is retired, or its engine has qualified.
pub spec fn is_blocking_failure(state: State, feature: Feature, test: Str, build: Str) -> Bool {
  verdict_in(state, test, build) is :failed
    and state.builds.row(build) is some(saved)
    and not saved.is_retired
    and not has_engine_qualified(state, feature, build)
}

// Says that the test has failed on some build with this engine, and passed on none. Retired builds
// count too.
pub spec fn only_fails_on(state: State, test: Str, engine: Str) -> Bool {
  opaque
  (any build: Text {
    has_engine(state, build, engine) and verdict_in(state, test, build) is :failed
  })
    and every build: Text {
      if has_engine(state, build, engine) { verdict_in(state, test, build) is not :passed }
    }
}

pub spec fn is_suspect(state: State, test: Str, build: Str) -> Bool {
  opaque
  verdict_in(state, test, build) is :unrun
    and engine_of(state, build) is some(engine)
    and only_fails_on(state, test, engine)
}

pub spec fn has_suspects(state: State, feature: Feature, build: Str) -> Bool {
  any test in feature.tests { is_suspect(state, test, build) }
}

// Says that the volunteer has an offer which hasn't ended, and which names this build.
pub spec fn offers_build(state: State, now: Moment, volunteer: Str, build: Str) -> Bool {
  state.offers.row(volunteer) is some(offer) and now < offer.until and offer.builds.has(build)
}

pub spec fn skips_test(state: State, volunteer: Str, test: Str) -> Bool {
  state.skips.row(volunteer) is some(list) and list.tests.has(test)
}

// Says that the volunteer has run the test, as it is now, on this build.
pub spec fn has_run_on(state: State, volunteer: Str, test: Str, build: Str) -> Bool {
  saved = state.tests.row(test) else return false
  any run in state.sheets.runs(Slot { test, revision: saved.revision, build }) {
    run.volunteer == volunteer
  }
}

// Says that someone who offers this build hasn't run the test there, and doesn't skip it.
pub spec fn has_runner(state: State, now: Moment, test: Str, build: Str) -> Bool {
  opaque
  any volunteer: Text {
    offers_build(state, now, volunteer, build)
      and not has_run_on(state, volunteer, test, build)
      and not skips_test(state, volunteer, test)
  }
}

pub spec fn is_covered(state: State, now: Moment, feature: Feature, build: Str) -> Bool {
  opaque
  can_pass(state, feature, build) and every test in feature.tests {
    verdict_in(state, test, build) is :passed or has_runner(state, now, test, build)
  }
}

pub spec fn is_held_on(state: State, now: Moment, test: Str, build: Str) -> Bool {
  state.tests.row(test) is some(saved)
    and state.holds.row(Slot { test, revision: saved.revision, build }) is some(hold)
    and now < hold.expires
}

// The runs that this build has left, and that nobody holds.
pub spec fn unheld_runs(state: State, now: Moment, feature: Feature, build: Str) -> Int {
  feature.tests.count(test => {
    verdict_in(state, test, build) is not :passed and not is_held_on(state, now, test, build)
  })
}

pub spec fn is_ahead(state: State, now: Moment, feature: Feature, leader: Str, build: Str) -> Bool {
  is_covered(state, now, feature, leader)
    and unheld_runs(state, now, feature, leader) < unheld_runs(state, now, feature, build)
}

// Says that a build with its own engine is ahead of this one, or that builds of two others are.
pub spec fn waits(state: State, now: Moment, feature: Feature, build: Str) -> Bool {
  opaque
  any first: Text {
    is_ahead(state, now, feature, first, build)
      and (engine_of(state, first) == engine_of(state, build) or any second: Text {
        is_ahead(state, now, feature, second, build)
          and engine_of(state, second) != engine_of(state, build)
          and engine_of(state, second) != engine_of(state, first)
      })
  }
}
