// Why `never_stalls` holds. A waiting build has a covered one ahead of it whose engine hasn't
// qualified. Following those leads to one that doesn't wait, and someone offers its next run.
part of queue

// Says that the feature needs this run, and that neither waiting nor a suspect test keeps it back.
spec fn is_next(state: State, now: Moment, feature: Feature, test: Str, build: Str) -> Bool {
  feature.tests.has(test)
    and can_pass(state, feature, build)
    and verdict_in(state, test, build) is :unrun | :disputed
    and not has_engine_qualified(state, feature, build)
    and not waits(state, now, feature, build)
    and (is_suspect(state, test, build) or not has_suspects(state, feature, build))
}

spec fn has_offered_run(state: State, now: Moment, feature: Feature) -> Bool {
  opaque
  any test: Text {
    any build: Text {
      is_next(state, now, feature, test, build) and has_runner(state, now, test, build)
    }
  }
}

proof fn has_unqualified_leader(state: State, now: Moment, feature: Feature, build: Text) {
  require is_catalogued(state, feature) and not is_proven(state, feature)
  require waits(state, now, feature, build) and not has_engine_qualified(state, feature, build)
  claim any leader: Text {
    is_ahead(state, now, feature, leader, build)
      and not has_engine_qualified(state, feature, leader)
  }

  prove every first: Text {
    every second: Text {
      if is_covered(state, now, feature, first)
          and is_covered(state, now, feature, second)
          and has_engine_qualified(state, feature, first)
          and has_engine_qualified(state, feature, second) {
        engine_of(state, first) == engine_of(state, second)
      }
    }
  }
}

proof fn leads_to_a_run(state: State, now: Moment, feature: Feature, build: Text) {
  decreases unheld_runs(state, now, feature, build)
  require is_catalogued(state, feature) and not is_proven(state, feature)
  require not has_engine_qualified(state, feature, build)
  require waits(state, now, feature, build) or is_covered(state, now, feature, build)
  claim has_offered_run(state, now, feature)

  if waits(state, now, feature, build) {
    // Two engines that had both qualified would prove the feature, so some leader has runs left.
    has_unqualified_leader(state, now, feature, build)
    prove every leader: Text {
      if is_ahead(state, now, feature, leader, build)
          and not has_engine_qualified(state, feature, leader) {
        has_offered_run(state, now, feature)
      }
    } by {
      leads_to_a_run(state, now, feature, leader)
    }
  } else {
    // It's covered and has runs left. Take a suspect test if it has one, and otherwise any of them.
    prove any test in feature.tests {
      is_next(state, now, feature, test, build) and has_runner(state, now, test, build)
    }
  }
}

// Says that the run is held, or that someone who offers its build could make it, or the claimant.
spec fn is_in_hand(state: State, claimant: Claimant, test: Str, build: Str) -> Bool {
  is_held_on(state, claimant.now, test, build)
    or has_runner(state, claimant.now, test, build)
    or (claimant.builds.has(build)
      and verdict_in(state, test, build) is :unrun
      and not skips_test(state, claimant.volunteer, test))
}

proof fn goes_on_with(state: State, claimant: Claimant, feature: Feature, test: Text, build: Text) {
  require is_catalogued(state, feature) and is_next(state, claimant.now, feature, test, build)
  require any first: Text {
    any second: Text { is_unblocked(state, feature, first, second) }
  }

  require is_in_hand(state, claimant, test, build)
  claim state.tests.row(test) is some(saved)
    and keeps_going(state, claimant, feature, Slot { test, revision: saved.revision, build })
}
