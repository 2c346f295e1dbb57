// Waiting and suspect tests never stall a feature.
part of queue

// Whenever waiting or a suspect test keeps a run from a volunteer, another keeps the feature going.
pub proof fn never_stalls(
  state: State,
  claimant: Claimant,
  feature: Feature,
  kept: Slot,
  partner: Text,
) {
  require is_catalogued(state, feature) and not is_proven(state, feature)
  require is_unblocked(state, feature, kept.build, partner)
  require claimant.builds.has(kept.build) and not has_engine_qualified(state, feature, kept.build)
  require feature.tests.has(kept.test) and is_open_to(state, claimant, kept)
  require not is_wanted(state, claimant, feature, kept)
  claim any other: Slot {
    other != kept and keeps_going(state, claimant, feature, other)
  }

  spec now = claimant.now

  // So the run that's left to do is another one.
  prove not is_next(state, now, feature, kept.test, kept.build)
  prove every test: Text {
    every build: Text {
      if is_next(state, now, feature, test, build) and is_in_hand(state, claimant, test, build) {
        any other: Slot {
          other != kept and keeps_going(state, claimant, feature, other)
        }
      }
    }
  } by {
    goes_on_with(state, claimant, feature, test, build)
  }

  if waits(state, now, feature, kept.build) {
    leads_to_a_run(state, now, feature, kept.build)
  } else {
    // They're kept to suspect tests only if one is held, or is open to them or to an offerer.
    prove any test in feature.tests {
      is_in_hand(state, claimant, test, kept.build)
        and is_next(state, now, feature, test, kept.build)
    }
  }
}

// Says that the feature's tests exist, and each build's browser. `State.rules` sees to both.
spec fn is_catalogued(state: State, feature: Feature) -> Bool {
  (every test in feature.tests { state.tests.row(test) is not none }) and every build: Text {
    state.builds.row(build) is none or engine_of(state, build) is not none
  }
}

// Says that an unblocked pair has this run left, and that it's held, or could be handed to the
// claimant, or to someone whose offer names its build if they were to claim for that now.
spec fn keeps_going(state: State, claimant: Claimant, feature: Feature, slot: Slot) -> Bool {
  opaque
  feature.tests.has(slot.test)
    and state.tests.row(slot.test)?.revision == some(slot.revision)
    and verdict_in(state, slot.test, slot.build) is :unrun | :disputed
    and (any partner: Text { is_unblocked(state, feature, slot.build, partner) })
    and ((state.holds.row(slot) is some(hold) and claimant.now < hold.expires)
      or is_wanted(state, claimant, feature, slot)
      or any volunteer: Text {
        offers_build(state, claimant.now, volunteer, slot.build) and every other: Claimant {
          if other.volunteer == volunteer
              and other.now == claimant.now
              and other.builds.has(slot.build) {
            is_wanted(state, other, feature, slot)
          }
        }
      })
}

// ## Why it holds
// A waiting build has a covered one ahead of it whose engine hasn't qualified. Following those
// leads to one that doesn't wait, and someone offers its next run.

// Says that the feature needs this run, and that neither waiting nor a suspect test keeps it back.
spec fn is_next(state: State, now: Moment, feature: Feature, test: Str, build: Str) -> Bool {
  feature.tests.has(test)
    and can_pass(state, feature, build)
    and verdict_in(state, test, build) is :unrun | :disputed
    and not has_engine_qualified(state, feature, build)
    and not waits(state, now, feature, build)
    and (is_suspect(state, test, build) or not has_suspects(state, feature, build))
}

spec fn has_offered_run(state: State, now: Moment, feature: Feature) -> Bool {
  opaque
  any test: Text {
    any build: Text {
      is_next(state, now, feature, test, build) and has_runner(state, now, test, build)
    }
  }
}

proof fn has_unqualified_leader(state: State, now: Moment, feature: Feature, build: Text) {
  require is_catalogued(state, feature) and not is_proven(state, feature)
  require waits(state, now, feature, build) and not has_engine_qualified(state, feature, build)
  claim any leader: Text {
    is_ahead(state, now, feature, leader, build)
      and not has_engine_qualified(state, feature, leader)
  }

  prove every first: Text {
    every second: Text {
      if is_covered(state, now, feature, first)
          and is_covered(state, now, feature, second)
          and has_engine_qualified(state, feature, first)
          and has_engine_qualified(state, feature, second) {
        engine_of(state, first) == engine_of(state, second)
      }
    }
  }
}

proof fn leads_to_a_run(state: State, now: Moment, feature: Feature, build: Text) {
  decreases unheld_runs(state, now, feature, build)
  require is_catalogued(state, feature) and not is_proven(state, feature)
  require not has_engine_qualified(state, feature, build)
  require waits(state, now, feature, build) or is_covered(state, now, feature, build)
  claim has_offered_run(state, now, feature)

  if waits(state, now, feature, build) {
    // Two engines that had both qualified would prove the feature, so some leader has runs left.
    has_unqualified_leader(state, now, feature, build)
    prove every leader: Text {
      if is_ahead(state, now, feature, leader, build)
          and not has_engine_qualified(state, feature, leader) {
        has_offered_run(state, now, feature)
      }
    } by {
      leads_to_a_run(state, now, feature, leader)
    }
  } else {
    // It's covered and has runs left. Take a suspect test if it has one, and otherwise any of them.
    prove any test in feature.tests {
      is_next(state, now, feature, test, build) and has_runner(state, now, test, build)
    }
  }
}

// Says that the run is held, or that someone who offers its build could make it, or the claimant.
spec fn is_in_hand(state: State, claimant: Claimant, test: Str, build: Str) -> Bool {
  is_held_on(state, claimant.now, test, build)
    or has_runner(state, claimant.now, test, build)
    or (claimant.builds.has(build)
      and verdict_in(state, test, build) is :unrun
      and not skips_test(state, claimant.volunteer, test))
}

proof fn goes_on_with(state: State, claimant: Claimant, feature: Feature, test: Text, build: Text) {
  require is_catalogued(state, feature) and is_next(state, claimant.now, feature, test, build)
  require any first: Text {
    any second: Text { is_unblocked(state, feature, first, second) }
  }

  require is_in_hand(state, claimant, test, build)
  claim state.tests.row(test) is some(saved)
    and keeps_going(state, claimant, feature, Slot { test, revision: saved.revision, build })
}
