// What the claims about a batch mean, beyond the words in terms.stet. No code calls these.
part of queue

// Nobody is asked for a run that's held, one that they've already made, or a test that they skip.
pub spec fn may_hand_out(state: State, claimant: Claimant, slot: Slot) -> Bool {
  (if state.holds.row(slot) is some(hold) { hold.expires <= claimant.now })
    and not skips_test(state, claimant.volunteer, slot.test)
    and every run in state.sheets.runs(slot) { run.volunteer != claimant.volunteer }
}

// Says that this run is of a current test, has no verdict yet, and can be handed to the volunteer.
spec fn is_open_to(state: State, claimant: Claimant, slot: Slot) -> Bool {
  state.tests.row(slot.test) is some(saved)
    and saved.revision == slot.revision
    and verdict_in(state, slot.test, slot.build) is :unrun | :disputed
    and may_hand_out(state, claimant, slot)
}

// Says that the build has a suspect test which the volunteer doesn't skip, or which is held there,
// or which someone who offers the build could run.
spec fn keeps_to_suspects(state: State, claimant: Claimant, feature: Feature, build: Str) -> Bool {
  any test in feature.tests {
    is_suspect(state, test, build)
      and (not skips_test(state, claimant.volunteer, test)
        or is_held_on(state, claimant.now, test, build)
        or has_runner(state, claimant.now, test, build))
  }
}

// Says that it's open to them, and that no suspect test of the feature has to be run first.
spec fn is_free(state: State, claimant: Claimant, feature: Feature, slot: Slot) -> Bool {
  is_open_to(state, claimant, slot)
    and (is_suspect(state, slot.test, slot.build)
      or not keeps_to_suspects(state, claimant, feature, slot.build))
}

// Says that the volunteer could make this run, that the feature needs it of the build's engine,
// and that the build isn't waiting.
spec fn is_wanted(state: State, claimant: Claimant, feature: Feature, slot: Slot) -> Bool {
  opaque
  claimant.builds.has(slot.build)
    and not has_engine_qualified(state, feature, slot.build)
    and not waits(state, claimant.now, feature, slot.build)
    and feature.tests.has(slot.test)
    and is_free(state, claimant, feature, slot)
}

spec fn can_work_on(state: State, claimant: Claimant, feature: Feature, build: Str) -> Bool {
  any slot: Slot {
    slot.build == build and is_wanted(state, claimant, feature, slot)
  }
}

// An *option* is an unblocked pair for an unproven feature, whose `own` build has a run that the
// volunteer could make.
spec fn is_option(
  state: State,
  claimant: Claimant,
  feature: Feature,
  own: Str,
  partner: Str,
) -> Bool {
  not is_proven(state, feature)
    and is_unblocked(state, feature, own, partner)
    and can_work_on(state, claimant, feature, own)
}

spec fn has_useful_run(state: State, claimant: Claimant, feature: Feature) -> Bool {
  any own: Text {
    any partner: Text { is_option(state, claimant, feature, own, partner) }
  }
}

spec fn is_closest_option(
  state: State,
  claimant: Claimant,
  feature: Feature,
  own: Str,
  partner: Str,
) -> Bool {
  opaque
  is_option(state, claimant, feature, own, partner) and every first: Text {
    every second: Text {
      if is_option(state, claimant, feature, first, second) {
        distance(state, feature, own, partner) <= distance(state, feature, first, second)
      }
    }
  }
}

spec fn is_run_for(
  state: State,
  claimant: Claimant,
  feature: Feature,
  own: Str,
  partner: Str,
  slot: Slot,
) -> Bool {
  (slot.build == own or slot.build == partner) and is_wanted(state, claimant, feature, slot)
}

// Says that the run is wanted for a feature that isn't proven, on a build that has an unblocked
// pair.
spec fn is_useful(state: State, claimant: Claimant, slot: Slot) -> Bool {
  any name: Text {
    state.features.row(name) is some(feature)
      and not is_proven(state, feature)
      and is_wanted(state, claimant, feature, slot)
      and any partner: Text { is_unblocked(state, feature, slot.build, partner) }
  }
}

// Says that `batch` has all of the volunteer's runs for one of the feature's closest options.
spec fn is_served(state: State, claimant: Claimant, feature: Feature, batch: [Slot]) -> Bool {
  opaque
  any own: Text {
    any partner: Text {
      is_closest_option(state, claimant, feature, own, partner) and every slot: Slot {
        if is_run_for(state, claimant, feature, own, partner, slot) { batch.has(slot) }
      }
    }
  }
}

// Says that the run is for a feature's closest option, and that the `earlier` runs have served
// each feature that has a closer one.
spec fn is_in_turn(state: State, claimant: Claimant, slot: Slot, earlier: [Slot]) -> Bool {
  any name: Text {
    any own: Text {
      any partner: Text {
        state.features.row(name) is some(feature)
          and is_closest_option(state, claimant, feature, own, partner)
          and is_run_for(state, claimant, feature, own, partner, slot)
          and serves_closer(state, claimant, distance(state, feature, own, partner), earlier)
      }
    }
  }
}

spec fn serves_closer(state: State, claimant: Claimant, runs_left: Int, batch: [Slot]) -> Bool {
  every name: Text {
    every own: Text {
      every partner: Text {
        if state.features.row(name) is some(feature)
            and is_option(state, claimant, feature, own, partner)
            and distance(state, feature, own, partner) < runs_left {
          is_served(state, claimant, feature, batch)
        }
      }
    }
  }
}

spec fn has_no_repeats(slots: [Slot]) -> Bool {
  every j in 0..slots.size {
    every i in 0..j { slots[i] != slots[j] }
  }
}
