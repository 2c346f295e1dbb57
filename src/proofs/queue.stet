// How the claims of `next_runs` follow from those of its helpers.
part of queue

// Says that a prospect has just the runs of one of the feature's closest options.
spec fn Prospect.is_best(self, state: State, claimant: Claimant, feature: Feature) -> Bool {
  opaque
  any own: Text {
    any partner: Text {
      is_closest_option(state, claimant, feature, own, partner)
        and @runs_left == distance(state, feature, own, partner)
        and every slot: Slot {
          @slots.has(slot) == is_run_for(state, claimant, feature, own, partner, slot)
        }
    }
  }
}

spec fn Prospect.is_for_a_feature(self, state: State, claimant: Claimant) -> Bool {
  any name: Text {
    state.features.row(name) is some(feature) and @is_best(state, claimant, feature)
  }
}

spec fn are_prospects(state: State, claimant: Claimant, prospects: [Prospect]) -> Bool {
  (every prospect in prospects { prospect.is_for_a_feature(state, claimant) })
    and every name: Text {
      if state.features.row(name) is some(feature) and has_useful_run(state, claimant, feature) {
        any prospect in prospects { prospect.is_best(state, claimant, feature) }
      }
    }
}

spec fn are_closest_first(prospects: [Prospect]) -> Bool {
  every j in 0..prospects.size {
    every i in 0..j { prospects[i].runs_left <= prospects[j].runs_left }
  }
}

spec fn has_all_runs(slots: [Slot], prospects: [Prospect]) -> Bool {
  every prospect in prospects {
    every slot in prospect.slots { slots.has(slot) }
  }
}

// Says that the run is one prospect's, and that `earlier` has all those of the prospects before it.
spec fn follows_earlier(prospects: [Prospect], slot: Slot, earlier: [Slot]) -> Bool {
  any at in 0..prospects.size {
    prospects[at].slots.has(slot) and has_all_runs(earlier, prospects[..at])
  }
}

spec fn scope_of(state: State, claimant: Claimant, feature: Feature, build: Str) -> Scope {
  if not can_work_on(state, claimant, feature, build) { return :nothing }
  if keeps_to_suspects(state, claimant, feature, build) { :suspect_tests } else { :any_test }
}

spec fn are_scopes(state: State, claimant: Claimant, evidence: Evidence, scopes: [Scope]) -> Bool {
  scopes.size == evidence.standings.size and every i in 0..scopes.size {
    scopes[i] == scope_of(state, claimant, evidence.feature, evidence.standings[i].build)
  }
}

// Each option is a pair of the standings.
proof fn shows_options(state: State, claimant: Claimant, feature: Feature, standings: [Standing]) {
  require are_standings(state, feature, standings)
  claim every own: Text {
    every partner: Text {
      if is_option(state, claimant, feature, own, partner) {
        any i in 0..standings.size {
          standings[i].build == own and any j in 0..standings.size {
            is_viable(standings[i], standings[j])
              and standings[i].runs_left + standings[j].runs_left
                == distance(state, feature, own, partner)
          }
        }
      }
    }
  }
}

proof fn comes_in_turn(
  state: State,
  claimant: Claimant,
  prospects: [Prospect],
  slot: Slot,
  earlier: [Slot],
) {
  require are_prospects(state, claimant, prospects) and are_closest_first(prospects)
  require follows_earlier(prospects, slot, earlier)
  claim is_in_turn(state, claimant, slot, earlier)

  prove every at in 0..prospects.size {
    if has_all_runs(earlier, prospects[..at]) {
      serves_closer(state, claimant, prospects[at].runs_left, earlier)
    }
  } by {
    serves_those_before(state, claimant, prospects, at, earlier)
  }
}

proof fn is_for_this_feature(state: State, claimant: Claimant, prospect: Prospect, name: Text) {
  require state.features.row(name) is some(feature) and prospect.is_best(state, claimant, feature)
  claim prospect.is_for_a_feature(state, claimant)
}

proof fn serves_one(
  state: State,
  claimant: Claimant,
  feature: Feature,
  prospect: Prospect,
  batch: [Slot],
) {
  require prospect.is_best(state, claimant, feature)
  claim if every slot in prospect.slots { batch.has(slot) } {
    is_served(state, claimant, feature, batch)
  }

  claim every own: Text {
    every partner: Text {
      if is_option(state, claimant, feature, own, partner) {
        prospect.runs_left <= distance(state, feature, own, partner)
      }
    }
  }

  claim prospect.slots.size > 0
}

proof fn serves_those_before(
  state: State,
  claimant: Claimant,
  prospects: [Prospect],
  at: Int,
  batch: [Slot],
) {
  require are_prospects(state, claimant, prospects) and are_closest_first(prospects)
  require 0 <= at < prospects.size and has_all_runs(batch, prospects[..at])
  claim serves_closer(state, claimant, prospects[at].runs_left, batch)

  prove every name: Text {
    every own: Text {
      every partner: Text {
        if state.features.row(name) is some(feature)
            and is_option(state, claimant, feature, own, partner)
            and distance(state, feature, own, partner) < prospects[at].runs_left {
          is_served(state, claimant, feature, batch)
        }
      }
    }
  } by {
    if state.features.row(name) is some(feature)
        and is_option(state, claimant, feature, own, partner) {
      if prospects.find_where(it => it.is_best(state, claimant, feature)) is some(found) {
        serves_one(state, claimant, feature, prospects[found], batch)
      }
    }
  }
}

proof fn serves_all(state: State, claimant: Claimant, prospects: [Prospect], batch: [Slot]) {
  require are_prospects(state, claimant, prospects)
  claim every name: Text {
    if has_all_runs(batch, prospects)
        and state.features.row(name) is some(feature)
        and has_useful_run(state, claimant, feature) {
      is_served(state, claimant, feature, batch)
    }
  } by {
    if state.features.row(name) is some(feature)
        and prospects.find_where(it => it.is_best(state, claimant, feature)) is some(found) {
      serves_one(state, claimant, feature, prospects[found], batch)
    }
  }
}

proof fn is_never_empty(
  state: State,
  claimant: Claimant,
  prospects: [Prospect],
  batch: [Slot],
  slot: Slot,
) {
  require are_prospects(state, claimant, prospects)
  claim if is_useful(state, claimant, slot) and has_all_runs(batch, prospects) { batch.size > 0 }

  prove every name: Text {
    every partner: Text {
      if state.features.row(name) is some(feature)
          and not is_proven(state, feature)
          and is_wanted(state, claimant, feature, slot)
          and is_unblocked(state, feature, slot.build, partner) {
        is_option(state, claimant, feature, slot.build, partner)
          and has_useful_run(state, claimant, feature)
          and any prospect in prospects { prospect.slots.size > 0 }
      }
    }
  } by {
    if state.features.row(name) is some(feature)
        and prospects.find_where(it => it.is_best(state, claimant, feature)) is some(found) {
      serves_one(state, claimant, feature, prospects[found], batch)
    }
  }
}
