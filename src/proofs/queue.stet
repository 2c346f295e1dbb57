// How the claims of `next_runs` follow from those of its helpers.
part of queue

// Says that a prospect has just the runs of one of the feature's closest options.
spec fn Prospect.is_best(self, state: State, offer: Offer, feature: Feature) -> Bool {
  opaque
  any own: Text {
    any partner: Text {
      is_closest_option(state, offer, feature, own, partner)
        and @runs_left == distance(state, feature, own, partner)
        and every slot: Slot {
          @slots.has(slot) == is_run_for(state, offer, feature, own, partner, slot)
        }
    }
  }
}

spec fn Prospect.is_for_a_feature(self, state: State, offer: Offer) -> Bool {
  any name: Text {
    state.features.row(name) is some(feature) and @is_best(state, offer, feature)
  }
}

spec fn are_prospects(state: State, offer: Offer, prospects: [Prospect]) -> Bool {
  (every prospect in prospects { prospect.is_for_a_feature(state, offer) }) and every name: Text {
    if state.features.row(name) is some(feature) and has_useful_run(state, offer, feature) {
      any prospect in prospects { prospect.is_best(state, offer, feature) }
    }
  }
}

spec fn are_closest_first(prospects: [Prospect]) -> Bool {
  every j in 0..prospects.size {
    every i in 0..j { prospects[i].runs_left <= prospects[j].runs_left }
  }
}

spec fn has_all_runs(slots: [Slot], prospects: [Prospect]) -> Bool {
  every prospect in prospects {
    every slot in prospect.slots { slots.has(slot) }
  }
}

// Says that the run is one prospect's, and that `earlier` has all those of the prospects before it.
spec fn follows_earlier(prospects: [Prospect], slot: Slot, earlier: [Slot]) -> Bool {
  any at in 0..prospects.size {
    prospects[at].slots.has(slot) and has_all_runs(earlier, prospects[..at])
  }
}

// Each option is a pair of the standings.
proof fn shows_options(state: State, offer: Offer, feature: Feature, standings: [Standing]) {
  require are_standings(state, feature, standings)
  claim every own: Text {
    every partner: Text {
      if is_option(state, offer, feature, own, partner) {
        any i in 0..standings.size {
          standings[i].build == own and any j in 0..standings.size {
            is_viable(standings[i], standings[j])
              and standings[i].runs_left + standings[j].runs_left
                == distance(state, feature, own, partner)
          }
        }
      }
    }
  }
}

proof fn comes_in_turn(
  state: State,
  offer: Offer,
  prospects: [Prospect],
  slot: Slot,
  earlier: [Slot],
) {
  require are_prospects(state, offer, prospects) and are_closest_first(prospects)
  require follows_earlier(prospects, slot, earlier)
  claim is_in_turn(state, offer, slot, earlier)

  prove every at in 0..prospects.size {
    if has_all_runs(earlier, prospects[..at]) {
      serves_closer(state, offer, prospects[at].runs_left, earlier)
    }
  } by {
    serves_those_before(state, offer, prospects, at, earlier)
  }
}

proof fn is_for_this_feature(state: State, offer: Offer, prospect: Prospect, name: Text) {
  require state.features.row(name) is some(feature) and prospect.is_best(state, offer, feature)
  claim prospect.is_for_a_feature(state, offer)
}

proof fn serves_one(
  state: State,
  offer: Offer,
  feature: Feature,
  prospect: Prospect,
  batch: [Slot],
) {
  require prospect.is_best(state, offer, feature)
  claim if every slot in prospect.slots { batch.has(slot) } {
    is_served(state, offer, feature, batch)
  }

  claim every own: Text {
    every partner: Text {
      if is_option(state, offer, feature, own, partner) {
        prospect.runs_left <= distance(state, feature, own, partner)
      }
    }
  }

  claim prospect.slots.size > 0
}

proof fn serves_those_before(
  state: State,
  offer: Offer,
  prospects: [Prospect],
  at: Int,
  batch: [Slot],
) {
  require are_prospects(state, offer, prospects) and are_closest_first(prospects)
  require 0 <= at < prospects.size and has_all_runs(batch, prospects[..at])
  claim serves_closer(state, offer, prospects[at].runs_left, batch)

  prove every name: Text {
    every own: Text {
      every partner: Text {
        if state.features.row(name) is some(feature)
            and is_option(state, offer, feature, own, partner)
            and distance(state, feature, own, partner) < prospects[at].runs_left {
          is_served(state, offer, feature, batch)
        }
      }
    }
  } by {
    if state.features.row(name) is some(feature)
        and is_option(state, offer, feature, own, partner) {
      if prospects.find_where(it => it.is_best(state, offer, feature)) is some(found) {
        serves_one(state, offer, feature, prospects[found], batch)
      }
    }
  }
}

proof fn serves_all(state: State, offer: Offer, prospects: [Prospect], batch: [Slot]) {
  require are_prospects(state, offer, prospects)
  claim every name: Text {
    if has_all_runs(batch, prospects)
        and state.features.row(name) is some(feature)
        and has_useful_run(state, offer, feature) {
      is_served(state, offer, feature, batch)
    }
  } by {
    if state.features.row(name) is some(feature)
        and prospects.find_where(it => it.is_best(state, offer, feature)) is some(found) {
      serves_one(state, offer, feature, prospects[found], batch)
    }
  }
}

proof fn is_never_empty(
  state: State,
  offer: Offer,
  prospects: [Prospect],
  batch: [Slot],
  slot: Slot,
) {
  require are_prospects(state, offer, prospects)
  claim if is_useful(state, offer, slot) and has_all_runs(batch, prospects) { batch.size > 0 }

  prove every name: Text {
    every partner: Text {
      if state.features.row(name) is some(feature)
          and not is_proven(state, feature)
          and is_wanted(state, offer, feature, slot)
          and is_unblocked(state, feature, slot.build, partner) {
        is_option(state, offer, feature, slot.build, partner)
          and has_useful_run(state, offer, feature)
          and any prospect in prospects { prospect.slots.size > 0 }
      }
    }
  } by {
    if state.features.row(name) is some(feature)
        and prospects.find_where(it => it.is_best(state, offer, feature)) is some(found) {
      serves_one(state, offer, feature, prospects[found], batch)
    }
  }
}
