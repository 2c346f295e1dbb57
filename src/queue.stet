// Chooses the runs that a volunteer should make next.
import ./evidence
import ./pairs { Pair, Standing, is_viable, passes_all }
import ./state { Feature, Slot, State }
import ./verdicts { has_run }

// Who is asking for work, which builds they have, and when.
pub data Offer { volunteer: Text, builds: List<Text>, now: Moment }

// Nobody is asked for a run that's held, or for one that they've already made.
pub spec fn may_hand_out(state: State, offer: Offer, slot: Slot) -> Bool {
  (if state.holds.row(slot) is some(hold) { hold.expires <= offer.now })
    and (if state.sheets.row((slot.test, slot.revision)) is some(sheet)
        and sheet.get(slot.build) is some(runs) {
          every run in runs { run.volunteer != offer.volunteer }
        })
}

fn is_free(state: State, offer: Offer, slot: Slot) -> Bool {
  claim result == may_hand_out(state, offer, slot)

  if state.holds.get(slot) is some(hold) and hold.is_live(offer.now) { return false }
  not has_run(state.runs_in(slot), offer.volunteer)
}

// Returns the run of the feature's test at `at` on this build, if the volunteer could be given it.
fn free_run(state: State, offer: Offer, feature: Feature, standing: Standing, at: Size) -> Slot? {
  claim if result is some(slot) {
    slot.build == standing.build and may_hand_out(state, offer, slot)
  }

  if standing.verdicts[at] is not :unrun | :disputed { return none }
  slot = evidence.current_slot(state, feature.tests[at], standing.build)
  if is_free(state, offer, slot) { slot } else { none }
}

// More passes can't help an engine that one of its builds has already qualified.
fn needs_passes(standings: [Standing], engine: Str) -> Bool {
  claim result == every other in standings { other.engine != engine or not passes_all(other) }

  standings.all(other => other.engine != engine or not other.qualifies())
}

// Returns the closest unblocked pair whose first build the volunteer can work on. `can_help` says
// that of each standing. In a tie, a pair wins if they can work on both of its builds.
fn pair_to_help(standings: [Standing], can_help: [Bool]) -> Pair? {
  require can_help.size == standings.size
  claim if result is some(pair) {
    pair.first < standings.size
      and pair.second < standings.size
      and can_help[pair.first]
      and is_viable(standings[pair.first], standings[pair.second])
  }

  claim every i in 0..standings.size {
    every j in 0..standings.size {
      if can_help[i] and is_viable(standings[i], standings[j]) {
        result is some(pair)
          and pair.runs_left(standings) <= standings[i].runs_left + standings[j].runs_left
      }
    }
  }

  var best: Pair? = none
  for first, own in standings {
    if not can_help[first] or not own.can_qualify { continue }
    second = partner_for(own, standings, can_help) else continue
    pair = Pair { first, second }
    if best is some(found) and rank(found, standings, can_help) <= rank(pair, standings, can_help) {
      continue
    }

    best = pair
  }

  best
}

fn rank(pair: Pair, standings: [Standing], can_help: [Bool]) -> (Int, Bool) {
  (pair.runs_left(standings), not can_help[pair.second])
}

// Returns the closest unblocked build with another engine, and in a tie one that can be helped.
fn partner_for(own: Standing, standings: [Standing], can_help: [Bool]) -> Size? {
  claim if result is some(at) {
    at < standings.size and standings[at].can_qualify and standings[at].engine != own.engine
  }

  claim every other in standings {
    if other.can_qualify and other.engine != own.engine {
      result is some(at) and standings[at].runs_left <= other.runs_left
    }
  }

  nearest = try pairs.closest(standings, other => other.engine != own.engine)
  for at, other in standings {
    is_as_close = other.can_qualify and other.runs_left == standings[nearest].runs_left
    if can_help[at] and is_as_close and other.engine != own.engine { return at }
  }

  nearest
}

// The runs that a volunteer could make for one feature, and how many its pair has left in all.
data Prospect { runs_left: Int, slots: List<Slot> }

// Lower goes first. A dispute or a test that failed elsewhere may block the pair, and the sooner
// that's known, the fewer runs are wasted on it.
fn urgency(standings: [Standing], standing: Standing, at: Size) -> Int {
  if standing.verdicts[at] is :disputed { return 0 }
  if standings.any(other => other.verdicts[at] is :failed) { 1 } else { 2 }
}

fn prospect_for(state: State, offer: Offer, feature: Feature) -> Prospect? {
  claim if result is some(prospect) {
    every slot in prospect.slots {
      offer.builds.has(slot.build) and may_hand_out(state, offer, slot)
    }
  }

  standings = evidence.standings_of(state, feature)
  if pairs.judge(standings) is not :open(_) { return none }

  positions = List.filled_by(feature.tests.size, at => at)
  can_help = standings.map(standing => {
    offer.builds.has(standing.build)
      and needs_passes(standings, standing.engine)
      and positions.any(at => free_run(state, offer, feature, standing, at) is not none)
  })

  pair = try pair_to_help(standings, can_help)
  var runs = List<(Int, Slot)>()
  for side in [pair.first, pair.second] {
    invariant every run in runs {
      offer.builds.has(run.1.build) and may_hand_out(state, offer, run.1)
    }

    if not can_help[side] { continue }
    for at in positions {
      slot = free_run(state, offer, feature, standings[side], at) else continue
      runs.push((urgency(standings, standings[side], at), slot))
    }
  }

  runs.sort_by(run => run.0)
  Prospect { runs_left: pair.runs_left(standings), slots: runs.map(run => run.1) }
}

// Returns up to `size` runs, starting with those for the pair that has the fewest left.
pub fn next_runs(state: State, offer: Offer, size: Size) -> List<Slot> {
  claim result.size <= size
  claim every slot in result {
    offer.builds.has(slot.build) and may_hand_out(state, offer, slot)
  }

  var prospects =
    state.features.all().values().filter_map(feature => prospect_for(state, offer, feature))
  prospects.sort_by(prospect => prospect.runs_left)

  var slots = List<Slot>()
  for prospect in prospects {
    for slot in prospect.slots {
      if slots.size == size { return slots }
      slots.push_unique(slot)  // Features may share a test.
    }
  }

  slots
}
