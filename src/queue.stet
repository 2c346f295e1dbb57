// Chooses the runs that a volunteer should make next.
part queue_terms, proofs/queue, proofs/stalls

import ./coverage { Coverage }
import ./evidence { Evidence, are_standings, entrants_of, is_faithful, shows_qualified }
import ./holds { Held, are_held, held_slots, is_held }
import ./pairs { Pair, Standing, is_viable, passes_all }
import ./sheets { runs_at }
import ./state { Feature, Slot, State }
import ./terms {
  can_pass, engine_of, has_passed, has_runner, is_ahead, is_covered, offers_build, unheld_runs,
  distance, has_engine_qualified, has_suspects, is_proven, is_suspect, is_unblocked, verdict_in,
  is_held_on, skips_test, waits,
}
import ./verdicts { has_run }
import ./waiting

// Who is asking for work, which builds they have, and when.
pub data Claimant { volunteer: Text, builds: Set<Text>, now: Moment }

// Returns up to `size` runs, starting with those for the pair that has the fewest left.
pub fn next_runs(state: State, claimant: Claimant, size: Size) -> List<Slot> {
  claim result.size <= size
  claim has_no_repeats(result)
  claim every slot in result {
    claimant.builds.has(slot.build) and may_hand_out(state, claimant, slot)
  }

  // No run is wasted on an old revision, a proven feature or a blocked pair.
  claim every slot in result { is_useful(state, claimant, slot) }

  // Nobody is sent away while there's a useful run for them.
  claim every slot: Slot {
    if size > 0 and is_useful(state, claimant, slot) { result.size > 0 }
  }

  // The closest pairs come first, and a batch with room to spare has left no feature out.
  claim every at in 0..result.size { is_in_turn(state, claimant, result[at], result[..at]) }
  claim every name: Text {
    if result.size < size
        and state.features.row(name) is some(feature)
        and has_useful_run(state, claimant, feature) {
      is_served(state, claimant, feature, result)
    }
  }

  prospects = prospects_for(state, claimant)
  slots = first_runs(prospects, size)
  prove every at in 0..slots.size { is_in_turn(state, claimant, slots[at], slots[..at]) } by {
    comes_in_turn(state, claimant, prospects, slots[at], slots[..at])
  }

  proof serves_all(state, claimant, prospects, slots)
  prove every slot: Slot {
    if is_useful(state, claimant, slot) and slots.size < size { slots.size > 0 }
  } by {
    is_never_empty(state, claimant, prospects, slots, slot)
  }

  slots
}

// Returns the prospects' first `size` runs. A run that several features need is taken once.
fn first_runs(prospects: [Prospect], size: Size) -> List<Slot> {
  claim result.size <= size and has_no_repeats(result)
  claim every at in 0..result.size { follows_earlier(prospects, result[at], result[..at]) }
  claim if result.size < size { has_all_runs(result, prospects) }

  var slots = List<Slot>()
  for done, prospect in prospects {
    for slot in prospect.slots {
      invariant has_all_runs(slots, prospects[..done])

      if slots.size == size { return slots }
      slots.push_unique(slot)
    }
  }

  slots
}

// ## Each feature's prospect

// The runs that a volunteer could make for one feature, and how many its pair has left in all.
data Prospect { runs_left: Int, slots: List<Slot> }

// Returns a prospect for each feature that the volunteer can help with, the closest first.
fn prospects_for(state: State, claimant: Claimant) -> List<Prospect> {
  claim are_prospects(state, claimant, result)
  claim are_closest_first(result)

  entrants = entrants_of(state)
  search = Search.of(state, claimant)
  var coverage = Coverage.at(state, claimant.now)
  var prospects = List<Prospect>()
  for row in state.features.all() {
    invariant every name: Text {
      if state.features.row(name) is some(feature)
          and not _rest.rows_left().has(name)
          and has_useful_run(state, claimant, feature) {
        any prospect in prospects { prospect.is_best(state, claimant, feature) }
      }
    }

    evidence = Evidence.of(state, entrants, row.key(), row.value())
    prospect = search.prospect_for(proof_only(state), edit coverage, evidence) else continue
    proof is_for_this_feature(state, claimant, prospect, row.key())
    prospects.push(prospect)
  }

  prospects.sort_by(prospect => prospect.runs_left)
  prospects
}

// What one claim knows, whichever feature it's looking at. It may ask about every test on every
// build, which leaves no time for reading the tables.
type Search { claimant: read Claimant, held: Held, skipped: Set<Text> }

spec fn Search.is_true(self, state: State) -> Bool {
  are_held(state, @claimant.now, @held) and every test: Text {
    @skipped.has(test) == skips_test(state, @claimant.volunteer, test)
  }
}

fn Search.of(state: State, claimant: Claimant) -> Search {
  from claimant
  claim result.is_true(state) and identical(result.claimant, claimant)

  Search {
    claimant,
    held: held_slots(state, claimant.now),
    skipped: Set.of(state.skipped_by(claimant.volunteer)),
  }
}

// Finds what the volunteer may run on each build, picks a pair, and lists their runs for it.
fn Search.prospect_for(
  self,
  state: ProofOnly<State>,
  edit coverage: Coverage,
  evidence: Evidence,
) -> Prospect? {
  proved require @is_true(state) and evidence.is_true(state)
  proved require coverage.is_true(state, @claimant.now)
  claim coverage.is_true(state, @claimant.now)
  claim if result is some(prospect) { prospect.is_best(state, @claimant, evidence.feature) }
  claim if result is none { not has_useful_run(state, @claimant, evidence.feature) }

  standings = evidence.standings
  status = pairs.status_of(standings)
  prove (status is :proven(_)) == is_proven(state, evidence.feature)
  if status is not :open(_) { return none }

  scopes = @scopes_in(state, edit coverage, evidence)
  proof shows_options(state, @claimant, evidence.feature, standings)
  pair = try pair_to_help(standings, scopes)
  slots = @runs_of_pair(state, evidence, scopes, pair)

  spec own = standings[pair.first].build
  spec partner = standings[pair.second].build
  prove is_option(state, @claimant, evidence.feature, own, partner)
  prove distance(state, evidence.feature, own, partner) == pair.runs_left(standings)
  prove is_closest_option(state, @claimant, evidence.feature, own, partner)
  Prospect { runs_left: pair.runs_left(standings), slots }
}

// ## What the volunteer may run on each build

// Which of one build's runs the volunteer may be given for a feature. It's `nothing` unless at
// least one of those is free.
table Scope     | can_help: Bool {
  nothing       | false
  suspect_tests | true
  any_test      | true
}

// Returns a scope for each standing.
fn Search.scopes_in(
  self,
  state: ProofOnly<State>,
  edit coverage: Coverage,
  evidence: Evidence,
) -> List<Scope> {
  proved require @is_true(state) and evidence.is_true(state)
  proved require coverage.is_true(state, @claimant.now)
  claim coverage.is_true(state, @claimant.now) and are_scopes(state, @claimant, evidence, result)

  is_waiting = waiting.who_waits(state, @claimant.now, @held, edit coverage, evidence)
  var scopes = List<Scope>()
  for side, standing in evidence.standings {
    invariant coverage.is_true(state, @claimant.now) and scopes.size == side
    invariant every i in 0..side {
      scopes[i] == scope_of(state, @claimant, evidence.feature, evidence.standings[i].build)
    }

    scopes.push(
      if is_waiting[side] { :nothing } else { @scope_on(state, edit coverage, evidence, standing) }
    )
  }

  scopes
}

// Returns the scope on a build that isn't waiting.
fn Search.scope_on(
  self,
  state: ProofOnly<State>,
  edit coverage: Coverage,
  evidence: Evidence,
  standing: Standing,
) -> Scope {
  proved require @is_true(state) and evidence.is_true(state)
  proved require coverage.is_true(state, @claimant.now)
  proved require evidence.standings.has(standing)
  proved require not waits(state, @claimant.now, evidence.feature, standing.build)
  claim coverage.is_true(state, @claimant.now)
  claim result == scope_of(state, @claimant, evidence.feature, standing.build)

  proof shows_qualified(state, evidence.feature, evidence.standings)
  if not @claimant.builds.has(standing.build) { return :nothing }
  if not needs_passes(evidence.standings, standing.engine) { return :nothing }

  only_suspects = @gets_only_suspects(state, edit coverage, evidence, standing)
  scope: Scope = if only_suspects { :suspect_tests } else { :any_test }
  for at in 0..evidence.tests.size {
    if @free_run(state, evidence, standing, scope, at) is some(slot) {
      prove is_wanted(state, @claimant, evidence.feature, slot)
      return scope
    }
  }

  :nothing
}

// More passes can't help an engine that one of its builds has already qualified.
fn needs_passes(standings: [Standing], engine: Str) -> Bool {
  claim result == every other in standings { other.engine != engine or not passes_all(other) }

  standings.all(other => other.engine != engine or not other.qualifies())
}

// Whether the volunteer gets only suspect tests on this build. Not if they skip them all and nobody
// else is going to run one, since the feature could then stall.
fn Search.gets_only_suspects(
  self,
  state: ProofOnly<State>,
  edit coverage: Coverage,
  evidence: Evidence,
  standing: Standing,
) -> Bool {
  proved require @is_true(state) and evidence.is_true(state)
  proved require coverage.is_true(state, @claimant.now)
  proved require is_faithful(state, evidence.feature, standing)
  claim coverage.is_true(state, @claimant.now)
  claim result == keeps_to_suspects(state, @claimant, evidence.feature, standing.build)

  if not standing.has_suspects { return false }
  for at, test in evidence.feature.tests {
    if not standing.suspects[at] { continue }
    if not @skipped.has(test)
        or is_held(@held, evidence.slot_at(at, standing))
        or coverage.has_runners(state, @claimant.now, evidence, standing, at, at + 1) {
      return true
    }
  }

  false
}

// Returns the run of the feature's test at `at` on this build, if the volunteer could be given it.
fn Search.free_run(
  self,
  state: ProofOnly<State>,
  evidence: Evidence,
  standing: Standing,
  scope: Scope,
  at: Size,
) -> Slot? {
  proved require @is_true(state) and evidence.is_true(state)
  proved require is_faithful(state, evidence.feature, standing) and at < evidence.tests.size
  proved require (scope is :suspect_tests)
    == keeps_to_suspects(state, @claimant, evidence.feature, standing.build)
  claim every slot: Slot {
    (result == some(slot))
      == (slot.test == evidence.feature.tests[at]
        and slot.build == standing.build
        and is_free(state, @claimant, evidence.feature, slot))
  }

  if standing.verdicts[at] is not :unrun | :disputed { return none }
  if scope is :suspect_tests and not standing.suspects[at] { return none }
  if has_run(runs_at(evidence.tests[at].sheet, standing.column), @claimant.volunteer) {
    return none
  }

  slot = evidence.slot_at(at, standing)
  if is_held(@held, slot) or @skipped.has(slot.test) { none } else { slot }
}

// ## Picking a pair

// Returns the closest unblocked pair whose first build the volunteer can work on. In a tie, a
// pair wins if they can work on both of its builds.
fn pair_to_help(standings: [Standing], scopes: [Scope]) -> Pair? {
  require scopes.size == standings.size
  claim if result is some(pair) {
    pair.first < standings.size
      and pair.second < standings.size
      and scopes[pair.first].can_help
      and is_viable(standings[pair.first], standings[pair.second])
  }

  claim every i in 0..standings.size {
    every j in 0..standings.size {
      if scopes[i].can_help and is_viable(standings[i], standings[j]) {
        result is some(pair)
          and pair.runs_left(standings) <= standings[i].runs_left + standings[j].runs_left
      }
    }
  }

  var best: Pair? = none
  for first, own in standings {
    if not scopes[first].can_help or not own.can_qualify { continue }
    second = partner_for(own, standings, scopes) else continue
    pair = Pair { first, second }
    if best is some(found) and rank(found, standings, scopes) <= rank(pair, standings, scopes) {
      continue
    }

    best = pair
  }

  best
}

fn rank(pair: Pair, standings: [Standing], scopes: [Scope]) -> (Int, Bool) {
  (pair.runs_left(standings), not scopes[pair.second].can_help)
}

// Returns the closest unblocked build with another engine, and in a tie one that can be helped.
fn partner_for(own: Standing, standings: [Standing], scopes: [Scope]) -> Size? {
  claim if result is some(at) {
    at < standings.size and standings[at].can_qualify and standings[at].engine != own.engine
  }

  claim every other in standings {
    if other.can_qualify and other.engine != own.engine {
      result is some(at) and standings[at].runs_left <= other.runs_left
    }
  }

  nearest = try pairs.closest(standings, other => other.engine != own.engine)
  for at, other in standings {
    is_as_close = other.can_qualify and other.runs_left == standings[nearest].runs_left
    if scopes[at].can_help and is_as_close and other.engine != own.engine { return at }
  }

  nearest
}

// ## A pair's runs

// Returns the volunteer's runs for this pair, the most urgent first.
fn Search.runs_of_pair(
  self,
  state: ProofOnly<State>,
  evidence: Evidence,
  scopes: [Scope],
  pair: Pair,
) -> List<Slot> {
  proved require @is_true(state) and evidence.is_true(state)
  proved require are_scopes(state, @claimant, evidence, scopes)
  proved require pair.first < scopes.size and pair.second < scopes.size
  claim every slot: Slot {
    result.has(slot) == is_run_for(
      state,
      @claimant,
      evidence.feature,
      evidence.standings[pair.first].build,
      evidence.standings[pair.second].build,
      slot,
    )
  }

  var runs = @runs_on(state, evidence, evidence.standings[pair.first], scopes[pair.first])
  runs.append(@runs_on(state, evidence, evidence.standings[pair.second], scopes[pair.second]))
  runs.sort_by(run => run.urgency)
  runs.map(run => run.slot)
}

data RankedRun { slot: Slot, urgency: Int }

fn Search.runs_on(
  self,
  state: ProofOnly<State>,
  evidence: Evidence,
  standing: Standing,
  scope: Scope,
) -> List<RankedRun> {
  proved require @is_true(state) and evidence.is_true(state)
  proved require is_faithful(state, evidence.feature, standing)
  proved require scope == scope_of(state, @claimant, evidence.feature, standing.build)
  claim every slot: Slot {
    (any run in result { run.slot == slot })
      == (slot.build == standing.build and is_wanted(state, @claimant, evidence.feature, slot))
  }

  var runs = List<RankedRun>()
  if scope is :nothing { return runs }
  for at in 0..evidence.tests.size {
    invariant every run in runs {
      run.slot.build == standing.build and is_wanted(state, @claimant, evidence.feature, run.slot)
    }

    invariant every slot: Slot {
      if slot.build == standing.build
          and evidence.feature.tests[..at].has(slot.test)
          and is_free(state, @claimant, evidence.feature, slot) {
        any run in runs { run.slot == slot }
      }
    }

    slot = @free_run(state, evidence, standing, scope, at) else continue
    runs.push(RankedRun { slot, urgency: urgency(evidence.standings, standing, at) })
  }

  runs
}

// Lower goes first. A dispute or a test that failed elsewhere may block the pair, and the sooner
// that's known, the fewer runs are wasted on it.
fn urgency(standings: [Standing], standing: Standing, at: Size) -> Int {
  if standing.verdicts[at] is :disputed { return 0 }
  if standings.any(other => other.verdicts[at] is :failed) { 1 } else { 2 }
}
