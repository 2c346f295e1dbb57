// Chooses the runs that a volunteer should make next.
part queue_terms, proofs/queue, proofs/stalls

import ./coverage { Coverage }
import ./evidence {
  Current, Evidence, are_current, are_standings, entrants_of, is_faithful, shows_qualified,
}
import ./holds { Held, are_held, held_slots, is_held }
import ./pairs { Pair, Standing, is_viable, passes_all }
import ./sheets { runs_at }
import ./state { Feature, Slot, State }
import ./terms {
  can_pass, engine_of, has_passed, has_runner, is_ahead, is_covered, offers_build, unheld_runs,
  distance, has_engine_qualified, has_suspects, is_proven, is_suspect, is_unblocked, verdict_in,
  is_held_on, skips_test, waits,
}
import ./verdicts { has_run }
import ./waiting

// Who is asking for work, which builds they have, and when.
pub data Claimant { volunteer: Text, builds: Set<Text>, now: Moment }

spec fn are_skipped(state: State, claimant: Claimant, skipped: Set<Text>) -> Bool {
  every test: Text {
    skipped.has(test) == skips_test(state, claimant.volunteer, test)
  }
}

// Returns the run of the feature's test at `at` on this build, if the volunteer could be given it.
// A claim may ask that of every test on every build, which leaves no time for reading the tables.
fn free_run(
  state: ProofOnly<State>,
  claimant: Claimant,
  held: Held,
  skipped: Set<Text>,
  feature: Feature,
  tests: [Current],
  standing: Standing,
  only_suspects: Bool,
  at: Size,
) -> Slot? {
  proved require are_held(state, claimant.now, held) and are_current(state, feature, tests)
  proved require are_skipped(state, claimant, skipped)
  proved require is_faithful(state, feature, standing) and at < feature.tests.size
  proved require only_suspects == keeps_to_suspects(state, claimant, feature, standing.build)
  claim if result is some(slot) {
    slot.test == feature.tests[at]
      and slot.build == standing.build
      and is_free(state, claimant, feature, slot)
  }

  claim every slot: Slot {
    if slot.test == feature.tests[at]
        and slot.build == standing.build
        and is_free(state, claimant, feature, slot) {
      result == some(slot)
    }
  }

  if standing.verdicts[at] is not :unrun | :disputed { return none }
  if only_suspects and not standing.suspects[at] { return none }
  if has_run(runs_at(tests[at].sheet, standing.column), claimant.volunteer) { return none }
  slot = Slot { test: feature.tests[at], revision: tests[at].revision, build: standing.build }
  if is_held(held, slot) or skipped.has(slot.test) { none } else { slot }
}

// Whether the volunteer gets only suspect tests on this build. Not if they skip them all and nobody
// else is going to run one, since the feature could then stall.
fn gets_only_suspects(
  state: ProofOnly<State>,
  claimant: Claimant,
  held: Held,
  skipped: Set<Text>,
  edit coverage: Coverage,
  evidence: Evidence,
  standing: Standing,
) -> Bool {
  proved require are_held(state, claimant.now, held) and evidence.is_true(state)
  proved require are_skipped(state, claimant, skipped) and coverage.is_true(state, claimant.now)
  proved require is_faithful(state, evidence.feature, standing)
  claim coverage.is_true(state, claimant.now)
  claim result == keeps_to_suspects(state, claimant, evidence.feature, standing.build)

  Evidence { feature, tests, .. } = evidence
  if not standing.has_suspects { return false }
  for at, test in feature.tests {
    if not standing.suspects[at] { continue }
    if not skipped.has(test)
        or is_held(held, Slot { test, revision: tests[at].revision, build: standing.build })
        or coverage.has_runners(state, claimant.now, evidence, standing, at, at + 1) {
      return true
    }
  }

  false
}

// More passes can't help an engine that one of its builds has already qualified.
fn needs_passes(standings: [Standing], engine: Str) -> Bool {
  claim result == every other in standings { other.engine != engine or not passes_all(other) }

  standings.all(other => other.engine != engine or not other.qualifies())
}

// Returns the closest unblocked pair whose first build the volunteer can work on. `can_help` says
// that of each standing. In a tie, a pair wins if they can work on both of its builds.
fn pair_to_help(standings: [Standing], can_help: [Bool]) -> Pair? {
  require can_help.size == standings.size
  claim if result is some(pair) {
    pair.first < standings.size
      and pair.second < standings.size
      and can_help[pair.first]
      and is_viable(standings[pair.first], standings[pair.second])
  }

  claim every i in 0..standings.size {
    every j in 0..standings.size {
      if can_help[i] and is_viable(standings[i], standings[j]) {
        result is some(pair)
          and pair.runs_left(standings) <= standings[i].runs_left + standings[j].runs_left
      }
    }
  }

  var best: Pair? = none
  for first, own in standings {
    if not can_help[first] or not own.can_qualify { continue }
    second = partner_for(own, standings, can_help) else continue
    pair = Pair { first, second }
    if best is some(found) and rank(found, standings, can_help) <= rank(pair, standings, can_help) {
      continue
    }

    best = pair
  }

  best
}

fn rank(pair: Pair, standings: [Standing], can_help: [Bool]) -> (Int, Bool) {
  (pair.runs_left(standings), not can_help[pair.second])
}

// Returns the closest unblocked build with another engine, and in a tie one that can be helped.
fn partner_for(own: Standing, standings: [Standing], can_help: [Bool]) -> Size? {
  claim if result is some(at) {
    at < standings.size and standings[at].can_qualify and standings[at].engine != own.engine
  }

  claim every other in standings {
    if other.can_qualify and other.engine != own.engine {
      result is some(at) and standings[at].runs_left <= other.runs_left
    }
  }

  nearest = try pairs.closest(standings, other => other.engine != own.engine)
  for at, other in standings {
    is_as_close = other.can_qualify and other.runs_left == standings[nearest].runs_left
    if can_help[at] and is_as_close and other.engine != own.engine { return at }
  }

  nearest
}

// The runs that a volunteer could make for one feature, and how many its pair has left in all.
data Prospect { runs_left: Int, slots: List<Slot> }

// Lower goes first. A dispute or a test that failed elsewhere may block the pair, and the sooner
// that's known, the fewer runs are wasted on it.
fn urgency(standings: [Standing], standing: Standing, at: Size) -> Int {
  if standing.verdicts[at] is :disputed { return 0 }
  if standings.any(other => other.verdicts[at] is :failed) { 1 } else { 2 }
}

// Whether the volunteer has this build, and could make a run that the feature needs of it.
fn can_help_with(
  state: ProofOnly<State>,
  claimant: Claimant,
  held: Held,
  skipped: Set<Text>,
  feature: Feature,
  tests: [Current],
  standings: [Standing],
  own: Standing,
  is_waiting: Bool,
  only_suspects: Bool,
) -> Bool {
  proved require are_held(state, claimant.now, held) and are_current(state, feature, tests)
  proved require are_skipped(state, claimant, skipped)
  proved require are_standings(state, feature, standings) and standings.has(own)
  proved require is_waiting == waits(state, claimant.now, feature, own.build)
  proved require only_suspects == keeps_to_suspects(state, claimant, feature, own.build)
  claim result == can_work_on(state, claimant, feature, own.build)

  proof shows_qualified(state, feature, standings)
  if is_waiting or not claimant.builds.has(own.build) { return false }
  if not needs_passes(standings, own.engine) { return false }
  for at in 0..feature.tests.size {
    if free_run(state, claimant, held, skipped, feature, tests, own, only_suspects, at)
        is some(slot) {
      prove is_wanted(state, claimant, feature, slot)
      return true
    }
  }

  false
}

// Returns the free runs of the builds at the positions `sides`, the most urgent first.
fn runs_of_pair(
  state: ProofOnly<State>,
  claimant: Claimant,
  held: Held,
  skipped: Set<Text>,
  feature: Feature,
  tests: [Current],
  standings: [Standing],
  only_suspects: [Bool],
  sides: [Size],
) -> List<Slot> {
  proved require are_held(state, claimant.now, held) and are_current(state, feature, tests)
  proved require are_skipped(state, claimant, skipped)
  proved require only_suspects.size == standings.size and every side in sides {
    side < standings.size
      and is_faithful(state, feature, standings[side])
      and only_suspects[side] == keeps_to_suspects(state, claimant, feature, standings[side].build)
  }

  claim every slot in result {
    feature.tests.has(slot.test)
      and is_free(state, claimant, feature, slot)
      and any side in sides { standings[side].build == slot.build }
  }

  claim every slot: Slot {
    every side in sides {
      if standings[side].build == slot.build
          and feature.tests.has(slot.test)
          and is_free(state, claimant, feature, slot) {
        result.has(slot)
      }
    }
  }

  var runs = List<(Int, Slot)>()
  for done, side in sides {
    invariant every run in runs {
      feature.tests.has(run.1.test)
        and is_free(state, claimant, feature, run.1)
        and any it in sides { standings[it].build == run.1.build }
    }

    invariant every slot: Slot {
      every it in sides[..done] {
        if standings[it].build == slot.build
            and feature.tests.has(slot.test)
            and is_free(state, claimant, feature, slot) {
          any run in runs { run.1 == slot }
        }
      }
    }

    for at in 0..feature.tests.size {
      slot = free_run(
        state,
        claimant,
        held,
        skipped,
        feature,
        tests,
        standings[side],
        only_suspects[side],
        at,
      ) else continue
      runs.push((urgency(standings, standings[side], at), slot))
    }
  }

  runs.sort_by(run => run.0)
  runs.map(run => run.1)
}

fn prospect_for(
  state: ProofOnly<State>,
  claimant: Claimant,
  held: Held,
  skipped: Set<Text>,
  edit coverage: Coverage,
  evidence: Evidence,
) -> Prospect? {
  proved require evidence.is_true(state) and are_held(state, claimant.now, held)
  proved require are_skipped(state, claimant, skipped) and coverage.is_true(state, claimant.now)
  claim coverage.is_true(state, claimant.now)
  claim if result is some(prospect) { prospect.is_best(state, claimant, evidence.feature) }
  claim if result is none { not has_useful_run(state, claimant, evidence.feature) }

  Evidence { feature, tests, standings, .. } = evidence
  status = pairs.status_of(standings)
  prove (status is :proven(_)) == is_proven(state, feature)
  if status is not :open(_) { return none }

  is_waiting = waiting.who_waits(state, claimant.now, held, edit coverage, evidence)
  var only_suspects = List<Bool>()
  for done, standing in standings {
    invariant coverage.is_true(state, claimant.now) and only_suspects.size == done
    invariant every i in 0..done {
      only_suspects[i] == keeps_to_suspects(state, claimant, feature, standings[i].build)
    }

    only_suspects.push(
      gets_only_suspects(state, claimant, held, skipped, edit coverage, evidence, standing)
    )
  }

  can_help = List.filled_by(standings.size, at => {
    can_help_with(
      state,
      claimant,
      held,
      skipped,
      feature,
      tests,
      standings,
      standings[at],
      is_waiting[at],
      only_suspects[at],
    )
  })

  prove every i in 0..standings.size {
    can_help[i] == can_work_on(state, claimant, feature, standings[i].build)
  }

  proof shows_options(state, claimant, feature, standings)
  pair = try pair_to_help(standings, can_help)
  sides = [pair.first, pair.second].filter(side => can_help[side])
  slots =
    runs_of_pair(state, claimant, held, skipped, feature, tests, standings, only_suspects, sides)
  spec own = standings[pair.first].build
  spec partner = standings[pair.second].build
  prove is_option(state, claimant, feature, own, partner)
  prove distance(state, feature, own, partner) == pair.runs_left(standings)
  prove is_closest_option(state, claimant, feature, own, partner)
  prove every slot: Slot {
    slots.has(slot) == is_run_for(state, claimant, feature, own, partner, slot)
  }

  Prospect { runs_left: pair.runs_left(standings), slots }
}

// Returns a prospect for each feature that the volunteer can help with, the closest first.
fn prospects_for(state: State, claimant: Claimant) -> List<Prospect> {
  claim are_prospects(state, claimant, result)
  claim are_closest_first(result)

  entrants = entrants_of(state)
  held = held_slots(state, claimant.now)
  skipped = Set.of(state.skipped_by(claimant.volunteer))
  var coverage = Coverage.at(state, claimant.now)
  var prospects = List<Prospect>()
  for row in state.features.all() {
    invariant every name: Text {
      if state.features.row(name) is some(feature)
          and not _rest.rows_left().has(name)
          and has_useful_run(state, claimant, feature) {
        any prospect in prospects { prospect.is_best(state, claimant, feature) }
      }
    }

    evidence = Evidence.of(state, entrants, row.key(), row.value())
    prospect = prospect_for(proof_only(state), claimant, held, skipped, edit coverage, evidence)
      else continue
    proof is_for_this_feature(state, claimant, prospect, row.key())
    prospects.push(prospect)
  }

  prospects.sort_by(prospect => prospect.runs_left)
  prospects
}

// Returns the prospects' first `size` runs. A run that several features need is taken once.
fn first_runs(prospects: [Prospect], size: Size) -> List<Slot> {
  claim result.size <= size and has_no_repeats(result)
  claim every at in 0..result.size { follows_earlier(prospects, result[at], result[..at]) }
  claim if result.size < size { has_all_runs(result, prospects) }

  var slots = List<Slot>()
  for done, prospect in prospects {
    for slot in prospect.slots {
      invariant has_all_runs(slots, prospects[..done])

      if slots.size == size { return slots }
      slots.push_unique(slot)
    }
  }

  slots
}

// Returns up to `size` runs, starting with those for the pair that has the fewest left.
pub fn next_runs(state: State, claimant: Claimant, size: Size) -> List<Slot> {
  claim result.size <= size
  claim has_no_repeats(result)
  claim every slot in result {
    claimant.builds.has(slot.build) and may_hand_out(state, claimant, slot)
  }

  // No run is wasted on an old revision, a proven feature or a blocked pair.
  claim every slot in result { is_useful(state, claimant, slot) }

  // Nobody is sent away while there's a useful run for them.
  claim every slot: Slot {
    if size > 0 and is_useful(state, claimant, slot) { result.size > 0 }
  }

  // The closest pairs come first, and a batch with room to spare has left no feature out.
  claim every at in 0..result.size { is_in_turn(state, claimant, result[at], result[..at]) }
  claim every name: Text {
    if result.size < size
        and state.features.row(name) is some(feature)
        and has_useful_run(state, claimant, feature) {
      is_served(state, claimant, feature, result)
    }
  }

  prospects = prospects_for(state, claimant)
  slots = first_runs(prospects, size)
  prove every at in 0..slots.size { is_in_turn(state, claimant, slots[at], slots[..at]) } by {
    comes_in_turn(state, claimant, prospects, slots[at], slots[..at])
  }

  proof serves_all(state, claimant, prospects, slots)
  prove every slot: Slot {
    if is_useful(state, claimant, slot) and slots.size < size { slots.size > 0 }
  } by {
    is_never_empty(state, claimant, prospects, slots, slot)
  }

  slots
}
