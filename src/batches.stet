// The routes by which volunteers claim batches of runs, and give them back.
import error
import json { Json }
import server/http { Request, Response }
import server/saved_state { Tx }
import server/verbs { Verbs }
import ./access { Volunteer }
import ./browsers { BuildNames }
import ./queue { Claimant }
import ./state { Hold, Slot, State, database, find_unknown }

// A volunteer who goes quiet keeps others from the most useful runs, so this is short.
const hold_time = 4h
const max_held_runs = 500

pub fn add_routes(edit router: http.Router<Text>) {
  router.read("GET /batches", list_batches)
  router.write("DELETE /batches/:id", release_batch)
  router.with(http.Options { cpu: 2s }, group => group.write("POST /batches", claim_batch))
}

data HeldRunView is Json { test: Text, revision: Int, build: Text, url: Text }
data BatchView is Json { id: Text, expires: Moment, runs: List<HeldRunView> }

fn view_of(state: State, slot: Slot) -> HeldRunView {
  test = state.tests.get(slot.test) else panic("a hold has an unknown test")
  HeldRunView { test: slot.test, revision: slot.revision, build: slot.build, url: test.url }
}

pub spec fn is_owed(state: State, volunteer: Str, now: Moment, slot: Slot) -> Bool {
  state.holds.row(slot) is some(hold)
    and hold.volunteer == volunteer
    and now < hold.expires
    and state.tests.row(slot.test)?.revision == some(slot.revision)
}

// Returns the runs that a volunteer still owes, in the order that they were handed out. Those
// whose test has changed are left out.
fn held_by(state: State, volunteer: Str, now: Moment) -> List<(Slot, Hold)> {
  claim every (slot, hold) in result {
    state.holds.row(slot) == some(hold) and is_owed(state, volunteer, now, slot)
  }

  claim every slot: Slot {
    if is_owed(state, volunteer, now, slot) {
      any held in result { held.0 == slot }
    }
  }

  state.holds
    .all_with_key(it => it.volunteer, volunteer)
    .to_list()
    .filter(((slot, hold)) => hold.is_live(now) and state.is_current(slot))
    .sorted_by(((_, hold)) => (hold.batch, hold.position))
}

type BatchSize = Int where 1 <= it <= 100
data Claim is Json { builds: BuildNames, size: BatchSize = 20 }

fn claim_batch(volunteer: Volunteer, request: Request, wanted: Claim) -> Response {
  database.write(request, volunteer.caller, (state, tx) => {
    state.check_sheets()
    named = wanted.builds.map(name => Text(name))
    if find_unknown(state.builds, named) is some(at) { fail browsers.unknown_build(at) }
    claimant = Claimant { volunteer: tx.user_id, builds: Set.of(named), now: tx.now }
    room = max_held_runs - held_by(state, tx.user_id, tx.now).size
    if room <= 0 {
      fail error.conflict("Report or give back some of your runs first.", code: "over_limit")
    }

    slots = queue.next_runs(state, claimant, min(wanted.size, room))
    if slots.is_empty() { return http.empty(204) }
    http.json_of(201, hold_runs(edit state, edit tx, slots))
  })
}

fn hold_runs(edit state: State, edit tx: Tx, slots: [Slot]) -> BatchView {
  // The batch shows just these runs, and each is kept from other volunteers until it expires.
  claim result.runs.size == slots.size and result.expires == old tx.now + hold_time
  claim every at, slot in slots {
    run = result.runs[at]
    run.test == slot.test and run.revision == slot.revision and run.build == slot.build
  }

  claim every slot in slots {
    state.holds.row(slot) is some(hold)
      and hold.volunteer == old tx.user_id
      and hold.batch == result.id
      and hold.expires == result.expires
  }

  // No other hold is changed, unless it has ended.
  claim every slot: Slot {
    slots.has(slot)
      or state.holds.row(slot) == (old state).holds.row(slot)
      or ((old state).holds.row(slot) is some(hold)
        and hold.expires <= old tx.now
        and state.holds.row(slot) is none)
  }

  // Each batch clears away more expired holds than it adds, so they don't pile up.
  for slot in state.holds.all_by(it => it.expires).through(tx.now).limit(1_000).keys() {
    state.holds.remove(slot)
  }

  (batch, expires) = (tx.new_id(), tx.now + hold_time)
  for position, slot in slots {
    state.holds.put(slot, Hold { volunteer: tx.user_id, batch, position, expires })
  }

  BatchView { id: batch, expires, runs: slots.map(slot => view_of(state, slot)) }
}

data Batches is Json { batches: List<BatchView> }

fn list_batches(volunteer: Volunteer, request: Request) -> Batches {
  now = Clock.now()
  database.read(request, state => {
    var batches = Map<Text, BatchView>()
    for (slot, hold) in held_by(state, volunteer.caller.id, now) {
      empty = BatchView { id: hold.batch, expires: hold.expires, runs: [] }
      batches.get_or_insert(hold.batch, empty).runs.push(view_of(state, slot))
    }

    Batches { batches: batches.values() }
  })
}

fn release_batch(volunteer: Volunteer, request: Request, id: Str) -> Response {
  database.write(request, volunteer.caller, (state, tx) => {
    if not give_back(edit state, tx.user_id, id, tx.now) { fail error.not_found() }
    http.empty(204)
  })
}

// Ends the holds that the volunteer has left in this batch, and returns whether there were any.
fn give_back(edit state: State, volunteer: Str, batch: Str, now: Moment) -> Bool {
  claim every slot: Slot {
    if is_in_batch(old state, volunteer, batch, now, slot) {
      result and state.holds.row(slot) is none
    } else {
      state.holds.row(slot) == (old state).holds.row(slot)
    }
  }

  claim if result {
    any slot: Slot { is_in_batch(old state, volunteer, batch, now, slot) }
  }

  held = held_by(state, volunteer, now).filter(((_, hold)) => hold.batch == batch)
  end_holds(edit state, held)
  not held.is_empty()
}

// Ends the volunteer's holds of these tests, on every build and in every batch.
pub fn give_back_tests(edit state: State, volunteer: Str, tests: [Text], now: Moment) {
  claim identical(state, State { ..old state, holds: state.holds })
  claim every slot: Slot {
    if is_owed(old state, volunteer, now, slot) and tests.has(slot.test) {
      state.holds.row(slot) is none
    } else {
      state.holds.row(slot) == (old state).holds.row(slot)
    }
  }

  held = held_by(state, volunteer, now).filter(((slot, _)) => tests.has(slot.test))
  end_holds(edit state, held)
}

fn end_holds(edit state: State, held: [(Slot, Hold)]) {
  for done, (slot, _) in held {
    invariant every other: Slot {
      state.holds.row(other)
        == if any it in held[..done] { it.0 == other } {
          none
        } else {
          (old state).holds.row(other)
        }
    }

    state.holds.remove(slot)
  }
}

spec fn is_in_batch(state: State, volunteer: Str, batch: Str, now: Moment, slot: Slot) -> Bool {
  is_owed(state, volunteer, now, slot)
    and state.holds.row(slot) is some(hold)
    and hold.batch == batch
}
