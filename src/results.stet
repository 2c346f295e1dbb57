// The routes by which volunteers report their runs, and editors inspect them.
import error
import json { Json }
import server/http { Request, Response }
import server/verbs { Verbs }
import ./access { Editor, Volunteer }
import ./ledger { Entry }
import ./names { Name, TestName }
import ./sheets
import ./state { Slot, State, database }
import ./suite
import ./verdicts { Outcome, Receipt, Run, Verdict, adds_fairly, judge, verdict_of }

pub fn add_routes(edit router: http.Router<Text>) {
  router.read("GET /results", show_results)
  router.with(suite.long_list, group => group.write("POST /results", post_results))
}

// Saves a run, unless its test has changed since. A refusal names its `position` in the submission.
pub fn add_run(edit state: State, slot: Slot, run: Run, position: Size) -> Receipt {
  claim state.sheets.by_test.differs_only_at(old state.sheets.by_test, (slot.test, slot.revision))
  claim if succeeds and result.is_saved {
    state.tests.row(slot.test)?.revision == some(slot.revision)
  }

  // The run is saved exactly when the receipt says so, and no other is touched.
  claim state.ledger.keeps((old state).ledger)
  claim if succeeds and result.is_saved {
    state.ledger.size == (old state).ledger.size + 1
      and state.ledger.entry((old state).ledger.size) == some(Entry { slot, run })
  } else {
    identical(state, old state)
  }

  spec earlier = (old state).sheets.runs(slot)
  spec is_ready = (old state).is_in_step() and (old state).sheets.are_loaded()
  claim if is_ready {
    state.is_in_step()
      and state.sheets.runs(slot)
        == (if succeeds and result.is_saved { earlier + [run] } else { earlier })
      and every other: Slot {
        other == slot or state.sheets.runs(other) == (old state).sheets.runs(other)
      }
  }

  claim if is_ready and (old state).is_valid() { state.is_valid() }

  // Nobody counts twice or ends their own dispute, and nobody's first run is turned away.
  claim if is_ready { adds_fairly(earlier, state.sheets.runs(slot)) }
  claim if (old state).tests.row(slot.test)?.revision == some(slot.revision)
      and slot.revision >= 1
      and (old state).builds.row(slot.build) is not none
      and every other in earlier { other.volunteer != run.volunteer } {
    succeeds and result is :recorded
  }

  // A new run that conflicts with the verdict starts a dispute, whoever made it.
  claim if is_ready and succeeds and result is not :outdated and not earlier.has(run) {
    match (verdict_of(earlier), run.outcome) {
      (:passed, :failed) | (:failed, :passed) => verdict_of(state.sheets.runs(slot)) is :disputed
      else => true
    }
  }

  // No result for a current test is thrown away, and none is called known unless it was.
  claim if is_ready and succeeds and result is not :outdated {
    state.sheets.runs(slot).has(run) and (result is :already_known) == earlier.has(run)
  }

  claim if succeeds and result is :outdated {
    state.tests.row(slot.test) is some(saved) and slot.revision < saved.revision
  }

  current = state.tests.get(slot.test) else fail error.new(
    422,
    "The test of results[{position}] isn't recorded.",
    code: "unknown_test",
  )
  if not state.builds.has(slot.build) {
    fail error.new(422, "The build of results[{position}] isn't recorded.", code: "unknown_build")
  }

  if not 1 <= slot.revision <= current.revision {
    fail error.new(
      422,
      "The test of results[{position}] has no such revision.",
      code: "unknown_revision",
    )
  }

  if slot.revision < current.revision { return :outdated }

  var runs = state.sheets.runs_in(slot)
  receipt = verdicts.record(edit runs, run)
  if receipt.is_saved { state.save_run(slot, run) }
  receipt
}

data ResultForm is Json { test: TestName, revision: Int, build: Name, outcome: Outcome }
type ResultForms = List<ResultForm> where it.size <= 500
data Submission is Json { results: ResultForms }

// These are in the order of the submission's results.
data Receipts is Json { receipts: List<Receipt> }

// A run needn't come from a batch. That's how a volunteer challenges a result that they doubt.
fn post_results(volunteer: Volunteer, request: Request, submission: Submission) -> Response {
  database.write(request, volunteer.caller, (state, tx) => {
    access.check_role(tx, :volunteer)
    state.check_sheets()
    var receipts = List<Receipt>()
    spec start = state
    for position, form in submission.results {
      invariant state.sheets.are_loaded() and state.ledger.keeps(start.ledger)
      invariant every at in start.ledger.size..state.ledger.size {
        state.ledger.entry(at) is some(entry)
          and entry.run.volunteer == tx.user_id
          and state.is_current(entry.slot)
          and state.builds.has(entry.slot.build)
      }

      invariant if start.is_in_step() {
        state.is_in_step() and every slot: Slot {
          adds_fairly(start.sheets.runs(slot), state.sheets.runs(slot))
        }
      }

      invariant if start.is_in_step() and start.is_valid() { state.is_valid() }

      slot = Slot { test: form.test, revision: form.revision, build: form.build }
      run = Run { volunteer: tx.user_id, outcome: form.outcome }
      receipts.push(add_run(edit state, slot, run, position))
      if state.holds.get(slot) is some(hold) and hold.volunteer == tx.user_id {
        state.holds.remove(slot)
      }
    }

    http.json_of(200, Receipts { receipts })
  })
}

data Wanted is http.Query { test: TestName }
data ReportedRunView is Json { volunteer: Text, outcome: Outcome }
data BuildResult is Json { build: Text, verdict: Verdict, runs: List<ReportedRunView> }
data TestResults is Json { test: Text, revision: Int, builds: List<BuildResult> }

// Volunteers aren't shown these, so that a run which decides a dispute is made blind.
fn show_results(_: Editor, request: Request, wanted: Wanted) -> TestResults {
  sheets.read(request, state => {
    revision = error.found(state.tests.get(wanted.test)).revision
    var builds = List<BuildResult>()
    for build in state.builds.all().keys() {
      runs = state.sheets.runs_in(Slot { test: wanted.test, revision, build })
      if runs.is_empty() { continue }
      views = runs.map(run => ReportedRunView { volunteer: run.volunteer, outcome: run.outcome })
      builds.push(BuildResult { build, verdict: judge(runs), runs: views })
    }

    TestResults { test: wanted.test, revision, builds }
  })
}
