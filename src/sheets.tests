import random
import ./state { Test }
import ./suite
import ./verdicts { Outcome }

fn pass_by(volunteer: Str) -> Run { Run { volunteer, outcome: :passed } }

fn test_at(revision: Int) -> Test {
  Test { url: "https://tests.example/a", version: "v1", revision }
}

// The same few names serve as tests, builds and volunteers, since they share one numbering.
test "a start finds each run in its slot, in order" (seed: u64) {
  names: List<Text> = ["a", "b", "c"]
  var rng = random.new(seed), saved = State {}, expected = Map<Slot, List<Run>>()
  for _ in 0..rng.below(1_100) {
    drawn = Slot {
      test: names[rng.below(3)],
      revision: 1 + rng.below(2),
      build: names[rng.below(3)],
    }

    run = Run { volunteer: names[rng.below(3)], outcome: Outcome.all[rng.below(2)] }
    saved.ledger.add(drawn, run)
    expected.get_or_insert(drawn, []).push(run)
  }

  saved.sheets = Sheets.load(saved.ledger, saved.tests)
  expect expected.all((drawn, runs) => saved.sheets.runs_in(drawn) == runs)
}

test "memory holds no voided runs, before a start or after one" {
  (slot, pass) = (Slot { test: "a", revision: 1, build: "firefox-1" }, pass_by("ann"))
  var saved = State {}
  _ = suite.put_test(edit saved, "a", "https://tests.example/a", "v1")
  saved.save_run(slot, pass)
  _ = suite.put_test(edit saved, "a", "https://tests.example/a", "v2")
  saved.save_run(Slot { ..slot, revision: 2 }, pass)
  expect saved.sheets.by_test.all().keys() == [("a", 2)]
  expect Sheets.load(saved.ledger, saved.tests).by_test.all().keys() == [("a", 2)]
}

test "a test that changes before the store has the sheets loses its results, and others keep theirs" {
  var state = State {}
  voided = Slot { test: "a", revision: 2, build: "firefox-1" }
  kept = Slot { ..voided, test: "b" }
  for name in ["a", "b"] { state.tests.put(name, test_at(2)) }
  state.save_run(voided, pass_by("ann"))
  state.save_run(kept, pass_by("bo"))
  state.sheets = Sheets.new()
  loaded = Loaded.from(state)

  state.tests.put("a", test_at(3))
  shown = loaded.lend_to(state)
  loaded.hand_to(edit state)
  expect shown.tests.get("a") == some(test_at(3))
  for sheets in [copy shown.sheets, copy state.sheets] {
    expect sheets.runs_in(kept) == [pass_by("bo")] and not sheets.has_runs("a", 3)
  }
}
