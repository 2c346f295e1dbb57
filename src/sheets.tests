import ./state { Test }

fn pass_by(volunteer: Str) -> Run { Run { volunteer, outcome: :passed } }

fn test_at(revision: Int) -> Test {
  Test { url: "https://tests.example/a", version: "v1", revision }
}

test "a test that changes before the store has the sheets loses its results, and others keep theirs" {
  var state = State {}
  voided = Slot { test: "a", revision: 2, build: "firefox-1" }
  kept = Slot { ..voided, test: "b" }
  for name in ["a", "b"] { state.tests.put(name, test_at(2)) }
  state.save_run(voided, pass_by("ann"))
  state.save_run(kept, pass_by("bo"))
  state.sheets = Sheets.new()
  loaded = Loaded.from(state)

  state.tests.put("a", test_at(3))
  shown = loaded.lend_to(state)
  loaded.hand_to(edit state)
  expect shown.tests.get("a") == some(test_at(3))
  for sheets in [copy shown.sheets, copy state.sheets] {
    expect sheets.runs_in(kept) == [pass_by("bo")] and not sheets.has_runs("a", 3)
  }
}
