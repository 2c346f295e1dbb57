import tasks
import ./state { Browser, Build, Hold, Test }
import ./verdicts { Run }

const noon = Moment.epoch() + 12h

// Each feature has a test for each letter of its name.
fn with_features(features: [Str]) -> State {
  var state = State {}
  for (name, engine) in [
    ("chrome", "blink"),
    ("edge", "blink"),
    ("firefox", "gecko"),
    ("safari", "webkit"),
  ] {
    state.browsers.put(name, Browser { engine })
    state.builds.put(name, Build { browser: name })
  }

  for name in features {
    tests = name.char_list().map(letter => "{letter}")
    for test in tests {
      state.tests.put(test, Test { url: "https://t.example", version: "1", revision: 1 })
    }

    state.features.put(name, Feature { title: "F", tests })
  }

  state
}

// Saves results such as "a+ b-", in which a passed and b failed.
fn State.ran(edit self, build: Str, results: Str, volunteer: Str = "bo") {
  for word in results.words() {
    slot = Slot { test: word.first_bytes(1), revision: 1, build }
    run = Run { volunteer, outcome: if word.ends_with("+") { :passed } else { :failed } }
    @save_run(slot, run)
  }
}

// Returns what Ann would be handed.
fn State.next(self, builds: List<Text>, size: Size = 9, now: Moment = noon) -> Text {
  slots = next_runs(self, Claimant { volunteer: "ann", builds: Set.of(builds), now }, size)
  slots.map(slot => "{slot.build}:{slot.test}").join(" ")
}

test "the closest pair comes first, counting the runs that both of its builds have left" {
  var state = with_features(["ab", "cde"])
  expect state.next(["firefox"], 3) == "firefox:a firefox:b firefox:c"
  state.ran("chrome", "c+ d+ e+")
  expect state.next(["firefox"], 4) == "firefox:c firefox:d firefox:e firefox:a"
}

test "a pair is skipped if either build has failed" {
  var state = with_features(["ab"])
  state.ran("firefox", "a-")
  expect state.next(["firefox"]) == "" and state.next(["chrome"]) == "chrome:a chrome:b"
  state.ran("safari", "b-")
  expect state.next(["chrome", "edge", "firefox", "safari"]) == ""
}

test "nothing is run for an engine that has qualified, or a feature that's proven" {
  var state = with_features(["a"])
  state.ran("chrome", "a+")
  expect state.next(["edge"]) == "" and state.next(["safari"]) == "safari:a"
  state.ran("firefox", "a+")
  expect state.next(["safari"]) == ""
}

test "a volunteer with several browsers gets one pair for each feature" {
  var state = with_features(["ab"])
  expect state.next(["firefox", "safari"]) == "firefox:a firefox:b safari:a safari:b"
  state.ran("edge", "a+")
  expect state.next(["chrome", "edge", "firefox", "safari"]) == "edge:b firefox:a firefox:b"
}

test "a dispute goes to another volunteer, ahead of a test that failed elsewhere and then the rest" {
  var state = with_features(["abcd"])
  state.ran("safari", "b-")
  state.ran("chrome", "c+ d+")
  state.ran("chrome", "c-", "cy")
  state.ran("chrome", "d-", "ann")
  expect state.next(["chrome"]) == "chrome:c chrome:b chrome:a"
}

test "a test that two features share is handed out once" {
  expect with_features(["ab", "bc"]).next(["chrome"]) == "chrome:a chrome:b chrome:c"
}

test "a held run is skipped until the hold ends" {
  var state = with_features(["ab"])
  slot = Slot { test: "a", revision: 1, build: "chrome" }
  state.holds.put(slot, Hold { volunteer: "bo", batch: "1", position: 0, expires: noon })
  expect state.next(["chrome"], now: noon - 1ms) == "chrome:b"
  expect state.next(["chrome"], now: noon) == "chrome:a chrome:b"
}

// This is a tenth of the tests that there can be, in a tenth of the memory that a request may use.
test "a claim fits in memory when every run is held" {
  var state = with_features(["a"])
  for test in 0..2_000 {
    for build in 0..30 {
      slot = Slot {
        test: "{test}".pad_start(200, 't'),
        revision: 1,
        build: "{build}".pad_start(64, 'b'),
      }

      state.holds.put(slot, Hold { volunteer: "bo", batch: "1", position: 0, expires: noon + 1h })
    }
  }

  limits = tasks.Limits { memory: (256 << 20) / 10 }
  expect tasks.isolated(limits: limits, () => state.next(["chrome"])) == "chrome:a"
}
