// Helpers for the scenes that show what each of several volunteers is handed.
import server/scenarios { TestClient }
import ./main { admit, batches_of, offer_builds, post_claim, runs_of, send_result, with_catalog }
import ./verdicts { Outcome }

pub data Team {
  chair: TestClient,
  ann: TestClient,
  bob: TestClient,
  cyd: TestClient,
  dee: TestClient,
}

// Four volunteers work on two features at once. Nobody has an offer yet.
pub fn with_team(scene: fn(Team)) {
  with_catalog(
    ["chrome", "edge", "firefox", "safari"],
    [("flex", ["x", "y"]), ("grid", ["a", "b", "c"])],
    chair => {
      (ann, bob) = (admit(chair, "ann"), admit(chair, "bob"))
      scene(Team { chair, ann, bob, cyd: admit(chair, "cyd"), dee: admit(chair, "dee") })
    },
  )
}

pub fn with_offers(scene: fn(Team)) {
  with_team(team => {
    offer_builds(team.ann, ["chrome-1"])
    offer_builds(team.bob, ["edge-1"])
    offer_builds(team.cyd, ["firefox-1"])
    offer_builds(team.dee, ["safari-1"])
    scene(team)
  })
}

// Claims a batch for one build, and returns its tests, as in "x y". That's empty for a 204.
pub fn gets(volunteer: TestClient, build: Text, size: Int = 20) -> Text {
  runs_of(post_claim(volunteer, [build], size)).map(run => run.trim_prefix("{build}:")).join(" ")
}

pub fn ran(volunteer: TestClient, build: Str, tests: Str, outcome: Outcome) {
  for test in tests.words() {
    expect send_result(volunteer, build, test, outcome) == "recorded"
  }
}

// Returns the tests of each batch that a volunteer holds on chrome-1, as in ["x y"].
pub fn holds(volunteer: TestClient) -> List<Text> {
  batches_of(volunteer).map(batch => batch.1.map(run => run.trim_prefix("chrome-1:")).join(" "))
}
