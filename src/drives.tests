// Four volunteers work on two features at once. These show what each of them is handed.
import server/scenarios { TestClient, kill, start }
import ./main {
  admit, batches_of, logged_in, map_feature, offer_builds, post_claim, put_browser, put_build,
  runs_of, send_result, upload_tests, with_server,
}
import ./verdicts { Outcome }

with scenarios

data Team { chair: TestClient, ann: TestClient, bob: TestClient, cyd: TestClient, dee: TestClient }

// The builds are chrome-1 and edge-1 (blink), firefox-1 and safari-1. The feature "flex" has the
// tests x and y, and "grid" has a, b and c. Nobody has an offer yet.
fn with_team(scene: fn(Team)) {
  with_server(() => {
    chair = logged_in("chair")
    for (browser, engine) in [
      ("chrome", "blink"),
      ("edge", "blink"),
      ("firefox", "gecko"),
      ("safari", "webkit"),
    ] {
      put_browser(chair, browser, engine)
      put_build(chair, "{browser}-1")
    }

    upload_tests(chair, ["x", "y", "a", "b", "c"])
    expect map_feature(chair, "flex", ["x", "y"]).status() == 200
    expect map_feature(chair, "grid", ["a", "b", "c"]).status() == 200
    (ann, bob) = (admit(chair, "ann"), admit(chair, "bob"))
    scene(Team { chair, ann, bob, cyd: admit(chair, "cyd"), dee: admit(chair, "dee") })
  })
}

// Claims a batch for one build, and returns its tests, as in "x y". That's empty for a 204.
fn gets(volunteer: TestClient, build: Text, size: Int = 20) -> Text {
  runs_of(post_claim(volunteer, [build], size)).map(run => run.trim_prefix("{build}:")).join(" ")
}

fn report(volunteer: TestClient, build: Str, tests: Str, outcome: Outcome) {
  for test in tests.words() {
    expect send_result(volunteer, build, test, outcome) == "recorded"
  }
}

test "a build gets only its suspect tests, even if they're held or the failure's build is retired" {
  retired = each(false, true)
  with_team(team => {
    report(team.ann, "chrome-1", "b", :failed)
    put_build(team.chair, "chrome-1", retired)
    expect gets(team.bob, "edge-1") == "x y b"
    expect gets(team.cyd, "edge-1") == ""
    report(team.bob, "edge-1", "b", :passed)
    expect gets(team.cyd, "edge-1") == "a c"
  })
}

test "a test is no longer suspect once it's changed, or its failure is disputed" {
  is_changed = each(false, true)
  with_team(team => {
    report(team.ann, "chrome-1", "b", :failed)
    if is_changed {
      upload_tests(team.chair, ["b"], "v2")
    } else {
      report(team.dee, "chrome-1", "b", :passed)
    }

    expect gets(team.bob, "edge-1") == "x y a b c"
  })
}

test "a test isn't suspect on another engine, or if any build with its own has passed it" {
  with_team(team => {
    report(team.ann, "chrome-1", "b", :failed)
    expect gets(team.cyd, "firefox-1") == "x y b a c"

    put_build(team.chair, "chrome-0", retired: true)
    report(team.ann, "chrome-0", "b", :passed)
    expect gets(team.bob, "edge-1") == "x y b a c"
  })
}

test "a suspect test keeps back a build's disputes too" {
  with_team(team => {
    report(team.ann, "edge-1", "a", :passed)
    report(team.cyd, "edge-1", "a", :failed)
    report(team.ann, "chrome-1", "b c", :failed)
    expect gets(team.bob, "edge-1") == "x y b c"
  })
}

// The service wrote this folder in a scene, before it had offers. It had the team's catalog, Ann
// failed b on chrome-1, and Cyd claimed firefox-1.
const old_folder = embed "before_offers/"

test "a folder from before offers opens with its holds, and its failures make tests suspect" {
  paths = old_folder.map(((name, _)) => "data/{name}")
  files = List.filled_by(paths.size, at => (paths[at][..], old_folder[at].1))
  scenarios.run(main.main, files: files, () => {
    expect logged_in("chair").get("/offers").body == `{"items":[],"next":null}`
    expect batches_of(logged_in("cyd")).map(batch => batch.1)
      == [["x", "y", "b", "a", "c"].map(test => "firefox-1:{test}")]

    bob = logged_in("bob")
    expect gets(bob, "edge-1") == "x y b"
    offer_builds(bob, ["edge-1"])
    kill()
    start([])
    expect bob.get("/me/offer").status() == 200
  })
}
