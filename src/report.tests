import server/scenarios { Reply, TestClient, move_clock }
import ./main {
  admit, map_feature, post_claim, put_browser, put_build, runs_of, send_result, upload_tests,
  with_grid, offer_builds, skip_tests,
}
import ./team { ran, with_team }

with scenarios

fn pass_grid(volunteer: TestClient, builds: [Str]) {
  for build in builds {
    for test in ["a", "b"] {
      expect send_result(volunteer, build, test, :passed) == "recorded"
    }
  }
}

test "a feature is proven by two engines, until one of its tests changes" {
  with_grid(chair => {
    pass_grid(chair, ["chrome-1", "edge-1"])
    expect chair.get("/report").int_at("open.0.runs_left") == 2
    pass_grid(chair, ["firefox-1"])
    expect chair.get("/report").body
      == `{"proven":[{"feature":"grid","title":"grid","pair":[{"build":"chrome-1","engine":"blink"},`
        + `{"build":"firefox-1","engine":"gecko"}]}],"open":[],"at_risk":[]}`

    upload_tests(chair, ["b"], "v2")
    expect chair.get("/report").json_at("open.0.blocking_tests")
      == `[{"test":"b","failed_in":[],"disputed_in":[],"unrun_in":["chrome-1","firefox-1"],`
        + `"suspect_in":[]}]`
    expect admit(chair, "ann").get("/report").status() == 403
  })
}

test "a proof ends if its browsers turn out to share an engine, or a result is disputed" {
  with_grid(chair => {
    pass_grid(chair, ["chrome-1", "firefox-1"])
    put_browser(chair, "firefox", "blink")
    expect chair.get("/report").text_at("at_risk.0.reason") == "too_few_engines"
    put_browser(chair, "firefox", "gecko")
    expect chair.get("/report").int_at("proven.size") == 1

    _ = send_result(admit(chair, "ann"), "firefox-1", "a", :failed)
    expect chair.get("/report").json_at("open.0.blocking_tests")
      == `[{"test":"a","failed_in":[],"disputed_in":["firefox-1"],"unrun_in":[],"suspect_in":[]}]`
  })
}

test "correcting a build's browser applies to its past results" {
  with_grid(chair => {
    pass_grid(chair, ["chrome-1", "edge-1"])
    expect chair.put("/builds/edge-1", `{"browser":"firefox"}`).status() == 200
    expect chair.get("/report").json_at("proven.0.pair.1") == `{"build":"edge-1","engine":"gecko"}`
  })
}

test "a failure puts a feature at risk, and a new build has to pass everything itself" {
  with_grid(chair => {
    pass_grid(chair, ["chrome-1"])
    _ = send_result(chair, "edge-1", "a", :failed)  // Blink has qualified, so this blocks nothing.
    _ = send_result(chair, "firefox-1", "a", :passed)
    _ = send_result(chair, "firefox-1", "b", :failed)
    expect chair.get("/report").json_at("at_risk")
      == `[{"feature":"grid","title":"grid","reason":"failures","blocking_tests":`
        + `[{"test":"b","failed_in":["firefox-1"],"disputed_in":[],"unrun_in":[],`
        + `"suspect_in":[]}]}]`

    put_build(chair, "firefox-2")
    _ = send_result(chair, "firefox-2", "b", :passed)
    expect chair.get("/report").json_at("open.0.blocking_tests.0.unrun_in") == `["firefox-2"]`
    _ = send_result(chair, "firefox-2", "a", :passed)
    expect chair.get("/report").text_at("proven.0.pair.1.build") == "firefox-2"
  })
}

test "a feature at risk lists each failed test, with each build that failed it" {
  with_grid(chair => {
    for build in ["chrome-1", "edge-1", "firefox-1"] { _ = send_result(chair, build, "a", :failed) }
    _ = send_result(chair, "edge-1", "b", :failed)
    expect chair.get("/report").json_at("at_risk.0.blocking_tests")
      == `[{"test":"a","failed_in":["chrome-1","edge-1","firefox-1"],"disputed_in":[],"unrun_in":[],`
        + `"suspect_in":[]},`
        + `{"test":"b","failed_in":["edge-1"],"disputed_in":[],"unrun_in":[],"suspect_in":[]}]`
  })
}

test "an open feature lists a failure outside its closest pair, until that build is retired" {
  with_grid(chair => {
    for build in ["chrome-1", "firefox-1"] { _ = send_result(chair, build, "a", :passed) }
    _ = send_result(chair, "edge-1", "a", :failed)
    unrun = `{"test":"b","failed_in":[],"disputed_in":[],"unrun_in":["chrome-1","firefox-1"],`
      + `"suspect_in":[]}]`
    expect chair.get("/report").json_at("open.0.blocking_tests")
      == `[{"test":"a","failed_in":["edge-1"],"disputed_in":[],"unrun_in":[],`
        + `"suspect_in":[]},`
        + unrun

    put_build(chair, "edge-1", retired: true)
    expect chair.get("/report").json_at("open.0.blocking_tests") == "[" + unrun
  })
}

test "a retired build doesn't count while it has an unrun test" {
  with_grid(chair => {
    pass_grid(chair, ["chrome-1"])
    _ = send_result(chair, "firefox-1", "a", :passed)
    for build in ["chrome-1", "firefox-1"] { put_build(chair, build, retired: true) }
    expect chair.get("/report").text_at("at_risk.0.reason") == "too_few_engines"
    _ = send_result(chair, "firefox-1", "b", :passed)
    expect chair.get("/report").int_at("proven.size") == 1
  })
}

// Ann passes both tests on chrome-1, and these on firefox-1. That's then retired, and Bob fails `a`
// on it. Returns the two of them.
fn dispute_on_retired(chair: TestClient, passed: [Str]) -> List<TestClient> {
  (ann, bob) = (admit(chair, "ann"), admit(chair, "bob"))
  pass_grid(ann, ["chrome-1"])
  for test in passed { _ = send_result(ann, "firefox-1", test, :passed) }
  put_build(chair, "firefox-1", retired: true)
  expect send_result(bob, "firefox-1", "a", :failed) == "recorded"
  [ann, bob]
}

const too_few_engines =
  `[{"feature":"grid","title":"grid","reason":"too_few_engines","blocking_tests":[]}]`

test "a dispute on a retired build is shown, and handed to one other volunteer to settle" {
  with_grid(chair => {
    disputers = dispute_on_retired(chair, ["a", "b"])
    expect chair.get("/report").json_at("open")
      == `[{"feature":"grid","title":"grid","pair":[{"build":"chrome-1","engine":"blink"},`
        + `{"build":"firefox-1","engine":"gecko"}],"runs_left":1,"doubtful":false,`
        + `"needs_volunteers":["firefox-1"],"blocking_tests":`
        + `[{"test":"a","failed_in":[],"disputed_in":["firefox-1"],"unrun_in":[],`
        + `"suspect_in":[]}]}]`

    (cyd, dee) = (admit(chair, "cyd"), admit(chair, "dee"))
    for disputer in disputers { expect post_claim(disputer, ["firefox-1"]).status() == 204 }
    batch = post_claim(cyd, ["firefox-1"])
    expect batch.status() == 201 and runs_of(batch) == ["firefox-1:a"]
    expect post_claim(dee, ["firefox-1"]).status() == 204

    _ = send_result(cyd, "firefox-1", "a", :passed)
    expect chair.get("/report").text_at("proven.0.feature") == "grid"
  })
}

test "a retired build stops counting once its dispute ends in a failure" {
  with_grid(chair => {
    _ = dispute_on_retired(chair, ["a", "b"])
    cyd = admit(chair, "cyd")
    expect runs_of(post_claim(cyd, ["firefox-1"])) == ["firefox-1:a"]
    _ = send_result(cyd, "firefox-1", "a", :failed)
    expect chair.get("/report").json_at("at_risk") == too_few_engines
    expect post_claim(admit(chair, "dee"), ["firefox-1"]).status() == 204
  })
}

test "nobody is asked to settle a dispute on a retired build that has an unrun test" {
  with_grid(chair => {
    _ = dispute_on_retired(chair, ["a"])
    expect chair.get("/report").json_at("at_risk") == too_few_engines
    expect post_claim(admit(chair, "cyd"), ["firefox-1"]).status() == 204
  })
}

test "features share their tests' results, and one with no tests is at risk" {
  with_grid(chair => {
    pass_grid(chair, ["chrome-1", "firefox-1"])
    _ = map_feature(chair, "gap", ["b"])
    _ = map_feature(chair, "empty", [])
    shown = chair.get("/report")
    expect shown.int_at("proven.size") == 2 and shown.text_at("at_risk.0.reason") == "no_tests"
  })
}

// Returns `doubtful` and `needs_volunteers` of the open feature at this position.
fn outlook(shown: Reply, at: Int) -> Text {
  "{shown.json_at("open.{at}.doubtful")} {shown.json_at("open.{at}.needs_volunteers")}"
}

test "the report shows a feature that's doubtful, or that needs volunteers" {
  with_team(team => {
    offer_builds(team.ann, ["chrome-1"])
    offer_builds(team.cyd, ["firefox-1"])
    ran(team.cyd, "firefox-1", "a b c", :passed)
    ran(team.ann, "chrome-1", "b", :failed)
    ran(team.dee, "safari-1", "b", :failed)
    var shown = team.chair.get("/report")
    expect shown.json_at("open.1")
      == `{"feature":"grid","title":"grid","pair":[{"build":"firefox-1","engine":"gecko"},`
        + `{"build":"edge-1","engine":"blink"}],"runs_left":3,"doubtful":true,`
        + `"needs_volunteers":["edge-1"],"blocking_tests":[`
        + `{"test":"a","failed_in":[],"disputed_in":[],"unrun_in":["edge-1"],"suspect_in":[]},`
        + `{"test":"b","failed_in":["chrome-1","safari-1"],"disputed_in":[],"unrun_in":["edge-1"],`
        + `"suspect_in":["edge-1"]},`
        + `{"test":"c","failed_in":[],"disputed_in":[],"unrun_in":["edge-1"],"suspect_in":[]}]}`
    expect outlook(shown, 0) == "false []"

    offer_builds(team.bob, ["edge-1"])
    expect outlook(team.chair.get("/report"), 1) == "true []"
    ran(team.bob, "edge-1", "b", :passed)
    shown = team.chair.get("/report")
    expect outlook(shown, 1) == "false []" and shown.int_at("open.1.runs_left") == 2

    move_clock(1h)
    expect outlook(team.chair.get("/report"), 0) == `false ["chrome-1","firefox-1"]`
  })
}

test "a skip changes nothing in the report but the builds that need volunteers" {
  with_team(team => {
    offer_builds(team.ann, ["chrome-1"])
    offer_builds(team.cyd, ["firefox-1"])
    before = team.chair.get("/report")
    skip_tests(team.bob, ["x", "a"])
    expect team.chair.get("/report").body == before.body

    skip_tests(team.ann, ["a"])
    after = team.chair.get("/report")
    expect outlook(after, 0) == "false []" and outlook(after, 1) == `false ["chrome-1"]`
    expect after.body.replace(`"needs_volunteers":["chrome-1"]`, `"needs_volunteers":[]`)
      == before.body
  })
}
