import json
import tasks
import server/scenarios { kill, minute, move_clock, start, stored_rows }
import ./access { Role }
import ./main {
  admit, give_role, send_skips, skip_tests, skips_of, batches_of, post_claim, runs_of, upload_tests,
  send_result, with_grid,
}
import ./team { gets, holds, ran, with_team }

with scenarios

test "a list is saved with its tests sorted and named once, until it's replaced" {
  with_grid(chair => {
    ann = admit(chair, "ann")
    expect ann.get("/me/skips").body == `{"tests":[]}`
    made = send_skips(ann, ["b", "a", "b"])
    expect made.status() == 200 and made.body == `{"tests":["a","b"]}`

    kill()
    start([])
    expect ann.get("/me/skips").body == made.body and skips_of(chair) == ""

    skip_tests(ann, ["b"])
    expect skips_of(ann) == "b"
    expect send_skips(ann, []).body == `{"tests":[]}` and skips_of(ann) == ""
  })
}

test "a list that's refused leaves the last one as it was" {
  with_grid(chair => {
    skip_tests(chair, ["b"])
    expect send_skips(chair, List.filled(201, "a")).status() == 400
    expect send_skips(chair, ["a b"]).status() == 400
    expect chair.put("/me/skips", "\{}").status() == 400

    // The position is the one in the request, before it's sorted.
    unknown = send_skips(chair, ["b", "b", "aa"])
    expect unknown.status() == 422 and unknown.text_at("error") == "unknown_test"
    expect unknown.text_at("message") == "tests[2] isn't recorded."
    expect skips_of(chair) == "b"
  })
}

test "a list can have 200 of the longest names, even if each of their characters is escaped" {
  with_grid(chair => {
    tests = List.filled_by(200, number => "{number}".pad_start(200, '<'))
    upload_tests(chair, tests)
    body = json.object().put("tests", tests).finish().replace("<", `\u003c`)
    expect chair.put("/me/skips", body).int_at("tests.size") == 200
  })
}

test "a list outlasts any change of role, though an applicant can't use it" {
  with_grid(chair => {
    ann = admit(chair, "ann")
    skip_tests(ann, ["a"])
    expect give_role(chair, "ann", :applicant).status() == 200
    expect ann.get("/me/skips").status() == 403 and send_skips(ann, []).status() == 403
    for role in [Role.volunteer, :editor, :chair] {
      expect give_role(chair, "ann", role).status() == 200 and skips_of(ann) == "a"
    }
  })
}

test "a list is deleted as its volunteer leaves, and not if that's refused" {
  with_grid(chair => {
    ann = admit(chair, "ann")
    for volunteer in [chair, ann] { skip_tests(volunteer, ["a"]) }
    expect give_role(chair, "ann", each(Role.applicant, :volunteer)).status() == 200
    move_clock(11 * minute)
    expect ann.delete("/me").status() == 403 and stored_rows("skips").size == 2
    expect ann.call("DELETE", "/me", `{"password":"ann password"}`).status() == 204
    expect stored_rows("skips").size == 1 and skips_of(chair) == "a"
  })
}

test "a list that races with its volunteer's leaving doesn't outlast it" {
  with_grid(chair => {
    ann = admit(chair, "ann")
    statuses = simulate(only: [], () => tasks.map_index(2, i => match i {
      0 => ann.delete("/me").status()
      else => send_skips(ann, ["a"]).status()
    }))

    expect statuses[0] == 204 and stored_rows("skips").is_empty()
  })
}

test "a skip that races with claims leaves its volunteer holding just the other test" {
  with_grid(chair => {
    (ann, bob) = (admit(chair, "ann"), admit(chair, "bob"))
    replies = simulate(only: [], () => tasks.map_index(3, i => match i {
      0 => send_skips(ann, ["a"])
      1 => post_claim(ann, ["edge-1"])
      else => post_claim(bob, ["edge-1"], 1)
    }))

    expect replies[0].status() == 200
    expect batches_of(ann).map(batch => batch.1) == [["edge-1:b"]]
    expect runs_of(replies[2]) + runs_of(post_claim(chair, ["edge-1"])) == ["edge-1:a"]
  })
}

// ## What a list does to claims and holds

test "a claim leaves out the tests that its volunteer skips, and others can be handed them" {
  with_team(team => {
    expect send_skips(team.ann, ["y", "b", "y"]).body == `{"tests":["b","y"]}`
    expect gets(team.ann, "chrome-1") == "x a c"
    expect gets(team.ann, "chrome-1") == ""
    expect skips_of(team.bob) == "" and gets(team.bob, "chrome-1") == "y b"
  })
}

test "a claim is filled with other runs, on every build, until the list is cleared" {
  with_team(team => {
    skip_tests(team.ann, ["x", "y"])
    expect gets(team.ann, "chrome-1", size: 2) == "a b"
    expect gets(team.ann, "firefox-1") == "a b c"
    kill()
    start([])
    expect skips_of(team.ann) == "x y"
    skip_tests(team.ann, [])
    expect gets(team.ann, "chrome-1") == "x y c"
  })
}

test "a skip brings no pair closer, outlasts a change to its test, and lets a result count" {
  with_team(team => {
    skip_tests(team.ann, ["a", "b"])
    expect gets(team.ann, "chrome-1") == "x y c"
    upload_tests(team.chair, ["b"], "v2")
    expect skips_of(team.ann) == "a b" and gets(team.ann, "chrome-1") == ""
    expect send_result(team.ann, "chrome-1", "b", :passed, revision: 2) == "recorded"
    expect team.chair.get("/results?test=b").text_at("builds.0.verdict") == "passed"
  })
}

test "skipping a disputed test leaves the dispute for someone else" {
  with_team(team => {
    ran(team.bob, "chrome-1", "x", :passed)
    ran(team.cyd, "chrome-1", "x", :failed)
    skip_tests(team.ann, ["x"])
    expect gets(team.ann, "chrome-1") == "y a b c"

    results = team.chair.get("/results?test=x")
    expect results.text_at("builds.0.verdict") == "disputed"
    expect results.int_at("builds.0.runs.size") == 2
    shown = team.chair.get("/report")
    expect shown.text_at("open.0.feature") == "flex" and shown.int_at("open.0.runs_left") == 4
    expect gets(team.dee, "chrome-1") == "x"
  })
}

test "a volunteer who skips what the closest pair has left works on the next closest" {
  with_team(team => {
    ran(team.bob, "chrome-1", "x", :passed)
    skip_tests(team.ann, ["y", "a", "b", "c"])
    expect runs_of(post_claim(team.ann, ["chrome-1", "edge-1"])) == ["edge-1:x"]
  })
}

test "a skip gives back the runs of those tests, and the volunteer keeps the rest of the batch" {
  with_team(team => {
    batch = post_claim(team.ann, ["chrome-1"])
    expect holds(team.ann) == ["x y a b c"]
    move_clock(minute)
    skip_tests(team.ann, ["y", "a"])
    expect holds(team.ann) == ["x b c"]
    for field in ["id", "expires"] {
      expect team.ann.get("/batches").text_at("batches.0.{field}") == batch.text_at(field)
    }

    expect gets(team.bob, "chrome-1") == "y a"
    skip_tests(team.ann, ["x", "y", "a", "b", "c"])
    expect holds(team.ann).is_empty() and holds(team.bob) == ["y a"]
    expect gets(team.bob, "chrome-1") == "x b c"
  })
}

test "a skip gives back runs on every build and in every batch, for good" {
  with_team(team => {
    for build in ["chrome-1", "firefox-1"] { expect gets(team.ann, build, size: 2) == "x y" }
    skip_tests(team.ann, ["x"])
    skip_tests(team.ann, [])
    expect batches_of(team.ann).map(batch => batch.1) == [["chrome-1:y"], ["firefox-1:y"]]
  })
}

test "a list that's refused gives nothing back" {
  with_team(team => {
    expect gets(team.ann, "chrome-1") == "x y a b c"
    skip_tests(team.ann, ["c"])
    expect send_skips(team.ann, List.filled(201, "a")).status() == 400
    unknown = send_skips(team.ann, ["a", "nope"])
    expect unknown.status() == 422 and unknown.text_at("error") == "unknown_test"
    expect unknown.text_at("message").contains("tests[1]")
    expect skips_of(team.ann) == "c" and holds(team.ann) == ["x y a b"]

    expect give_role(team.chair, "ann", :applicant).status() == 200
    expect team.ann.get("/me/skips").status() == 403 and send_skips(team.ann, ["a"]).status() == 403
    expect give_role(team.chair, "ann", :volunteer).status() == 200
    expect skips_of(team.ann) == "c" and holds(team.ann) == ["x y a b"]
  })
}
