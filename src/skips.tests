import json
import tasks
import server/scenarios { kill, minute, move_clock, start, stored_rows }
import ./access { Role }
import ./main {
  admit, give_role, send_skips, skip_tests, skips_of, batches_of, post_claim, runs_of, upload_tests,
  with_grid,
}

with scenarios

test "a list is saved with its tests sorted and named once, until it's replaced" {
  with_grid(chair => {
    ann = admit(chair, "ann")
    expect ann.get("/me/skips").body == `{"tests":[]}`
    made = send_skips(ann, ["b", "a", "b"])
    expect made.status() == 200 and made.body == `{"tests":["a","b"]}`

    kill()
    start([])
    expect ann.get("/me/skips").body == made.body and skips_of(chair) == ""

    skip_tests(ann, ["b"])
    expect skips_of(ann) == "b"
    expect send_skips(ann, []).body == `{"tests":[]}` and skips_of(ann) == ""
  })
}

test "a list that's refused leaves the last one as it was" {
  with_grid(chair => {
    skip_tests(chair, ["b"])
    expect send_skips(chair, List.filled(201, "a")).status() == 400
    expect send_skips(chair, ["a b"]).status() == 400
    expect chair.put("/me/skips", "\{}").status() == 400

    // The position is the one in the request, before it's sorted.
    unknown = send_skips(chair, ["b", "b", "aa"])
    expect unknown.status() == 422 and unknown.text_at("error") == "unknown_test"
    expect unknown.text_at("message") == "tests[2] isn't recorded."
    expect skips_of(chair) == "b"
  })
}

test "a list can have 200 of the longest names, even if each of their characters is escaped" {
  with_grid(chair => {
    tests = List.filled_by(200, number => "{number}".pad_start(200, '<'))
    upload_tests(chair, tests)
    body = json.object().put("tests", tests).finish().replace("<", `\u003c`)
    expect chair.put("/me/skips", body).int_at("tests.size") == 200
  })
}

test "a list outlasts any change of role, though an applicant can't use it" {
  with_grid(chair => {
    ann = admit(chair, "ann")
    skip_tests(ann, ["a"])
    expect give_role(chair, "ann", :applicant).status() == 200
    expect ann.get("/me/skips").status() == 403 and send_skips(ann, []).status() == 403
    for role in [Role.volunteer, :editor, :chair] {
      expect give_role(chair, "ann", role).status() == 200 and skips_of(ann) == "a"
    }
  })
}

test "a list is deleted as its volunteer leaves, and not if that's refused" {
  with_grid(chair => {
    ann = admit(chair, "ann")
    for volunteer in [chair, ann] { skip_tests(volunteer, ["a"]) }
    expect give_role(chair, "ann", each(Role.applicant, :volunteer)).status() == 200
    move_clock(11 * minute)
    expect ann.delete("/me").status() == 403 and stored_rows("skips").size == 2
    expect ann.call("DELETE", "/me", `{"password":"ann password"}`).status() == 204
    expect stored_rows("skips").size == 1 and skips_of(chair) == "a"
  })
}

test "a list that races with its volunteer's leaving doesn't outlast it" {
  with_grid(chair => {
    ann = admit(chair, "ann")
    statuses = simulate(only: [], () => tasks.map_index(2, i => match i {
      0 => ann.delete("/me").status()
      else => send_skips(ann, ["a"]).status()
    }))

    expect statuses[0] == 204 and stored_rows("skips").is_empty()
  })
}

test "a skip that races with claims leaves its volunteer holding just the other test" {
  with_grid(chair => {
    (ann, bob) = (admit(chair, "ann"), admit(chair, "bob"))
    replies = simulate(only: [], () => tasks.map_index(3, i => match i {
      0 => send_skips(ann, ["a"])
      1 => post_claim(ann, ["edge-1"])
      else => post_claim(bob, ["edge-1"], 1)
    }))

    expect replies[0].status() == 200
    expect batches_of(ann).map(batch => batch.1) == [["edge-1:b"]]
    expect runs_of(replies[2]) + runs_of(post_claim(chair, ["edge-1"])) == ["edge-1:a"]
  })
}
