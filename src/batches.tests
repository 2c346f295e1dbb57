import tasks
import server/scenarios { kill, move_clock, start, stored_rows }
import ./main {
  admit, batches_of, map_feature, post_claim, post_result, put_build, runs_of, send_result, sign_up,
  upload_tests, with_grid, with_one_test, skip_tests,
}

with scenarios

test "a batch is held across a crash, and shrinks as its runs are reported or their tests change" {
  with_grid(chair => {
    (ann, bo) = (admit(chair, "ann"), admit(chair, "bo"))
    batch = post_claim(ann, ["firefox-1", "edge-1"])
    expect runs_of(batch) == ["edge-1:a", "edge-1:b", "firefox-1:a", "firefox-1:b"]
    expect batch.json_at("runs.0")
      == `{"test":"a","revision":1,"build":"edge-1","url":"https://tests.example/a"}`

    kill()
    start([])
    expect ann.get("/batches").json_at("batches.0") == batch.body
    expect post_claim(bo, ["firefox-1"]).status() == 204

    _ = send_result(ann, "edge-1", "a", :passed)
    expect ann.get("/batches").int_at("batches.0.runs.size") == 3
    upload_tests(chair, ["b"], "v2")
    expect ann.get("/batches").int_at("batches.0.runs.size") == 1
    expect runs_of(post_claim(bo, ["firefox-1"])) == ["firefox-1:b"]
  })
}

test "only its volunteer gives a batch back" {
  with_grid(chair => {
    ann = admit(chair, "ann")
    id = post_claim(ann, ["firefox-1"]).text_at("id")
    expect chair.get("/batches").int_at("batches.size") == 0
    expect chair.delete("/batches/{id}").status() == 404
    expect ann.delete("/batches/{id}").status() == 204
    expect runs_of(post_claim(chair, ["firefox-1"])).size == 2
  })
}

test "giving a batch back leaves the volunteer's others held" {
  with_grid(chair => {
    ann = admit(chair, "ann")
    ids = ["chrome-1", "edge-1", "firefox-1"].map(build => post_claim(ann, [build]).text_at("id"))
    expect ann.delete("/batches/{ids[1]}").status() == 204
    expect ann.delete("/batches/{ids[1]}").status() == 404
    expect ann.delete("/batches/unknown").status() == 404
    expect batches_of(ann)
      == [(ids[0], ["chrome-1:a", "chrome-1:b"]), (ids[2], ["firefox-1:a", "firefox-1:b"])]
    expect runs_of(post_claim(chair, ["chrome-1", "edge-1", "firefox-1"]))
      == ["edge-1:a", "edge-1:b"]
  })
}

test "a batch ends after four hours, and a late result still counts" {
  with_grid(chair => {
    (ann, bo) = (admit(chair, "ann"), admit(chair, "bo"))
    _ = post_claim(ann, ["firefox-1"])
    move_clock(239m)
    expect post_claim(bo, ["firefox-1"]).status() == 204
    move_clock(1m)
    expect runs_of(post_claim(bo, ["firefox-1"], 1)) == ["firefox-1:a"]
    expect ann.get("/batches").int_at("batches.size") == 0 and stored_rows("holds").size == 1

    expect send_result(ann, "firefox-1", "a", :passed) == "recorded"
    expect bo.get("/batches").int_at("batches.size") == 1
  })
}

test "a batch lasts its four hours even if its volunteer leaves" {
  with_one_test(chair => {
    (ann, bob) = (admit(chair, "ann"), admit(chair, "bob"))
    expect runs_of(post_claim(ann, ["chrome-1"])) == ["chrome-1:x"]
    expect ann.delete("/me").status() == 204
    expect post_claim(bob, ["chrome-1"]).status() == 204
    kill()
    start([])
    expect post_claim(bob, ["chrome-1"]).status() == 204
    move_clock(4h)
    expect runs_of(post_claim(bob, ["chrome-1"])) == ["chrome-1:x"]
  })
}

test "a claim needs a volunteer, and builds that are recorded" {
  with_grid(chair => {
    put_build(chair, "edge-1", retired: true)
    expect post_claim(sign_up("ann"), ["firefox-1"]).status() == 403
    expect runs_of(post_claim(chair, ["firefox-1", "edge-1"])) == ["firefox-1:a", "firefox-1:b"]
    expect post_claim(chair, ["firefox-9"]).text_at("error") == "unknown_build"
    expect post_claim(chair, []).status() == 400
    for size in [0, 101] {
      expect post_claim(chair, ["firefox-1"], size).status() == 400
    }
  })
}

test "a volunteer holds 500 runs at most" {
  with_grid(chair => {
    tests = List.filled_by(600, i => "t{i}")
    upload_tests(chair, tests)
    _ = map_feature(chair, "grid", tests)
    for size in [100, 100, 100, 100, 99] {
      expect runs_of(post_claim(chair, ["firefox-1"], size)).size == size
    }

    expect runs_of(post_claim(chair, ["firefox-1"], 100)) == ["firefox-1:t499"]
    expect post_claim(chair, ["firefox-1"]).text_at("error") == "over_limit"
  })
}

test "volunteers who claim at the same time get different runs" {
  with_grid(chair => {
    volunteers = [chair, admit(chair, "ann"), admit(chair, "bo")]
    batches =
      simulate(only: [], () => tasks.map_index(3, i => post_claim(volunteers[i], ["firefox-1"], 1)))
    expect batches.flat_map(batch => runs_of(batch)).sorted() == ["firefox-1:a", "firefox-1:b"]
  })
}

test "whatever fails, a retry gets one batch, and a result that was acknowledged is kept" {
  with_grid(chair => {
    claimer = chair.with_header("idempotency-key", "k")
    (_, reported) = simulate(() => {
      (post_claim(claimer, ["firefox-1"], 1), post_result(chair, "chrome-1", "a", :passed))
    })

    if reported.end is :status(200) {
      expect chair.get("/results?test=a").int_at("builds.size") == 1
    }

    expect runs_of(post_claim(claimer, ["firefox-1"], 1)) == ["firefox-1:a"]
    expect chair.get("/batches").int_at("batches.size") == 1
  })
}

test "a retry gets its first reply again, and doesn't take back a run that has since been skipped" {
  with_one_test(chair => {
    (ann, bob) = (admit(chair, "ann"), admit(chair, "bob"))
    claimer = ann.with_header("idempotency-key", "k")
    first = post_claim(claimer, ["chrome-1"])
    expect runs_of(first) == ["chrome-1:x"]
    skip_tests(ann, ["x"])
    expect runs_of(post_claim(bob, ["chrome-1"])) == ["chrome-1:x"]

    retry = post_claim(claimer, ["chrome-1"])
    expect retry.status() == 201 and retry.body == first.body
    expect batches_of(ann).is_empty() and batches_of(bob).map(batch => batch.1) == [["chrome-1:x"]]
  })
}
