import server/scenarios
import ./main { admit, logged_in, map_feature, runs_of, upload_tests, with_one_test, with_server }

test "an editor maps tests to a feature, maps it again and drops it" with scenarios {
  with_server(() => {
    chair = logged_in("chair")
    ann = admit(chair, "ann")
    upload_tests(chair, ["a", "b"])
    expect map_feature(chair, "grid", ["a", "b"]).status() == 200
    expect map_feature(chair, "grid", ["b"]).status() == 200
    expect map_feature(chair, "grid", ["a", "c"]).text_at("message") == "Record tests[1] first."
    expect map_feature(chair, "grid", ["a", "a"]).text_at("error") == "duplicate_test"
    expect map_feature(ann, "grid", ["a"]).status() == 403
    expect ann.delete("/features/grid").status() == 403
    expect ann.get("/features").json_at("items") == `[{"name":"grid","title":"grid","tests":["b"]}]`

    expect chair.delete("/features/grid").status() == 204
    expect chair.delete("/features/grid").status() == 404
    expect ann.get("/features").int_at("items.size") == 0
  })
}

test "a feature has 2,000 tests at most, and a claim of up to 30 builds gets its first twenty"
    with scenarios {
  with_one_test(chair => {
    ann = admit(chair, "ann")
    tests = List.filled_by(2_001, number => "t{number}")
    for chunk in tests.chunks(1_000) { upload_tests(chair, chunk) }
    expect map_feature(chair, "f", tests).status() == 400
    expect ann.get("/features").json_at("items.0.tests") == `["x"]`
    expect map_feature(chair, "f", tests[..2_000]).status() == 200

    // A build that's repeated counts each time.
    replies = [31, 30].map(times => {
      ann.post("/batches", json.object().put("builds", List.filled(times, "chrome-1")).finish())
    })

    expect replies[0].status() == 400
    expect runs_of(replies[1]) == tests[..20].map(test => "chrome-1:{test}")
  })
}

fn state_with(features: Int, tests_each: Size) -> State {
  var state = State {}
  for i in 0..features {
    state.features.put("f{i}", Feature {
      title: "F",
      tests: List.filled_by(tests_each, n => "t{n}"),
    })
  }

  state
}

test "there can be 1,000 features, which list 20,000 tests in all" {
  check_limits(state_with(1_000, 20))
  expect check_limits(state_with(1_001, 0)) fails error.Error { status: 409, .. }
  expect check_limits(state_with(59, 339)) fails error.Error { status: 409, .. }  // 20,001
}
