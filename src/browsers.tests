import random
import server/scenarios { anonymous, stored_rows }
import ./main { admit, logged_in, sign_up, with_one_test, with_server }

with scenarios

test "a browser is recorded with its engine, and not by a stranger" {
  with_server(() => {
    chair = logged_in("chair")
    blink = `{"engine":"blink"}`
    expect anonymous().put("/browsers/edge", blink).status() == 401
    expect sign_up("ann").put("/browsers/edge", blink).status() == 403
    expect chair.put("/browsers/edge", `{"engine":"Blink"}`).status() == 400
    expect chair.put("/browsers/Edge", blink).status() == 400
    expect stored_rows("browsers").size == 0

    expect chair.put("/browsers/edge", blink).body == `{"name":"edge","engine":"blink"}`
    expect stored_rows("browsers").size == 1
  })
}

test "a bad name for a browser, a build or a feature gets the rule, as a bad engine does" {
  with_one_test(chair => {
    (eve, ann) = (admit(chair, "eve", :editor), admit(chair, "ann"))
    rule = eve.put("/browsers/edge", `{"engine":"Blink"}`).text_at("message").trim_prefix("engine")
    for (path, body) in [
      ("/browsers/Chrome", `{"engine":"blink"}`),
      ("/builds/Chrome-2", `{"browser":"chrome"}`),
      ("/features/Grid", `{"title":"Grid","tests":["x"]}`),
    ] {
      refused = eve.put(path, body)
      expect refused.status() == 400 and refused.text_at("message") == "name{rule}"
      expect ann.put(path, body).status() == 403
    }

    expect eve.delete("/features/Grid").status() == 404
  })
}

test "any name in a path is accepted or refused just as it would be in a body" (seed: u64) {
  var rng = random.new(seed)
  with_one_test(chair => {
    for _ in 0..10 {
      parts = ["a", "7", "-", "_", "a.", "A", " ", "é", "+", "b".repeat(63)]
      name = List.filled_by(1 + rng.below(3), _ => parts[rng.below(parts.size)]).join("")
      in_body = chair.put("/browsers/edge", json.object().put("engine", name).finish())
      for (kind, body) in [
        ("browsers", `{"engine":"blink"}`),
        ("builds", `{"browser":"chrome"}`),
        ("features", `{"title":"F","tests":[]}`),
      ] {
        in_path = chair.put("/{kind}/{name.percent_encode()}", body)
        expect in_path.status() == in_body.status()
        expect in_path.status() == 200 or in_path.body == in_body.body.replace("engine", "name")
      }
    }
  })
}

test "volunteers see the browsers and builds, but don't change them" {
  with_server(() => {
    chair = logged_in("chair")
    ann = admit(chair, "ann")
    expect chair.put("/builds/edge-1", `{"browser":"edge"}`).text_at("error") == "unknown_browser"
    expect chair.put("/browsers/edge", `{"engine":"blink"}`).status() == 200
    expect chair.put("/builds/edge-1", `{"browser":"edge"}`).status() == 200
    expect ann.put("/builds/edge-1", `{"browser":"edge","retired":true}`).status() == 403

    expect ann.get("/browsers").json_at("items") == `[{"name":"edge","engine":"blink"}]`
    expect ann.get("/builds").json_at("items")
      == `[{"name":"edge-1","browser":"edge","retired":false}]`
    expect sign_up("bo").get("/builds").status() == 403
  })
}

test "30 builds can be under test, and there can be 500 in all" {
  with_server(() => {
    chair = logged_in("chair")
    (current, retired) = (`{"browser":"edge"}`, `{"browser":"edge","retired":true}`)
    _ = chair.put("/browsers/edge", `{"engine":"blink"}`)
    for i in 0..30 {
      expect chair.put("/builds/edge-{i}", current).status() == 200
    }

    expect chair.put("/builds/edge-30", current).status() == 409
    expect chair.put("/builds/edge-0", retired).status() == 200
    expect chair.put("/builds/edge-30", current).status() == 200

    for i in 31..500 {
      expect chair.put("/builds/edge-{i}", retired).status() == 200
    }

    expect chair.put("/builds/edge-500", retired).status() == 409
  })
}

test "a retired build comes back only when there's room for it under test" {
  with_one_test(chair => {
    main.put_build(chair, "chrome-1", retired: true)
    for number in 2..=30 { main.put_build(chair, "firefox-{number}") }
    refused = chair.put("/builds/chrome-1", `{"browser":"chrome"}`)
    expect refused.status() == 409 and refused.text_at("error") == "over_limit"
    expect chair.get("/report").text_at("at_risk.0.reason") == "too_few_engines"

    main.put_build(chair, "firefox-30", retired: true)
    accepted = chair.put("/builds/chrome-1", `{"browser":"chrome"}`)
    expect accepted.status() == 200 and accepted.json_at("retired") == "false"
    expect chair.get("/report").int_at("open.0.runs_left") == 1
  })
}
