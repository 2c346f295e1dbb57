import server/scenarios
import ./main { admit, logged_in, with_one_test, with_server }

with scenarios

fn form(name: Str, version: Str = "v1", url: Str = "https://tests.example/a") -> Text {
  json.object().put("name", name).put("url", url).put("version", version).finish()
}

fn upload(forms: [Text]) -> Text { `{"tests":[` + forms.join(",") + "]}" }

test "a test gets a new revision when it changes, and only then" {
  with_server(() => {
    chair = logged_in("chair")
    for (sent, revision) in [
      (form("grid/a.html"), 1),
      (form("grid/a.html"), 1),
      (form("grid/a.html", "v2"), 2),
      (form("grid/a.html", "v2", "https://tests.example/b"), 3),
      (form("grid/a.html"), 4),
    ] {
      reply = chair.post("/tests", upload([sent, form("other")]))
      expect reply.int_at("tests.0.revision") == revision and reply.int_at("tests.1.revision") == 1
    }

    expect admit(chair, "ann").get("/tests").json_at("items.0")
      == `{"name":"grid/a.html","url":"https://tests.example/a","version":"v1","revision":4}`
  })
}

test "a refused upload saves nothing" {
  with_server(() => {
    chair = logged_in("chair")
    for bad in [
      form("a", "v2"),
      form("b c"),
      form("b", ""),
      form("b", url: "javascript:alert(1)"),
    ] {
      expect chair.post("/tests", upload([form("a"), bad])).status() == 400
    }

    expect admit(chair, "ann").post("/tests", upload([form("a")])).status() == 403
    expect chair.get("/tests").int_at("items.size") == 0
  })
}

test "an upload has 1,000 tests at most" {
  with_one_test(chair => {
    forms = List.filled_by(1_001, number => form("t{number}"))
    expect chair.post("/tests", upload(forms)).status() == 400
    expect chair.get("/tests").int_at("items.size") == 1
    expect chair.post("/tests", upload(forms[..1_000])).int_at("tests.size") == 1_000
  })
}
