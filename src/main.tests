// These tests run the real server on a simulated network, disk and clock.
import json
import server/scenarios { Reply, TestClient, anonymous, as_user }

pub fn with_server(scene: fn()) {
  scenarios.run(main, settings: ["CHAIR_NAME=chair", "CHAIR_PASSWORD=chair password"], scene)
}

pub fn sign_up(name: Str) -> TestClient {
  as_user(name).with_login(anonymous().post("/join", "name={name}&password={name}+password", :form))
}

pub fn logged_in(name: Str) -> TestClient {
  as_user(name)
    .with_login(anonymous().post("/login", "name={name}&password={name}+password", :form))
}

pub fn give_role(chair: TestClient, name: Str, role: Role) -> Reply {
  listed = json.parse(chair.get("/members").body)
  member = listed.at("items").items().first_where(item => item.at("name").text() == name)
    else panic("nobody has that name")
  chair.put("/members/{member.at("id").text()}/role", json.object().put("role", role).finish())
}

// Signs someone up, and has the chair give them a role.
pub fn admit(chair: TestClient, name: Str, role: Role = :volunteer) -> TestClient {
  client = sign_up(name)
  expect give_role(chair, name, role).text_at("role") == role.name
  client
}

pub fn upload_tests(editor: TestClient, names: [Text], version: Str = "v1") {
  forms = names.map(name => {
    json.object()
      .put("name", name)
      .put("url", "https://tests.example/{name}")
      .put("version", version)
      .finish()
  })

  expect editor.post("/tests", `{"tests":[` + forms.join(",") + "]}").status() == 200
}

pub fn map_feature(editor: TestClient, name: Str, tests: List<Text>) -> Reply {
  editor.put("/features/{name}", json.object().put("title", name).put("tests", tests).finish())
}
