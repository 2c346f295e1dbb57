// These tests run the real server on a simulated network, disk and clock.
import json
import server/scenarios { Reply, TestClient, anonymous, as_user, kill, start }
import ./verdicts { Outcome }

pub fn with_server(scene: fn()) {
  scenarios.run(main, settings: ["CHAIR_NAME=chair", "CHAIR_PASSWORD=chair password"], scene)
}

pub fn sign_up(name: Str) -> TestClient {
  as_user(name).with_login(anonymous().post("/join", "name={name}&password={name}+password", :form))
}

pub fn logged_in(name: Str) -> TestClient {
  as_user(name)
    .with_login(anonymous().post("/login", "name={name}&password={name}+password", :form))
}

pub fn id_of(chair: TestClient, name: Str) -> Text {
  listed = json.parse(chair.get("/members").body)
  member = listed.at("items").items().first_where(item => item.at("name").text() == name)
    else panic("nobody has that name")
  member.at("id").text()
}

pub fn give_role(chair: TestClient, name: Str, role: Role) -> Reply {
  chair.put("/members/{id_of(chair, name)}/role", json.object().put("role", role).finish())
}

// Restarts the server with the operator's settings for this chair, and logs them in.
pub fn appoint(name: Str) -> TestClient {
  kill()
  start(["CHAIR_NAME={name}", "CHAIR_PASSWORD={name} password"])
  logged_in(name)
}

pub fn is_outranked(chair: TestClient, name: Str) -> Bool {
  reply = give_role(chair, name, :editor)
  reply.status() == 403 and reply.text_at("error") == "outranked"
}

// Signs someone up, and has the chair give them a role.
pub fn admit(chair: TestClient, name: Str, role: Role = :volunteer) -> TestClient {
  client = sign_up(name)
  expect give_role(chair, name, role).text_at("role") == role.name
  client
}

pub fn upload_tests(editor: TestClient, names: [Text], version: Str = "v1") {
  forms = names.map(name => {
    json.object()
      .put("name", name)
      .put("url", "https://tests.example/{name}")
      .put("version", version)
      .finish()
  })

  expect editor.post("/tests", `{"tests":[` + forms.join(",") + "]}").status() == 200
}

pub fn map_feature(editor: TestClient, name: Str, tests: List<Text>) -> Reply {
  editor.put("/features/{name}", json.object().put("title", name).put("tests", tests).finish())
}

// A build called "edge-1" is of the browser "edge".
pub fn put_build(editor: TestClient, name: Str, retired: Bool = false) {
  form = json.object().put("browser", name.cut('-').0).put("retired", retired).finish()
  expect editor.put("/builds/{name}", form).status() == 200
}

pub fn put_browser(editor: TestClient, name: Str, engine: Str) {
  expect editor.put("/browsers/{name}", json.object().put("engine", engine).finish()).status()
    == 200
}

const engines: Map<Text, Text> =
  Map.of_pairs([("chrome", "blink"), ("edge", "blink"), ("firefox", "gecko"), ("safari", "webkit")])

// Starts a server that has these browsers, each with one build such as "edge-1", and these features
// with their tests. The scene is given the chair.
pub fn with_catalog(browsers: [Str], features: [(Str, List<Text>)], scene: fn(TestClient)) {
  with_server(() => {
    chair = logged_in("chair")
    for browser in browsers {
      put_browser(chair, browser, engines[browser])
      put_build(chair, "{browser}-1")
    }

    for (name, tests) in features {
      upload_tests(chair, tests)
      expect map_feature(chair, name, tests).status() == 200
    }

    scene(chair)
  })
}

pub fn with_grid(scene: fn(TestClient)) {
  with_catalog(["chrome", "edge", "firefox"], [("grid", ["a", "b"])], scene)
}

// The feature "f" lacks only a pass for x on chrome-1.
pub fn with_one_test(scene: fn(TestClient)) {
  with_catalog(["chrome", "firefox"], [("f", ["x"])], chair => {
    expect send_result(chair, "firefox-1", "x", :passed) == "recorded"
    scene(chair)
  })
}

// Returns one result of a submission, as JSON.
pub fn result_form(build: Str, test: Str, outcome: Outcome, revision: Int = 1) -> Text {
  json.object()
    .put("test", test)
    .put("revision", revision)
    .put("build", build)
    .put("outcome", outcome)
    .finish()
}

pub fn submit(volunteer: TestClient, forms: [Text]) -> Reply {
  volunteer.post("/results", `{"results":[` + forms.join(",") + "]}")
}

pub fn post_result(
  volunteer: TestClient,
  build: Str,
  test: Str,
  outcome: Outcome,
  revision: Int = 1,
) -> Reply {
  submit(volunteer, [result_form(build, test, outcome, revision)])
}

// Returns the result's receipt.
pub fn send_result(
  volunteer: TestClient,
  build: Str,
  test: Str,
  outcome: Outcome,
  revision: Int = 1,
) -> Text {
  post_result(volunteer, build, test, outcome, revision).text_at("receipts.0")
}

// Returns a test's verdict on the first build that has runs, how many runs it has there, and the
// report's list that the scene's one feature is in.
pub fn shown_for(editor: TestClient, test: Str) -> (Text, Int, Text) {
  (shown, report) = (editor.get("/results?test={test}"), editor.get("/report"))
  lists = ["proven", "open", "at_risk"].filter(list => report.int_at("{list}.size") == 1)
  (shown.text_at("builds.0.verdict"), shown.int_at("builds.0.runs.size"), lists.join(" "))
}

// Offers these builds for this long from now. A change's time is in whole milliseconds.
pub fn send_offer(volunteer: TestClient, builds: List<Text>, time: Duration) -> Reply {
  form = json.object().put("builds", builds).put("until", Clock.now().round_down(1ms) + time)
  volunteer.put("/me/offer", form.finish())
}

pub fn offer_builds(volunteer: TestClient, builds: List<Text>) {
  expect send_offer(volunteer, builds, 1h).status() == 200
}

// Returns the volunteers that the first page of `GET /offers` lists.
pub fn offerers(editor: TestClient) -> List<Text> {
  json.parse(editor.get("/offers").body).at("items").items().map(it => it.at("volunteer").text())
}

pub fn send_skips(volunteer: TestClient, tests: List<Text>) -> Reply {
  volunteer.put("/me/skips", json.object().put("tests", tests).finish())
}

pub fn skip_tests(volunteer: TestClient, tests: List<Text>) {
  expect send_skips(volunteer, tests).status() == 200
}

// Returns a volunteer's list, as in "a b".
pub fn skips_of(volunteer: TestClient) -> Text {
  json.parse(volunteer.get("/me/skips").body).at("tests").items().map(it => it.text()).join(" ")
}

pub fn post_claim(volunteer: TestClient, builds: List<Text>, size: Int = 20) -> Reply {
  volunteer.post("/batches", json.object().put("builds", builds).put("size", size).finish())
}

// Returns a claim's runs, each as "build:test".
pub fn runs_of(batch: Reply) -> List<Text> {
  if batch.status() == 204 { return [] }
  runs_in(json.parse(batch.body).root())
}

// Returns the id and the runs of each batch that a volunteer holds.
pub fn batches_of(volunteer: TestClient) -> List<(Text, List<Text>)> {
  json.parse(volunteer.get("/batches").body)
    .at("batches")
    .items()
    .map(batch => (batch.at("id").text(), runs_in(batch)))
}

fn runs_in(batch: json.Node) -> List<Text> {
  batch.at("runs").items().map(run => "{run.at("build").text()}:{run.at("test").text()}")
}
