// Runs the built server at its limits: 1,000 features, 20,000 tests, 500 builds of which 30 are
// under test, and the longest names. It's run in an empty folder, with the program's path in
// PROGRAM, a free port in PORT, and its address in URL.
import exec
import json { Json }
import settings
import web

data TestForm is Json { name: Text, url: Text, version: Text = "v1" }
data Upload is Json { tests: List<TestForm> }
data FeatureForm is Json { title: Text, tests: List<Text> }
data BuildForm is Json { browser: Text, retired: Bool }
data ResultForm is Json { test: Text, revision: Int = 1, build: Text, outcome: Text }
data Submission is Json { results: List<ResultForm> }
data Claim is Json { builds: List<Text>, size: Int = 100 }
data Session is Json { token: Text }

const features = 1_000
const tests_each = 20
const builds_under_test = 30

fn test_name(number: Int) -> Text { "{number}".pad_start(200, 't') }

fn build_name(number: Int) -> Text { "{number}".pad_start(64, 'b') }

// Starts the server, and waits until it says that it's ready.
fn start() -> exec.Child {
  program = settings.program("PROGRAM") else panic("PROGRAM isn't set")
  options = exec.Start {
    output: :pipe,
    error: :discard,
    overrides: exec.any_environment(),
    settings: [
      exec.EnvVar { name: "CHAIR_NAME", value: "chair" },
      exec.EnvVar { name: "CHAIR_PASSWORD", value: "a long password" },
    ],
  }

  :started(server) = exec.start(program, options) else panic("the server didn't start")
  if Exec.stream(server, :output)?.next() is none { panic("the server didn't start") }
  server
}

fn send(api: web.Client, method: Str, path: Url, body: Str) -> web.Response {
  api.request(path, web.Request { method, body: :bytes("application/json", body) })
}

fn fill_catalog(api: web.Client) {
  for number in 0..3 {
    _ = send(api, "PUT", "/browsers/b{number}", "\{\"engine\":\"e{number}\"}")
  }

  for number in 0..500 {
    form = BuildForm { browser: "b{number % 3}", retired: number >= builds_under_test }
    _ = send(api, "PUT", "/builds/{build_name(number)}", json.encode(form))
  }

  names = List.filled_by(features * tests_each, number => test_name(number))
  url = "https://tests.example/".pad_end(500, 'u')
  for chunk in names.chunks(1_000) {
    _ = send(api, "POST", "/tests", json.encode(Upload {
      tests: chunk.map(name => TestForm { name, url }),
    }))
  }

  for number, tests in names.chunks(tests_each).list() {
    _ = send(api, "PUT", "/features/f{number}", json.encode(FeatureForm { title: "F", tests }))
  }
}

// Reports this outcome on every build under test, for these positions in each feature's tests.
fn report_all(api: web.Client, positions: [Int], outcome: Str) {
  var results = List<ResultForm>()
  for feature in 0..features {
    for position in positions {
      test = test_name(feature * tests_each + position)
      for build in 0..builds_under_test {
        results.push(ResultForm { test, build: build_name(build), outcome })
      }
    }
  }

  for chunk in results.chunks(500) {
    _ = send(api, "POST", "/results", json.encode(Submission { results: chunk }))
  }
}

fn check_claim(api: web.Client) {
  began = Clock.monotonic()
  builds = List.filled_by(builds_under_test, number => build_name(number))
  batch = json.parse(send(api, "POST", "/batches", json.encode(Claim { builds })).body)
  Console.print("claim: {Clock.monotonic() - began}")
  if batch.at("runs").items().count() != 100 { panic("the batch isn't full") }
}

fn check_report(api: web.Client, status: Str) {
  began = Clock.monotonic()
  body = api.get("/report").body
  Console.print("report: {Clock.monotonic() - began}, {body.size} bytes")
  if json.parse(body).at(status).items().count() != features {
    panic("a feature has the wrong status")
  }
}

fn main() {
  url = settings.url("URL") else panic("URL isn't set")
  var api = web.Client { site: web.site(url), timeout: 60s }, server = start()
  session = api.post_json<Session>("/login", `{"name":"chair","password":"a long password"}`)
  api.auth = web.bearer_from_secret(copy session.token, url)

  fill_catalog(api)
  check_claim(api)
  check_report(api, "open")

  report_all(api, List.filled_by(tests_each - 1, position => position), "passed")
  check_claim(api)
  check_report(api, "open")

  // The results are really on the disk.
  report_all(api, [tests_each - 1], "failed")
  _ = exec.stop(server, :kill, 0s)
  server = start()
  check_report(api, "at_risk")

  if exec.stop(server, :term, 30s) is not :exited(0) { panic("the server didn't stop cleanly") }
}
