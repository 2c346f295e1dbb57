// What the scripts share. Each is run in an empty folder, with the built server's path in PROGRAM,
// a free port in PORT, and its address in URL.
import exec
import io
import json { Json }
import random
import settings
import unix
import web

data TestForm is Json { name: Text, url: Text, version: Text }
data Upload is Json { tests: List<TestForm> }
data FeatureForm is Json { title: Text, tests: List<Text> }
data BuildForm is Json { browser: Text, retired: Bool }
pub data ResultForm is Json { test: Text, revision: Int = 1, build: Text, outcome: Text }
data Submission is Json { results: List<ResultForm> }
data Claim is Json { builds: List<Text>, size: Int }
data OfferForm is Json { builds: List<Text>, until: Moment }
data SkipsForm is Json { tests: List<Text> }
data Login is Json { name: Text, password: Text = "a long password" }
data Session is Json { id: Text, token: Text }

pub const features = 1_000
pub const tests_each = 20
pub const builds = 500
pub const builds_under_test = 30
pub const engines = 3

pub fn test_name(number: Int) -> Text { "{number}".pad_start(200, 't') }

pub fn test_names(count: Size) -> List<Text> { List.filled_by(count, number => test_name(number)) }

pub fn build_name(number: Int) -> Text { "{number}".pad_start(64, 'b') }

// Prints its seed, so that a failure can be repeated.
pub fn new_rng() -> random.Rng {
  seed = Random.below(1_000_000)
  Console.print("seed: {seed}")
  random.new(u64(seed))
}

// What a server runs under. `memory` is its STET_MEMORY, and a limit of 100,000 bytes on each file
// stands in for a full disk.
pub data Limits { memory: Setting? = none, is_disk_full: Bool = false }

// Starts the server, and waits until it says that it's ready.
pub fn start(limits: Limits = Limits {}) -> exec.Child {
  program = settings.program("PROGRAM") else panic("PROGRAM isn't set")
  var options = exec.Start {
    output: :pipe,
    error: :discard,
    overrides: exec.any_environment(),
    settings: [
      exec.EnvVar { name: "CHAIR_NAME", value: "chair" },
      exec.EnvVar { name: "CHAIR_PASSWORD", value: "a long password" },
    ],
  }

  if limits.memory is some(value) {
    options.settings.push(exec.EnvVar { name: "STET_MEMORY", value })
  }

  if limits.is_disk_full {
    options.limits.push(exec.ResourceLimit {
      resource: :file_size,
      soft: 100_000,
      hard: unix.unlimited,
    })
  }

  :started(server) = exec.start(program, options) else panic("the server didn't start")
  if Exec.stream(server, :output)?.next() is none { panic("the server didn't start") }
  server
}

pub fn fill_disk(server: exec.Child) {
  _ = exec.output("prlimit --pid {Exec.pid(server)} --fsize=100000:")
}

pub fn free_disk(server: exec.Child) {
  _ = exec.output("prlimit --pid {Exec.pid(server)} --fsize=unlimited:")
}

pub fn stop(server: exec.Child) {
  if exec.stop(server, :term, 30s) is not :exited(0) { panic("the server didn't stop cleanly") }
}

// Returns the member's id, and a client who is signed in as them.
fn sign_in(path: Url, name: Str) -> (Text, web.Client) {
  url = settings.url("URL") else panic("URL isn't set")
  var api = web.Client { site: web.site(url), timeout: 60s }
  session = api.post_json<Session>(path, json.encode(Login { name }))
  api.auth = web.bearer_from_secret(copy session.token, url)
  (session.id, api)
}

pub fn log_in_chair() -> web.Client { sign_in("/login", "chair").1 }

pub fn admit(chair: web.Client, name: Str) -> web.Client {
  (id, volunteer) = sign_in("/join", name)
  _ = send(chair, "PUT", "/members/{id}/role", `{"role":"volunteer"}`)
  volunteer
}

pub fn admit_volunteers(chair: web.Client, count: Size) -> List<web.Client> {
  List.filled_by(count, number => admit(chair, "volunteer-{number}"))
}

// Admits the next of up to 1,000 volunteers. One address may sign up only 600 members an hour, so
// this restarts the server halfway, which forgets the count.
pub fn admit_to_crowd(edit server: exec.Child, chair: web.Client, number: Int) -> web.Client {
  if number == 500 { server = restart(server) }
  admit(chair, "volunteer-{number}")
}

pub data Refused { status: u16 }

fn send(api: web.Client, method: Str, path: Url, body: Str) -> web.Response {
  sent = api.send(path, web.Request { method, body: :bytes("application/json", body) })
  :response(response) = sent else panic("the server didn't answer")
  if response.status >= 300 { fail Refused { status: response.status } }
  response
}

// The builds take turns among the engines, and all but the first `builds_under_test` are retired.
pub fn add_builds(api: web.Client) {
  for number in 0..engines {
    _ = send(api, "PUT", "/browsers/b{number}", "\{\"engine\":\"e{number}\"}")
  }

  for number in 0..builds {
    form = BuildForm { browser: "b{number % engines}", retired: number >= builds_under_test }
    _ = send(api, "PUT", "/builds/{build_name(number)}", json.encode(form))
  }
}

// Gives each retired build a browser and an engine of its own.
pub fn separate_engines(api: web.Client) {
  for number in builds_under_test..builds {
    name = build_name(number)
    _ = send(api, "PUT", "/browsers/{name}", "\{\"engine\":\"{name}\"}")
    _ = send(api, "PUT", "/builds/{name}", json.encode(BuildForm { browser: name, retired: true }))
  }
}

pub fn upload_tests(api: web.Client, names: [Text], version: Str = "v1") {
  url = "https://tests.example/".pad_end(500, 'u')
  for chunk in names.chunks(1_000) {
    _ = send(api, "POST", "/tests", json.encode(Upload {
      tests: chunk.map(name => TestForm { name, url, version }),
    }))
  }
}

pub fn map_feature(api: web.Client, number: Int, tests: [Text]) {
  _ = send(api, "PUT", "/features/f{number}", json.encode(FeatureForm { title: "F", tests }))
}

// Either each `tests_each` tests make a feature, or this many features each have all of them.
pub type Mapping = split | shared_by(Size)

// Records every build, these tests and their features.
pub fn add_catalog(api: web.Client, tests: [Text], mapping: Mapping) {
  add_builds(api)
  upload_tests(api, tests)
  match mapping {
    :split => for number, listed in tests.chunks(tests_each).list() {
      map_feature(api, number, listed)
    }
    :shared_by(count) => for number in 0..count { map_feature(api, number, tests) }
  }
}

pub fn post_results(api: web.Client, results: [ResultForm]) {
  for chunk in results.chunks(500) {
    _ = send(api, "POST", "/results", json.encode(Submission { results: chunk }))
  }
}

pub fn put_offer(api: web.Client, offered: [Text]) {
  _ = send(api, "PUT", "/me/offer", json.encode(OfferForm {
    builds: offered,
    until: Clock.now() + 24h,
  }))
}

pub fn put_skips(api: web.Client, tests: [Text]) {
  _ = send(api, "PUT", "/me/skips", json.encode(SkipsForm { tests }))
}

// Returns the CPU time that all of the server's threads have used, or none if there's no /proc.
pub fn cpu_time(server: exec.Child) -> Duration? {
  if not io.exists("/proc/self/stat") { return none }
  stat = io.read_text("/proc/{Exec.pid(server)}/stat")
  fields = (stat.cut_last(')').1 else panic("the server has no name")).words().list()

  // These are its user and system times, in hundredths of a second.
  fields[11..13].sum(field => field.to_int() else panic("that isn't a time")) * 10ms
}

// Claims a batch for every build under test, and returns how many runs it has. The service allows a
// claim 2 s of CPU time, so that a slower machine has a margin, but here it has to take 1 s at
// most.
pub fn claim_runs(server: exec.Child, api: web.Client, size: Int = 100) -> Int {
  named = List.filled_by(builds_under_test, number => build_name(number))
  (began, cpu_before) = (Clock.monotonic(), cpu_time(server))
  body = send(api, "POST", "/batches", json.encode(Claim { builds: named, size })).body
  took = Clock.monotonic() - began

  // A claim runs on one thread, so it used no more than the time it took, or than the server used.
  cpu = match (cpu_before, cpu_time(server)) {
    (some(before), some(after)) => min(took, after - before)
    else => took
  }

  Console.print("claim: {took}, with {cpu} of CPU time")
  if cpu > 1s { panic("a claim took over a second of CPU time") }
  if body.is_empty() { 0 } else { json.parse(body).at("runs").items().count() }
}

pub fn check_report(api: web.Client, status: Str, count: Int = features) {
  began = Clock.monotonic()
  body = api.get("/report").body
  Console.print("report: {Clock.monotonic() - began}, {body.size} bytes")
  if json.parse(body).at(status).items().count() != count {
    panic("a feature has the wrong status")
  }
}

// Checks that a volunteer's claim gets this many runs, and that every feature is open.
pub fn check_work_left(
  server: exec.Child,
  chair: web.Client,
  volunteer: web.Client,
  runs: Int,
  batch_size: Int = 100,
  feature_count: Int = features,
) {
  if claim_runs(server, volunteer, batch_size) != runs { panic("the batch is wrong") }
  check_report(chair, "open", feature_count)
}

// Returns how many bytes the server's data folder holds. A file may go while that's being counted.
pub fn data_size() -> Int {
  io.walk("data", _ => true, (_, _) => {}).sum(entry => entry.stat.size)
}

// Kills the server, and starts another on its data, which has to take under 20 s.
pub fn restart(server: exec.Child, limits: Limits = Limits {}) -> exec.Child {
  _ = exec.stop(server, :kill, 0s)
  began = Clock.monotonic()
  started = start(limits)
  took = Clock.monotonic() - began
  Console.print("start: {took}")
  if took >= 20s { panic("the start was too slow") }
  started
}
