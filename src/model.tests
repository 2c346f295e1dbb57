// Takes random steps on both the server and a slow, plain model, and compares them after each. The
// model is written from SPEC.md, README.md and NOTES.md, and calls none of the server's code.
import json { Json }
import random
import server/scenarios { TestClient, kill, move_clock, start }
import ./access { Role }
import ./main {
  admit, batches_of, give_role, map_feature, send_offer, post_claim, put_browser, put_build,
  runs_of, send_result, skip_tests, skips_of, upload_tests, with_grid,
}
import ./verdicts { Outcome }

const all_builds: List<Text> = ["chrome-1", "edge-1", "firefox-1", "firefox-2"]
const all_features: List<Text> = ["flex", "gap", "grid"]
const others: List<Text> = ["ann", "bo", "cy"]  // The chair is volunteer 0.
const all_tests: List<Text> = ["a", "b", "c"]

// The results for one test on one build. `stands` is none during a dispute.
data Cell { votes: List<(Int, Bool)>, stands: Bool? }

// `runs` are those that are still held, each as "build:test". `age` counts the clock's moves.
data Batch { id: Text, who: Int, runs: List<Text>, age: Int = 0 }

// `moves_left` counts the clock's moves that it outlasts.
data Pledge { builds: List<Text>, moves_left: Int }

// A batch outlasts one of these, and not two.
const clock_move = 130m

data Model {
  engines: Map<Text, Text> =
    Map.of_pairs([("chrome", "blink"), ("edge", "blink"), ("firefox", "gecko")]),
  retired: Set<Text> = Set(),
  features: Map<Text, List<Text>> = Map.of_pairs([("grid", ["a", "b"])]),
  revisions: Map<Text, Int> = Map.of(all_tests, test => (test, 1)),
  cells: Map<Text, Cell> = Map(),       // by "build:test"
  batches: List<Batch> = [],            // oldest first, including those that have ended
  offers: Map<Int, Pledge> = Map(),     // by volunteer, without those that have ended
  skips: Map<Int, List<Text>> = Map(),  // by volunteer
}

// Returns the receipt.
fn Model.report(edit self, who: Int, run: Str, passed: Bool) -> Text {
  for edit batch in @batches {
    if batch.who == who { batch.runs.retain(held => held != run) }
  }

  edit cell = @cells.get_or_insert(run, Cell { votes: [], stands: passed })
  is_new = cell.votes.all(vote => vote.0 != who)
  conflicts = cell.stands == some(not passed)
  if cell.votes.has((who, passed)) { return "already_known" }

  cell.votes.push((who, passed))
  if not is_new and cell.stands is none { return "needs_another_volunteer" }
  if conflicts {
    cell.stands = none
  } else if cell.votes.sum(vote => if vote.1 == passed { 1 } else { -1 }) > 0 {
    cell.stands = passed
  }

  "recorded"
}

fn Model.is_held(self, run: Text) -> Bool { @batches.any(batch => batch.runs.has(run)) }

fn Model.stands(self, run: Str) -> Bool? { (try @cells.get(run)).stands }

fn Model.engine(self, build: Str) -> Text {
  @engines.get(build.cut('-').0) else panic("no such browser")
}

// A retired build counts if each test is passed or disputed there.
fn Model.counts(self, build: Str, tests: [Text]) -> Bool {
  not @retired.has(build)
    or tests.all(test => @cells.get("{build}:{test}") is some(cell) and cell.stands != some(false))
}

// Returns how many runs the build needs to pass these tests, or none if it can't.
fn Model.needs(self, build: Str, tests: [Text]) -> Int? {
  if tests.is_empty() or tests.any(test => @stands("{build}:{test}") == some(false)) { return none }
  if not @counts(build, tests) { return none }
  tests.count(test => @stands("{build}:{test}") is none)
}

// Returns how many runs these two need to prove a feature with these tests, or none if they can't.
fn Model.pair_distance(self, build: Str, other: Str, tests: [Text]) -> Int? {
  if @engine(other) == @engine(build) { return none }
  (try @needs(build, tests)) + (try @needs(other, tests))
}

fn Model.distance_with(self, build: Str, tests: [Text]) -> Int? {
  all_builds.filter_map(other => @pair_distance(build, other, tests)).min()
}

fn Model.distance(self, tests: [Text]) -> Int? {
  all_builds.filter_map(build => @distance_with(build, tests)).min()
}

fn Model.has_engine_qualified(self, build: Str, tests: [Text]) -> Bool {
  all_builds.any(it => @engine(it) == @engine(build) and @needs(it, tests) == some(0))
}

fn Model.failed_in(self, test: Str) -> List<Text> {
  all_builds.filter(build => @stands("{build}:{test}") == some(false) and not @retired.has(build))
}

fn Model.is_suspect(self, build: Str, test: Str) -> Bool {
  family = all_builds.filter(it => @engine(it) == @engine(build))
  verdicts = family.filter_map(it => @stands("{it}:{test}"))
  not @cells.has("{build}:{test}") and verdicts.has(false) and not verdicts.has(true)
}

fn Model.has_voted(self, who: Int, run: Str) -> Bool {
  @cells.get(run) is some(cell) and cell.votes.any(vote => vote.0 == who)
}

fn Model.runs_left(self, build: Str, tests: [Text]) -> List<Text> {
  tests.map(test => "{build}:{test}").filter(run => @stands(run) != some(true))
}

fn Model.skips_test(self, who: Int, test: Text) -> Bool {
  @skips.get(who) is some(tests) and tests.has(test)
}

fn Model.is_offered(self, build: Text, test: Text) -> Bool {
  @offers.any((who, offer) => {
    offer.builds.has(build) and not @has_voted(who, "{build}:{test}") and not @skips_test(who, test)
  })
}

fn Model.is_covered(self, build: Text, tests: [Text]) -> Bool {
  @needs(build, tests) is not none
    and tests.all(test => @stands("{build}:{test}") == some(true) or @is_offered(build, test))
}

fn Model.unheld(self, build: Str, tests: [Text]) -> Int {
  @runs_left(build, tests).count(run => not @is_held(run))
}

fn Model.waits(self, build: Str, tests: [Text]) -> Bool {
  ahead =
    all_builds.filter(it => @is_covered(it, tests) and @unheld(it, tests) < @unheld(build, tests))
  engines = Set.of(ahead.map(it => @engine(it)))
  engines.has(@engine(build)) or engines.size >= 2
}

fn Model.blockers(self, tests: [Text], pair: [Text]) -> List<Blocker> {
  tests
    .map(test => {
      undecided = pair.filter(build => @stands("{build}:{test}") is none)
      Blocker {
        test,
        failed_in: @failed_in(test).filter(build => not @has_engine_qualified(build, tests)),
        disputed_in: undecided.filter(build => @cells.has("{build}:{test}")),
        unrun_in: undecided.filter(build => not @cells.has("{build}:{test}")),
        suspect_in: pair.filter(build => @is_suspect(build, test)),
      }
    })
    .filter(it => it.failed_in.size + it.disputed_in.size + it.unrun_in.size > 0)
}

fn Model.is_doubtful(self, tests: [Text]) -> Bool {
  all_builds.all(build => all_builds.all(other => {
    @pair_distance(build, other, tests) is none
      or tests.any(test => @is_suspect(build, test) or @is_suspect(other, test))
  }))
}

fn Model.needs_volunteers(self, tests: [Text], pair: [Text]) -> List<Text> {
  covered = all_builds.filter(build => @is_covered(build, tests))
  if Set.of(covered.map(build => @engine(build))).size >= 2 { return [] }
  pair.filter(build => not covered.has(build))
}

fn Model.risk(self, tests: [Text]) -> Text {
  if tests.is_empty() { return "no_tests" }
  counted = all_builds.filter(build => @counts(build, tests))
  engines = Set.of(counted.map(build => @engine(build)))
  if engines.size < 2 { "too_few_engines" } else { "failures" }
}

// Returns the tests that this volunteer could usefully run on this build, for one feature, if
// nothing were kept back.
fn Model.wanted_tests(self, who: Int, build: Str, tests: [Text]) -> List<Text> {
  if @distance(tests) == some(0) or @has_engine_qualified(build, tests) { return [] }
  tests.filter(test => {
    run = "{build}:{test}"
    @stands(run) is none
      and not @is_held(run)
      and not @has_voted(who, run)
      and not @skips_test(who, test)
  })
}

fn Model.tests_to_run(self, who: Int, build: Str, tests: [Text]) -> List<Text> {
  if @waits(build, tests) { return [] }
  wanted = @wanted_tests(who, build, tests)
  suspects = tests.filter(test => @is_suspect(build, test))
  is_left_undone = suspects.all(test => {
    @skips_test(who, test) and not @is_held("{build}:{test}") and not @is_offered(build, test)
  })

  if is_left_undone { wanted } else { wanted.filter(test => suspects.has(test)) }
}

// Whether a run is kept from this volunteer while no other is held, or open to them or to someone
// whose offer names its build.
fn Model.is_stalled(self, who: Int, build: Str, tests: [Text]) -> Bool {
  if @distance_with(build, tests) is none { return false }
  if @wanted_tests(who, build, tests).is_empty() { return false }
  if not @tests_to_run(who, build, tests).is_empty() { return false }
  not all_builds.any(other => {
    @distance_with(other, tests) is not none
      and (@runs_left(other, tests).any(run => @is_held(run)) or @offers.any((offerer, offer) => {
        offer.builds.has(other) and not @tests_to_run(offerer, other, tests).is_empty()
      }))
  })
}

// Returns each run that this volunteer could usefully make, with the distance of its closest pair.
fn Model.useful_runs(self, who: Int, builds: [Text]) -> Map<Text, Int> {
  var useful = Map<Text, Int>()
  for _, tests in @features {
    for build in builds {
      distance = @distance_with(build, tests) else continue
      for run in @tests_to_run(who, build, tests).map(test => "{build}:{test}") {
        useful[run] = min(useful.get(run) else distance, distance)
      }
    }
  }

  useful
}

// Returns a pair's useful runs: its disputes, then tests that failed elsewhere, then the rest.
fn Model.runs_for(self, who: Int, pair: [Text], tests: [Text]) -> List<Text> {
  var disputed = List<Text>(), doubtful = List<Text>(), rest = List<Text>()
  for build in pair {
    for test in @tests_to_run(who, build, tests) {
      run = "{build}:{test}"
      if @cells.has(run) {
        disputed.push(run)
      } else if not @failed_in(test).is_empty() {
        doubtful.push(run)
      } else {
        rest.push(run)
      }
    }
  }

  disputed + doubtful + rest
}

// One pair that a volunteer could work on for a feature.
data Choice { feature: Text, distance: Int, runs: List<Text> }

// Returns every batch that the rules allow. There are several if a feature's closest pairs tie.
fn Model.fair_batches(self, who: Int, builds: [Text], size: Size) -> List<List<Text>> {
  var choices = List<Choice>()
  for feature, tests in @features {
    for own in builds.filter(build => not @tests_to_run(who, build, tests).is_empty()) {
      for other in all_builds {
        distance = @pair_distance(own, other, tests) else continue
        runs = @runs_for(who, [own, other].filter(build => builds.has(build)), tests)
        choices.push(Choice { feature, distance, runs })
      }
    }
  }

  choices.sort_by(choice => (choice.distance, choice.feature[..]))
  var batches: List<List<Text>> = [[]]
  for _, of_feature in choices.group_by(choice => choice.feature) {
    closest = of_feature.filter(choice => choice.distance == of_feature[0].distance)
    batches = batches.flat_map(batch => closest.map(choice => batch + choice.runs))
  }

  batches.map(batch => copy Set.of(batch).keys().first_items(size))
}

fn check_result(
  edit model: Model,
  who: Int,
  client: TestClient,
  build: Str,
  test: Str,
  passed: Bool,
) {
  outcome: Outcome = if passed { :passed } else { :failed }
  expected = model.report(who, "{build}:{test}", passed)
  expect send_result(client, build, test, outcome, model.revisions[test]) == expected
}

// Compares the outcomes that are saved for a test on each build, and their order.
fn check_runs(model: Model, chair: TestClient, test: Str) {
  shown = json.parse(chair.get("/results?test={test}").body).at("builds").items().map(it => {
    (it.at("build").text(), it.at("runs").items().map(run => run.at("outcome").text() == "passed"))
  })

  expect shown == all_builds.filter_map(build => {
    (build, (try model.cells.get("{build}:{test}")).votes.map(vote => vote.1))
  })
}

fn check_claim(edit model: Model, who: Int, client: TestClient, builds: List<Text>, size: Int) {
  expect model.features.all(
    (_, tests) => not all_builds.any(build => model.is_stalled(who, build, tests))
  )
  useful = model.useful_runs(who, builds)
  reply = post_claim(client, builds, size)
  runs = runs_of(reply)
  expect runs.all(run => useful.has(run)) and Set.of(runs).size == runs.size
  distances = runs.filter_map(run => useful.get(run))
  expect distances.first() == useful.values().min()

  // With several builds, those outside a feature's closest pair wait for a later batch.
  if builds.size == 1 {
    expect distances == useful.values().sorted().first_items(size)
  }

  expect model.fair_batches(who, builds, size).has(runs)
  if not runs.is_empty() {
    model.batches.push(Batch { id: reply.text_at("id"), who, runs })
  }
}

fn check_give_back(edit batch: Batch, who: Int, client: TestClient) {
  is_held = batch.who == who and not batch.runs.is_empty()
  expect client.delete("/batches/{batch.id}").status() == if is_held { 204 } else { 404 }
  if is_held { batch.runs.clear() }
}

fn check_batches(model: Model, volunteers: [TestClient]) {
  for who, client in volunteers {
    held = model.batches.filter(batch => batch.who == who and not batch.runs.is_empty())
    expect batches_of(client) == held.map(batch => (batch.id, batch.runs))
    expect skips_of(client) == all_tests.filter(test => model.skips_test(who, test)).join(" ")
  }
}

// The report, as a client reads it.
data Listing is Json { proven: List<Entry>, open: List<Entry>, at_risk: List<Entry> }

data Entry is Json {
  feature: Text,
  title: Text,
  pair: List<Side> = [],
  runs_left: Int = 0,
  doubtful: Bool? = none,
  needs_volunteers: List<Text>? = none,
  reason: Text = "",
  blocking_tests: List<Blocker> = [],
}

data Side is Json { build: Text, engine: Text }

data Blocker is Json {
  test: Text,
  failed_in: List<Text>,
  disputed_in: List<Text>,
  unrun_in: List<Text>,
  suspect_in: List<Text>,
}

fn check_report(model: Model, chair: TestClient) {
  shown = json.decode_strict<Listing>(chair.get("/report").body)
  var expected = Listing { proven: [], open: [], at_risk: [] }
  for feature in model.features.keys().sorted() {
    tests = model.features[feature]
    var entry = Entry { feature, title: feature }
    distance = model.distance(tests) else {
      entry.reason = model.risk(tests)
      entry.blocking_tests = model.blockers(tests, [])
      expected.at_risk.push(entry)
      continue
    }

    // Any of the closest pairs will do.
    listed = (shown.proven + shown.open).first_where(it => it.feature == feature)
    pair = listed.map(it => it.pair.map(side => side.build)) else []
    expect pair.size == 2 and model.pair_distance(pair[0], pair[1], tests) == some(distance)
    entry.pair = pair.map(build => Side { build, engine: model.engine(build) })
    if distance == 0 {
      expected.proven.push(entry)
    } else {
      entry.runs_left = distance
      entry.doubtful = model.is_doubtful(tests)
      entry.needs_volunteers = model.needs_volunteers(tests, pair)
      entry.blocking_tests = model.blockers(tests, pair)
      expected.open.push(entry)
    }
  }

  expect shown == expected
}

fn pick(edit rng: random.Rng, from: [Text]) -> Text { from[rng.below(from.size)] }

fn pick_builds(edit rng: random.Rng) -> List<Text> {
  Set.of(List.filled_by(1 + rng.below(3), _ => pick(edit rng, all_builds))).keys()
}

fn take_step(edit model: Model, edit rng: random.Rng, chair: TestClient, volunteers: [TestClient]) {
  who = rng.below(volunteers.size)
  build = pick(edit rng, all_builds)
  test = pick(edit rng, all_tests)
  revision = model.revisions.get(test) else panic("no such test")
  match rng.below(66) {
    0..=21 => {
      check_result(edit model, who, volunteers[who], build, test, rng.below(5) > 0)
      check_runs(model, chair, test)
    }
    22..=29 | 46..=51 => {
      check_claim(edit model, who, volunteers[who], pick_builds(edit rng), 1 + rng.below(5))
    }
    30 | 31 => {
      upload_tests(chair, [test], "v{revision + 1}")
      model.revisions.increment(test)
      model.cells.retain((run, _) => not run.ends_with(":{test}"))
      for edit batch in model.batches { batch.runs.retain(run => not run.ends_with(":{test}")) }
    }
    32..=34 => {
      name = pick(edit rng, all_features)
      tests = all_tests.filter(_ => rng.below(2) == 0)
      expect map_feature(chair, name, tests).status() == 200
      model.features[name] = tests
    }
    35 => {
      engine = pick(edit rng, ["blink", "gecko", "webkit"])
      put_browser(chair, "edge", engine)
      model.engines["edge"] = engine
    }
    36 => {
      if not model.retired.add(build) { _ = model.retired.swap_remove(build) }
      put_build(chair, build, retired: model.retired.has(build))
    }
    37 | 38 => {
      move_clock(clock_move)
      for edit batch in model.batches {
        batch.age += 1
        if batch.age == 2 { batch.runs.clear() }
      }

      model.offers.retain((_, offer) => offer.moves_left > 0)
      for _, edit offer in model.offers { offer.moves_left -= 1 }
    }
    39..=42 => if not model.batches.is_empty() {
      // One of the latest few, which its own volunteer usually asks for.
      edit batch = model.batches[model.batches.size - 1 - rng.below(min(model.batches.size, 4))]
      asker = if rng.below(4) == 0 { who } else { batch.who }
      check_give_back(edit batch, asker, volunteers[asker])
    }
    43 => if revision > 1 {
      expect send_result(volunteers[who], build, test, :failed, revision - 1) == "outdated"
    }
    44 => {
      name = pick(edit rng, all_features)
      status = if model.features.swap_remove(name) is none { 404 } else { 204 }
      expect chair.delete("/features/{name}").status() == status
    }
    52..=57 => {
      offer = Pledge { builds: pick_builds(edit rng), moves_left: rng.below(4) }
      time = offer.moves_left * clock_move + 1h
      expect send_offer(volunteers[who], offer.builds, time).status() == 200
      model.offers[who] = offer
    }
    58 => {
      status = if model.offers.swap_remove(who) is none { 404 } else { 204 }
      expect volunteers[who].delete("/me/offer").status() == status
    }
    59 => if who > 0 {
      _ = model.offers.swap_remove(who)
      for role in [Role.applicant, :volunteer] {
        expect give_role(chair, others[who - 1], role).status() == 200
      }
    }
    60..=65 => {
      tests = List.filled_by(rng.below(3), _ => pick(edit rng, all_tests))
      skip_tests(volunteers[who], tests)
      model.skips[who] = tests
      for edit batch in model.batches {
        if batch.who == who {
          batch.runs.retain(run => not tests.any(it => run.ends_with(":{it}")))
        }
      }
    }
    else => {
      kill()
      start([])
      for name in all_tests { check_runs(model, chair, name) }
    }
  }
}

// Gives each build results that are mostly passed or disputed, and retires about half of them.
// Random steps seldom reach a retired build that only lacks a settlement.
fn add_history(
  edit model: Model,
  edit rng: random.Rng,
  chair: TestClient,
  volunteers: [TestClient],
) {
  for build in all_builds {
    for test in all_tests {
      for who, passed in [true, false].first_items([0, 1, 1, 1, 2, 2][rng.below(6)]) {
        check_result(edit model, who, volunteers[who], build, test, passed)
      }
    }

    if rng.below(2) == 0 {
      model.retired.add(build)
      put_build(chair, build, retired: true)
    }
  }
}

test "the report and the queue agree with a plain model" (seed: u64) with scenarios {
  set_time_limit(5m)
  with_grid(chair => {
    volunteers = [chair] + others.map(name => admit(chair, name))
    put_build(chair, "firefox-2")
    upload_tests(chair, all_tests)
    var model = Model {}, rng = random.new(seed)
    if rng.below(2) == 0 {
      // A build can only wait on two others if there's a third.
      put_browser(chair, "edge", "webkit")
      model.engines["edge"] = "webkit"
    }

    if rng.below(2) == 0 { add_history(edit model, edit rng, chair, volunteers) }
    for _ in 0..200 {
      take_step(edit model, edit rng, chair, volunteers)
      check_report(model, chair)
      check_batches(model, volunteers)
    }
  })
}

// The steps above seldom have several volunteers change their minds about one test.
test "a test that's fought over agrees with a plain model" (seed: u64) with scenarios {
  set_time_limit(5m)
  with_grid(chair => {
    volunteers = [chair] + (others + ["di", "ed"]).map(name => admit(chair, name))
    put_build(chair, "firefox-2")
    var model = Model {}, rng = random.new(seed)
    for build in all_builds {
      for _ in 0..20 {
        who = rng.below(volunteers.size)
        check_result(edit model, who, volunteers[who], build, "a", rng.below(2) == 0)
        check_report(model, chair)
      }
    }

    kill()
    start([])
    check_runs(model, chair, "a")
    check_report(model, chair)
  })
}
