// The histories that the scripts about restarts give a server.
import web
import ./driver { Refused, ResultForm, build_name, tests_each }

// In each round every test changes, and each volunteer then passes them all on each build.
pub data Past { features: Size, builds: Size = 2, volunteers: Size = 1, rounds: Size = 1 }

// Sends it until a write is refused for want of room, and returns how many rounds were finished.
pub fn Past.send(self, chair: web.Client) -> Int {
  driver.add_builds(chair)
  tests = List.filled_by(@features * tests_each, number => "t{number}")
  driver.upload_tests(chair, tests)
  for number, listed in tests.chunks(tests_each).list() {
    driver.map_feature(chair, number, listed)
  }

  volunteers = List.filled_by(@volunteers, number => driver.admit(chair, "volunteer-{number}"))
  for done in 0..@rounds {
    @send_round(chair, volunteers, tests, done + 1) catch Refused { status: 507 } { return done }
  }

  @rounds
}

fn Past.send_round(
  self,
  chair: web.Client,
  volunteers: [web.Client],
  tests: [Text],
  revision: Int,
) {
  driver.upload_tests(chair, tests, "v{revision}")
  for number in 0..@builds {
    build = build_name(number)
    passes = tests.map(test => ResultForm { test, revision, build, outcome: "passed" })
    for volunteer in volunteers { driver.post_results(volunteer, passes) }
  }
}

// Returns the report and a test's results, which have to get 200.
pub fn answers(chair: web.Client) -> List<List<u8>> {
  [chair.get("/report").body, chair.get("/results?test=t0").body]
}

pub fn check_answers(chair: web.Client, before: [List<u8>]) {
  if answers(chair) != before { panic("a restart changed the report or the results") }
}
