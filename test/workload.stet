// What the scripts about restarts send to a server, and how they compare its answers.
import web
import ./driver { Refused, ResultForm, build_name, tests_each }

// In each round every test changes, and each volunteer then passes them all on each build.
pub data Workload { features: Size, builds: Size = 2, volunteers: Size = 1, rounds: Size = 1 }

// Sends it until a write is refused for want of room, and returns how many rounds were finished.
pub fn Workload.send(self, chair: web.Client) -> Int {
  tests = List.filled_by(@features * tests_each, number => "t{number}")
  driver.add_catalog(chair, tests, :split)
  volunteers = driver.admit_volunteers(chair, @volunteers)
  for done in 0..@rounds {
    @send_round(chair, volunteers, tests, done + 1) catch Refused { status: 507 } { return done }
  }

  @rounds
}

fn Workload.send_round(
  self,
  chair: web.Client,
  volunteers: [web.Client],
  tests: [Text],
  revision: Int,
) {
  driver.upload_tests(chair, tests, "v{revision}")
  for number in 0..@builds {
    build = build_name(number)
    passes = tests.map(test => ResultForm { test, revision, build, outcome: "passed" })
    for volunteer in volunteers { driver.post_results(volunteer, passes) }
  }
}

// Returns the report and a test's results, which have to get 200.
pub fn answers(chair: web.Client) -> List<List<u8>> {
  [chair.get("/report").body, chair.get("/results?test=t0").body]
}

pub fn check_unchanged(chair: web.Client, before: [List<u8>]) {
  if answers(chair) != before { panic("a restart changed the report or the results") }
}
