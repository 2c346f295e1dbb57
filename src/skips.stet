// The routes by which volunteers list the tests that they can't run.
import json { Json }
import server/http { Request, Response }
import server/verbs { Verbs }
import ./access { Volunteer }
import ./batches
import ./names { TestName }
import ./state { SkipList, database }
import ./suite

pub fn add_routes(edit router: http.Router<Text>) {
  router.read("GET /me/skips", show_skips)
  router.with(http.Options { max_body: 2 << 20 }, group => group.write("PUT /me/skips", put_skips))
}

data SkipsView is Json { tests: List<Text> }

fn show_skips(volunteer: Volunteer, request: Request) -> SkipsView {
  database.read(request, state => SkipsView { tests: state.skipped_by(volunteer.caller.id) })
}

type SkippedNames = List<TestName> where it.size <= 200
data SkipsForm is Json { tests: SkippedNames }

fn put_skips(volunteer: Volunteer, request: Request, form: SkipsForm) -> Response {
  named = form.tests.map(name => Text(name))
  database.write(request, volunteer.caller, (state, tx) => {
    access.check_role(tx, :volunteer)
    suite.check_tests(state, named)
    tests = Set.of(named).keys().sorted()
    state.skips.put(tx.user_id, SkipList { tests })
    batches.give_back_tests(edit state, tx.user_id, tests, tx.now)
    http.json_of(200, SkipsView { tests })
  })
}
