// The routes by which volunteers list the tests that they can't run.
import error
import json { Json }
import server/http { Request, Response }
import server/verbs { Verbs }
import ./access { Volunteer }
import ./batches { is_owed }
import ./names { TestName }
import ./state { SkipList, Slot, State, database, find_unknown }
import ./suite
import ./terms { skips_test }

pub fn add_routes(edit router: http.Router<Text>) {
  router.read("GET /me/skips", show_skips)
  router.with(suite.long_list, group => group.write("PUT /me/skips", put_skips))
}

data SkipsView is Json { tests: List<Text> }

fn show_skips(volunteer: Volunteer, request: Request) -> SkipsView {
  database.read(request, state => SkipsView { tests: state.skipped_by(volunteer.caller.id) })
}

type SkippedNames = List<TestName> where it.size <= 200
data SkipsForm is Json { tests: SkippedNames }

fn put_skips(volunteer: Volunteer, request: Request, form: SkipsForm) -> Response {
  named = form.tests.map(name => Text(name))
  database.write(request, volunteer.caller, (state, tx) => {
    access.check_role(tx, :volunteer)
    if find_unknown(state.tests, named) is some(at) {
      fail error.new(422, "tests[{at}] isn't recorded.", code: "unknown_test")
    }

    tests = Set.of(named).keys().sorted()
    set_skips(edit state, tx.user_id, tests, tx.now)
    http.json_of(200, SkipsView { tests })
  })
}

fn set_skips(edit state: State, volunteer: Str, tests: [Text], now: Moment) {
  claim every test: Text { skips_test(state, volunteer, test) == tests.has(test) }
  claim state.skips.differs_only_at(old state.skips, volunteer)

  // A skip isn't a result. It ends their holds of those tests, and no others.
  claim identical(state, State { ..old state, skips: state.skips, holds: state.holds })
  claim every slot: Slot {
    if is_owed(state, volunteer, now, slot) { not skips_test(state, volunteer, slot.test) }
  }

  claim every slot: Slot {
    state.holds.row(slot) == (old state).holds.row(slot)
      or (is_owed(old state, volunteer, now, slot) and tests.has(slot.test))
  }

  state.skips.put(volunteer, SkipList { tests })
  batches.give_back_tests(edit state, volunteer, tests, now)
}
