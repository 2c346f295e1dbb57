// The routes by which editors map tests to features. A test may serve several features, and its
// results don't depend on which.
import error
import json { Json }
import server/http { Request, Response }
import server/verbs { Verbs }
import ./access { Editor, Volunteer }
import ./names { ShortText, Name, TestName }
import ./paging { Page, Paging }
import ./state { Feature, State, database, find_unknown }
import ./suite

// The report and the queue look at every test of every feature.
const max_features = 1_000
const max_mapped_tests = 20_000

pub fn add_routes(edit router: http.Router<Text>) {
  router.read("GET /features", list_features)
  router.write("DELETE /features/:name", delete_feature)
  router.with(suite.long_list, group => group.write("PUT /features/:name", put_feature))
}

data FeatureView is Json { name: Text, title: Text, tests: List<Text> }

fn list_features(_: Volunteer, request: Request, paging: Paging) -> Page<FeatureView> {
  database.read(request, state => {
    page = state.features.all().page(paging.from, paging.limit, (name, feature) => {
      FeatureView { name, title: feature.title, tests: feature.tests }
    })

    Page { items: page.items, next: page.next }
  })
}

type TestNames = List<TestName> where it.size <= 2_000
data FeatureForm is Json { title: ShortText, tests: TestNames }

fn put_feature(editor: Editor, request: Request, name: Str, form: FeatureForm) -> Response {
  names.check_name(name)
  tests = form.tests.map(test_name => Text(test_name))
  error.check(Set.of(tests).size == tests.size, "A test is listed twice.", code: "duplicate_test")

  database.write(request, editor.caller, (state, tx) => {
    access.check_role(tx, :editor)
    if find_unknown(state.tests, tests) is some(at) {
      fail error.new(422, "Record tests[{at}] first.", code: "unknown_test")
    }

    state.features.put(name, Feature { title: form.title, tests })
    check_limits(state)
    http.json_of(200, FeatureView { name, title: form.title, tests })
  })
}

fn check_limits(state: State) {
  if state.features.size() > max_features {
    fail error.conflict("There can be {max_features} features at most.", code: "over_limit")
  }

  var mapped = 0
  for row in state.features.all() { mapped += row.value().tests.size }
  if mapped > max_mapped_tests {
    fail error.conflict("Features can list {max_mapped_tests} tests in all.", code: "over_limit")
  }
}

fn delete_feature(editor: Editor, request: Request, name: Name) -> Response {
  database.write(request, editor.caller, (state, tx) => {
    access.check_role(tx, :editor)
    if not state.features.has(name) { fail error.not_found() }
    state.features.remove(name)
    http.empty(204)
  })
}
