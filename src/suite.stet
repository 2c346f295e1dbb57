// The routes by which editors record the standard's tests.
import error
import json { Json }
import server/http { Request, Response }
import server/verbs { Verbs }
import ./access { Editor, Volunteer }
import ./names { ShortText, Link, TestName }
import ./paging { Page, Paging }
import ./state { Slot, State, Test, database }

// For the routes that take a list of tests or results. The largest is an upload of 1,000 tests with
// the longest names, URLs and versions, which is nearly 1 MB before JSON's escapes.
pub const long_list = http.Options { max_body: 2 << 20 }

pub fn add_routes(edit router: http.Router<Text>) {
  router.read("GET /tests", list_tests)
  router.with(long_list, group => group.write("POST /tests", put_tests))
}

// Adds or changes a test, and returns its revision. Only a real change starts a new revision, so a
// whole suite can be uploaded again without voiding anything.
pub fn put_test(edit state: State, name: Str, url: Link, version: ShortText) -> Int {
  claim identical(state.ledger, old state.ledger)
  claim every slot: Slot {
    state.sheets.runs(slot) == (old state).sheets.runs(slot)
      or (slot.test == name and slot.revision < result)
  }

  claim state.tests.differs_only_at(old state.tests, name)
  claim state.tests.row(name) is some(saved)
    and saved.url == url
    and saved.version == version
    and saved.revision == result
  claim if (old state.tests).row(name) is some(earlier) {
    result
      == earlier.revision + if earlier.url == url and earlier.version == version { 0 } else { 1 }
  } else {
    result == 1
  }

  revision = match state.tests.get(name) {
    none => 1
    some(saved) if saved.url == url and saved.version == version => return saved.revision
    some(saved) => {
      state.sheets.remove(name, saved.revision)
      saved.revision + 1
    }
  }

  state.tests.put(name, Test { url, version, revision })
  revision
}

data TestView is Json { name: Text, url: Text, version: Text, revision: Int }

fn list_tests(_: Volunteer, request: Request, paging: Paging) -> Page<TestView> {
  database.read(request, state => {
    page = state.tests.all().page(paging.from, paging.limit, (name, saved) => {
      TestView { name, url: saved.url, version: saved.version, revision: saved.revision }
    })

    Page { items: page.items, next: page.next }
  })
}

data TestForm is Json { name: TestName, url: Link, version: ShortText }
type TestForms = List<TestForm> where it.size <= 1_000
data Upload is Json { tests: TestForms }

data Revision is Json { name: Text, revision: Int }
data Uploaded is Json { tests: List<Revision> }

fn put_tests(editor: Editor, request: Request, upload: Upload) -> Response {
  names = Set.of(upload.tests.map(form => form.name))
  error.check(names.size == upload.tests.size, "A test is listed twice.", code: "duplicate_test")

  database.write(request, editor.caller, (state, tx) => {
    access.check_role(tx, :editor)
    var tests = List<Revision>()
    for form in upload.tests {
      revision = put_test(edit state, form.name, form.url, form.version)
      tests.push(Revision { name: form.name, revision })
    }

    http.json_of(200, Uploaded { tests })
  })
}
