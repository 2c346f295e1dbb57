// The routes by which editors record browsers and their builds.
import error
import json { Json }
import server/http { Request, Response }
import server/verbs { Verbs }
import ./access { Editor, Volunteer }
import ./names { Name }
import ./paging { Page, Paging }
import ./state { Browser, Build, database }

// Judging a feature looks at each of its tests on every build.
const max_builds = 500
const max_builds_under_test = 30

// The builds that a claim or an offer names, which may be retired. A claim may look through the
// runs of every test on each of them.
pub type BuildNames = List<Name> where 1 <= it.size <= max_builds_under_test

// The refusal of a claim or an offer, for the name at this position.
pub fn unknown_build(at: Size) -> error.Error {
  error.new(422, "builds[{at}] isn't recorded.", code: "unknown_build")
}

pub fn add_routes(edit router: http.Router<Text>) {
  router.read("GET /browsers", list_browsers)
  router.write("PUT /browsers/:name", put_browser)
  router.read("GET /builds", list_builds)
  router.write("PUT /builds/:name", put_build)
}

data BrowserForm is Json { engine: Name }
data BrowserView is Json { name: Text, engine: Text }

fn list_browsers(_: Volunteer, request: Request, paging: Paging) -> Page<BrowserView> {
  database.read(request, state => {
    page = state.browsers.all().page(paging.from, paging.limit, (name, browser) => {
      BrowserView { name, engine: browser.engine }
    })

    Page { items: page.items, next: page.next }
  })
}

fn put_browser(editor: Editor, request: Request, name: Str, form: BrowserForm) -> Response {
  names.check_name(name)
  database.write(request, editor.caller, (state, tx) => {
    access.check_role(tx, :editor)
    state.browsers.put(name, Browser { engine: form.engine })
    http.json_of(200, BrowserView { name, engine: form.engine })
  })
}

data BuildForm is Json { browser: Name, retired: Bool = false }
data BuildView is Json { name: Text, browser: Text, retired: Bool }

fn list_builds(_: Volunteer, request: Request, paging: Paging) -> Page<BuildView> {
  database.read(request, state => {
    page = state.builds.all().page(paging.from, paging.limit, (name, build) => {
      BuildView { name, browser: build.browser, retired: build.is_retired }
    })

    Page { items: page.items, next: page.next }
  })
}

fn put_build(editor: Editor, request: Request, name: Str, form: BuildForm) -> Response {
  names.check_name(name)
  database.write(request, editor.caller, (state, tx) => {
    access.check_role(tx, :editor)
    if not state.browsers.has(form.browser) {
      fail error.new(422, "Record the browser first.", code: "unknown_browser")
    }

    state.builds.put(name, Build { browser: form.browser, is_retired: form.retired })
    if state.builds.size() > max_builds {
      fail error.conflict("There can be {max_builds} builds at most.", code: "over_limit")
    }

    if state.builds.all().values().count(build => not build.is_retired) > max_builds_under_test {
      fail error.conflict(
        "Retire a build first. At most {max_builds_under_test} can be under test.",
        code: "over_limit",
      )
    }

    http.json_of(200, BuildView { name, browser: form.browser, retired: form.retired })
  })
}
