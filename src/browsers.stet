// The routes by which editors record browsers.
import json { Json }
import server/http { Request, Response }
import server/verbs { Verbs }
import ./access { Editor }
import ./names { Name }
import ./state { Browser, database }

pub fn add_routes(edit router: http.Router<Text>) {
  router.write("PUT /browsers/:name", put_browser)
}

data BrowserForm is Json { engine: Name }
data BrowserView is Json { name: Text, engine: Text }

fn put_browser(editor: Editor, request: Request, name: Name, form: BrowserForm) -> Response {
  database.write(request, editor.caller, (state, _) => {
    state.browsers.put(name, Browser { engine: form.engine })
    http.json_of(200, BrowserView { name, engine: form.engine })
  })
}
