# Two Independent Passes

A conformance testing queue for a working group, as a JSON service over HTTP. A feature of a draft
standard is proven once two browsers with different engines pass all of its tests. Editors record
the browsers, tests and features, volunteers claim the runs that are closest to proving one, and
the chair reads which are proven, open or at risk. NOTES.md has the rules and the open questions.

## Running it

    stet build -o tmp/main
    CHAIR_NAME=chair CHAIR_PASSWORD='a long password' tmp/main

It listens on `HOST` and `PORT` (127.0.0.1:8080), and keeps its data in the folder `DATA` (data).
The two `CHAIR_` settings create the first chair. In another shell, set up a feature:

    call() { curl -s -X "$1" "127.0.0.1:8080$2" -H "Authorization: Bearer $TOKEN" ${3:+--json "$3"}; echo; }
    TOKEN=$(curl -s 127.0.0.1:8080/login --json '{"name":"chair","password":"a long password"}' |
      sed 's/.*"token":"\([^"]*\)".*/\1/')

    call PUT /browsers/chrome '{"engine":"blink"}'
    call PUT /browsers/firefox '{"engine":"gecko"}'
    call PUT /builds/chrome-140 '{"browser":"chrome"}'
    call PUT /builds/firefox-142 '{"browser":"firefox"}'
    call POST /tests '{"tests":[{"name":"grid/gap.html","url":"https://tests.example/gap","version":"9f2c"}]}'
    call PUT /features/grid '{"title":"Grid layout","tests":["grid/gap.html"]}'

Then claim a batch, report on it, and see the feature proven:

    call POST /batches '{"builds":["chrome-140","firefox-142"]}'
    call POST /results '{"results":[
      {"test":"grid/gap.html","revision":1,"build":"chrome-140","outcome":"passed"},
      {"test":"grid/gap.html","revision":1,"build":"firefox-142","outcome":"passed"}]}'
    call GET /report

## Routes
The roles are `applicant`, `volunteer`, `editor` and `chair`, and each may do what those before it may.

| Route | Who | What it does |
|-|-|-|
| `POST /join`, `POST /login` | anyone | Takes `{name, password}`, and returns a bearer `token`. A new member is an applicant |
| `POST /logout`, `DELETE /me` | applicant | Ends the session, or the account. Ten minutes after a login, that needs `{password}` |
| `GET /members` | chair | Lists the members |
| `PUT /members/:id/role` | chair | Takes `{role}` |
| `PUT /browsers/:name` | editor | Takes `{engine}` |
| `PUT /builds/:name` | editor | Takes `{browser, retired?}` |
| `POST /tests` | editor | Adds or changes `{tests: [{name, url, version}]}`. A new `url` or `version` starts a new `revision`, which voids that test's results |
| `PUT /features/:name` | editor | Takes `{title, tests}` |
| `DELETE /features/:name` | editor | Drops a feature, and keeps its tests and their results |
| `GET /browsers`, `/builds`, `/tests`, `/features` | volunteer | Lists them |
| `POST /batches` | volunteer | Takes `{builds, size?}`, and holds up to `size` runs (20) for four hours. It's 204 if there's nothing useful to run |
| `GET /batches`, `DELETE /batches/:id` | volunteer | Lists the runs that the caller still holds, or gives a batch back |
| `POST /results` | volunteer | Takes `{results: [{test, revision, build, outcome}]}`, where an outcome is `passed` or `failed`. Each gets a receipt: `recorded`, `already_known`, `needs_another_volunteer` or `outdated` |
| `GET /results?test=NAME` | editor | Shows a test's runs and verdict on each build |
| `GET /report` | editor | Lists the features that are `proven`, `open` and `at_risk` |
| `GET /healthz` | anyone | Says that the service is up |

In the report, a proven feature has the `pair` of builds that proves it, and an open one has its
closest `pair` and their `runs_left`. One at risk has a `reason`: `failures`, `too_few_engines` or
`no_tests`. Open and at-risk features list their `blocking_tests`, each with the builds that it
`failed_in`, and those of the closest pair that it's `disputed_in` or `unrun_in`.

The members and the four catalog lists come as `{items, next}`, and take `?limit=` and `?from=NEXT`.
An error is `{error, message}`. A retried write that has the same `Idempotency-Key` header is done once.

There can be 1,000 features, with 2,000 tests each and 20,000 in all, and 500 builds, of which 30
aren't retired. A request can upload 1,000 tests, claim 100 runs or report 500, and a volunteer can
hold 500. With all of those tests run on 30 builds, a claim or a report takes about 0.2 s.

## How sure it is
**Proved,** taking the store's word for what it saves:
- A feature is listed as proven exactly when it has tests, and two builds with different engines
  have each passed the current revision of every one. The report names two such builds.
- A test counts as passed or failed only if most of its runs on that build say so. A new run that
  conflicts with the verdict starts a dispute, and only a volunteer who hasn't run it can end one.
- Changing a test gives it a new revision, and leaves every other test and all saved runs alone.
- The queue chooses only runs on the volunteer's builds that nobody holds and that they haven't
  made. No route takes a run from another volunteer before their hold ends.
- Given each build's verdicts, a feature is at risk exactly when no pair is left unblocked, and the
  pair that's chosen for the report or for a volunteer is a closest unblocked one.

**Checked on every write:** only editors change the catalog, and a volunteer only adds runs, in
their own name and for a test's current revision.

**Only tested:** that the routes pass each request to those functions and save or send the answer,
which builds a volunteer can help with, turning the chosen pairs into a batch and its order, the
report's blocking tests and reasons, who may call each route, and surviving crashes, retries and
simultaneous requests. The report's statuses and the queue are compared with a plain model on random
histories, and test/run.stet runs the built server at its limits.
