# Two Independent Passes

A conformance testing queue for a working group, as a JSON service over HTTP. A feature of a draft
standard is proven once two browsers with different engines pass all of its tests. Editors record
the browsers, tests and features, volunteers claim the runs that are closest to proving one, and
the chair reads which are proven, open or at risk. Volunteers can also offer the builds that they'll
run, so that the queue doesn't have others repeat their work, and skip the tests that they can't run.
NOTES.md has the rules.

## Running it

    stet build -o tmp/main
    CHAIR_NAME=chair CHAIR_PASSWORD='a long password' tmp/main

It listens on `HOST` and `PORT` (127.0.0.1:8080), and keeps its data in the folder `DATA` (data).
The two `CHAIR_` settings appoint a chair, and each name works once. If the last chair leaves, or
one can't be trusted, restart with a new name: that chair outranks all who came before, and can
lower them. In another shell, set up a feature:

    call() { curl -s -X "$1" "127.0.0.1:8080$2" -H "Authorization: Bearer $TOKEN" ${3:+--json "$3"}; echo; }
    TOKEN=$(curl -s 127.0.0.1:8080/login --json '{"name":"chair","password":"a long password"}' |
      sed 's/.*"token":"\([^"]*\)".*/\1/')

    call PUT /browsers/chrome '{"engine":"blink"}'
    call PUT /browsers/firefox '{"engine":"gecko"}'
    call PUT /builds/chrome-140 '{"browser":"chrome"}'
    call PUT /builds/firefox-142 '{"browser":"firefox"}'
    call POST /tests '{"tests":[{"name":"grid/gap.html","url":"https://tests.example/gap","version":"9f2c"}]}'
    call PUT /features/grid '{"title":"Grid layout","tests":["grid/gap.html"]}'

Then claim a batch, report on it, and see the feature proven:

    call POST /batches '{"builds":["chrome-140","firefox-142"]}'
    call POST /results '{"results":[
      {"test":"grid/gap.html","revision":1,"build":"chrome-140","outcome":"passed"},
      {"test":"grid/gap.html","revision":1,"build":"firefox-142","outcome":"passed"}]}'
    call GET /report

## Routes
The roles are `applicant`, `volunteer`, `editor` and `chair`, and each may do what those before it may.

| Route | Who | What it does |
|-|-|-|
| `POST /join`, `POST /login` | anyone | Takes `{name, password}`, and returns a bearer `token`. A new member is an applicant |
| `POST /logout`, `DELETE /me` | applicant | Ends the session, or the account. Ten minutes after a login, that needs `{password}` |
| `GET /members` | chair | Lists the members |
| `PUT /members/:id/role` | chair | Takes `{role}`. It's 403 `outranked` for a chair whom the caller doesn't outrank |
| `PUT /browsers/:name` | editor | Takes `{engine}` |
| `PUT /builds/:name` | editor | Takes `{browser, retired?}` |
| `POST /tests` | editor | Adds or changes `{tests: [{name, url, version}]}`. A new `url` or `version` starts a new `revision`, which voids that test's results |
| `PUT /features/:name` | editor | Takes `{title, tests}` |
| `DELETE /features/:name` | editor | Drops a feature, and keeps its tests and their results |
| `GET /browsers`, `/builds`, `/tests`, `/features` | volunteer | Lists them |
| `PUT /me/offer` | volunteer | Takes `{builds, until}`, and replaces the caller's offer to run those builds. `until` is a time in the next seven days, or else it's 422 `bad_until` |
| `GET /me/offer`, `DELETE /me/offer` | volunteer | Shows the caller's offer, or ends it. It's 404 if that has ended |
| `GET /offers`, `DELETE /offers/:volunteer` | editor | Lists each `{volunteer, builds, until}` by member id, or ends one |
| `PUT /me/skips` | volunteer | Takes `{tests}`, and replaces the list of tests that the caller's claims leave out. Any runs of them that the caller holds are given back. Returns `{tests}`, sorted and each named once, or 422 `unknown_test` |
| `GET /me/skips` | volunteer | Shows the caller's list, which starts empty |
| `POST /batches` | volunteer | Takes `{builds, size?}`, and holds up to `size` runs (20) for four hours. On a retired build, those are only disputes. It's 204 if there's nothing useful to run, as when the builds wait for others |
| `GET /batches`, `DELETE /batches/:id` | volunteer | Lists the runs that the caller still holds, or gives a batch back |
| `POST /results` | volunteer | Takes `{results: [{test, revision, build, outcome}]}`, where an outcome is `passed` or `failed`. Each gets a receipt: `recorded`, `already_known`, `needs_another_volunteer` or `outdated` |
| `GET /results?test=NAME` | editor | Shows a test's runs and verdict on each build |
| `GET /report` | editor | Lists the features that are `proven`, `open` and `at_risk` |
| `GET /healthz` | anyone | Says that the service is up |

In the report, a proven feature has the `pair` of builds that proves it, and an open one has its
closest `pair` and their `runs_left`. One at risk has a `reason`: `failures`, `too_few_engines` or
`no_tests`. Open and at-risk features list their `blocking_tests`, each with the builds that it
`failed_in`, and those of the closest pair that it's `disputed_in` or `unrun_in`.

Three more fields show a feature that's hopeless or stalled. NOTES.md says what *suspect* and
*covered* mean, and when a build *waits*.
- A blocking test's `suspect_in` has those of its `unrun_in` on which it's suspect.
- An open feature is `doubtful` if each pair that could still prove it has a suspect test.
- Its `needs_volunteers` has the builds of its `pair` that aren't covered, or is empty if any two
  covered builds have different engines.

The members, the offers and the four catalog lists come as `{items, next}`, and take `?limit=` and
`?from=NEXT`.
An error is `{error, message}`. A retried write that has the same `Idempotency-Key` header is done once,
and gets its first reply again, even a batch that has since ended or has tests that are now skipped.
`GET /batches` is up to date.

There can be 1,000 features, with 2,000 tests each and 20,000 in all, and 500 builds, of which 30
aren't retired. A request can upload 1,000 tests, offer 30 builds, claim 100 runs from 30 builds or
report 500, and a volunteer can hold 500 runs and skip 200 tests. With all of those tests run on 30
builds, a claim or a report takes under 0.1 s, also with 1,000 offers. If each of those volunteers
has a full list, it takes 0.1 to 0.3 s. With every test disputed on all 500 builds, or every run
held, it takes about 0.3 s. The slowest that's known takes 0.7 s, with or without full lists, when
offers leave each of those 500 builds just one dispute short of covered in every feature.

A result takes about 15 bytes of disk, or 600 for a while if it's reported alone. A million take up
to 200 MB of memory, or about 10 MB once they're void. Each start reads them all, in under a second
for each million, void or not and however many volunteers ran each test. Each 100,000 tests that
have results add about half a second.

| History | Results | Start | Memory after it |
|-|-|-|-|
| 20,000 tests changed and passed on two builds, 75 times | 3 million | 2 s | 60 MB |
| 2,000 tests passed on two builds by 500 volunteers | 2 million | 1 s | 200 MB |
| 20,000 tests imported for 500 builds | 10 million | 5 s | 570 MB |

`STET_MEMORY`, as in `STET_MEMORY=1G`, limits its memory. Writes get 507 once about three quarters
of that is in use, though one with a large body may get 503. It starts on whatever it accepted under
the same limit, and gives the same report and results. It also does so on a full disk, and then
accepts results within a minute of there being room. That has two limits:
- Once writes are refused, a report of over 2 MB for each 512 MB of the limit may be refused too,
  before a restart or after one. A report grows by about 100 bytes for each blocking test, and more
  with long names.
- There can be 400,000 tests that have results, counting those that are in no feature, and 20,000
  for each 256 MB of the limit. With many more, a start on a full disk or full memory can leave the
  results unreadable until there's room.

Otherwise a history may be of any length. The longest that's been tried filled 512 MB with 34
million results, and started in 17 s.

A data folder from an earlier release opens as it is. Its results stay in their old form, so they
keep their room on the disk, and take about 1.7 times the memory that they did. Don't go back to an
earlier release. Some can't open the folder again, and the others take a correction that agrees with
its verdict for a dispute, and can't list the members once the operator has appointed a chair.

## How sure it is
The proofs take the store's word for what it saves, the library's for who is calling and in which
role, and the editors' for which browsers share an engine. They say nothing of a call that panics or
runs out of time or memory, or of the old reply that a retry gets. To them a volunteer is an
account, so someone whom the chair admits twice counts twice. NOTES.md explains the words used here,
and src/terms.stet defines them.

**Proved of every route,** and also checked on every write:
- Only editors and chairs change the browsers, builds, tests and features. No browser, build or
  test is removed, and a build or a feature names only those that exist.
- No saved run is changed or removed. A new one is in its caller's name, and they're at least a
  volunteer. It's of a test's current revision, on a known build.
- Nobody is counted twice for the same outcome of a test on a build. If their other outcome is saved
  too, that leaves the test disputed or its verdict as it was, so it never ends a dispute.
- A changed test gets a new revision, which has no results.
- A volunteer claims runs only for themselves, and nobody else takes one before the hold ends.
- An offer is made or changed only by its own volunteer, who is at least a volunteer then. Only they
  or an editor can end it early.
- A list of skips is set or removed only by its own volunteer, who is at least a volunteer when they
  set it. Nobody is given a hold on a test that's on their list.

That a new revision has no results is proved for a store that began empty and has only been changed
under these rules.

**Proved of the results in memory,** which the report and the queue read: loading them gives each
test's current revision just its saved runs on each build, in order, beginning with those of an
earlier release. No run is saved until the store has taken them, and a store that has saved no run
since they were loaded gets the right ones. Every route then keeps them the same as what's saved.

**Proved of the functions that the routes call:**
- *Verdicts.* A test counts as passed or failed on a build exactly when its latest run says so, and
  most of its runs agree. If that run's volunteer has also reported the other outcome, it has to
  have been the verdict already. A run that conflicts with the verdict starts a dispute, unless its
  volunteer already has that outcome saved, and one that agrees leaves it standing.
- *Results.* A run is saved exactly when its receipt is `recorded` or `needs_another_volunteer`. A
  volunteer's first run of a current test on a known build is accepted and saved. An accepted run of
  a current test gets `already_known` exactly when they have that outcome saved, and is otherwise
  saved. That their later runs are accepted is only tested.
- *Tests.* A test's revision moves only if its URL or version changes, and that leaves every other
  test and all saved runs alone.
- *The report.* Each feature is in exactly one list.
  - It's proven exactly when it has tests, and two builds with different engines have each passed
    the current revision of every one. The report names two such builds.
  - It's at risk exactly when no pair of builds could still prove it, and has the right reason. So
    it's never at risk while settling disputes could prove it.
  - Otherwise it's open, with a closest pair and that pair's runs left.
  - A retired build is in a pair only if each test is passed or disputed there.
- *Blocking tests.* An open or at-risk feature lists each test that failed on a build under test
  whose engine hasn't qualified. An open one also lists those that are disputed or unrun on its
  closest pair. Each names just those builds, and nothing else is listed, not even other disputes.
- *Doubts and gaps.* `suspect_in`, `doubtful` and `needs_volunteers` are just as described above,
  going by the saved skips and the saved offers whose time hasn't passed. No offer, skip or suspect
  test changes a verdict, or moves a feature to another list.
- *The queue.* Each run in a batch is there once, and meets these rules. A batch is empty only if no
  run meets them.
  - It's on a build that the volunteer asked for, and is unrun or disputed at the test's current
    revision. Nobody holds it, and the volunteer hasn't made it and doesn't skip it.
  - It's for an unproven feature, in which its build has an unblocked pair and isn't waiting, and
    its engine hasn't qualified. Nobody waits on an offer whose time has passed.
  - If the build has suspect tests in that feature, it's one of them. That's waived if none of them
    is held, and the volunteer and all who offer the build skip them all.
- *Waiting and suspect tests leave a run to do.* If they keep a run from a volunteer, an unblocked
  pair of that feature has another run left. That one is already held, or meets the rules above for
  this volunteer or for someone who offers its build. A feature can still stall, since that person
  may never come, or may be at their 500 holds. Nor is a test handed out if everyone skips it.
- *The closest pairs come first.* Within a feature, a volunteer gets runs for the closest pair that
  they can work on. A batch has all their runs for that pair before it goes on to a feature that's
  farther off. If it has room to spare, it leaves out no feature that they could help.
- *Holds.* A claim holds each of its runs for its volunteer, with the expiry that the batch shows.
  Giving a batch back frees the runs that they still owe in it, and no others.
- *Skips.* Setting a list replaces that volunteer's, frees the runs of its tests that they still
  owe, and changes nothing else.

**Only tested:**
- That the routes pass each request to those functions and send the answer, who may read what, and
  who may claim a batch or give out roles, including which chairs outrank which.
- That an offer is checked, sorted, shown and listed as described, and that deleting it, a dismissal
  or leaving removes it.
- That a list of skips is checked, sorted and shown as described, that it outlasts a change of role,
  and that leaving deletes it.
- The order of a feature's runs in a batch, ties between pairs or features, the order of the
  report's lists, and that a blocking test or its build is named only once.
- That a hold lasts four hours and ends when its volunteer reports the run, how `GET /batches`
  groups the held runs, and the limits.
- That a claim is answered in time, how much disk and memory the results take, and how long a start
  takes.
- That a start under a memory limit or on a full disk gives the same answers.
- The wording of refusals, and which result or test they name.
- That a start loads the results from its own store before they're used, and that an earlier
  release's folder opens with its members, catalog and holds, and gives the same verdicts.
- That a volunteer can't tell who reported what in a dispute.
- Surviving crashes, retries and simultaneous requests. REVIEWS.md has a case where 7,500 offers
  with full lists take a claim or a report over its memory.

On random histories, a plain model checks the whole report, each batch and its order, each receipt
and the runs that everyone holds. test/run.stet runs the built server at its limits, and
test/history.stet and test/gaps.stet do so with results on retired builds, disputes and holds.
test/offers.stet does so with 1,000 offers, and test/skips.stet with 300 offers and full lists. The
service allows a claim 2 s of CPU time, and these scripts fail if one takes over 1 s.
test/imports.stet, test/growth.stet and test/starts.stet watch the disk and the next start.
test/memory.stet and test/brim.stet restart under a memory limit, and test/full_disk.stet on a full
disk, for which it needs `prlimit`. The largest import takes minutes, so it's run by hand, from an
empty folder:

    stet build -o tmp/main && stet build slow/imports.stet -o tmp/import
    mkdir tmp/empty && cd tmp/empty
    PROGRAM=$PWD/../main PORT=8081 URL=http://127.0.0.1:8081 ../import

The other scripts in slow/ are larger versions of those in test/, and are run in the same way.
