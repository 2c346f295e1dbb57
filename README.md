# Two Independent Passes

A working group keeps a feature in its standard only if two independently built browsers pass all
of its tests. This service helps it find out which features those are, with as few test runs as it
can. Editors record the browsers, tests and features. Volunteers claim the runs that are closest to
proving a feature, and report what they saw. The chair reads which features are proven, still open
or at risk. The service speaks JSON over HTTP, and keeps its data in a folder.

## Trying it
Build the server and start it. The two settings appoint the first chair.

    stet build -o tmp/main
    CHAIR_NAME=chair CHAIR_PASSWORD='a long password' tmp/main

In another shell, log in as that chair and set up a feature with one test:

    call() { curl -s -X "$1" "127.0.0.1:8080$2" -H "Authorization: Bearer $TOKEN" ${3:+--json "$3"}; echo; }
    TOKEN=$(curl -s 127.0.0.1:8080/login --json '{"name":"chair","password":"a long password"}' |
      sed 's/.*"token":"\([^"]*\)".*/\1/')

    call PUT /browsers/chrome '{"engine":"blink"}'
    call PUT /browsers/firefox '{"engine":"gecko"}'
    call PUT /builds/chrome-140 '{"browser":"chrome"}'
    call PUT /builds/firefox-142 '{"browser":"firefox"}'
    call POST /tests '{"tests":[{"name":"grid/gap.html","url":"https://tests.example/gap","version":"9f2c"}]}'
    call PUT /features/grid '{"title":"Grid layout","tests":["grid/gap.html"]}'

Then claim a batch, report that both of its runs passed, and read the report:

    call POST /batches '{"builds":["chrome-140","firefox-142"]}'
    call POST /results '{"results":[
      {"test":"grid/gap.html","revision":1,"build":"chrome-140","outcome":"passed"},
      {"test":"grid/gap.html","revision":1,"build":"firefox-142","outcome":"passed"}]}'
    call GET /report

The last line shows that the feature is proven, and by which two builds:

    {"proven":[{"feature":"grid","title":"Grid layout","pair":[{"build":"chrome-140","engine":"blink"},{"build":"firefox-142","engine":"gecko"}]}],"open":[],"at_risk":[]}

Here the chair did everything. In a real group, others sign up with `POST /join`, and can do nothing
until the chair gives them a role. That keeps one person from counting as two volunteers.

## How it works

### Results
A *build* is one release of a browser, and browsers that share an *engine* count as one
implementation. A build is *under test* until an editor *retires* it. A *run* is one volunteer's
result for one test on one build. Changing a test gives it a new *revision*, which voids its runs.

The runs of a test on a build add up to a *verdict*. One volunteer's word is enough for a pass or a
failure, but a result that conflicts with it makes the test *disputed*. The dispute ends when a
volunteer who hasn't run that test there does so, and most of the runs then agree with theirs.

### Features
A build *qualifies* its engine for a feature by passing all of the feature's tests. A *pair* is two
builds with different engines, and it's *blocked* once either has failed one of those tests. A
retired build is in a pair only if each of them is passed or disputed there.
- A feature is *proven* when both builds of some pair have passed all of its tests.
- It's *at risk* when it has no tests, or no unblocked pair is left.
- Otherwise it's *open*. Its *closest* pair is the unblocked one with the fewest runs left, where a
  dispute counts as one run.

### The queue
A volunteer *claims* a *batch* of runs for the builds that they have, and *holds* those runs for
four hours, or until they report them or give them back. The closest pairs' runs come first. Nothing
is handed out for a proven feature, a blocked pair, or an engine that has already qualified.

A volunteer may also make an *offer*, which says which builds they'll run in the next few days. A
claim doesn't need one, and ending one frees no holds. And they may *skip* tests that they can't
run, which are then left for others.

The queue keeps some runs back, so that less work is wasted:
- A test is *suspect* on a build if it hasn't been run there, has failed on some build with the same
  engine, and has passed on none. It's likely to fail again, so while a build has suspect tests in a
  feature, it gets only those.
- A build is *covered* for a feature if it can still qualify, and each run that it has left could be
  made by someone who offers it. That person mustn't have made the run already, or skip its test.
- A covered build is *ahead* of another if it has fewer runs left that nobody holds. A build *waits*
  if one with its own engine is ahead of it, or builds of two other engines are. It gets no runs for
  that feature while it waits.

NOTES.md has the rules that always hold, and the finer points of those above.

## Routes
The roles are `applicant`, `volunteer`, `editor` and `chair`, and each may do what those before it may.

| Route | Who | What it does |
|-|-|-|
| `POST /join`, `POST /login` | anyone | Takes `{name, password}`, and returns a bearer `token`. A new member is an applicant |
| `POST /logout`, `DELETE /me` | applicant | Ends the session, or the account. Ten minutes after a login, that needs `{password}` |
| `GET /members` | chair | Lists the members |
| `PUT /members/:id/role` | chair | Takes `{role}`. It's 403 `outranked` for a chair whom the caller doesn't outrank |
| `PUT /browsers/:name` | editor | Takes `{engine}` |
| `PUT /builds/:name` | editor | Takes `{browser, retired?}` |
| `POST /tests` | editor | Adds or changes `{tests: [{name, url, version}]}`. A new `url` or `version` starts a new `revision`, which voids that test's results |
| `PUT /features/:name` | editor | Takes `{title, tests}` |
| `DELETE /features/:name` | editor | Drops a feature, and keeps its tests and their results |
| `GET /browsers`, `/builds`, `/tests`, `/features` | volunteer | Lists them |
| `PUT /me/offer` | volunteer | Takes `{builds, until}`, and replaces the caller's offer to run those builds. `until` is a time in the next seven days, or else it's 422 `bad_until` |
| `GET /me/offer`, `DELETE /me/offer` | volunteer | Shows the caller's offer, or ends it. It's 404 if that has ended |
| `GET /offers`, `DELETE /offers/:volunteer` | editor | Lists each `{volunteer, builds, until}` by member id, or ends one |
| `PUT /me/skips` | volunteer | Takes `{tests}`, and replaces the list of tests that the caller's claims leave out. Any runs of them that the caller holds are given back. Returns `{tests}`, sorted and each named once, or 422 `unknown_test` |
| `GET /me/skips` | volunteer | Shows the caller's list, which starts empty |
| `POST /batches` | volunteer | Takes `{builds, size?}`, and holds up to `size` runs (20) for four hours. On a retired build, those are only disputes. It's 204 if there's nothing useful to run, as when the builds wait for others |
| `GET /batches`, `DELETE /batches/:id` | volunteer | Lists the runs that the caller still holds, or gives a batch back |
| `POST /results` | volunteer | Takes `{results: [{test, revision, build, outcome}]}`, where an outcome is `passed` or `failed`. Each gets a receipt: `recorded`, `already_known`, `needs_another_volunteer` or `outdated` |
| `GET /results?test=NAME` | editor | Shows a test's runs and verdict on each build |
| `GET /report` | editor | Lists the features that are `proven`, `open` and `at_risk` |
| `GET /healthz` | anyone | Says that the service is up |

### The report
A proven feature has the `pair` of builds that proves it, and an open one has its closest `pair` and
their `runs_left`. One at risk has a `reason`: `failures`, `too_few_engines` or `no_tests`. Open and
at-risk features list their `blocking_tests`, each with the builds that it `failed_in`, and those of
the closest pair that it's `disputed_in` or `unrun_in`. A failure isn't listed once its build is
retired, or its engine has qualified.

Three more fields show a feature that's hopeless or stalled.
- A blocking test's `suspect_in` has those of its `unrun_in` on which it's suspect.
- An open feature is `doubtful` if each pair that could still prove it has a suspect test.
- Its `needs_volunteers` has the builds of its `pair` that aren't covered, or is empty if any two
  covered builds have different engines.

### Lists, errors and retries
The members, the offers and the four catalog lists come as `{items, next}`. A page has 200 items, or
from 1 to 1,000 with `?limit=`, and `?from=NEXT` gets the next page. An error is `{error, message}`.

A retried write that has the same `Idempotency-Key` header is done once, and gets its first reply
again. That's so even for a batch that has since ended, or has tests that are now skipped, so use
`GET /batches` to see what's still held.

## Limits
There can be 1,000 features, with 2,000 tests each and 20,000 in all. There can be 500 builds ever,
of which 30 are under test. A request can upload 1,000 tests, offer 30 builds, claim 100 runs from
30 builds or report 500. A volunteer can hold 500 runs and skip 200 tests.

The service doesn't limit the number of offers, but too many stop it from answering. With the
longest names and full lists of skips, claims and reports are answered with 5,000 offers. With
7,500, a claim gets 413 `over_memory`, and the report may be refused too.

## Running it for a group

### Settings
| Setting | What it's for |
|-|-|
| `HOST`, `PORT` | The server listens there, which is 127.0.0.1:8080 by default |
| `DATA` | The server keeps its data in this folder, which is `data` by default |
| `CHAIR_NAME`, `CHAIR_PASSWORD` | These appoint a chair at the start, and each name works once |
| `STET_MEMORY` | This limits the server's memory, as in `STET_MEMORY=1G` |

If the last chair leaves, or one can't be trusted, restart with a new `CHAIR_NAME`. That chair
*outranks* all who came before, and so can lower them.

### Speed and size
With 20,000 tests run on 30 builds, a claim or a report takes under 0.1 s, also with 1,000 offers.
If each of those volunteers has a full list of skips, it takes 0.1 to 0.3 s. With every test
disputed on all 500 builds, or every run held, it takes about 0.3 s. The slowest that's known takes
0.7 s, with or without full lists, when offers leave each of those 500 builds just one dispute short
of covered in every feature.

A result takes about 15 bytes of disk, or 600 for a while if it's reported alone. A million take up
to 200 MB of memory, or about 10 MB once they're void. Each start reads them all, in under a second
for each million, void or not and however many volunteers ran each test. Each 100,000 tests that
have results add about half a second.

| History | Results | Start | Memory after it |
|-|-|-|-|
| 20,000 tests changed and passed on two builds, 75 times | 3 million | 2 s | 60 MB |
| 2,000 tests passed on two builds by 500 volunteers | 2 million | 1 s | 200 MB |
| 20,000 tests imported for 500 builds | 10 million | 5 s | 570 MB |

### When memory or the disk is full
Writes get 507 once about three quarters of `STET_MEMORY` is in use, before a restart or after one,
though one with a large body may get 503. The server starts on whatever it accepted under the same
limit, and gives the same report and results. It also does so on a full disk. Claims and submissions
then get 507 or 503, and are accepted within a minute of there being room, however often people
retry. There are two limits on what a restart promises:
- Once writes are refused, a report of over 2 MB for each 512 MB of the limit may be refused too,
  before a restart or after one. A report grows by about 100 bytes for each blocking test, and more
  with long names.
- There can be 400,000 tests that have results, counting those that are in no feature, and 20,000
  for each 256 MB of the limit. With many more, a start on a full disk or full memory can leave the
  results unreadable until there's room.

Otherwise a history may be of any length. The longest that's been tried filled 512 MB with 34
million results, and started in 17 s.

### Upgrading
A data folder from an earlier release opens as it is. Its results stay in their old form, so they
keep their room on the disk, and take about 1.7 times the memory that they did. Don't go back to an
earlier release. Some can't open the folder again, and the others take a correction that agrees with
its verdict for a dispute, and can't list the members once the operator has appointed a chair.

## What's proved, and what's only tested
The proofs take the store's word for what it saves, the library's for who is calling and in which
role, and the editors' for which browsers share an engine. They say nothing of a call that panics or
runs out of time or memory, or of the old reply that a retry gets. To them a volunteer is an
account, so someone whom the chair admits twice counts twice. src/terms.stet and
src/queue_terms.stet define the words that the proofs use.

### Proved of every route
These are also checked on every write.
- Only editors and chairs change the browsers, builds, tests and features. No browser, build or
  test is removed, and a build or a feature names only those that exist.
- No saved run is changed or removed. A new one is in its caller's name, and they're at least a
  volunteer. It's of a test's current revision, on a known build.
- Nobody is counted twice for the same outcome of a test on a build. If their other outcome is saved
  too, that leaves the test disputed or its verdict as it was, so it never ends a dispute.
- A changed test gets a new revision, which has no results.
- A volunteer claims runs only for themselves, and nobody else takes one before the hold ends.
- An offer is made or changed only by its own volunteer, who is at least a volunteer then. Only they
  or an editor can end it early.
- A list of skips is set or removed only by its own volunteer, who is at least a volunteer when they
  set it. Nobody is given a hold on a test that's on their list.

That a new revision has no results is proved for a store that began empty and has only been changed
under these rules.

### Proved of the results in memory
The report and the queue read a copy of the results, which each start loads and then hands over to
the store.
- Loading gives each test's current revision just its saved runs on each build, in order, beginning
  with those of an earlier release.
- No run is saved until the store has the copy. The hand-over gives it the right one, if the copy
  was loaded from that store. That it was is only tested.
- Every other change keeps the copy the same as what's saved, apart from voided runs.

### Proved of the functions that the routes call
- *Verdicts.* A test counts as passed or failed on a build exactly when its latest run says so, and
  most of its runs agree. If that run's volunteer has also reported the other outcome, it has to
  have been the verdict already. A run that conflicts with the verdict starts a dispute, unless its
  volunteer already has that outcome saved, and one that agrees leaves it standing.
- *Results.* A run is saved exactly when its receipt is `recorded` or `needs_another_volunteer`. A
  volunteer's first run of a current test on a known build is accepted and saved. An accepted run of
  a current test gets `already_known` exactly when they have that outcome saved, and is otherwise
  saved. That their later runs are accepted is only tested.
- *Tests.* A test's revision moves only if its URL or version changes, and that leaves every other
  test and all saved runs alone.
- *The report.* Each feature is in exactly one list.
  - It's proven exactly when it has tests, and two builds with different engines have each passed
    the current revision of every one. The report names two such builds.
  - It's at risk exactly when no pair of builds could still prove it, and has the right reason. So
    it's never at risk while settling disputes could prove it.
  - Otherwise it's open, with a closest pair and that pair's runs left.
  - A retired build is in a pair only if each test is passed or disputed there.
- *Blocking tests.* An open or at-risk feature lists each test that failed on a build under test
  whose engine hasn't qualified. An open one also lists those that are disputed or unrun on its
  closest pair. Each names just those builds, and nothing else is listed, not even other disputes.
- *Doubts and gaps.* `suspect_in`, `doubtful` and `needs_volunteers` are just as described above,
  going by the saved skips and the saved offers whose time hasn't passed. No offer, skip or suspect
  test changes a verdict, or moves a feature to another list.
- *The queue.* Each run in a batch is there once, and meets these rules. A batch is empty only if no
  run meets them.
  - It's on a build that the volunteer asked for, and is unrun or disputed at the test's current
    revision. Nobody holds it, and the volunteer hasn't made it and doesn't skip it.
  - It's for an unproven feature, in which its build has an unblocked pair and isn't waiting, and
    its engine hasn't qualified. Nobody waits on an offer whose time has passed.
  - If the build has suspect tests in that feature, it's one of them. That's waived if none of them
    is held, and the volunteer and all who offer the build skip them all.
- *Waiting and suspect tests leave a run to do.* If they keep a run from a volunteer, an unblocked
  pair of that feature has another run left. That one is already held, or meets the rules above for
  this volunteer or for someone who offers its build. A feature can still stall, since that person
  may never come, or may be at their 500 holds. Nor is a test handed out if everyone skips it.
- *The closest pairs come first.* Within a feature, a volunteer gets runs for the closest pair that
  they can work on. A batch has all their runs for that pair before it goes on to a feature that's
  farther off. If it has room to spare, it leaves out no feature that they could help.
- *Holds.* A claim holds each of its runs for its volunteer, with the expiry that the batch shows.
  Giving a batch back frees the runs that they still owe in it, and no others.
- *Skips.* Setting a list replaces that volunteer's, frees the runs of its tests that they still
  owe, and changes nothing else.

### Only tested
Tests check the following, and no proof does.
- The routes pass each request to those functions, and send the answer.
- Only the right roles may read each thing, claim a batch or give out roles, and chairs outrank one
  another as described.
- An offer is checked, sorted, shown and listed as described, and is removed by deleting it, by a
  dismissal or by leaving.
- A list of skips is checked, sorted and shown as described. It outlasts a change of role, and
  leaving deletes it.
- A feature's runs in a batch, the report's lists and ties between pairs or features come in the
  right order. A blocking test or its build is named only once.
- A hold lasts four hours and ends when its volunteer reports the run, and `GET /batches` groups the
  held runs by batch.
- The limits are enforced, and a refusal has the right words and names the right result or test.
- A claim is answered in time, and the disk, the memory and a start's time stay in bounds.
- A start under a memory limit or on a full disk gives the same answers.
- An earlier release's folder opens with its members, catalog and holds, and gives the same verdicts.
- A volunteer can't tell who reported what in a dispute.
- The service survives crashes, retries and simultaneous requests.

The figures for 5,000 and 7,500 offers were measured by hand, and no test checks them.

## Running the checks

    stet prove --thorough
    stet test --thorough --scripts

Most tests are scenes, which run the real server on a simulated disk and clock. On random histories,
the plain model in src/model.tests checks the whole report, each batch and its order, each receipt
and the runs that everyone holds. src/upgrades.tests opens a folder from each earlier release.

The scripts in test/ run the built server at large sizes. The service allows a claim 2 s of CPU
time, and they fail if one takes over 1 s.

| Scripts | What they try |
|-|-|
| run, history, gaps | They fill the catalog, and add results on retired builds, disputes and holds |
| offers, skips | They make 1,000 offers, or 300 with full lists of skips |
| imports, growth, starts | They watch the disk and the next start |
| memory, brim | They restart under a memory limit |
| full_disk | It restarts on a full disk, for which it needs `prlimit` |

The scripts in slow/ are larger versions of those. They take minutes, so each is run by hand, from
an empty folder:

    stet build -o tmp/main && stet build slow/imports.stet -o tmp/imports
    mkdir tmp/empty && cd tmp/empty
    PROGRAM=$PWD/../main PORT=8081 URL=http://127.0.0.1:8081 ../imports
