# Notes

## Open questions
- **How many builds may one claim name?** 30, as before retired ones could be named. Someone who has
  more makes several claims. A higher limit would make the slowest claim slower in proportion.

## Rules that always hold
1. A feature is proven only if it has tests, and two browsers with different engines pass them all.
2. Passes from different builds are never added together.
3. Changing a test voids all of that test's results, and no others.
4. Conflicting results count as neither a pass nor a failure until another volunteer has run the test.
5. Nobody is handed a run for a pair that a failure has blocked, and the closest pairs come first.
6. No run is handed to two volunteers at once.
7. Only editors change the tests, features and browsers, and nobody can alter or forge another's result.
8. A feature is never at risk while settling disputes could still prove it, and never proven by a disputed result.
9. Nobody ends a dispute that they're part of, however they change their result.
10. No saved result is lost or altered by an upgrade.

## Other rules
- Anyone may sign up, but can do nothing until the chair admits them, so that one person can't be "another volunteer" with a second account.
- Results still count once their volunteer is dismissed or leaves, and only others' runs can overturn them.
- One volunteer's word is enough for a pass or a failure, until a result conflicts with it.
- A dispute ends when a volunteer who hasn't run that test on that build does so, and most of its runs then agree with theirs.
- A feature is at risk when no two builds with different engines can still pass all of its tests. So an untried build keeps it open until that fails too, or is retired. A feature with no tests is at risk, and never proven.
- A newer build's failure doesn't undo a proof. A build that passed everything still counts, even once it's retired.
- Editors name the builds, so that two spellings can't split a build's results or hide its failure.
- A pair's distance is the runs that its two builds have left, with a dispute counted as one. Ties between features go by name.
- A batch has one pair's runs for each feature. Disputes come first, then tests that failed on another build under test.
- Nothing is handed out for a proven feature, or for an engine that one of its builds has already qualified.
- A failure blocks that build alone. Other builds with its engine are still handed out, as are builds whose sibling's runs are held.
- A retired build counts for a feature if each of its tests is passed or disputed there, and can then be in the closest pair. A claim for it gets only those disputes.
- A failure isn't a blocking test once its build is retired, or once its engine has qualified.
- A result needn't come from a batch, so a volunteer can challenge one. It also counts if it's late, or its build is retired.
- A volunteer counts at most once for each outcome of a test on a build. Reporting the other outcome against the verdict starts a dispute.
- Reporting the other outcome during a dispute is saved and counts like any other run, but gets `needs_another_volunteer` and leaves the test disputed.
- A submission that names an unknown test, build or revision saves nothing. An outdated result is skipped, and the rest are saved.
- Changing a test back doesn't revive its old results, though voided results are kept for good.
- A batch keeps its runs if their pair is blocked or someone else reports them after the claim, and loses those whose test changes.
- The chair can't free someone's batch. It lasts its four hours, even once they're dismissed.
- Correcting a browser's engine, or a build's browser, applies to past results too. A browser that really changes engines needs a new name.
- Browsers, builds and tests are never removed. Retire a build, or take a test out of its features. There's room for 500 builds ever.
- The names of browsers, engines, builds and features are up to 64 of `a-z`, `0-9`, `.`, `_` and `-`.
- A chair can appoint another chair, but can't lower one. A chair steps down by deleting their account.
- The last chair may leave, and then only the server's operator can appoint another.
- After a start on a full disk, the report and results can be read, but claims and submissions get 503 until up to a minute after there's room.
