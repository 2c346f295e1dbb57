# Notes

## Rules that always hold
1. A feature is proven only if it has tests, and two browsers with different engines pass them all. Passes from different builds are never added together.
2. Changing a test voids all of that test's results, and no others.
3. Conflicting results count as neither a pass nor a failure, and so prove nothing, until another volunteer has run the test. Nobody ends a dispute that they're part of, however they change their result.
4. A feature is never at risk while settling disputes could still prove it.
5. A result for a current test gets `already_known` only if its volunteer already has that outcome saved.
6. Nobody is handed a run for a pair that a failure has blocked, and of the runs that may be handed out, the closest pairs' come first.
7. No run is handed to two volunteers at once, and nobody is handed a test that they skip.
8. Waiting and suspect tests never stall a feature. Whenever they keep a run from a volunteer, another run for that feature is held, or is open to that volunteer or to someone with an offer. Nobody waits on an offer that has ended.
9. No offer, skip or suspect test changes a verdict, or whether a feature is proven, open or at risk.
10. Only editors change the tests, features and browsers.
11. Nobody alters or forges another's result, makes an offer in another's name, or sets another's list of skips.
12. Nobody lowers a chair whom they don't outrank.
13. No saved result is lost or altered by an upgrade.
14. A restart with the same settings never leaves the report or the results unreadable, within README.md's limits.

## Other rules
- Anyone may sign up, but can do nothing until the chair admits them, so that one person can't be "another volunteer" with a second account.
- Results still count once their volunteer is dismissed or leaves, and only others' runs can overturn them.
- One volunteer's word is enough for a pass or a failure, until a result conflicts with it.
- A dispute ends when a volunteer who hasn't run that test on that build does so, and most of its runs then agree with theirs.
- A feature is at risk when no two builds with different engines can still pass all of its tests. So an untried build keeps it open until that fails too, or is retired. A feature with no tests is at risk, and never proven.
- A newer build's failure doesn't undo a proof. A build that passed everything still counts, even once it's retired.
- Editors name the builds, so that two spellings can't split a build's results or hide its failure.
- A pair's distance is the runs that its two builds have left, with a dispute counted as one. Ties between features go by name.
- A batch has one pair's runs for each feature. Disputes come first, then tests that failed on another build under test.
- Nothing is handed out for a proven feature, or for an engine that one of its builds has already qualified.
- A failure blocks that build alone, though it can make the test suspect on other builds with its engine.
- A test is *suspect* on a build if it's unrun there, failed on some build with that engine, and passed on none. Retired builds count for this, and a dispute is neither.
- While a build has suspect tests in a feature, it gets only those for that feature, even if they're all held. This needs no offers.
- A volunteer who skips all of those suspect tests gets the build's other runs, unless one of the suspect tests is held there, or someone whose offer names the build doesn't skip it. Otherwise the feature could stall (rule 8).
- A build is *covered* for a feature if it can still qualify, and for each run that it has left, someone whose offer names it hasn't run that test there and doesn't skip it (rule 8). So a build that has passed everything is covered, and a skip can put a build in `needs_volunteers`.
- A covered build is *ahead* of another if it has fewer runs left that nobody holds, just before the claim. In a tie, neither is ahead.
- A build *waits* if one with its own engine is ahead of it, or builds of two other engines are. It then gets no runs for that feature, not even disputes, but can get the same test for another feature.
- A volunteer's own offer counts like anyone else's, so a claim for one of their builds can wait on another that they offered.
- An offer ends at its `until`, when it's deleted, and for good when its volunteer is dismissed or leaves. Any other change of role leaves it alone.
- A claim needs no offer, and ending an offer frees no holds.
- A claim or an offer names 30 builds at most, retired or not, and a name that's repeated counts each time. Someone who has more makes several claims.
- An offer's `until` is after now, and at most seven days after. An offer that's wrong in both ways gets `unknown_build`, and not `bad_until`.
- A volunteer *skips* the tests on their list, on every build and at every revision. A pair is as close as it was, others can be handed those tests, and the volunteer may still report them.
- A list has 200 names at most, and a name that's repeated counts each time. As in a feature, a name that no test could have gets 400, and not `unknown_test`.
- A list outlasts any change of role, even a dismissal, and is deleted when its volunteer leaves.
- A retired build counts for a feature if each of its tests is passed or disputed there, and can then be in the closest pair. A claim for it gets only those disputes.
- A failure isn't a blocking test once its build is retired, or once its engine has qualified.
- A result needn't come from a batch, so a volunteer can challenge one. It also counts if it's late, or its build is retired.
- A volunteer who reports the other outcome of a test on a build makes a *correction*. It doesn't withdraw their first outcome: both are saved, and each goes on counting once, like any other run. A correction starts a dispute if it conflicts with the verdict, and gets `recorded` and leaves the verdict standing if it agrees. During a dispute it gets `needs_another_volunteer`, and leaves the test disputed.
- A submission that names an unknown test, build or revision saves nothing, and its message names the first such result, as `results[2]`. An outdated result is skipped, and the rest are saved.
- Changing a test back doesn't revive its old results, though voided results are kept for good.
- A batch keeps its runs if their pair is blocked or someone else reports them after the claim, and loses those whose test changes or is skipped by its volunteer. Taking the test off the list doesn't bring them back.
- The chair can't free someone's batch. It lasts its four hours, even once they're dismissed.
- Correcting a browser's engine, or a build's browser, applies to past results too. A browser that really changes engines needs a new name.
- Browsers, builds and tests are never removed. Retire a build, or take a test out of its features. There's room for 500 builds ever.
- The names of browsers, engines, builds and features are up to 64 of `a-z`, `0-9`, `.`, `_` and `-`. A `PUT` with any other name in its path gets 400 and that rule.
- A chair whom the operator appoints *outranks* all other chairs, except those whom the operator appoints later. They can give any role to a chair they outrank, which applies from that member's next request.
- Giving the role `chair` always makes an *ordinary* one, who outranks no chair, even of someone whom the operator appointed. The chairs in an earlier release's folder are ordinary.
- Any other change to a chair's role, even one's own, gets 403 `outranked`, so a chair steps down by deleting their account. All chairs show as `chair`, and are otherwise alike.
- The last chair may leave, and then only the server's operator can appoint another.
- Near its memory limit, the service may refuse writes with 507, before a restart or after one.
- After a start on a full disk, the report and results can be read. Claims and submissions get 507 or 503, and are accepted within a minute of there being room, however often people retry.
