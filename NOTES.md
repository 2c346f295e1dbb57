# Notes
README.md explains the words used here.

## Rules that always hold
1. A feature is proven only if it has tests, and two browsers with different engines pass them all. Passes from different builds are never added together.
2. Changing a test voids all of that test's results, and no others.
3. Conflicting results count as neither a pass nor a failure, and so prove nothing, until another volunteer has run the test. Nobody ends a dispute that they're part of, however they change their result.
4. A feature is never at risk while settling disputes could still prove it.
5. A result for a current test gets `already_known` only if its volunteer already has that outcome saved.
6. Nobody is handed a run for a pair that a failure has blocked, and of the runs that may be handed out, the closest pairs' come first.
7. No run is handed to two volunteers at once, and nobody is handed a test that they skip.
8. Waiting and suspect tests never stall a feature. Whenever they keep a run from a volunteer, another run for that feature is held, or is open to that volunteer or to someone with an offer. Nobody waits on an offer that has ended.
9. No offer, skip or suspect test changes a verdict, or whether a feature is proven, open or at risk.
10. Only editors change the tests, features, browsers and builds. So no volunteer's spelling can split a build's results or hide its failure.
11. Nobody alters or forges another's result, makes an offer in another's name, or sets another's list of skips.
12. Nobody lowers a chair whom they don't outrank.
13. No saved result is lost or altered by an upgrade.
14. A restart with the same settings never leaves the report or the results unreadable, within README.md's limits.

## Other rules

### Results
- A volunteer who reports the other outcome of a test on a build makes a *correction*. It doesn't withdraw their first outcome: both are saved, and each goes on counting once, like any other run. A correction starts a dispute if it conflicts with the verdict, and gets `recorded` and leaves the verdict standing if it agrees. During a dispute it gets `needs_another_volunteer`, and leaves the test disputed.
- A result needn't come from a batch, so a volunteer can challenge one. It also counts if it's late, its build is retired or its volunteer skips its test.
- Results still count once their volunteer is dismissed or leaves, and only others' runs can overturn them.
- A submission that names an unknown test, build or revision saves nothing, and its message names the first such result, as `results[2]`. An outdated result is left out, and the rest are saved.
- Changing a test back doesn't revive its old results, though voided results are kept for good.

### The catalog and the report
- A failure blocks that build alone. So an untried build keeps a feature open until that fails too or is retired, and a newer build's failure doesn't undo a proof.
- Correcting a browser's engine, or a build's browser, applies to past results too. A browser that really changes engines needs a new name.
- The names of browsers, engines, builds and features are up to 64 of `a-z`, `0-9`, `.`, `_` and `-`, and begin with a letter or a digit. A `PUT` with any other name in its path gets 400 and that rule.
- A name that's repeated in a claim, an offer or a list of skips counts toward its limit each time, and so does a retired build. In a feature or a list of skips, a name that no test could have gets 400, and not `unknown_test`.

### Batches
- A batch has one pair's runs for each feature, and ties between features go by name. Within a feature, disputes come first, then tests that failed on another build under test.
- A batch keeps its runs if their pair is blocked or someone else reports them after the claim. It loses those whose test changes or is skipped by its volunteer, and taking the test off the list doesn't bring them back.
- The chair can't free someone's batch. It lasts its four hours, even once they're dismissed or have left.

### Suspect tests and waiting
- Retired builds count in deciding whether a test is suspect, and a dispute counts as neither a pass nor a failure.
- A build is kept to its suspect tests even if they're all held. A volunteer who skips them all gets the build's other runs, unless one of them is held there, or someone who offers the build doesn't skip it. Otherwise the feature could stall (rule 8).
- A build that has passed everything is covered, even if nobody offers it.
- Which builds are ahead is decided just before the claim, and in a tie neither is. A volunteer's own offer counts like anyone else's, so a claim for one of their builds can wait on another that they offered.
- A waiting build doesn't even get that feature's disputes, but can get the same test for another feature.

### Offers and skips
- An offer ends at its `until`, when it's deleted, and for good when its volunteer is dismissed or leaves. It outlasts any other change of role.
- An offer that has both an unknown build and a bad `until` gets `unknown_build`.
- A skip applies on every build and at every revision, and brings no pair closer.

### Chairs
- A chair whom the operator appoints outranks all others, except those whom the operator appoints later. Giving the role `chair` always makes an *ordinary* one, who outranks no chair, even of someone whom the operator appointed. The chairs in an earlier release's folder are ordinary. All chairs show as `chair`, and are otherwise alike.
- A chair can give any role to one whom they outrank, and it applies from that member's next request. Nobody outranks themselves, so a chair steps down by deleting their account, and even the last may do so.
