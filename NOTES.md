# Notes

## Open questions
SPEC.md is silent on these. Each has the answer that the service gives today.

- **Who is a volunteer?** Anyone may sign up, but can do nothing until the chair admits them.
  Otherwise one person could be "another volunteer" with a second account. Results that someone
  reported still count once they're dismissed or leave, and only others' runs can overturn them.
- **Is one volunteer's word enough?** Yes, for a pass or a failure, until a result conflicts with it.
- **When is a conflict over?** When a volunteer who hasn't run that test on that build does so, and
  most of its runs then agree with theirs. After one pass and one failure, the third run decides.
- **What is "at risk"?** No two builds with different engines can still pass all of the feature's
  tests. So an untried build keeps a feature open until it fails too, or an editor retires it.
  A feature with no tests is at risk, and never proven.
- **Who names the builds?** Editors do, so that two spellings can't split a build's results or hide
  its failure.
- **Does a newer build's failure undo a proof?** No. A build that passed everything still counts,
  even once it's retired.

## Rules that always hold
1. A feature is proven only if it has tests, and two browsers with different engines pass them all.
2. Passes from different builds are never added together.
3. Changing a test voids all of that test's results, and no others.
4. Conflicting results count as neither a pass nor a failure until another volunteer has run the test.
5. Nobody is handed a run for a pair that a failure has blocked, and the closest pairs come first.
6. No run is handed to two volunteers at once.
7. Only editors change the tests, features and browsers, and nobody can alter or forge another's result.
