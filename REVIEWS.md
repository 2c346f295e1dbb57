# Reviews

## 2027-01-09, of 8332b71

I found three bugs, all at large sizes. I found no wrong verdict, report or batch, no lost data and
no way round a role.

### What I tried
All of it was against the built server, over HTTP.
- 30,000 random steps against a model of my own, with offers, skips, disputes, changed tests and
  engines, retired builds, dismissals and kills. Each receipt, batch, hold and report agreed.
- Strangers and low roles, odd test names, times and numbers, paging, and retries under one
  `Idempotency-Key`, also with the largest bodies and across a restart.
- Twelve volunteers claiming and reporting at once, through six kills. No run was handed out twice,
  and no acknowledged result was lost.
- A data file cut short or missing, and a second server on the folder: each is refused at the start.
  A folder that's reached through a link works.
- The longest names with all 20,000 tests failed on 30 builds, 1,000 runs of one test on each of 500
  builds, 4.4 million results, a memory limit, a disk that refuses writes, and 8,000 volunteers.

I didn't try the end of a four-hour hold, or a folder from an earlier release.

### Bugs
The first two use this history. Record chrome-1 (blink), firefox-1 (gecko), and 1,000 features of 20
tests each. A *round* uploads all 20,000 tests with a new `version`, and has one volunteer pass each
on both builds. So only the last round's 40,000 results count, and the rest are void.

**1. A restart can leave a working service unable to read its own results.**
- Input: run with `STET_MEMORY=1G`, and do 75 rounds (3 million results). Change one feature's
  tests, so that there's work to claim. Every write is accepted, and the report, `GET /results`, a
  claim and a submission all succeed, though the log warns that over 60% of memory is used. Stop the
  server with SIGTERM, and start it with the same settings.
- Right answer: the same answers as before the restart. It accepted this data under this limit, and
  README.md says that a start takes about 200 MB for each million results, which would be 600 MB.
- What it did: the log says "the results aren't loaded yet: memory is full". `GET /report` gets 507
  `over_memory`, `GET /results` gets 503 or 507, and claims and submissions get 503. `GET /healthz`
  still gets 200. That was so three minutes later, and after another restart. With `STET_MEMORY=2G`
  it works again, and the report is right. That start peaks at about 1,140 MB, where the server had
  been using 755 MB.
- After 70 rounds the restarted server can be read, but claims and submissions get 507 `memory`,
  though they worked just before. After 65 it's fine. With `STET_MEMORY=512M`, the report is
  lost in the same way if it's restarted once writes are refused, at 1.5 million results.

**2. After a start on a full disk, the report and results can't be read if the history is long.**
- Input: set no memory limit, and do 30 rounds (1.2 million results). Kill the server and start it.
  Make the disk refuse writes, send a result, which gets 507, and then kill it and start it again.
  The log says "the results aren't loaded yet". For the full disk, I used a limit of 100,000 bytes
  on file size (`RLIMIT_FSIZE`, with `SIGXFSZ` ignored).
- Right answer: 200. NOTES.md says "After a start on a full disk, the report and results can be
  read", and the report was read just before that last restart.
- What it did: `GET /report` and `GET /results?test=…` both get 507 `over_memory`. They work after 20
  rounds, and with 4.4 million results of a single revision, and after a start that has room.
- That line of NOTES.md also says that claims get 503. They get 507 `full` while the disk is full,
  and 503 only in the minute after there's room.

**3. With about 7,500 offers and full lists, nobody can claim and the report can't be read.** This is
the least likely of the three.
- Input: 30 builds under test, and 1,000 features of 20 tests, with the longest names and no
  results. Admit 7,500 volunteers, who each offer all 30 builds and skip 200 random tests.
- Right answer: a batch and a report, or else a stated limit that refuses the offer or the list.
  TICKET.md says "Claims and reports within README.md's limits must still be answered when every
  volunteer has a full list", and README.md sets no limit on volunteers or offers.
- What it did: it accepted every offer and list. Then `POST /batches` gets 413 `over_memory`, even
  for one run, and `GET /report` gets 507 `over_memory`. With 7,250 offers, both are answered.

### For the owner to decide
Each of these follows README.md or NOTES.md, but could hurt a user. I saw each happen.
1. **A feature can be proven though most who ran a test last saw it fail.** On one build, Ann fails
   `x`, Bob passes it and Cyd fails it. Bob then corrects his result to a failure, which gets
   `already_known` and isn't saved. Dee and Eve pass it, and the feature is proven, though three of
   the five last reported a failure. Had Bob's correction come just before Cyd's run, `x` would be
   disputed. Should a correction that agrees with the verdict be saved?
2. **A test that everyone skips stalls its feature, and the report doesn't say why.** Volunteers are
   still handed its other runs, and then all get 204. The report shows an ordinary unrun test, and
   editors can't read the lists. Should it show how many skip a blocking test?
3. **An offer that isn't worked keeps others idle, for up to seven days.** Ann offers chrome-1,
   which is one run ahead, and never claims. Bob's claim for chrome-2 gets 204, and if firefox-1 is
   offered too, `needs_volunteers` is empty. Bob also waits while Ann is at her 500 holds and can't
   claim. An editor can end the offer, but nothing points to it.
4. **A hold outlasts its volunteer's account.** Ann claims a build's only suspect test and leaves.
   Bob's claim for that build then gets 204, and nobody can free the hold before its four hours end.
5. **A retried claim can show a run that's skipped, and held by another.** Ann claims `x` and `y`,
   and skips `y`, which Bob is then handed. Her retry under the same `Idempotency-Key` still shows
   both. She holds just `x`, but to her client it looks like a breach of rules 6 and 14.
6. **Someone who leaves and is admitted again can end their own dispute.** Ann fails `x` and Bob
   passes it. He leaves, joins under the same name and is admitted. He's handed `x`, and his second
   pass settles it. The chair is shown nothing of the earlier account.
7. **Retiring a build hides its failure from the chair.** With one build for each of two engines,
   retiring the one that failed leaves the feature at risk for `too_few_engines`, with no blocking
   test.

## 2027-01-09, of 3a463fe

This looked where the review above didn't. I found two bugs, both at large sizes and both about a
restart. I found no wrong verdict, report or batch, and no lost data. The code hasn't changed since
that review, so its three bugs stand.

### What I tried
- Folders from four earlier releases, which I built from this history and filled at random. I opened
  them directly and by way of the releases between, after a stop and after a kill. The members,
  catalog, runs, verdicts, holds and report's lists were kept. Going back either works or is refused
  at the start, and loses nothing.
- An upgraded folder of 600,000 results, killed 15 times under writes that kept its journal being
  rewritten. No acknowledged result was lost.
- In scenario tests that I didn't commit: the end of a hold, as it meets a restart, 1,500 ended
  holds, waiting and suspect tests. Also a clock that jumps, and a disk whose syncs fail.
- A data folder that's deleted, swapped or overwritten while in use. Writes soon get 503, except
  when the files are overwritten in place, and then the next start refuses them.
- 9.8 million results on 500 builds with features of 2,000 tests, the order of batches over 1,000
  features, a 52 MB report with 3,000 offers and full lists, and 300 claims at once.
- Appointing and replacing chairs, names that look alike, odd bodies, and README.md's example.

I didn't check README.md's account of what's proved, which the issue left out.

### Bugs
Both use this history. Record chrome-1 (blink), firefox-1 (gecko), and 100 features of 20 tests each.
Each volunteer then passes all 2,000 tests on both builds, in submissions of 500. Every one of those
is accepted, and a submission takes under 0.1 s.

**1. After a start on a full disk, volunteers who retry keep the service down once there's room.**
- Input: do that with 500 volunteers (2 million results). Make the disk refuse writes, send a
  result, kill the server and start it, as in the earlier review's bug 2. The log says "the results
  aren't loaded yet". Then give the disk room, and send one result again 5 s after each refusal.
- Right answer: 200 within a minute. NOTES.md says that claims and submissions get 503 "until up to
  a minute after there's room".
- What it did: all 40 tries in four minutes were refused, and so was a claim. Four of them waited
  10 s for their 503. `GET /healthz` got 200, and the log kept saying "background task 1 failed (it
  took too long, so it wasn't saved)". It worked again after I'd sent nothing for 100 s.
- It also happens with just one run of each test on a build, if there are enough. With 20,000 tests
  on 490 builds (9.8 million results), it was still down after four minutes while the machine was
  busy. On an idle machine that history was back in 56 s.

**2. A start takes up to 24 times as long as stated when many volunteers have run the same tests.**
- Input: build that history, stop the server with SIGTERM, and start it.
- Right answer: about 4 s for 1,000 volunteers. README.md says that a start takes "about a second"
  for each million results, and describes a group with 1,000 offers. With one run of each test on a
  build, 9.8 million results do start in 7 to 13 s.
- What it did: it refused connections for this long. Up to 50 volunteers, README.md is about right.
  Other trials shared the machine's four cores during most of these starts.

  | Volunteers | Results | Start |
  |-|-|-|
  | 100 | 400,000 | 0.9 s |
  | 250 | 1 million | 6 s |
  | 500 | 2 million | 19 s |
  | 1,000 | 4 million | 54 to 96 s, over four starts |

- After a start on a full disk with the last of those, `GET /report` gets 504 after 30 s, though
  NOTES.md says that it can be read.

### For the owner to decide
None of these is ruled out by README.md or NOTES.md, but each could hurt a user. I saw each happen.
1. **Nobody can remove a chair.** The chair makes Bob a chair by mistake. Lowering him gets 403
   `outranked`, even from a new chair whom the operator appoints. No route changes a password, and
   a new `CHAIR_PASSWORD` is ignored. So whoever steals a chair's password can keep the role for good.
2. **A dismissed volunteer's word still decides a feature, and the queue never checks it.** Ann alone
   passes every test on both builds, and is dismissed for making that up. The feature stays proven,
   and Bob's claim gets 204. Her false failure likewise keeps one at risk. To find her results, an
   editor has to read each test's in turn. Should the chair be able to have them run again?
3. **One wrong upload voids results for good.** An editor uploads the suite with a slip in its URLs,
   and then puts it right. A proven feature is open again with every run to do. The old results are
   kept, but no route shows them.
4. **The chair admits people by a name that a stranger can imitate.** Beside `ann`, anyone can join
   as `аnn`, with a Cyrillic first letter. `GET /members` shows only the id, name and role, and ids
   aren't something that the chair would know.
5. **After 500 builds, no new browser release can be tested.** The next gets 409 `over_limit`, even
   if 498 of them are retired and have no results. A mistyped name uses one up too.
6. **A burst of claims holds up results.** With 20,000 tests, 1,000 offers and full lists, 50 claims
   at once made a submission wait 13 s. With 300 it waited 29 s, and 185 of the claims got 503.
7. **A clock that's put right leaves long holds.** A batch that was claimed while the clock was 20
   days fast was still held a day after it was corrected, and the chair can't free it. Setting the
   clock back also revives an offer that had run out.
