// What the runs of one test on one build add up to.
import json { Json }

pub type Outcome = passed | failed
pub Outcome is Json

pub data Run { volunteer: Text, outcome: Outcome }

pub type Verdict = unrun | passed | failed | disputed
pub Verdict is Json

table verdict_for(outcome: Outcome) -> Verdict {
  :passed => :passed
  :failed => :failed
}

// The latest run stands if most runs agree with it, and its volunteer hasn't also reported the
// other outcome. A majority isn't enough by itself, since a run that contradicts it calls for
// another, however many came before. A *correction* is a volunteer's other outcome. It never makes
// a verdict, but leaves one standing if it agrees with it.
pub spec fn verdict_of(runs: [Run]) -> Verdict {
  claim (result is :unrun) == runs.is_empty()
  claim if result is :passed { count_of(runs, :passed) > count_of(runs, :failed) }
  claim if result is :failed { count_of(runs, :failed) > count_of(runs, :passed) }
  claim if result is :disputed { count_of(runs, :passed) > 0 and count_of(runs, :failed) > 0 }

  latest = runs.last() else return :unrun
  stands = if is_correction(runs, latest) {
    verdict_of(runs[..runs.size - 1]) == verdict_for(latest.outcome)
  } else {
    2 * count_of(runs, latest.outcome) > runs.size
  }

  if stands { verdict_for(latest.outcome) } else { :disputed }
}

spec fn is_correction(runs: [Run], run: Run) -> Bool {
  any other in runs { other.volunteer == run.volunteer and other != run }
}

// Works out the verdict, in time that's linear even if hundreds of volunteers correct themselves.
pub fn judge(runs: [Run]) -> Verdict {
  claim result == verdict_of(runs)

  latest = runs.last() else return :unrun
  verdict = verdict_for(latest.outcome)
  var end = runs.size
  if runs.any(run => run.outcome != latest.outcome and run.volunteer == latest.volunteer) {
    // Go back over the corrections at the end, to the run that would have made this verdict.
    opposing = runs.filter(run => run.outcome != latest.outcome)
    opponents = Set.of(opposing.map(run => run.volunteer[..]))
    while opponents.has(runs[end - 1].volunteer) {
      invariant 0 < end <= runs.size
      invariant every at in end..runs.size { runs[at].outcome == latest.outcome }
      invariant (verdict_of(runs) == verdict) == (verdict_of(runs[..end]) == verdict)

      if runs[end - 1].outcome != latest.outcome { return :disputed }
      end -= 1
    }
  }

  agreeing = runs[..end].count(run => run.outcome == latest.outcome)
  if agreeing > end - agreeing { verdict } else { :disputed }
}

spec fn count_of(runs: [Run], outcome: Outcome) -> Int { runs.count(run => run.outcome == outcome) }

pub fn has_run(runs: [Run], volunteer: Str) -> Bool { runs.any(run => run.volunteer == volunteer) }

// What became of a reported run. One that `needs_another_volunteer` is by someone in a dispute, and
// one that's `outdated` is for a test that has since changed.
pub table Receipt         | is_saved: Bool {
  recorded                | true
  already_known           | false
  needs_another_volunteer | true
  outdated                | false
}

pub Receipt is Json

// Adds a run, if it counts. Someone who has run the test before can report its other outcome,
// but that never ends a dispute.
pub fn record(edit runs: List<Run>, take run: Run) -> Receipt {
  claim runs == if result.is_saved { old runs + [old run] } else { old runs }
  claim if not has_run(old runs, old run.volunteer) { result is :recorded }

  // No result is thrown away, and none is called known unless it was.
  claim runs.has(old run)
  claim (result is :already_known) == (old runs).has(old run)

  // Only another volunteer ends a dispute.
  claim if verdict_of(old runs) is :disputed and verdict_of(runs) is not :disputed {
    every earlier in old runs { earlier.volunteer != old run.volunteer }
  }

  // A new run that conflicts with the verdict is never ignored, and never simply replaces it.
  claim if not (old runs).has(old run) {
    match (verdict_of(old runs), old run.outcome) {
      (:passed, :failed) | (:failed, :passed) => verdict_of(runs) is :disputed
      else => true
    }
  }

  // One that agrees with the verdict leaves it standing, even if it's a correction.
  claim if verdict_of(old runs) == verdict_for(old run.outcome) {
    verdict_of(runs) == verdict_of(old runs) and result is :recorded | :already_known
  }

  if runs.has(run) { return :already_known }
  needs_another = has_run(runs, run.volunteer) and judge(runs) is :disputed
  runs.push(run)
  if needs_another { :needs_another_volunteer } else { :recorded }
}

// Says that none of the runs after the `earlier` ones counts a volunteer twice, or ends a dispute
// that they're part of. The store's rules judge `record` by this, so `record` mustn't call it.
pub fn adds_fairly(earlier: [Run], later: [Run]) -> Bool {
  every at in earlier.size..later.size { ends_fairly(later[..at + 1]) }
}

// The last run has to be its volunteer's first, or else to report their other outcome, and either
// start a dispute or leave the verdict as it was.
fn ends_fairly(runs: [Run]) -> Bool {
  run = runs.last() else return true
  earlier = runs[..runs.size - 1]
  if earlier.all(other => other.volunteer != run.volunteer) { return true }
  verdict = judge(runs)
  not earlier.has(run) and (verdict is :disputed or verdict == judge(earlier))
}
