// Decides whether a feature is proven, open or at risk, from how each build has done on its tests.
import ./verdicts { Verdict }

// How one build has done on one feature. It has a verdict for each of the feature's tests, and
// says of each whether it's suspect there.
pub type Standing {
  pub readonly build: Text,
  pub readonly engine: Text,
  pub readonly column: Size?,  // on the sheets
  pub readonly verdicts: List<Verdict>,
  pub readonly suspects: List<Bool>,
  pub readonly runs_left: Size,
  pub readonly can_qualify: Bool,
  pub readonly has_suspects: Bool,
}
  claim @runs_left == @verdicts.count(verdict => verdict is not :passed)
  claim @can_qualify == (@verdicts.size > 0 and not @verdicts.has(:failed))
  claim @has_suspects == @suspects.has(true)

pub fn Standing.new(
  take build: Text,
  take engine: Text,
  column: Size?,
  take verdicts: List<Verdict>,
  take suspects: List<Bool>,
) -> Standing {
  runs_left = verdicts.count(verdict => verdict is not :passed)
  can_qualify = verdicts.size > 0 and not verdicts.has(:failed)
  has_suspects = suspects.has(true)
  Standing { build, engine, column, verdicts, suspects, runs_left, can_qualify, has_suspects }
}

pub fn Standing.qualifies(self) -> Bool {
  claim result == passes_all(self)

  @can_qualify and @runs_left == 0
}

pub spec fn passes_all(standing: Standing) -> Bool {
  standing.verdicts.size > 0 and every verdict in standing.verdicts { verdict is :passed }
}

// Whether these two could still prove the feature.
pub spec fn is_viable(a: Standing, b: Standing) -> Bool {
  a.engine != b.engine and a.can_qualify and b.can_qualify
}

// Returns the position of the unblocked build that has the fewest runs left, among those that
// `is_wanted`. The first of them wins a tie.
pub fn closest(standings: [Standing], is_wanted: pure fn(Standing) -> Bool) -> Size? {
  claim if result is some(at) {
    at < standings.size and standings[at].can_qualify and is_wanted(standings[at])
  }

  claim every other in standings {
    if other.can_qualify and is_wanted(other) {
      result is some(at) and standings[at].runs_left <= other.runs_left
    }
  }

  var best: Size? = none
  for at, standing in standings {
    invariant every other in standings[..at] {
      if other.can_qualify and is_wanted(other) {
        best is some(found) and standings[found].runs_left <= other.runs_left
      }
    }

    if not standing.can_qualify or not is_wanted(standing) { continue }
    if best is some(found) and standings[found].runs_left <= standing.runs_left { continue }
    best = at
  }

  best
}

// Two positions in a feature's standings.
pub data Pair { first: Size, second: Size }

pub fn Pair.runs_left(self, standings: [Standing]) -> Int {
  standings[@first].runs_left + standings[@second].runs_left
}

// An open feature has the pair that's closest to proving it.
pub type Status = proven(Pair) | open(Pair) | at_risk

pub fn status_of(standings: [Standing]) -> Status {
  claim if result is :proven(pair) | :open(pair) {
    pair.first < standings.size
      and pair.second < standings.size
      and is_viable(standings[pair.first], standings[pair.second])
  }

  claim if result is :proven(pair) {
    passes_all(standings[pair.first]) and passes_all(standings[pair.second])
  }

  // No proof is overlooked, and no closer pair.
  claim every a in standings {
    every b in standings {
      if a.engine != b.engine and passes_all(a) and passes_all(b) { result is :proven(_) }
    }
  }

  claim every a in standings {
    every b in standings {
      if is_viable(a, b) {
        result is :proven(pair) | :open(pair)
          and standings[pair.first].runs_left + standings[pair.second].runs_left
            <= a.runs_left + b.runs_left
      }
    }
  }

  first = closest(standings, _ => true) else return :at_risk
  second = closest(standings, other => other.engine != standings[first].engine) else return :at_risk
  pair = Pair { first, second }
  if standings[first].qualifies() and standings[second].qualifies() {
    :proven(pair)
  } else {
    :open(pair)
  }
}
