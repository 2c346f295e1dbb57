// Gathers the saved results for a feature, as a standing for each build.
import ./pairs { Standing, passes_all }
import ./sheets { Sheet, verdict_at }
import ./state { Feature, Slot, State }
import ./terms {
  can_pass, counts, engine_of, has_engine_qualified, has_passed, has_suspects, is_proven,
  is_suspect, only_fails_on, runs_needed, verdict_in,
}

// All that a claim or a report knows of one feature. `tests` is in the order of `feature.tests`.
pub data Evidence {
  name: Str,
  feature: read Feature,
  tests: List<Current>,
  standings: List<Standing>,
}

pub spec fn Evidence.is_true(self, state: State) -> Bool {
  state.features.row(@name) is some(saved)
    and identical(saved, @feature)
    and are_current(state, @feature, @tests)
    and are_standings(state, @feature, @standings)
}

pub fn Evidence.of(state: State, entrants: [Entrant], name: Str, feature: Feature) -> Evidence {
  from name, feature
  proved require are_entrants(state, entrants)
  proved require state.features.row(name) is some(saved) and identical(saved, feature)
  claim result.is_true(state) and result.name == name and identical(result.feature, feature)

  tests = current_tests(state, feature)
  standings = standings_of(proof_only(state), entrants, feature, tests)
  Evidence { name, feature, tests, standings }
}

// The run of the feature's test at `at`, on this standing's build.
pub fn Evidence.slot_at(self, at: Size, standing: Standing) -> Slot {
  Slot { test: @feature.tests[at], revision: @tests[at].revision, build: standing.build }
}

// A test as it is now. `sheet` is none if this revision hasn't been run.
pub data Current { revision: Int, sheet: Frozen<Sheet>? }

// Says that there's one of those for each of the feature's tests.
pub spec fn are_current(state: State, feature: Feature, tests: [Current]) -> Bool {
  tests.size == feature.tests.size and every i in 0..tests.size {
    state.tests.row(feature.tests[i]) is some(saved)
      and saved.revision == tests[i].revision
      and identical(state.sheets.by_test.row((feature.tests[i], saved.revision)), tests[i].sheet)
  }
}

fn current_tests(state: State, feature: Feature) -> List<Current> {
  claim are_current(state, feature, result)

  var tests = List<Current>()
  for test in feature.tests {
    revision =
      state.tests.read(test, saved => saved.revision) else panic("a feature lists an unknown test")
    tests.push(Current { revision, sheet: state.sheets.by_test.get((test, revision)) })
  }

  tests
}

// Says that a standing has its build's engine and verdicts, and what follows from those.
pub spec fn is_faithful(state: State, feature: Feature, standing: Standing) -> Bool {
  counts(state, feature, standing.build)
    and state.sheets.columns.row(standing.build) == standing.column
    and standing.verdicts.size == feature.tests.size
    and standing.suspects.size == feature.tests.size
    and (every i in 0..feature.tests.size {
      standing.verdicts[i] == verdict_in(state, feature.tests[i], standing.build)
    })
    and (every i in 0..feature.tests.size {
      standing.suspects[i] == is_suspect(state, feature.tests[i], standing.build)
    })
    and standing.has_suspects == has_suspects(state, feature, standing.build)
    and engine_of(state, standing.build) is some(engine)
    and engine == standing.engine
    and standing.runs_left == runs_needed(state, feature, standing.build)
    and standing.can_qualify == can_pass(state, feature, standing.build)
    and passes_all(standing) == has_passed(state, feature, standing.build)
}

// Says that the standings are faithful, and that each build that counts has one.
pub spec fn are_standings(state: State, feature: Feature, standings: [Standing]) -> Bool {
  (every standing in standings { is_faithful(state, feature, standing) }) and every name: Text {
    if counts(state, feature, name) {
      any standing in standings { standing.build == name }
    }
  }
}

// What judging needs to know of a build. It's looked up once, for all of the features.
pub data Entrant { build: Text, engine: Text, is_retired: Bool, column: Size? }

spec fn Entrant.is_true(self, state: State) -> Bool {
  state.builds.row(@build) is some(saved)
    and saved.is_retired == @is_retired
    and engine_of(state, @build) is some(engine)
    and engine == @engine
    and state.sheets.columns.row(@build) == @column
}

pub spec fn are_entrants(state: State, entrants: [Entrant]) -> Bool {
  (every entrant in entrants { entrant.is_true(state) }) and every name: Text {
    if state.builds.row(name) is not none {
      any entrant in entrants { entrant.build == name }
    }
  }
}

// These are in the order of the builds' names.
pub fn entrants_of(state: State) -> List<Entrant> {
  claim are_entrants(state, result)

  var entrants = List<Entrant>()
  for (name, build) in state.builds.all().to_list() {
    browser = state.browsers.get(build.browser) else panic("a build has an unknown browser")
    entrants.push(Entrant {
      build: name,
      engine: browser.engine,
      is_retired: build.is_retired,
      column: state.sheets.columns.get(name),
    })
  }

  entrants
}

spec fn are_failing(state: State, feature: Feature, engine: Str, failing: [Bool]) -> Bool {
  failing.size == feature.tests.size
    and every i in 0..failing.size { failing[i] == only_fails_on(state, feature.tests[i], engine) }
}

// Says of each test whether it has failed on some build with this engine, and passed on none.
fn failing_on(
  state: ProofOnly<State>,
  entrants: [Entrant],
  feature: Feature,
  tests: [Current],
  engine: Str,
) -> List<Bool> {
  proved require are_entrants(state, entrants) and are_current(state, feature, tests)
  claim are_failing(state, feature, engine, result)

  columns = entrants.filter_map(it => if it.column is not none and it.engine == engine {
    it.column
  } else {
    none
  })

  tests.map(test => {
    not columns.any(column => verdict_at(test.sheet, column) is :passed)
      and columns.any(column => verdict_at(test.sheet, column) is :failed)
  })
}

// Returns a standing for each build that counts, in the entrants' order.
fn standings_of(
  state: ProofOnly<State>,
  entrants: [Entrant],
  feature: Feature,
  tests: [Current],
) -> List<Standing> {
  proved require are_entrants(state, entrants) and are_current(state, feature, tests)
  claim are_standings(state, feature, result)

  var standings = List<Standing>()
  var by_engine = Map<Text, List<Bool>>()  // An engine may have hundreds of builds to look through.
  for done, entrant in entrants {
    invariant every engine, failing in by_engine { are_failing(state, feature, engine, failing) }
    invariant every it in standings { is_faithful(state, feature, it) }
    invariant every earlier in entrants[..done] {
      if counts(state, feature, earlier.build) {
        any it in standings { it.build == earlier.build }
      }
    }

    if entrant.is_retired
        and tests.any(test => verdict_at(test.sheet, entrant.column) is :unrun | :failed) {
      continue
    }

    verdicts = tests.map(test => verdict_at(test.sheet, entrant.column))
    suspects = if verdicts.has(:unrun) {
      failing = by_engine.get_or_insert_by(
        entrant.engine,
        () => failing_on(state, entrants, feature, tests, entrant.engine),
      )
      List.filled_by(tests.size, at => verdicts[at] is :unrun and failing[at])
    } else {
      List.filled(tests.size, false)
    }

    standing = Standing(entrant.build, entrant.engine, entrant.column, verdicts, suspects)

    // Without these steps, the proof needs a long search.
    prove every i in 0..tests.size {
      standing.verdicts[i] == verdict_in(state, feature.tests[i], standing.build)
    }

    prove every i in 0..tests.size {
      standing.suspects[i] == is_suspect(state, feature.tests[i], standing.build)
    }

    prove is_faithful(state, feature, standing)
    standings.push(standing)
  }

  standings
}

// The standings show whether a build's engine has qualified.
pub proof fn shows_qualified(state: State, feature: Feature, standings: [Standing]) {
  require are_standings(state, feature, standings)
  claim every own in standings {
    has_engine_qualified(state, feature, own.build)
      == any other in standings { other.engine == own.engine and passes_all(other) }
  }
}

// The standings show when a feature isn't proven.
pub proof fn shows_unproven(state: State, feature: Feature, standings: [Standing]) {
  require are_standings(state, feature, standings)
  claim if every a in standings {
    every b in standings {
      a.engine == b.engine or not passes_all(a) or not passes_all(b)
    }
  } {
    not is_proven(state, feature)
  }
}
