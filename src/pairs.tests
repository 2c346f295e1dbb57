// Reads standings such as "blink:++ gecko:.?". A test has passed (+), failed (-), is disputed (?)
// or hasn't been run (.). Each build is named by its position.
pub fn standings_in(text: Str) -> List<Standing> {
  var standings = List<Standing>()
  for word in text.words() {
    (engine, marks) = word.cut(':')
    verdicts = (marks else "").bytes.map(verdict_marked)
    standings.push(Standing("{standings.size}", engine, none, verdicts, verdicts.map(_ => false)))
  }

  standings
}

table verdict_marked(mark: u8) -> Verdict {
  '+'  => :passed
  '-'  => :failed
  '?'  => :disputed
  else => :unrun
}

fn status(text: Str) -> Status { status_of(standings_in(text)) }

test "two engines that pass everything prove a feature, whatever the others do" {
  expect status("blink:++ webkit:-- gecko:-+ gecko:++") == :proven(Pair { first: 0, second: 3 })
}

test "browsers that share an engine count once" {
  expect status("blink:++ blink:++") == :at_risk
  expect status("blink:++ blink:++ gecko:..") == :open(Pair { first: 0, second: 2 })
}

test "passes from two builds aren't added together" {
  expect status("blink:++ gecko:+. gecko:.+") is :open(_)
  expect status("blink:++ gecko:+- gecko:-+") == :at_risk
}

test "a dispute is neither a pass nor a failure" { expect status("blink:++ gecko:+?") is :open(_) }

test "an open feature has its closest pair" {
  expect status("blink:... gecko:+.. webkit:++- blink:++.") == :open(Pair { first: 3, second: 1 })
}

test "a feature with no tests or no builds is at risk" {
  expect status("blink: gecko:") == :at_risk and status("") == :at_risk
}
