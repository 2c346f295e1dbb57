// Shows when a build gets only its suspect tests, by what each of the team is handed.
import server/scenarios
import ./main { offer_builds, put_build, skip_tests, upload_tests }
import ./team { gets, ran, with_team }

with scenarios

test "a build gets only its suspect tests, even if they're held or the failure's build is retired" {
  retired = each(false, true)
  with_team(team => {
    ran(team.ann, "chrome-1", "b", :failed)
    put_build(team.chair, "chrome-1", retired)
    expect gets(team.bob, "edge-1") == "x y b"
    expect gets(team.cyd, "edge-1") == ""
    ran(team.bob, "edge-1", "b", :passed)
    expect gets(team.cyd, "edge-1") == "a c"
  })
}

test "a test is no longer suspect once it's changed, or its failure is disputed" {
  is_changed = each(false, true)
  with_team(team => {
    ran(team.ann, "chrome-1", "b", :failed)
    if is_changed {
      upload_tests(team.chair, ["b"], "v2")
    } else {
      ran(team.dee, "chrome-1", "b", :passed)
    }

    expect gets(team.bob, "edge-1") == "x y a b c"
  })
}

test "a test isn't suspect on another engine, or if any build with its own has passed it" {
  with_team(team => {
    ran(team.ann, "chrome-1", "b", :failed)
    expect gets(team.cyd, "firefox-1") == "x y b a c"

    put_build(team.chair, "chrome-0", retired: true)
    ran(team.ann, "chrome-0", "b", :passed)
    expect gets(team.bob, "edge-1") == "x y b a c"
  })
}

test "a suspect test keeps back a build's disputes too" {
  with_team(team => {
    ran(team.ann, "edge-1", "a", :passed)
    ran(team.cyd, "edge-1", "a", :failed)
    ran(team.ann, "chrome-1", "b c", :failed)
    expect gets(team.bob, "edge-1") == "x y b c"
  })
}

type SuspectRunner = nobody | holder | offerer | offerer_who_skips | offerer_elsewhere

test "a volunteer who skips a suspect test gets the build's other runs, unless another will run it" {
  runner = each(SuspectRunner.all)
  with_team(team => {
    ran(team.ann, "chrome-1", "b", :failed)
    skip_tests(team.bob, ["x", "y", "b"])
    match runner {
      :nobody => {}
      :holder => { expect gets(team.cyd, "edge-1") == "x y b" }
      :offerer | :offerer_who_skips => offer_builds(team.cyd, ["edge-1"])
      :offerer_elsewhere => offer_builds(team.cyd, ["chrome-1"])
    }

    if runner is :offerer_who_skips { skip_tests(team.cyd, ["b"]) }
    expect gets(team.bob, "edge-1") == if runner is :holder | :offerer { "" } else { "a c" }
  })
}

test "a volunteer who skips just some of the suspect tests gets only the others" {
  with_team(team => {
    ran(team.ann, "chrome-1", "b c", :failed)
    skip_tests(team.bob, ["b"])
    expect gets(team.bob, "edge-1") == "x y c"
    expect gets(team.bob, "edge-1") == ""
    expect gets(team.cyd, "edge-1") == "b"
  })
}
