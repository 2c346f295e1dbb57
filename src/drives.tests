// Four volunteers work on two features at once. These show what each is handed, and the report.
import tasks
import server/scenarios { kill, minute, move_clock, start }
import ./access { Role }
import ./main {
  batches_of, give_role, id_of, offerers, send_offer, map_feature, offer_builds, post_claim,
  put_build, runs_of, send_result, send_skips, skip_tests, skips_of, upload_tests,
}
import ./team { gets, holds, outlook, ran, with_offers, with_team }

with scenarios

test "a build waits for one with its own engine, or for two other engines" {
  with_offers(team => {
    expect gets(team.ann, "chrome-1", size: 2) == "x y"
    expect gets(team.bob, "edge-1") == "a b c"
    expect gets(team.ann, "chrome-1") == ""
    expect gets(team.cyd, "firefox-1") == "x y a b c"
    expect gets(team.dee, "safari-1") == ""
    kill()
    start([])
    expect gets(team.dee, "safari-1") == ""

    expect team.cyd.delete("/batches/{batches_of(team.cyd)[0].0}").status() == 204
    expect gets(team.dee, "safari-1") == "x y a b c"
  })
}

test "nobody waits if there are no offers" {
  with_team(team => {
    expect gets(team.ann, "chrome-1", size: 2) == "x y"
    expect gets(team.bob, "edge-1") == "x y a b c"
    expect gets(team.cyd, "firefox-1") == "x y a b c"
    expect gets(team.dee, "safari-1") == "x y a b c"
  })
}

type Ending = deleted | deleted_by_editor | ran_out | left | dismissed

test "nobody waits on an offer that has ended" {
  ending = each(Ending.all)
  with_offers(team => {
    expect send_offer(team.ann, ["chrome-1"], minute).status() == 200
    ran(team.ann, "chrome-1", "x", :passed)
    expect gets(team.bob, "edge-1") == "a b c"
    expect gets(team.bob, "edge-1") == ""

    match ending {
      :deleted => { expect team.ann.delete("/me/offer").status() == 204 }
      :deleted_by_editor => {
        expect team.chair.delete("/offers/{id_of(team.chair, "ann")}").status() == 204
      }
      :ran_out => move_clock(minute)
      :left => { expect team.ann.delete("/me").status() == 204 }
      :dismissed => for role in [Role.applicant, :volunteer] {
        expect give_role(team.chair, "ann", role).status() == 200
      }
    }

    expect gets(team.bob, "edge-1") == "x y"
    expect offerers(team.chair) == ["bob", "cyd", "dee"].map(name => id_of(team.chair, name))
  })
}

test "a disputed build is covered only if someone who offers it could settle the dispute" {
  has_settler = each(false, true)
  with_offers(team => {
    if has_settler { offer_builds(team.dee, ["safari-1", "chrome-1"]) }
    ran(team.ann, "chrome-1", "x y", :passed)
    ran(team.cyd, "chrome-1", "x", :failed)
    expect gets(team.bob, "edge-1") == if has_settler { "a b c" } else { "x y a b c" }
    if has_settler { expect gets(team.dee, "chrome-1") == "x" }
  })
}

test "a waiting build can get the same test for another feature" {
  with_offers(team => {
    expect map_feature(team.chair, "gap", ["x"]).status() == 200
    ran(team.ann, "chrome-1", "y", :passed)
    expect gets(team.bob, "edge-1") == "x a b c"
  })
}

test "a waiting build gets no disputes, and a retired build can be the one ahead" {
  with_offers(team => {
    ran(team.cyd, "chrome-1", "x y", :passed)
    ran(team.cyd, "edge-1", "x", :passed)
    for build in ["chrome-1", "edge-1"] { ran(team.dee, build, "x", :failed) }
    put_build(team.chair, "chrome-1", retired: true)
    expect gets(team.bob, "edge-1") == "a b c"
    expect gets(team.ann, "chrome-1") == "x"
  })
}

test "a build that has passed everything is ahead without an offer" {
  with_offers(team => {
    expect team.ann.delete("/me/offer").status() == 204
    ran(team.ann, "chrome-1", "x y", :passed)
    ran(team.cyd, "firefox-1", "x", :passed)
    expect gets(team.dee, "safari-1") == "a b c"
  })
}

test "volunteers who claim at the same time run each test on just two engines, once each" {
  with_offers(team => {
    volunteers = [team.ann, team.bob, team.cyd, team.dee]
    builds: List<Text> = ["chrome-1", "edge-1", "firefox-1", "safari-1"]
    batches = simulate(only: [], () => tasks.map_index(4, i => gets(volunteers[i], builds[i])))
    expect batches.sorted() == ["", "", "x y a b c", "x y a b c"]
    expect batches[0] == "" or batches[1] == ""
  })
}

test "a build gets only its suspect tests, even if they're held or the failure's build is retired" {
  retired = each(false, true)
  with_team(team => {
    ran(team.ann, "chrome-1", "b", :failed)
    put_build(team.chair, "chrome-1", retired)
    expect gets(team.bob, "edge-1") == "x y b"
    expect gets(team.cyd, "edge-1") == ""
    ran(team.bob, "edge-1", "b", :passed)
    expect gets(team.cyd, "edge-1") == "a c"
  })
}

test "a test is no longer suspect once it's changed, or its failure is disputed" {
  is_changed = each(false, true)
  with_team(team => {
    ran(team.ann, "chrome-1", "b", :failed)
    if is_changed {
      upload_tests(team.chair, ["b"], "v2")
    } else {
      ran(team.dee, "chrome-1", "b", :passed)
    }

    expect gets(team.bob, "edge-1") == "x y a b c"
  })
}

test "a test isn't suspect on another engine, or if any build with its own has passed it" {
  with_team(team => {
    ran(team.ann, "chrome-1", "b", :failed)
    expect gets(team.cyd, "firefox-1") == "x y b a c"

    put_build(team.chair, "chrome-0", retired: true)
    ran(team.ann, "chrome-0", "b", :passed)
    expect gets(team.bob, "edge-1") == "x y b a c"
  })
}

test "a suspect test keeps back a build's disputes too" {
  with_team(team => {
    ran(team.ann, "edge-1", "a", :passed)
    ran(team.cyd, "edge-1", "a", :failed)
    ran(team.ann, "chrome-1", "b c", :failed)
    expect gets(team.bob, "edge-1") == "x y b c"
  })
}

test "the report shows a feature that's doubtful, or that needs volunteers" {
  with_team(team => {
    offer_builds(team.ann, ["chrome-1"])
    offer_builds(team.cyd, ["firefox-1"])
    ran(team.cyd, "firefox-1", "a b c", :passed)
    ran(team.ann, "chrome-1", "b", :failed)
    ran(team.dee, "safari-1", "b", :failed)
    var shown = team.chair.get("/report")
    expect shown.json_at("open.1")
      == `{"feature":"grid","title":"grid","pair":[{"build":"firefox-1","engine":"gecko"},`
        + `{"build":"edge-1","engine":"blink"}],"runs_left":3,"doubtful":true,`
        + `"needs_volunteers":["edge-1"],"blocking_tests":[`
        + `{"test":"a","failed_in":[],"disputed_in":[],"unrun_in":["edge-1"],"suspect_in":[]},`
        + `{"test":"b","failed_in":["chrome-1","safari-1"],"disputed_in":[],"unrun_in":["edge-1"],`
        + `"suspect_in":["edge-1"]},`
        + `{"test":"c","failed_in":[],"disputed_in":[],"unrun_in":["edge-1"],"suspect_in":[]}]}`
    expect outlook(shown, 0) == "false []"

    offer_builds(team.bob, ["edge-1"])
    expect outlook(team.chair.get("/report"), 1) == "true []"
    ran(team.bob, "edge-1", "b", :passed)
    shown = team.chair.get("/report")
    expect outlook(shown, 1) == "false []" and shown.int_at("open.1.runs_left") == 2

    move_clock(1h)
    expect outlook(team.chair.get("/report"), 0) == `false ["chrome-1","firefox-1"]`
  })
}

test "a claim leaves out the tests that its volunteer skips, and others can be handed them" {
  with_team(team => {
    expect send_skips(team.ann, ["y", "b", "y"]).body == `{"tests":["b","y"]}`
    expect gets(team.ann, "chrome-1") == "x a c"
    expect gets(team.ann, "chrome-1") == ""
    expect skips_of(team.bob) == "" and gets(team.bob, "chrome-1") == "y b"
  })
}

test "a claim is filled with other runs, on every build, until the list is cleared" {
  with_team(team => {
    skip_tests(team.ann, ["x", "y"])
    expect gets(team.ann, "chrome-1", size: 2) == "a b"
    expect gets(team.ann, "firefox-1") == "a b c"
    kill()
    start([])
    expect skips_of(team.ann) == "x y"
    skip_tests(team.ann, [])
    expect gets(team.ann, "chrome-1") == "x y c"
  })
}

test "a skip brings no pair closer, outlasts a change to its test, and lets a result count" {
  with_team(team => {
    skip_tests(team.ann, ["a", "b"])
    expect gets(team.ann, "chrome-1") == "x y c"
    upload_tests(team.chair, ["b"], "v2")
    expect skips_of(team.ann) == "a b" and gets(team.ann, "chrome-1") == ""
    expect send_result(team.ann, "chrome-1", "b", :passed, revision: 2) == "recorded"
    expect team.chair.get("/results?test=b").text_at("builds.0.verdict") == "passed"
  })
}

test "skipping a disputed test leaves the dispute for someone else" {
  with_team(team => {
    ran(team.bob, "chrome-1", "x", :passed)
    ran(team.cyd, "chrome-1", "x", :failed)
    skip_tests(team.ann, ["x"])
    expect gets(team.ann, "chrome-1") == "y a b c"

    results = team.chair.get("/results?test=x")
    expect results.text_at("builds.0.verdict") == "disputed"
    expect results.int_at("builds.0.runs.size") == 2
    shown = team.chair.get("/report")
    expect shown.text_at("open.0.feature") == "flex" and shown.int_at("open.0.runs_left") == 4
    expect gets(team.dee, "chrome-1") == "x"
  })
}

test "a volunteer who skips what the closest pair has left works on the next closest" {
  with_team(team => {
    ran(team.bob, "chrome-1", "x", :passed)
    skip_tests(team.ann, ["y", "a", "b", "c"])
    expect runs_of(post_claim(team.ann, ["chrome-1", "edge-1"])) == ["edge-1:x"]
  })
}

test "a skip gives back the runs of those tests, and the volunteer keeps the rest of the batch" {
  with_team(team => {
    batch = post_claim(team.ann, ["chrome-1"])
    expect holds(team.ann) == ["x y a b c"]
    move_clock(minute)
    skip_tests(team.ann, ["y", "a"])
    expect holds(team.ann) == ["x b c"]
    for field in ["id", "expires"] {
      expect team.ann.get("/batches").text_at("batches.0.{field}") == batch.text_at(field)
    }

    expect gets(team.bob, "chrome-1") == "y a"
    skip_tests(team.ann, ["x", "y", "a", "b", "c"])
    expect holds(team.ann).is_empty() and holds(team.bob) == ["y a"]
    expect gets(team.bob, "chrome-1") == "x b c"
  })
}

test "a skip gives back runs on every build and in every batch, for good" {
  with_team(team => {
    for build in ["chrome-1", "firefox-1"] { expect gets(team.ann, build, size: 2) == "x y" }
    skip_tests(team.ann, ["x"])
    skip_tests(team.ann, [])
    expect batches_of(team.ann).map(batch => batch.1) == [["chrome-1:y"], ["firefox-1:y"]]
  })
}

test "a list that's refused gives nothing back" {
  with_team(team => {
    expect gets(team.ann, "chrome-1") == "x y a b c"
    skip_tests(team.ann, ["c"])
    expect send_skips(team.ann, List.filled(201, "a")).status() == 400
    unknown = send_skips(team.ann, ["a", "nope"])
    expect unknown.status() == 422 and unknown.text_at("error") == "unknown_test"
    expect unknown.text_at("message").contains("tests[1]")
    expect skips_of(team.ann) == "c" and holds(team.ann) == ["x y a b"]

    expect give_role(team.chair, "ann", :applicant).status() == 200
    expect team.ann.get("/me/skips").status() == 403 and send_skips(team.ann, ["a"]).status() == 403
    expect give_role(team.chair, "ann", :volunteer).status() == 200
    expect skips_of(team.ann) == "c" and holds(team.ann) == ["x y a b"]
  })
}

test "nobody waits on a build whose offerers all skip a test that it has left" {
  with_offers(team => {
    ran(team.ann, "chrome-1", "x a b", :passed)
    skip_tests(team.ann, ["y", "a"])
    expect gets(team.bob, "edge-1") == "x y"

    expect team.bob.delete("/batches/{batches_of(team.bob)[0].0}").status() == 204
    offer_builds(team.dee, ["chrome-1"])
    expect gets(team.bob, "edge-1") == ""
    skip_tests(team.dee, ["y"])
    expect gets(team.bob, "edge-1") == "x y"
  })
}

test "a dispute isn't covered if the one offerer who could settle it skips it" {
  skips_it = each(false, true)
  with_offers(team => {
    offer_builds(team.dee, ["chrome-1"])
    ran(team.ann, "chrome-1", "x y", :passed)
    ran(team.cyd, "chrome-1", "x", :failed)
    skip_tests(team.dee, if skips_it { ["x"] } else { ["y"] })
    expect gets(team.bob, "edge-1") == if skips_it { "x y a b c" } else { "a b c" }
  })
}

test "a skip changes nothing in the report but the builds that need volunteers" {
  with_team(team => {
    offer_builds(team.ann, ["chrome-1"])
    offer_builds(team.cyd, ["firefox-1"])
    before = team.chair.get("/report")
    skip_tests(team.bob, ["x", "a"])
    expect team.chair.get("/report").body == before.body

    skip_tests(team.ann, ["a"])
    after = team.chair.get("/report")
    expect outlook(after, 0) == "false []" and outlook(after, 1) == `false ["chrome-1"]`
    expect after.body.replace(`"needs_volunteers":["chrome-1"]`, `"needs_volunteers":[]`)
      == before.body
  })
}

type SuspectRunner = nobody | holder | offerer | offerer_who_skips | offerer_elsewhere

test "a volunteer who skips a suspect test gets the build's other runs, unless another will run it" {
  runner = each(SuspectRunner.all)
  with_team(team => {
    ran(team.ann, "chrome-1", "b", :failed)
    skip_tests(team.bob, ["x", "y", "b"])
    match runner {
      :nobody => {}
      :holder => { expect gets(team.cyd, "edge-1") == "x y b" }
      :offerer | :offerer_who_skips => offer_builds(team.cyd, ["edge-1"])
      :offerer_elsewhere => offer_builds(team.cyd, ["chrome-1"])
    }

    if runner is :offerer_who_skips { skip_tests(team.cyd, ["b"]) }
    expect gets(team.bob, "edge-1") == if runner is :holder | :offerer { "" } else { "a c" }
  })
}

test "a volunteer who skips just some of the suspect tests gets only the others" {
  with_team(team => {
    ran(team.ann, "chrome-1", "b c", :failed)
    skip_tests(team.bob, ["b"])
    expect gets(team.bob, "edge-1") == "x y c"
    expect gets(team.bob, "edge-1") == ""
    expect gets(team.cyd, "edge-1") == "b"
  })
}
