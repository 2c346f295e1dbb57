// Shows which builds wait for others, by what each of the team is handed.
import tasks
import server/scenarios { kill, minute, move_clock, start }
import ./access { Role }
import ./main {
  batches_of, give_role, id_of, map_feature, offer_builds, offerers, put_build, send_offer,
  skip_tests,
}
import ./team { gets, ran, with_offers, with_team }

with scenarios

test "a build waits for one with its own engine, or for two other engines" {
  with_offers(team => {
    expect gets(team.ann, "chrome-1", size: 2) == "x y"
    expect gets(team.bob, "edge-1") == "a b c"
    expect gets(team.ann, "chrome-1") == ""
    expect gets(team.cyd, "firefox-1") == "x y a b c"
    expect gets(team.dee, "safari-1") == ""
    kill()
    start([])
    expect gets(team.dee, "safari-1") == ""

    expect team.cyd.delete("/batches/{batches_of(team.cyd)[0].0}").status() == 204
    expect gets(team.dee, "safari-1") == "x y a b c"
  })
}

test "nobody waits if there are no offers" {
  with_team(team => {
    expect gets(team.ann, "chrome-1", size: 2) == "x y"
    expect gets(team.bob, "edge-1") == "x y a b c"
    expect gets(team.cyd, "firefox-1") == "x y a b c"
    expect gets(team.dee, "safari-1") == "x y a b c"
  })
}

type Ending = deleted | deleted_by_editor | ran_out | left | dismissed

test "nobody waits on an offer that has ended" {
  ending = each(Ending.all)
  with_offers(team => {
    expect send_offer(team.ann, ["chrome-1"], minute).status() == 200
    ran(team.ann, "chrome-1", "x", :passed)
    expect gets(team.bob, "edge-1") == "a b c"
    expect gets(team.bob, "edge-1") == ""

    match ending {
      :deleted => { expect team.ann.delete("/me/offer").status() == 204 }
      :deleted_by_editor => {
        expect team.chair.delete("/offers/{id_of(team.chair, "ann")}").status() == 204
      }
      :ran_out => move_clock(minute)
      :left => { expect team.ann.delete("/me").status() == 204 }
      :dismissed => for role in [Role.applicant, :volunteer] {
        expect give_role(team.chair, "ann", role).status() == 200
      }
    }

    expect gets(team.bob, "edge-1") == "x y"
    expect offerers(team.chair) == ["bob", "cyd", "dee"].map(name => id_of(team.chair, name))
  })
}

test "a disputed build is covered only if someone who offers it could settle the dispute" {
  has_settler = each(false, true)
  with_offers(team => {
    if has_settler { offer_builds(team.dee, ["safari-1", "chrome-1"]) }
    ran(team.ann, "chrome-1", "x y", :passed)
    ran(team.cyd, "chrome-1", "x", :failed)
    expect gets(team.bob, "edge-1") == if has_settler { "a b c" } else { "x y a b c" }
    if has_settler { expect gets(team.dee, "chrome-1") == "x" }
  })
}

test "a waiting build can get the same test for another feature" {
  with_offers(team => {
    expect map_feature(team.chair, "gap", ["x"]).status() == 200
    ran(team.ann, "chrome-1", "y", :passed)
    expect gets(team.bob, "edge-1") == "x a b c"
  })
}

test "a waiting build gets no disputes, and a retired build can be the one ahead" {
  with_offers(team => {
    ran(team.cyd, "chrome-1", "x y", :passed)
    ran(team.cyd, "edge-1", "x", :passed)
    for build in ["chrome-1", "edge-1"] { ran(team.dee, build, "x", :failed) }
    put_build(team.chair, "chrome-1", retired: true)
    expect gets(team.bob, "edge-1") == "a b c"
    expect gets(team.ann, "chrome-1") == "x"
  })
}

test "a build that has passed everything is ahead without an offer" {
  with_offers(team => {
    expect team.ann.delete("/me/offer").status() == 204
    ran(team.ann, "chrome-1", "x y", :passed)
    ran(team.cyd, "firefox-1", "x", :passed)
    expect gets(team.dee, "safari-1") == "a b c"
  })
}

test "volunteers who claim at the same time run each test on just two engines, once each" {
  with_offers(team => {
    volunteers = [team.ann, team.bob, team.cyd, team.dee]
    builds: List<Text> = ["chrome-1", "edge-1", "firefox-1", "safari-1"]
    batches = simulate(only: [], () => tasks.map_index(4, i => gets(volunteers[i], builds[i])))
    expect batches.sorted() == ["", "", "x y a b c", "x y a b c"]
    expect batches[0] == "" or batches[1] == ""
  })
}

test "nobody waits on a build whose offerers all skip a test that it has left" {
  with_offers(team => {
    ran(team.ann, "chrome-1", "x a b", :passed)
    skip_tests(team.ann, ["y", "a"])
    expect gets(team.bob, "edge-1") == "x y"

    expect team.bob.delete("/batches/{batches_of(team.bob)[0].0}").status() == 204
    offer_builds(team.dee, ["chrome-1"])
    expect gets(team.bob, "edge-1") == ""
    skip_tests(team.dee, ["y"])
    expect gets(team.bob, "edge-1") == "x y"
  })
}

test "a dispute isn't covered if the one offerer who could settle it skips it" {
  skips_it = each(false, true)
  with_offers(team => {
    offer_builds(team.dee, ["chrome-1"])
    ran(team.ann, "chrome-1", "x y", :passed)
    ran(team.cyd, "chrome-1", "x", :failed)
    skip_tests(team.dee, if skips_it { ["x"] } else { ["y"] })
    expect gets(team.bob, "edge-1") == if skips_it { "x y a b c" } else { "a b c" }
  })
}
