import tasks
import server/scenarios { TestClient, becomes_true, kill, power_loss, set_disk_fault, start, wait }
import server/two_worlds
import ./main {
  admit, give_role, id_of, logged_in, offer_builds, post_claim, post_result, runs_of, send_result,
  sign_up, upload_tests, with_grid, with_one_test, result_form, shown_for, submit,
}

with scenarios

test "a conflict waits for another volunteer, even across a crash" {
  with_grid(chair => {
    (ann, bo, cy) = (admit(chair, "ann"), admit(chair, "bo"), admit(chair, "cy"))
    expect send_result(ann, "chrome-1", "a", :passed) == "recorded"
    expect send_result(ann, "chrome-1", "a", :passed) == "already_known"
    expect send_result(bo, "chrome-1", "a", :failed) == "recorded"

    kill()
    start([])
    expect send_result(ann, "chrome-1", "a", :failed) == "needs_another_volunteer"
    expect chair.get("/results?test=a").text_at("builds.0.verdict") == "disputed"
    expect send_result(cy, "chrome-1", "a", :failed) == "recorded"
    expect shown_for(chair, "a") == ("failed", 4, "open")
    expect ann.get("/results?test=a").status() == 403
  })
}

test "a result that's changed during a dispute is saved once, and counts like any other" {
  with_grid(chair => {
    (ann, bob) = (admit(chair, "ann"), admit(chair, "bob"))
    _ = send_result(ann, "chrome-1", "a", :passed)
    _ = send_result(bob, "chrome-1", "a", :failed)
    for receipt in ["needs_another_volunteer", "already_known"] {
      expect send_result(ann, "chrome-1", "a", :failed) == receipt
      expect shown_for(chair, "a") == ("disputed", 3, "open")
    }

    _ = send_result(admit(chair, "cyd"), "chrome-1", "a", :passed)
    expect shown_for(chair, "a") == ("disputed", 4, "open")
    _ = send_result(admit(chair, "dee"), "chrome-1", "a", :failed)
    expect shown_for(chair, "a") == ("failed", 5, "open")
  })
}

test "giving way doesn't end a dispute, which is still handed to another volunteer" {
  with_grid(chair => {
    (ann, bob, cyd) = (admit(chair, "ann"), admit(chair, "bob"), admit(chair, "cyd"))
    _ = send_result(ann, "chrome-1", "a", :passed)
    _ = send_result(bob, "chrome-1", "a", :failed)
    _ = send_result(bob, "chrome-1", "a", :passed)
    expect shown_for(chair, "a") == ("disputed", 3, "open")

    kill()
    start([])
    expect shown_for(chair, "a") == ("disputed", 3, "open")
    expect runs_of(post_claim(bob, ["chrome-1"])) == ["chrome-1:b"]
    expect runs_of(post_claim(cyd, ["chrome-1"])) == ["chrome-1:a"]
    _ = send_result(cyd, "chrome-1", "a", :passed)
    expect shown_for(chair, "a") == ("passed", 4, "open")
  })
}

fn report_x(volunteer: TestClient, outcome: Outcome) -> Text {
  send_result(volunteer, "chrome-1", "x", outcome)
}

test "a correction to a failure that stands is saved, and counts against later passes" {
  with_one_test(chair => {
    bob = admit(chair, "bob")
    _ = report_x(admit(chair, "ann"), :failed)
    _ = report_x(bob, :passed)
    _ = report_x(admit(chair, "cyd"), :failed)
    expect report_x(bob, :failed) == "recorded"
    expect shown_for(chair, "x") == ("failed", 4, "at_risk")
    kill()
    start([])
    expect Outcome.all.all(outcome => report_x(bob, outcome) == "already_known")
    expect shown_for(chair, "x") == ("failed", 4, "at_risk")

    for name in ["dee", "eve"] { _ = report_x(admit(chair, name), :passed) }
    expect shown_for(chair, "x") == ("disputed", 6, "open")
    expect chair.get("/report").int_at("open.0.runs_left") == 1
    fay = admit(chair, "fay")
    expect post_claim(bob, ["chrome-1"]).status() == 204
    expect runs_of(post_claim(fay, ["chrome-1"])) == ["chrome-1:x"]
    _ = report_x(fay, :failed)
    expect shown_for(chair, "x") == ("failed", 7, "at_risk")
  })
}

test "a correction to a pass that stands leaves the feature proven, and counts in a later dispute" {
  with_one_test(chair => {
    (ann, bob) = (admit(chair, "ann"), admit(chair, "bob"))
    _ = report_x(ann, :passed)
    _ = report_x(bob, :failed)
    _ = report_x(admit(chair, "cyd"), :passed)
    expect report_x(bob, :passed) == "recorded"
    expect shown_for(chair, "x") == ("passed", 4, "proven")

    _ = report_x(admit(chair, "dee"), :failed)
    expect shown_for(chair, "x") == ("disputed", 5, "open")
    expect report_x(ann, :failed) == "needs_another_volunteer"
    _ = report_x(admit(chair, "eve"), :passed)
    expect shown_for(chair, "x") == ("passed", 7, "proven")
  })
}

test "a correction doesn't withdraw its volunteer's first outcome, and both go on counting" {
  (outcome, list) = each((Outcome.passed, "proven"), (Outcome.failed, "at_risk"))
  with_one_test(chair => {
    (ann, bob, cyd) = (admit(chair, "ann"), admit(chair, "bob"), admit(chair, "cyd"))
    expect report_x(ann, :passed) == "recorded" and report_x(bob, :passed) == "recorded"
    expect report_x(ann, :failed) == "recorded"
    expect report_x(bob, :failed) == "needs_another_volunteer"
    expect shown_for(chair, "x") == ("disputed", 4, "open")
    expect [ann, bob].all(it => post_claim(it, ["chrome-1"]).status() == 204)
    expect runs_of(post_claim(cyd, ["chrome-1"])) == ["chrome-1:x"]

    expect report_x(cyd, outcome) == "recorded"
    expect shown_for(chair, "x") == (outcome.name, 5, list)
    kill()
    start([])
    expect shown_for(chair, "x") == (outcome.name, 5, list)
  })
}

test "changing a test voids its results, and no others" {
  with_grid(chair => {
    for name in ["a", "b"] {
      expect send_result(chair, "chrome-1", name, :passed) == "recorded"
    }

    upload_tests(chair, ["a"], "v2")
    expect send_result(chair, "firefox-1", "a", :passed) == "outdated"
    expect chair.get("/results?test=a").body == `{"test":"a","revision":2,"builds":[]}`
    expect chair.get("/results?test=b").text_at("builds.0.verdict") == "passed"

    // Changing it back doesn't revive them.
    upload_tests(chair, ["a"], "v1")
    expect chair.get("/results?test=a").int_at("builds.size") == 0
    expect send_result(chair, "chrome-1", "a", :failed, revision: 3) == "recorded"
    expect chair.get("/results?test=a").text_at("builds.0.verdict") == "failed"
  })
}

test "each result in a submission gets its own receipt, and an outdated one is skipped" {
  with_grid(chair => {
    upload_tests(chair, ["b"], "v2")
    forms = [
      result_form("chrome-1", "a", :passed),
      result_form("chrome-1", "b", :failed),
      result_form("chrome-1", "a", :passed),
      result_form("chrome-1", "a", :failed),
      result_form("edge-1", "b", :passed, revision: 2),
    ]

    expect submit(chair, forms).json_at("receipts")
      == `["recorded","outdated","already_known","recorded","recorded"]`
    expect chair.get("/results?test=a").text_at("builds.0.verdict") == "disputed"
    shown = chair.get("/results?test=b")
    expect shown.int_at("builds.size") == 1 and shown.text_at("builds.0.build") == "edge-1"
    expect shown.text_at("builds.0.verdict") == "passed"
  })
}

test "a submission has up to 500 results, and may have none" {
  with_one_test(chair => {
    ann = admit(chair, "ann")
    empty = submit(ann, [])
    expect empty.status() == 200 and empty.body == `{"receipts":[]}`

    passes = List.filled(501, result_form("chrome-1", "x", :passed))
    expect submit(ann, passes).status() == 400
    expect chair.get("/results?test=x").int_at("builds.size") == 1
    expect submit(ann, passes[..500]).json_at("receipts")
      == `["recorded"` + `,"already_known"`.repeat(499) + "]"
    expect shown_for(chair, "x") == ("passed", 1, "proven")
  })
}

test "results outlast their volunteers, and being admitted again doesn't make one another" {
  with_grid(chair => {
    (ann, bo) = (admit(chair, "ann"), admit(chair, "bo"))
    _ = send_result(ann, "chrome-1", "a", :passed)
    _ = send_result(bo, "chrome-1", "a", :failed)
    expect give_role(chair, "ann", :applicant).status() == 200
    expect bo.delete("/me").status() == 204
    expect chair.get("/results?test=a").text_at("builds.0.verdict") == "disputed"

    expect post_result(sign_up("bo"), "chrome-1", "a", :failed).status() == 403
    expect give_role(chair, "ann", :volunteer).status() == 200
    expect send_result(ann, "chrome-1", "a", :failed) == "needs_another_volunteer"
  })
}

test "conflicting results that arrive together are both kept" {
  with_grid(chair => {
    volunteers = [admit(chair, "ann"), admit(chair, "bo")]
    receipts = simulate(only: [], () => tasks.map_index(2, i => {
      send_result(volunteers[i], "chrome-1", "a", Outcome.all[i])
    }))

    expect receipts == ["recorded", "recorded"]
    expect chair.get("/results?test=a").text_at("builds.0.verdict") == "disputed"
  })
}

test "whatever fails, the runs that are shown are those that a restart finds" {
  with_grid(chair => {
    volunteers = [admit(chair, "ann"), admit(chair, "bo")]
    _ = send_result(chair, "chrome-1", "a", :passed)
    replies = simulate(() => tasks.map_index(2, i => {
      post_result(volunteers[i], "chrome-1", "a", Outcome.all[i])
    }))

    _ = send_result(chair, "edge-1", "a", :passed)
    shown = chair.get("/results?test=a")
    expect shown.int_at("builds.0.runs.size") >= 1 + replies.count(it => it.end is :status(200))
    power_loss()
    start([])
    expect chair.get("/results?test=a").body == shown.body
  })
}

test "on a full disk, a refused result isn't counted, and the rest can be read even after a start" {
  with_grid(chair => {
    _ = send_result(chair, "chrome-1", "a", :passed)
    shown = chair.get("/results?test=a").body
    set_disk_fault(:full)
    expect post_result(chair, "chrome-1", "a", :failed).status() == 507
    expect chair.get("/results?test=a").body == shown
    kill()
    start([])
    expect chair.get("/results?test=a").body == shown
    expect chair.get("/report").int_at("open.0.runs_left") == 3

    // Nothing is handed out or saved as if there were no results.
    set_disk_fault(:ok)
    expect becomes_true(10m, () => {
      batch = post_claim(chair, ["chrome-1"])
      batch.status() < 500 and runs_of(batch) == ["chrome-1:b"]
    })

    expect send_result(chair, "chrome-1", "a", :passed) == "already_known"
  })
}

type Seconds = Int where 1 <= it <= 300

test "however long a disk stays full, and however often people retry, results soon count again" (
  outage: Seconds,
  pause: Seconds,
) {
  set_time_limit(5m)
  with_one_test(chair => {
    volunteers = ["ann", "bob", "cyd"].map(name => admit(chair, name))
    set_disk_fault(:full)
    expect post_result(chair, "chrome-1", "x", :failed).status() == 507
    kill()
    start([])

    // The disk has room from `outage` on, and the results are sent every few seconds.
    for second in 0..outage + 60 {
      if second == outage { set_disk_fault(:ok) }
      if second % (1 + pause % 20) == 0 {
        replies = tasks.map(volunteers, it => post_result(it, "chrome-1", "x", :passed))
        expect replies.all(
          it => it.status() is 503 | 507 or (second >= outage and it.status() == 200)
        )
        expect chair.get("/report").status() == 200
      }

      wait(1s)
    }

    expect shown_for(chair, "x") == ("passed", 3, "proven")
  })
}

test "a volunteer can't tell who reported what in a dispute" {
  two_worlds.run(
    scene => with_grid(_ => scene()),
    worlds => {
      chair = logged_in("chair")
      (ann, bo) = (admit(chair, "ann"), admit(chair, "bo"))
      offer_builds(ann, ["chrome-1"])
      anns_offer = "/offers/{id_of(chair, "ann")}"
      _ = worlds.secretly_either(
        owner: chair,
        outsiders: [bo],
        () => {
          _ = post_result(ann, "chrome-1", "a", :passed)
          post_result(chair, "chrome-1", "a", :failed)
        },
        () => {
          _ = post_result(ann, "chrome-1", "a", :failed)
          post_result(chair, "chrome-1", "a", :passed)
        },
      )

      // Bo is handed the dispute, and decides it.
      worlds.also_get(["/results?test=a"])
      expect bo.delete(anns_offer).status() == 403
      expect post_claim(bo, ["chrome-1"]).text_at("runs.0.test") == "a"
      _ = post_result(bo, "chrome-1", "a", :passed)
    },
  )
}

test "an applicant's result isn't saved, and an unknown test has no results to show" {
  with_grid(chair => {
    expect post_result(sign_up("ann"), "chrome-1", "a", :passed).status() == 403
    expect chair.get("/results?test=a").int_at("builds.size") == 0
    expect chair.get("/results?test=x").status() == 404
  })
}

// What may be wrong with a pass for x on chrome-1, and the error that it gets.
table Mistake    | test: Str | build: Str | revision: Int | code: Str {
  unknown_build  | "x"       | "nope"     | 1             | "unknown_build"
  unknown_test   | "nope"    | "chrome-1" | 1             | "unknown_test"
  later_revision | "x"       | "chrome-1" | 2             | "unknown_revision"
  revision_zero  | "x"       | "chrome-1" | 0             | "unknown_revision"
}

fn form_with(mistake: Mistake?) -> Text {
  made = mistake else return result_form("chrome-1", "x", :passed)
  result_form(made.build, made.test, :passed, made.revision)
}

test "a submission with mistakes saves nothing, and the first is named" (drawn: [Mistake?; 12]) {
  // Whatever is drawn, each kind is tried both at the start and after a good result.
  var mistakes = copy drawn[..]
  for kind in Mistake.all { mistakes.extend([none, some(kind)]) }
  mistakes.extend([none, none])

  with_one_test(chair => {
    ann = admit(chair, "ann")
    for from in 0..mistakes.size {
      sent = mistakes[from..]
      reply = submit(ann, sent.map(form_with))
      if sent.find_where(it => it is not none) is some(first) and sent[first] is some(mistake) {
        expect reply.status() == 422 and reply.text_at("error") == mistake.code
        expect reply.text_at("message").contains("results[{first}]")
        expect chair.get("/results?test=x").int_at("builds.size") == 1
      } else {
        expect reply.status() == 200
      }
    }
  })
}
