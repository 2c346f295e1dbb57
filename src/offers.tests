import tasks
import server/scenarios { day, hour, kill, minute, move_clock, start, stored_rows }
import ./access { Role }
import ./main {
  admit, batches_of, give_role, id_of, logged_in, offer_builds, offerers, post_claim, put_build,
  send_offer, sign_up, with_grid,
}

with scenarios

test "an offer is saved with its builds sorted and named once, until it's replaced or ended" {
  with_grid(chair => {
    ann = admit(chair, "ann")
    expect ann.get("/me/offer").status() == 404
    made = ann.put(
      "/me/offer",
      `{"builds":["edge-1","chrome-1","edge-1"],"until":"2027-03-02T10:00:00+01:00"}`,
    )
    expect made.status() == 200
    expect made.body == `{"builds":["chrome-1","edge-1"],"until":"2027-03-02T09:00:00.000Z"}`

    kill()
    start([])
    expect ann.get("/me/offer").body == made.body and chair.get("/me/offer").status() == 404

    put_build(chair, "firefox-1", retired: true)
    offer_builds(ann, ["firefox-1"])
    expect ann.get("/me/offer").json_at("builds") == `["firefox-1"]`

    expect ann.delete("/me/offer").status() == 204
    expect ann.delete("/me/offer").status() == 404 and ann.get("/me/offer").status() == 404
  })
}

test "an offer that's refused leaves the last one as it was" {
  with_grid(chair => {
    ann = admit(chair, "ann")
    made = send_offer(ann, ["chrome-1"], day)
    expect send_offer(ann, [], day).status() == 400
    expect ann.put("/me/offer", `{"builds":["edge-1"],"until":"soon"}`).status() == 400
    expect ann.put("/me/offer", `{"builds":["edge-1"]}`).status() == 400
    for time in [day, 8 * day] {
      unknown = send_offer(ann, ["edge-1", "opera-1"], time)
      expect unknown.status() == 422 and unknown.text_at("error") == "unknown_build"
    }

    for time in [-minute, 0s, 7 * day + minute, 8 * day, 2_000_000 * day] {
      refused = send_offer(ann, ["edge-1"], time)
      expect refused.status() == 422 and refused.text_at("error") == "bad_until"
    }

    expect ann.get("/me/offer").body == made.body
    expect send_offer(sign_up("bob"), ["edge-1"], day).status() == 403
  })
}

test "an offer can name 30 builds, for seven days" {
  with_grid(chair => {
    builds = List.filled_by(31, number => "edge-{number + 10}")
    for build in builds { put_build(chair, build, retired: true) }
    expect send_offer(chair, builds, day).status() == 400
    expect send_offer(chair, builds[..30], 7 * day).int_at("builds.size") == 30
  })
}

test "an offer ends at its time, and the volunteer keeps their holds" {
  with_grid(chair => {
    offer_builds(chair, ["chrome-1"])
    _ = post_claim(chair, ["chrome-1"])
    move_clock(hour - minute)
    expect chair.get("/me/offer").status() == 200
    move_clock(minute)
    expect chair.get("/me/offer").status() == 404 and chair.delete("/me/offer").status() == 404

    offer_builds(chair, ["chrome-1"])
    expect chair.delete("/me/offer").status() == 204
    expect batches_of(chair).map(batch => batch.1) == [["chrome-1:a", "chrome-1:b"]]
  })
}

test "editors list the offers by member id, a page at a time, without those that have ended" {
  with_grid(chair => {
    for (name, time) in [
      ("ann", minute),
      ("bob", day),
      ("cyd", minute),
      ("dee", day),
      ("eve", minute),
    ] {
      expect send_offer(admit(chair, name), ["edge-1", "chrome-1"], time).status() == 200
    }

    expect offerers(chair) == ["ann", "bob", "cyd", "dee", "eve"].map(name => id_of(chair, name))
    move_clock(minute)
    first = chair.get("/offers?limit=1")
    expect first.json_at("items")
      == `[{"volunteer":"`
        + id_of(chair, "bob")
        + `","builds":["chrome-1","edge-1"],"until":`
        + logged_in("bob").get("/me/offer").json_at("until")
        + "}]"

    second = chair.get("/offers?limit=1&from={first.text_at("next")}")
    expect second.text_at("items.0.volunteer") == id_of(chair, "dee")
    expect second.json_at("next") == "null"
  })
}

test "only an editor sees or ends another's offer" {
  with_grid(chair => {
    (ann, bob, eve) = (admit(chair, "ann"), admit(chair, "bob"), admit(chair, "eve", :editor))
    for volunteer in [ann, bob] { offer_builds(volunteer, ["edge-1"]) }
    bobs = "/offers/{id_of(chair, "bob")}"
    expect ann.get("/offers").status() == 403 and ann.delete(bobs).status() == 403

    expect eve.delete(bobs).status() == 204
    expect eve.delete(bobs).status() == 404 and bob.get("/me/offer").status() == 404
    expect eve.delete("/offers/nobody").status() == 404
    expect offerers(eve) == [id_of(chair, "ann")]

    move_clock(hour)
    expect eve.delete("/offers/{id_of(chair, "ann")}").status() == 404
  })
}

test "an offer ends for good when its volunteer is dismissed, and outlasts any other new role" {
  with_grid(chair => {
    ann = admit(chair, "ann")
    offer_builds(ann, ["edge-1"])
    for role in [Role.editor, :volunteer] {
      expect give_role(chair, "ann", role).status() == 200 and ann.get("/me/offer").status() == 200
    }

    for role in [Role.applicant, :volunteer] {
      expect give_role(chair, "ann", role).status() == 200 and offerers(chair).is_empty()
    }

    expect ann.get("/me/offer").status() == 404
  })
}

test "an offer ends as its volunteer leaves, and not if that's refused" {
  with_grid(chair => {
    ann = admit(chair, "ann")
    offer_builds(ann, ["edge-1"])
    move_clock(11 * minute)
    expect ann.delete("/me").status() == 403 and offerers(chair).size == 1
    expect ann.call("DELETE", "/me", `{"password":"ann password"}`).status() == 204
    expect offerers(chair).is_empty()
  })
}

test "an offer that races with its volunteer's dismissal or leaving doesn't outlast it" {
  is_dismissed = each(true, false)
  with_grid(chair => {
    ann = admit(chair, "ann")
    role_path = "/members/{id_of(chair, "ann")}/role"
    statuses = simulate(only: [], () => tasks.map_index(2, i => match (i, is_dismissed) {
      (0, true) => chair.put(role_path, `{"role":"applicant"}`).status()
      (0, false) => ann.delete("/me").status()
      else => send_offer(ann, ["edge-1"], hour).status()
    }))

    expect statuses[0] == if is_dismissed { 200 } else { 204 }
    expect stored_rows("offers").is_empty()
  })
}
