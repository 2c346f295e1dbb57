import random
import tasks
import server/scenarios {
  TestClient, anonymous, as_user, checkpoint, day, kill, start, stored_rows, wait,
}
import ./main {
  admit, id_of, logged_in, give_role, post_result, sign_up, with_grid, with_server, appoint,
  is_outranked,
}

with scenarios

test "the chair appoints and dismisses an editor" {
  with_server(() => {
    chair = logged_in("chair")
    eve = admit(chair, "eve", :editor)
    expect eve.put("/browsers/edge", `{"engine":"blink"}`).status() == 200
    expect give_role(chair, "eve", :volunteer).status() == 200
    expect eve.put("/browsers/edge", `{"engine":"gecko"}`).status() == 403
  })
}

test "a write that races with its author's dismissal is either saved or refused" {
  with_grid(chair => {
    eve = admit(chair, "eve", :editor)
    id = chair.get("/members").text_at("items.1.id")
    statuses = simulate(only: [], () => tasks.map_index(3, i => match i {
      0 => chair.put("/members/{id}/role", `{"role":"applicant"}`).status()
      1 => eve.put("/browsers/safari", `{"engine":"webkit"}`).status()
      else => post_result(eve, "chrome-1", "a", :passed).status()
    }))

    expect statuses[0] == 200
    expect statuses[1] == if stored_rows("browsers").size == 4 { 200 } else { 403 }
    expect statuses[2] == if stored_rows("pages").size == 1 { 200 } else { 403 }
  })
}

test "only the chair gives out roles, and can't lower their own" {
  with_server(() => {
    chair = logged_in("chair")
    eve = admit(chair, "eve", :editor)
    _ = sign_up("ann")
    listed = chair.get("/members")
    expect listed.text_at("items.2.role") == "applicant"
    expect eve.get("/members").status() == 403

    ann = listed.text_at("items.2.id")
    expect eve.put("/members/{ann}/role", `{"role":"volunteer"}`).status() == 403
    expect chair.put("/members/{ann}/role", `{"role":"king"}`).status() == 400
    expect chair.put("/members/nobody/role", `{"role":"editor"}`).status() == 404
    expect give_role(chair, "chair", :editor).status() == 403
  })
}

test "an ordinary chair can make another but can't lower them, and a chair steps down by leaving" {
  with_server(() => {
    chair = logged_in("chair")
    di = admit(chair, "di", :chair)
    _ = admit(di, "ed", :chair)
    expect give_role(di, "ed", :editor).status() == 403
    expect chair.delete("/me").status() == 204
    expect di.get("/members").int_at("items.size") == 2
  })
}

test "a restart with the same settings doesn't warn the operator that their chair is lost" {
  with_server(() => {
    since = checkpoint()
    _ = appoint("second")
    _ = appoint("chair")
    expect not since.was_logged("no working admin")
    expect give_role(logged_in("second"), "chair", :editor).status() == 200
    _ = appoint("chair")
    expect since.was_logged("no working admin")
  })
}

test "the operator's chair can lower ordinary chairs, and those whom the operator appointed before" {
  with_server(() => {
    first = logged_in("chair")
    bob = admit(first, "bob", :chair)
    _ = admit(first, "cyd", :chair)
    expect ["cyd", "chair", "bob"].all(name => is_outranked(bob, name))
    expect give_role(first, "bob", :volunteer).status() == 200
    expect bob.get("/members").status() == 403

    second = appoint("second")
    expect is_outranked(first, "second") and give_role(first, "cyd", :editor).status() == 200
    expect give_role(second, "chair", :applicant).status() == 200
    expect appoint("chair").get("/builds").status() == 403

    for name in ["chair", "bob"] {
      expect give_role(second, name, :chair).text_at("role") == "chair"
    }

    expect is_outranked(first, "bob")
  })
}

test "a chair who is lowered as they make another chair either does so first, or is refused" {
  with_server(() => {
    first = logged_in("chair")
    (bob, ann) = (admit(first, "bob", :chair), sign_up("ann"))
    (bobs, anns) = (id_of(first, "bob"), id_of(first, "ann"))
    statuses = simulate(only: [], () => tasks.map_index(2, i => match i {
      0 => first.put("/members/{bobs}/role", `{"role":"applicant"}`).status()
      else => bob.put("/members/{anns}/role", `{"role":"chair"}`).status()
    }))

    expect statuses[0] == 200 and statuses[1] == ann.get("/members").status()
    expect bob.get("/members").status() == 403
  })
}

// `appointed` is the step at which the operator appointed them, until they're given a role.
data Person { id: Text, name: Text, client: TestClient, role: Role, appointed: Int? }

fn Person.outranks(self, other: Person) -> Bool {
  @appointed is some(own) and (other.appointed is not some(theirs) or theirs < own)
}

// Also checks that a login shows nothing but the role.
fn person_named(name: Str, role: Role, appointed: Int?) -> Person {
  login = anonymous().post("/login", "name={name}&password={name}+password", :form)
  expect login.int_at("role") == role.rank
  Person { id: login.text_at("id"), name, client: as_user(name).with_login(login), role, appointed }
}

test "a chair's role is changed by those who outrank them, and nobody else" (seed: u64) {
  set_time_limit(5m)
  var rng = random.new(seed)
  with_server(() => {
    var people: List<Person> = [person_named("chair", :chair, 0)]
    for step in 1..60 {
      (by, at) = (rng.below(people.size), rng.below(people.size))
      (name, caller) = ("p{step}", copy people[by])
      match rng.below(16) {
        0 | 1 => {
          _ = appoint(name)
          people.push(person_named(name, :chair, step))
        }
        2 => _ = appoint(caller.name)  // A name that's in use gets nothing.
        3 => {
          _ = sign_up(name)
          people.push(person_named(name, :applicant, none))
        }
        4 => if people.size > 1 {
          expect people.remove(by).client.delete("/me").status() == 204
        }
        else => {
          role = if rng.below(2) == 0 { Role.chair } else { Role.all[rng.below(3)] }
          form = json.object().put("role", role).finish()
          reply = caller.client.put("/members/{people[at].id}/role", form)
          if caller.role is :chair
              and (people[at].role is not :chair or caller.outranks(people[at])) {
            expect reply.text_at("role") == role.name
            people[at] = Person { ..people[at], role, appointed: none }
          } else {
            expect reply.status() == 403
            expect caller.role is not :chair or reply.text_at("error") == "outranked"
          }
        }
      }

      for person in people {
        listed = person.client.get("/members")
        expect listed.status() == if person.role is :chair { 200 } else { 403 }
        if person.role is :chair {
          expect json.parse(listed.body).at("items").items().map(it => it.at("role").text())
            == people.map(it => Text(it.role.name))
        }
      }
    }
  })
}

test "members are listed a page at a time" {
  with_server(() => {
    chair = logged_in("chair")
    _ = sign_up("ann")
    first = chair.get("/members?limit=1")
    second = chair.get("/members?limit=1&from={first.text_at("next")}")
    expect first.text_at("items.0.name") == "chair" and second.text_at("items.0.name") == "ann"
    expect second.json_at("next") == "null"
  })
}

test "an old session needs the password to delete the account" {
  with_server(() => {
    ann = sign_up("ann")
    wait(day)
    expect ann.delete("/me").status() == 403
    expect ann.call("DELETE", "/me", `{"password":"ann password"}`).status() == 204
  })
}

test "logging out ends that session alone" {
  with_server(() => {
    (laptop, phone) = (logged_in("chair"), logged_in("chair"))
    expect laptop.post("/logout", "").status() == 204
    expect laptop.get("/report").status() == 401 and phone.get("/report").status() == 200
  })
}
