// These two tests find every route by themselves, including any that's added later.
import server/access_test { Customer }
import server/request_search
import server/scenarios
import ./main {
  admit, logged_in, map_feature, offer_builds, post_claim, put_browser, put_build, send_result,
  sign_up, skip_tests, upload_tests, with_grid,
}

fn with_group(scene: fn()) { with_grid(_ => scene()) }

// Adds one person in each role, who use each route once.
fn set_up_people(name: Str) -> Customer {
  chair = logged_in("chair")
  editor = admit(chair, "{name}-editor", :editor)
  volunteer = admit(chair, "{name}-volunteer")
  applicant = sign_up("{name}-applicant")

  put_browser(editor, name, name)
  put_build(editor, "{name}-1")
  upload_tests(editor, ["{name}-a", "{name}-b", "{name}-c"])
  _ = map_feature(editor, name, ["{name}-a", "{name}-b", "{name}-c"])
  _ = send_result(volunteer, "{name}-1", "{name}-a", :passed)
  _ = editor.get("/results?test={name}-a")
  for client in [editor, volunteer] {
    offer_builds(client, ["{name}-1"])
    skip_tests(client, ["{name}-a"])
    _ = post_claim(client, ["{name}-1"], 1)
  }

  Customer {
    people: [editor, volunteer, applicant],
    staff: [chair],
    staff_only: ["/members/*"],
    refused: [
      (applicant, "/* except /join /login /logout /me /healthz"),
      (volunteer, "POST PUT DELETE /browsers/* /builds/* /tests /features/*"),
      (volunteer, "GET /report /results /offers"),
      (volunteer, "DELETE /offers/*"),
    ],
  }
}

// There's one working group, so its members share everything that their role may see.
test "each route refuses the roles below its own" with scenarios {
  set_time_limit(5m)
  access_test.run(with_group, set_up_people, [:shared("/*")])
}

test "no sequence of requests breaks a rule or gets a 500" (seed: request_search.Seed)
    with scenarios {
  set_time_limit(5m)
  request_search.run(with_group, seed, set_up_people)
}
