// Opens a data folder from each earlier release, oldest first.
import server/scenarios { TestClient, kill, start }
import ./main {
  appoint, batches_of, give_role, is_outranked, logged_in, offer_builds, post_claim, send_result,
  shown_for, skip_tests, skips_of,
}
import ./team { gets, holds }

with scenarios

// Starts a server on the data that an earlier release wrote.
fn with_folder(folder: [(Str, [u8])], scene: fn()) {
  paths = folder.map(((name, _)) => "data/{name}")
  files = List.filled_by(paths.size, at => (paths[at][..], folder[at].1))
  scenarios.run(main.main, files: files, scene)
}

// ## Before the ledger

// The service wrote this folder in a scene, before it had a ledger. Ann passed a, b and c on
// chrome-1, and Bob failed a. Then c changed, and on edge-1 Ann reported both outcomes of it and
// Bob a failure. Last, Cyd claimed firefox-1. Each line of the answers is a path and its reply,
// to which the report's newer fields have been added.
const before_ledger = embed "old_folders/before_ledger/data/"
const old_answers: [u8] = embed "old_folders/before_ledger/answers.txt"

fn check_old_answers(chair: TestClient) {
  for line in old_answers.utf8_lossy().lines() {
    (path, body) = line.cut(' ')
    expect some(chair.get(path).body[..]) == body
  }
}

test "a folder from before the ledger opens with its members, catalog, runs and holds" {
  with_folder(before_ledger, () => {
    chair = logged_in("chair")
    (bob, cyd, eve) = (logged_in("bob"), logged_in("cyd"), logged_in("eve"))
    check_old_answers(chair)
    kill()
    start([])
    check_old_answers(chair)
    expect batches_of(cyd).map(batch => batch.1) == [["firefox-1:a", "firefox-1:b"]]
    expect post_claim(bob, ["firefox-1"]).status() == 204

    // New runs come after the old ones, which still say who is part of the dispute.
    expect send_result(logged_in("ann"), "chrome-1", "a", :passed) == "already_known"
    expect send_result(bob, "chrome-1", "a", :passed) == "needs_another_volunteer"
    expect send_result(cyd, "chrome-1", "a", :passed) == "recorded"
    shown = eve.get("/results?test=a")
    expect shown.text_at("builds.0.verdict") == "passed" and shown.int_at("builds.0.runs.size") == 4
    kill()
    start([])
    expect eve.get("/results?test=a").body == shown.body
  })
}

// ## Before offers

// The service wrote this folder in a scene, before it had offers. It had `with_team`'s catalog, Ann
// failed b on chrome-1, and Cyd claimed firefox-1.
const before_offers = embed "old_folders/before_offers/"

test "a folder from before offers opens with its holds, and its failures make tests suspect" {
  with_folder(before_offers, () => {
    expect logged_in("chair").get("/offers").body == `{"items":[],"next":null}`
    expect batches_of(logged_in("cyd")).map(batch => batch.1)
      == [["x", "y", "b", "a", "c"].map(test => "firefox-1:{test}")]

    bob = logged_in("bob")
    expect gets(bob, "edge-1") == "x y b"
    offer_builds(bob, ["edge-1"])
    kill()
    start([])
    expect bob.get("/me/offer").status() == 200
  })
}

// ## Before skips

// The service wrote this folder in a scene, before it had skips. It had `with_team`'s catalog, Cyd
// offered firefox-1, and Ann claimed all five tests on chrome-1.
const before_skips = embed "old_folders/before_skips/"

test "a folder from before skips opens with empty lists, and a skip gives back one of its holds" {
  with_folder(before_skips, () => {
    ann = logged_in("ann")
    expect skips_of(ann) == "" and holds(ann) == ["x y a b c"]
    expect logged_in("cyd").get("/me/offer").json_at("builds") == `["firefox-1"]`
    skip_tests(ann, ["x"])
    kill()
    start([])
    expect skips_of(ann) == "x" and holds(ann) == ["y a b c"]
    expect gets(logged_in("bob"), "chrome-1") == "x"
  })
}

// ## Before every correction was saved, and before chairs had ranks

// The service wrote this folder in a scene, when it dropped a correction that agreed with the
// verdict and no chair outranked another. It had `with_one_test`'s catalog, and Bob was a second
// chair. On chrome-1 Ann failed x, Bob passed it, Cyd failed it, and Dee and Eve passed it.
const before_corrections = embed "old_folders/before_corrections/"

test "a folder that lost a correction opens with its verdict, and takes the correction again" {
  with_folder(before_corrections, () => {
    chair = logged_in("chair")
    expect shown_for(chair, "x") == ("passed", 5, "proven")
    expect send_result(logged_in("bob"), "chrome-1", "x", :failed) == "recorded"
    expect shown_for(chair, "x") == ("disputed", 6, "open")
  })
}

test "the chairs in an earlier release's folder are ordinary, so the operator's next outranks them" {
  with_folder(before_corrections, () => {
    expect is_outranked(appoint("chair"), "bob")
    second = appoint("second")
    expect ["bob", "chair"].all(name => give_role(second, name, :editor).status() == 200)
  })
}
