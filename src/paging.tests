import server/scenarios { Reply }
import ./main { admit, upload_tests, with_one_test }

with scenarios

fn names_in(page: Reply) -> List<Text> {
  json.parse(page.body).at("items").items().map(item => item.at("name").text())
}

test "a list comes in order of name, 200 at a time unless it's given a limit" {
  with_one_test(chair => {
    ann = admit(chair, "ann")
    tests = List.filled_by(200, number => "t{number.zero_pad(3)}")
    upload_tests(chair, tests.reversed())
    first = ann.get("/tests")
    second = ann.get("/tests?from={first.text_at("next")}")
    expect names_in(first) == tests
    expect names_in(second) == ["x"] and second.json_at("next") == "null"
    expect names_in(ann.get("/tests?limit=1000")) == tests + ["x"]

    builds = ann.get("/builds?limit=1")
    expect names_in(builds) == ["chrome-1"]
    expect names_in(ann.get("/builds?limit=1&from={builds.text_at("next")}")) == ["firefox-1"]
  })
}

test "a limit is from 1 to 1,000" {
  with_one_test(chair => {
    ann = admit(chair, "ann")
    for list in ["browsers", "builds", "tests", "features"] {
      expect [0, 1, 1_000, 1_001].map(limit => ann.get("/{list}?limit={limit}").status())
        == [400, 200, 200, 400]
    }
  })
}
