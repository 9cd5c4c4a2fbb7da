// The tests that can go, and the others' reasons for staying. The reasons that name a pin or a
// margin are in pins.tests and margins.tests.
import json
import keys
import server/scenarios
import /src/main { with_server }
import ./helpers/clients { add_coach, admin, server_keys }
import ./helpers/fixtures { add_sums }
import ./helpers/groups { Group, Limit }
import ./helpers/replies { can_go, reason_to_keep }
import ./helpers/requests {
  add_problem, add_solution, add_test, delete_tests, file_in, record, set_groups,
}

with scenarios
with Keys, keys.KeyChecks = server_keys()

test "the suggested tests can be deleted, and then there's nothing more to suggest" {
  with_server(() => {
    ann = add_coach("ann")
    sums = add_sums(ann)
    suggested = ann.get("{sums}/suggestions")
    expect suggested.json_at("can_go") == "[2]"
    expect suggested.text_at("must_stay.1.reason") == "Group full needs it to catch brute."
    expect delete_tests(ann, sums, [2]).json_at("rescored") == "[]"
    expect can_go(sums) == "[]"
  })
}

test "each test that has to stay comes with its reason" {
  with_server(() => {
    ann = add_coach("ann")
    sums = add_problem(ann)
    from_two = Group { name: "g", points: 100, limits: [Limit { measure: "n", min: 2 }] }
    _ = set_groups(ann, sums, [from_two])
    for n in 1..=5 { _ = add_test(ann, sums, "n{n}", n: n) }
    expect reason_to_keep(sums, 1) == "There's no wrong or slow solution to judge it by."

    _ = add_solution(ann, sums, "greedy", "wrong", 0)
    _ = record(ann, sums, "greedy", [(2, "accepted"), (3, "wrong_answer"), (5, "accepted")])
    suggested = ann.get("{sums}/suggestions")
    expect List.filled_by(5, at => suggested.text_at("must_stay.{at}.reason")) == [
      "It's in no group, so there's nothing to compare it with.",
      "By n, it's the smallest in group g.",
      "Group g needs it to catch greedy.",
      "It has no result for greedy.",
      "By n, it's the largest in group g.",
    ]

    expect file_in(ann, sums, 1, ["g"]).text_at("error")
      == "Group g needs n to be at least 2, and the test's is 1."
  })
}

const nothing_caught: Str =
  "No wrong or slow solution is caught by a test in a group, so there's nothing to judge it by."

test "nothing is suggested until a test in a group catches a wrong or slow solution" {
  with_server(() => {
    ann = add_coach("ann")
    sums = add_sums(ann)
    for n in 11..=40 { _ = add_test(ann, sums, "{n}\n", n: n) }
    passes: List<(Int, Str)> = List.filled_by(33, at => (at + 1, "accepted"))
    expect record(ann, sums, "brute", passes).status() == 200 and can_go(sums) == "[]"
    expect reason_to_keep(sums, 2) == nothing_caught
    expect reason_to_keep(sums, 3) == "By n, it's the largest in group full."

    all_but_two = json.encode([2] + List.filled_by(30, at => at + 4))
    _ = record(ann, sums, "brute", [(3, "time_limit")])
    expect can_go(sums) == all_but_two
    _ = add_solution(ann, sums, "lucky", "wrong", 30)
    expect record(ann, sums, "lucky", passes).status() == 200 and can_go(sums) == all_but_two

    expect file_in(ann, sums, 3, [], "?allow_gains=true").status() == 200
    expect can_go(sums) == "[]"
  })
}

test "a correct solution's failure keeps its test, but is nothing to judge the others by" {
  with_server(() => {
    sums = add_sums(admin())
    _ = add_test(admin(), sums, "600\n", n: 600)
    _ = add_solution(admin(), sums, "model", "correct", 100)
    passes: List<(Int, Str)> = List.filled_by(4, at => (at + 1, "accepted"))
    for name in ["brute", "model"] { expect record(admin(), sums, name, passes).status() == 200 }
    _ = record(admin(), sums, "model", [(2, "wrong_answer")])

    expect can_go(sums) == "[]"
    expect reason_to_keep(sums, 2) == "Group full needs it to catch model."
    expect reason_to_keep(sums, 4) == nothing_caught
  })
}
