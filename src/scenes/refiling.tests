// Moving tests between groups, and the guard on that. converting.tests has the refiling that a
// conversion makes, and withdrawing.tests has filing a test in no group.
import keys
import server/scenarios { Reply, TestClient }
import /src/main { with_server }
import ./helpers/clients { add_coach, server_keys }
import ./helpers/fixtures { Row, add_source, add_sums, caught_by_last, with_verdicts }
import ./helpers/groups { full, groups_json, only_group, small, unlimited_full }
import ./helpers/replies { allows_no_rise, scored, tests_of }
import ./helpers/requests {
  Write, add_test, file_in, merge, record, rehearse, review_of, revise, set_groups, set_sizes,
  write,
}

with scenarios
with Keys, keys.KeyChecks = server_keys()

// ## Limits, sizes and filing by hand

test "a limit that would let a wrong solution earn too much takes the author's say-so" {
  with_server(() => {
    ann = add_coach("ann")
    sums = add_sums(ann)
    narrow = [only_group.up_to(10)]
    expect set_groups(ann, sums, narrow).text_at("reasons.0")
      == "brute would go from 30 to 100, and should earn 30."

    overruled = set_groups(ann, sums, narrow, "?allow_gains=true")
    expect overruled.json_at("warnings.off_target") == `["brute"]`
    expect overruled.json_at("warnings.unfiled_tests") == "[2,3]"

    // It may fall, and then rise as far as it should.
    expect set_groups(ann, sums, [small.up_to(500), full]).json_at("rescored.0.after")
      == scored(0, 0)
    expect set_groups(ann, sums, [small.up_to(499), full]).json_at("rescored.0.after")
      == scored(30, 30)
  })
}

test "a coach can file a test by hand, within the limits and the guard" {
  with_server(() => {
    (ann, bo) = (add_coach("ann"), add_coach("bo"))
    sums = add_sums(ann)
    expect file_in(bo, sums, 2, ["small"]).text_at("error")
      == "Group small needs n to be at most 10, and the test's is 500."
    expect file_in(bo, sums, 2, ["tiny"]).text_at("code") == "no_such_group"

    expect file_in(bo, sums, 2, []).json_at("refiled.0.left") == `["full"]`
    expect file_in(bo, sums, 3, []).text_at("code") == "wrong_solution_gains"
    expect file_in(bo, sums, 3, [], "?allow_gains=true").status() == 403
    expect ann.delete("{sums}/tests/3").status() == 409

    // Unless the test is withdrawn, the choice lasts as long as a group of that name does.
    expect file_in(bo, sums, 1, ["small"]).status() == 200
    expect set_groups(ann, sums, [small.up_to(20), full]).json_at("warnings.unfiled_tests") == "[2]"
    expect ann.get(sums).json_at("groups.1.tests") == "[3]"
    expect set_groups(ann, sums, [small, full.named("large")]).status() == 200
    expect set_groups(ann, sums, [small, full]).json_at("warnings.unfiled_tests") == "[2]"
    expect ann.get(sums).json_at("groups.1.tests") == "[1,3]"
  })
}

test "correcting a test's sizes refiles it" {
  with_server(() => {
    (ann, bo) = (add_coach("ann"), add_coach("bo"))
    sums = add_sums(ann, groups: [small, unlimited_full])
    expect set_sizes(bo, sums, 2, [("n", 6)]).json_at("rescored.0.after") == scored(0, 0)
    expect set_sizes(bo, sums, 2, [("m", 6)]).json_at("refiled.0.left") == `["small"]`
    expect tests_of(sums)[1].sizes == Map.of_pairs([("m", 6)])
    expect file_in(bo, sums, 2, ["small"]).text_at("error")
      == "Group small limits n, which the test doesn't declare."

    _ = record(bo, sums, "brute", [(1, "wrong_answer")])
    _ = revise(ann, sums, "brute", "wrong", 0)
    expect set_sizes(bo, sums, 1, [("n", 11)]).text_at("reasons.0")
      == "brute would go from 0 to between 0 and 30, and should earn 0."
  })
}

test "correcting a test's sizes leaves it out of the groups that a coach took it out of" {
  with_server(() => {
    ann = add_coach("ann")
    sums = add_sums(ann)
    expect file_in(ann, sums, 1, ["small"]).status() == 200
    expect set_sizes(ann, sums, 1, [("n", 4)]).json_at("refiled") == "[]"
    expect tests_of(sums)[0].kept_out_of == ["full"]
  })
}

test "a test that can't be deleted for want of a result can't be refiled out of its group either" {
  (path, body) = each(
    ("/tests/5/groups", `{"groups":["full"]}`),
    ("/tests/5/sizes", `{"sizes":{"n":11}}`),
    ("/groups", groups_json([small.up_to(6), full])),
  )

  with_server(() => {
    ann = add_coach("ann")
    sums = add_sums(ann)
    _ = revise(ann, sums, "brute", "wrong", 0)
    for n in [6, 7] { _ = add_test(ann, sums, "n{n}", n: n) }
    reasons = ann.delete("{sums}/tests/5").json_at("reasons")

    refused = ann.put("{sums}{path}", body)
    expect refused.status() == 409 and refused.text_at("code") == "wrong_solution_gains"
    expect refused.json_at("reasons") == reasons
    expect ann.put("{sums}{path}?allow_gains=true&dry_run=true", body).status() == 200

    _ = record(ann, sums, "brute", [(5, "accepted")])
    expect ann.put("{sums}{path}", body).json_at("refiled.0.left") == `["small"]`
  })
}

// ## Sizes that a merge takes

// The merge of problem 2 into problem 1 that takes the source's side in its one conflict.
fn taking_theirs(author: TestClient) -> Write {
  held = merge(author, "/problems/1", "/problems/2")
  expect held.status() == 409 and held.text_at("code") == "needs_review"
  expect held.int_at("conflicts.size") == 1
  review = review_of(held, "keep_theirs")
  write("POST", "/merges", `{"source":2,"review":` + review + "}")
}

test "a size from the source that would let a wrong solution earn too much takes a say-so" {
  with_server(() => {
    ann = add_coach("ann")
    sums = add_sums(ann, tests: caught_by_last)
    _ = add_source(ann, [("900\r\n", 9000, "time_limit")])
    request = taking_theirs(ann)

    refused = rehearse(ann, request)
    expect refused.status() == 409 and refused.text_at("code") == "wrong_solution_gains"
    expect refused.text_at("reasons.0") == "brute would go from 30 to 100, and should earn 30."
    expect refused.body == set_sizes(ann, sums, 3, [("n", 9000)]).body
    expect tests_of(sums)[2].sizes["n"] == 900
    expect ann.get("{sums}/merges").int_at("items.size") == 0

    expect rehearse(ann, request, allow_gains: true).status() == 200
    expect tests_of(sums)[2].groups.is_empty()
    expect ann.get(sums).json_at("solutions.0.score") == scored(100, 100)
    expect ann.get("{sums}/merges").int_at("items.size") == 1
  })
}

test "a size from the source may take a catch out of a group, if the source brings another" {
  with_server(() => {
    ann = add_coach("ann")
    sums = add_sums(ann, tests: caught_by_last)
    _ = add_source(ann, [("900\r\n", 9000, "time_limit"), ("800\n", 800, "time_limit")])
    expect taking_theirs(ann).send(ann).status() == 200

    tests = tests_of(sums)
    expect tests[2].groups.is_empty() and tests[3].groups == ["full"]
    expect ann.get(sums).json_at("solutions.0.score") == scored(30, 30)
  })
}

test "a size from the source is refused if a missing result could be hiding a gain" {
  with_server(() => {
    ann = add_coach("ann")
    _ = add_sums(ann, tests: with_verdicts(["accepted", none, none]))
    _ = add_source(ann, [("900\r\n", 9000, none)])
    refused = rehearse(ann, taking_theirs(ann))
    expect refused.status() == 409 and refused.text_at("code") == "wrong_solution_gains"
    expect refused.json_at("openings")
      == `[{"solution":"brute","group":"full","points":70,"caught_by":[],"not_run_on":[3]}]`
  })
}

test "a rise that comes from the source's results isn't blamed on its size" {
  with_server(() => {
    ann = add_coach("ann")
    _ = add_sums(ann, tests: with_verdicts([none, none, none]))
    passes: List<Row> = [
      ("5\n", 6, "accepted"),
      ("500\n", 500, "accepted"),
      ("900\r\n", 900, "accepted"),
    ]
    _ = add_source(ann, passes)

    merged = taking_theirs(ann).send(ann)
    expect merged.status() == 200 and merged.json_at("warnings.off_target") == `["brute"]`
    expect merged.json_at("rescored.0.before") == scored(0, 100)
    expect merged.json_at("rescored.0.after") == scored(100, 100)
  })
}

test "a missing review or a disputed solution is refused ahead of a size's gain" {
  with_server(() => {
    ann = add_coach("ann")
    _ = add_sums(ann, tests: caught_by_last)
    source = add_source(ann, [("900\r\n", 9000, "time_limit")])
    request = taking_theirs(ann)

    _ = record(ann, source, "brute", [(1, "wrong_answer")])
    expect request.send(ann).text_at("code") == "needs_review"
    _ = record(ann, source, "brute", [(1, "time_limit")])
    _ = revise(ann, source, "brute", "correct", 100)
    expect request.send(ann).text_at("code") == "disputed_solution"
  })
}

test "a wrong solution that only the source has is guarded from the source's size too" {
  with_server(() => {
    ann = add_coach("ann")
    sums = add_sums(ann, tests: caught_by_last)
    _ = ann.delete("{sums}/solutions/brute")
    _ = add_source(ann, [
      ("5\n", 5, "accepted"),
      ("500\n", 500, "accepted"),
      ("900\r\n", 9000, "time_limit"),
    ])

    expect taking_theirs(ann).send(ann).text_at("reasons.0")
      == "brute would go from 30 to 100, and should earn 30."
  })
}

test "taking the source's verdict isn't a refiling" {
  with_server(() => {
    ann = add_coach("ann")
    sums = add_sums(ann, tests: caught_by_last)
    _ = add_source(ann, [("900\r\n", 900, "accepted")])
    expect taking_theirs(ann).send(ann).status() == 200
    expect ann.get(sums).json_at("solutions.0.score") == scored(100, 100)
  })
}

// ## Wrong solutions that are expected to earn 100

fn expect_no_rise(refused: Reply, from: Int, to: Int) {
  expect refused.status() == 409 and refused.text_at("code") == "wrong_solution_gains"
  expect refused.json_at("gains.0.before") == scored(from, from)
  expect refused.json_at("gains.0.after") == scored(to, to)
  expect refused.int_at("gains.0.expected") == 100
  expect refused.text_at("reasons.0") == "brute would go from {from} to {to}. {allows_no_rise}"
}

test "a slow solution that's expected to earn 100 is guarded against refiling" {
  with_server(() => {
    (ann, bo) = (add_coach("ann"), add_coach("bo"))
    sums = add_sums(ann, tests: caught_by_last)
    expect revise(ann, sums, "brute", "slow", 100).status() == 200
    expect_no_rise(file_in(bo, sums, 3, []), 30, 100)
    expect_no_rise(set_sizes(bo, sums, 3, [("n", 9000)]), 30, 100)
    expect_no_rise(set_groups(ann, sums, [small, full.up_to(600)]), 30, 100)

    expect bo.get(sums).int_at("solutions.0.expected") == 100
    expect bo.get(sums).json_at("warnings.off_target") == `["brute"]`
    expect file_in(bo, sums, 2, []).status() == 200

    overruled = file_in(ann, sums, 3, [], "?allow_gains=true")
    expect overruled.status() == 200 and overruled.int_at("rescored.0.expected") == 100
    expect overruled.json_at("warnings.off_target") == "[]"
  })
}

test "an expected score of 100 allows no rise at all, until the author revises it" {
  with_server(() => {
    ann = add_coach("ann")
    sums = add_sums(ann, tests: caught_by_last, groups: [only_group])
    expect revise(ann, sums, "brute", "slow", 100).status() == 200
    expect_no_rise(set_groups(ann, sums, [small, full]), 0, 30)

    expect revise(ann, sums, "brute", "slow", 30).status() == 200
    expect set_groups(ann, sums, [small, full]).status() == 200
  })
}

test "an expected score of 100 that comes with a merge allows no rise in that merge" {
  with_server(() => {
    ann = add_coach("ann")
    sums = add_sums(ann, tests: caught_by_last)
    _ = ann.delete("{sums}/solutions/brute")
    tests: List<Row> = [
      ("5\n", 5, "accepted"),
      ("500\n", 500, "accepted"),
      ("900\r\n", 9000, "time_limit"),
    ]
    source = add_source(ann, tests)
    expect revise(ann, source, "brute", "slow", 100).status() == 200
    expect_no_rise(taking_theirs(ann).send(ann), 30, 100)
  })
}

test "an expected score of 100 allows no rise that a missing result could hide" {
  with_server(() => {
    ann = add_coach("ann")
    sums = add_sums(ann, tests: with_verdicts(["accepted", none, none]))
    expect revise(ann, sums, "brute", "slow", 100).status() == 200
    (undeleted, unmoved) = (ann.delete("{sums}/tests/3"), file_in(ann, sums, 3, []))

    expect unmoved.status() == 409 and unmoved.json_at("openings") == undeleted.json_at("openings")
    expect unmoved.text_at("reasons.0") == "{undeleted.text_at("reasons.0")} {allows_no_rise}"
  })
}
