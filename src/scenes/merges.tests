// Merges, their reviews and their history. What a merge does with disputed sizes, pins and
// withdrawn tests is in refiling.tests, pins.tests and withdrawing.tests.
import json
import keys
import tasks
import server/scenarios
import server/test_db
import /src/main { with_server }
import ./helpers/clients { add_coach, admin, open_connections, server_keys }
import ./helpers/fixtures { add_rival, add_sums }
import ./helpers/replies { scored, tests_of }
import ./helpers/requests { add_problem, add_solution, add_test, merge, record, review_of }

with scenarios
with Keys, keys.KeyChecks = server_keys()

test "a merge waits for a review of its contradictions, and then refiles and rescores" {
  with_server(() => {
    (ann, bo) = (add_coach("ann"), add_coach("bo"))
    (sums, rival) = (add_sums(ann), add_rival(bo))
    (sums_before, rival_before) = (ann.get(sums).body, tests_of(rival))
    expect merge(bo, sums, rival).status() == 403
    expect merge(ann, sums, sums).status() == 400 and merge(ann, sums, "9").status() == 404

    held = merge(ann, sums, rival)
    expect held.status() == 409 and ann.get(sums).body == sums_before
    expect held.text_at("reasons.0")
      == "brute has time_limit on test 3, but accepted on the source's test 2."

    merged = merge(ann, sums, rival, review_of(held, "keep_theirs"))
    expect merged.json_at("refiled") == `[{"test":4,"joined":["small","full"],"left":[]}]`
    expect merged.json_at("rescored.0.after") == scored(0, 0)
    expect tests_of(sums)[2].results["brute"] == :accepted
    expect tests_of(rival) == rival_before
    expect ann.delete("{sums}/tests/4").text_at("openings.0.solution") == "greedy"
    expect merge(ann, sums, rival).json_at("added") == "[]"

    // What was merged, and how it was reviewed, outlast the source.
    expect bo.delete(rival).status() == 204
    expect ann.get("{sums}/tests/4/input").body == "7\n"
    history = bo.get("{sums}/merges")
    expect history.int_at("items.0.merged_by") == 2
    expect history.json_at("items.0.review.keep_theirs") == held.json_at("conflicts")
  })
}

test "a review doesn't count once a result that it saw has changed" {
  with_server(() => {
    ann = add_coach("ann")
    (sums, rival) = (add_sums(ann), add_rival(ann))
    review = review_of(merge(ann, sums, rival), "keep_theirs")
    _ = record(ann, rival, "brute", [(2, "wrong_answer")])
    expect merge(ann, sums, rival, review).text_at("conflicts.0.theirs") == "wrong_answer"

    _ = record(ann, rival, "brute", [(2, "time_limit")])
    expect merge(ann, sums, rival, query: "?dry_run=true").json_at("added") == "[4]"
    expect ann.get("{sums}/merges").int_at("items.size") == 0
    expect merge(ann, sums, rival, review).json_at("added") == "[4]"
    expect ann.get("{sums}/merges").json_at("items.0.review.keep_theirs") == "[]"
  })
}

test "a merge is refused if the problems dispute whether a solution is correct" {
  with_server(() => {
    ann = add_coach("ann")
    (sums, other) = (add_sums(ann), add_problem(ann, "Other"))
    _ = add_solution(ann, other, "brute", "correct", 100)
    expect merge(ann, sums, other).text_at("code") == "disputed_solution"
    expect merge(ann, other, sums).status() == 409
  })
}

test "a merged test is filed by the sizes that its review chose" {
  (side, groups) = each(("keep_ours", `["full"]`), ("keep_theirs", `["small","full"]`))
  with_server(() => {
    ann = add_coach("ann")
    (sums, other) = (add_sums(ann), add_problem(ann, "Other"))
    _ = add_test(ann, other, "500\n", n: 8)
    held = merge(ann, sums, other)
    expect held.text_at("reasons.0") == "n is 500 in test 2, but 8 in the source's test 1."

    review = review_of(held, side)
    expect merge(ann, sums, other, review).status() == 200
    expect json.encode(tests_of(sums)[1].groups) == groups
    expect ann.get("{sums}/merges").json_at("items.0.review.{side}") == held.json_at("conflicts")
  })
}

test "a problem's history has just its own merges, with their source and who made them" {
  with_server(() => {
    ann = add_coach("ann")
    (sums, paths) = (add_problem(ann), add_problem(ann, "Paths"))
    _ = merge(admin(), sums, paths)
    _ = merge(ann, paths, sums)
    for (problem, source, coach) in [(sums, "Paths", 1), (paths, "Sums", 2)] {
      history = ann.get("{problem}/merges")
      expect history.int_at("items.size") == 1
      expect history.text_at("items.0.source_title") == source
      expect history.int_at("items.0.merged_by") == coach
    }
  })
}

test "each repeat of a merge is in the history, whatever its idempotency key, five to a page" {
  with_server(() => {
    (sums, empty) = (add_sums(admin()), add_problem(admin(), "Empty"))
    repeater = admin().with_header("idempotency-key", "same-key")
    for _ in 0..6 { expect merge(repeater, sums, empty).status() == 200 }

    first = admin().get("{sums}/merges")
    expect first.int_at("items.size") == 5
    expect admin().get("{sums}/merges?after={first.text_at("next")}").int_at("items.size") == 1
  })
}

test "two problems can be merged into each other at once" {
  with_server(() => {
    ann = add_coach("ann")
    both = [add_sums(ann), add_rival(ann)]
    _ = record(ann, both[1], "brute", [(2, "time_limit")])
    open_connections()
    statuses = simulate(only: [], () => {
      tasks.map_index(2, i => merge(ann, both[i], both[1 - i]).status())
    })

    expect statuses == [200, 200]
    for problem in both { expect tests_of(problem).size == 4 }
  })
}

test "a merge is made whole or not at all, and once, whatever fails" {
  set_time_limit(5m)
  with_server(() => {
    ann = add_coach("ann")
    (sums, rival) = (add_sums(ann), add_rival(ann))
    review = review_of(merge(ann, sums, rival), "keep_ours")
    _ = simulate(only: [:lost_reply, :crash], () => merge(ann, sums, rival, review))

    counts = test_db.rows("""
      select (select count(*) from test where problem_id = 1),
        (select count(*) from test_input where problem_id = 1),
        (select count(*) from result where problem_id = 1),
        (select count(*) from past_merge)
      """)

    expect counts == [["3", "3", "3", "0"]] or counts == [["4", "4", "5", "1"]]
    expect merge(ann, sums, rival, review).status() == 200
    expect tests_of(sums).size == 4
  })
}
