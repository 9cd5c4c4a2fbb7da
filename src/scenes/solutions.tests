// Solutions, their results and their scores.
import keys
import server/scenarios
import /src/main { with_server }
import ./helpers/clients { add_coach, server_keys }
import ./helpers/fixtures { add_sums }
import ./helpers/groups { full, small }
import ./helpers/replies { scored, tests_of }
import ./helpers/requests { add_solution, record, revise, set_groups }

with scenarios
with Keys, keys.KeyChecks = server_keys()

test "scores follow the results and the limits" {
  with_server(() => {
    (ann, bo) = (add_coach("ann"), add_coach("bo"))
    sums = add_sums(ann)
    expect bo.get(sums).json_at("solutions.0.score") == scored(30, 30)
    expect bo.get(sums).json_at("solutions.0.groups") == `{"small":"passed","full":"failed"}`

    _ = add_solution(bo, sums, "main", "correct", 100)
    recorded = record(bo, sums, "main", [(1, "accepted"), (2, "accepted")])
    expect recorded.json_at("rescored.0.after") == scored(30, 100)
    expect recorded.json_at("warnings.off_target") == "[]"
    expect record(bo, sums, "main", [(2, "runtime_error")]).json_at("warnings.off_target")
      == `["main"]`
    expect tests_of(sums)[1].results["main"] == :runtime_error

    raised = set_groups(ann, sums, [small.up_to(500), full])
    expect raised.json_at("rescored.0.before") == scored(30, 30)
    expect raised.json_at("rescored.0.after") == scored(0, 0)
  })
}

test "a list of results is recorded whole or not at all" {
  with_server(() => {
    ann = add_coach("ann")
    sums = add_sums(ann)
    before = tests_of(sums)
    expect record(ann, sums, "brute", [(2, "accepted"), (4, "accepted")]).status() == 404
    expect record(ann, sums, "brute", [(2, "accepted"), (2, "time_limit")]).status() == 400
    expect record(ann, sums, "brute", [(2, "fine")]).status() == 400
    expect record(ann, sums, "nobody", [(2, "accepted")]).text_at("code") == "no_such_solution"
    expect tests_of(sums) == before
  })
}

test "only the author revises or removes a solution, and its results go with it" {
  with_server(() => {
    (ann, bo) = (add_coach("ann"), add_coach("bo"))
    sums = add_sums(ann)
    brute = "{sums}/solutions/brute"
    expect add_solution(bo, sums, "brute", "correct", 100).text_at("code") == "name_taken"
    expect add_solution(bo, sums, "half", "correct", 50).text_at("code") == "correct_but_partial"
    expect revise(bo, sums, "brute", "wrong", 0).status() == 403
      and bo.delete(brute).status() == 403
    expect revise(ann, sums, "brute", "correct", 0).status() == 400

    expect revise(ann, sums, "brute", "wrong", 0).json_at("warnings.off_target") == `["brute"]`
    expect ann.get(sums).text_at("solutions.0.kind") == "wrong"
    expect ann.get(sums).json_at("solutions.0.score") == scored(30, 30)

    expect ann.delete(brute).status() == 200 and ann.delete(brute).status() == 404
    _ = add_solution(bo, sums, "brute", "slow", 30)
    expect ann.get(sums).json_at("solutions.0.score") == scored(0, 100)
  })
}
