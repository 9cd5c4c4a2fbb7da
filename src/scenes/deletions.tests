// The guard on deletions. Its other two refusals are in pins.tests and margins.tests.
import keys
import tasks
import server/scenarios
import /src/main { with_server }
import ./helpers/clients { add_coach, open_connections, restart, server_keys }
import ./helpers/fixtures { add_sums }
import ./helpers/replies { scored, tests_of }
import ./helpers/requests { add_problem, add_test, delete_tests, merge, record }

with scenarios
with Keys, keys.KeyChecks = server_keys()

test "the last test to catch a wrong solution can't be deleted" {
  with_server(() => {
    (ann, bo) = (add_coach("ann"), add_coach("bo"))
    sums = add_sums(ann)
    both = delete_tests(ann, sums, [1, 2, 3])
    expect both.status() == 409 and both.json_at("openings.0.caught_by") == "[2,3]"
    expect both.text_at("reasons.0")
      == "brute could gain 70 points in group full, where it's only known to fail tests 2, 3."

    expect delete_tests(ann, sums, [2, 4]).text_at("code") == "no_such_test"
    expect bo.delete("{sums}/tests/3").status() == 403
    expect ann.delete("{sums}/tests/3?dry_run=true").json_at("deleted") == "[3]"
    expect tests_of(sums).size == 3

    expect ann.delete("{sums}/tests/3").json_at("rescored") == "[]"
    expect ann.get("{sums}/tests/3/input").status() == 404
    expect ann.delete("{sums}/tests/2").text_at("code") == "wrong_solution_gains"
    expect add_test(ann, sums, "900\r\n", n: 900).json_at("added") == "[4]"
  })
}

test "a test that might catch a wrong solution stays until its result is known" {
  with_server(() => {
    ann = add_coach("ann")
    sums = add_sums(ann)
    _ = add_test(ann, sums, "new", n: 7)
    expect ann.delete("{sums}/tests/4").text_at("reasons.0")
      == "brute could gain 30 points in group small, where nothing is known to catch it. "
        + "Record its result on test 4 first."

    _ = record(ann, sums, "brute", [(4, "accepted")])
    expect ann.delete("{sums}/tests/4").status() == 200
  })
}

test "a deleted test's number isn't given out again, by a merge or after a restart" {
  with_server(() => {
    ann = add_coach("ann")
    (sums, other) = (add_sums(ann), add_problem(ann, "Other"))
    for n in [6, 7] { _ = add_test(ann, other, "n{n}", n: n) }
    expect ann.delete("{sums}/tests/3").status() == 200
    expect merge(ann, sums, other).json_at("added") == "[4,5]"

    _ = record(ann, sums, "brute", [(5, "accepted")])
    expect ann.delete("{sums}/tests/5").status() == 200
    restart()
    expect add_test(ann, sums, "n7", n: 7).json_at("added") == "[6]"
  })
}

test "of two deletions at once that are each safe alone, only one is made" {
  with_server(() => {
    ann = add_coach("ann")
    sums = add_sums(ann)
    open_connections()
    statuses = simulate(only: [], () => {
      tasks.map_index(2, i => ann.delete("{sums}/tests/{i + 2}").status())
    })

    expect statuses.sorted() == [200, 409]
    expect ann.get(sums).json_at("solutions.0.score") == scored(30, 30)
  })
}
