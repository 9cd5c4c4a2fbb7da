// Converting a test's line ends. If another test has the converted input already, that one is the
// twin, which stays, and the converted test is the copy, which goes.
import codec
import json
import keys
import sha256
import tasks
import server/scenarios { Reply, TestClient }
import server/test_db
import /src/main { with_server }
import /src/rules/scoring { Verdict }
import ./helpers/clients { add_coach, admin, open_connections, restart, server_keys }
import ./helpers/fixtures { add_sums, with_twin }
import ./helpers/groups { Group, Limit, full, small }
import ./helpers/replies {
  allows_no_rise, filing_of, inputs_of, pins_of, reports_nothing, scored, tests_of,
}
import ./helpers/requests {
  add_problem, add_solution, add_test, conversion, file_in, merge, pin, record, rehearse, revise,
  set_groups, set_sizes, unpin,
}

with scenarios
with Keys, keys.KeyChecks = server_keys()

// ## A test that has no twin

test "a converted test has a new input, length and SHA-256, and keeps all the rest" {
  with_server(() => {
    ann = add_coach("ann")
    sums = add_sums(ann)
    _ = pin(ann, sums, 3, "largest")
    var expected = tests_of(sums)
    expected[2].bytes = 4
    expected[2].sha256 = codec.hex(sha256.sha256("900\n"))

    expect reports_nothing(rehearse(ann, conversion(3))) and tests_of(sums) == expected
    restart()
    rows = test_db.read_rows()
    expect inputs_of(sums) == ["5\n", "500\n", "900\n"] and tests_of(sums) == expected

    for number in [3, 1] { expect reports_nothing(conversion(number).send(ann)) }
    expect test_db.read_rows() == rows
  })
}

test "once a test is converted, its new input is taken and its old one is free" {
  with_server(() => {
    sums = add_sums(admin())
    _ = conversion(3).send(admin())
    refused = add_test(admin(), sums, "900\n")
    expect refused.status() == 409 and refused.text_at("code") == "identical_test"

    added = add_test(admin(), sums, "900\r\n")
    expect added.status() == 201 and added.json_at("added") == "[4]"
    expect inputs_of(sums) == ["5\n", "500\n", "900\n", "900\r\n"]
  })
}

test "converting leaves other carriage returns, spaces, blank lines and an empty input alone" {
  with_server(() => {
    sums = add_sums(admin())
    for input in ["a\r\r\nb\rc \r\n\r\né\r", ""] { _ = add_test(admin(), sums, input) }
    for number in [4, 5] { expect conversion(number).send(admin()).status() == 200 }
    expect inputs_of(sums)[3..] == ["a\nb\rc \n\né\r", ""] and tests_of(sums)[3].bytes == 11
  })
}

test "a converted test is filed by its new length" {
  with_server(() => {
    sums = add_sums(admin())
    tiny = Group { name: "tiny", points: 0, limits: [Limit { measure: "bytes", max: 4 }] }
    _ = set_groups(admin(), sums, [small, full, tiny])
    expect admin().get(sums).json_at("groups.2.tests") == "[1,2]"
    expect conversion(3).send(admin()).json_at("refiled")
      == `[{"test":3,"joined":["tiny"],"left":[]}]`
  })
}

// It only takes inputs of at least 5 bytes, which here are those that have a CRLF.
const full_by_length = Group { ..full, limits: [Limit { measure: "bytes", min: 5 }] }

test "a length that would let a wrong solution earn too much takes the author's say-so" {
  with_server(() => {
    sums = add_sums(admin())
    expect set_groups(admin(), sums, [small, full_by_length]).status() == 200
    refused = rehearse(admin(), conversion(3))
    expect refused.status() == 409 and refused.text_at("code") == "wrong_solution_gains"
    expect refused.text_at("reasons.0")
      == "brute would go from 30 to between 30 and 100, and should earn 30."

    expect rehearse(admin(), conversion(3), allow_gains: true).json_at("refiled.0.left")
      == `["full"]`
    expect inputs_of(sums)[2] == "900\n"
  })
}

test "only the author or an admin converts a test, and it has to exist" {
  with_server(() => {
    sums = add_sums(add_coach("ann"))
    bo = add_coach("bo")
    for number in [3, 1, 9] { expect conversion(number).send(bo).status() == 403 }
    expect inputs_of(sums)[2] == "900\r\n"
    expect conversion(9).send(admin()).status() == 404
    expect conversion(3).send(admin()).status() == 200
  })
}

test "a merge takes inputs byte for byte, so two are only identical once one is converted" {
  with_server(() => {
    (sums, source) = (add_sums(admin()), add_problem(admin(), "Source"))
    for n in [5, 700] { _ = add_test(admin(), source, "{n}\r\n", n: n) }
    expect merge(admin(), sums, source, query: "?dry_run=true").json_at("added") == "[4,5]"

    for number in [1, 2] { _ = conversion(number, source).send(admin()) }
    expect merge(admin(), sums, source).json_at("added") == "[4]"
    expect inputs_of(sums) == ["5\n", "500\n", "900\r\n", "700\n"]
  })
}

// ## A copy that becomes one with its twin

test "a converted copy is deleted, and its twin gains its results and sizes" {
  with_server(() => {
    sums = add_sums(admin())
    _ = add_test(admin(), sums, "500\r\n", n: 500, m: 7)
    _ = record(admin(), sums, "brute", [(4, "time_limit")])
    _ = add_solution(admin(), sums, "greedy", "wrong", 30)
    _ = record(admin(), sums, "greedy", [(1, "accepted"), (3, "accepted"), (4, "wrong_answer")])

    converted = rehearse(admin(), conversion(4))
    expect converted.status() == 200 and converted.json_at("deleted") == "[4]"
    twin = tests_of(sums)[1]
    expect twin.number == 2 and twin.name == "t2"
    expect twin.sizes == Map.of_pairs([("n", 500), ("m", 7)])
    expect twin.results == Map.of_pairs([("brute", Verdict.time_limit), ("greedy", :wrong_answer)])
    for at in 0..2 {
      expect admin().get(sums).json_at("solutions.{at}.score") == scored(30, 30)
    }

    expect admin().get("{sums}/tests/4/input").status() == 404
    expect add_test(admin(), sums, "500\r\n").json_at("added") == "[5]"
    expect inputs_of(sums) == ["5\n", "500\n", "900\r\n", "500\r\n"]
  })
}

test "the test that had LF all along stays, even if it's the newer one" {
  with_server(() => {
    sums = add_sums(admin(), tests: with_twin)
    dry = conversion(3).send(admin(), "?dry_run=true")
    expect dry.status() == 200 and dry.json_at("deleted") == "[3]"
    expect inputs_of(sums) == ["5\n", "500\n", "900\r\n", "900\n"]

    expect conversion(3).send(admin()).body == dry.body.replace(`"dry_run":true`, `"dry_run":false`)
    twin = tests_of(sums)[2]
    expect twin.number == 4 and twin.results["brute"] == :time_limit
    expect inputs_of(sums) == ["5\n", "500\n", "900\n"]
  })
}

test "a merge brings a converted input back as a copy, which can be converted away again" {
  with_server(() => {
    (sums, source) = (add_sums(admin()), add_sums(admin(), "Source"))
    expect conversion(3).send(admin()).status() == 200
    expect merge(admin(), sums, source).json_at("added") == "[4]"
    expect filing_of(sums, 4) == (["full"], [])

    converted = conversion(4).send(admin())
    expect converted.status() == 200 and converted.json_at("deleted") == "[4]"
    expect converted.json_at("run_again") == "[]"
  })
}

test "a catch that moves to the twin lowers no count, even one that's short already" {
  with_server(() => {
    _ = set_groups(admin(), add_sums(admin(), tests: with_twin), [small, full.with_margins(3, 3)])
    expect conversion(3).send(admin()).json_at("warnings.shortfalls")
      == `[{"group":"full","solution":"brute","wanted":3,"has":2}]`
  })
}

test "a copy that lacks a result can go, since its twin stands in for it" {
  with_server(() => {
    sums = add_sums(admin())
    _ = add_test(admin(), sums, "5\r\n", n: 5)
    _ = add_solution(admin(), sums, "never_run", "wrong", 0)
    expect revise(admin(), sums, "brute", "slow", 100).status() == 200
    expect admin().delete("{sums}/tests/4").int_at("openings.size") == 3

    converted = conversion(4).send(admin())
    expect converted.json_at("deleted") == "[4]" and converted.int_at("rescored.size") == 1
    expect converted.json_at("rescored.0.after") == scored(30, 30)
  })
}

test "the twin is kept out of the groups that its copy was, though the copy's sizes fit them" {
  with_server(() => {
    sums = add_sums(admin())
    _ = file_in(admin(), sums, 3, [])
    _ = add_test(admin(), sums, "900\n")
    converted = rehearse(admin(), conversion(3))
    expect converted.json_at("deleted") == "[3]" and converted.json_at("refiled") == "[]"
    expect tests_of(sums)[2].sizes["n"] == 900 and filing_of(sums, 4) == ([], ["small", "full"])
  })
}

// ## Why a copy may be refused, in the order that it's checked

// Converting test 3 is refused in the same words with and without `allow_gains`.
fn firm_refusal(code: Str) -> Reply {
  refused = rehearse(admin(), conversion(3))
  expect refused.status() == 409 and refused.text_at("code") == code
  expect conversion(3).send(admin(), "?allow_gains=true").body == refused.body
  refused
}

test "a copy that disagrees with its twin isn't converted until one of them is corrected" {
  with_server(() => {
    sums = add_sums(admin(), tests: with_twin)
    _ = record(admin(), sums, "brute", [(4, "wrong_answer")])
    _ = set_sizes(admin(), sums, 4, [("n", 901)])
    refused = firm_refusal("needs_review")
    expect refused.text_at("reasons.0")
      == "brute has wrong_answer on test 4, but time_limit on test 3."
    expect refused.text_at("reasons.1") == "n is 901 in test 4, but 900 in test 3."
    expect refused.int_at("conflicts.0.test") == 4
      and refused.int_at("conflicts.0.source_test") == 3

    _ = record(admin(), sums, "brute", [(4, "time_limit")])
    expect firm_refusal("needs_review").int_at("conflicts.size") == 1
    _ = set_sizes(admin(), sums, 4, [("n", 900)])
    expect conversion(3).send(admin()).json_at("deleted") == "[3]"
  })
}

test "a copy isn't converted if it or its twin is in a group that the other is kept out of" {
  withdrawn = each(3, 4)
  with_server(() => {
    sums = add_sums(admin(), tests: with_twin)
    expect file_in(admin(), sums, withdrawn, []).status() == 200
    refused = firm_refusal("filed_differently")
    expect refused.json_at("groups") == `["full"]`
    expect refused.json_at("reasons")
      == `["One of tests 3 and 4 is in group full, and the other is kept out of it."]`

    _ = pin(admin(), sums, 3, "Largest")
    expect firm_refusal("filed_differently").body == refused.body
    _ = record(admin(), sums, "brute", [(4, "accepted")])
    _ = firm_refusal("needs_review")

    _ = record(admin(), sums, "brute", [(4, "time_limit")])
    _ = unpin(admin(), sums, 3)
    expect file_in(admin(), sums, withdrawn, ["full"]).status() == 200
    expect conversion(3).send(admin()).json_at("deleted") == "[3]"
  })
}

test "the groups that they're filed differently in are listed in the problem's order" {
  with_server(() => {
    sums = add_sums(admin())
    _ = add_test(admin(), sums, "5\r\n", n: 5)
    _ = record(admin(), sums, "brute", [(4, "accepted")])
    expect file_in(admin(), sums, 1, ["full"]).status() == 200
      and file_in(admin(), sums, 4, ["small"]).status() == 200
    refused = rehearse(admin(), conversion(4))
    expect refused.json_at("groups") == `["small","full"]` and refused.int_at("reasons.size") == 2
  })
}

test "another copy's filing only counts once that copy is converted" {
  with_server(() => {
    sums = add_sums(admin())
    expect file_in(admin(), sums, 3, []).status() == 200
    expect add_test(admin(), sums, "900\r\r\n", n: 900).json_at("refiled.0.joined") == `["full"]`
    expect reports_nothing(conversion(4).send(admin()))
    expect firm_refusal("filed_differently").json_at("groups") == `["full"]`
  })
}

test "a pinned copy stays until it's unpinned, and the twin keeps its own pin" {
  with_server(() => {
    sums = add_sums(admin(), tests: with_twin)
    for (number, reason) in [(3, "copy"), (4, "twin")] { _ = pin(admin(), sums, number, reason) }
    expect firm_refusal("pinned").json_at("tests") == "[3]"

    _ = unpin(admin(), sums, 3)
    expect conversion(3).send(admin()).status() == 200 and pins_of(sums) == [(4, "twin")]
  })
}

test "a copy that's a group's last catch only goes if its twin is in that group" {
  with_server(() => {
    sums = add_sums(admin(), tests: with_twin)
    _ = admin().delete("{sums}/tests/2")
    expect file_in(admin(), sums, 4, []).status() == 200
    expect firm_refusal("filed_differently").json_at("groups") == `["full"]`
    expect file_in(admin(), sums, 4, ["full"]).status() == 200

    expect set_groups(admin(), sums, [small, full_by_length]).status() == 200
    expect firm_refusal("wrong_solution_gains").json_at("openings")
      == `[{"solution":"brute","group":"full","points":70,"caught_by":[3],"not_run_on":[]}]`

    expect set_groups(admin(), sums, [small, full]).status() == 200
    expect conversion(3).send(admin()).json_at("rescored") == "[]"
  })
}

test "a copy doesn't go if that lowers a count to below its margin" {
  with_server(() => {
    sums = add_sums(admin(), tests: with_twin)
    _ = set_groups(admin(), sums, [small, full.with_margins(4, 0)])
    expect firm_refusal("below_margin").json_at("shortfalls")
      == `[{"group":"full","wanted":4,"has":3}]`

    _ = set_groups(admin(), sums, [small, full.with_margins(0, 3)])
    _ = record(admin(), sums, "brute", [(4, "time_limit")])
    expect firm_refusal("below_margin").json_at("shortfalls")
      == `[{"group":"full","solution":"brute","wanted":3,"has":2}]`
  })
}

test "a size that brings the twin into a group is guarded as a refiling" {
  with_server(() => {
    sums = add_sums(admin())
    limits: List<Limit> = [Limit { measure: "m", max: 9 }, Limit { measure: "bytes", max: 2 }]
    _ = set_groups(admin(), sums, [Group { ..small, limits }, full])
    _ = add_test(admin(), sums, "5\r\n", m: 7)
    expect revise(admin(), sums, "brute", "slow", 100).status() == 200
    expect rehearse(admin(), conversion(4)).text_at("reasons.0")
      == "brute would go from between 0 and 30 to 30. {allows_no_rise}"

    expect rehearse(admin(), conversion(4), allow_gains: true).json_at("refiled")
      == `[{"test":1,"joined":["small"],"left":[]}]`
  })
}

test "the twin can't be left with more sizes than a test may have" {
  with_server(() => {
    sums = add_sums(admin(), tests: with_twin)
    _ = set_sizes(admin(), sums, 3, [("n", 900), ("a", 1), ("b", 1), ("c", 1), ("d", 1)])
    _ = set_sizes(admin(), sums, 4, [("n", 900), ("e", 1), ("f", 1), ("g", 1), ("h", 1)])
    _ = firm_refusal("over_quota")
  })
}

// ## Solutions to run again

fn add_greedy(author: TestClient, problem: Str) {
  _ = add_solution(author, problem, "greedy", "wrong", 30)
  results = [(1, "accepted"), (2, "wrong_answer"), (3, "runtime_error")]
  expect record(author, problem, "greedy", results).status() == 200
}

test "a conversion keeps the test's failures, and names the solutions to run again" {
  with_server(() => {
    sums = add_sums(admin())
    add_greedy(admin(), sums)
    expect rehearse(admin(), conversion(3)).json_at("run_again") == `["brute","greedy"]`
    expect tests_of(sums)[2].results
      == Map.of_pairs([("brute", Verdict.time_limit), ("greedy", :runtime_error)])

    expect conversion(3).send(admin()).json_at("run_again") == "[]"
    expect pin(admin(), sums, 3, "Largest").json_at("run_again") == "[]"
  })
}

test "a solution needn't be run again if the twin has its own result" {
  with_server(() => {
    sums = add_sums(admin(), tests: with_twin)
    add_greedy(admin(), sums)
    _ = record(admin(), sums, "brute", [(4, "time_limit")])
    converted = rehearse(admin(), conversion(3))
    expect converted.json_at("deleted") == "[3]" and converted.json_at("run_again") == `["greedy"]`
  })
}

// Each recorded failure, as the input's SHA-256 and the solution's name.
fn failures_of(problem: Str) -> List<(Text, Text)> {
  tests_of(problem).flat_map(test => test.results.filter_map((solution, verdict) => {
    if verdict is :accepted { none } else { (copy test.sha256, copy solution) }
  }))
}

// There's a solution of each kind for each verdict, on each choice of tests 3 and 4.
test "whenever a failure comes to count for an input that it wasn't recorded on, that's reported" {
  (fourth, number) = (each("900\n", "900\r\r\n", "901\n"), each(3, 4))
  with_server(() => {
    sums = add_sums(admin())
    _ = add_test(admin(), sums, fourth, n: 900)
    for (prefix, kind) in [("a", "correct"), ("Z", "wrong"), ("9", "slow")] {
      for verdict in Verdict.all {
        for at, tests in [[3], [4], [3, 4]] {
          name = "{prefix}.{verdict.name}.{at}"
          _ = add_solution(admin(), sums, name, kind, 100)
          results = tests.map(test => (test, verdict.name))
          expect record(admin(), sums, name, results).status() == 200
        }
      }
    }

    before = failures_of(sums)
    converted = conversion(number).send(admin())
    carried = failures_of(sums).filter(failure => not before.has(failure))
    names = carried.map(((_, name)) => copy name).sorted_by(name => name.bytes)
    expect converted.json_at("run_again") == json.encode(names)
  })
}

// ## Races and failures

test "two copies that are converted at once become one test" {
  with_server(() => {
    sums = add_sums(admin())
    _ = add_test(admin(), sums, "900\r\r\n", n: 900)
    open_connections()
    deleted = simulate(only: [], () => {
      tasks.map_index(2, i => conversion(i + 3).send(admin()).json_at("deleted"))
    })

    expect deleted == ["[]", "[4]"] or deleted == ["[3]", "[]"]
    expect inputs_of(sums) == ["5\n", "500\n", "900\n"]
    expect tests_of(sums)[2].results["brute"] == :time_limit
  })
}

test "a conversion is made whole or not at all, whatever fails" {
  set_time_limit(5m)
  has_twin = each(false, true)
  with_server(() => {
    sums = if has_twin { add_sums(admin(), tests: with_twin) } else { add_sums(admin()) }
    before = (inputs_of(sums), tests_of(sums))
    _ = simulate(only: [:lost_reply, :crash], () => conversion(3).send(admin()))

    (inputs, tests) = (inputs_of(sums), tests_of(sums))
    expect (inputs, tests) == before
      or (inputs == ["5\n", "500\n", "900\n"] and tests[2].results["brute"] == :time_limit)
  })
}
