// Margins, and what they do to warnings, suggestions and deletions.
import keys
import sql
import tasks
import server/db { Schema }
import server/scenarios
import /src/database
import /src/main { with_server }
import ./helpers/clients { add_coach, admin, open_connections, restart, server_keys }
import ./helpers/fixtures { add_sums, six_tests }
import ./helpers/groups { full, small }
import ./helpers/replies { can_go, margins_of, pins_of, reason_to_keep }
import ./helpers/requests {
  add_test, delete_tests, file_in, pin, record, rehearse, set_groups, unpin, write,
}

with scenarios
with Keys, keys.KeyChecks = server_keys()

test "margins are from 0 to 500, outlast a restart, and are 0 if they're left out" {
  with_server(() => {
    sums = add_sums(admin(), tests: six_tests)
    for (tests, catches) in [(-1, 0), (501, 0), (0, -1), (0, 501)] {
      expect set_groups(admin(), sums, [small, full.with_margins(tests, catches)]).status() == 400
    }

    expect set_groups(admin(), sums, [small.with_margins(0, 500), full]).status() == 200
    expect set_groups(admin(), sums, [small, full.with_margins(500, 2)]).status() == 200
    restart()
    expect margins_of(sums) == [(0, 0), (500, 2)]

    expect set_groups(admin(), sums, [small, full]).json_at("warnings.shortfalls") == "[]"
    expect margins_of(sums) == [(0, 0), (0, 0)]
  })
}

test "a change of groups or filing that leaves too few tests is made, with a warning" {
  with_server(() => {
    (ann, bo) = (add_coach("ann"), add_coach("bo"))
    sums = add_sums(ann, tests: six_tests)
    expect set_groups(ann, sums, [small.with_margins(5, 2), full]).json_at("warnings.shortfalls")
      == `[{"group":"small","wanted":5,"has":3}]`

    expect pin(bo, sums, 2, "Sample").status() == 200
    filed = file_in(bo, sums, 2, ["full"])
    expect filed.status() == 200 and pins_of(sums) == [(2, "Sample")]
    expect filed.json_at("warnings.shortfalls") == `[{"group":"small","wanted":5,"has":2}]`
    expect bo.get(sums).json_at("warnings") == filed.json_at("warnings")
  })
}

test "a result that leaves too few catches is recorded, with a warning" {
  with_server(() => {
    sums = add_sums(admin(), tests: six_tests)
    expect set_groups(admin(), sums, [small, full.with_margins(0, 3)])
        .json_at("warnings.shortfalls")
      == "[]"
    expect record(admin(), sums, "brute", [(4, "accepted")]).json_at("warnings.shortfalls")
      == `[{"group":"full","solution":"brute","wanted":3,"has":2}]`
    expect set_groups(admin(), sums, [small, full]).json_at("warnings.shortfalls") == "[]"
  })
}

test "suggestions keep a margin of catches, which a pinned test counts toward" {
  with_server(() => {
    sums = add_sums(admin(), tests: six_tests)
    _ = set_groups(admin(), sums, [small, full.with_margins(0, 2)])
    expect can_go(sums) == "[2,5]"
    expect reason_to_keep(sums, 4) == "Group full needs it to catch brute, for its margin of 2."

    expect pin(admin(), sums, 4, "Keep").status() == 200 and can_go(sums) == "[2,5]"
    _ = unpin(admin(), sums, 4)
    expect pin(admin(), sums, 5, "Keep").status() == 200 and can_go(sums) == "[2,4]"
  })
}

test "a deletion may not go below a margin, which is the last of its refusals" {
  with_server(() => {
    sums = add_sums(admin(), tests: six_tests)
    _ = set_groups(admin(), sums, [small, full.with_margins(0, 2)])
    for allow_gains in [false, true] {
      refused = rehearse(admin(), write("POST", "/deletions", `{"tests":[4,5]}`), allow_gains)
      expect refused.status() == 409 and refused.text_at("code") == "below_margin"
      expect refused.json_at("shortfalls")
        == `[{"group":"full","solution":"brute","wanted":2,"has":1}]`
      expect refused.text_at("reasons.0")
        == "Group full would have 1 test to catch brute, and its margin is 2."
    }

    expect delete_tests(admin(), sums, [4, 5, 6]).text_at("code") == "wrong_solution_gains"
    _ = pin(admin(), sums, 6, "Largest")
    expect delete_tests(admin(), sums, [4, 5, 6]).text_at("code") == "pinned"
    expect delete_tests(admin(), sums, [6, 9]).status() == 404
    expect admin().delete("{sums}/tests/4").status() == 200
    expect admin().delete("{sums}/tests/5").text_at("code") == "below_margin"
  })
}

test "a count that's short already may not be lowered, and blocks no other deletion" {
  with_server(() => {
    sums = add_sums(admin(), tests: six_tests)
    _ = set_groups(admin(), sums, [small.with_margins(5, 2), full])
    expect can_go(sums) == "[4,5]"
    expect reason_to_keep(sums, 2) == "Group small needs it for its margin of 5 tests."

    refused = admin().delete("{sums}/tests/2")
    expect refused.status() == 409 and refused.text_at("code") == "below_margin"
    expect refused.json_at("shortfalls") == `[{"group":"small","wanted":5,"has":2}]`
    expect refused.text_at("reasons.0") == "Group small would have 2 tests, and its margin is 5."
    expect admin().delete("{sums}/tests/4").status() == 200
  })
}

test "a test that has no result isn't a catch" {
  with_server(() => {
    sums = add_sums(admin(), tests: six_tests)
    _ = set_groups(admin(), sums, [small, full.with_margins(0, 3)])
    _ = add_test(admin(), sums, "800", n: 800)
    expect admin().delete("{sums}/tests/4").int_at("shortfalls.0.has") == 2
    expect admin().delete("{sums}/tests/7").status() == 200
  })
}

test "of two deletions at once that each leave the margin, only one is made" {
  with_server(() => {
    sums = add_sums(admin(), tests: six_tests)
    _ = set_groups(admin(), sums, [small, full.with_margins(0, 2)])
    open_connections()
    replies = simulate(only: [], () => {
      tasks.map_index(2, i => admin().delete("{sums}/tests/{i + 4}"))
    }).sorted_by(reply => reply.status())

    expect replies.map(reply => reply.status()) == [200, 409]
    expect replies[1].text_at("code") == "below_margin"
  })
}

test "a problem that was saved before there were pins and margins has none" {
  saved: Sql = """
    with sums as (insert into problem (title, author_id, next_number) values ('Sums', 1, 2)),
      whole as (insert into scoring_group values (1, 0, 'all', 100, '[]'))
    insert into test values (1, 1, 'a', 'digest', 1, '\{}', '\{}')
    """

  with_server(database.Migrations.steps[..8], [saved], () => {
    sums = "/problems/1"
    expect admin().get(sums).json_at("groups.0.tests") == "[1]"
    expect margins_of(sums) == [(0, 0)] and pins_of(sums).is_empty()
    expect admin().delete("{sums}/tests/1").status() == 200
  })
}
