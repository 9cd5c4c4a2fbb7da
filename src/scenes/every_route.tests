// What holds of every route that writes. Each request here has a known answer after
// `set_up_writes`, and a new route has to be added to the lists.
import json
import keys
import server/access_test { Customer }
import server/scenarios { anonymous, served_routes }
import server/test_db
import /src/main { with_server }
import ./helpers/clients { add_coach, admin, server_keys, with_token }
import ./helpers/fixtures { add_sums, reviewed_merge, set_up_writes }
import ./helpers/groups { Group, full, groups_json, small, unlimited_full }
import ./helpers/replies { scored }
import ./helpers/requests {
  Write, add_problem, conversion, delete_tests, file_in, merge, pin, rehearse, revise, set_sizes,
  write,
}

with scenarios
with Keys, keys.KeyChecks = server_keys()

fn coach_writes() -> List<Write> {
  [
    write("POST", "/tests", `{"name":"new","input":"new"}`),
    write("PUT", "/tests/2/sizes", `{"sizes":{"n":6}}`),
    write("PUT", "/tests/2/groups", `{"groups":[]}`),
    write("PUT", "/tests/2/pin", `{"reason":"Sample"}`),
    write("POST", "/solutions", `{"name":"main","kind":"correct","expected":100}`),
    write("PATCH", "/solutions/brute/results", `{"results":[{"test":1,"verdict":"time_limit"}]}`),
  ]
}

fn author_writes() -> List<Write> {
  [
    write("DELETE", ""),
    write("PUT", "/groups", groups_json([small.up_to(500), unlimited_full])),
    write("DELETE", "/tests/2"),
    write("DELETE", "/tests/4/pin"),
    conversion(4),
    write("POST", "/deletions", `{"tests":[3]}`),
    write("PUT", "/solutions/brute", `{"kind":"wrong","expected":0}`),
    write("DELETE", "/solutions/brute"),
    write("POST", "/merges", reviewed_merge),
  ]
}

// Each takes test 1 out of the group small, where greedy could then earn 30 points.
fn gainful_refilings() -> List<Write> {
  [
    write("PUT", "/groups", groups_json([small.up_to(4), unlimited_full])),
    write("PUT", "/tests/1/sizes", `{"sizes":{"n":11}}`),
    write("PUT", "/tests/1/groups", `{"groups":["full"]}`),
  ]
}

// Each comes with the code of its refusal.
fn refused_writes() -> List<(Write, Text)> {
  nine_sizes = `"sizes":{"n":1,"a":1,"b":1,"c":1,"d":1,"e":1,"f":1,"g":1,"h":1}}`
  results = `{"results":[{"test":1,"verdict":"time_limit"},{"test":9,"verdict":"accepted"}]}`
  [
    (write("PUT", "/groups", groups_json([small, Group { ..full, points: 71 }])), "wrong_total"),
    (write("POST", "/tests", `{"name":"again","input":"5\n"}`), "identical_test"),
    (write("POST", "/tests", `{"name":"new","input":"new",` + nine_sizes), "over_quota"),
    (write("PUT", "/tests/2/sizes", `{` + nine_sizes), "over_quota"),
    (write("PUT", "/tests/2/sizes", `{"sizes":{"bytes":1}}`), "declares_bytes"),
    (write("PUT", "/tests/2/groups", `{"groups":["small"]}`), "outside_limit"),
    (write("PUT", "/tests/9/pin", `{"reason":"Sample"}`), "no_such_test"),
    (write("DELETE", "/tests/9/pin"), "no_such_test"),
    (conversion(9), "no_such_test"),
    (write("DELETE", "/tests/4"), "pinned"),
    (write("POST", "/deletions", `{"tests":[1,4]}`), "pinned"),
    (write("POST", "/deletions", `{"tests":[4,9]}`), "no_such_test"),
    (write("DELETE", "/tests/1"), "wrong_solution_gains"),
    (write("POST", "/deletions", `{"tests":[2,3]}`), "wrong_solution_gains"),
    (write("POST", "/solutions", `{"name":"brute","kind":"wrong","expected":0}`), "name_taken"),
    (write("PUT", "/solutions/brute", `{"kind":"correct","expected":30}`), "correct_but_partial"),
    (write("DELETE", "/solutions/nobody"), "no_such_solution"),
    (write("PATCH", "/solutions/brute/results", results), "no_such_test"),
    (write("POST", "/merges", `{"source":2}`), "needs_review"),
  ]
}

fn writes_without_dry_run() -> List<Write> {
  [
    Write { method: "POST", path: "/accounts", body: `{"name":"cy","role":"coach"}` },
    Write { method: "POST", path: "/accounts/2/token" },
    Write { method: "POST", path: "/problems", body: `{"title":"Paths"}` },
  ]
}

fn all_writes() -> List<Write> { coach_writes() + author_writes() + writes_without_dry_run() }

fn is_for(request: Write, method: Str, pattern: Str) -> Bool {
  (parts, wanted) = (request.path.split('/').list(), pattern.split('/').list())
  request.method == method
    and parts.size == wanted.size
    and every at in 0..parts.size { wanted[at].starts_with(":") or wanted[at] == parts[at] }
}

test "the lists above have every route that writes" {
  with_server(() => {
    writes = all_writes()
    unlisted = served_routes().filter(((method, pattern)) => {
      method != "GET" and not writes.any(listed => is_for(listed, method, pattern))
    })

    expect unlisted.is_empty()
  })
}

test "a dry run saves nothing, and replies as the change does" {
  request = each(coach_writes() + author_writes())
  with_server(() => {
    (ann, _) = set_up_writes()
    expect rehearse(ann, request).status() < 300
  })
}

test "every report has run_again, which is empty unless a conversion carries a failure over" {
  request = each(coach_writes() + author_writes())
  with_server(() => {
    (ann, _) = set_up_writes()
    reply = request.send(ann)
    expect reply.status() == 204 or reply.json_at("run_again") == "[]"
  })
}

test "however a dry run is asked for, each write either honors it or is refused" {
  with_server(() => {
    _ = set_up_writes()
    rows = test_db.read_rows()
    for request in all_writes() {
      for query in ["?dry_run=true", "?dry%5Frun=true&"] {
        status = request.send(admin(), query).status()
        expect if writes_without_dry_run().has(request) { status == 400 } else { status < 300 }
      }

      for query in [
        "?dryrun",
        "?dryRun=true",
        "?DRY_RUN=true",
        "?dry_run+=true",
        "?dry_run%3Dtrue",
        "??dry_run=true",
        "?allow_gains=true&preview=true",
        "?allow_gains=true?dry_run=true",
        "?allow_gains=true;dry_run=true",
      ] {
        expect request.send(admin(), query).status() == 400
        expect request.send(anonymous(), query).status() == 401
      }

      rest = if request.body.is_empty() { "}" } else { ",{request.body[1..]}" }
      expect Write { ..request, body: `{"dry_run":true` + rest }.send(admin()).status() == 400
      expect test_db.read_rows() == rows
    }
  })
}

// Each of these requests has a second fault, which would get 403, 404 or 413 by itself.
test "a body that a route doesn't take is refused ahead of a right, a path or its own size" {
  with_server(() => {
    (ann, bo) = set_up_writes()
    for (coach, request) in [
      (bo, Write { ..conversion(4), body: `{}` }),
      (copy ann, write("POST", "/tests/four/unix_lines", `{}`)),
      (ann, Write { ..conversion(4), body: " ".repeat(70_000) }),
    ] {
      expect request.send(coach).text_at("code") == "unread_body"
    }
  })
}

fn rows_of_other_problems() -> List<scenarios.StoredRow> {
  test_db.read_rows().filter(row => {
    column = if row.table == "problem" { "id" } else { "problem_id" }
    row.table != "account" and json.parse(row.value).at(column).int() != 1
  })
}

test "a change to one problem leaves another alone, though its numbers and names are the same" {
  request = each(coach_writes() + author_writes())
  with_server(() => {
    (ann, _) = set_up_writes()
    expect merge(ann, add_problem(ann, "Other"), "/problems/1").json_at("added") == "[1,2,3,4]"
    before = rows_of_other_problems()
    expect request.send(ann).status() < 300
    expect rows_of_other_problems() == before
  })
}

test "a refused change saves nothing, and its dry run is refused in the same words" {
  with_server(() => {
    (ann, _) = set_up_writes()
    for (request, code) in refused_writes() {
      expect rehearse(ann, request).text_at("code") == code
    }
  })
}

test "any coach may make a coach's change, and a stranger may not" {
  request = each(coach_writes())
  with_server(() => {
    (_, bo) = set_up_writes()
    expect rehearse(anonymous(), request).status() == 401
    expect rehearse(with_token("eve", "a token that was never issued"), request).status() == 401
    expect rehearse(bo, request).status() < 300
  })
}

// Bo is the author of the merge's source, which gives no right to its target.
test "an author's change is refused to any other coach, but not to an admin" {
  request = each(author_writes())
  with_server(() => {
    (_, bo) = set_up_writes()
    expect rehearse(anonymous(), request).status() == 401
    for allow_gains in [false, true] {
      expect rehearse(bo, request, allow_gains).text_at("code") == "not_author"
    }

    expect rehearse(admin(), request).status() < 300
  })
}

test "only the author or an admin can overrule the guard on a refiling" {
  (request, is_by_admin) = (each(gainful_refilings()), each(false, true))
  with_server(() => {
    (ann, bo) = set_up_writes()
    entitled = if is_by_admin { admin() } else { ann }
    expect rehearse(bo, request, allow_gains: true).text_at("code") == "not_author"
    expect rehearse(entitled, request).text_at("code") == "wrong_solution_gains"
    expect rehearse(entitled, request, allow_gains: true).json_at("rescored.0.after")
      == scored(0, 30)
  })
}

test "no other refusal can be overruled" {
  with_server(() => {
    (ann, _) = set_up_writes()
    for (request, code) in refused_writes() {
      expect rehearse(ann, request, allow_gains: true).text_at("code") == code
    }
  })
}

fn set_up_coach(name: Str) -> Customer {
  (author, other) = (add_coach(name), add_coach("{name}'s colleague"))
  (sums, spare) = (add_sums(author, name), add_sums(author, "{name}'s spare"))
  _ = merge(author, sums, spare)
  _ = file_in(author, sums, 1, ["small"])
  _ = set_sizes(author, sums, 1, [("n", 4)])
  _ = revise(author, sums, "brute", "wrong", 30)
  _ = pin(other, sums, 1, "Sample")
  _ = delete_tests(author, spare, [2])
  Customer {
    people: [author, other],
    never_changes: [
      ([other], "select * from scoring_group where problem_id = {sums.trim_prefix("/problems/")}"),
      (
        [other],
        "select * from past_merge where merged_by = {author.get(sums).int_at("author_id")}",
      ),
    ],
  }
}

// The team shares its problems, so this looks for a route that lets in a stranger, or lets a coach
// do what's for the author.
test "each route checks who is calling" {
  set_time_limit(5m)
  access_test.run(
    with_server,
    set_up_coach,
    [:shared("/*"), :untested("/accounts/*")],
    read_rows: test_db.rows,
  )
}
