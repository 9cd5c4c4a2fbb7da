// These tests run the real server beside an empty database, on a simulated network and clock.
import codec
import json
import sha256
import sql
import tasks
import server/access_test { Customer }
import server/db { Schema }
import server/scenarios { Reply, TestClient, anonymous, becomes_true, served_routes, set_peer }
import server/test_db
import ./api/views { ProblemView }
import ./rules/filing
import ./rules/merging { Review }
import ./rules/problem { Problem, Run }
import ./rules/refusal
import ./rules/scoring { Solution, Verdict }
import ./store
import ./scenes/helpers/clients {
  add_coach, admin, open_connections, restart, server_keys, with_token,
}
import ./scenes/helpers/fixtures { add_rival, add_sums }
import ./scenes/helpers/groups { Group, full, groups_json, small, unlimited_full }
import ./scenes/helpers/replies { scored, tests_of }
import ./scenes/helpers/requests {
  Write, add_problem, add_solution, add_test, conversion, delete_tests, file_in, merge, pin, record,
  rehearse, revise, set_groups, set_sizes, unpin, write,
}

with scenarios

with Keys, KeyChecks = server_keys()

// The database starts with these migrations applied, and these rows in it.
pub fn with_server(
  migrated: [db.Step] = database.Migrations.steps,
  inserts: [Sql] = [],
  scene: fn(),
) {
  test_db.run(main, migrated, inserts: inserts, scene)
}

// ## Every route that changes a problem

fn Write.is_for(self, method: Str, pattern: Str) -> Bool {
  (parts, wanted) = (@path.split('/').list(), pattern.split('/').list())
  @method == method
    and parts.size == wanted.size
    and every at in 0..parts.size { wanted[at].starts_with(":") or wanted[at] == parts[at] }
}

// Ann has Sums, where only test 1 catches greedy, and test 4 is pinned and has a CRLF. Bo has
// Rival.
fn set_up_writes() -> (TestClient, TestClient) {
  (ann, bo) = (add_coach("ann"), add_coach("bo"))
  (sums, _) = (add_sums(ann, groups: [small, unlimited_full]), add_rival(bo))
  _ = add_solution(ann, sums, "greedy", "wrong", 0)
  _ = record(ann, sums, "greedy", [(1, "wrong_answer"), (2, "accepted"), (3, "accepted")])
  _ = add_test(ann, sums, "n60\r\n", n: 60)
  for name in ["brute", "greedy"] { _ = record(ann, sums, name, [(4, "accepted")]) }
  _ = pin(ann, sums, 4, "Sample")
  (ann, bo)
}

const reviewed_merge: Str = """
  \{"source":2,"review":\{"keep_theirs":[\{"about":"verdict","test":3,"source_test":2,
    "solution":"brute","ours":"time_limit","theirs":"accepted"}]}}
  """

fn coach_writes() -> List<Write> {
  [
    write("POST", "/tests", `{"name":"new","input":"new"}`),
    write("PUT", "/tests/2/sizes", `{"sizes":{"n":6}}`),
    write("PUT", "/tests/2/groups", `{"groups":[]}`),
    write("PUT", "/tests/2/pin", `{"reason":"Sample"}`),
    write("POST", "/solutions", `{"name":"main","kind":"correct","expected":100}`),
    write("PATCH", "/solutions/brute/results", `{"results":[{"test":1,"verdict":"time_limit"}]}`),
  ]
}

fn author_writes() -> List<Write> {
  [
    write("DELETE", ""),
    write("PUT", "/groups", groups_json([small.up_to(500), unlimited_full])),
    write("DELETE", "/tests/2"),
    write("DELETE", "/tests/4/pin"),
    conversion(4),
    write("POST", "/deletions", `{"tests":[3]}`),
    write("PUT", "/solutions/brute", `{"kind":"wrong","expected":0}`),
    write("DELETE", "/solutions/brute"),
    write("POST", "/merges", reviewed_merge),
  ]
}

// Each takes test 1 out of the group small, where greedy could then earn 30 points.
fn gainful_refilings() -> List<Write> {
  [
    write("PUT", "/groups", groups_json([small.up_to(4), unlimited_full])),
    write("PUT", "/tests/1/sizes", `{"sizes":{"n":11}}`),
    write("PUT", "/tests/1/groups", `{"groups":["full"]}`),
  ]
}

// Each comes with the code of its refusal.
fn refused_writes() -> List<(Write, Text)> {
  nine_sizes = `"sizes":{"n":1,"a":1,"b":1,"c":1,"d":1,"e":1,"f":1,"g":1,"h":1}}`
  results = `{"results":[{"test":1,"verdict":"time_limit"},{"test":9,"verdict":"accepted"}]}`
  [
    (write("PUT", "/groups", groups_json([small, Group { ..full, points: 71 }])), "wrong_total"),
    (write("POST", "/tests", `{"name":"again","input":"5\n"}`), "identical_test"),
    (write("POST", "/tests", `{"name":"new","input":"new",` + nine_sizes), "over_quota"),
    (write("PUT", "/tests/2/sizes", `{` + nine_sizes), "over_quota"),
    (write("PUT", "/tests/2/sizes", `{"sizes":{"bytes":1}}`), "declares_bytes"),
    (write("PUT", "/tests/2/groups", `{"groups":["small"]}`), "outside_limit"),
    (write("PUT", "/tests/9/pin", `{"reason":"Sample"}`), "no_such_test"),
    (write("DELETE", "/tests/9/pin"), "no_such_test"),
    (conversion(9), "no_such_test"),
    (write("DELETE", "/tests/4"), "pinned"),
    (write("POST", "/deletions", `{"tests":[1,4]}`), "pinned"),
    (write("POST", "/deletions", `{"tests":[4,9]}`), "no_such_test"),
    (write("DELETE", "/tests/1"), "wrong_solution_gains"),
    (write("POST", "/deletions", `{"tests":[2,3]}`), "wrong_solution_gains"),
    (write("POST", "/solutions", `{"name":"brute","kind":"wrong","expected":0}`), "name_taken"),
    (write("PUT", "/solutions/brute", `{"kind":"correct","expected":30}`), "correct_but_partial"),
    (write("DELETE", "/solutions/nobody"), "no_such_solution"),
    (write("PATCH", "/solutions/brute/results", results), "no_such_test"),
    (write("POST", "/merges", `{"source":2}`), "needs_review"),
  ]
}

fn writes_without_dry_run() -> List<Write> {
  [
    Write { method: "POST", path: "/accounts", body: `{"name":"cy","role":"coach"}` },
    Write { method: "POST", path: "/accounts/2/token" },
    Write { method: "POST", path: "/problems", body: `{"title":"Paths"}` },
  ]
}

fn all_writes() -> List<Write> { coach_writes() + author_writes() + writes_without_dry_run() }

test "the lists above have every route that writes" {
  with_server(() => {
    writes = all_writes()
    unlisted = served_routes().filter(((method, pattern)) => {
      method != "GET" and not writes.any(listed => listed.is_for(method, pattern))
    })

    expect unlisted.is_empty()
  })
}

test "a dry run saves nothing, and replies as the change does" {
  request = each(coach_writes() + author_writes())
  with_server(() => {
    (ann, _) = set_up_writes()
    expect rehearse(ann, request).status() < 300
  })
}

test "every report has run_again, which is empty unless a conversion carries a failure over" {
  request = each(coach_writes() + author_writes())
  with_server(() => {
    (ann, _) = set_up_writes()
    reply = request.send(ann)
    expect reply.status() == 204 or reply.json_at("run_again") == "[]"
  })
}

test "however a dry run is asked for, each write either honors it or is refused" {
  with_server(() => {
    _ = set_up_writes()
    rows = test_db.read_rows()
    for request in all_writes() {
      for query in ["?dry_run=true", "?dry%5Frun=true&"] {
        status = request.send(admin(), query).status()
        expect if writes_without_dry_run().has(request) { status == 400 } else { status < 300 }
      }

      for query in [
        "?dryrun",
        "?dryRun=true",
        "?DRY_RUN=true",
        "?dry_run+=true",
        "?dry_run%3Dtrue",
        "??dry_run=true",
        "?allow_gains=true&preview=true",
        "?allow_gains=true?dry_run=true",
        "?allow_gains=true;dry_run=true",
      ] {
        expect request.send(admin(), query).status() == 400
        expect request.send(anonymous(), query).status() == 401
      }

      rest = if request.body.is_empty() { "}" } else { ",{request.body[1..]}" }
      expect Write { ..request, body: `{"dry_run":true` + rest }.send(admin()).status() == 400
      expect test_db.read_rows() == rows
    }
  })
}

fn rows_of_other_problems() -> List<scenarios.StoredRow> {
  test_db.read_rows().filter(row => {
    column = if row.table == "problem" { "id" } else { "problem_id" }
    row.table != "account" and json.parse(row.value).at(column).int() != 1
  })
}

test "a change to one problem leaves another alone, though its numbers and names are the same" {
  request = each(coach_writes() + author_writes())
  with_server(() => {
    (ann, _) = set_up_writes()
    expect merge(ann, add_problem(ann, "Twin"), "/problems/1").json_at("added") == "[1,2,3,4]"
    before = rows_of_other_problems()
    expect request.send(ann).status() < 300
    expect rows_of_other_problems() == before
  })
}

test "a refused change saves nothing, and its dry run is refused in the same words" {
  with_server(() => {
    (ann, _) = set_up_writes()
    for (request, code) in refused_writes() {
      expect rehearse(ann, request).text_at("code") == code
    }
  })
}

test "any coach may make a coach's change, and a stranger may not" {
  request = each(coach_writes())
  with_server(() => {
    (_, bo) = set_up_writes()
    expect rehearse(anonymous(), request).status() == 401
    expect rehearse(with_token("eve", "a token that was never issued"), request).status() == 401
    expect rehearse(bo, request).status() < 300
  })
}

// Bo is the author of the merge's source, which gives no right to its target.
test "an author's change is refused to any other coach, but not to an admin" {
  request = each(author_writes())
  with_server(() => {
    (_, bo) = set_up_writes()
    expect rehearse(anonymous(), request).status() == 401
    for allow_gains in [false, true] {
      expect rehearse(bo, request, allow_gains).text_at("code") == "not_author"
    }

    expect rehearse(admin(), request).status() < 300
  })
}

test "only the author or an admin can overrule the guard on a refiling" {
  (request, is_by_admin) = (each(gainful_refilings()), each(false, true))
  with_server(() => {
    (ann, bo) = set_up_writes()
    entitled = if is_by_admin { admin() } else { ann }
    expect rehearse(bo, request, allow_gains: true).text_at("code") == "not_author"
    expect rehearse(entitled, request).text_at("code") == "wrong_solution_gains"
    expect rehearse(entitled, request, allow_gains: true).json_at("rescored.0.after")
      == scored(0, 30)
  })
}

test "no other refusal can be overruled" {
  with_server(() => {
    (ann, _) = set_up_writes()
    for (request, code) in refused_writes() {
      expect rehearse(ann, request, allow_gains: true).text_at("code") == code
    }
  })
}

// ## Changes made at once

fn write_to_source(method: Str, path: Str, body: Str = "") -> Write {
  Write { method, path: "/problems/2{path}", body }
}

// In each pair, it matters which comes first. These have the most at stake: the second of each
// makes the first unsafe.
fn unsafe_pairs() -> List<(Write, Write)> {
  (deletion, merger) = (write("DELETE", "/tests/3"), write("POST", "/merges", reviewed_merge))
  passes = `{"results":[{"test":2,"verdict":"accepted"}]}`
  fails_too = passes.replace("accepted", "wrong_answer")
  [
    (deletion, write("PATCH", "/solutions/brute/results", passes)),
    (write("DELETE", "/tests/2"), write("PUT", "/groups", groups_json([small, full.up_to(600)]))),
    (merger, write_to_source("PATCH", "/solutions/brute/results", fails_too)),
  ]
}

const merge_back: Str = """
  \{"source":1,"review":\{"keep_ours":[\{"about":"verdict","test":2,"source_test":3,
    "solution":"brute","ours":"accepted","theirs":"time_limit"}]}}
  """

fn other_pairs() -> List<(Write, Write)> {
  (deletion, merger) = (write("DELETE", "/tests/3"), write("POST", "/merges", reviewed_merge))
  new_test = `{"name":"new","input":"new"}`
  [
    (deletion, write("DELETE", "/tests/2")),
    (deletion, write("PUT", "/tests/2/groups", `{"groups":[]}`)),
    (deletion, write("PUT", "/tests/3/sizes", `{"sizes":{"n":9}}`)),
    (deletion, write("POST", "/solutions", `{"name":"new","kind":"wrong","expected":0}`)),
    (
      deletion,
      write("PUT", "/groups", groups_json([small, Group { ..unlimited_full, min_catches: 2 }])),
    ),
    (deletion, write("PUT", "/tests/3/pin", `{"reason":"Sample"}`)),
    (deletion, merger),
    (merger, write("POST", "/tests", new_test)),
    (merger, write_to_source("POST", "/tests", new_test)),
    (merger, write_to_source("PUT", "/tests/2/sizes", `{"sizes":{"n":901}}`)),
    (merger, write_to_source("PUT", "/tests/2/pin", `{"reason":"Sample"}`)),
    (merger, write_to_source("DELETE", "/solutions/greedy")),
    (merger, write_to_source("DELETE", "")),
    (
      write("PUT", "/tests/2/groups", `{"groups":[]}`),
      write("PUT", "/groups", groups_json([small, unlimited_full.named("large")])),
    ),
    (conversion(4), write("POST", "/tests", `{"name":"twin","input":"n60\n"}`)),
    (conversion(4), write_to_source("POST", "/merges", merge_back)),
  ]
}

// The replies to a pair of requests, and the problems that they left.
data Ending { replies: List<Text> = [], rows: List<scenarios.StoredRow> = [] }

fn ending_of(send: fn() -> List<Reply>) -> Ending {
  var ending = Ending {}
  with_server(() => {
    _ = set_up_writes()
    open_connections()
    ending.replies = send().map(reply => "{reply.status()} {reply.body}")

    // Those two tables have random tokens and times in them.
    ending.rows = test_db.read_rows().filter(row => row.table is not "account" | "past_merge")
  })

  ending
}

fn in_turn(first: Write, second: Write) -> List<Reply> {
  [first.send(admin()), second.send(admin())]
}

const hold_time = 900ms

// Until this returns, a request can read the problems, but stops at its first write to their
// contents.
fn hold_up_writes() {
  with db.Pool = db.new_pool(), db.Db = test_db.of_scene() {
    db.transaction_no_retry(tx => {
      _ = tx.execute_and_count("lock table scoring_group, test, solution, result in share mode")
      _ = tasks.sleep(hold_time)
    })
  }
}

fn send_while_held_up(request: Write, delay: Duration) -> Reply {
  began = Clock.monotonic()
  _ = tasks.sleep(delay)
  reply = request.send(admin())
  expect Clock.monotonic() - began >= hold_time  // Otherwise the requests didn't overlap.
  reply
}

// The second request arrives when the first has made up its mind, but hasn't saved anything.
fn overlapping(first: Write, second: Write) -> List<Reply> {
  (_, early, late) = tasks.all(
    () => hold_up_writes(),
    () => send_while_held_up(first, hold_time / 3),
    () => send_while_held_up(second, hold_time * 2 / 3),
  )

  [early, late]
}

test "a change that arrives in the middle of another waits for it, and is judged by what it left" {
  (one, other) = each(unsafe_pairs() + other_pairs())
  (forward, backward) = (ending_of(() => in_turn(one, other)), ending_of(() => in_turn(other, one)))
  expect forward != Ending { ..backward, replies: backward.replies.reversed() }

  expect ending_of(() => overlapping(one, other)) == forward
  expect ending_of(() => overlapping(other, one)) == backward
}

test "two changes that are sent at once end as they would in one order or the other" {
  set_time_limit(5m)
  (one, other) = each(unsafe_pairs())
  raced = ending_of(() => simulate(only: [], () => {
    tasks.map([copy one, copy other], request => request.send(admin()))
  }))

  expect raced == ending_of(() => in_turn(one, other))
    or raced == ending_of(() => in_turn(other, one).reversed())
}

// ## The whole server

test "a bad path or method is refused as such, ahead of a bad query" {
  with_server(() => {
    expect admin().delete("/problems/../1?x").status() == 400
    expect admin().delete("/nothing?x").status() == 404
    expect admin().delete("/problems?x").status() == 405
  })
}

test "a database that's down isn't taken for a wrong token or a missing problem" {
  with_server(() => {
    ann = add_coach("ann")
    sums = add_sums(ann)
    set_peer("sql", :down)
    expect ann.get(sums).status() == 503 and admin().delete(sums).status() == 503

    set_peer("sql", :ok)
    expect becomes_true(1m, () => ann.get(sums).status() == 200)
  })
}

type Few = Int where 1 <= it <= 4

type Sample = brute | greedy

type Action =
  | add_test(Few)
  | add_solution(Sample)
  | remove_solution(Sample)
  | record(Sample, Few, Verdict)
  | set_limit(Few)
  | set_margins(Few, Few)
  | set_size(Few, Few)
  | file_in_full(Few)
  | withdraw(Few)
  | pin(Few, Sample)
  | unpin(Few)
  | delete_test(Few)
  | add_line(has_crlf: Bool)
  | convert(Few)
  | merge(keeps_theirs: Bool)
  | crash

type Actions = List<(Bool, Action)> where it.size <= 20

fn Sample.solution(self) -> Solution { Solution { name: @name, kind: :wrong, expected: 30 } }

fn review_for(target: Problem, source: Problem, keeps_theirs: Bool) -> Review {
  found = Set.of(merging.conflicts(target.tests, source.tests))
  if keeps_theirs { Review { keep_theirs: found } } else { Review {} }
}

// The same groups, as the rules have them.
fn in_memory(groups: [Group]) -> List<filing.Group> {
  json.decode<List<filing.Group>>(json.encode(groups))
}

fn line(has_crlf: Bool) -> Str {
  if has_crlf { "new\r\n" } else { "new\n" }
}

// The input is the same as the name, but for the line end of one from `add_line`.
fn input_of(name: Str, bytes: Int) -> Text {
  if name == "new" { line(has_crlf: bytes == 5) } else { name }
}

fn act_in_memory(edit target: Problem, source: Problem, action: Action) {
  match action {
    :add_test(n) => {
      digest = codec.hex(sha256.sha256("n{n}"))
      target.add_test("n{n}", digest, 2, Map.of_pairs([("n", n)]))
    }
    :add_solution(sample) => target.add_solution(sample.solution())
    :remove_solution(sample) => target.remove_solution(sample.name)
    :record(sample, test, verdict) => target.record(sample.name, [Run { test, verdict }])
    :set_limit(most) => target.set_groups(in_memory([small.up_to(most), unlimited_full]), false)
    :set_margins(tests, catches) =>
      target.set_groups(in_memory([small, full.with_margins(tests, catches)]), false)
    :set_size(test, n) => target.set_sizes(test, Map.of_pairs([("n", n)]), false)
    :file_in_full(test) => target.file_by_hand(test, Set.of(["full"]), false)
    :withdraw(test) => target.file_by_hand(test, Set(), false)
    :pin(test, sample) => target.pin(test, sample.name)
    :unpin(test) => target.unpin(test)
    :delete_test(test) => target.delete_tests(Set.of([Int(test)]))
    :add_line(has_crlf) => {
      input = line(has_crlf)
      target.add_test("new", codec.hex(sha256.sha256(input)), input.size, Map())
    }
    :convert(number) => {
      test = target.tests[target.position_of(number)]
      input = input_of(test.name, test.bytes).replace("\r", "")
      target.convert(number, codec.hex(sha256.sha256(input)), input.size, false)
    }
    :merge(keeps_theirs) => target.merge(source, review_for(target, source, keeps_theirs), false)
    :crash => {}
  }
}

fn act_on_server(path: Str, source: Str, review: Review, action: Action) -> Reply {
  match action {
    :add_test(n) => add_test(admin(), path, "n{n}", n: n, name: "n{n}")
    :add_solution(sample) => add_solution(admin(), path, sample.name, "wrong", 30)
    :remove_solution(sample) => admin().delete("{path}/solutions/{sample.name}")
    :record(sample, test, verdict) => record(admin(), path, sample.name, [(test, verdict.name)])
    :set_limit(most) => set_groups(admin(), path, [small.up_to(most), unlimited_full])
    :set_margins(tests, catches) =>
      set_groups(admin(), path, [small, full.with_margins(tests, catches)])
    :set_size(test, n) => set_sizes(admin(), path, test, [("n", n)])
    :file_in_full(test) => file_in(admin(), path, test, ["full"])
    :withdraw(test) => file_in(admin(), path, test, [])
    :pin(test, sample) => pin(admin(), path, test, sample.name)
    :unpin(test) => unpin(admin(), path, test)
    :delete_test(test) => admin().delete("{path}/tests/{test}")
    :add_line(has_crlf) => add_test(admin(), path, line(has_crlf))
    :convert(test) => conversion(test, path).send(admin())
    :merge(_) => merge(admin(), path, source, json.encode(review))
    :crash => {
      restart()
      admin().get(path)
    }
  }
}

fn expect_same(path: Str, kept: Problem) {
  shown = json.decode<ProblemView>(admin().get(path).body)
  heading = store.Heading { id: shown.id, title: shown.title, author_id: shown.author_id }
  expected = views.of_problem(heading, kept)
  expect shown.groups == expected.groups
    and shown.warnings.shortfalls == expected.warnings.shortfalls
  expect shown.solutions == expected.solutions.sorted_by(solution => solution.name[..])

  tests = tests_of(path)
  expect tests == kept.tests.map(test => views.of_test(kept, test))
  for test in tests {
    expect admin().get("{path}/tests/{test.number}/input").body == input_of(test.name, test.bytes)
  }
}

// This checks the routes and the store. The rules have a model of their own, in rules/model.tests.
test "two problems in the database stay the same as two in memory" (actions: Actions) {
  set_time_limit(5m)
  with_server(() => {
    paths = [add_problem(admin()), add_problem(admin(), "Rival")]
    var kept = [Problem.new(), Problem.new()], steps = List<(Bool, Action)>()
    for is_second in [false, true] {
      opening: List<Action> = [:set_limit(2), :add_test(1), :add_test(3), :add_solution(:brute)]
      for action in opening { steps.push((is_second, action)) }
    }

    for (is_second, action) in steps + actions {
      (at, other) = if is_second { (1, 0) } else { (0, 1) }
      source = copy kept[other]
      review = review_for(kept[at], source, action == :merge(true))
      reply = act_on_server(paths[at], paths[other], review, action)
      {
        act_in_memory(edit kept[at], source, action)
        expect reply.status() is 200 | 201
      } catch refusal.Refusal(refused) {
        expect reply.status() == refusals.explain(refused).status
      }
    }

    for at in 0..2 { expect_same(paths[at], kept[at]) }
  })
}

fn set_up_coach(name: Str) -> Customer {
  (author, other) = (add_coach(name), add_coach("{name}'s colleague"))
  (sums, spare) = (add_sums(author, name), add_sums(author, "{name}'s spare"))
  _ = merge(author, sums, spare)
  _ = file_in(author, sums, 1, ["small"])
  _ = set_sizes(author, sums, 1, [("n", 4)])
  _ = revise(author, sums, "brute", "wrong", 30)
  _ = pin(other, sums, 1, "Sample")
  _ = delete_tests(author, spare, [2])
  Customer {
    people: [author, other],
    never_changes: [
      ([other], "select * from scoring_group where problem_id = {sums.trim_prefix("/problems/")}"),
      (
        [other],
        "select * from past_merge where merged_by = {author.get(sums).int_at("author_id")}",
      ),
    ],
  }
}

// The team shares its problems, so this looks for a route that lets in a stranger, or lets a coach
// do what's for the author.
test "each route checks who is calling" {
  set_time_limit(5m)
  access_test.run(
    with_server,
    set_up_coach,
    [:shared("/*"), :untested("/accounts/*")],
    read_rows: test_db.rows,
  )
}
