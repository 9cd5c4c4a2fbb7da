// Makes the same random changes on the server and in memory, and compares the two.
import codec
import json
import keys
import sha256
import server/scenarios { Reply }
import /src/api/refusals
import /src/api/views { ProblemView }
import /src/main { with_server }
import /src/rules/filing
import /src/rules/merging { Review }
import /src/rules/problem { Problem, Run }
import /src/rules/refusal
import /src/rules/scoring { Solution, Verdict }
import /src/store
import ./helpers/clients { admin, restart, server_keys }
import ./helpers/groups { Group, full, small, unlimited_full }
import ./helpers/replies { tests_of }
import ./helpers/requests {
  add_problem, add_solution, add_test, conversion, file_in, merge, pin, record, set_groups,
  set_sizes, unpin,
}

with scenarios
with Keys, keys.KeyChecks = server_keys()

type Few = Int where 1 <= it <= 4

type Sample = brute | greedy

type Action =
  | add_test(Few)
  | add_solution(Sample)
  | remove_solution(Sample)
  | record(Sample, Few, Verdict)
  | set_limit(Few)
  | set_margins(Few, Few)
  | set_size(Few, Few)
  | file_in_full(Few)
  | withdraw(Few)
  | pin(Few, Sample)
  | unpin(Few)
  | delete_test(Few)
  | add_line(has_crlf: Bool)
  | convert(Few)
  | merge(keeps_theirs: Bool)
  | crash

type Actions = List<(Bool, Action)> where it.size <= 20

fn Sample.solution(self) -> Solution { Solution { name: @name, kind: :wrong, expected: 30 } }

fn review_for(target: Problem, source: Problem, keeps_theirs: Bool) -> Review {
  found = Set.of(merging.conflicts(target.tests, source.tests))
  if keeps_theirs { Review { keep_theirs: found } } else { Review {} }
}

// The same groups, as the rules have them.
fn in_memory(groups: [Group]) -> List<filing.Group> {
  json.decode<List<filing.Group>>(json.encode(groups))
}

fn line(has_crlf: Bool) -> Str {
  if has_crlf { "new\r\n" } else { "new\n" }
}

// The input is the same as the name, but for the line end of one from `add_line`.
fn input_of(name: Str, bytes: Int) -> Text {
  if name == "new" { line(has_crlf: bytes == 5) } else { name }
}

fn act_in_memory(edit target: Problem, source: Problem, action: Action) {
  match action {
    :add_test(n) => {
      digest = codec.hex(sha256.sha256("n{n}"))
      target.add_test("n{n}", digest, 2, Map.of_pairs([("n", n)]))
    }
    :add_solution(sample) => target.add_solution(sample.solution())
    :remove_solution(sample) => target.remove_solution(sample.name)
    :record(sample, test, verdict) => target.record(sample.name, [Run { test, verdict }])
    :set_limit(most) => target.set_groups(in_memory([small.up_to(most), unlimited_full]), false)
    :set_margins(tests, catches) =>
      target.set_groups(in_memory([small, full.with_margins(tests, catches)]), false)
    :set_size(test, n) => target.set_sizes(test, Map.of_pairs([("n", n)]), false)
    :file_in_full(test) => target.file_by_hand(test, Set.of(["full"]), false)
    :withdraw(test) => target.file_by_hand(test, Set(), false)
    :pin(test, sample) => target.pin(test, sample.name)
    :unpin(test) => target.unpin(test)
    :delete_test(test) => target.delete_tests(Set.of([Int(test)]))
    :add_line(has_crlf) => {
      input = line(has_crlf)
      target.add_test("new", codec.hex(sha256.sha256(input)), input.size, Map())
    }
    :convert(number) => {
      test = target.tests[target.position_of(number)]
      input = input_of(test.name, test.bytes).replace("\r", "")
      _ = target.convert(number, codec.hex(sha256.sha256(input)), input.size, false)
    }
    :merge(keeps_theirs) => target.merge(source, review_for(target, source, keeps_theirs), false)
    :crash => {}
  }
}

fn act_on_server(path: Str, source: Str, review: Review, action: Action) -> Reply {
  match action {
    :add_test(n) => add_test(admin(), path, "n{n}", n: n, name: "n{n}")
    :add_solution(sample) => add_solution(admin(), path, sample.name, "wrong", 30)
    :remove_solution(sample) => admin().delete("{path}/solutions/{sample.name}")
    :record(sample, test, verdict) => record(admin(), path, sample.name, [(test, verdict.name)])
    :set_limit(most) => set_groups(admin(), path, [small.up_to(most), unlimited_full])
    :set_margins(tests, catches) =>
      set_groups(admin(), path, [small, full.with_margins(tests, catches)])
    :set_size(test, n) => set_sizes(admin(), path, test, [("n", n)])
    :file_in_full(test) => file_in(admin(), path, test, ["full"])
    :withdraw(test) => file_in(admin(), path, test, [])
    :pin(test, sample) => pin(admin(), path, test, sample.name)
    :unpin(test) => unpin(admin(), path, test)
    :delete_test(test) => admin().delete("{path}/tests/{test}")
    :add_line(has_crlf) => add_test(admin(), path, line(has_crlf))
    :convert(test) => conversion(test, path).send(admin())
    :merge(_) => merge(admin(), path, source, json.encode(review))
    :crash => {
      restart()
      admin().get(path)
    }
  }
}

fn expect_same(path: Str, kept: Problem) {
  shown = json.decode<ProblemView>(admin().get(path).body)
  heading = store.Heading { id: shown.id, title: shown.title, author_id: shown.author_id }
  expected = views.of_problem(heading, kept)
  expect shown.groups == expected.groups
    and shown.warnings.shortfalls == expected.warnings.shortfalls
  expect shown.solutions == expected.solutions.sorted_by(solution => solution.name[..])

  tests = tests_of(path)
  expect tests == kept.tests.map(test => views.of_test(kept, test))
  for test in tests {
    expect admin().get("{path}/tests/{test.number}/input").body == input_of(test.name, test.bytes)
  }
}

// This checks the routes and the store. The rules have a model of their own, in rules/model.tests.
test "two problems in the database stay the same as two in memory" (actions: Actions) {
  set_time_limit(5m)
  with_server(() => {
    paths = [add_problem(admin()), add_problem(admin(), "Rival")]
    var kept = [Problem.new(), Problem.new()], steps = List<(Bool, Action)>()
    for is_second in [false, true] {
      opening: List<Action> = [:set_limit(2), :add_test(1), :add_test(3), :add_solution(:brute)]
      for action in opening { steps.push((is_second, action)) }
    }

    for (is_second, action) in steps + actions {
      (at, other) = if is_second { (1, 0) } else { (0, 1) }
      source = copy kept[other]
      review = review_for(kept[at], source, action == :merge(true))
      reply = act_on_server(paths[at], paths[other], review, action)
      {
        act_in_memory(edit kept[at], source, action)
        expect reply.status() is 200 | 201
      } catch refusal.Refusal(refused) {
        expect reply.status() == refusals.explain(refused).status
      }
    }

    for at in 0..2 { expect_same(paths[at], kept[at]) }
  })
}
