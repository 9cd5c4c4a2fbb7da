// The requests that change a problem. `problem` is its path, such as /problems/1.
import json
import server/scenarios { Reply, TestClient }
import server/test_db
import ./clients { admin }
import ./groups { Group, groups_json }

// Returns the new problem's path.
pub fn add_problem(author: TestClient, title: Str = "Sums") -> Text {
  "/problems/{author.post("/problems", json.object().text("title", title).finish()).int_at("id")}"
}

pub fn set_groups(author: TestClient, problem: Str, groups: [Group], query: Str = "") -> Reply {
  author.put("{problem}/groups{query}", groups_json(groups))
}

// The input is the same as the name.
pub fn add_test(coach: TestClient, problem: Str, name: Str, n: Int) -> Reply {
  body = json.object().text("name", name).text("input", name)
  coach.post("{problem}/tests", body.object("sizes", json.object().int("n", n)).finish())
}

pub fn add_input(coach: TestClient, problem: Str, input: Str, sizes: Str = `{}`) -> Reply {
  body = `{"name":"new","sizes":` + sizes + `,"input":` + json.quote(input) + "}"
  coach.post("{problem}/tests", body)
}

pub fn file_in(problem: Str, number: Int, groups: [Text]) -> Reply {
  admin().put("{problem}/tests/{number}/groups", json.object().put("groups", groups).finish())
}

pub fn pin(coach: TestClient, problem: Str, number: Int, reason: Str) -> Reply {
  coach.put("{problem}/tests/{number}/pin", json.object().text("reason", reason).finish())
}

pub fn delete_tests(coach: TestClient, problem: Str, numbers: [Int]) -> Reply {
  coach.post("{problem}/deletions", json.object().put("tests", numbers).finish())
}

pub fn add_solution(coach: TestClient, problem: Str, name: Str, kind: Str, expected: Int) -> Reply {
  body = json.object().text("name", name).text("kind", kind).int("expected", expected).finish()
  coach.post("{problem}/solutions", body)
}

pub fn expect_brute_to_earn(author: TestClient, problem: Str, expected: Int) {
  revision = json.object().text("kind", "slow").int("expected", expected).finish()
  expect author.put("{problem}/solutions/brute", revision).status() == 200
}

pub fn record(coach: TestClient, problem: Str, solution: Str, results: [(Int, Str)]) -> Reply {
  runs = results.map(((test, verdict)) => {
    json.object().int("test", test).text("verdict", verdict).finish()
  })

  coach.patch("{problem}/solutions/{solution}/results", `{"results":[` + runs.join(",") + "]}")
}

pub fn merge(coach: TestClient, target: Str, source: Str, review: Str = `{}`) -> Reply {
  id = source.trim_prefix("/problems/")
  coach.post("{target}/merges", `{"source":` + id + `,"review":` + review + "}")
}

// ## Requests that are sent later, or more than once

// A request to one of these routes, whose answer after `set_up_writes` is known.
pub data Write { method: Text, path: Text, body: Text = "" }

pub fn write(method: Str, path: Str, body: Str = "") -> Write {
  Write { method, path: "/problems/1{path}", body }
}

pub fn conversion(number: Int) -> Write { write("POST", "/tests/{number}/unix_lines") }

pub fn Write.send(self, coach: TestClient, query: Str = "") -> Reply {
  coach.call(@method, "{@path}{query}", @body)
}

// Sends a dry run and then the change itself, and returns the second reply.
pub fn rehearse(coach: TestClient, request: Write, allow_gains: Bool = false) -> Reply {
  rows = test_db.read_rows()
  dry = request.send(coach, "?allow_gains={allow_gains}&dry_run=true")
  expect test_db.read_rows() == rows

  real = request.send(coach, "?allow_gains={allow_gains}")
  expect dry.status() == real.status()
  expect dry.body == real.body.replace(`"dry_run":false`, `"dry_run":true`)
  expect not real.contains(`"dry_run":true`)
  expect (test_db.read_rows() != rows) == (real.status() < 300)
  real
}
