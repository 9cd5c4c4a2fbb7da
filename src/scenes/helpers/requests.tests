// The requests that change a problem. `problem` is its path, such as /problems/1.
import json { Json }
import server/scenarios { Reply, TestClient }
import server/test_db
import ./groups { Group, groups_json }

// Returns the new problem's path.
pub fn add_problem(author: TestClient, title: Str = "Sums") -> Text {
  "/problems/{author.post("/problems", json.object().text("title", title).finish()).int_at("id")}"
}

pub fn set_groups(author: TestClient, problem: Str, groups: [Group], query: Str = "") -> Reply {
  author.put("{problem}/groups{query}", groups_json(groups))
}

data Sizes is Json { n: Int?, m: Int? }
data NewTest is Json { name: Text, input: Text, sizes: Sizes }

pub fn add_test(
  coach: TestClient,
  problem: Str,
  input: Str,
  n: Int? = none,
  m: Int? = none,
  name: Str = "new",
) -> Reply {
  coach.post("{problem}/tests", json.encode(NewTest { name, input, sizes: Sizes { n, m } }))
}

pub fn set_sizes(
  coach: TestClient,
  problem: Str,
  number: Int,
  sizes: [(Text, Int)],
  query: Str = "",
) -> Reply {
  body = json.object().put("sizes", Map.of_pairs(sizes)).finish()
  coach.put("{problem}/tests/{number}/sizes{query}", body)
}

pub fn file_in(
  coach: TestClient,
  problem: Str,
  number: Int,
  groups: [Text],
  query: Str = "",
) -> Reply {
  body = json.object().put("groups", groups).finish()
  coach.put("{problem}/tests/{number}/groups{query}", body)
}

pub fn pin(coach: TestClient, problem: Str, number: Int, reason: Str, query: Str = "") -> Reply {
  coach.put("{problem}/tests/{number}/pin{query}", json.object().text("reason", reason).finish())
}

pub fn unpin(coach: TestClient, problem: Str, number: Int) -> Reply {
  coach.delete("{problem}/tests/{number}/pin")
}

pub fn delete_tests(coach: TestClient, problem: Str, numbers: [Int]) -> Reply {
  coach.post("{problem}/deletions", json.object().put("tests", numbers).finish())
}

pub fn add_solution(coach: TestClient, problem: Str, name: Str, kind: Str, expected: Int) -> Reply {
  body = json.object().text("name", name).text("kind", kind).int("expected", expected).finish()
  coach.post("{problem}/solutions", body)
}

pub fn revise(coach: TestClient, problem: Str, name: Str, kind: Str, expected: Int) -> Reply {
  body = json.object().text("kind", kind).int("expected", expected).finish()
  coach.put("{problem}/solutions/{name}", body)
}

pub fn record(coach: TestClient, problem: Str, solution: Str, results: [(Int, Str)]) -> Reply {
  runs = results.map(((test, verdict)) => {
    json.object().int("test", test).text("verdict", verdict).finish()
  })

  coach.patch("{problem}/solutions/{solution}/results", `{"results":[` + runs.join(",") + "]}")
}

pub fn merge(
  coach: TestClient,
  target: Str,
  source: Str,
  review: Str = `{}`,
  query: Str = "",
) -> Reply {
  id = source.trim_prefix("/problems/")
  coach.post("{target}/merges{query}", `{"source":` + id + `,"review":` + review + "}")
}

// The review that puts each conflict of a refused merge in keep_ours, or each in keep_theirs.
pub fn review_of(held: Reply, side: Str) -> Text { "\{\"{side}\":{held.json_at("conflicts")}}" }

// ## Requests that are sent later, or more than once

pub data Write { method: Text, path: Text, body: Text = "" }

// A request about problem 1, which is the first that a scene makes.
pub fn write(method: Str, path: Str, body: Str = "") -> Write {
  Write { method, path: "/problems/1{path}", body }
}

pub fn conversion(number: Int, problem: Str = "/problems/1") -> Write {
  Write { method: "POST", path: "{problem}/tests/{number}/unix_lines" }
}

pub fn Write.send(self, coach: TestClient, query: Str = "") -> Reply {
  coach.call(@method, "{@path}{query}", @body)
}

// Sends a dry run and then the change itself, and returns the second reply.
pub fn rehearse(coach: TestClient, request: Write, allow_gains: Bool = false) -> Reply {
  rows = test_db.read_rows()
  dry = request.send(coach, "?allow_gains={allow_gains}&dry_run=true")
  expect test_db.read_rows() == rows

  real = request.send(coach, "?allow_gains={allow_gains}")
  expect dry.status() == real.status()
  expect dry.body == real.body.replace(`"dry_run":false`, `"dry_run":true`)
  expect not real.contains(`"dry_run":true`)
  expect (test_db.read_rows() != rows) == (real.status() < 300)
  real
}
