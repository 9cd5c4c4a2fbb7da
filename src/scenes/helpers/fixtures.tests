// The problems that scenes start from.
import server/scenarios { TestClient }
import ./groups { full, small, unlimited_full }
import ./requests { add_problem, add_solution, add_test, record, set_groups }

// Test 1 is small. Tests 2 and 3 are large, and both catch brute, which should earn 30.
pub fn add_sums(author: TestClient, title: Str = "Sums") -> Text {
  sums = add_problem(author, title)
  expect set_groups(author, sums, [small, unlimited_full]).status() == 200
  for n in [5, 50, 90] { expect add_test(author, sums, "n{n}", n: n).status() == 201 }
  expect add_solution(author, sums, "brute", "slow", 30).status() == 201
  results = [(1, "accepted"), (2, "time_limit"), (3, "time_limit")]
  expect record(author, sums, "brute", results).status() == 200
  sums
}

// Each test comes with its input, its n and brute's verdict, if that's known.
pub fn add_collection(author: TestClient, title: Str, tests: [(Str, Int, Str?)]) -> Text {
  path = add_problem(author, title)
  expect add_solution(author, path, "brute", "slow", 30).status() == 201
  for at, (input, n, seen) in tests {
    expect add_test(author, path, input, n: n).status() == 201
    if seen is some(verdict) {
      expect record(author, path, "brute", [(at + 1, verdict)]).status() == 200
    }
  }

  path
}

pub const caught_by_last: [Str?; 3] = ["accepted", "accepted", "time_limit"]

// The group full has n up to 1000, so a test can outgrow it.
pub fn add_bounded_sums(author: TestClient, seen: [Str?; 3] = caught_by_last) -> Text {
  tests = [("5", 5, seen[0]), ("500", 500, seen[1]), ("900", 900, seen[2])]
  sums = add_collection(author, "Sums", tests)
  expect set_groups(author, sums, [small, full]).status() == 200
  sums
}

// Tests 1 to 3 are small. Tests 4 to 6 are large, and catch brute. Tests 2, 4 and 5 can go.
pub fn add_six_sums(author: TestClient) -> Text {
  sums = add_collection(author, "Sums", [
    ("1", 1, "accepted"),
    ("5", 5, "accepted"),
    ("9", 9, "accepted"),
    ("500", 500, "time_limit"),
    ("700", 700, "time_limit"),
    ("900", 900, "time_limit"),
  ])

  expect set_groups(author, sums, [small, full]).status() == 200
  sums
}

// Only test 3 has a CRLF. Tests 2 and 3 catch brute, which should earn 30.
pub fn add_crlf_sums(author: TestClient, title: Str = "Sums") -> Text {
  sums = add_problem(author, title)
  expect set_groups(author, sums, [small, full]).status() == 200
  for (n, line_end) in [(5, "\n"), (500, "\n"), (900, "\r\n")] {
    _ = add_test(author, sums, "{n}{line_end}", n: n, name: "n{n}")
  }

  _ = add_solution(author, sums, "brute", "slow", 30)
  results = [(1, "accepted"), (2, "time_limit"), (3, "time_limit")]
  expect record(author, sums, "brute", results).status() == 200
  sums
}

// Sums, with a test 4 that has LF where test 3 has CRLF. It has no result.
pub fn add_twin_sums(author: TestClient) -> Text {
  sums = add_crlf_sums(author)
  expect add_test(author, sums, "900\n", n: 900).status() == 201
  sums
}

pub fn add_greedy(author: TestClient, problem: Str) {
  _ = add_solution(author, problem, "greedy", "wrong", 30)
  results = [(1, "accepted"), (2, "wrong_answer"), (3, "runtime_error")]
  expect record(author, problem, "greedy", results).status() == 200
}

// Its test 1 is new to Sums and catches greedy. Its test 2 is Sums' test 3, which brute passes
// here.
pub fn add_rival(author: TestClient) -> Text {
  rival = add_problem(author, "Rival")
  for n in [7, 90] { _ = add_test(author, rival, "n{n}", n: n) }
  _ = add_solution(author, rival, "brute", "slow", 100)
  _ = add_solution(author, rival, "greedy", "wrong", 0)
  _ = record(author, rival, "brute", [(1, "accepted"), (2, "accepted")])
  _ = record(author, rival, "greedy", [(1, "wrong_answer")])
  rival
}
