// The problems that scenes start from.
import server/scenarios { TestClient }
import ./clients { add_coach }
import ./groups { Group, full, only_group, small, unlimited_full }
import ./requests { add_problem, add_solution, add_test, pin, record, revise, set_groups }

// A test's input, its n, and brute's verdict on it, if that's known.
pub type Row = (Text, Int, Text?)

// Test 1 is small. Tests 2 and 3 are large, and catch brute. Only test 3 has a CRLF.
const three_tests: List<Row> = [
  ("5\n", 5, "accepted"),
  ("500\n", 500, "time_limit"),
  ("900\r\n", 900, "time_limit"),
]

// The same three tests, with other results.
pub fn with_verdicts(verdicts: [Str?; 3]) -> List<Row> {
  List.filled_by(3, at => {
    (input, n, _) = three_tests[at]
    (copy input, n, verdicts[at].map(verdict => copy verdict))
  })
}

// Brute passes test 2, so test 3 is its only catch.
pub const caught_by_last = with_verdicts(["accepted", "accepted", "time_limit"])

// Test 4 has LF where test 3 has CRLF, and has no result.
pub const with_twin: List<Row> = three_tests + [("900\n", 900, none)]

// Tests 1 to 3 are small. Tests 4 to 6 are large, and catch brute. Tests 2, 4 and 5 can go.
pub const six_tests: List<Row> = [
  ("1\n", 1, "accepted"),
  ("5\n", 5, "accepted"),
  ("9\n", 9, "accepted"),
  ("500\n", 500, "time_limit"),
  ("700\n", 700, "time_limit"),
  ("900\n", 900, "time_limit"),
]

// Its tests are named t1, t2 and so on, and its slow solution brute should earn 30. Like the two
// functions after it, this returns the problem's path.
pub fn add_sums(
  author: TestClient,
  title: Str = "Sums",
  tests: [Row] = three_tests,
  groups: [Group] = [small, full],
) -> Text {
  sums = add_problem(author, title)
  expect set_groups(author, sums, groups).status() == 200
  expect add_solution(author, sums, "brute", "slow", 30).status() == 201

  var results = List<(Int, Str)>()
  for at, (input, n, seen) in tests {
    expect add_test(author, sums, input, n: n, name: "t{at + 1}").status() == 201
    if seen is some(verdict) { results.push((at + 1, verdict)) }
  }

  expect record(author, sums, "brute", results).status() == 200
  sums
}

// Its test 1 is new to Sums and catches greedy. Its test 2 is Sums' test 3, which brute passes
// here.
pub fn add_rival(author: TestClient) -> Text {
  rival =
    add_sums(author, "Rival", [("7\n", 7, "accepted"), ("900\r\n", 900, "accepted")], [only_group])
  _ = revise(author, rival, "brute", "slow", 100)
  _ = add_solution(author, rival, "greedy", "wrong", 0)
  _ = record(author, rival, "greedy", [(1, "wrong_answer")])
  rival
}

// A problem to merge into Sums. Its one group isn't either of Sums'.
pub fn add_source(author: TestClient, tests: [Row]) -> Text {
  add_sums(author, "Source", tests, [only_group])
}

// ## For the scenes that try every route

// Ann has Sums, where only test 1 catches greedy, and test 4 is pinned and has a CRLF. Bo has
// Rival.
pub fn set_up_writes() -> (TestClient, TestClient) {
  (ann, bo) = (add_coach("ann"), add_coach("bo"))
  (sums, _) = (add_sums(ann, groups: [small, unlimited_full]), add_rival(bo))
  _ = add_solution(ann, sums, "greedy", "wrong", 0)
  _ = record(ann, sums, "greedy", [(1, "wrong_answer"), (2, "accepted"), (3, "accepted")])
  _ = add_test(ann, sums, "n60\r\n", n: 60)
  for name in ["brute", "greedy"] { _ = record(ann, sums, name, [(4, "accepted")]) }
  _ = pin(ann, sums, 4, "Sample")
  (ann, bo)
}

// Merges Rival into Sums, and takes Rival's side in their one conflict.
pub const reviewed_merge: Str = """
  \{"source":2,"review":\{"keep_theirs":[\{"about":"verdict","test":3,"source_test":2,
    "solution":"brute","ours":"time_limit","theirs":"accepted"}]}}
  """
