// Short ways to write the values that the rules' tests use.
import ./filing { Amount, Group, Limit, Points, Test }
import ./names { Name }
import ./scoring { Verdict }

pub fn sized(number: Int, n: Amount) -> Test {
  Test { number, name: "t", digest: "input {number}", bytes: 10, sizes: Map.of_pairs([("n", n)]) }
}

pub fn up_to(name: Name, points: Points, n: Amount) -> Group {
  Group { name, points, limits: [Limit { measure: "n", max: n }] }
}

pub fn small_and_full() -> List<Group> { [up_to("small", 30, 10), up_to("full", 70, 100)] }

pub fn run_by(solution: Name, take test: Test, verdict: Verdict) -> Test {
  var recorded = test
  recorded.results[solution] = verdict
  recorded
}
