// Short ways to write the values that the rules' tests use.
import ./filing { Amount, Group, Limit, Points, Test }
import ./names { Name }

pub fn sized(number: Int, n: Amount) -> Test {
  Test { number, name: "t", digest: "input {number}", bytes: 10, sizes: Map.of_pairs([("n", n)]) }
}

pub fn up_to(name: Name, points: Points, n: Amount) -> Group {
  Group { name, points, limits: [Limit { measure: "n", max: n }] }
}
