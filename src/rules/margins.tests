import ./samples { run_by, sized, up_to }

test "shortfalls go by group, with the count of tests first and then the solutions by name" {
  groups = [up_to("small", 0, 10), up_to("full", 100, 100)].map(group => Group {
    ..group,
    min_tests: 2,
    min_catches: 3,
  })

  solutions: List<Solution> = [
    Solution { name: "b", kind: :slow, expected: 0 },
    Solution { name: "main", kind: :correct, expected: 100 },
    Solution { name: "a", kind: :wrong, expected: 0 },
    Solution { name: "Z", kind: :wrong, expected: 0 },
  ]

  var large = sized(2, 50)
  for solution in solutions { large = run_by(solution.name, large, :wrong_answer) }
  tests = [run_by("a", run_by("b", sized(1, 5), :time_limit), :accepted), large]
  expect warnings(solutions, groups, tests) == [
    Shortfall { group: "small", solution: none, wanted: 2, has: 1 },
    Shortfall { group: "small", solution: "b", wanted: 3, has: 1 },
    Shortfall { group: "full", solution: "Z", wanted: 3, has: 1 },
    Shortfall { group: "full", solution: "a", wanted: 3, has: 1 },
    Shortfall { group: "full", solution: "b", wanted: 3, has: 2 },
  ]

  expect warnings(solutions, groups, []).map(short => (short.solution is none, short.has))
    == [(true, 0), (true, 0)]
}
