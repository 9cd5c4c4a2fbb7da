import ./samples { run_by, sized, small_and_full, up_to }

const greedy = Solution { name: "greedy", kind: :wrong, expected: 0 }

test "a test that's the only catch in a small group stays, though another catches in the full one" {
  tests = [sized(1, 5), sized(2, 50)].map(test => run_by("greedy", test, :wrong_answer))
  var problem = Problem.restore(small_and_full(), copy tests, [greedy], 3)
  expect problem.delete_tests(Set.of([1])) fails :deletion_opens_groups([
    deletion_guard.Opening { points: 30, .. },
  ])
  problem.delete_tests(Set.of([2]))
}

test "a refused deletion names, for each group, only the tests that are in it" {
  caught = [sized(1, 5), sized(2, 50)].map(test => run_by("greedy", test, :wrong_answer))
  var problem = Problem.restore(small_and_full(), caught + [sized(3, 6), sized(4, 60)], [greedy], 5)
  expect problem.delete_tests(Set.of([1, 2, 3, 4])) fails :deletion_opens_groups([
    deletion_guard.Opening { group: "small", caught_by: [1], not_run_on: [3], .. },
    deletion_guard.Opening { group: "full", caught_by: [1, 2], not_run_on: [3, 4], .. },
  ])
}

test "a group that's worth nothing guards nothing" {
  groups = [up_to("samples", 0, 10), up_to("full", 100, 100)]
  tests = [sized(1, 5), sized(2, 50)].map(test => run_by("greedy", test, :wrong_answer))
  var problem = Problem.restore(groups, tests, [greedy], 3)
  problem.delete_tests(Set.of([1]))
  expect problem.score("greedy") == Score { least: 0, most: 0 }
}

test "a group that's worth nothing still keeps its margins, even for its last catch" {
  groups = [
    Group { ..up_to("samples", 0, 10), min_tests: 1, min_catches: 1 },
    up_to("full", 100, 100),
  ]
  tests = [sized(1, 5), sized(2, 50)].map(test => run_by("greedy", test, :wrong_answer))
  var problem = Problem.restore(groups, tests, [greedy], 3)
  expect problem.delete_tests(Set.of([1])) fails :below_margin([
    margins.Shortfall { group: "samples", solution: none, wanted: 1, has: 0 },
    margins.Shortfall { group: "samples", solution: some("greedy"), wanted: 1, has: 0 },
  ])
}

test "a test that only a correct solution fails can go" {
  main = Solution { name: "main", kind: :correct, expected: 100 }
  tests = [run_by("main", sized(1, 5), :accepted), run_by("main", sized(2, 6), :runtime_error)]
  var problem = Problem.restore(small_and_full(), tests, [main], 3)
  problem.delete_tests(Set.of([2]))
  expect problem.score("main") == Score { least: 100, most: 100 }
}
