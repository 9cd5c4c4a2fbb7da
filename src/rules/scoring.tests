import ./samples { run_by, sized, small_and_full }

test "a solution earns the groups in which it passes every test" {
  verdict = each(Verdict.wrong_answer, :time_limit, :memory_limit, :runtime_error)
  tests = [run_by("s", sized(1, 5), :accepted), run_by("s", sized(2, 50), verdict)]
  expect score("s", small_and_full(), tests) == Score { least: 30, most: 30 }
}

test "one failure costs every group that the test is in" {
  tests = [run_by("s", sized(1, 5), :wrong_answer), run_by("s", sized(2, 50), :accepted)]
  expect score("s", small_and_full(), tests) == Score { least: 0, most: 0 }
}

test "a missing result leaves a group open, unless another test has failed" {
  passed = run_by("s", sized(1, 5), :accepted)
  expect score("s", small_and_full(), [passed, sized(2, 50)]) == Score { least: 30, most: 100 }

  failed = run_by("s", sized(3, 60), :time_limit)
  expect score("s", small_and_full(), [passed, sized(2, 50), failed])
    == Score { least: 30, most: 30 }
}

test "a group with no tests is open" {
  tests = [run_by("s", sized(1, 50), :accepted)]
  expect score("s", small_and_full(), tests) == Score { least: 70, most: 100 }
}
