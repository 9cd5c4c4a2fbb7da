// Why the guard on deletions refuses just those that could give a wrong solution points.
part of problem

// If no group is opened, each one that the solution loses has a test left that it fails.
proof fn no_opening_is_no_gain(problem: Problem, gone: Set<Int>, name: Name, failed: [Int]) {
  spec deleted = problem.tests.filter(test => gone.has(test.number))
  spec kept = problem.tests.filter(test => not gone.has(test.number))

  require is_possible(failed, name, problem.tests)
  require every group in problem.groups { not deletion_guard.opens(name, group, deleted, kept) }

  claim judged(failed, problem.groups, kept) <= judged(failed, problem.groups, problem.tests)

  prove every group in problem.groups {
    if group.points > 0 and scoring.loses(failed, group, problem.tests) {
      scoring.loses(failed, group, kept)
    }
  }
}

// If a group is opened, the solution gains when it fails just the tests that are known to catch it,
// and the deleted ones that might.
proof fn opening_is_a_gain(problem: Problem, gone: Set<Int>, solution: Solution, at: Int) {
  spec deleted = problem.tests.filter(test => gone.has(test.number))
  spec kept = problem.tests.filter(test => not gone.has(test.number))

  require problem.solutions.has(solution) and solution.is_known_wrong()
  require 0 <= at < problem.groups.size
    and deletion_guard.opens(solution.name, problem.groups[at], deleted, kept)

  claim could_gain(problem, gone)

  (name, groups, tests) = (solution.name, problem.groups, problem.tests)
  failed = tests.filter(test => is_worst(name, gone, test)).map(test => test.number)
  prove every test in tests { failed.has(test.number) == is_worst(name, gone, test) }
  prove is_possible(failed, name, tests)
  prove scoring.loses(failed, groups[at], tests) and not scoring.loses(failed, groups[at], kept)
  prove every group in groups {
    if scoring.loses(failed, group, kept) { scoring.loses(failed, group, tests) }
  }

  sum_without(groups, at, group => if scoring.loses(failed, group, kept) {
    0
  } else {
    group.points
  })

  sum_without(groups, at, group => if scoring.loses(failed, group, tests) {
    0
  } else {
    group.points
  })

  prove judged(failed, groups.without(at), kept) >= judged(failed, groups.without(at), tests)
  prove judged(failed, groups, kept) > judged(failed, groups, tests)
}

spec fn is_worst(solution: Name, gone: Set<Int>, test: Test) -> Bool {
  scoring.is_caught(solution, test)
    or (gone.has(test.number) and not scoring.passes(solution, test))
}

spec fn Problem.kept(self, gone: Set<Int>) -> List<Test> {
  @tests.filter(test => not gone.has(test.number))
}

spec fn opens_a_group(problem: Problem, gone: Set<Int>) -> Bool {
  deleted = problem.tests.filter(test => gone.has(test.number))
  any solution in problem.solutions {
    any group in problem.groups {
      solution.is_known_wrong()
        and deletion_guard.opens(solution.name, group, deleted, problem.kept(gone))
    }
  }
}

// So the guard can be reasoned about group by group, with no scores.
pub proof fn gains_are_openings(problem: Problem, gone: Set<Int>) {
  claim could_gain(problem, gone) == opens_a_group(problem, gone)

  deleted = problem.tests.filter(test => gone.has(test.number))
  kept = problem.kept(gone)
  prove every solution in problem.solutions {
    every at in 0..problem.groups.size {
      if solution.is_known_wrong()
          and deletion_guard.opens(solution.name, problem.groups[at], deleted, kept) {
        could_gain(problem, gone)
      }
    }
  } by {
    opening_is_a_gain(problem, gone, solution, at)
  }

  prove every solution in problem.solutions {
    every failed: List<Int> {
      if not opens_a_group(problem, gone)
          and solution.is_known_wrong()
          and is_possible(failed, solution.name, problem.tests) {
        judged(failed, problem.groups, kept) <= judged(failed, problem.groups, problem.tests)
      }
    }
  } by {
    no_opening_is_no_gain(problem, gone, solution.name, failed)
  }
}
