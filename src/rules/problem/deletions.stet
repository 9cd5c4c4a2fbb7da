// Deleting tests, which has to pass the guard in deletion_guard.stet.
part of problem

// The tests are judged together, since two that can each go may not both go.
pub fn Problem.delete_tests(edit self, numbers: Set<Int>) {
  // No known wrong solution gains a point, whatever its missing results turn out to be.
  claim every solution in @solutions {
    every failed: List<Int> {
      if solution.is_known_wrong() and is_possible(failed, solution.name, old @tests) {
        judged(failed, @groups, @tests) <= judged(failed, @groups, old @tests)
      }
    }
  }

  // No group's tests or catches are lowered to below its margin.
  claim margins.are_kept(@solutions, @groups, old @tests, @tests)

  // It's only refused over a missing test, a pin, a margin, or a gain that really could happen.
  claim succeeds == (old self).can_delete(numbers)

  // Just the tests that were named go, or else none does.
  claim if succeeds {
    identical(@tests, (old @tests).filter(test => not numbers.has(test.number)))
  }

  claim if fails { identical(self, old self) }
  claim identical(self, Problem { ..old self, tests: @tests })

  for number in numbers { _ = @position_of(number) }
  deleted = @tests.filter(test => numbers.has(test.number))
  kept = @tests.filter(test => not numbers.has(test.number))
  proof gains_are_openings(self, numbers)
  deletion_guard.check(self, deleted, kept, @groups)
  @tests = kept
}

// ## Terms for claims

pub spec fn Problem.can_delete(self, numbers: Set<Int>) -> Bool {
  (every number in numbers { @has_test(number) })
    and (every test in @tests { test.pin is none or not numbers.has(test.number) })
    and not could_gain(self, numbers)
    and margins.are_kept(
      @solutions,
      @groups,
      @tests,
      @tests.filter(test => not numbers.has(test.number)),
    )
}

spec fn could_gain(problem: Problem, gone: Set<Int>) -> Bool {
  kept = problem.tests.filter(test => not gone.has(test.number))
  any solution in problem.solutions {
    solution.is_known_wrong() and any failed: List<Int> {
      is_possible(failed, solution.name, problem.tests)
        and judged(failed, problem.groups, kept) > judged(failed, problem.groups, problem.tests)
    }
  }
}
