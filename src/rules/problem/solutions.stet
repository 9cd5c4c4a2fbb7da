// Sample solutions, and their results.
part of problem

pub fn Problem.add_solution(edit self, solution: Solution) {
  claim succeeds
    == (not (old self).has_solution(solution.name)
      and (solution.is_known_wrong() or solution.expected == 100))
  claim identical(self, Problem { ..old self, solutions: @solutions })
  claim @solutions == if succeeds { old @solutions + [solution] } else { old @solutions }

  check_solution(solution)
  if @solutions.any(other => other.name == solution.name) {
    fail Refusal.repeated_solution(solution.name)
  }

  @solutions.push(solution)
}

pub fn Problem.revise_solution(edit self, solution: Solution) {
  claim succeeds
    == ((old self).has_solution(solution.name)
      and (solution.is_known_wrong() or solution.expected == 100))
  claim identical(self, Problem { ..old self, solutions: @solutions })
  claim @solutions.size == (old @solutions).size and every at, earlier in old @solutions {
    @solutions[at] == if succeeds and earlier.name == solution.name { solution } else { earlier }
  }

  at = @solution_position(solution.name)
  check_solution(solution)
  @solutions[at] = solution
}

pub fn Problem.remove_solution(edit self, name: Name) {
  claim succeeds == (old self).has_solution(name)
  claim if fails { identical(self, old self) }

  // Its results go with it, and every other solution keeps its guard.
  claim identical(self, Problem { ..old self, tests: @tests, solutions: @solutions })
  claim every solution: Solution {
    @solutions.has(solution) == ((old @solutions).has(solution) and solution.name != name)
  }

  claim changes_only_results(name, old @tests, @tests)
  claim if succeeds {
    every test in @tests { not test.results.has(name) }
  }

  _ = @solutions.remove(@solution_position(name))
  for edit test in @tests { test.results.swap_remove(name) }
}

pub data Run is Json { test: Int, verdict: Verdict }

// A run replaces the solution's earlier result on that test.
pub fn Problem.record(edit self, name: Name, runs: [Run]) {
  claim succeeds
    == ((old self).has_solution(name) and every j, run in runs {
      (old self).has_test(run.test) and every i in 0..j { runs[i].test != run.test }
    })

  claim if fails { identical(self, old self) }

  // Each run is recorded on its test, and every other result stays as it was.
  claim identical(self, Problem { ..old self, tests: @tests })
  claim changes_only_results(name, old @tests, @tests)
  claim if succeeds {
    every at, test in @tests {
      (every run in runs {
        if run.test == test.number { test.results.get(name) == run.verdict }
      })
        and (runs.any(run => run.test == test.number)
          or test.results.get(name) == (old @tests)[at].results.get(name))
    }
  }

  _ = @solution_position(name)
  var verdicts = Map<Int, Verdict>()
  for at, run in runs {
    invariant every i in 0..at { verdicts.get(runs[i].test) == runs[i].verdict }
    invariant every number, _ in verdicts {
      any i in 0..at { runs[i].test == number }
    }

    invariant every j in 0..at {
      @has_test(runs[j].test) and every i in 0..j { runs[i].test != runs[j].test }
    }

    _ = @position_of(run.test)
    if verdicts.put(run.test, run.verdict) is not none { fail Refusal.repeated_test(run.test) }
  }

  for edit test in @tests {
    if verdicts.get(test.number) is some(verdict) { test.results[name] = verdict }
  }
}

fn Problem.solution_position(self, name: Name) -> Int {
  @solutions.find_where(solution => solution.name == name) else fail Refusal.no_such_solution(name)
}

// Otherwise a partial solution could be entered as correct, and its tests wouldn't be guarded.
fn check_solution(solution: Solution) {
  if solution.kind is :correct and solution.expected != 100 { fail Refusal.correct_but_partial }
}

// ## Terms for claims

spec fn Problem.has_solution(self, name: Name) -> Bool {
  any solution in @solutions { solution.name == name }
}

// The tests differ in nothing but this solution's results.
spec fn changes_only_results(solution: Name, before: [Test], after: [Test]) -> Bool {
  after.size == before.size and every at, test in after {
    identical(test, Test { ..before[at], results: test.results }) and every other: Name {
      other == solution or test.results.get(other) == before[at].results.get(other)
    }
  }
}
