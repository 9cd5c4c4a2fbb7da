// One problem's test set, and every way in which it can change.
import json { Json }
import ./filing { Amount, Group, Sizes, Test, bytes_measure }
import ./guards
import ./names { Name }
import ./quotas
import ./refusal { Refusal }
import ./scoring { Score, Solution, Verdict, is_possible, judged }

pub type Problem {
  pub readonly groups: List<Group>,
  pub readonly tests: List<Test> = [],
  pub readonly solutions: List<Solution> = [],
  // No number is used twice, so an old one can't hit a new test.
  pub readonly next_number: Int = 1,
}
  claim @groups.sum(group => group.points) == 100

pub fn Problem.new() -> Problem { Problem { groups: [Group { name: "all", points: 100 }] } }

// Puts a saved problem back together.
pub fn Problem.restore(
  take groups: List<Group>,
  take tests: List<Test>,
  take solutions: List<Solution>,
  next_number: Int,
) -> Problem {
  require groups.sum(group => group.points) == 100

  Problem { groups, tests, solutions, next_number }
}

// ## Groups

fn check_groups(groups: [Group]) {
  claim if succeeds { groups.sum(group => group.points) == 100 }

  quotas.check_one(:groups, groups.size)
  total = groups.sum(group => group.points)
  if total != 100 { fail Refusal.wrong_total(total) }

  for group in groups {
    if groups.count(other => other.name == group.name) > 1 {
      fail Refusal.repeated_group(group.name)
    }

    quotas.check_one(:limits, group.limits.size)
    for limit in group.limits {
      if limit.max is some(most) and most < limit.min {
        fail Refusal.empty_range(group.name, limit.measure)
      }
    }
  }
}

// All of the groups are set at once, since points can't move to one without leaving another.
pub fn Problem.set_groups(edit self, take groups: List<Group>) {
  check_groups(groups)
  @groups = groups
}

// ## Tests

fn Problem.position_of(self, number: Int) -> Int {
  @tests.find_where(test => test.number == number) else fail Refusal.no_such_test(number)
}

fn check_sizes(sizes: Sizes) {
  if sizes.any((measure, _) => measure == bytes_measure) { fail Refusal.declares_bytes }
}

pub fn Problem.add_test(edit self, name: Name, digest: Str, bytes: Amount, sizes: Sizes) {
  check_sizes(sizes)
  if @tests.first_where(test => test.digest == digest) is some(twin) {
    fail Refusal.identical_to(twin.number)
  }

  @tests.push(Test { number: @next_number, name, digest, bytes, sizes })
  @next_number += 1
}

// The tests are judged together, since two that can each go may not both go.
pub fn Problem.delete_tests(edit self, numbers: Set<Int>) {
  // No known wrong solution gains a point, whatever its missing results turn out to be.
  claim every solution in @solutions {
    every failed: Set<Int> {
      if solution.is_known_wrong() and is_possible(failed, solution.name, old @tests) {
        judged(failed, @groups, @tests) <= judged(failed, @groups, old @tests)
      }
    }
  }

  // Just the tests that were named go, or else none does.
  claim if succeeds {
    @tests == (old @tests).filter(test => not numbers.has(test.number))
  }

  claim if fails { identical(self, old self) }
  claim identical(self, Problem { ..old self, tests: @tests })

  for number in numbers { _ = @position_of(number) }
  deleted = @tests.filter(test => numbers.has(test.number))
  kept = @tests.filter(test => not numbers.has(test.number))
  openings = guards.openings(@solutions, @groups, deleted, kept)
  if not openings.is_empty() { fail Refusal.unguarded(openings) }
  @tests = kept
}

// ## Solutions

fn Problem.solution_position(self, name: Name) -> Int {
  @solutions.find_where(solution => solution.name == name) else fail Refusal.no_such_solution(name)
}

// Otherwise a partial solution could be entered as correct, and its tests wouldn't be guarded.
fn check_solution(solution: Solution) {
  if solution.kind is :correct and solution.expected != 100 { fail Refusal.correct_but_partial }
}

pub fn Problem.add_solution(edit self, solution: Solution) {
  check_solution(solution)
  if @solutions.any(other => other.name == solution.name) {
    fail Refusal.repeated_solution(solution.name)
  }

  @solutions.push(solution)
}

pub fn Problem.revise_solution(edit self, solution: Solution) {
  at = @solution_position(solution.name)
  check_solution(solution)
  @solutions[at] = solution
}

pub fn Problem.remove_solution(edit self, name: Name) {
  _ = @solutions.remove(@solution_position(name))
  for edit test in @tests { test.results.swap_remove(name) }
}

pub data Run is Json { test: Int, verdict: Verdict }

// A run replaces the solution's earlier result on that test.
pub fn Problem.record(edit self, name: Name, runs: [Run]) {
  _ = @solution_position(name)
  var verdicts = Map<Int, Verdict>()
  for run in runs {
    _ = @position_of(run.test)
    if verdicts.put(run.test, run.verdict) is not none { fail Refusal.repeated_test(run.test) }
  }

  for edit test in @tests {
    if verdicts.get(test.number) is some(verdict) { test.results[name] = verdict }
  }
}

pub fn Problem.score(self, solution: Name) -> Score { scoring.score(solution, @groups, @tests) }
