// One problem's test set, and what holds through every change to it. Each kind of change has a part
// in problem/, with the terms for its claims at the end.
part problem/additions, problem/conversions, problem/deletions, problem/merges
part problem/pins, problem/refilings, problem/solutions
part proofs/conversions, proofs/deletions, proofs/partial_deletions

import json { Json }
import ./deletion_guard
import ./filing { Amount, BothGroups, Group, Pin, Sizes, Test, bytes_measure }
import ./margins
import ./merging { Review }
import ./names { Name }
import ./quotas
import ./refiling_guard { hides_no_gain, keeps_guard, keeps_ranges }
import ./refusal { Refusal }
import ./scoring { Rescored, Score, Solution, Verdict, is_possible, judged }

pub type Problem {
  pub readonly groups: List<Group>,
  pub readonly tests: List<Test> = [],
  pub readonly solutions: List<Solution> = [],
  pub readonly next_number: Int = 1,
}
  claim @groups.sum(group => group.points) == 100
  claim filing.has_distinct_names(@groups)
  claim scoring.has_no_namesakes(@solutions)
  claim filing.is_numbered(@tests, @next_number)
  claim filing.has_distinct_inputs(@tests)

  // No number is used twice, so an old one can't hit a new test.
  claim every pub method { reuses_no_number(old self, self) }

  // A number stands for one input, until that's converted.
  claim every pub method except [convert] { keeps_inputs(old self, self) }

  // There's no way for a test to go but the two that are guarded.
  claim every pub method except [delete_tests, convert] { keeps_tests(old self, self) }

  // Not even those take a pinned test, and there's only one way for a pin to go.
  claim every pub method except [unpin] { keeps_pins(old self, self) }

  // There's only one way back into a group for a withdrawn test.
  claim every pub method except [file_by_hand] { keeps_withdrawn(old self, self) }

  // Nor can a test be refiled, except by the methods that claim to keep the guard on that.
  claim every pub method except [
    delete_tests,
    set_groups,
    set_sizes,
    file_by_hand,
    merge,
    convert,
  ] { refiles_nothing(old self, self) }

pub fn Problem.new() -> Problem { Problem { groups: [Group { name: "all", points: 100 }] } }

// Puts a saved problem back together.
pub fn Problem.restore(
  take groups: List<Group>,
  take tests: List<Test>,
  take solutions: List<Solution>,
  next_number: Int,
) -> Problem {
  require groups.sum(group => group.points) == 100
  require every j in 0..groups.size {
    every i in 0..j { groups[i].name != groups[j].name }
  }

  require every j in 0..solutions.size {
    every i in 0..j { solutions[i].name != solutions[j].name }
  }

  require every j in 0..tests.size {
    tests[j].number < next_number and every i in 0..j {
      tests[i].number < tests[j].number and tests[i].digest != tests[j].digest
    }
  }

  Problem { groups, tests, solutions, next_number }
}

pub fn Problem.score(self, solution: Name) -> Score { scoring.score(solution, @groups, @tests) }

pub fn Problem.rescore(self, solution: Solution, after: Problem) -> Rescored {
  Rescored {
    solution: solution.name,
    expected: solution.expected,
    before: @score(solution.name),
    after: after.score(solution.name),
  }
}

pub fn Problem.position_of(self, number: Int) -> Int {
  @tests.find_where(test => test.number == number) else fail Refusal.no_such_test(number)
}

// ## Terms for claims

// Each test either had its number before, or has one that was never given out.
pub spec fn reuses_no_number(before: Problem, after: Problem) -> Bool {
  after.next_number >= before.next_number and every test in after.tests {
    test.number >= before.next_number
      or any earlier in before.tests { earlier.number == test.number }
  }
}

pub spec fn keeps_inputs(before: Problem, after: Problem) -> Bool {
  every test in after.tests {
    every earlier in before.tests {
      earlier.number != test.number
        or (earlier.digest == test.digest and earlier.bytes == test.bytes)
    }
  }
}

// The groups are the same, each test, pin and solution is still there, and if a test's sizes or
// filing have changed, the guard on refiling held.
pub spec fn needs_no_author(before: Problem, after: Problem) -> Bool {
  after.groups == before.groups
    and keeps_tests(before, after)
    and keeps_pins(before, after)
    and (every solution in before.solutions { after.solutions.has(solution) })
    and (keeps_guard(before, after)
      or every at, test in before.tests { is_filed_alike(test, after.tests[at]) })
}

// Each test that was pinned is still there and still pinned, though its reason may be new.
pub spec fn keeps_pins(before: Problem, after: Problem) -> Bool {
  every test in before.tests {
    test.pin is none
      or any kept in after.tests { kept.number == test.number and kept.pin is not none }
  }
}

// Each test that was withdrawn is still withdrawn and in no group, unless it has been deleted.
pub spec fn keeps_withdrawn(before: Problem, after: Problem) -> Bool {
  every test in before.tests {
    every kept in after.tests {
      if kept.number == test.number and test.is_withdrawn(before.groups) {
        kept.is_withdrawn(after.groups)
          and every group in after.groups { not kept.belongs_to(group) }
      }
    }
  }
}

spec fn keeps_tests(before: Problem, after: Problem) -> Bool {
  after.tests.size >= before.tests.size
    and every at, test in before.tests { after.tests[at].number == test.number }
}

// This is `pub` only because check doesn't count its use by the methods in other parts.
pub spec fn refiles_nothing(before: Problem, after: Problem) -> Bool {
  after.groups == before.groups
    and after.tests.size >= before.tests.size
    and every at, test in before.tests { is_filed_alike(test, after.tests[at]) }
}

spec fn is_filed_alike(before: Test, after: Test) -> Bool {
  identical(after, Test { ..before, results: after.results, pin: after.pin })
}

spec fn Problem.has_test(self, number: Int) -> Bool {
  any test in @tests { test.number == number }
}

// Nothing differs between the two problems but the test with this number.
spec fn changes_only(number: Int, before: Problem, after: Problem) -> Bool {
  identical(after.groups, before.groups)
    and identical(after.solutions, before.solutions)
    and after.next_number == before.next_number
    and after.tests.size == before.tests.size
    and every at, test in before.tests { test.number == number or identical(after.tests[at], test) }
}
