// What a solution earns. It gets a group's points if it passes all of the group's tests.
import json { Json }
import sql { Row }
import ./filing { Group, Points, Test }
import ./names { Name }

pub type Verdict = accepted | wrong_answer | time_limit | memory_limit | runtime_error
pub Verdict is Json
pub Verdict is Row

pub type Kind = correct | wrong | slow
pub Kind is Json
pub Kind is Row

pub data Solution is Json { name: Name, kind: Kind, expected: Points }

pub fn Solution.is_known_wrong(self) -> Bool {
  claim result == (@kind is :wrong | :slow)

  @kind != :correct
}

// If no result is recorded, a solution neither passes a test nor is caught by it.
pub fn passes(solution: Name, test: Test) -> Bool { test.results.get(solution) == :accepted }

pub fn is_caught(solution: Name, test: Test) -> Bool {
  test.results.get(solution) is some(verdict) and verdict != :accepted
}

// A group is open if it waits for a result, or for its first test.
pub type Outcome = passed | failed | open
pub Outcome is Json

pub fn outcome(solution: Name, group: Group, tests: [Test]) -> Outcome {
  if tests.any(test => is_caught(solution, test) and test.belongs_to(group)) { return :failed }
  if tests.any(test => not passes(solution, test) and test.belongs_to(group)) { return :open }
  if tests.any(test => test.belongs_to(group)) { :passed } else { :open }
}

// The two ends differ by the points of the open groups.
pub data Score is Json { least: Int, most: Int }

pub fn Score.allows(self, points: Int) -> Bool { @least <= points <= @most }

pub data Rescored is Json { solution: Name, expected: Int, before: Score, after: Score }

pub fn score(solution: Name, groups: [Group], tests: [Test]) -> Score {
  // Whatever the missing results turn out to be, a judge's score is within the range.
  claim every failed: List<Int> {
    if is_possible(failed, solution, tests) {
      result.least <= judged(failed, groups, tests) <= result.most
    }
  }

  // With nothing missing, it's one number.
  claim if is_complete(solution, groups, tests) { result.least == result.most }

  Score {
    least: groups.sum(group => if outcome(solution, group, tests) is :passed {
      group.points
    } else {
      0
    }),
    most: groups.sum(group => if outcome(solution, group, tests) is :failed {
      0
    } else {
      group.points
    }),
  }
}

// ## Terms for claims

pub spec fn has_no_namesakes(solutions: [Solution]) -> Bool {
  every j in 0..solutions.size {
    every i in 0..j { solutions[i].name != solutions[j].name }
  }
}

// The score that a judge would give to a solution which really fails the tests with these numbers.
pub spec fn judged(failed: [Int], groups: [Group], tests: [Test]) -> Int {
  groups.sum(group => if loses(failed, group, tests) { 0 } else { group.points })
}

pub spec fn loses(failed: [Int], group: Group, tests: [Test]) -> Bool {
  any test in tests { failed.has(test.number) and test.belongs_to(group) }
}

// Whether failing just these tests agrees with every result that's recorded for the solution.
pub spec fn is_possible(failed: [Int], solution: Name, tests: [Test]) -> Bool {
  every test in tests {
    if test.results.get(solution) is some(verdict) {
      failed.has(test.number) == (verdict is not :accepted)
    }
  }
}

spec fn is_complete(solution: Name, groups: [Group], tests: [Test]) -> Bool {
  (every test in tests { test.results.has(solution) })
    and (every group in groups {
      any test in tests { test.belongs_to(group) }
    })
}
