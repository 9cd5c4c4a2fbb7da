// What keeps known wrong solutions from gaining points.
import json { Json }
import ./filing { Group, Test }
import ./names { Name }
import ./scoring { Score, Solution, is_caught, passes }

// ## Deletions

// A group whose points a deletion would, or might, hand to a wrong solution.
pub data Opening is Json {
  solution: Name,
  group: Name,
  points: Int,
  caught_by: List<Int>,   // The tests to be deleted that catch it in this group.
  not_run_on: List<Int>,  // Those for which it has no result, so that they might.
}

// Whether a deleted test may have been the last one in the group to catch the solution.
pub fn opens(solution: Name, group: Group, deleted: [Test], kept: [Test]) -> Bool {
  group.points > 0
    and deleted.any(test => not passes(solution, test) and test.belongs_to(group))
    and not kept.any(test => is_caught(solution, test) and test.belongs_to(group))
}

pub fn openings(
  solutions: [Solution],
  groups: [Group],
  deleted: [Test],
  kept: [Test],
) -> List<Opening> {
  claim result.is_empty() == every solution in solutions {
    every group in groups {
      not (solution.is_known_wrong() and opens(solution.name, group, deleted, kept))
    }
  }

  solutions.flat_map(solution => groups.filter_map(group => {
    if solution.is_known_wrong() and opens(solution.name, group, deleted, kept) {
      describe(solution.name, group, deleted)
    } else {
      none
    }
  }))
}

fn describe(solution: Name, group: Group, deleted: [Test]) -> Opening {
  Opening {
    solution,
    group: group.name,
    points: group.points,
    caught_by: deleted.filter_map(test => {
      if is_caught(solution, test) and test.belongs_to(group) { test.number } else { none }
    }),
    not_run_on: deleted.filter_map(test => {
      if not test.results.has(solution) and test.belongs_to(group) { test.number } else { none }
    }),
  }
}

// ## Refiling

pub data Rescored is Json { solution: Name, expected: Int, before: Score, after: Score }

// Nobody wants full marks for a wrong solution. It has most likely come from an easier problem.
pub fn allows_no_rise(expected: Int) -> Bool { expected == 100 }

// Groups are reshaped to bring scores to what they should be, so a rise as far as that is welcome.
pub fn welcome_score(expected: Int) -> Int {
  if allows_no_rise(expected) { 0 } else { expected }
}

pub fn overshoots(expected: Int, before: Score, after: Score) -> Bool {
  welcome = welcome_score(expected)
  after.least > max(before.least, welcome) or after.most > max(before.most, welcome)
}

// A group that a refiling might open, and what its solution is expected to earn.
pub data HiddenGain { opening: Opening, expected: Int }

// One group, and all of the problem's tests, before and after a refiling.
pub data Regrouping { was: read Group, before: [Test], now: read Group, after: [Test] }

// Whether a test that leaves the group may have been the last one in it to catch the solution.
pub spec fn Regrouping.opens(self, solution: Name) -> Bool {
  @now.points > 0
    and (any test in @before {
      test.belongs_to(@was)
        and not passes(solution, test)
        and not @now.members(@after).has(test.number)
    })
    and scoring.outcome(solution, @now, @after) is not :failed
}

pub fn Regrouping.hidden_gains(self, solutions: [Solution]) -> List<HiddenGain> {
  claim result.is_empty() == every solution in solutions { not @opens(solution.name) }

  members = @now.members(@after)
  leavers = @before.filter(test => test.belongs_to(@was) and not members.has(test.number))
  solutions.filter_map(solution => {
    if @now.points > 0
        and leavers.any(test => not passes(solution.name, test))
        and scoring.outcome(solution.name, @now, @after) is not :failed {
      opening = Opening { ..describe(solution.name, @was, leavers), points: @now.points }
      HiddenGain { opening, expected: solution.expected }
    } else {
      none
    }
  })
}
