// The guard on refiling. A test that's refiled out of a group is as good as deleted from it, so a
// refiling may not lift a known wrong solution above its expected score. The guard has two halves:
// one compares the ends of each score's range, and the other looks for a gain that's hidden inside.
part proofs/refilings

import ./filing { Group, Test }
import ./deletion_guard { Opening }
import ./names { Name }
import ./problem { Problem }
import ./refusal { Refusal }
import ./scoring { Rescored, Score, Solution, is_possible, judged, passes }

pub fn check(before: Problem, after: Problem) {
  claim if succeeds { keeps_guard(before, after) }
  claim succeeds == (keeps_ranges(before, after) and hides_no_gain(before, after))
  claim succeeds or fails :refiling_overshoots(_) | :refiling_might_overshoot(_)

  check_ranges(before, after)
  hidden = hidden_gains(before, after)
  if not hidden.is_empty() { fail Refusal.refiling_might_overshoot(hidden) }

  prove every solution in before.solutions {
    every failed: List<Int> {
      if has_same_stakes(before.groups, after.groups)
          and solution.is_known_wrong()
          and is_possible(failed, solution.name, before.tests)
          and is_possible(failed, solution.name, after.tests) {
        judged(failed, after.groups, after.tests)
          <= highest_allowed(solution, judged(failed, before.groups, before.tests))
      }
    }
  } by {
    no_hidden_gain_is_no_gain(before, after, solution, failed)
  }
}

// ## The ends of each range

// Nobody wants full marks for a wrong solution. It has most likely come from an easier problem.
pub fn allows_no_rise(expected: Int) -> Bool { expected == 100 }

// Groups are reshaped to bring scores to what they should be, so a rise as far as that is welcome.
fn welcome_score(expected: Int) -> Int {
  if allows_no_rise(expected) { 0 } else { expected }
}

fn overshoots(expected: Int, before: Score, after: Score) -> Bool {
  welcome = welcome_score(expected)
  after.least > max(before.least, welcome) or after.most > max(before.most, welcome)
}

pub fn check_ranges(before: Problem, after: Problem) {
  claim succeeds == keeps_ranges(before, after)
  claim succeeds or fails :refiling_overshoots(_)

  gains = before.solutions.filter_map(solution => {
    change = before.rescore(solution, after)
    is_gain = overshoots(change.expected, change.before, change.after)
    if solution.is_known_wrong() and is_gain { change } else { none }
  })

  if not gains.is_empty() { fail Refusal.refiling_overshoots(gains) }
}

// ## Gains that a missing result could hide

// A group that a refiling might open, and what its solution is expected to earn.
pub data HiddenGain { opening: Opening, expected: Int }

// While results are missing, a true score can rise inside a range whose ends stay put.
fn at_risk(before: Problem, after: Problem) -> List<Solution> {
  before.solutions.filter(solution => {
    solution.is_known_wrong()
      and after.score(solution.name).most
        > max(before.score(solution.name).least, welcome_score(solution.expected))
  })
}

// Finds each group that keeps its name, but loses what may be its last catch of such a solution.
fn hidden_gains(before: Problem, after: Problem) -> List<HiddenGain> {
  claim result.is_empty() == hides_no_gain(before, after)

  solutions = at_risk(before, after)
  before.groups.flat_map(was => after.groups.flat_map(now => {
    regrouping = Regrouping { was, before: before.tests, now, after: after.tests }
    if was.name == now.name { regrouping.hidden_gains(solutions) } else { [] }
  }))
}

// One group, and all of the problem's tests, before and after a refiling.
data Regrouping { was: read Group, before: [Test], now: read Group, after: [Test] }

fn Regrouping.hidden_gains(self, solutions: [Solution]) -> List<HiddenGain> {
  claim result.is_empty() == every solution in solutions { not @opens(solution.name) }

  members = @now.members(@after)
  leavers = @before.filter(test => test.belongs_to(@was) and not members.has(test.number))
  solutions.filter_map(solution => {
    if @now.points > 0
        and leavers.any(test => not passes(solution.name, test))
        and scoring.outcome(solution.name, @now, @after) is not :failed {
      opening = Opening {
        ..deletion_guard.describe(solution.name, @was, leavers),
        points: @now.points,
      }

      HiddenGain { opening, expected: solution.expected }
    } else {
      none
    }
  })
}

// ## Terms for claims

pub spec fn keeps_guard(before: Problem, after: Problem) -> Bool {
  keeps_ranges(before, after)
    and (not has_same_stakes(before.groups, after.groups) or keeps_true_scores(before, after))
}

// The groups differ in nothing but their limits and margins.
spec fn has_same_stakes(before: [Group], after: [Group]) -> Bool {
  after.size == before.size and every at in 0..before.size {
    after[at].name == before[at].name and after[at].points == before[at].points
  }
}

// The most that a refiling may leave a known wrong solution with, if it had `was` before. One
// that's down for full marks may not rise at all.
spec fn highest_allowed(solution: Solution, was: Int) -> Int {
  if solution.expected == 100 { was } else { max(was, solution.expected) }
}

// No known wrong solution rises above what it should earn, whatever its missing results are.
spec fn keeps_true_scores(before: Problem, after: Problem) -> Bool {
  every solution in before.solutions {
    every failed: List<Int> {
      if solution.is_known_wrong()
          and is_possible(failed, solution.name, before.tests)
          and is_possible(failed, solution.name, after.tests) {
        judged(failed, after.groups, after.tests)
          <= highest_allowed(solution, judged(failed, before.groups, before.tests))
      }
    }
  }
}

pub spec fn keeps_ranges(before: Problem, after: Problem) -> Bool {
  every solution in before.solutions {
    if solution.is_known_wrong() {
      after.score(solution.name).least
          <= highest_allowed(solution, before.score(solution.name).least)
        and after.score(solution.name).most
          <= highest_allowed(solution, before.score(solution.name).most)
    }
  }
}

pub spec fn hides_no_gain(before: Problem, after: Problem) -> Bool {
  every was in before.groups {
    every now in after.groups {
      was.name != now.name or every solution in at_risk(before, after) {
        not Regrouping { was, before: before.tests, now, after: after.tests }.opens(solution.name)
      }
    }
  }
}

// Whether a test that leaves the group may have been the last one in it to catch the solution.
spec fn Regrouping.opens(self, solution: Name) -> Bool {
  @now.points > 0
    and (any test in @before {
      test.belongs_to(@was)
        and not passes(solution, test)
        and not @now.members(@after).has(test.number)
    })
    and scoring.outcome(solution, @now, @after) is not :failed
}
