// The guard on deletions, which keeps the pins, the margins, and the tests that hold a known wrong
// solution's score down. The author can't overrule it.
import json { Json }
import ./filing { Group, Test }
import ./margins
import ./names { Name }
import ./problem { Problem }
import ./refusal { Refusal }
import ./scoring { Solution, is_caught, passes }

// Checks that the `deleted` tests can go, and leave the problem with those that are `kept`. Only
// the `exposed` groups can lose a catch by it.
pub fn check(before: Problem, deleted: [Test], kept: [Test], exposed: [Group]) {
  pins = deleted.filter_map(test => (test.number, copy try test.pin))
  if not pins.is_empty() { fail Refusal.pinned(pins) }

  opened = openings(before.solutions, exposed, deleted, kept)
  if not opened.is_empty() { fail Refusal.deletion_opens_groups(opened) }

  shortfalls = margins.breaches(before.solutions, before.groups, before.tests, kept)
  if not shortfalls.is_empty() { fail Refusal.below_margin(shortfalls) }
}

// A group whose points a deletion would, or might, hand to a wrong solution.
pub data Opening is Json {
  solution: Name,
  group: Name,
  points: Int,
  caught_by: List<Int>,   // The tests to be deleted that catch it in this group.
  not_run_on: List<Int>,  // Those for which it has no result, so that they might.
}

// Whether a deleted test may have been the last one in the group to catch the solution.
pub fn opens(solution: Name, group: Group, deleted: [Test], kept: [Test]) -> Bool {
  group.points > 0
    and deleted.any(test => not passes(solution, test) and test.belongs_to(group))
    and not kept.any(test => is_caught(solution, test) and test.belongs_to(group))
}

pub fn openings(
  solutions: [Solution],
  groups: [Group],
  deleted: [Test],
  kept: [Test],
) -> List<Opening> {
  claim result.is_empty() == every solution in solutions {
    every group in groups {
      not (solution.is_known_wrong() and opens(solution.name, group, deleted, kept))
    }
  }

  solutions.flat_map(solution => groups.filter_map(group => {
    if solution.is_known_wrong() and opens(solution.name, group, deleted, kept) {
      describe(solution.name, group, deleted)
    } else {
      none
    }
  }))
}

pub fn describe(solution: Name, group: Group, deleted: [Test]) -> Opening {
  Opening {
    solution,
    group: group.name,
    points: group.points,
    caught_by: deleted.filter_map(test => {
      if is_caught(solution, test) and test.belongs_to(group) { test.number } else { none }
    }),
    not_run_on: deleted.filter_map(test => {
      if not test.results.has(solution) and test.belongs_to(group) { test.number } else { none }
    }),
  }
}
