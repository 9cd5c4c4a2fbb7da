// How a problem is shown to clients.
import json { Json }
import /src/rules/filing { Limit, Pin, Sizes, Test }
import /src/rules/margins { Shortfall }
import /src/rules/names { Name }
import /src/rules/problem { Problem }
import /src/rules/scoring { Kind, Outcome, Rescored, Score, Solution, Verdict }
import /src/store { Heading }

pub data GroupView is Json {
  name: Text,
  points: Int,
  limits: List<Limit>,
  min_tests: Int,
  min_catches: Int,
  tests: List<Int>,
}

pub data SolutionView is Json {
  name: Name,
  kind: Kind,
  expected: Int,
  score: Score,
  groups: Map<Name, Outcome>,
}

fn of_solution(shown: Problem, solution: Solution) -> SolutionView {
  SolutionView {
    name: solution.name,
    kind: solution.kind,
    expected: solution.expected,
    score: shown.score(solution.name),
    groups: Map.of(shown.groups, group => {
      (copy group.name, scoring.outcome(solution.name, group, shown.tests))
    }),
  }
}

pub data ProblemView is Json {
  id: Int,
  title: Text,
  author_id: Int,
  groups: List<GroupView>,
  solutions: List<SolutionView>,
  warnings: Warnings,
}

pub fn of_problem(heading: Heading, shown: Problem) -> ProblemView {
  ProblemView {
    id: heading.id,
    title: heading.title,
    author_id: heading.author_id,
    groups: shown.groups.map(group => GroupView {
      name: group.name,
      points: group.points,
      limits: group.limits,
      min_tests: group.min_tests,
      min_catches: group.min_catches,
      tests: group.members(shown.tests),
    }),
    solutions: shown.solutions.map(solution => of_solution(shown, solution)),
    warnings: warnings_of(shown),
  }
}

pub data Warnings is Json {
  empty_groups: List<Name>,
  unfiled_tests: List<Int>,
  off_target: List<Name>,  // The solutions whose expected score is outside their range.
  shortfalls: List<Shortfall>,
}

fn warnings_of(shown: Problem) -> Warnings {
  Warnings {
    empty_groups: shown.groups
      .filter(group => not shown.tests.any(test => test.belongs_to(group)))
      .map(group => copy group.name),
    unfiled_tests: shown.tests.filter_map(test => {
      if shown.groups.any(group => test.belongs_to(group)) { none } else { test.number }
    }),
    off_target: shown.solutions
      .filter(solution => not shown.score(solution.name).allows(solution.expected))
      .map(solution => copy solution.name),
    shortfalls: margins.warnings(shown.solutions, shown.groups, shown.tests),
  }
}

pub data TestView is Json {
  number: Int,
  name: Name,
  sha256: Text,
  bytes: Int,
  sizes: Sizes,
  groups: List<Name>,
  kept_out_of: List<Name>,
  results: Map<Name, Verdict>,
  pin: Pin?,
}

pub fn of_test(shown: Problem, test: Test) -> TestView {
  TestView {
    number: test.number,
    name: test.name,
    sha256: test.digest,
    bytes: test.bytes,
    sizes: test.sizes,
    groups: test.group_names(shown.groups),
    kept_out_of: test.kept_out_of,
    results: test.results,
    pin: test.pin,
  }
}

// ## Changes

pub data Refiled is Json { test: Int, joined: List<Name>, left: List<Name> }

// What a change did, or in a dry run, what it would do.
pub data Report is Json {
  dry_run: Bool,
  added: List<Int>,
  deleted: List<Int>,
  refiled: List<Refiled>,
  rescored: List<Rescored>,
  run_again: List<Name>,  // The solutions whose failures a conversion carried over to a new input.
  warnings: Warnings,
}

pub fn of_change(before: Problem, after: Problem, dry_run: Bool, run_again: [Name] = []) -> Report {
  (was, now) = (groups_by_test(before), groups_by_test(after))
  Report {
    dry_run,
    added: now.keys().filter(number => not was.has(number)),
    deleted: was.keys().filter(number => not now.has(number)),
    refiled: now.filter_map((number, groups) => refiled(number, was.get(number) else [], groups)),
    rescored: after.solutions
      .map(solution => before.rescore(solution, after))
      .filter(change => change.before != change.after),
    run_again,
    warnings: warnings_of(after),
  }
}

fn groups_by_test(shown: Problem) -> Map<Int, List<Name>> {
  Map.of(shown.tests, test => (test.number, test.group_names(shown.groups)))
}

fn refiled(test: Int, was: [Name], now: [Name]) -> Refiled? {
  joined = now.filter(name => not was.has(name))
  left = was.filter(name => not now.has(name))
  if joined.is_empty() and left.is_empty() { none } else { Refiled { test, joined, left } }
}
