// How a problem is shown to clients.
import json { Json }
import /src/rules/filing { Limit, Sizes, Test }
import /src/rules/names { Name }
import /src/rules/problem { Problem }
import /src/store { Heading }

pub data GroupView is Json { name: Text, points: Int, limits: List<Limit>, tests: List<Int> }

pub data ProblemView is Json {
  id: Int,
  title: Text,
  author_id: Int,
  groups: List<GroupView>,
  warnings: Warnings,
}

pub fn of_problem(heading: Heading, shown: Problem) -> ProblemView {
  ProblemView {
    id: heading.id,
    title: heading.title,
    author_id: heading.author_id,
    groups: shown.groups.map(group => GroupView {
      name: group.name,
      points: group.points,
      limits: group.limits,
      tests: group.members(shown.tests),
    }),
    warnings: warnings_of(shown),
  }
}

pub data Warnings is Json { empty_groups: List<Name>, unfiled_tests: List<Int> }

fn warnings_of(shown: Problem) -> Warnings {
  Warnings {
    empty_groups: shown.groups
      .filter(group => not shown.tests.any(test => test.belongs_to(group)))
      .map(group => copy group.name),
    unfiled_tests: shown.tests.filter_map(test => {
      if shown.groups.any(group => test.belongs_to(group)) { none } else { test.number }
    }),
  }
}

pub data TestView is Json {
  number: Int,
  name: Name,
  sha256: Text,
  bytes: Int,
  sizes: Sizes,
  groups: List<Name>,
}

pub fn of_test(shown: Problem, test: Test) -> TestView {
  TestView {
    number: test.number,
    name: test.name,
    sha256: test.digest,
    bytes: test.bytes,
    sizes: test.sizes,
    groups: test.group_names(shown.groups),
  }
}

// ## Changes

pub data Refiled is Json { test: Int, joined: List<Name>, left: List<Name> }

// What a change did, or in a dry run, what it would do.
pub data Report is Json {
  dry_run: Bool,
  added: List<Int>,
  refiled: List<Refiled>,
  warnings: Warnings,
}

pub fn of_change(before: Problem, after: Problem, dry_run: Bool) -> Report {
  (was, now) = (groups_by_test(before), groups_by_test(after))
  Report {
    dry_run,
    added: now.keys().filter(number => not was.has(number)),
    refiled: now.filter_map((number, groups) => refiled(number, was.get(number) else [], groups)),
    warnings: warnings_of(after),
  }
}

fn groups_by_test(shown: Problem) -> Map<Int, List<Name>> {
  Map.of(shown.tests, test => (test.number, test.group_names(shown.groups)))
}

fn refiled(test: Int, was: [Name], now: [Name]) -> Refiled? {
  joined = now.filter(name => not was.has(name))
  left = was.filter(name => not now.has(name))
  if joined.is_empty() and left.is_empty() { none } else { Refiled { test, joined, left } }
}
