// How many tests and catches each group should keep in reserve.
import json { Json }
import ./filing { Group, Test }
import ./names { Name }
import ./scoring { Solution, is_caught }

// A count that's under its margin. It's of the solution's catches, or with none, of all the tests.
pub data Shortfall is Json { group: Name, solution: Name?, wanted: Int, has: Int }

fn count(group: Group, solution: Name?, tests: [Test]) -> Int {
  claim result
    == if solution is some(name) { catches_of(name, group, tests) } else { size_of(group, tests) }

  name = solution else return tests.count(test => test.belongs_to(group))
  tests.count(test => is_caught(name, test) and test.belongs_to(group))
}

fn shortfall(group: Group, solution: Name?, tests: [Test]) -> Shortfall? {
  wanted = if solution is none { group.min_tests } else { group.min_catches }
  if wanted == 0 { return none }  // This saves counting, in a problem that has no margins.

  has = count(group, solution, tests)
  if has < wanted { Shortfall { group: group.name, solution, wanted, has } } else { none }
}

// What each group counts, in order. The database may sort names in another way, and a change adds
// solutions at the end.
fn counted(solutions: [Solution]) -> List<Name?> {
  claim result.has(none)
  claim every solution in solutions {
    if solution.is_known_wrong() { result.has(solution.name) }
  }

  claim every subject in result {
    if subject is some(name) {
      any solution in solutions { solution.name == name and solution.is_known_wrong() }
    }
  }

  names =
    solutions.filter(solution => solution.is_known_wrong()).map(solution => copy solution.name)
  [none] + names.sorted().map(name => some(copy name))
}

// A solution that a group doesn't catch at all is left out, as it may be meant to pass there.
pub fn warnings(solutions: [Solution], groups: [Group], tests: [Test]) -> List<Shortfall> {
  subjects = counted(solutions)
  groups
    .flat_map(group => subjects.filter_map(solution => shortfall(group, solution, tests)))
    .filter(short => short.solution is none or short.has > 0)
}

// The counts that a deletion lowers and leaves under their margins, even if they were short before.
pub fn breaches(
  solutions: [Solution],
  groups: [Group],
  before: [Test],
  kept: [Test],
) -> List<Shortfall> {
  claim result.is_empty() == are_kept(solutions, groups, before, kept)

  subjects = counted(solutions)
  groups.flat_map(group => subjects.filter_map(solution => {
    short = try shortfall(group, solution, kept)
    if short.has < count(group, solution, before) { short } else { none }
  }))
}

// ## Terms for claims

pub spec fn size_of(group: Group, tests: [Test]) -> Int {
  tests.count(test => test.belongs_to(group))
}

pub spec fn catches_of(solution: Name, group: Group, tests: [Test]) -> Int {
  tests.count(test => {
    test.belongs_to(group)
      and test.results.get(solution) is some(verdict)
      and verdict is not :accepted
  })
}

// Each count is left at its margin or above, or else no lower than it was.
pub spec fn are_kept(solutions: [Solution], groups: [Group], before: [Test], kept: [Test]) -> Bool {
  every group in groups {
    size_of(group, kept) >= min(group.min_tests, size_of(group, before))
      and every solution in solutions {
        if solution.is_known_wrong() {
          catches_of(solution.name, group, kept)
            >= min(group.min_catches, catches_of(solution.name, group, before))
        }
      }
  }
}
