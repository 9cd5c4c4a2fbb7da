// Finds tests that can all be deleted together without weakening the set.
import ./filing { Amount, Group, Pin, Sizes, Test }
import ./deletion_guard
import ./margins
import ./names { Name }
import ./problem { Problem, any_few_can_go, gains_are_openings }
import ./scoring { is_caught, outcome }

// Something that a test does for a group. The group has to keep one test that does it.
pub type Duty = catches(solution: Name) | smallest(measure: Name) | largest(measure: Name)

pub type Reason =
  | pinned(Pin)
  | no_wrong_solutions
  | unfiled
  | not_run(solution: Name)
  | last_for(group: Name, duty: Duty)
  | nothing_caught
  | min_tests(group: Name, wanted: Int)
  | min_catches(group: Name, wanted: Int, solution: Name)

pub data Advice { can_go: Set<Int>, must_stay: Map<Int, Reason> }

// Each test that stays is needed, though some other choice of tests might be smaller.
pub fn advise(problem: Problem) -> Advice {
  claim is_as_strong(problem, result.can_go)

  // A set that catches nothing is as strong without its tests, which is no reason to delete them.
  claim result.can_go.is_empty() or has_a_catch(problem)

  // In each group, some test that stays is at least as small as any that goes, by each of its
  // sizes, and some is at least as large.
  claim every group in problem.groups {
    spans(group, problem.tests.filter(test => not result.can_go.has(test.number)), problem.tests)
  }

  // Nothing refuses their deletion, all together or any few of them.
  claim every few: Set<Int> {
    if result.can_go.has_all(few) { problem.can_delete(few) }
  }

  advice = choose(problem)
  if not is_as_strong(problem, advice.can_go) { panic("the suggested tests would weaken the set") }
  proof gains_are_openings(problem, advice.can_go)
  prove problem.can_delete(advice.can_go)
  prove every few: Set<Int> {
    if advice.can_go.has_all(few) { problem.can_delete(few) }
  } by {
    any_few_can_go(problem, advice.can_go, few)
  }

  advice
}

// Without these tests no group is newly empty or has a narrower range of sizes, every solution does
// as it did in every group, and the guards on deletions have no objection.
fn is_as_strong(problem: Problem, gone: Set<Int>) -> Bool {
  deleted = problem.tests.filter(test => gone.has(test.number))
  kept = problem.tests.filter(test => not gone.has(test.number))
  deleted.all(test => test.pin is none)
    and deletion_guard.openings(problem.solutions, problem.groups, deleted, kept).is_empty()
    and margins.breaches(problem.solutions, problem.groups, problem.tests, kept).is_empty()
    and problem.groups.all(group => {
      group.members(kept).is_empty() == group.members(problem.tests).is_empty()
        and has_same_ranges(group, kept, problem.tests)
        and problem.solutions.all(solution => {
          outcome(solution.name, group, kept) == outcome(solution.name, group, problem.tests)
        })
    })
}

fn has_same_ranges(group: Group, kept: [Test], tests: [Test]) -> Bool {
  claim if result { spans(group, kept, tests) }

  ranges_in(group, kept) == ranges_in(group, tests)
}

// The least and the greatest of each size that a test in the group has.
fn ranges_in(group: Group, tests: [Test]) -> Map<Name, (Int, Int)> {
  claim are_ranges(result, group, tests)

  var ranges = Map<Name, (Int, Int)>()
  for at, test in tests {
    invariant are_ranges(ranges, group, tests[..at])

    if test.belongs_to(group) { widen(edit ranges, test.all_sizes()) }
  }

  ranges
}

fn widen(edit ranges: Map<Name, (Int, Int)>, sizes: Sizes) {
  claim every measure: Name {
    ranges.get(measure) == widened((old ranges).get(measure), sizes.get(measure))
  }

  for measure, size in sizes {
    invariant every name: Name {
      ranges.get(name)
        == if _rest.has(name) {
          (old ranges).get(name)
        } else {
          widened((old ranges).get(name), sizes.get(name))
        }
    }

    (low, high) = ranges.get(measure) else (size, size)
    ranges[measure] = (min(low, size), max(high, size))
  }
}

// Drops one test at a time, beginning with those that catch the fewest solutions, and among those
// with the ones that take the most room.
fn choose(problem: Problem) -> Advice {
  claim every number in result.can_go {
    any test in problem.tests { test.number == number }
  }

  claim result.can_go.is_empty() or has_a_catch(problem)

  evidence = evidence_in(problem)
  var rosters = problem.groups.map(group => Roster.new(problem, group))
  var advice = Advice { can_go: Set(), must_stay: Map() }
  order = problem.tests.map(test => {
    (test.results.count((_, verdict) => verdict != :accepted), -test.bytes, -test.number)
  })

  for at in List.filled_by(order.size, at => at).sorted_by(at => order[at]) {
    test = problem.tests[at]
    if reason_to_keep(problem, rosters, evidence, test) is none {
      advice.can_go.add(test.number)
      for edit roster in rosters { roster.release(test.number) }
    }
  }

  // The reasons come last, since a test may be left as the only catch after its turn.
  for test in problem.tests {
    if advice.can_go.has(test.number) { continue }
    advice.must_stay[test.number] = reason_to_keep(problem, rosters, evidence, test)
      else panic("a test that was needed stays needed as others go")
  }

  advice
}

// What there is to judge the tests by. A wrong solution that nothing catches tells no more than
// having none.
type Evidence = no_wrong_solutions | nothing_caught | a_catch

fn evidence_in(problem: Problem) -> Evidence {
  claim (result is :a_catch) == has_a_catch(problem)

  if not problem.solutions.any(solution => solution.is_known_wrong()) { return :no_wrong_solutions }

  is_any_caught = problem.tests.any(test => {
    problem.groups.any(group => test.belongs_to(group)) and problem.solutions.any(solution => {
      solution.is_known_wrong() and is_caught(solution.name, test)
    })
  })

  if is_any_caught { :a_catch } else { :nothing_caught }
}

fn reason_to_keep(problem: Problem, rosters: [Roster], evidence: Evidence, test: Test) -> Reason? {
  // It stays on its groups' rosters, so another test that has the same duties can go.
  if test.pin is some(pin) { return :pinned(pin) }

  // Without a catch to go by, nearly every test would look useless, so they all stay. With one, a
  // margin comes last, so that it's only named if nothing else keeps the test.
  match evidence {
    :no_wrong_solutions => :no_wrong_solutions
    :nothing_caught => own_reason(problem, rosters, test) else :nothing_caught
    :a_catch => own_reason(problem, rosters, test) else margin_reason(problem, rosters, test)
  }
}

// Too little is known about this test, or a group has no other that does one of its duties.
fn own_reason(problem: Problem, rosters: [Roster], test: Test) -> Reason? {
  if not rosters.any(roster => roster.duties.has(test.number)) { return :unfiled }
  if problem.solutions.first_where(solution => not test.results.has(solution.name))
      is some(solution) {
    return :not_run(solution.name)
  }

  for roster in rosters {
    duties = roster.duties.get(test.number) else continue
    if duties.first_where(duty => roster.holders[duty] == 1) is some(duty) {
      return :last_for(roster.group.name, duty)
    }
  }

  none
}

fn margin_reason(problem: Problem, rosters: [Roster], test: Test) -> Reason? {
  for roster in rosters {
    if roster.margin_needing(problem, test) is some(reason) { return reason }
  }

  none
}

// One group's duties by test, and how many of the remaining tests do each.
type Roster { group: Group, duties: Map<Int, List<Duty>> = Map(), holders: Map<Duty, Int> = Map() }

fn Roster.new(problem: Problem, group: Group) -> Roster {
  ranges = ranges_in(group, problem.tests)
  var roster = Roster { group }
  for test in problem.tests {
    if not test.belongs_to(group) { continue }
    duties = duties_of(problem, test, ranges)
    for duty in duties { roster.holders.increment(duty) }
    roster.duties[test.number] = duties
  }

  roster
}

fn Roster.margin_needing(self, problem: Problem, test: Test) -> Reason? {
  if not @duties.has(test.number) { return none }
  if @duties.size <= @group.min_tests { return :min_tests(@group.name, @group.min_tests) }

  solution = try problem.solutions.first_where(solution => {
    solution.is_known_wrong()
      and is_caught(solution.name, test)
      and @holders[:catches(solution.name)] <= @group.min_catches
  })

  :min_catches(@group.name, @group.min_catches, solution.name)
}

fn Roster.release(edit self, number: Int) {
  for duty in @duties.swap_remove(number) else [] { @holders[duty] -= 1 }
}

// The extremes are kept for the sake of wrong solutions that nobody has written yet.
fn duties_of(problem: Problem, test: Test, ranges: Map<Name, (Int, Int)>) -> List<Duty> {
  var duties = List<Duty>()
  for solution in problem.solutions {
    if is_caught(solution.name, test) { duties.push(:catches(solution.name)) }
  }

  for measure, size in test.all_sizes() {
    (low, high) = ranges[measure]
    if size == high { duties.push(:largest(measure)) }
    if size == low { duties.push(:smallest(measure)) }
  }

  duties
}

// ## Terms for claims

spec fn has_a_catch(problem: Problem) -> Bool {
  any solution in problem.solutions {
    solution.kind is :wrong | :slow and any test in problem.tests {
      test.results.get(solution.name) is some(verdict)
        and verdict is not :accepted
        and any group in problem.groups { test.belongs_to(group) }
    }
  }
}

spec fn widened(range: (Int, Int)?, declared: Amount?) -> (Int, Int)? {
  size = declared else return range
  (low, high) = range else (size, size)
  (min(low, size), max(high, size))
}

spec fn has_size(group: Group, tests: [Test], measure: Name, size: Int) -> Bool {
  any test in tests {
    test.belongs_to(group) and test.size_of(measure) is some(own) and own == size
  }
}

spec fn are_ranges(ranges: Map<Name, (Int, Int)>, group: Group, tests: [Test]) -> Bool {
  (every measure, range in ranges {
    has_size(group, tests, measure, range.0) and has_size(group, tests, measure, range.1)
  })
    and (every test in tests {
      every measure: Name {
        if test.belongs_to(group) and test.size_of(measure) is some(size) {
          ranges.get(measure) is some(range) and range.0 <= size <= range.1
        }
      }
    })
}

spec fn spans(group: Group, kept: [Test], tests: [Test]) -> Bool {
  every test in tests {
    every measure: Name {
      if test.belongs_to(group) and test.size_of(measure) is some(size) {
        (any other in kept {
          other.belongs_to(group) and other.size_of(measure) is some(low) and low <= size
        })
          and (any other in kept {
            other.belongs_to(group) and other.size_of(measure) is some(high) and high >= size
          })
      }
    }
  }
}
