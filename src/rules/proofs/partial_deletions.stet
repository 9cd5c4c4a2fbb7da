// Why tests that can be deleted together can also be deleted a few at a time.
part of problem

proof fn fewer_open_no_more(
  name: Name,
  group: Group,
  tests: [Test],
  gone: Set<Int>,
  few: Set<Int>,
) {
  require gone.has_all(few)
  require deletion_guard.opens(
    name,
    group,
    tests.filter(test => few.has(test.number)),
    tests.filter(test => not few.has(test.number)),
  )

  claim deletion_guard.opens(
    name,
    group,
    tests.filter(test => gone.has(test.number)),
    tests.filter(test => not gone.has(test.number)),
  )
}

proof fn fewer_leave_more(problem: Problem, group: Group, gone: Set<Int>, few: Set<Int>) {
  require gone.has_all(few)

  claim margins.size_of(group, problem.kept(gone)) <= margins.size_of(group, problem.kept(few))
  claim every name: Name {
    margins.catches_of(name, group, problem.kept(gone))
      <= margins.catches_of(name, group, problem.kept(few))
  }
}

pub proof fn any_few_can_go(problem: Problem, gone: Set<Int>, few: Set<Int>) {
  require problem.can_delete(gone) and gone.has_all(few)

  claim problem.can_delete(few)

  gains_are_openings(problem, gone)
  deleted = problem.tests.filter(test => few.has(test.number))
  prove every solution in problem.solutions {
    every group in problem.groups {
      if solution.is_known_wrong()
          and deletion_guard.opens(solution.name, group, deleted, problem.kept(few)) {
        opens_a_group(problem, gone)
      }
    }
  } by {
    fewer_open_no_more(solution.name, group, problem.tests, gone, few)
  }

  prove every group in problem.groups {
    margins.are_kept(problem.solutions, [group], problem.tests, problem.kept(few))
  } by {
    fewer_leave_more(problem, group, gone, few)
  }
}

proof fn two_goes_leave_the_same(tests: [Test], gone: Set<Int>, few: Set<Int>, rest: Set<Int>) {
  require every number: Int { gone.has(number) == (few.has(number) or rest.has(number)) }

  claim identical(
    tests.filter(test => not few.has(test.number)).filter(test => not rest.has(test.number)),
    tests.filter(test => not gone.has(test.number)),
  )
}

proof fn the_rest_keep_margins(problem: Problem, few: Set<Int>, kept: [Test]) {
  require margins.are_kept(problem.solutions, problem.groups, problem.tests, kept)

  claim margins.are_kept(problem.solutions, problem.groups, problem.kept(few), kept)
}

// With `any_few_can_go`, this covers any number of deletions in a row.
pub proof fn the_rest_can_go_later(before: Problem, after: Problem, gone: Set<Int>, few: Set<Int>) {
  require before.can_delete(gone) and gone.has_all(few)
  require identical(after, Problem { ..before, tests: after.tests })
  require identical(after.tests, before.kept(few))

  claim after.can_delete(gone.difference(few))

  rest = gone.difference(few)
  two_goes_leave_the_same(before.tests, gone, few, rest)
  prove identical(after.kept(rest), before.kept(gone))
  gains_are_openings(before, gone)
  prove not opens_a_group(after, rest)
  gains_are_openings(after, rest)
  the_rest_keep_margins(before, few, before.kept(gone))
}
