// Merging another problem into this one. merging.stet combines the tests and the solutions.
part of problem

// Takes in the source's tests and solutions, which are filed and scored by this problem's groups.
pub fn Problem.merge(edit self, source: Problem, review: Review, allow_gains: Bool) {
  // When it's refused, and that it then changes nothing.
  claim if merging.is_reviewed(old @tests, source.tests, review)
      and merging.agree_on_kinds(old @solutions, source.solutions) {
    succeeds
      or (not allow_gains
        and merging.takes_a_disputed_size(old @tests, source.tests, review)
        and fails :refiling_overshoots(_) | :refiling_might_overshoot(_))
  } else {
    fails :needs_review(_) | :disputed_solution(_)
  }

  claim if fails { identical(self, old self) }

  // The sizes that it changes are held to the same guard as those that are set directly.
  claim if succeeds and not allow_gains {
    any unrefiled: Problem {
      is_unrefiled(unrefiled, self, old @tests) and keeps_guard(unrefiled, self)
    }
  }

  // Exactly what the merged problem is.
  claim identical(@groups, old @groups)
  claim if succeeds {
    merging.is_merged(@tests, old @tests, source.tests, review, BothGroups {
      ours: @groups,
      theirs: source.groups,
    })
  }

  claim if succeeds {
    merging.has_solutions_of_both(@solutions, old @solutions, source.solutions)
  }

  // Each claim from here on states a rule independently. They overlap with those above on
  // purpose, to catch a mistake that the code and its exact description both had.

  // Rule: no test or result is lost, but for a result that the review decided against.
  claim if succeeds { merging.keeps_ours(@tests, old @tests, source.tests, review) }
  claim if succeeds {
    merging.keeps_theirs(@tests, old @tests, source.tests, review)
  }

  // Rule: a solution that either problem knew to be wrong is still guarded.
  claim if succeeds {
    merging.keeps_wrong(@solutions, old @solutions)
      and merging.keeps_wrong(@solutions, source.solutions)
  }

  // Rule: none of the source's pins is lost. Problem's own claims cover ours.
  claim if succeeds {
    every their_test in source.tests {
      their_test.pin is none
        or any test in @tests { test.digest == their_test.digest and test.pin is not none }
    }
  }

  // Rule: a test that it adds is withdrawn exactly if it was in the source.
  claim every at in (old @tests).size..@tests.size {
    every their_test in source.tests {
      if their_test.digest == @tests[at].digest {
        @tests[at].is_withdrawn(@groups) == their_test.is_withdrawn(source.groups)
      }
    }
  }

  // Rule: unless its review takes the source's side, no test leaves a group, and no solution could
  // earn more than it could before.
  claim if review.keep_theirs.is_empty() {
    every at, test in old @tests {
      every group in @groups {
        if test.belongs_to(group) { @tests[at].belongs_to(group) }
      }
    }
  }

  claim if review.keep_theirs.is_empty() {
    every solution: Name { @score(solution).most <= (old self).score(solution).most }
  }

  solutions = merging.merge_solutions(@solutions, source.solutions)
  groups = BothGroups { ours: @groups, theirs: source.groups }
  tests = merging.merge_tests(@tests, source.tests, review, groups, @next_number)
  next_number = @next_number + (tests.size - @tests.size)
  merged = Problem { groups: @groups, tests, solutions, next_number }
  check_sizes_taken(merged, @tests, allow_gains)
  self = merged

  // These three are only steps, which the proof of the last rule needs. Each catch stays, and stays
  // in its groups, so a solution still fails each group that it did.
  prove if review.keep_theirs.is_empty() {
    every at, test in old @tests {
      every solution: Name {
        if scoring.is_caught(solution, test) { scoring.is_caught(solution, @tests[at]) }
      }
    }
  }

  prove if review.keep_theirs.is_empty() {
    every at, test in old @tests {
      every group in @groups {
        if test.belongs_to(group) { @tests[at].belongs_to(group) }
      }
    }
  }

  prove if review.keep_theirs.is_empty() {
    every solution: Name {
      every group in @groups {
        if scoring.outcome(solution, group, old @tests) is :failed {
          scoring.outcome(solution, group, @tests) is :failed
        }
      }
    }
  }
}

// Taking the source's sizes is a refiling. Its tests, solutions and results count on both sides of
// that, so only the sizes are judged.
fn check_sizes_taken(merged: Problem, ours: [Test], allow_gains: Bool) {
  require ours.size <= merged.tests.size

  claim if succeeds and not allow_gains {
    any unrefiled: Problem {
      is_unrefiled(unrefiled, merged, ours) and keeps_guard(unrefiled, merged)
    }
  }

  claim succeeds
    or (not allow_gains
      and merging.changes_a_size(merged.tests, ours)
      and fails :refiling_overshoots(_) | :refiling_might_overshoot(_))

  if not merging.changes_a_size(merged.tests, ours) { return }

  var unrefiled = Problem { ..merged, tests: merging.with_our_sizes(merged.tests, ours) }
  unrefiled.refile(merged, allow_gains)
}

// ## Terms for claims

// `unrefiled` is the merged problem, except that each size that we had declared is as it was.
spec fn is_unrefiled(unrefiled: Problem, merged: Problem, ours: [Test]) -> Bool {
  identical(unrefiled, Problem { ..merged, tests: unrefiled.tests })
    and merging.has_our_sizes(unrefiled.tests, merged.tests, ours)
}
