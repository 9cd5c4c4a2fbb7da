// One problem's test set, and every way in which it can change.
part problem/additions, problem/pins, problem/refilings, problem/solutions
part proofs/conversions, proofs/deletions, proofs/partial_deletions

import json { Json }
import ./filing { Amount, Group, Pin, Sizes, Test, bytes_measure }
import ./deletion_guard
import ./margins
import ./merging { BothGroups, Review }
import ./names { Name }
import ./quotas
import ./refiling_guard { hides_no_gain, keeps_guard, keeps_ranges }
import ./refusal { Refusal }
import ./scoring { Rescored, Score, Solution, Verdict, is_possible, judged }

pub type Problem {
  pub readonly groups: List<Group>,
  pub readonly tests: List<Test> = [],
  pub readonly solutions: List<Solution> = [],
  pub readonly next_number: Int = 1,
}
  claim @groups.sum(group => group.points) == 100
  claim filing.has_distinct_names(@groups)
  claim scoring.has_no_namesakes(@solutions)
  claim filing.is_numbered(@tests, @next_number)
  claim filing.has_no_twins(@tests)

  // No number is used twice, so an old one can't hit a new test.
  claim every pub method { reuses_no_number(old self, self) }

  // A number stands for one input, until that's converted.
  claim every pub method except [convert] { keeps_inputs(old self, self) }

  // There's no way for a test to go but the two that are guarded.
  claim every pub method except [delete_tests, convert] { keeps_tests(old self, self) }

  // Not even those take a pinned test, and there's only one way for a pin to go.
  claim every pub method except [unpin] { keeps_pins(old self, self) }

  // There's only one way back into a group for a withdrawn test.
  claim every pub method except [file_by_hand] { keeps_withdrawn(old self, self) }

  // Nor can a test be refiled, except by the methods that claim to keep the guard on that.
  claim every pub method except [
    delete_tests,
    set_groups,
    set_sizes,
    file_by_hand,
    merge,
    convert,
  ] { refiles_nothing(old self, self) }

// Each test either had its number before, or has one that was never given out.
pub spec fn reuses_no_number(before: Problem, after: Problem) -> Bool {
  after.next_number >= before.next_number and every test in after.tests {
    test.number >= before.next_number
      or any earlier in before.tests { earlier.number == test.number }
  }
}

pub spec fn keeps_inputs(before: Problem, after: Problem) -> Bool {
  every test in after.tests {
    every earlier in before.tests {
      earlier.number != test.number
        or (earlier.digest == test.digest and earlier.bytes == test.bytes)
    }
  }
}

// The groups are the same, each test, pin and solution is still there, and if a test's sizes or
// filing have changed, the guard on refiling held.
pub spec fn needs_no_author(before: Problem, after: Problem) -> Bool {
  after.groups == before.groups
    and keeps_tests(before, after)
    and keeps_pins(before, after)
    and (every solution in before.solutions { after.solutions.has(solution) })
    and (keeps_guard(before, after)
      or every at, test in before.tests { is_filed_alike(test, after.tests[at]) })
}

// Each test that was pinned is still there and still pinned, though its reason may be new.
pub spec fn keeps_pins(before: Problem, after: Problem) -> Bool {
  every test in before.tests {
    test.pin is none
      or any kept in after.tests { kept.number == test.number and kept.pin is not none }
  }
}

// Each test that was withdrawn is still withdrawn and in no group, unless it has been deleted.
pub spec fn keeps_withdrawn(before: Problem, after: Problem) -> Bool {
  every test in before.tests {
    every kept in after.tests {
      if kept.number == test.number and test.is_withdrawn(before.groups) {
        kept.is_withdrawn(after.groups)
          and every group in after.groups { not kept.belongs_to(group) }
      }
    }
  }
}

spec fn keeps_tests(before: Problem, after: Problem) -> Bool {
  after.tests.size >= before.tests.size
    and every at, test in before.tests { after.tests[at].number == test.number }
}

spec fn refiles_nothing(before: Problem, after: Problem) -> Bool {
  after.groups == before.groups
    and after.tests.size >= before.tests.size
    and every at, test in before.tests { is_filed_alike(test, after.tests[at]) }
}

spec fn is_filed_alike(before: Test, after: Test) -> Bool {
  identical(after, Test { ..before, results: after.results, pin: after.pin })
}

pub fn Problem.new() -> Problem { Problem { groups: [Group { name: "all", points: 100 }] } }

// Puts a saved problem back together.
pub fn Problem.restore(
  take groups: List<Group>,
  take tests: List<Test>,
  take solutions: List<Solution>,
  next_number: Int,
) -> Problem {
  require groups.sum(group => group.points) == 100
  require every j in 0..groups.size {
    every i in 0..j { groups[i].name != groups[j].name }
  }

  require every j in 0..solutions.size {
    every i in 0..j { solutions[i].name != solutions[j].name }
  }

  require every j in 0..tests.size {
    tests[j].number < next_number and every i in 0..j {
      tests[i].number < tests[j].number and tests[i].digest != tests[j].digest
    }
  }

  Problem { groups, tests, solutions, next_number }
}

// ## Scores

pub fn Problem.score(self, solution: Name) -> Score { scoring.score(solution, @groups, @tests) }

pub fn Problem.rescore(self, solution: Solution, after: Problem) -> Rescored {
  Rescored {
    solution: solution.name,
    expected: solution.expected,
    before: @score(solution.name),
    after: after.score(solution.name),
  }
}

// ## Tests

spec fn Problem.has_test(self, number: Int) -> Bool {
  any test in @tests { test.number == number }
}

// Nothing differs between the two problems but the test with this number.
spec fn changes_only(number: Int, before: Problem, after: Problem) -> Bool {
  identical(after.groups, before.groups)
    and identical(after.solutions, before.solutions)
    and after.next_number == before.next_number
    and after.tests.size == before.tests.size
    and every at, test in before.tests { test.number == number or identical(after.tests[at], test) }
}

pub fn Problem.position_of(self, number: Int) -> Int {
  @tests.find_where(test => test.number == number) else fail Refusal.no_such_test(number)
}

spec fn could_gain(problem: Problem, gone: Set<Int>) -> Bool {
  kept = problem.tests.filter(test => not gone.has(test.number))
  any solution in problem.solutions {
    solution.is_known_wrong() and any failed: List<Int> {
      is_possible(failed, solution.name, problem.tests)
        and judged(failed, problem.groups, kept) > judged(failed, problem.groups, problem.tests)
    }
  }
}

pub spec fn Problem.can_delete(self, numbers: Set<Int>) -> Bool {
  (every number in numbers { @has_test(number) })
    and (every test in @tests { test.pin is none or not numbers.has(test.number) })
    and not could_gain(self, numbers)
    and margins.are_kept(
      @solutions,
      @groups,
      @tests,
      @tests.filter(test => not numbers.has(test.number)),
    )
}

// The tests are judged together, since two that can each go may not both go.
pub fn Problem.delete_tests(edit self, numbers: Set<Int>) {
  // No known wrong solution gains a point, whatever its missing results turn out to be.
  claim every solution in @solutions {
    every failed: List<Int> {
      if solution.is_known_wrong() and is_possible(failed, solution.name, old @tests) {
        judged(failed, @groups, @tests) <= judged(failed, @groups, old @tests)
      }
    }
  }

  // No group's tests or catches are lowered to below its margin.
  claim margins.are_kept(@solutions, @groups, old @tests, @tests)

  // It's only refused over a missing test, a pin, a margin, or a gain that really could happen.
  claim succeeds == (old self).can_delete(numbers)

  // Just the tests that were named go, or else none does.
  claim if succeeds {
    identical(@tests, (old @tests).filter(test => not numbers.has(test.number)))
  }

  claim if fails { identical(self, old self) }
  claim identical(self, Problem { ..old self, tests: @tests })

  for number in numbers { _ = @position_of(number) }
  deleted = @tests.filter(test => numbers.has(test.number))
  kept = @tests.filter(test => not numbers.has(test.number))
  proof gains_are_openings(self, numbers)
  deletion_guard.check(self, deleted, kept, @groups)
  @tests = kept
}

// ## Converting

// The test at `at` has gone, its twin has every result, size and filing of both, and nothing else
// changed.
spec fn is_folded(before: Problem, after: Problem, at: Int, twin_at: Int) -> Bool {
  identical(after, Problem { ..before, tests: after.tests })
    and after.tests.size == before.tests.size - 1
    and every now, test in after.tests {
      was = if now < at { now } else { now + 1 }
      if was == twin_at {
        stands_for_both(test, before.tests[twin_at], before.tests[at], before.groups)
      } else {
        identical(test, before.tests[was])
      }
    }
}

// It has the very value that either had, so the two can't have disagreed.
spec fn stands_for_both(combined: Test, twin: Test, gone: Test, groups: [Group]) -> Bool {
  identical(combined, Test {
    ..twin,
    sizes: combined.sizes,
    results: combined.results,
    kept_out_of: combined.kept_out_of,
  })
    and honors_filing(combined, twin, groups)
    and honors_filing(combined, gone, groups)
    and (every name in combined.kept_out_of {
      twin.kept_out_of.has(name) or gone.kept_out_of.has(name)
    })
    and every name: Name {
      (twin.results.has(name) or combined.results.get(name) == gone.results.get(name))
        and (twin.sizes.has(name) or combined.sizes.get(name) == gone.sizes.get(name))
        and (not twin.results.has(name) or combined.results.get(name) == twin.results.get(name))
        and (not gone.results.has(name) or combined.results.get(name) == gone.results.get(name))
        and (not twin.sizes.has(name) or combined.sizes.get(name) == twin.sizes.get(name))
        and (not gone.sizes.has(name) or combined.sizes.get(name) == gone.sizes.get(name))
    }
}

// No margin is broken, and no known wrong solution gains a point, whatever its missing results are,
// so long as it does the same on the two tests with these numbers.
spec fn keeps_strength(before: Problem, after: Problem, gone: Int, twin: Int) -> Bool {
  margins.are_kept(before.solutions, before.groups, before.tests, after.tests)
    and every solution in before.solutions {
      every failed: List<Int> {
        if solution.is_known_wrong()
            and is_possible(failed, solution.name, before.tests)
            and failed.has(gone) == failed.has(twin) {
          judged(failed, before.groups, after.tests) <= judged(failed, before.groups, before.tests)
        }
      }
    }
}

// The guard on refiling holds, if both tests are taken to have had the twin's new results.
spec fn keeps_pooled_ranges(before: Problem, after: Problem, at: Int, twin_at: Int) -> Bool {
  results = after.tests[if twin_at < at { twin_at } else { twin_at - 1 }].results
  any pooled: Problem {
    identical(pooled, Problem { ..before, tests: pooled.tests })
      and pooled.tests.size == before.tests.size
      and (every i, test in before.tests {
        identical(
          pooled.tests[i],
          if i == at or i == twin_at { Test { ..test, results } } else { test },
        )
      })
      and keeps_ranges(pooled, after)
  }
}

// `now` stays out of each group that `earlier` was kept out of, and isn't kept out of any that it
// was in.
spec fn honors_filing(now: Test, earlier: Test, groups: [Group]) -> Bool {
  every group in groups {
    if earlier.kept_out_of.has(group.name) {
      now.kept_out_of.has(group.name) and not now.belongs_to(group)
    } else {
      not (earlier.belongs_to(group) and now.kept_out_of.has(group.name))
    }
  }
}

// Gives a test the digest and length that its input has with Unix line ends. If another test has
// that input already, the two become one.
pub fn Problem.convert(edit self, number: Int, digest: Str, bytes: Amount, allow_gains: Bool) {
  claim if succeeds { (old self).has_test(number) } else { identical(self, old self) }

  // No coach's filing of this input is undone, whichever kind of line end it had.
  claim every earlier in old @tests {
    every now in @tests {
      if succeeds
          and now.digest == digest
          and (earlier.number == number or earlier.digest == digest) {
        honors_filing(now, earlier, @groups)
      }
    }
  }

  // With nothing to convert, nothing changes.
  claim every test in old @tests {
    if test.number == number and test.digest == digest { succeeds and identical(self, old self) }
  }

  // With no twin it's a refiling, which changes only the test's digest and length.
  claim if (old self).has_test(number) and every test in old @tests { test.digest != digest } {
    if succeeds {
      changes_only(number, old self, self)
        and (allow_gains or keeps_guard(old self, self))
        and every at, test in old @tests {
          if test.number == number { identical(@tests[at], Test { ..test, digest, bytes }) }
        }
    } else {
      not allow_gains and fails :overshoots(_) | :might_overshoot(_)
    }
  }

  // With a twin it's a deletion, and `allow_gains` doesn't loosen the guard on that.
  claim every at, gone in old @tests {
    every twin_at, twin in old @tests {
      if succeeds and gone.number == number and twin.digest == digest and at != twin_at {
        is_folded(old self, self, at, twin_at)
          and keeps_strength(old self, self, number, twin.number)
          and (allow_gains or keeps_pooled_ranges(old self, self, at, twin_at))
      }
    }
  }

  at = @position_of(number)
  if @tests[at].digest == digest { return }
  if @tests.find_where(test => test.digest == digest) is some(twin_at) {
    return @fold_into_twin(at, twin_at, allow_gains)
  }

  var tests = copy @tests
  tests[at].digest = digest
  tests[at].bytes = bytes
  @refile(Problem { ..self, tests }, allow_gains)
}

// The solutions whose failures on `test` would count for this other input once it's converted,
// though they weren't recorded there. A test with nothing to convert is its own twin, so has none.
pub fn Problem.carried_failures(self, test: Test, digest: Str) -> List<Name> {
  twin = @tests.first_where(other => other.digest == digest)
  test.results.keys()
    .filter(solution => scoring.is_caught(solution, test))
    .filter(solution => not (twin is some(found) and found.results.has(solution)))
    .sorted()
}

// The twin, with all that's known about its copy, unless the two disagree in that.
fn combine_twins(twin: Test, gone: Test, groups: [Group]) -> Test {
  claim if succeeds and gone.pin is none { stands_for_both(result, twin, gone, groups) }

  conflicts = merging.conflicts_between(twin, gone)
  if not conflicts.is_empty() { fail Refusal.twin_disagrees(conflicts) }

  barred =
    groups.filter(group => twin.kept_out_of.has(group.name) or gone.kept_out_of.has(group.name))
  disputed = barred.filter(group => twin.belongs_to(group) or gone.belongs_to(group))
  if not disputed.is_empty() {
    fail Refusal.filed_differently(gone.number, twin.number, filing.names_of(disputed))
  }

  Test { ..merging.combine(twin, gone, Review {}), kept_out_of: filing.names_of(barred) }
}

// This merges two tests, deletes one and may refile the other, so it has the guards of all three.
fn Problem.fold_into_twin(edit self, at: Int, twin_at: Int, allow_gains: Bool) {
  proved require 0 <= at < @tests.size and 0 <= twin_at < @tests.size and at != twin_at

  claim if fails { identical(self, old self) }
  claim if succeeds {
    is_folded(old self, self, at, twin_at) and (old @tests)[at].pin is none
  }

  claim if succeeds {
    keeps_strength(old self, self, (old @tests)[at].number, (old @tests)[twin_at].number)
      and (allow_gains or keeps_pooled_ranges(old self, self, at, twin_at))
  }

  (gone, twin) = (@tests[at], @tests[twin_at])
  combined = combine_twins(twin, gone, @groups)
  var kept = copy @tests
  kept[twin_at] = combined
  _ = kept.remove(at)

  // A group that holds the twin still has this input, so it loses no catch, known or not.
  exposed = @groups.filter(group => not combined.belongs_to(group))
  deletion_guard.check(self, [copy gone], kept, exposed)

  // The copy's sizes may bring the twin into a group, which can raise the bottom of a range. The
  // results of both count on both sides, so that only the change of filing is judged.
  //
  // The other half of the guard on refiling is about tests that leave a group, and isn't needed.
  // The twin leaves none, and in each that the copy leaves, either the twin stands in for it or the
  // guard on deletions has been stricter. So no true score rises, as is proved below.
  var pooled = copy @tests
  pooled[at].results = combined.results
  pooled[twin_at].results = combined.results
  folded = Problem { ..self, tests: kept }
  if not allow_gains {
    refiling_guard.check_ranges(Problem { ..self, tests: pooled }, folded)
  }

  prove every solution in @solutions {
    every failed: List<Int> {
      if solution.is_known_wrong()
          and is_possible(failed, solution.name, @tests)
          and failed.has(gone.number) == failed.has(twin.number) {
        judged(failed, @groups, folded.tests) <= judged(failed, @groups, @tests)
      }
    }
  } by {
    folding_is_no_gain(self, folded, at, twin_at, solution.name, failed)
  }

  self = folded
}

// ## Merging

// `unrefiled` is the merged problem, except that each size that we had declared is as it was.
spec fn is_unrefiled(unrefiled: Problem, merged: Problem, ours: [Test]) -> Bool {
  identical(unrefiled, Problem { ..merged, tests: unrefiled.tests })
    and merging.has_our_sizes(unrefiled.tests, merged.tests, ours)
}

// Taking the source's sizes is a refiling. Its tests, solutions and results count on both sides of
// that, so only the sizes are judged.
fn check_sizes_taken(merged: Problem, ours: [Test], allow_gains: Bool) {
  require ours.size <= merged.tests.size

  claim if succeeds and not allow_gains {
    any unrefiled: Problem {
      is_unrefiled(unrefiled, merged, ours) and keeps_guard(unrefiled, merged)
    }
  }

  claim succeeds
    or (not allow_gains
      and merging.changes_a_size(merged.tests, ours)
      and fails :overshoots(_) | :might_overshoot(_))

  if not merging.changes_a_size(merged.tests, ours) { return }

  var unrefiled = Problem { ..merged, tests: merging.with_our_sizes(merged.tests, ours) }
  unrefiled.refile(merged, allow_gains)
}

// Takes in the source's tests and solutions, which are filed and scored by this problem's groups.
pub fn Problem.merge(edit self, source: Problem, review: Review, allow_gains: Bool) {
  claim if merging.is_reviewed(old @tests, source.tests, review)
      and merging.agree_on_kinds(old @solutions, source.solutions) {
    succeeds
      or (not allow_gains
        and merging.takes_a_disputed_size(old @tests, source.tests, review)
        and fails :overshoots(_) | :might_overshoot(_))
  } else {
    fails :needs_review(_) | :disputed_solution(_)
  }

  // What the merged problem is.
  claim identical(@groups, old @groups)
  claim if succeeds {
    merging.is_merged(@tests, old @tests, source.tests, review, BothGroups {
      ours: @groups,
      theirs: source.groups,
    })
  }

  claim if succeeds {
    merging.has_solutions_of_both(@solutions, old @solutions, source.solutions)
  }

  // A test that it adds is withdrawn exactly if it was in the source.
  claim every at in (old @tests).size..@tests.size {
    every twin in source.tests {
      if twin.digest == @tests[at].digest {
        @tests[at].is_withdrawn(@groups) == twin.is_withdrawn(source.groups)
      }
    }
  }

  // The sizes that it changes are held to the same guard as those that are set directly.
  claim if succeeds and not allow_gains {
    any unrefiled: Problem {
      is_unrefiled(unrefiled, self, old @tests) and keeps_guard(unrefiled, self)
    }
  }

  // Unless its review takes the source's side, no test leaves a group, and no solution could earn
  // more than it could before.
  claim if review.keep_theirs.is_empty() {
    every at, test in old @tests {
      every group in @groups {
        if test.belongs_to(group) { @tests[at].belongs_to(group) }
      }
    }
  }

  claim if review.keep_theirs.is_empty() {
    every solution: Name { @score(solution).most <= (old self).score(solution).most }
  }

  // Nothing is lost.
  claim if succeeds { merging.keeps_ours(@tests, old @tests, source.tests, review) }
  claim if succeeds {
    merging.keeps_theirs(@tests, old @tests, source.tests, review)
  }

  claim if succeeds {
    every twin in source.tests {
      twin.pin is none or any test in @tests { test.digest == twin.digest and test.pin is not none }
    }
  }

  claim if succeeds {
    merging.keeps_wrong(@solutions, old @solutions)
      and merging.keeps_wrong(@solutions, source.solutions)
  }

  claim if fails { identical(self, old self) }

  solutions = merging.merge_solutions(@solutions, source.solutions)
  groups = BothGroups { ours: @groups, theirs: source.groups }
  tests = merging.merge_tests(@tests, source.tests, review, groups, @next_number)
  next_number = @next_number + (tests.size - @tests.size)
  merged = Problem { groups: @groups, tests, solutions, next_number }
  check_sizes_taken(merged, @tests, allow_gains)
  self = merged

  prove if review.keep_theirs.is_empty() {
    every at, test in old @tests {
      every solution: Name {
        if scoring.is_caught(solution, test) { scoring.is_caught(solution, @tests[at]) }
      }
    }
  }

  prove if review.keep_theirs.is_empty() {
    every at, test in old @tests {
      every group in @groups {
        if test.belongs_to(group) { @tests[at].belongs_to(group) }
      }
    }
  }

  prove if review.keep_theirs.is_empty() {
    every solution: Name {
      every group in @groups {
        if scoring.outcome(solution, group, old @tests) is :failed {
          scoring.outcome(solution, group, @tests) is :failed
        }
      }
    }
  }
}
