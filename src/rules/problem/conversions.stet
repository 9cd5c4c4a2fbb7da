// Converting a test's line ends. If another test has the converted input already, that one is the
// *twin*, which stays. The converted test is then the *copy*, which goes. The code calls it `gone`,
// since `copy` is a keyword.
part of problem

pub data Conversion {
  is_new_input: Bool,     // No test had the converted input, so it has to be saved.
  run_again: List<Name>,  // The solutions whose failures now count for an input they didn't run on.
}

// Gives a test the digest and length that its input has with Unix line ends. If another test has
// that input already, the two become one.
pub fn Problem.convert(
  edit self,
  number: Int,
  digest: Str,
  bytes: Amount,
  allow_gains: Bool,
) -> Conversion {
  claim if succeeds { (old self).has_test(number) } else { identical(self, old self) }
  claim if succeeds {
    result.is_new_input == every test in old @tests { test.digest != digest }
  }

  // No coach's filing of this input is undone, whichever kind of line end it had.
  claim every earlier in old @tests {
    every now in @tests {
      if succeeds
          and now.digest == digest
          and (earlier.number == number or earlier.digest == digest) {
        honors_filing(now, earlier, @groups)
      }
    }
  }

  // With nothing to convert, nothing changes.
  claim every test in old @tests {
    if test.number == number and test.digest == digest { succeeds and identical(self, old self) }
  }

  // With no twin it's a refiling, which changes only the test's digest and length.
  claim if (old self).has_test(number) and every test in old @tests { test.digest != digest } {
    if succeeds {
      changes_only(number, old self, self)
        and (allow_gains or keeps_guard(old self, self))
        and every at, test in old @tests {
          if test.number == number { identical(@tests[at], Test { ..test, digest, bytes }) }
        }
    } else {
      not allow_gains and fails :refiling_overshoots(_) | :refiling_might_overshoot(_)
    }
  }

  // With a twin it's a deletion, and `allow_gains` doesn't loosen the guard on that.
  claim every at, gone in old @tests {
    every twin_at, twin in old @tests {
      if succeeds and gone.number == number and twin.digest == digest and at != twin_at {
        is_folded(old self, self, at, twin_at)
          and keeps_strength(old self, self, number, twin.number)
          and (allow_gains or keeps_pooled_ranges(old self, self, at, twin_at))
      }
    }
  }

  at = @position_of(number)
  if @tests[at].digest == digest { return Conversion { is_new_input: false, run_again: [] } }

  caught = caught_by(@tests[at])
  if @tests.find_where(test => test.digest == digest) is some(twin_at) {
    run_again = caught.filter(solution => not @tests[twin_at].results.has(solution))
    @fold_into_twin(at, twin_at, allow_gains)
    return Conversion { is_new_input: false, run_again }
  }

  var tests = copy @tests
  tests[at].digest = digest
  tests[at].bytes = bytes
  @refile(Problem { ..self, tests }, allow_gains)
  Conversion { is_new_input: true, run_again: caught }
}

// The solutions that have a recorded failure on the test, in the order of their names' bytes.
fn caught_by(test: Test) -> List<Name> {
  test.results.keys().filter(solution => scoring.is_caught(solution, test)).sorted()
}

// This merges two tests, deletes one and may refile the other, so it has the guards of all three.
fn Problem.fold_into_twin(edit self, at: Int, twin_at: Int, allow_gains: Bool) {
  proved require 0 <= at < @tests.size and 0 <= twin_at < @tests.size and at != twin_at

  claim if fails { identical(self, old self) }
  claim if succeeds {
    is_folded(old self, self, at, twin_at) and (old @tests)[at].pin is none
  }

  claim if succeeds {
    keeps_strength(old self, self, (old @tests)[at].number, (old @tests)[twin_at].number)
      and (allow_gains or keeps_pooled_ranges(old self, self, at, twin_at))
  }

  (gone, twin) = (@tests[at], @tests[twin_at])
  combined = absorb_copy(twin, gone, @groups)
  var kept = copy @tests
  kept[twin_at] = combined
  _ = kept.remove(at)

  // A group that holds the twin still has this input, so it loses no catch, known or not.
  exposed = @groups.filter(group => not combined.belongs_to(group))
  deletion_guard.check(self, [copy gone], kept, exposed)

  // The copy's sizes may bring the twin into a group, which can raise the bottom of a range. The
  // results of both count on both sides, so that only the change of filing is judged.
  //
  // The other half of the guard on refiling is about tests that leave a group, and isn't needed.
  // The twin leaves none, and in each that the copy leaves, either the twin stands in for it or the
  // guard on deletions has been stricter. So no true score rises, as is proved below.
  var pooled = copy @tests
  pooled[at].results = combined.results
  pooled[twin_at].results = combined.results
  folded = Problem { ..self, tests: kept }
  if not allow_gains {
    refiling_guard.check_ranges(Problem { ..self, tests: pooled }, folded)
  }

  prove every solution in @solutions {
    every failed: List<Int> {
      if solution.is_known_wrong()
          and is_possible(failed, solution.name, @tests)
          and failed.has(gone.number) == failed.has(twin.number) {
        judged(failed, @groups, folded.tests) <= judged(failed, @groups, @tests)
      }
    }
  } by {
    folding_is_no_gain(self, folded, at, twin_at, solution.name, failed)
  }

  self = folded
}

// The twin, with all that's known about its copy, unless the two disagree in that. As in a merge,
// "ours" is the test that stays, so that's the twin, and "theirs" is the copy.
fn absorb_copy(twin: Test, gone: Test, groups: [Group]) -> Test {
  claim if succeeds and gone.pin is none { stands_for_both(result, twin, gone, groups) }

  conflicts = merging.conflicts_between(twin, gone)
  if not conflicts.is_empty() { fail Refusal.twin_disagrees(conflicts) }

  barred =
    groups.filter(group => twin.kept_out_of.has(group.name) or gone.kept_out_of.has(group.name))
  disputed = barred.filter(group => twin.belongs_to(group) or gone.belongs_to(group))
  if not disputed.is_empty() {
    fail Refusal.filed_differently(gone.number, twin.number, filing.names_of(disputed))
  }

  Test { ..merging.combine(twin, gone, Review {}), kept_out_of: filing.names_of(barred) }
}

// ## Terms for claims

// `now` stays out of each group that `earlier` was kept out of, and isn't kept out of any that it
// was in.
spec fn honors_filing(now: Test, earlier: Test, groups: [Group]) -> Bool {
  every group in groups {
    if earlier.kept_out_of.has(group.name) {
      now.kept_out_of.has(group.name) and not now.belongs_to(group)
    } else {
      not (earlier.belongs_to(group) and now.kept_out_of.has(group.name))
    }
  }
}

// The test at `at` has gone, its twin has every result, size and filing of both, and nothing else
// changed.
spec fn is_folded(before: Problem, after: Problem, at: Int, twin_at: Int) -> Bool {
  identical(after, Problem { ..before, tests: after.tests })
    and after.tests.size == before.tests.size - 1
    and every now, test in after.tests {
      was = if now < at { now } else { now + 1 }
      if was == twin_at {
        stands_for_both(test, before.tests[twin_at], before.tests[at], before.groups)
      } else {
        identical(test, before.tests[was])
      }
    }
}

// It has the very value that either had, so the two can't have disagreed.
spec fn stands_for_both(combined: Test, twin: Test, gone: Test, groups: [Group]) -> Bool {
  identical(combined, Test {
    ..twin,
    sizes: combined.sizes,
    results: combined.results,
    kept_out_of: combined.kept_out_of,
  })
    and honors_filing(combined, twin, groups)
    and honors_filing(combined, gone, groups)
    and (every name in combined.kept_out_of {
      twin.kept_out_of.has(name) or gone.kept_out_of.has(name)
    })
    and every name: Name {
      (twin.results.has(name) or combined.results.get(name) == gone.results.get(name))
        and (twin.sizes.has(name) or combined.sizes.get(name) == gone.sizes.get(name))
        and (not twin.results.has(name) or combined.results.get(name) == twin.results.get(name))
        and (not gone.results.has(name) or combined.results.get(name) == gone.results.get(name))
        and (not twin.sizes.has(name) or combined.sizes.get(name) == twin.sizes.get(name))
        and (not gone.sizes.has(name) or combined.sizes.get(name) == gone.sizes.get(name))
    }
}

// No margin is broken, and no known wrong solution gains a point, whatever its missing results are,
// so long as it does the same on the two tests with these numbers.
spec fn keeps_strength(before: Problem, after: Problem, gone: Int, twin: Int) -> Bool {
  margins.are_kept(before.solutions, before.groups, before.tests, after.tests)
    and every solution in before.solutions {
      every failed: List<Int> {
        if solution.is_known_wrong()
            and is_possible(failed, solution.name, before.tests)
            and failed.has(gone) == failed.has(twin) {
          judged(failed, before.groups, after.tests) <= judged(failed, before.groups, before.tests)
        }
      }
    }
}

// The guard on refiling holds, if both tests are taken to have had the twin's new results.
spec fn keeps_pooled_ranges(before: Problem, after: Problem, at: Int, twin_at: Int) -> Bool {
  results = after.tests[if twin_at < at { twin_at } else { twin_at - 1 }].results
  any pooled: Problem {
    identical(pooled, Problem { ..before, tests: pooled.tests })
      and pooled.tests.size == before.tests.size
      and (every i, test in before.tests {
        identical(
          pooled.tests[i],
          if i == at or i == twin_at { Test { ..test, results } } else { test },
        )
      })
      and keeps_ranges(pooled, after)
  }
}
