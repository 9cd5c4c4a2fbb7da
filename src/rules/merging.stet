// Combines two collections of tests. Ours is the one that's merged into, and theirs is the source.
// Where two tests have the same input, ours stays, and takes in what theirs knows.
import json { Json }
import ./filing { Amount, BothGroups, Test, has_distinct_inputs, is_numbered }
import ./names { Name }
import ./refusal { Refusal }
import ./scoring { Solution, Verdict, has_no_namesakes }

// ## Conflicts

// Two identical tests disagree. A conflict has both values, so a decision about it doesn't carry
// over if either is changed during the review.
pub type Conflict = verdict(VerdictConflict) | size(SizeConflict)
pub Conflict is Json { tag = :member("about") }

pub data VerdictConflict {
  test: Int,
  source_test: Int,
  solution: Name,
  ours: Verdict,
  theirs: Verdict,
}

pub data SizeConflict { test: Int, source_test: Int, measure: Name, ours: Amount, theirs: Amount }

// What two identical tests disagree on about this solution, if anything.
fn verdict_conflict(our_test: Test, their_test: Test, solution: Name) -> Conflict? {
  (ours, theirs) = (try our_test.results.get(solution), try their_test.results.get(solution))
  if ours == theirs { return none }
  :verdict(VerdictConflict {
    test: our_test.number,
    source_test: their_test.number,
    solution,
    ours,
    theirs,
  })
}

fn size_conflict(our_test: Test, their_test: Test, measure: Name) -> Conflict? {
  (ours, theirs) = (try our_test.sizes.get(measure), try their_test.sizes.get(measure))
  if ours == theirs { return none }
  :size(SizeConflict {
    test: our_test.number,
    source_test: their_test.number,
    measure,
    ours,
    theirs,
  })
}

pub fn conflicts_between(our_test: Test, their_test: Test) -> List<Conflict> {
  claim every conflict in result { is_between(conflict, our_test, their_test) }
  claim lists_differences(result, our_test, their_test)

  our_test.results.keys().filter_map(solution => verdict_conflict(our_test, their_test, solution))
    + our_test.sizes.keys().filter_map(measure => size_conflict(our_test, their_test, measure))
}

pub fn conflicts(ours: [Test], theirs: [Test]) -> List<Conflict> {
  claim every conflict in result {
    any our_test in ours {
      any their_test in theirs {
        our_test.digest == their_test.digest and is_between(conflict, our_test, their_test)
      }
    }
  }

  claim every our_test in ours {
    every their_test in theirs {
      if our_test.digest == their_test.digest { lists_differences(result, our_test, their_test) }
    }
  }

  ours.flat_map(our_test => theirs.flat_map(their_test => {
    if our_test.digest == their_test.digest { conflicts_between(our_test, their_test) } else { [] }
  }))
}

pub data Review is Json { keep_ours: Set<Conflict> = Set(), keep_theirs: Set<Conflict> = Set() }

// A conflict that's listed on both sides hasn't been decided.
pub fn Review.decides(self, conflict: Conflict) -> Bool {
  @keep_ours.has(conflict) != @keep_theirs.has(conflict)
}

// Leaves out decisions about conflicts that don't exist.
pub fn Review.only(self, found: [Conflict]) -> Review {
  Review {
    keep_ours: Set.of(found.filter(conflict => @keep_ours.has(conflict))),
    keep_theirs: Set.of(found.filter(conflict => @keep_theirs.has(conflict))),
  }
}

fn Review.prefers_theirs(self, found: Conflict?) -> Bool {
  found is some(conflict) and @keep_theirs.has(conflict)
}

fn check_review(ours: [Test], theirs: [Test], review: Review) {
  claim succeeds == is_reviewed(ours, theirs, review)
  claim succeeds or fails :needs_review(_)

  undecided = conflicts(ours, theirs).filter(conflict => not review.decides(conflict))
  if not undecided.is_empty() { fail Refusal.needs_review(undecided) }
}

// ## Combining

// Our test, with whatever only theirs knows, and their values where the review chose those.
pub fn combine(our_test: Test, their_test: Test, review: Review) -> Test {
  claim is_combined(result, our_test, their_test, review)

  var combined = copy our_test
  if our_test.pin is none { combined.pin = their_test.pin }
  for solution, theirs in their_test.results {
    invariant every name: Name {
      combined.results.get(name)
        == if not _rest.has(name) and takes_theirs(our_test, their_test, review, name) {
          their_test.results.get(name)
        } else {
          our_test.results.get(name)
        }
    }

    if not our_test.results.has(solution)
        or review.prefers_theirs(verdict_conflict(our_test, their_test, solution)) {
      combined.results[solution] = theirs
    }
  }

  for measure, theirs in their_test.sizes {
    invariant every name: Name {
      combined.sizes.get(name)
        == if not _rest.has(name) and takes_their_size(our_test, their_test, review, name) {
          their_test.sizes.get(name)
        } else {
          our_test.sizes.get(name)
        }
    }

    if not our_test.sizes.has(measure)
        or review.prefers_theirs(size_conflict(our_test, their_test, measure)) {
      combined.sizes[measure] = theirs
    }
  }

  combined
}

fn updated(our_test: Test, theirs: [Test], review: Review) -> Test {
  claim is_updated(result, our_test, theirs, review)

  their_test =
    theirs.first_where(other => other.digest == our_test.digest) else return copy our_test
  combine(our_test, their_test, review)
}

// The tests that only they have. withdrawing.stet says why this needs both problems' groups.
fn newcomers(ours: [Test], theirs: [Test], groups: BothGroups, next_number: Int) -> List<Test> {
  claim are_newcomers(result, ours, theirs, groups)

  unseen = theirs.filter(their_test => not ours.any(other => other.digest == their_test.digest))
  List.filled_by(unseen.size, at => {
    var added = Test { ..copy unseen[at], number: next_number + at }
    added.bring_over(groups)
    added
  })
}

// Returns our tests in their order, and then those that only they had, numbered from `next_number`.
pub fn merge_tests(
  ours: [Test],
  theirs: [Test],
  review: Review,
  groups: BothGroups,
  next_number: Int,
) -> List<Test> {
  claim succeeds == is_reviewed(ours, theirs, review)
  claim succeeds or fails :needs_review(_)
  claim if succeeds { is_merged(result, ours, theirs, review, groups) }
  claim if succeeds and has_distinct_inputs(ours) and has_distinct_inputs(theirs) {
    has_distinct_inputs(result)
  }

  claim if succeeds {
    every at in ours.size..result.size { result[at].number == next_number + at - ours.size }
  }

  check_review(ours, theirs, review)
  ours.map(test => updated(test, theirs, review)) + newcomers(ours, theirs, groups, next_number)
}

pub fn changes_a_size(merged: [Test], ours: [Test]) -> Bool {
  require ours.size <= merged.size

  any at, test in ours {
    test.sizes.any((measure, size) => merged[at].sizes.get(measure) != size)
  }
}

// What the merged tests would be if the review had kept our side in every conflict about a size.
pub fn with_our_sizes(merged: [Test], ours: [Test]) -> List<Test> {
  require ours.size <= merged.size
  claim has_our_sizes(result, merged, ours)

  List.filled_by(merged.size, at => {
    if at < ours.size { with_sizes_of(ours[at], merged[at]) } else { copy merged[at] }
  })
}

fn with_sizes_of(test: Test, merged: Test) -> Test {
  claim identical(result, Test { ..merged, sizes: result.sizes })
  claim every measure: Name {
    result.sizes.get(measure)
      == if test.sizes.has(measure) { test.sizes.get(measure) } else { merged.sizes.get(measure) }
  }

  var restored = copy merged
  for measure, size in test.sizes { restored.sizes[measure] = size }
  restored
}

// A name means the same solution in both. Where both have one, ours keeps its expected score.
pub fn merge_solutions(ours: [Solution], theirs: [Solution]) -> List<Solution> {
  claim if has_no_namesakes(ours) { succeeds == agree_on_kinds(ours, theirs) }
  claim if succeeds { has_solutions_of_both(result, ours, theirs) }
  claim if succeeds and has_no_namesakes(ours) and has_no_namesakes(theirs) {
    has_no_namesakes(result)
  }

  var merged = copy ours
  for solution in theirs {
    if ours.first_where(other => other.name == solution.name) is some(namesake) {
      if namesake.is_known_wrong() != solution.is_known_wrong() {
        fail Refusal.disputed_solution(solution.name)
      }
    } else {
      merged.push(solution)
    }
  }

  merged
}

// ## Terms for claims about when a merge is made, and what it makes

spec fn contradiction(
  our_test: Test,
  their_test: Test,
  solution: Name,
  ours: Verdict,
  theirs: Verdict,
) -> Conflict {
  :verdict(VerdictConflict {
    test: our_test.number,
    source_test: their_test.number,
    solution,
    ours,
    theirs,
  })
}

spec fn mismatch(
  our_test: Test,
  their_test: Test,
  measure: Name,
  ours: Amount,
  theirs: Amount,
) -> Conflict {
  :size(SizeConflict {
    test: our_test.number,
    source_test: their_test.number,
    measure,
    ours,
    theirs,
  })
}

// The two tests really do differ as the conflict says.
spec fn is_between(conflict: Conflict, our_test: Test, their_test: Test) -> Bool {
  match conflict {
    :verdict(about) => our_test.results.get(about.solution) == about.ours
      and their_test.results.get(about.solution) == about.theirs
      and about.ours != about.theirs
      and about.test == our_test.number
      and about.source_test == their_test.number
    :size(about) => our_test.sizes.get(about.measure) == about.ours
      and their_test.sizes.get(about.measure) == about.theirs
      and about.ours != about.theirs
      and about.test == our_test.number
      and about.source_test == their_test.number
  }
}

spec fn lists_differences(found: [Conflict], our_test: Test, their_test: Test) -> Bool {
  (every solution, ours in our_test.results {
    if their_test.results.get(solution) is some(theirs) and ours != theirs {
      found.has(contradiction(our_test, their_test, solution, ours, theirs))
    }
  })
    and (every measure, ours in our_test.sizes {
      if their_test.sizes.get(measure) is some(theirs) and ours != theirs {
        found.has(mismatch(our_test, their_test, measure, ours, theirs))
      }
    })
}

// The review picks exactly one side wherever these two tests differ, in a result or in a size.
spec fn is_pair_reviewed(our_test: Test, their_test: Test, review: Review) -> Bool {
  (every solution, ours in our_test.results {
    if their_test.results.get(solution) is some(theirs) and ours != theirs {
      review.keep_ours.has(contradiction(our_test, their_test, solution, ours, theirs))
        != review.keep_theirs.has(contradiction(our_test, their_test, solution, ours, theirs))
    }
  })
    and (every measure, ours in our_test.sizes {
      if their_test.sizes.get(measure) is some(theirs) and ours != theirs {
        review.keep_ours.has(mismatch(our_test, their_test, measure, ours, theirs))
          != review.keep_theirs.has(mismatch(our_test, their_test, measure, ours, theirs))
      }
    })
}

pub spec fn is_reviewed(ours: [Test], theirs: [Test], review: Review) -> Bool {
  every our_test in ours {
    every their_test in theirs {
      if our_test.digest == their_test.digest { is_pair_reviewed(our_test, their_test, review) }
    }
  }
}

spec fn takes_theirs(our_test: Test, their_test: Test, review: Review, solution: Name) -> Bool {
  theirs = their_test.results.get(solution) else return false
  ours = our_test.results.get(solution) else return true
  ours != theirs
    and review.keep_theirs.has(contradiction(our_test, their_test, solution, ours, theirs))
}

spec fn takes_their_size(our_test: Test, their_test: Test, review: Review, measure: Name) -> Bool {
  theirs = their_test.sizes.get(measure) else return false
  ours = our_test.sizes.get(measure) else return true
  ours != theirs and review.keep_theirs.has(mismatch(our_test, their_test, measure, ours, theirs))
}

pub spec fn takes_a_disputed_size(ours: [Test], theirs: [Test], review: Review) -> Bool {
  any our_test in ours {
    any their_test in theirs {
      our_test.digest == their_test.digest and any measure, _ in our_test.sizes {
        takes_their_size(our_test, their_test, review, measure)
      }
    }
  }
}

// Each result and size is ours, unless we have none or the review chose theirs. The pin is ours,
// unless we have none. The rest is ours.
spec fn is_combined(merged: Test, our_test: Test, their_test: Test, review: Review) -> Bool {
  identical(merged, Test {
    ..our_test,
    sizes: merged.sizes,
    results: merged.results,
    pin: merged.pin,
  })
    and merged.pin == (if our_test.pin is none { their_test.pin } else { our_test.pin })
    and (every solution: Name {
      merged.results.get(solution)
        == if takes_theirs(our_test, their_test, review, solution) {
          their_test.results.get(solution)
        } else {
          our_test.results.get(solution)
        }
    })
    and (every measure: Name {
      merged.sizes.get(measure)
        == if takes_their_size(our_test, their_test, review, measure) {
          their_test.sizes.get(measure)
        } else {
          our_test.sizes.get(measure)
        }
    })
}

// Our test is combined with the one of theirs that has its input, or left as it is if none has.
spec fn is_updated(merged: Test, our_test: Test, theirs: [Test], review: Review) -> Bool {
  if theirs.any(their_test => their_test.digest == our_test.digest) {
    any their_test in theirs {
      their_test.digest == our_test.digest and is_combined(merged, our_test, their_test, review)
    }
  } else {
    identical(merged, our_test)
  }
}

// But for its number, it's their test. Unless it was withdrawn, it's free to join each of our
// groups that it fits.
spec fn is_brought_over(added: Test, their_test: Test, groups: BothGroups) -> Bool {
  (if their_test.is_withdrawn(groups.theirs) {
    added.is_withdrawn(groups.ours)
  } else {
    added.kept_out_of.is_empty()
  })
    and identical(added, Test {
      ..their_test,
      number: added.number,
      kept_out_of: added.kept_out_of,
    })
}

// These are all of the tests that only they have, and no others.
spec fn are_newcomers(arrivals: [Test], ours: [Test], theirs: [Test], groups: BothGroups) -> Bool {
  (every added in arrivals {
    any their_test in theirs { is_brought_over(added, their_test, groups) }
  })
    and (every added in arrivals {
      every other in ours { other.digest != added.digest }
    })
    and (every their_test in theirs {
      (any other in ours { other.digest == their_test.digest })
        or any added in arrivals { is_brought_over(added, their_test, groups) }
    })
}

pub spec fn is_merged(
  merged: [Test],
  ours: [Test],
  theirs: [Test],
  review: Review,
  groups: BothGroups,
) -> Bool {
  merged.size >= ours.size
    and (every at in 0..ours.size { is_updated(merged[at], ours[at], theirs, review) })
    and are_newcomers(merged[ours.size..], ours, theirs, groups)
}

// These are the merged tests, with each size that we had declared as we had it.
pub spec fn has_our_sizes(tests: [Test], merged: [Test], ours: [Test]) -> Bool {
  tests.size == merged.size and every at, test in tests {
    identical(test, Test { ..merged[at], sizes: test.sizes }) and every measure: Name {
      test.sizes.get(measure)
        == if at < ours.size and ours[at].sizes.has(measure) {
          ours[at].sizes.get(measure)
        } else {
          merged[at].sizes.get(measure)
        }
    }
  }
}

pub spec fn agree_on_kinds(ours: [Solution], theirs: [Solution]) -> Bool {
  every solution in theirs {
    every other in ours {
      other.name != solution.name or other.is_known_wrong() == solution.is_known_wrong()
    }
  }
}

// All of ours, as they were, and those of theirs whose names we didn't have.
pub spec fn has_solutions_of_both(
  merged: [Solution],
  ours: [Solution],
  theirs: [Solution],
) -> Bool {
  every solution: Solution {
    merged.has(solution)
      == (ours.has(solution)
        or (theirs.has(solution) and every other in ours { other.name != solution.name }))
  }
}

// ## Terms for claims that nothing is lost

// These don't build on `is_merged` or `has_solutions_of_both`, so they can catch a slip in those.

// `merged` is our test, with each of its results that the review didn't decide against.
spec fn carries_ours(merged: Test, our_test: Test, their_tests: [Test], review: Review) -> Bool {
  merged.number == our_test.number
    and merged.digest == our_test.digest
    and every solution, ours in our_test.results {
      merged.results.get(solution) == ours or any their_test in their_tests {
        their_test.digest == our_test.digest
          and their_test.results.get(solution) is some(theirs)
          and review.keep_theirs.has(contradiction(our_test, their_test, solution, ours, theirs))
      }
    }
}

// `merged` has each result of their test, unless the review preferred ours.
spec fn carries_theirs(merged: Test, their_test: Test, our_test: Test, review: Review) -> Bool {
  merged.digest == their_test.digest and every solution, theirs in their_test.results {
    merged.results.get(solution) == theirs
      or (our_test.results.get(solution) is some(ours)
        and review.keep_ours.has(contradiction(our_test, their_test, solution, ours, theirs)))
  }
}

pub spec fn keeps_ours(merged: [Test], ours: [Test], theirs: [Test], review: Review) -> Bool {
  merged.size >= ours.size
    and every at in 0..ours.size { carries_ours(merged[at], ours[at], theirs, review) }
}

pub spec fn keeps_theirs(merged: [Test], ours: [Test], theirs: [Test], review: Review) -> Bool {
  merged.size >= ours.size and every their_test in theirs {
    (any at in 0..ours.size { carries_theirs(merged[at], their_test, ours[at], review) })
      or any added in merged {
        added.digest == their_test.digest and identical(added.results, their_test.results)
      }
  }
}

pub spec fn keeps_wrong(merged: [Solution], earlier: [Solution]) -> Bool {
  every solution in earlier {
    if solution.is_known_wrong() {
      any kept in merged { kept.name == solution.name and kept.is_known_wrong() }
    }
  }
}
