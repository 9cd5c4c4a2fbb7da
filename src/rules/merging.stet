// Combines two collections of tests. Ours is the one that's merged into, and theirs is the source.
import json { Json }
import ./filing { Amount, Test, has_no_twins, is_numbered }
import ./names { Name }
import ./refusal { Refusal }
import ./scoring { Solution, Verdict, has_no_namesakes }

// ## Conflicts

// Two identical tests disagree. A conflict has both values, so a decision about it doesn't carry
// over if either is changed during the review.
pub type Conflict = verdict(VerdictConflict) | size(SizeConflict)
pub Conflict is Json { tag = :member("about") }

pub data VerdictConflict {
  test: Int,
  source_test: Int,
  solution: Name,
  ours: Verdict,
  theirs: Verdict,
}

pub data SizeConflict { test: Int, source_test: Int, measure: Name, ours: Amount, theirs: Amount }

// What two identical tests disagree on about this solution, if anything.
fn verdict_conflict(test: Test, twin: Test, solution: Name) -> Conflict? {
  (ours, theirs) = (try test.results.get(solution), try twin.results.get(solution))
  if ours == theirs { return none }
  :verdict(VerdictConflict { test: test.number, source_test: twin.number, solution, ours, theirs })
}

fn size_conflict(test: Test, twin: Test, measure: Name) -> Conflict? {
  (ours, theirs) = (try test.sizes.get(measure), try twin.sizes.get(measure))
  if ours == theirs { return none }
  :size(SizeConflict { test: test.number, source_test: twin.number, measure, ours, theirs })
}

fn conflicts_between(test: Test, twin: Test) -> List<Conflict> {
  claim every solution: Name {
    if verdict_conflict(test, twin, solution) is some(conflict) { result.has(conflict) }
  }

  test.results.keys().filter_map(solution => verdict_conflict(test, twin, solution))
    + test.sizes.keys().filter_map(measure => size_conflict(test, twin, measure))
}

pub fn conflicts(ours: [Test], theirs: [Test]) -> List<Conflict> {
  claim every test in ours {
    every twin in theirs {
      every solution: Name {
        if test.digest == twin.digest and verdict_conflict(test, twin, solution) is some(conflict) {
          result.has(conflict)
        }
      }
    }
  }

  ours.flat_map(test => theirs.flat_map(twin => {
    if test.digest == twin.digest { conflicts_between(test, twin) } else { [] }
  }))
}

pub data Review is Json { keep_ours: Set<Conflict> = Set(), keep_theirs: Set<Conflict> = Set() }

// A conflict that's listed on both sides hasn't been decided.
pub fn Review.decides(self, conflict: Conflict) -> Bool {
  @keep_ours.has(conflict) != @keep_theirs.has(conflict)
}

// Leaves out decisions about conflicts that don't exist.
pub fn Review.only(self, found: [Conflict]) -> Review {
  Review {
    keep_ours: Set.of(found.filter(conflict => @keep_ours.has(conflict))),
    keep_theirs: Set.of(found.filter(conflict => @keep_theirs.has(conflict))),
  }
}

fn Review.prefers_theirs(self, found: Conflict?) -> Bool {
  found is some(conflict) and @keep_theirs.has(conflict)
}

fn check_review(ours: [Test], theirs: [Test], review: Review) {
  claim if succeeds { is_reviewed(ours, theirs, review) }

  undecided = conflicts(ours, theirs).filter(conflict => not review.decides(conflict))
  if not undecided.is_empty() { fail Refusal.needs_review(undecided) }
}

// ## Combining

// Our test, with whatever only its twin knows, and the twin's values where the review chose those.
fn combine(test: Test, twin: Test, review: Review) -> Test {
  claim result.number == test.number and result.digest == test.digest
  claim every solution: Name {
    result.results.get(solution)
      == if takes_theirs(test, twin, review, solution) {
        twin.results.get(solution)
      } else {
        test.results.get(solution)
      }
  }

  var combined = copy test
  for solution, theirs in twin.results {
    invariant every name: Name {
      combined.results.get(name)
        == if not _rest.has(name) and takes_theirs(test, twin, review, name) {
          twin.results.get(name)
        } else {
          test.results.get(name)
        }
    }

    if not test.results.has(solution)
        or review.prefers_theirs(verdict_conflict(test, twin, solution)) {
      combined.results[solution] = theirs
    }
  }

  for measure, theirs in twin.sizes {
    if not test.sizes.has(measure) or review.prefers_theirs(size_conflict(test, twin, measure)) {
      combined.sizes[measure] = theirs
    }
  }

  combined
}

fn with_twin(test: Test, theirs: [Test], review: Review) -> Test {
  claim carries_ours(result, test, theirs, review)
  claim every twin in theirs {
    if twin.digest == test.digest
        and has_no_twins(theirs)
        and is_pair_reviewed(test, twin, review) {
      carries_theirs(result, twin, test, review)
    }
  }

  twin = theirs.first_where(other => other.digest == test.digest) else return copy test
  combine(test, twin, review)
}

// The tests that only they have. What those were kept out of were the source's groups, which don't
// come along.
fn newcomers(ours: [Test], theirs: [Test], next_number: Int) -> List<Test> {
  claim every test in theirs {
    (any other in ours { other.digest == test.digest }) or any added in result {
      added.digest == test.digest and identical(added.results, test.results)
    }
  }

  unseen = theirs.filter(test => not ours.any(other => other.digest == test.digest))
  List.filled_by(unseen.size, at => Test {
    ..copy unseen[at],
    number: next_number + at,
    kept_out_of: [],
  })
}

// Returns our tests in their order, and then those that only they had, numbered from `next_number`.
pub fn merge_tests(ours: [Test], theirs: [Test], review: Review, next_number: Int) -> List<Test> {
  claim if succeeds { is_reviewed(ours, theirs, review) }
  claim if succeeds { keeps_ours(result, ours, theirs, review) }
  claim if succeeds and has_no_twins(theirs) { keeps_theirs(result, ours, theirs, review) }
  claim if succeeds and has_no_twins(ours) and has_no_twins(theirs) { has_no_twins(result) }
  claim if succeeds {
    every at in ours.size..result.size { result[at].number == next_number + at - ours.size }
  }

  check_review(ours, theirs, review)
  ours.map(test => with_twin(test, theirs, review)) + newcomers(ours, theirs, next_number)
}

// A name means the same solution in both. Where both have one, ours keeps its expected score.
pub fn merge_solutions(ours: [Solution], theirs: [Solution]) -> List<Solution> {
  claim if succeeds { keeps_wrong(result, ours) and keeps_wrong(result, theirs) }
  claim if succeeds and has_no_namesakes(ours) and has_no_namesakes(theirs) {
    has_no_namesakes(result)
  }

  var merged = copy ours
  for at, solution in theirs {
    invariant every kept in merged { ours.has(kept) or theirs[..at].has(kept) }
    invariant if has_no_namesakes(ours) and has_no_namesakes(theirs) { has_no_namesakes(merged) }

    if ours.first_where(other => other.name == solution.name) is some(namesake) {
      if namesake.is_known_wrong() != solution.is_known_wrong() {
        fail Refusal.disputed_solution(solution.name)
      }
    } else {
      merged.push(solution)
    }
  }

  merged
}

// ## Terms for claims

spec fn contradiction(
  test: Test,
  twin: Test,
  solution: Name,
  ours: Verdict,
  theirs: Verdict,
) -> Conflict {
  :verdict(VerdictConflict { test: test.number, source_test: twin.number, solution, ours, theirs })
}

// The review picks exactly one side of every contradiction between these two tests.
spec fn is_pair_reviewed(test: Test, twin: Test, review: Review) -> Bool {
  every solution, ours in test.results {
    if twin.results.get(solution) is some(theirs) and ours != theirs {
      review.keep_ours.has(contradiction(test, twin, solution, ours, theirs))
        != review.keep_theirs.has(contradiction(test, twin, solution, ours, theirs))
    }
  }
}

pub spec fn is_reviewed(ours: [Test], theirs: [Test], review: Review) -> Bool {
  every test in ours {
    every twin in theirs {
      if test.digest == twin.digest { is_pair_reviewed(test, twin, review) }
    }
  }
}

spec fn takes_theirs(test: Test, twin: Test, review: Review, solution: Name) -> Bool {
  twin.results.has(solution)
    and (not test.results.has(solution)
      or review.prefers_theirs(verdict_conflict(test, twin, solution)))
}

// `merged` is our `test`, with each of its results that the review didn't decide against.
spec fn carries_ours(merged: Test, test: Test, their_tests: [Test], review: Review) -> Bool {
  merged.number == test.number
    and merged.digest == test.digest
    and every solution, ours in test.results {
      merged.results.get(solution) == ours or any twin in their_tests {
        twin.digest == test.digest
          and twin.results.get(solution) is some(theirs)
          and review.keep_theirs.has(contradiction(test, twin, solution, ours, theirs))
      }
    }
}

// `merged` has each result of `twin`, unless the review preferred that of our `test`.
spec fn carries_theirs(merged: Test, twin: Test, test: Test, review: Review) -> Bool {
  merged.digest == twin.digest and every solution, theirs in twin.results {
    merged.results.get(solution) == theirs
      or (test.results.get(solution) is some(ours)
        and review.keep_ours.has(contradiction(test, twin, solution, ours, theirs)))
  }
}

pub spec fn keeps_ours(merged: [Test], ours: [Test], theirs: [Test], review: Review) -> Bool {
  merged.size >= ours.size
    and every at in 0..ours.size { carries_ours(merged[at], ours[at], theirs, review) }
}

pub spec fn keeps_theirs(merged: [Test], ours: [Test], theirs: [Test], review: Review) -> Bool {
  merged.size >= ours.size and every twin in theirs {
    (any at in 0..ours.size { carries_theirs(merged[at], twin, ours[at], review) })
      or any added in merged {
        added.digest == twin.digest and identical(added.results, twin.results)
      }
  }
}

pub spec fn keeps_wrong(merged: [Solution], earlier: [Solution]) -> Bool {
  every solution in earlier {
    if solution.is_known_wrong() {
      any kept in merged { kept.name == solution.name and kept.is_known_wrong() }
    }
  }
}
