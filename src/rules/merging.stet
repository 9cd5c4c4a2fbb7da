// Combines two collections of tests. Ours is the one that's merged into, and theirs is the source.
import json { Json }
import ./filing { Amount, Test }
import ./names { Name }
import ./refusal { Refusal }
import ./scoring { Solution, Verdict }

// ## Conflicts

// Two identical tests disagree. A conflict has both values, so a decision about it doesn't carry
// over if either is changed during the review.
pub type Conflict = verdict(VerdictConflict) | size(SizeConflict)
pub Conflict is Json { tag = :member("about") }

pub data VerdictConflict {
  test: Int,
  source_test: Int,
  solution: Name,
  ours: Verdict,
  theirs: Verdict,
}

pub data SizeConflict { test: Int, source_test: Int, measure: Name, ours: Amount, theirs: Amount }

// What two identical tests disagree on about this solution, if anything.
fn verdict_conflict(test: Test, twin: Test, solution: Name) -> Conflict? {
  (ours, theirs) = (try test.results.get(solution), try twin.results.get(solution))
  if ours == theirs { return none }
  :verdict(VerdictConflict { test: test.number, source_test: twin.number, solution, ours, theirs })
}

fn size_conflict(test: Test, twin: Test, measure: Name) -> Conflict? {
  (ours, theirs) = (try test.sizes.get(measure), try twin.sizes.get(measure))
  if ours == theirs { return none }
  :size(SizeConflict { test: test.number, source_test: twin.number, measure, ours, theirs })
}

fn conflicts_between(test: Test, twin: Test) -> List<Conflict> {
  claim every solution: Name {
    if verdict_conflict(test, twin, solution) is some(conflict) { result.has(conflict) }
  }

  test.results.keys().filter_map(solution => verdict_conflict(test, twin, solution))
    + test.sizes.keys().filter_map(measure => size_conflict(test, twin, measure))
}

pub fn conflicts(ours: [Test], theirs: [Test]) -> List<Conflict> {
  claim every test in ours {
    every twin in theirs {
      every solution: Name {
        if test.digest == twin.digest and verdict_conflict(test, twin, solution) is some(conflict) {
          result.has(conflict)
        }
      }
    }
  }

  ours.flat_map(test => theirs.flat_map(twin => {
    if test.digest == twin.digest { conflicts_between(test, twin) } else { [] }
  }))
}

pub data Review is Json { keep_ours: Set<Conflict> = Set(), keep_theirs: Set<Conflict> = Set() }

// A conflict that's listed on both sides hasn't been decided.
pub fn Review.decides(self, conflict: Conflict) -> Bool {
  @keep_ours.has(conflict) != @keep_theirs.has(conflict)
}

// Leaves out decisions about conflicts that don't exist.
pub fn Review.only(self, found: [Conflict]) -> Review {
  Review {
    keep_ours: Set.of(found.filter(conflict => @keep_ours.has(conflict))),
    keep_theirs: Set.of(found.filter(conflict => @keep_theirs.has(conflict))),
  }
}

fn Review.prefers_theirs(self, found: Conflict?) -> Bool {
  found is some(conflict) and @keep_theirs.has(conflict)
}

// ## Combining

// Our test, with whatever only its twin knows, and the twin's values where the review chose those.
fn combine(test: Test, twin: Test, review: Review) -> Test {
  var combined = copy test
  for solution, theirs in twin.results {
    if not test.results.has(solution)
        or review.prefers_theirs(verdict_conflict(test, twin, solution)) {
      combined.results[solution] = theirs
    }
  }

  for measure, theirs in twin.sizes {
    if not test.sizes.has(measure) or review.prefers_theirs(size_conflict(test, twin, measure)) {
      combined.sizes[measure] = theirs
    }
  }

  combined
}

// Returns our tests in their order, and then those that only they had, numbered from `next_number`.
pub fn merge_tests(ours: [Test], theirs: [Test], review: Review, next_number: Int) -> List<Test> {
  claim if succeeds { is_reviewed(ours, theirs, review) }

  undecided = conflicts(ours, theirs).filter(conflict => not review.decides(conflict))
  if not undecided.is_empty() { fail Refusal.needs_review(undecided) }

  var merged = ours.map(test => {
    twin = theirs.first_where(other => other.digest == test.digest) else return copy test
    combine(test, twin, review)
  })

  // What a test was kept out of were the source's groups, which don't come along.
  for test in theirs {
    if ours.any(other => other.digest == test.digest) { continue }
    number = next_number + merged.size - ours.size
    merged.push(Test { ..copy test, number, kept_out_of: [] })
  }

  merged
}

// A name means the same solution in both. Where both have one, ours keeps its expected score.
pub fn merge_solutions(ours: [Solution], theirs: [Solution]) -> List<Solution> {
  var merged = copy ours
  for solution in theirs {
    if ours.first_where(other => other.name == solution.name) is some(namesake) {
      if namesake.is_known_wrong() != solution.is_known_wrong() {
        fail Refusal.disputed_solution(solution.name)
      }
    } else {
      merged.push(solution)
    }
  }

  merged
}

// ## Terms for claims

spec fn contradiction(
  test: Test,
  twin: Test,
  solution: Name,
  ours: Verdict,
  theirs: Verdict,
) -> Conflict {
  :verdict(VerdictConflict { test: test.number, source_test: twin.number, solution, ours, theirs })
}

// The review picks exactly one side of every contradiction between identical tests.
pub spec fn is_reviewed(our_tests: [Test], their_tests: [Test], review: Review) -> Bool {
  every test in our_tests {
    every twin in their_tests {
      every solution, ours in test.results {
        if test.digest == twin.digest
            and twin.results.get(solution) is some(theirs)
            and ours != theirs {
          review.keep_ours.has(contradiction(test, twin, solution, ours, theirs))
            != review.keep_theirs.has(contradiction(test, twin, solution, ours, theirs))
        }
      }
    }
  }
}
