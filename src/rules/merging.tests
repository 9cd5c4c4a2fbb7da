import ./samples { run_by, sized, small_and_full }

// The same input as `test`, as another problem might have it.
fn same_input_as(test: Test) -> Test {
  Test { number: 8, name: "theirs", digest: test.digest, bytes: 10 }
}

// Both problems have the groups small and full.
fn merged_from(ours: [Test], theirs: [Test], review: Review, next_number: Int) -> List<Test> {
  groups = small_and_full()
  merge_tests(ours, theirs, review, BothGroups { ours: groups, theirs: groups }, next_number)
}

test "identical tests become one, which knows what either did" {
  ours = run_by("x", sized(1, 5), :accepted)
  var their_test = run_by("y", run_by("x", same_input_as(ours), :accepted), :time_limit)
  their_test.sizes["m"] = 3
  other = Test { ..sized(9, 7), kept_out_of: ["small"] }

  merged = merged_from([copy ours], [other, their_test], Review {}, 4)
  expect merged.map(test => test.number) == [1, 4]
  expect merged[0].results == Map.of_pairs([("x", Verdict.accepted), ("y", :time_limit)])
  expect merged[0].sizes == Map.of_pairs([("n", 5), ("m", 3)])
  expect merged[1] == Test { ..sized(9, 7), number: 4 }
}

test "any two different verdicts need a review, which picks one" {
  (first, second) = (each(Verdict.all), each(Verdict.all))
  if first == second { return }

  ours = [run_by("x", sized(1, 5), first)]
  theirs = [run_by("x", same_input_as(ours[0]), second)]
  found = Set.of(conflicts(ours, theirs))
  expect merged_from(ours, theirs, Review {}, 2) fails :needs_review([_])
  undecided = Review { keep_ours: found, keep_theirs: found }
  expect merged_from(ours, theirs, undecided, 2) fails :needs_review([_])

  expect merged_from(ours, theirs, Review { keep_ours: found }, 2)[0].results["x"] == first
  expect merged_from(ours, theirs, Review { keep_theirs: found }, 2)[0].results["x"] == second
}

test "so do different sizes" {
  (ours, theirs) = ([sized(1, 5)], [sized(1, 6)])
  found = Set.of(conflicts(ours, theirs))
  expect merged_from(ours, theirs, Review {}, 2) fails :needs_review([:size(_)])
  expect merged_from(ours, theirs, Review { keep_ours: found }, 2) == [sized(1, 5)]
  expect merged_from(ours, theirs, Review { keep_theirs: found }, 2) == [sized(1, 6)]
}

test "a pin comes along, whichever side the review takes, and never replaces ours" {
  (our_pin, takes_theirs) = (each(none, some("ours")), each(false, true))
  ours = [Test { ..sized(1, 5), pin: our_pin.map(reason => copy reason) }]
  theirs = [Test { ..sized(1, 6), pin: "theirs" }]
  found = Set.of(conflicts(ours, theirs))
  review = if takes_theirs { Review { keep_theirs: found } } else { Review { keep_ours: found } }
  expect merged_from(ours, theirs, review, 2)[0].pin == (our_pin else "theirs")
}

test "a solution can't be correct in one problem and wrong in the other" {
  slow = Solution { name: "x", kind: :slow, expected: 30 }
  wrong = Solution { name: "x", kind: :wrong, expected: 0 }
  correct = Solution { name: "x", kind: :correct, expected: 100 }
  expect merge_solutions([copy slow], [wrong]) == [copy slow]
  expect merge_solutions([correct], [slow]) fails :disputed_solution(_)
}
