// Pinning and unpinning a test. The guard on deletions is what keeps a pinned test.
part of problem

pub fn Problem.pin(edit self, number: Int, reason: Pin) {
  claim succeeds == (old self).has_test(number)
  claim changes_only_pin(number, reason, old self, self)

  at = @position_of(number)
  @tests[at].pin = reason
}

pub fn Problem.unpin(edit self, number: Int) {
  claim succeeds == (old self).has_test(number)
  claim changes_only_pin(number, none, old self, self)

  at = @position_of(number)
  @tests[at].pin = none
}

// ## Terms for claims

// Only its pin changes, so its filing and every score stay as they were.
spec fn changes_only_pin(number: Int, pin: Pin?, before: Problem, after: Problem) -> Bool {
  changes_only(number, before, after) and every at, test in before.tests {
    if test.number == number { identical(after.tests[at], Test { ..test, pin }) }
  }
}
