// How large one problem may grow. Each request loads a whole problem, apart from its inputs.
import ./filing { Test }
import ./refusal { Refusal }
import ./scoring { Solution }

pub table Quota   | most: Int | counted: Str {
  groups          | 20        | "groups in a problem"
  limits          | 8         | "limits in a group"
  tests           | 500       | "tests in a problem"
  solutions       | 50        | "solutions in a problem"
  sizes           | 8         | "declared sizes of a test"
  input_bytes     | 16 << 20  | "bytes in a test's input"
  all_input_bytes | 256 << 20 | "bytes in all of a problem's inputs"
}

pub fn check_one(quota: Quota, used: Int) {
  if used > quota.most { fail Refusal.over_quota(quota) }
}

pub fn check_contents(tests: [Test], solutions: [Solution]) {
  claim succeeds
    == (solutions.size <= 50
      and tests.size <= 500
      and tests.sum(test => test.bytes) <= 256 << 20
      and every test in tests { test.sizes.size <= 8 and test.bytes <= 16 << 20 })

  check_one(:solutions, solutions.size)
  check_one(:tests, tests.size)
  for test in tests {
    check_one(:sizes, test.sizes.size)
    check_one(:input_bytes, test.bytes)
  }

  check_one(:all_input_bytes, tests.sum(test => test.bytes))
}
