// Adding a test.
part of problem

pub fn Problem.add_test(edit self, name: Name, digest: Str, bytes: Amount, sizes: Sizes) {
  claim succeeds == (not sizes.has("bytes") and every test in old @tests { test.digest != digest })
  claim if fails { identical(self, old self) }
  claim identical(@groups, old @groups) and identical(@solutions, old @solutions)
  claim if succeeds {
    identical(@tests, old @tests + [Test { number: old @next_number, name, digest, bytes, sizes }])
  }

  check_sizes(sizes)
  if @tests.first_where(test => test.digest == digest) is some(existing) {
    fail Refusal.identical_to(existing.number)
  }

  @tests.push(Test { number: @next_number, name, digest, bytes, sizes })
  @next_number += 1
}

fn check_sizes(sizes: Sizes) {
  if sizes.any((measure, _) => measure == bytes_measure) { fail Refusal.declares_bytes }
}
