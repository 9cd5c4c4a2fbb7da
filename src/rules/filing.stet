// Tests, groups, and which of them go together. Membership is worked out from the limits whenever
// it's needed, and is never stored, so it can't fall behind a change.
part withdrawing

import json { Json }
import ./names { Name }
import ./scoring { Verdict }

pub type Amount = Int where it >= 0
pub type Points = Int where 0 <= it <= 100
pub type Margin = Int where 0 <= it <= 500

// The one measure that the service takes itself. A coach declares the others, such as n.
pub const bytes_measure: Str = "bytes"

pub type Sizes = Map<Name, Amount>

// Why a coach wants a test to stay.
pub type Pin = Text
  where 1 <= it.char_count() <= 200 and not it.has_controls(),
    "must be 1 to 200 characters, none of them a control character"

pub data Test {
  number: Int,
  name: Name,
  digest: Text,  // The input's SHA-256, in hex.
  bytes: Amount,
  sizes: Sizes = Map(),

  // The groups that it isn't in even if it fits them. Those are the ones that a coach took it out
  // of, or if it's withdrawn, all of the problem's groups (withdrawing.stet).
  kept_out_of: List<Name> = [],

  results: Map<Name, Verdict> = Map(),  // By the solution's name.
  pin: Pin? = none,
}

pub data Limit is Json { measure: Name, min: Amount = 0, max: Amount? = none }

pub data Group is Json {
  name: Name,
  points: Points,
  limits: List<Limit> = [],
  min_tests: Margin = 0,
  min_catches: Margin = 0,  // For each wrong or slow solution.
}

pub fn Test.size_of(self, measure: Name) -> Amount? {
  claim result == if measure == "bytes" { some(@bytes) } else { @sizes.get(measure) }

  if measure == bytes_measure { @bytes } else { @sizes.get(measure) }
}

pub fn Test.all_sizes(self) -> Sizes {
  claim every measure: Name { result.get(measure) == @size_of(measure) }

  var sizes = copy @sizes
  sizes[bytes_measure] = @bytes
  sizes
}

// A size that was never declared satisfies no limit.
pub fn Test.satisfies(self, limit: Limit) -> Bool {
  size = @size_of(limit.measure) else return false
  size >= limit.min and (if limit.max is some(most) { size <= most } else { true })
}

pub fn Test.fits(self, group: Group) -> Bool { group.limits.all(limit => @satisfies(limit)) }

pub fn Test.belongs_to(self, group: Group) -> Bool {
  claim result == (is_within_limits(self, group) and not @kept_out_of.has(group.name))

  @fits(group) and not @kept_out_of.has(group.name)
}

pub spec fn is_within_limits(test: Test, group: Group) -> Bool {
  every limit in group.limits {
    test.size_of(limit.measure) is some(size)
      and limit.min <= size
      and not (limit.max is some(most) and most < size)
  }
}

pub fn names_of(groups: [Group]) -> List<Name> {
  claim every name: Name { result.has(name) == groups.any(group => group.name == name) }

  groups.map(group => copy group.name)
}

// The numbers of the group's tests.
pub fn Group.members(self, tests: [Test]) -> List<Int> {
  claim every number in result {
    any test in tests { test.number == number and test.belongs_to(self) }
  }

  claim every test in tests {
    if test.belongs_to(self) { result.has(test.number) }
  }

  tests.filter_map(test => if test.belongs_to(self) { test.number } else { none })
}

pub fn Test.group_names(self, groups: [Group]) -> List<Name> {
  claim every name in result {
    any group in groups { group.name == name and @belongs_to(group) }
  }

  claim every group in groups {
    if @belongs_to(group) { result.has(group.name) }
  }

  groups.filter_map(group => if @belongs_to(group) { copy group.name } else { none })
}

// ## Terms for claims

pub spec fn has_distinct_names(groups: [Group]) -> Bool {
  every j in 0..groups.size {
    every i in 0..j { groups[i].name != groups[j].name }
  }
}

// The numbers rise from each test to the next, so no two are the same.
pub spec fn is_numbered(tests: [Test], next_number: Int) -> Bool {
  every j in 0..tests.size {
    tests[j].number < next_number and every i in 0..j { tests[i].number < tests[j].number }
  }
}

pub spec fn has_distinct_inputs(tests: [Test]) -> Bool {
  every i in 0..tests.size {
    every j in 0..tests.size { i == j or tests[i].digest != tests[j].digest }
  }
}
