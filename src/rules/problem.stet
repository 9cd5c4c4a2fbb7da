// One problem's test set, and every way in which it can change.
import ./filing { Amount, Group, Sizes, Test, bytes_measure }
import ./names { Name }
import ./quotas
import ./refusal { Refusal }

pub type Problem {
  pub readonly groups: List<Group>,
  pub readonly tests: List<Test> = [],
  // No number is used twice, so an old one can't hit a new test.
  pub readonly next_number: Int = 1,
}
  claim @groups.sum(group => group.points) == 100

pub fn Problem.new() -> Problem { Problem { groups: [Group { name: "all", points: 100 }] } }

// Puts a saved problem back together.
pub fn Problem.restore(
  take groups: List<Group>,
  take tests: List<Test>,
  next_number: Int,
) -> Problem {
  require groups.sum(group => group.points) == 100

  Problem { groups, tests, next_number }
}

// ## Groups

fn check_groups(groups: [Group]) {
  claim if succeeds { groups.sum(group => group.points) == 100 }

  quotas.check_one(:groups, groups.size)
  total = groups.sum(group => group.points)
  if total != 100 { fail Refusal.wrong_total(total) }

  for group in groups {
    if groups.count(other => other.name == group.name) > 1 {
      fail Refusal.repeated_group(group.name)
    }

    quotas.check_one(:limits, group.limits.size)
    for limit in group.limits {
      if limit.max is some(most) and most < limit.min {
        fail Refusal.empty_range(group.name, limit.measure)
      }
    }
  }
}

// All of the groups are set at once, since points can't move to one without leaving another.
pub fn Problem.set_groups(edit self, take groups: List<Group>) {
  check_groups(groups)
  @groups = groups
}

// ## Tests

fn check_sizes(sizes: Sizes) {
  if sizes.any((measure, _) => measure == bytes_measure) { fail Refusal.declares_bytes }
}

pub fn Problem.add_test(edit self, name: Name, digest: Str, bytes: Amount, sizes: Sizes) {
  check_sizes(sizes)
  if @tests.first_where(test => test.digest == digest) is some(twin) {
    fail Refusal.identical_to(twin.number)
  }

  @tests.push(Test { number: @next_number, name, digest, bytes, sizes })
  @next_number += 1
}
