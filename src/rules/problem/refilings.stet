// Setting the groups or a test's sizes, and filing a test by hand. Each may move tests between
// groups, so it has to pass the guard in refiling_guard.stet.
part of problem

// Every change that may take a test out of a group, without deleting it, ends here.
fn Problem.refile(edit self, take refiled: Problem, allow_gains: Bool) {
  claim if succeeds { allow_gains or keeps_guard(old self, refiled) }
  claim succeeds
    == (allow_gains or (keeps_ranges(old self, refiled) and hides_no_gain(old self, refiled)))
  claim succeeds or fails :refiling_overshoots(_) | :refiling_might_overshoot(_)
  claim identical(self, if succeeds { refiled } else { old self })

  if not allow_gains { refiling_guard.check(self, refiled) }
  self = refiled
}

// All of the groups are set at once, since points can't move to one without leaving another.
pub fn Problem.set_groups(edit self, take groups: List<Group>, allow_gains: Bool) {
  claim if succeeds {
    @groups == groups and (allow_gains or keeps_guard(old self, self))
  }

  claim if are_sound(groups) {
    succeeds or (not allow_gains and fails :refiling_overshoots(_) | :refiling_might_overshoot(_))
  } else {
    fails
  }

  claim if fails { identical(self, old self) }

  // A test stays out of each group that a coach took it out of, as long as one has that name,
  // and a withdrawn test stays out of them all. Nothing else changes.
  claim identical(self, Problem { ..old self, groups: @groups, tests: @tests })
  claim @tests.size == (old @tests).size
  claim if succeeds {
    every at, test in @tests {
      identical(test, Test { ..(old @tests)[at], kept_out_of: test.kept_out_of })
        and every name: Name {
          test.kept_out_of.has(name)
            == (groups.any(group => group.name == name)
              and ((old @tests)[at].kept_out_of.has(name)
                or (old @tests)[at].is_withdrawn(old @groups)))
        }
    }
  }

  check_groups(groups)

  var tests = copy @tests
  for edit test in tests { test.regroup(@groups, groups) }
  @refile(Problem { ..self, groups, tests }, allow_gains)
}

fn check_groups(groups: [Group]) {
  claim succeeds == are_sound(groups)

  quotas.check_one(:groups, groups.size)
  total = groups.sum(group => group.points)
  if total != 100 { fail Refusal.wrong_total(total) }

  for group in groups {
    if groups.count(other => other.name == group.name) > 1 {
      fail Refusal.repeated_group(group.name)
    }

    quotas.check_one(:limits, group.limits.size)
    for limit in group.limits {
      if limit.max is some(most) and most < limit.min {
        fail Refusal.empty_range(group.name, limit.measure)
      }
    }
  }
}

pub fn Problem.set_sizes(edit self, number: Int, sizes: Sizes, allow_gains: Bool) {
  claim if succeeds { allow_gains or keeps_guard(old self, self) }
  claim if (old self).has_test(number) and not sizes.has("bytes") {
    succeeds or (not allow_gains and fails :refiling_overshoots(_) | :refiling_might_overshoot(_))
  } else {
    fails
  }

  claim if fails { identical(self, old self) }

  // Only its sizes change, so it stays out of the groups that a coach took it out of.
  claim changes_only(number, old self, self)
  claim every at, test in old @tests {
    if succeeds and test.number == number { identical(@tests[at], Test { ..test, sizes }) }
  }

  at = @position_of(number)
  check_sizes(sizes)
  var tests = copy @tests
  tests[at].sizes = sizes
  @refile(Problem { ..self, tests }, allow_gains)
}

// Puts a test in these groups, and keeps it out of the others whose limits it satisfies. With no
// groups, it's withdrawn.
pub fn Problem.file_by_hand(edit self, number: Int, wanted: Set<Name>, allow_gains: Bool) {
  claim if succeeds { allow_gains or keeps_guard(old self, self) }
  claim if (old self).can_file(number, wanted) {
    succeeds or (not allow_gains and fails :refiling_overshoots(_) | :refiling_might_overshoot(_))
  } else {
    fails
  }

  claim if fails { identical(self, old self) }

  // The test ends up in just the groups that were asked for, and nothing else changes.
  claim changes_only(number, old self, self)
  claim every at, test in old @tests {
    if succeeds and test.number == number {
      identical(@tests[at], Test { ..test, kept_out_of: @tests[at].kept_out_of })
        and every group in @groups { @tests[at].belongs_to(group) == wanted.has(group.name) }
    }
  }

  // Filing it in no group withdraws it.
  claim every test in @tests {
    if succeeds and test.number == number { test.is_withdrawn(@groups) == wanted.is_empty() }
  }

  // Otherwise it isn't kept out of a group that it doesn't fit, so it joins one if it comes to fit.
  claim every test in @tests {
    if succeeds and test.number == number {
      every name in test.kept_out_of {
        any group in @groups {
          group.name == name and (wanted.is_empty() or test.fits(group))
        }
      }
    }
  }

  at = @position_of(number)
  test = @tests[at]
  for name in wanted {
    group = @groups.first_where(group => group.name == name) else fail Refusal.no_such_group(name)
    if group.limits.first_where(limit => not test.satisfies(limit)) is some(limit) {
      fail Refusal.outside_limit(name, limit, test.size_of(limit.measure))
    }
  }

  var tests = copy @tests
  if wanted.is_empty() {
    tests[at].withdraw(@groups)
  } else {
    unwanted = @groups.filter(group => test.fits(group) and not wanted.has(group.name))
    tests[at].kept_out_of = filing.names_of(unwanted)
  }

  @refile(Problem { ..self, tests }, allow_gains)
}

// ## Terms for claims

spec fn are_sound(groups: [Group]) -> Bool {
  groups.sum(group => group.points) == 100
    and filing.has_distinct_names(groups)
    and groups.size <= 20
    and every group in groups {
      group.limits.size <= 8
        and every limit in group.limits { not (limit.max is some(most) and most < limit.min) }
    }
}

spec fn Problem.can_file(self, number: Int, wanted: Set<Name>) -> Bool {
  any test in @tests {
    test.number == number and every name in wanted {
      any group in @groups { group.name == name and filing.is_within_limits(test, group) }
    }
  }
}
