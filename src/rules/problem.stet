// One problem's test set, and every way in which it can change.
import ./filing { Group }
import ./refusal { Refusal }

pub type Problem { pub readonly groups: List<Group> }
  claim @groups.sum(group => group.points) == 100

pub fn Problem.new() -> Problem { Problem { groups: [Group { name: "all", points: 100 }] } }

// Puts a saved problem back together.
pub fn Problem.restore(take groups: List<Group>) -> Problem {
  require groups.sum(group => group.points) == 100

  Problem { groups }
}

fn check_groups(groups: [Group]) {
  claim if succeeds { groups.sum(group => group.points) == 100 }

  total = groups.sum(group => group.points)
  if total != 100 { fail Refusal.wrong_total(total) }

  for group in groups {
    if groups.count(other => other.name == group.name) > 1 {
      fail Refusal.repeated_group(group.name)
    }

    for limit in group.limits {
      if limit.max is some(most) and most < limit.min {
        fail Refusal.empty_range(group.name, limit.measure)
      }
    }
  }
}

// All of the groups are set at once, since points can't move to one without leaving another.
pub fn Problem.set_groups(edit self, take groups: List<Group>) {
  check_groups(groups)
  @groups = groups
}
