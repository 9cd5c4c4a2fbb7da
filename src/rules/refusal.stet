import ./deletion_guard { Opening }
import ./filing { Amount, Limit, Pin }
import ./margins { Shortfall }
import ./merging { Conflict }
import ./names { Name }
import ./quotas { Quota }
import ./refiling_guard { HiddenGain }
import ./scoring { Rescored }

// Why a change to a problem wasn't made. A test is named by its number.
pub type Refusal =
  | over_quota(Quota)
  | wrong_total(Int)
  | repeated_group(Name)
  | empty_range(group: Name, measure: Name)
  | declares_bytes
  | identical_to(Int)
  | no_such_test(Int)
  | repeated_test(Int)
  | no_such_solution(Name)
  | repeated_solution(Name)
  | correct_but_partial
  | no_such_group(Name)
  | outside_limit(group: Name, limit: Limit, size: Amount?)

  // From the guard on deletions.
  | pinned(List<(Int, Pin)>)
  | deletion_opens_groups(List<Opening>)
  | below_margin(List<Shortfall>)

  // From the guard on refiling, which the author can overrule.
  | refiling_overshoots(List<Rescored>)
  | refiling_might_overshoot(List<HiddenGain>)

  // From a merge.
  | needs_review(List<Conflict>)
  | disputed_solution(Name)

  // From converting a copy that has a twin.
  | twin_disagrees(List<Conflict>)
  | filed_differently(test: Int, twin: Int, groups: List<Name>)
