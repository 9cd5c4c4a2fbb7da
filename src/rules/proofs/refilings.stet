// Why the guard on refiling holds a wrong solution's true score down, and not just its range.
part of refiling_guard

// Either the ranges leave it no room, or it still loses each group that it lost.
proof fn no_hidden_gain_is_no_gain(
  before: Problem,
  after: Problem,
  solution: Solution,
  failed: List<Int>,
) {
  require has_same_stakes(before.groups, after.groups) and hides_no_gain(before, after)
  require before.solutions.has(solution) and solution.is_known_wrong()
  require is_possible(failed, solution.name, before.tests)
  require is_possible(failed, solution.name, after.tests)

  claim judged(failed, after.groups, after.tests)
    <= highest_allowed(solution, judged(failed, before.groups, before.tests))

  if at_risk(before, after).has(solution) {
    prove every at in 0..before.groups.size {
      if after.groups[at].points > 0 and scoring.loses(failed, before.groups[at], before.tests) {
        scoring.loses(failed, after.groups[at], after.tests)
      }
    } by {
      stays_lost(before, after, before.groups[at], after.groups[at], solution.name, failed)
    }
  }
}

proof fn stays_lost(
  before: Problem,
  after: Problem,
  was: Group,
  now: Group,
  name: Name,
  failed: [Int],
) {
  require not Regrouping { was, before: before.tests, now, after: after.tests }.opens(name)
  require is_possible(failed, name, before.tests) and is_possible(failed, name, after.tests)
  require now.points > 0 and scoring.loses(failed, was, before.tests)

  claim scoring.loses(failed, now, after.tests)
}
