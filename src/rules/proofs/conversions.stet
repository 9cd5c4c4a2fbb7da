// Why making a test one with its twin gives no wrong solution points.
part of problem

// Each group that the solution lost still has a test that it fails. If that was the copy, it's now
// the twin, or else a catch that the guard found.
proof fn folding_is_no_gain(
  before: Problem,
  after: Problem,
  at: Int,
  twin_at: Int,
  name: Name,
  failed: [Int],
) {
  require 0 <= at < before.tests.size and 0 <= twin_at < before.tests.size and at != twin_at

  spec gone = before.tests[at]
  spec twin = before.tests[twin_at]
  spec combined = after.tests[if twin_at < at { twin_at } else { twin_at - 1 }]

  require is_folded(before, after, at, twin_at)
  require is_possible(failed, name, before.tests)
  require failed.has(gone.number) == failed.has(twin.number)
  require every group in before.groups {
    combined.belongs_to(group) or not deletion_guard.opens(name, group, [gone], after.tests)
  }

  claim judged(failed, before.groups, after.tests) <= judged(failed, before.groups, before.tests)

  prove stands_for_both(combined, twin, gone, before.groups)
  prove is_possible(failed, name, after.tests)
  prove every group in before.groups {
    if twin.belongs_to(group) { combined.belongs_to(group) }
  }

  prove every group in before.groups {
    every was, test in before.tests {
      if was != at and test.belongs_to(group) and failed.has(test.number) {
        kept = after.tests[if was < at { was } else { was - 1 }]
        kept.belongs_to(group) and failed.has(kept.number)
      }
    }
  }

  prove every group in before.groups {
    if group.points > 0 and scoring.loses(failed, group, before.tests) {
      scoring.loses(failed, group, after.tests)
    }
  }
}
