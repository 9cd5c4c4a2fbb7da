// Puts a refusal into words, and into JSON that a client can act on.
import error
import json { Json }
import server/http
import /src/rules/filing { Amount, Limit }
import /src/rules/deletion_guard { Opening }
import /src/rules/margins { Shortfall }
import /src/rules/merging { Conflict }
import /src/rules/names { Name }
import /src/rules/refiling_guard { HiddenGain }
import /src/rules/refusal { Refusal }
import /src/rules/scoring { Rescored, Score }

// `reasons` has a sentence for each item of whichever list comes with it.
data Explanation is Json {
  error: Text,
  code: Text,
  reasons: List<Text>? = none,
  tests: List<Int>? = none,
  groups: List<Name>? = none,
  openings: List<Opening>? = none,
  shortfalls: List<Shortfall>? = none,
  gains: List<Rescored>? = none,
  conflicts: List<Conflict>? = none,
}

// The explanation has names that people chose, so it travels as an attachment, which isn't logged.
fn Explanation.with_status(self, status: u16) -> error.Error {
  body = json.encode(self).into_bytes()
  error.with_attachment(error.new(status, "a rule refused it"), "explanation", body)
}

fn refuse(status: u16, code: Str, message: Str) -> error.Error {
  Explanation { error: message, code }.with_status(status)
}

// Makes the response for every failure.
pub fn respond(request: http.Request, failure: error.Error) -> http.Response {
  (_, body) = failure.attachments().first() else return http.json_errors(request, failure)
  http.bytes(failure.status, "application/json", copy body)
}

const nothing_refiled: Text =
  "Nothing was refiled, because a known wrong solution could earn more than it should. "
    + "The author can overrule this with ?allow_gains=true."

pub fn explain(refused: Refusal) -> error.Error {
  match refused {
    :over_quota(quota) =>
      refuse(409, "over_quota", "There can be at most {quota.most} {quota.counted}.")
    :wrong_total(total) =>
      refuse(400, "wrong_total", "The groups are worth {total} points, and have to be worth 100.")
    :repeated_group(name) => refuse(400, "repeated_group", "Two groups are named {name}.")
    :empty_range(group, measure) =>
      refuse(400, "empty_range", "In group {group}, the min of {measure} is above its max.")
    :declares_bytes =>
      refuse(400, "declares_bytes", "The size named bytes is measured, and can't be declared.")
    :identical_to(number) => refuse(409, "identical_test", "Test {number} has the same input.")
    :no_such_test(number) => refuse(404, "no_such_test", "The problem has no test {number}.")
    :repeated_test(number) => refuse(400, "repeated_test", "Test {number} is listed twice.")
    :no_such_solution(name) =>
      refuse(404, "no_such_solution", "The problem has no solution named {name}.")
    :repeated_solution(name) =>
      refuse(409, "name_taken", "The problem has a solution named {name} already.")
    :correct_but_partial => refuse(
      400,
      "correct_but_partial",
      "A correct solution should earn 100 points. Enter a partial one as wrong or slow.",
    )
    :pinned(pins) => Explanation {
      error: "Nothing was deleted, because a pinned test has to stay until the author unpins it.",
      code: "pinned",
      reasons: pins.map(((number, pin)) => "Test {number} is pinned: \"{pin}\""),
      tests: pins.map(((number, _)) => number),
    }.with_status(409)
    :deletion_opens_groups(openings) => Explanation {
      error: "Nothing was deleted, because a known wrong solution could gain points.",
      code: "wrong_solution_gains",
      reasons: openings.map(describe_opening),
      openings,
    }.with_status(409)
    :below_margin(shortfalls) => Explanation {
      error: "Nothing was deleted, because a group would be left under its margin.",
      code: "below_margin",
      reasons: shortfalls.map(describe_shortfall),
      shortfalls,
    }.with_status(409)
    :no_such_group(name) => refuse(404, "no_such_group", "The problem has no group named {name}.")
    :outside_limit(group, limit, size) =>
      refuse(409, "outside_limit", describe_limit(group, limit, size))
    :refiling_overshoots(gains) => Explanation {
      error: nothing_refiled,
      code: "wrong_solution_gains",
      reasons: gains.map(describe_gain),
      gains,
    }.with_status(409)
    :refiling_might_overshoot(hidden) => Explanation {
      error: nothing_refiled,
      code: "wrong_solution_gains",
      reasons: hidden.map(describe_hidden_gain),
      openings: hidden.map(gain => copy gain.opening),
    }.with_status(409)
    :needs_review(conflicts) => Explanation {
      error: "Nothing was merged, because identical tests disagree. "
        + "Send the merge again with each conflict in either keep_ours or keep_theirs.",
      code: "needs_review",
      reasons: conflicts.map(conflict => describe_conflict(conflict, "the source's test")),
      conflicts,
    }.with_status(409)
    :disputed_solution(name) => refuse(
      409,
      "disputed_solution",
      "{name} is correct in one problem and known to be wrong in the other. Revise one first.",
    )
    :twin_disagrees(conflicts) => Explanation {
      error: "Nothing was converted, because two tests would be identical, and they disagree. "
        + "Correct the results or sizes of one of them first.",
      code: "needs_review",
      reasons: conflicts.map(conflict => describe_conflict(conflict, "test")),
      conflicts,
    }.with_status(409)
    :filed_differently(test, twin, groups) => Explanation {
      error: "Nothing was converted, because two tests would be identical, and they're filed "
        + "differently. File them alike first.",
      code: "filed_differently",
      reasons: groups.map(group => {
        "One of tests {test} and {twin} is in group {group}, and the other is kept out of it."
      }),
      groups,
    }.with_status(409)
  }
}

fn name_tests(numbers: [Int]) -> Text {
  listed = numbers.map(number => "{number}").join(", ")
  if numbers.size == 1 { "test {listed}" } else { "tests {listed}" }
}

fn describe_opening(opening: Opening) -> Text {
  prize = "{opening.points.with_noun("point", "points")} in group {opening.group}"
  if opening.caught_by.is_empty() {
    return "{opening.solution} could gain {prize}, where nothing is known to catch it. "
      + "Record its result on {name_tests(opening.not_run_on)} first."
  }

  "{opening.solution} could gain {prize}, where it's only known to fail {name_tests(opening.caught_by)}."
}

fn describe_shortfall(short: Shortfall) -> Text {
  left = "Group {short.group} would have {short.has.with_noun("test", "tests")}"
  solution = short.solution else return "{left}, and its margin is {short.wanted}."
  "{left} to catch {solution}, and its margin is {short.wanted}."
}

fn describe_limit(group: Str, limit: Limit, declared: Amount?) -> Text {
  measure = limit.measure
  size = declared else return "Group {group} limits {measure}, which the test doesn't declare."
  broken = if limit.max is some(most) and size > most {
    "at most {most}"
  } else {
    "at least {limit.min}"
  }

  "Group {group} needs {measure} to be {broken}, and the test's is {size}."
}

fn describe_score(score: Score) -> Text {
  if score.least == score.most { "{score.least}" } else { "between {score.least} and {score.most}" }
}

const no_rise_allowed: Str =
  "It's known to be wrong, so its expected score of 100 allows no rise until the author revises it."

fn describe_gain(gain: Rescored) -> Text {
  rise =
    "{gain.solution} would go from {describe_score(gain.before)} to {describe_score(gain.after)}"
  if refiling_guard.allows_no_rise(gain.expected) { return "{rise}. {no_rise_allowed}" }
  "{rise}, and should earn {gain.expected}."
}

fn describe_hidden_gain(gain: HiddenGain) -> Text {
  reason = describe_opening(gain.opening)
  if refiling_guard.allows_no_rise(gain.expected) { "{reason} {no_rise_allowed}" } else { reason }
}

fn describe_conflict(conflict: Conflict, their_test: Str) -> Text {
  match conflict {
    :verdict(about) => "{about.solution} has {about.ours.name} on test {about.test}, "
      + "but {about.theirs.name} on {their_test} {about.source_test}."
    :size(about) => "{about.measure} is {about.ours} in test {about.test}, "
      + "but {about.theirs} in {their_test} {about.source_test}."
  }
}
