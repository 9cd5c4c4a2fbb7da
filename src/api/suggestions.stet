// The route that suggests tests to delete.
import json { Json }
import server/db { Tx }
import server/http
import server/verbs { Verbs }
import /src/access { Coach }
import /src/rules/pruning { Reason }
import /src/store

pub fn add_routes(edit router: http.Router<Text>) {
  router.query("GET /problems/:id/suggestions", suggest)
}

data Kept is Json { test: Int, reason: Text }
data Suggestions is Json { can_go: List<Int>, must_stay: List<Kept> }

fn suggest(_: Coach, edit tx: Tx, id: Int) -> Suggestions {
  advice = pruning.advise(store.load(edit tx, id))
  Suggestions {
    can_go: advice.can_go.keys().sorted(),
    must_stay: advice.must_stay
      .map((test, reason) => Kept { test, reason: describe(reason) })
      .sorted_by(kept => kept.test),
  }
}

fn describe(reason: Reason) -> Text {
  match reason {
    :pinned(pin) => "It's pinned: \"{pin}\""
    :no_wrong_solutions => "There's no wrong or slow solution to judge it by."
    :unfiled => "It's in no group, so there's nothing to compare it with."
    :not_run(solution) => "It has no result for {solution}."
    :last_for(group, :catches(solution)) => "Group {group} needs it to catch {solution}."
    :last_for(group, :smallest(measure)) => "By {measure}, it's the smallest in group {group}."
    :last_for(group, :largest(measure)) => "By {measure}, it's the largest in group {group}."
    :nothing_caught =>
      "No wrong or slow solution is caught by a test in a group, so there's nothing to judge it by."
    :min_tests(group, wanted) =>
      "Group {group} needs it for its margin of {wanted.with_noun("test", "tests")}."
    :min_catches(group, wanted, solution) =>
      "Group {group} needs it to catch {solution}, for its margin of {wanted}."
  }
}
