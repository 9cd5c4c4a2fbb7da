// The one path by which routes change a problem.
import server/db { Tx }
import server/http
import /src/access { Coach, Right }
import /src/rules/problem { Problem }
import /src/rules/quotas
import /src/rules/refusal { Refusal }
import /src/store { Locked }
import ./refusals
import ./views { Report }

// An empty value is refused, so that a bare `?dry_run` isn't taken for the real thing. Any other
// name is refused by strict.stet.
pub data Mode is http.Query {
  dry_run: Bool = false,      // Gets the reply that the change would, and saves nothing.
  allow_gains: Bool = false,  // Lets a refiling raise a wrong solution above its expected score.
}

pub fn Mode.right_to_refile(self) -> Right {
  if @allow_gains { :author } else { :any_coach }
}

// The usual change, which needs nothing from the database but the problem itself.
pub fn apply(
  edit tx: Tx,
  coach: Coach,
  right: Right,
  id: Int,
  mode: Mode,
  change: fn(edit Problem) fails Refusal,
) -> Report {
  locked = store.lock(edit tx, id)
  access.check_right(coach, right, locked.heading.author_id)
  (after, _) = make(edit tx, locked, mode, change)
  views.of_change(locked.problem, after, mode.dry_run)
}

// Returns the changed problem and what `change` returned, and saves the problem unless it's a dry
// run. Check the caller's right first. The claims in main.stet hold each route to that.
pub fn make<T>(
  edit tx: Tx,
  locked: Locked,
  mode: Mode,
  change: fn(edit Problem) -> T fails Refusal,
) -> (Problem, T) {
  var after = copy locked.problem
  outcome = change(edit after) catch refused { fail refusals.explain(refused) }
  quotas.check_contents(after.tests, after.solutions) catch refused {
    fail refusals.explain(refused)
  }

  if not mode.dry_run { store.save(edit tx, locked, after) }
  (after, outcome)
}
