// The routes for a problem's sample solutions, and their results.
import json { Json }
import server/db { Tx }
import server/http { Created }
import server/verbs { Verbs }
import /src/access { Coach }
import /src/rules/filing { Points }
import /src/rules/names { Name }
import /src/rules/problem { Run }
import /src/rules/scoring { Kind, Solution }
import ./changes { Mode }
import ./views { Report }

// To change or remove a solution can take a guard off its tests, so those are for the author.
pub fn add_routes(edit router: http.Router<Text>) {
  router.change("POST /problems/:id/solutions", add)
  router.change("PUT /problems/:id/solutions/:name", revise)
  router.change("DELETE /problems/:id/solutions/:name", remove)
  router.change("PATCH /problems/:id/solutions/:name/results", record)
}

fn add(coach: Coach, edit tx: Tx, id: Int, mode: Mode, new: Solution) -> Created<Report> {
  Created(changes.apply(edit tx, coach, :any_coach, id, mode, problem => problem.add_solution(new)))
}

data Revision is Json { kind: Kind, expected: Points }

fn revise(coach: Coach, edit tx: Tx, id: Int, name: Name, mode: Mode, new: Revision) -> Report {
  changes.apply(edit tx, coach, :author, id, mode, problem => {
    problem.revise_solution(Solution { name, kind: new.kind, expected: new.expected })
  })
}

fn remove(coach: Coach, edit tx: Tx, id: Int, name: Name, mode: Mode) -> Report {
  changes.apply(edit tx, coach, :author, id, mode, problem => problem.remove_solution(name))
}

data Runs is Json { results: List<Run> }

fn record(coach: Coach, edit tx: Tx, id: Int, name: Name, mode: Mode, runs: Runs) -> Report {
  changes.apply(edit tx, coach, :any_coach, id, mode, problem => problem.record(name, runs.results))
}
