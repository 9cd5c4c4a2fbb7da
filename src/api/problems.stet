// The routes for whole problems, and for their groups.
import json { Json }
import server/db { Page, Tx }
import server/http { Created }
import server/owned
import server/verbs { Verbs }
import /src/access { Coach }
import /src/rules/filing { Group }
import /src/store { Heading }
import ./changes { Mode }
import ./views { ProblemView, Report }

pub fn add_routes(edit router: http.Router<Text>) {
  router.query("GET /problems", list)
  router.change("POST /problems", create)
  router.query("GET /problems/:id", show)
  router.change("DELETE /problems/:id", remove)
  router.change("PUT /problems/:id/groups", set_groups)
}

fn list(_: Coach, edit tx: Tx, paging: owned.Wanted<100>) -> Page<Heading> {
  store.page(edit tx, paging.page())
}

type Title = Text where 1 <= it.char_count() <= 200
data NewProblem is Json { title: Title }

fn create(coach: Coach, edit tx: Tx, new: NewProblem) -> Created<Heading> {
  Created(store.create(edit tx, coach, new.title))
}

fn show(_: Coach, edit tx: Tx, id: Int) -> ProblemView {
  views.of_problem(store.heading(edit tx, id), store.load(edit tx, id))
}

fn remove(coach: Coach, edit tx: Tx, id: Int, mode: Mode) {
  locked = store.lock(edit tx, id)
  access.check_right(coach, :author, locked.heading.author_id)
  if not mode.dry_run { store.remove(edit tx, locked) }
}

data NewGroups is Json { groups: List<Group> }

fn set_groups(coach: Coach, edit tx: Tx, id: Int, mode: Mode, new: NewGroups) -> Report {
  changes.apply(edit tx, coach, :author, id, mode, problem => {
    problem.set_groups(new.groups, mode.allow_gains)
  })
}
