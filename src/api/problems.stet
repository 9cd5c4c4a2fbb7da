// The routes for whole problems.
import json { Json }
import server/db { Tx }
import server/http { Created }
import server/verbs { Verbs }
import /src/access { Coach }
import /src/store { Heading }

pub fn add_routes(edit router: http.Router<Text>) { router.change("POST /problems", create) }

type Title = Text where 1 <= it.char_count() <= 200
data NewProblem is Json { title: Title }

fn create(coach: Coach, edit tx: Tx, new: NewProblem) -> Created<Heading> {
  Created(store.create(edit tx, coach, new.title))
}
