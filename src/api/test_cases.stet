// The routes for a problem's tests.
import codec
import json { Json }
import sha256
import server/db { Tx }
import server/http { Created }
import server/verbs { Verbs }
import /src/access { Coach }
import /src/rules/filing { Pin, Sizes }
import /src/rules/line_ends
import /src/rules/names { Name }
import /src/store
import ./changes { Mode }
import ./refusals
import ./views { Report, TestView }

const convert_route = "POST /problems/:id/tests/:number/unix_lines"

// strict.stet refuses a body that's sent to one of these.
pub const bodiless_routes: List<Text> = [convert_route]

pub fn add_routes(edit router: http.Router<Text>) {
  router.query("GET /problems/:id/tests", list)
  router.query("GET /problems/:id/tests/:number/input", download)
  router.change("PUT /problems/:id/tests/:number/sizes", set_sizes)
  router.change("PUT /problems/:id/tests/:number/groups", file_by_hand)
  router.change("PUT /problems/:id/tests/:number/pin", pin)
  router.change("DELETE /problems/:id/tests/:number/pin", unpin)
  router.change(convert_route, convert)
  router.change("DELETE /problems/:id/tests/:number", delete_one)
  router.change("POST /problems/:id/deletions", delete_many)

  // This leaves room for the largest input, even if JSON escapes every byte of it as two.
  router.with(http.Options { max_body: 33 << 20 }, group => {
    group.change("POST /problems/:id/tests", add)
  })
}

data TestList is Json { tests: List<TestView> }

fn list(_: Coach, edit tx: Tx, id: Int) -> TestList {
  shown = store.load(edit tx, id)
  TestList { tests: shown.tests.map(test => views.of_test(shown, test)) }
}

fn download(_: Coach, edit tx: Tx, id: Int, number: Int) -> http.Response {
  http.bytes(200, "text/plain", store.input(edit tx, id, number))
}

// This body has room for millions of sizes, which wouldn't fit in a request's memory. So reading
// stops well before that, but far enough past the quota to leave an ordinary excess to its refusal.
type SentSizes = Sizes where it.size <= 10_000, "can have at most 8 entries"

data NewTest is Json { name: Name, input: Text, sizes: SentSizes = Map() }

fn add(coach: Coach, edit tx: Tx, id: Int, mode: Mode, new: NewTest) -> Created<Report> {
  digest = codec.hex(sha256.sha256(new.input))
  report = changes.apply(edit tx, coach, :any_coach, id, mode, problem => {
    problem.add_test(new.name, digest, new.input.size, new.sizes)
  })

  if not mode.dry_run { store.save_input(edit tx, id, digest, new.input) }
  Created(report)
}

data NewSizes is Json { sizes: Sizes }

fn set_sizes(coach: Coach, edit tx: Tx, id: Int, number: Int, mode: Mode, new: NewSizes) -> Report {
  changes.apply(edit tx, coach, mode.right_to_refile(), id, mode, problem => {
    problem.set_sizes(number, new.sizes, mode.allow_gains)
  })
}

data Filing is Json { groups: List<Name> }

fn file_by_hand(
  coach: Coach,
  edit tx: Tx,
  id: Int,
  number: Int,
  mode: Mode,
  filing: Filing,
) -> Report {
  changes.apply(edit tx, coach, mode.right_to_refile(), id, mode, problem => {
    problem.file_by_hand(number, Set.of(filing.groups), mode.allow_gains)
  })
}

data NewPin is Json { reason: Pin }

fn pin(coach: Coach, edit tx: Tx, id: Int, number: Int, mode: Mode, new: NewPin) -> Report {
  changes.apply(edit tx, coach, :any_coach, id, mode, problem => problem.pin(number, new.reason))
}

fn unpin(coach: Coach, edit tx: Tx, id: Int, number: Int, mode: Mode) -> Report {
  changes.apply(edit tx, coach, :author, id, mode, problem => problem.unpin(number))
}

fn convert(coach: Coach, edit tx: Tx, id: Int, number: Int, mode: Mode) -> Report {
  // The input is read under the lock, and only once the caller and the number have been checked.
  locked = store.lock(edit tx, id)
  access.check_right(coach, :author, locked.heading.author_id)
  _ = locked.problem.position_of(number) catch refused { fail refusals.explain(refused) }

  input = line_ends.to_unix(store.input(edit tx, id, number))
  digest = codec.hex(sha256.sha256(input))
  (after, conversion) = changes.make(edit tx, locked, mode, problem => {
    problem.convert(number, digest, input.size, mode.allow_gains)
  })

  if conversion.is_new_input and not mode.dry_run { store.save_input(edit tx, id, digest, input) }
  views.of_change(locked.problem, after, mode.dry_run, conversion.run_again)
}

fn delete_one(coach: Coach, edit tx: Tx, id: Int, number: Int, mode: Mode) -> Report {
  delete_many(coach, edit tx, id, mode, Deletion { tests: [number] })
}

data Deletion is Json { tests: List<Int> }

fn delete_many(coach: Coach, edit tx: Tx, id: Int, mode: Mode, deletion: Deletion) -> Report {
  numbers = Set.of(deletion.tests)
  changes.apply(edit tx, coach, :author, id, mode, problem => problem.delete_tests(numbers))
}
