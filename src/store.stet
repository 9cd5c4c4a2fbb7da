// Reads and saves problems. The tables' lines are private, so no other module can reach their rows.
import error
import json { Json }
import sql { Row }
import server/db { Page, Tx }
import server/tables
import ./access { Coach }
import ./rules/filing { Amount, Group, Limit, Margin, Pin, Points, Sizes, Test }
import ./rules/merging { Review }
import ./rules/names { Name }
import ./rules/problem { Problem }
import ./rules/scoring { Kind, Solution, Verdict }

pub data Heading is Json, Row { id: Int, title: Text, author_id: Int }

type Problems {}

Problems is tables.Shared {
  name = "problem"
  fixed = ["author_id"]
}

type Groups {}
Groups is tables.Shared { name = "scoring_group" }

type Tests {}
Tests is tables.Shared { name = "test" }

type Inputs {}
Inputs is tables.Shared { name = "test_input" }

type Solutions {}
Solutions is tables.Shared { name = "solution" }

type Results {}
Results is tables.Shared { name = "result" }

type PastMerges {}
PastMerges is tables.Shared { name = "past_merge" }

// ## Reading

pub fn page(edit tx: Tx, wanted: db.PageRequest) -> Page<Heading> {
  tx.page<Heading>(Problems.rows(), "id", wanted)
}

pub fn heading(edit tx: Tx, id: Int) -> Heading {
  error.found(tx.find<Heading>(Problems.rows(), id))
}

// This sends several statements, so it needs a snapshot or the problem's lock.
pub fn load(edit tx: Tx, id: Int) -> Problem {
  next_number =
    error.found(tx.one<Int>("select next_number from {Problems.rows()} where id = {id}"))
  Problem.restore(
    load_groups(edit tx, id),
    load_tests(edit tx, id),
    load_solutions(edit tx, id),
    next_number,
  )
}

data GroupRow is Row {
  problem_id: Int,
  position: Int,
  name: Name,
  points: Points,
  limits: json.AsText<List<Limit>>,
  min_tests: Margin,
  min_catches: Margin,
}

fn load_groups(edit tx: Tx, id: Int) -> List<Group> {
  tx.all<GroupRow>("select * from {Groups.rows()} where problem_id = {id} order by position")
    .map(row => Group {
      name: row.name,
      points: row.points,
      limits: row.limits.value,
      min_tests: row.min_tests,
      min_catches: row.min_catches,
    })
}

data TestRow is Row {
  problem_id: Int,
  number: Int,
  name: Name,
  digest: Text,
  bytes: Amount,
  sizes: json.AsText<Sizes>,
  kept_out_of: List<Name>,
  pin: Pin?,
}

data ResultRow is Row { problem_id: Int, test: Int, solution: Name, verdict: Verdict }

fn load_tests(edit tx: Tx, id: Int) -> List<Test> {
  var results = Map<Int, Map<Name, Verdict>>()
  for row in tx.all<ResultRow>(
    "select * from {Results.rows()} where problem_id = {id} order by test, solution"
  ) {
    results.get_or_insert(row.test, Map())[row.solution] = row.verdict
  }

  tx.all<TestRow>("select * from {Tests.rows()} where problem_id = {id} order by number")
    .map(row => Test {
      number: row.number,
      name: row.name,
      digest: row.digest,
      bytes: row.bytes,
      sizes: row.sizes.value,
      kept_out_of: row.kept_out_of,
      results: results.swap_remove(row.number) else Map(),
      pin: row.pin,
    })
}

data SolutionRow is Row { problem_id: Int, name: Name, kind: Kind, expected: Points }

fn load_solutions(edit tx: Tx, id: Int) -> List<Solution> {
  tx.all<SolutionRow>("select * from {Solutions.rows()} where problem_id = {id} order by name")
    .map(row => Solution { name: row.name, kind: row.kind, expected: row.expected })
}

pub fn input(edit tx: Tx, id: Int, number: Int) -> List<u8> {
  error.found(tx.one<List<u8>>("""
    select content from {Inputs.rows()} join {Tests.rows()} using (problem_id, digest)
    where problem_id = {id} and number = {number}
    """))
}

pub data PastMerge is Json, Row {
  id: Int,
  source_title: Text,  // The source itself may have been deleted since.
  merged_by: Int,
  merged_at: Moment,
  review: json.AsText<Review>,
}

pub fn past_merges(edit tx: Tx, id: Int, wanted: db.PageRequest) -> Page<PastMerge> {
  tx.page<PastMerge>(PastMerges.rows().where("problem_id = {id}"), "id", wanted)
}

// ## Writing

pub fn create(edit tx: Tx, author: Coach, title: Str) -> Heading {
  added = tx.execute_one<Heading>("""
    insert into {Problems.rows()} (title, author_id) values ({title}, {access.account_id(author)})
    on conflict (title) do nothing returning *
    """)
    else fail error.conflict("A problem has that title already.", code: "title_taken")

  save_groups(edit tx, added.id, Problem.new().groups)
  added
}

// A problem that nobody else can change until the transaction ends.
pub type Locked { pub readonly heading: Heading, pub readonly problem: Problem }

pub fn lock(edit tx: Tx, id: Int) -> Locked {
  found = error.found(tx.find_for_update<Heading>(Problems.rows(), id))
  Locked { heading: found, problem: load(edit tx, id) }
}

// The lower id is locked first, so that opposite merges can't deadlock.
pub fn lock_both(edit tx: Tx, first: Int, second: Int) -> (Locked, Locked) {
  lower = lock(edit tx, min(first, second))
  higher = lock(edit tx, max(first, second))
  if first < second { (lower, higher) } else { (higher, lower) }
}

pub fn remove(edit tx: Tx, locked: Locked) {
  tx.must_change("delete from {Problems.rows()} where id = {locked.heading.id}")
}

// Writes what differs between the locked problem and `after`.
pub fn save(edit tx: Tx, locked: Locked, after: Problem) {
  (id, before) = (locked.heading.id, locked.problem)
  if after.groups != before.groups { save_groups(edit tx, id, after.groups) }
  save_tests(edit tx, id, before.tests, after.tests)
  save_solutions(edit tx, id, before.solutions, after.solutions)
  save_results(edit tx, id, before.tests, after.tests)
  if after.next_number != before.next_number {
    tx.must_change("update {Problems.rows()} set next_number = {after.next_number} where id = {id}")
  }
}

fn save_groups(edit tx: Tx, id: Int, groups: [Group]) {
  var rows = List<GroupRow>()
  for position, group in groups {
    rows.push(GroupRow {
      problem_id: id,
      position,
      name: group.name,
      points: group.points,
      limits: json.AsText(copy group.limits),
      min_tests: group.min_tests,
      min_catches: group.min_catches,
    })
  }

  tx.execute("delete from {Groups.rows()} where problem_id = {id}")
  _ = tx.insert_all(Groups.rows(), rows)
}

fn test_row(id: Int, test: Test) -> TestRow {
  TestRow {
    problem_id: id,
    number: test.number,
    name: test.name,
    digest: test.digest,
    bytes: test.bytes,
    sizes: json.AsText(copy test.sizes),
    kept_out_of: test.kept_out_of,
    pin: test.pin,
  }
}

fn save_tests(edit tx: Tx, id: Int, before: [Test], after: [Test]) {
  saved = Map.of(before, test => (test.number, test_row(id, test)))
  kept = Set.of(after.map(test => test.number))
  gone = saved.keys().filter(number => not kept.has(number))
  if not gone.is_empty() {
    tx.execute("delete from {Tests.rows()} where problem_id = {id} and number = any({gone})")
  }

  changed = after.map(test => test_row(id, test)).filter(row => saved.get(row.number) != row)

  // An input's row refers to its test by the digest, so it has to go before that can change.
  for row in changed {
    if saved.get(row.number) is some(was) and was.digest != row.digest {
      tx.execute("delete from {Inputs.rows()} where problem_id = {id} and digest = {was.digest}")
    }
  }

  _ = tx.insert_all(Tests.rows(), changed, on_conflict: """
    (problem_id, number) do update
    set digest = excluded.digest, bytes = excluded.bytes, sizes = excluded.sizes,
      kept_out_of = excluded.kept_out_of, pin = excluded.pin
    """)
}

fn save_solutions(edit tx: Tx, id: Int, before: [Solution], after: [Solution]) {
  if after == before { return }

  kept = after.map(solution => copy solution.name)
  tx.execute("delete from {Solutions.rows()} where problem_id = {id} and name <> all({kept})")
  rows = after.map(solution => SolutionRow {
    problem_id: id,
    name: solution.name,
    kind: solution.kind,
    expected: solution.expected,
  })

  _ = tx.insert_all(Solutions.rows(), rows, on_conflict: """
    (problem_id, name) do update set kind = excluded.kind, expected = excluded.expected
    """)
}

// A result only goes away with its test or its solution, and the foreign keys see to that.
fn save_results(edit tx: Tx, id: Int, before: [Test], after: [Test]) {
  var changed = List<ResultRow>()
  for test in after {
    saved = before.first_where(earlier => earlier.number == test.number)
    for solution, verdict in test.results {
      if saved is some(earlier) and earlier.results.get(solution) == verdict { continue }
      changed.push(ResultRow { problem_id: id, test: test.number, solution, verdict })
    }
  }

  _ = tx.insert_all(Results.rows(), changed, on_conflict: """
    (problem_id, test, solution) do update set verdict = excluded.verdict
    """)
}

// Call this in the transaction that saved a new test or digest. The input is deleted with its test.
pub fn save_input(edit tx: Tx, id: Int, digest: Str, content: [u8]) {
  tx.execute("""
    insert into {Inputs.rows()} (problem_id, digest, content) values ({id}, {digest}, {content})
    """)
}

// Call this after saving a merge, to bring over the inputs of the tests that it added.
pub fn copy_inputs(edit tx: Tx, source: Locked, target: Locked) {
  (source_id, target_id) = (source.heading.id, target.heading.id)
  held = target.problem.tests.map(test => copy test.digest)
  tx.execute("""
    insert into {Inputs.rows()} (problem_id, digest, content)
    select {target_id}, digest, content from {Inputs.rows()}
    where problem_id = {source_id} and digest <> all({held})
    """)
}

pub fn save_merge(edit tx: Tx, coach: Coach, source: Locked, target: Locked, take review: Review) {
  tx.execute("""
    insert into {PastMerges.rows()} (problem_id, source_title, merged_by, review)
    values ({target.heading.id}, {source.heading.title}, {access.account_id(coach)}, {json.AsText(review)})
    """)
}
