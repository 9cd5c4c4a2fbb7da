// Reads and saves problems. The tables' lines are private, so no other module can reach their rows.
import error
import json { Json }
import sql { Row }
import server/db { Page, Tx }
import server/tables
import ./access { Coach }
import ./rules/filing { Amount, Group, Limit, Points, Sizes, Test }
import ./rules/names { Name }
import ./rules/problem { Problem }

pub data Heading is Json, Row { id: Int, title: Text, author_id: Int }

type Problems {}

Problems is tables.Shared {
  name = "problem"
  fixed = ["author_id"]
}

type Groups {}
Groups is tables.Shared { name = "scoring_group" }

type Tests {}
Tests is tables.Shared { name = "test" }

type Inputs {}
Inputs is tables.Shared { name = "test_input" }

// ## Reading

pub fn page(edit tx: Tx, wanted: db.PageRequest) -> Page<Heading> {
  tx.page<Heading>(Problems.rows(), "id", wanted)
}

pub fn heading(edit tx: Tx, id: Int) -> Heading {
  error.found(tx.find<Heading>(Problems.rows(), id))
}

// This sends several statements, so it needs a snapshot or the problem's lock.
pub fn load(edit tx: Tx, id: Int) -> Problem {
  next_number =
    error.found(tx.one<Int>("select next_number from {Problems.rows()} where id = {id}"))
  Problem.restore(load_groups(edit tx, id), load_tests(edit tx, id), next_number)
}

data GroupRow is Row {
  problem_id: Int,
  position: Int,
  name: Name,
  points: Points,
  limits: json.AsText<List<Limit>>,
}

fn load_groups(edit tx: Tx, id: Int) -> List<Group> {
  tx.all<GroupRow>("select * from {Groups.rows()} where problem_id = {id} order by position")
    .map(row => Group { name: row.name, points: row.points, limits: row.limits.value })
}

data TestRow is Row {
  problem_id: Int,
  number: Int,
  name: Name,
  digest: Text,
  bytes: Amount,
  sizes: json.AsText<Sizes>,
  kept_out_of: List<Name>,
}

fn load_tests(edit tx: Tx, id: Int) -> List<Test> {
  tx.all<TestRow>("select * from {Tests.rows()} where problem_id = {id} order by number")
    .map(row => Test {
      number: row.number,
      name: row.name,
      digest: row.digest,
      bytes: row.bytes,
      sizes: row.sizes.value,
      kept_out_of: row.kept_out_of,
    })
}

pub fn input(edit tx: Tx, id: Int, number: Int) -> List<u8> {
  error.found(tx.one<List<u8>>("""
    select content from {Inputs.rows()} join {Tests.rows()} using (problem_id, digest)
    where problem_id = {id} and number = {number}
    """))
}

// ## Writing

pub fn create(edit tx: Tx, author: Coach, title: Str) -> Heading {
  added = tx.execute_one<Heading>("""
    insert into {Problems.rows()} (title, author_id) values ({title}, {access.account_id(author)})
    on conflict (title) do nothing returning *
    """)
    else fail error.conflict("A problem has that title already.", code: "title_taken")

  save_groups(edit tx, added.id, Problem.new().groups)
  added
}

// A problem that nobody else can change until the transaction ends.
pub type Locked { pub readonly heading: Heading, pub readonly problem: Problem }

pub fn lock(edit tx: Tx, id: Int) -> Locked {
  found = error.found(tx.find_for_update<Heading>(Problems.rows(), id))
  Locked { heading: found, problem: load(edit tx, id) }
}

pub fn remove(edit tx: Tx, locked: Locked) {
  tx.must_change("delete from {Problems.rows()} where id = {locked.heading.id}")
}

// Writes what differs between the locked problem and `after`.
pub fn save(edit tx: Tx, locked: Locked, after: Problem) {
  (id, before) = (locked.heading.id, locked.problem)
  if after.groups != before.groups { save_groups(edit tx, id, after.groups) }
  save_tests(edit tx, id, before.tests, after.tests)
  if after.next_number != before.next_number {
    tx.must_change("update {Problems.rows()} set next_number = {after.next_number} where id = {id}")
  }
}

fn save_groups(edit tx: Tx, id: Int, groups: [Group]) {
  var rows = List<GroupRow>()
  for position, group in groups {
    limits = json.AsText(copy group.limits)
    rows.push(GroupRow { problem_id: id, position, name: group.name, points: group.points, limits })
  }

  tx.execute("delete from {Groups.rows()} where problem_id = {id}")
  _ = tx.insert_all(Groups.rows(), rows)
}

fn test_row(id: Int, test: Test) -> TestRow {
  TestRow {
    problem_id: id,
    number: test.number,
    name: test.name,
    digest: test.digest,
    bytes: test.bytes,
    sizes: json.AsText(copy test.sizes),
    kept_out_of: test.kept_out_of,
  }
}

fn save_tests(edit tx: Tx, id: Int, before: [Test], after: [Test]) {
  saved = Map.of(before, test => (test.number, test_row(id, test)))
  changed = after.map(test => test_row(id, test)).filter(row => saved.get(row.number) != row)
  _ = tx.insert_all(Tests.rows(), changed, on_conflict: """
    (problem_id, number) do update set sizes = excluded.sizes, kept_out_of = excluded.kept_out_of
    """)
}

// Call this in the transaction that saved the test. The input is deleted along with it.
pub fn save_input(edit tx: Tx, id: Int, digest: Str, content: [u8]) {
  tx.execute("""
    insert into {Inputs.rows()} (problem_id, digest, content) values ({id}, {digest}, {content})
    """)
}
