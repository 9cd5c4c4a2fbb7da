// Reads and saves problems. The tables' lines are private, so no other module can reach their rows.
import error
import json { Json }
import sql { Row }
import server/db { Page, Tx }
import server/tables
import ./access { Coach }
import ./rules/filing { Group, Limit, Points }
import ./rules/names { Name }
import ./rules/problem { Problem }

pub data Heading is Json, Row { id: Int, title: Text, author_id: Int }

type Problems {}

Problems is tables.Shared {
  name = "problem"
  fixed = ["author_id"]
}

type Groups {}
Groups is tables.Shared { name = "scoring_group" }

// ## Reading

pub fn page(edit tx: Tx, wanted: db.PageRequest) -> Page<Heading> {
  tx.page<Heading>(Problems.rows(), "id", wanted)
}

pub fn heading(edit tx: Tx, id: Int) -> Heading {
  error.found(tx.find<Heading>(Problems.rows(), id))
}

// This sends several statements, so it needs a snapshot or the problem's lock.
pub fn load(edit tx: Tx, id: Int) -> Problem {
  groups = load_groups(edit tx, id)
  if groups.is_empty() { fail error.not_found() }  // Every problem has a group.
  Problem.restore(groups)
}

data GroupRow is Row {
  problem_id: Int,
  position: Int,
  name: Name,
  points: Points,
  limits: json.AsText<List<Limit>>,
}

fn load_groups(edit tx: Tx, id: Int) -> List<Group> {
  tx.all<GroupRow>("select * from {Groups.rows()} where problem_id = {id} order by position")
    .map(row => Group { name: row.name, points: row.points, limits: row.limits.value })
}

// ## Writing

pub fn create(edit tx: Tx, author: Coach, title: Str) -> Heading {
  added = tx.execute_one<Heading>("""
    insert into {Problems.rows()} (title, author_id) values ({title}, {access.account_id(author)})
    on conflict (title) do nothing returning *
    """)
    else fail error.conflict("A problem has that title already.", code: "title_taken")

  save_groups(edit tx, added.id, Problem.new().groups)
  added
}

// A problem that nobody else can change until the transaction ends. Every write needs one.
pub type Locked { pub readonly heading: Heading, pub readonly problem: Problem }

pub fn lock(edit tx: Tx, id: Int) -> Locked {
  found = error.found(tx.find_for_update<Heading>(Problems.rows(), id))
  Locked { heading: found, problem: load(edit tx, id) }
}

pub fn remove(edit tx: Tx, locked: Locked) {
  tx.must_change("delete from {Problems.rows()} where id = {locked.heading.id}")
}

// Writes what differs between the locked problem and `after`.
pub fn save(edit tx: Tx, locked: Locked, after: Problem) {
  (id, before) = (locked.heading.id, locked.problem)
  if after.groups != before.groups { save_groups(edit tx, id, after.groups) }
}

fn save_groups(edit tx: Tx, id: Int, groups: [Group]) {
  var rows = List<GroupRow>()
  for position, group in groups {
    limits = json.AsText(copy group.limits)
    rows.push(GroupRow { problem_id: id, position, name: group.name, points: group.points, limits })
  }

  tx.execute("delete from {Groups.rows()} where problem_id = {id}")
  _ = tx.insert_all(Groups.rows(), rows)
}
