// The tables.
import server/db
import server/db_rules

pub type Migrations {}

// At startup the server runs any of these that it hasn't run before. To change a table, add a step
// at the end, and never edit one that has run.
pub Migrations is db.Schema {
  steps = [
    // Another app has another id, so neither starts on the other's database.
    db.app_id("96dc183b845d1fab"),
    db.step(
      "create_account",
      """
        create table account (
          id bigserial primary key,
          name text not null unique,
          role text not null,
          token_hash bytea unique);
        insert into account (name, role) values ('admin', 'admin')
        """,
    ),
    db.step(
      "create_problem",
      """
        create table problem (
          id bigserial primary key,
          title text not null unique,
          author_id bigint not null references account)
        """,
    ),
    db.step(
      "create_scoring_group",
      """
        create table scoring_group (
          problem_id bigint not null references problem on delete cascade,
          position integer not null,
          name text not null,
          points integer not null check (points between 0 and 100),
          limits jsonb not null,
          primary key (problem_id, name))
        """,
    ),
    db_rules.always(
      "points_total_100",
      "problem",
      "100 = (select sum(points) from scoring_group where problem_id = problem.id)",
    ),
    db.step(
      "create_test",
      """
        alter table problem add next_number bigint not null default 1;
        create table test (
          problem_id bigint not null references problem on delete cascade,
          number bigint not null,
          name text not null,
          digest text not null,
          bytes bigint not null check (bytes >= 0),
          sizes jsonb not null,
          kept_out_of text[] not null,
          primary key (problem_id, number),
          unique (problem_id, digest));
        create table test_input (
          problem_id bigint not null,
          digest text not null,
          content bytea not null,
          primary key (problem_id, digest),
          foreign key (problem_id, digest) references test (problem_id, digest) on delete cascade)
        """,
    ),
    db.step(
      "create_solution",
      """
        create table solution (
          problem_id bigint not null references problem on delete cascade,
          name text not null,
          kind text not null,
          expected integer not null check (expected between 0 and 100),
          primary key (problem_id, name));
        create table result (
          problem_id bigint not null,
          test bigint not null,
          solution text not null,
          verdict text not null,
          primary key (problem_id, test, solution),
          foreign key (problem_id, test) references test on delete cascade,
          foreign key (problem_id, solution) references solution on delete cascade);
        create index result_by_solution on result (problem_id, solution)
        """,
    ),
    db.step(
      "create_past_merge",
      """
        create table past_merge (
          id bigserial primary key,
          problem_id bigint not null references problem on delete cascade,
          source_title text not null,
          merged_by bigint not null references account,
          merged_at timestamptz not null default now(),
          review jsonb not null);
        create index past_merge_by_problem on past_merge (problem_id, id)
        """,
    ),
    // An older build would delete pinned tests, so it must not start.
    db.step("add_test_pin", "alter table test add pin text").block_rollback(),
    // It would also delete tests below a margin, and clear the margins whenever it saved groups.
    db.step(
      "add_group_margins",
      """
        alter table scoring_group
          add min_tests integer not null default 0 check (min_tests between 0 and 500),
          add min_catches integer not null default 0 check (min_catches between 0 and 500)
        """,
    ).block_rollback(),
  ]
}
