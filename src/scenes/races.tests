// Pairs of changes that are made at once. Both start from `set_up_writes`.
import keys
import tasks
import server/db
import server/scenarios { Reply }
import server/test_db
import /src/main { with_server }
import ./helpers/clients { admin, open_connections, server_keys }
import ./helpers/fixtures { reviewed_merge, set_up_writes }
import ./helpers/groups { Group, full, groups_json, small, unlimited_full }
import ./helpers/requests { Write, conversion, write }

with scenarios
with Keys, keys.KeyChecks = server_keys()

fn write_to_source(method: Str, path: Str, body: Str = "") -> Write {
  Write { method, path: "/problems/2{path}", body }
}

// In each pair, it matters which comes first. These have the most at stake: the second of each
// makes the first unsafe.
fn unsafe_pairs() -> List<(Write, Write)> {
  (deletion, merger) = (write("DELETE", "/tests/3"), write("POST", "/merges", reviewed_merge))
  passes = `{"results":[{"test":2,"verdict":"accepted"}]}`
  fails_too = `{"results":[{"test":2,"verdict":"wrong_answer"}]}`
  [
    (deletion, write("PATCH", "/solutions/brute/results", passes)),
    (write("DELETE", "/tests/2"), write("PUT", "/groups", groups_json([small, full.up_to(600)]))),
    (merger, write_to_source("PATCH", "/solutions/brute/results", fails_too)),
  ]
}

const merge_back: Str = """
  \{"source":1,"review":\{"keep_ours":[\{"about":"verdict","test":2,"source_test":3,
    "solution":"brute","ours":"accepted","theirs":"time_limit"}]}}
  """

fn other_pairs() -> List<(Write, Write)> {
  (deletion, merger) = (write("DELETE", "/tests/3"), write("POST", "/merges", reviewed_merge))
  new_test = `{"name":"new","input":"new"}`
  [
    (deletion, write("DELETE", "/tests/2")),
    (deletion, write("PUT", "/tests/2/groups", `{"groups":[]}`)),
    (deletion, write("PUT", "/tests/3/sizes", `{"sizes":{"n":9}}`)),
    (deletion, write("POST", "/solutions", `{"name":"new","kind":"wrong","expected":0}`)),
    (
      deletion,
      write("PUT", "/groups", groups_json([small, Group { ..unlimited_full, min_catches: 2 }])),
    ),
    (deletion, write("PUT", "/tests/3/pin", `{"reason":"Sample"}`)),
    (deletion, merger),
    (merger, write("POST", "/tests", new_test)),
    (merger, write_to_source("POST", "/tests", new_test)),
    (merger, write_to_source("PUT", "/tests/2/sizes", `{"sizes":{"n":901}}`)),
    (merger, write_to_source("PUT", "/tests/2/pin", `{"reason":"Sample"}`)),
    (merger, write_to_source("DELETE", "/solutions/greedy")),
    (merger, write_to_source("DELETE", "")),
    (
      write("PUT", "/tests/2/groups", `{"groups":[]}`),
      write("PUT", "/groups", groups_json([small, unlimited_full.named("large")])),
    ),
    (conversion(4), write("POST", "/tests", `{"name":"twin","input":"n60\n"}`)),
    (conversion(4), write_to_source("POST", "/merges", merge_back)),
  ]
}

// The replies to a pair of requests, and the problems that they left.
data Ending { replies: List<Text> = [], rows: List<scenarios.StoredRow> = [] }

fn ending_of(send: fn() -> List<Reply>) -> Ending {
  var ending = Ending {}
  with_server(() => {
    _ = set_up_writes()
    open_connections()
    ending.replies = send().map(reply => "{reply.status()} {reply.body}")

    // Those two tables have random tokens and times in them.
    ending.rows = test_db.read_rows().filter(row => row.table is not "account" | "past_merge")
  })

  ending
}

fn in_turn(first: Write, second: Write) -> List<Reply> {
  [first.send(admin()), second.send(admin())]
}

const hold_time = 900ms

// Until this returns, a request can read the problems, but stops at its first write to their
// contents.
fn hold_up_writes() {
  with db.Pool = db.new_pool(), db.Db = test_db.of_scene() {
    db.transaction_no_retry(tx => {
      _ = tx.execute_and_count("lock table scoring_group, test, solution, result in share mode")
      _ = tasks.sleep(hold_time)
    })
  }
}

fn send_while_held_up(request: Write, delay: Duration) -> Reply {
  began = Clock.monotonic()
  _ = tasks.sleep(delay)
  reply = request.send(admin())
  expect Clock.monotonic() - began >= hold_time  // Otherwise the requests didn't overlap.
  reply
}

// The second request arrives when the first has made up its mind, but hasn't saved anything.
fn overlapping(first: Write, second: Write) -> List<Reply> {
  (_, early, late) = tasks.all(
    () => hold_up_writes(),
    () => send_while_held_up(first, hold_time / 3),
    () => send_while_held_up(second, hold_time * 2 / 3),
  )

  [early, late]
}

test "a change that arrives in the middle of another waits for it, and is judged by what it left" {
  (one, other) = each(unsafe_pairs() + other_pairs())
  (forward, backward) = (ending_of(() => in_turn(one, other)), ending_of(() => in_turn(other, one)))
  expect forward != Ending { ..backward, replies: backward.replies.reversed() }

  expect ending_of(() => overlapping(one, other)) == forward
  expect ending_of(() => overlapping(other, one)) == backward
}

test "two changes that are sent at once end as they would in one order or the other" {
  set_time_limit(5m)
  (one, other) = each(unsafe_pairs())
  raced = ending_of(() => simulate(only: [], () => {
    tasks.map([copy one, copy other], request => request.send(admin()))
  }))

  expect raced == ending_of(() => in_turn(one, other))
    or raced == ending_of(() => in_turn(other, one).reversed())
}
