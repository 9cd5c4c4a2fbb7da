# Pruning contest test sets

An HTTP service, on Postgres, for the coaches of a programming olympiad team. It files each problem's
tests into scoring groups by their sizes, and scores sample solutions from the results that coaches
enter. It merges collections of tests, suggests tests that can go, and refuses a deletion that could
give a known wrong solution points. Coaches pin the tests that must stay, and give groups a margin of
tests to keep in reserve. It doesn't run solutions. NOTES.md has the finer rules.

## Running it

`stet release` builds the server in out/. It needs `DATABASE_URL`, which names a database on Postgres 14
or later, and `ADMIN_TOKEN`, a secret of at least 16 bytes. It makes its own tables, and listens on
`HOST` and `PORT` (127.0.0.1:8080). To reach it by a domain name, list that in `HOSTS`.
A build from before pins and margins would ignore them, so it won't start on a database that this one has
opened. Stop any that's running before you upgrade. One from before withdrawn tests does start, and can put
them back in a group.

With the server running, this sets up a problem whose brute force solution should earn 30 points:

```sh
call() { curl -s -X "$1" "127.0.0.1:8080$2" -H "Authorization: Bearer $TOKEN" ${3:+--json "$3"}; echo; }
TOKEN=$ADMIN_TOKEN
call POST /accounts '{"name":"ann","role":"coach"}'
TOKEN=$(call POST /accounts/2/token | jq -r .token)

call POST /problems '{"title":"Sums"}'
call PUT /problems/1/groups '{"groups":[
  {"name":"small","points":30,"limits":[{"measure":"n","max":10}]},
  {"name":"full","points":70,"limits":[{"measure":"n","max":1000}]}]}'
for n in 5 500 900; do
  call POST /problems/1/tests "{\"name\":\"n$n\",\"input\":\"$n\",\"sizes\":{\"n\":$n}}"
done
call POST /problems/1/solutions '{"name":"brute","kind":"slow","expected":30}'
call PATCH /problems/1/solutions/brute/results '{"results":[{"test":1,"verdict":"accepted"},
  {"test":2,"verdict":"time_limit"},{"test":3,"verdict":"time_limit"}]}'

call GET /problems/1/suggestions    # Test 2 can go.
call DELETE /problems/1/tests/2
call DELETE /problems/1/tests/3     # 409: brute could gain 70 points in group full.
```

This merges in a collection that disagrees about the input 900, and reviews that:

```sh
call POST /problems '{"title":"Sums, last year"}'
call POST /problems/2/tests '{"name":"big","input":"900"}'
call POST /problems/2/solutions '{"name":"brute","kind":"slow","expected":100}'
call PATCH /problems/2/solutions/brute/results '{"results":[{"test":1,"verdict":"accepted"}]}'

held=$(call POST /problems/1/merges '{"source":2}')    # 409, with the conflicts
call POST /problems/1/merges "$(echo "$held" | jq '{source: 2, review: {keep_ours: .conflicts}}')"
```

This pins the statement's sample, and has the group full keep three tests, two of which catch brute:

```sh
call PUT /problems/1/tests/1/pin '{"reason":"Sample in the statement"}'
call DELETE /problems/1/tests/1     # 409: it's pinned.

call PUT /problems/1/groups '{"groups":[
  {"name":"small","points":30,"limits":[{"measure":"n","max":10}]},
  {"name":"full","points":70,"limits":[{"measure":"n","max":1000}],"min_tests":3,"min_catches":2}]}'
# That warns that full has only two tests, and one catch. Test 1 counts in both small and full.
call POST /problems/1/tests '{"name":"n700","input":"700","sizes":{"n":700}}'
call PATCH /problems/1/solutions/brute/results '{"results":[{"test":4,"verdict":"time_limit"}]}'

call GET /problems/1/suggestions    # Test 4 stays, for the margin.
call DELETE /problems/1/tests/4     # 409: full would be left under both of its margins.
```

## Routes

Every route but `GET /healthz` needs a bearer token. All coaches see all problems. The coach who creates
a problem is its author, and an admin may do whatever an author may. `P` stands for `/problems/:id`.

| Route | Who | Body, or what it shows |
|-|-|-|
| `GET /accounts` | admin | A page of `items`, as for problems. Each has an account's `id`, `name` and `role`, in order of id |
| `POST /accounts` | admin | `name`, and a `role` of `coach` or `admin` |
| `POST /accounts/:id/token` | admin | A new token, which ends the last one. Account 1 only has `ADMIN_TOKEN` |
| `POST /problems` | coach | `title`. It starts with one group, worth 100 points |
| `GET /problems` | coach | A page of `items`. Pass its `next` as `?after=` |
| `GET P` | coach | Groups and their tests, solutions and their scores, and warnings |
| `DELETE P` | author | |
| `PUT P/groups` | author | All of the `groups`: `name`, `points`, `min_tests`, `min_catches`, and `limits` of `measure`, `min`, `max` |
| `POST P/tests` | coach | `name`, `input`, `sizes`. An input that the problem has already is refused |
| `GET P/tests` | coach | Each test's sizes, groups and results, the groups that it's `kept_out_of`, and its `pin` if it has one |
| `GET P/tests/:number/input` | coach | The input itself |
| `PUT P/tests/:number/sizes` | coach | `sizes` |
| `PUT P/tests/:number/groups` | coach | The `groups` to have it in, of those whose limits it satisfies. With none, it's withdrawn |
| `PUT P/tests/:number/pin` | coach | A `reason` of 1 to 200 characters, with no control character. It replaces any earlier one |
| `DELETE P/tests/:number/pin` | author | Succeeds even if the test has no pin |
| `POST P/tests/:number/unix_lines` | author | No body. Converts the input's line ends from CRLF to LF |
| `DELETE P/tests/:number` | author | |
| `POST P/deletions` | author | `tests`, a list of numbers. All of them go, or none |
| `POST P/solutions` | coach | `name`, `expected`, and a `kind` of `correct`, `wrong` or `slow` |
| `PUT P/solutions/:name` | author | `kind`, `expected` |
| `DELETE P/solutions/:name` | author | |
| `PATCH P/solutions/:name/results` | coach | `results`, each with a `test` and a `verdict` |
| `GET P/suggestions` | coach | The tests that `can_go` together, and why each of the others `must_stay` |
| `POST P/merges` | author | `source`, which is left as it is, and a `review` with `keep_ours` and `keep_theirs` |
| `GET P/merges` | coach | A page of past merges, and their reviews |

- **To shut someone out,** make a new token for their account. An admin may have made other accounts, or
  taken the token of one. So do the same for every other account in `GET /accounts`, and list them again in
  case one was added meanwhile.
- **Sizes** are whole numbers that a coach declares, such as `n`. A limit may also be on `bytes`, the
  input's length. Both ends of a limit are inside it.
- **Verdicts** are `accepted`, `wrong_answer`, `time_limit`, `memory_limit` and `runtime_error`.
- **A solution earns a group's points** if it passes all of the group's tests. A score has a `least` and
  a `most`, which differ while results are missing. A correct solution is expected to earn 100.
- **A change to a problem's contents replies with a report** of what was `added`, `deleted`, `refiled`
  and `rescored`. Its `warnings` list empty groups, tests in no group, solutions that are off their
  expected score, and `shortfalls`. Its `run_again` is empty, except after converting. Add `?dry_run=true`
  to see the report and save nothing.
- **A write is refused** if it has an unknown name in its query, or a body that it doesn't take. Making
  an account, a token or a problem has no dry run, and takes no query.
- **A refusal** has an `error` in words, and a `code` if one of the problem's rules refused it. If that's
  over scores, pins, margins, conflicts or a twin's filing, it also has `reasons`, and the same facts as data.
- **A withdrawn test** is one that's kept out of all of its problem's groups. Filing a test in no group does
  that, even for the groups that it doesn't fit. It stays withdrawn through any change of groups, sizes or line
  ends, until it's filed by hand in some group. If a merge adds it, it arrives withdrawn, but if we have its
  input already, our filing stays. Earlier builds only kept a test out of the groups that it fitted, and saved
  tests are left as they are. So one that you took out earlier may need filing in no group again.
- **A pinned test** can't be deleted, though it can be refiled. A merge brings the source's pins along, to
  new and identical tests alike. Where both are pinned, our reason stays.
- **Margins** are from 0 to 500, and are 0 if they're left out when the groups are set. A merge keeps ours.
  `min_tests` is how many tests a group should hold, and `min_catches` is how many of them should have a
  recorded failure of each wrong or slow solution. A group's count includes the tests that it shares with
  smaller groups, so small tests alone can meet a larger group's margin.
- **A shortfall** is a count that's under its margin. It has the `group`, the `solution` unless it's the
  count of tests, the margin as `wanted`, and the count as `has`. Only a deletion is refused over one, if it
  lowers that count. Warnings leave out a solution that the group doesn't catch at all.
- **A deletion's refusals** come in this order: `no_such_test`, `pinned` with its `tests`,
  `wrong_solution_gains`, and `below_margin` with its `shortfalls`. `allow_gains` overrules none of them.
- **A change of groups, sizes or filing** is refused if it would raise a wrong or slow solution above its
  expected score, or if a test that leaves a group has a missing result that could hide such a rise.
  One that's expected to earn 100 is judged as if that were 0, so it may not rise until the author revises
  it. The author can overrule the guard with `?allow_gains=true`. Renaming groups or moving points is
  judged only by the two ends of each range, so while results are missing, a gain can hide inside one.
- **Sizes that a review takes from the source** get the same guard. It compares the merge as reviewed with
  the same merge keeping our side in every conflict about a size, so a refusal shows those two scores.
- **Converting** removes each run of carriage returns that comes just before a line feed, and nothing else.
  The test keeps its number, name, sizes, results and pin, and is refiled by its new length, under the same
  guard. With nothing to convert, nothing changes. Adding tests and merging never convert.
- **Run failing solutions again after converting,** since one may have failed only over a carriage return.
  If the input changed, `run_again` names each solution, of any kind, with a recorded failure on the test,
  unless its twin has its own result for that solution. They're in the order of their names' bytes. Those
  failures count as catches until they're recorded over, so do that before you delete any tests.
- **If a twin has the converted input already,** the twin stays, and gains the results and sizes of the
  copy, which is `deleted`. That's refused as `needs_review` if the two disagree, so correct one first. In
  its `conflicts`, `test` and `ours` are the twin's, and `source_test` and `theirs` are the copy's. Next, it's
  refused as `filed_differently` if either is in a group that the other is kept out of, with those `groups` in
  the problem's order. Otherwise the twin is kept out of every group that either was. Then come a deletion's
  refusals: the copy is `pinned`, it may be the last catch in a group that the twin isn't in, or a count would
  fall `below_margin`. Last come the guard on refiling the twin, which is the only one that `allow_gains`
  overrules, and the quota of sizes.
- **Suggestions** leave each group a test that catches each solution that it catches now, and its
  smallest and largest test by each size. They keep the pins and margins too, and a pinned test counts
  toward all that its groups need. They only know the solutions that you've entered, so nothing is
  suggested until a wrong or slow one has a recorded failure on a test that's in a group.
- **Quotas.** A problem has up to 500 tests, 50 solutions, 20 groups and 256 MiB of input. A test has up
  to 16 MiB and 8 sizes, and a group up to 8 limits. A name has up to 64 letters, digits or any of `._-`.
  A new test's JSON has up to 33 MiB, so send a large input as UTF-8, and not as `\u` escapes.

## What's proved, and what isn't

These are proved of the functions in src/rules/, for every problem. A solution's "true score" is what it
would earn if all of its missing results were known. Deleting a whole problem is outside these rules, and
takes its pinned tests too.
- **Filing.** A test is listed and scored in just the groups whose limits it satisfies, less those that a
  coach took it out of.
- **Points.** A problem's groups total 100 points after every change. The database checks that too.
- **Numbers.** No two of a problem's tests have the same number or SHA-256, and no change gives a test a
  number that was given out before.
- **Scores.** A score's range holds the true score, whatever the missing results are. It's one number once
  every result is in and no group is empty.
- **Deletions.** A deletion of tests that exist is refused exactly if one is pinned, if a wrong or slow
  solution would gain points for some outcome of its missing results, or if it would lower a group's tests
  or catches and leave them under its margin. It removes just the tests that it names, and no other change
  but converting removes any. If tests can be deleted together, so can any few of them, and then the rest.
- **Pins.** No change but unpinning a test removes its pin, and none removes a pinned test. Pinning and
  unpinning change nothing else.
- **Refiling.** A refiling is setting the groups or a test's sizes, filing a test by hand, converting a test
  that has no twin, or taking a disputed size in a merge. No other change takes a test out of a group
  without deleting it. A test that's filed by hand is in just the groups asked for.
- **Withdrawing.** Filing a test in no group withdraws it, and no change but filing by hand puts it in a group
  again. A test that a merge adds is withdrawn exactly if it was in the source.
- **The guard on refiling.** Unless the author overrules it, no refiling raises either end of a wrong or slow
  solution's range to above its expected score. If the groups keep their names, order and points, the same
  holds for its true score. Here an expected score of 100 counts as 0. The rest of a merge isn't guarded, so
  the source's results, or a size that we hadn't declared, can raise a score.
- **Merges.** If two tests with the same SHA-256 differ in a result or a size, a merge is refused until its
  review picks one side. It's also refused if a solution is correct in one problem, and wrong or slow in the
  other. Nothing else refuses it but the quotas, and the guard on refiling if it takes a disputed size.
- **What a merge keeps.** The merged problem has the tests and solutions of both and no others, with every
  result and size that the review didn't decide against. It has our groups and margins, and the pins of
  both, with our reason where both have one. Unless the review takes the source's side somewhere, none of
  our tests leaves a group, and the top of no score's range rises.
- **Converting.** Just the carriage returns that lead up to a line feed are removed, and no CRLF is left.
  With no twin, only the test's length and SHA-256 change, and only the guard on refiling can refuse that.
  What's proved about scores assumes that a solution does the same with either kind of line end.
- **Converting a copy that has a twin.** Only the copy goes, and only if the two don't disagree. The twin gets
  every result and size of both. No count is lowered to below its margin, and no wrong or slow solution's
  true score rises. Its range can still rise past its expected score, but only if the author overrules the
  guard, or one test's result fills in the other's missing one. The twin is kept out of just the groups that
  either was, and the two never become one if either was in one of those.
- **Suggestions.** Nothing is suggested unless a wrong or slow solution has a recorded failure on a test that's
  in a group.
- **The rest stays as it was.** Each change alters only what it's about, and a refused one alters nothing.
  So correcting a test's sizes doesn't put it back in a group that a coach took it out of.

These are proved of every route, including any that's added later:
- A dry run saves no change to a problem.
- No problem is saved with a reused test number, or over its quotas of tests, solutions, sizes and bytes.
- Only a problem's author or an admin removes it, merges into it, changes its groups or margins, deletes,
  converts or unpins a test, revises or removes a solution, or overrules the guard on refiling.
- A test's length and SHA-256 only change in a request that converts a test.
- No added or converted input is saved under a SHA-256 that isn't its own.
- A problem is only saved without one of its pinned tests, or its pin, if the request unpinned a test.
- A withdrawn test is only saved as no longer withdrawn if the request filed a test by hand.

The proofs stop at src/store.stet, since they can't see what a SQL statement does. They also trust sign-in
to say who is calling, and the library to read the request.

These are checked at run time:
- Each time that a problem is loaded: its points total 100, its names, numbers and SHA-256s are distinct,
  and its numbers are below the next one. The proofs start from those facts.
- On every call for suggestions: no pin, margin or guard would refuse their deletion, and it would empty no
  group, change no score, and leave each group its smallest and largest value of every size, including
  `bytes`. Given that check, it's proved that any few of them can be deleted too.

The rest is only tested:
- That a score's range is no wider than it has to be, that a refiling is only refused over a gain as
  NOTES.md says, and that suggestions miss no further test that could go. Also which refusal a deletion
  gets, and the pins and shortfalls that are listed. All are compared with a brute-force model.
- That a copy and its twin are only kept apart for the reasons above, and in that order.
- That `run_again` names just the solutions whose failures a conversion carries over to another input.
- That a test's input is saved at all when it's added, merged or converted, and that it downloads with the
  length and SHA-256 that it's listed with, also after a race or a crash.
- For each route that changes a problem: its dry run replies as the change does, a refusal saves nothing,
  no other problem is touched, strangers are refused, and those who may use it can. A test fails if such
  a route is missing from their list.
- That a misspelled dry run is refused, as is one for a write that has none.
- That a route gives the proved functions the right values, such as the input to convert, and whether the
  author asked for `allow_gains`. Also reports, explanations, accounts, and hashing an input.
- Changes made at once. A deletion is raced against results, limits, margins, filing, sizes, a pin, a new
  solution and another deletion, and a merge against changes to its target and its source. A conversion is
  raced against adding its twin, a merge from its problem and another conversion, and withdrawing a test against
  renaming a group. Each pair has to end as it would in turn.
- Saving and loading, including the next test number, problems from before pins and margins, lost replies
  and crashes. test/largest.py sends the built server the largest problem that the quotas allow, and bodies
  that hold millions of entries.
