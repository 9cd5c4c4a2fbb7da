# The API

README.md explains the terms that this page uses, and NOTES.md has the finer rules.

## Routes

Every route but `GET /healthz` needs a bearer token. All coaches see all problems, and an admin may do
whatever an author may. `P` stands for `/problems/:id`.

| Route | Who | Body, or what it shows |
|-|-|-|
| `GET /accounts` | admin | A page of `items`, as for problems. Each has an account's `id`, `name` and `role`, in order of id |
| `POST /accounts` | admin | `name`, and a `role` of `coach` or `admin` |
| `POST /accounts/:id/token` | admin | A new token, which ends the last one. Account 1 only has `ADMIN_TOKEN` |
| `POST /problems` | coach | `title`. It starts with one group, worth 100 points |
| `GET /problems` | coach | A page of `items`. Pass its `next` as `?after=` |
| `GET P` | coach | Groups and their tests, solutions and their scores, and warnings |
| `DELETE P` | author | |
| `PUT P/groups` | author | All of the `groups`: `name`, `points`, `min_tests`, `min_catches`, and `limits` of `measure`, `min`, `max` |
| `POST P/tests` | coach | `name`, `input`, `sizes`. An input that the problem has already is refused |
| `GET P/tests` | coach | Each test's sizes, groups and results, the groups that it's `kept_out_of`, and its `pin` if it has one |
| `GET P/tests/:number/input` | coach | The input itself |
| `PUT P/tests/:number/sizes` | coach | `sizes` |
| `PUT P/tests/:number/groups` | coach | The `groups` to have it in, of those whose limits it satisfies. With none, it's withdrawn |
| `PUT P/tests/:number/pin` | coach | A `reason` of 1 to 200 characters, with no control character. It replaces any earlier one |
| `DELETE P/tests/:number/pin` | author | Succeeds even if the test has no pin |
| `POST P/tests/:number/unix_lines` | author | No body. Converts the input's line ends from CRLF to LF |
| `DELETE P/tests/:number` | author | |
| `POST P/deletions` | author | `tests`, a list of numbers. All of them go, or none |
| `POST P/solutions` | coach | `name`, `expected`, and a `kind` of `correct`, `wrong` or `slow` |
| `PUT P/solutions/:name` | author | `kind`, `expected` |
| `DELETE P/solutions/:name` | author | |
| `PATCH P/solutions/:name/results` | coach | `results`, each with a `test` and a `verdict` |
| `GET P/suggestions` | coach | The tests that `can_go` together, and why each of the others `must_stay` |
| `POST P/merges` | author | `source`, which is left as it is, and a `review` with `keep_ours` and `keep_theirs` |
| `GET P/merges` | coach | A page of past merges, and their reviews |

## Reports and refusals

- **A change to a problem's contents replies with a report** of what was `added`, `deleted`, `refiled`
  and `rescored`. Its `warnings` list empty groups, tests in no group, solutions that are off their
  expected score, and `shortfalls`. Its `run_again` is empty, except after converting. Add `?dry_run=true`
  to see the report and save nothing.
- **A write is refused** if it has an unknown name in its query, or a body that it doesn't take. Making
  an account, a token or a problem has no dry run, and takes no query.
- **A refusal** has an `error` in words, and a `code` if one of the problem's rules refused it. If that's
  over scores, pins, margins, conflicts or a twin's filing, it also has `reasons`, and the same facts as data.

## Accounts

To shut someone out, make a new token for their account. An admin may have made other accounts, or taken the
token of one. So do the same for every other account in `GET /accounts`, and list them again in case one was
added meanwhile.

## Tests, solutions and quotas

- **Sizes** are whole numbers. A limit may also be on `bytes`, the input's length, which the service measures.
  Both ends of a limit are inside it.
- **Verdicts** are `accepted`, `wrong_answer`, `time_limit`, `memory_limit` and `runtime_error`.
- **A score** has a `least` and a `most`. A correct solution is expected to earn 100.
- **Quotas.** A problem has up to 500 tests, 50 solutions, 20 groups and 256 MiB of input. A test has up
  to 16 MiB and 8 sizes, and a group up to 8 limits. A name has up to 64 letters, digits or any of `._-`.
  A new test's JSON has up to 33 MiB, so send a large input as UTF-8, and not as `\u` escapes.

## Refiling and withdrawing

- **A change of groups, sizes or filing** is refused if it would raise a wrong or slow solution above its
  expected score, or if a test that leaves a group has a missing result that could hide such a rise.
  One that's expected to earn 100 is judged as if that were 0, so it may not rise until the author revises
  it. The author can overrule the guard with `?allow_gains=true`. Renaming groups or moving points is
  judged only by the two ends of each range, so while results are missing, a gain can hide inside one.
- **A withdrawn test** is one that's kept out of all of its problem's groups. Filing a test in no group does
  that, even for the groups that it doesn't fit. It stays withdrawn through any change of groups, sizes or line
  ends, until it's filed by hand in some group.

## Pins, margins and deletions

- **A pinned test** can't be deleted, though it can be refiled.
- **Margins** are from 0 to 500, and are 0 if they're left out when the groups are set. `min_tests` is how many
  tests a group should hold, and `min_catches` is how many of them should catch each wrong or slow solution.
  A group's count includes the tests that it shares with smaller groups, so small tests alone can meet a
  larger group's margin.
- **A shortfall** is a count that's under its margin. It has the `group`, the `solution` unless it's the
  count of tests, the margin as `wanted`, and the count as `has`. Only a deletion is refused over one, if it
  lowers that count. Warnings leave out a solution that the group doesn't catch at all.
- **A deletion is refused** if a wrong or slow solution would gain points, or if a missing result could be
  hiding such a gain.
- **A deletion's refusals** come in this order: `no_such_test`, `pinned` with its `tests`,
  `wrong_solution_gains`, and `below_margin` with its `shortfalls`. `allow_gains` overrules none of them.

## Suggestions

Suggestions leave each group a test that catches each solution that it catches now, and its smallest and
largest test by each size. They keep the pins and margins too, and a pinned test counts toward all that its
groups need. They only know the solutions that you've entered, so nothing is suggested until a test in a group
catches a wrong or slow one.

## Merges

- **A merge is refused** as `disputed_solution` if a solution is correct in one problem, and wrong or slow in
  the other. It's refused as `needs_review` until each of its `conflicts` is in either `keep_ours` or
  `keep_theirs`.
- **Our groups and margins stay.** A test that a merge adds joins every group that it fits, unless the source
  had withdrawn it, and then it arrives withdrawn. If we have its input already, our filing stays.
- **The source's pins come along,** to new and identical tests alike. Where both are pinned, our reason stays.
- **Sizes that a review takes from the source** get the guard on refiling. It compares the merge as reviewed
  with the same merge keeping our side in every conflict about a size, so a refusal shows those two scores.
- **The rest of a merge isn't guarded.** It needs no `allow_gains` to take the source's verdict, even over a
  group's only catch, or a size that our test didn't declare. Its report, or its dry run, shows any gain.

## Converting

- **Converting** removes each run of carriage returns that comes just before a line feed, and nothing else.
  The test keeps its number, name, sizes, results and pin, and is refiled by its new length, under the guard
  on refiling. With nothing to convert, nothing changes. Adding tests and merging never convert.
- **Run failing solutions again after converting,** since one may have failed only over a carriage return.
  If the input changed, `run_again` names each solution, of any kind, with a recorded failure on the test,
  unless its twin has its own result for that solution. They're in the order of their names' bytes. Those
  failures count as catches until they're recorded over, so do that before you delete any tests.
- **If a twin has the converted input already,** the twin stays, and gains the results and sizes of the
  copy, which is `deleted`. That's refused as `needs_review` if the two disagree, so correct one first. In
  its `conflicts`, `test` and `ours` are the twin's, and `source_test` and `theirs` are the copy's. Next, it's
  refused as `filed_differently` if either is in a group that the other is kept out of, with those `groups` in
  the problem's order. Otherwise the twin is kept out of every group that either was. Then come a deletion's
  refusals: the copy is `pinned`, it may be the last catch in a group that the twin isn't in, or a count would
  fall `below_margin`. Last come the guard on refiling the twin, which is the only one that `allow_gains`
  overrules, and the quota of sizes.
