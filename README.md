# Pruning contest test sets

This is an HTTP service for the coaches of a programming olympiad team. It keeps the tests of each contest
problem in Postgres, merges in the tests of another problem, and suggests tests that can go. It refuses a
deletion that could give points to a solution that's known to be wrong. It doesn't run solutions or store
expected outputs: coaches run the solutions themselves, and enter the results.

If you run an older build already, see [Before you upgrade](#before-you-upgrade).

## The main terms

- A **problem** has tests, groups and solutions. The coach who creates it is its **author**.
- A **test** is one input, with the **sizes** that a coach declares for it, such as `n`. Two tests are
  **identical** if their inputs are the same, byte for byte.
- A **group** is worth some of the problem's 100 points, and has **limits** on sizes. The service **files**
  each test in every group whose limits it satisfies.
- A **solution** is a sample program that's correct, wrong or slow, with the score that it's expected to earn.
  A **result** is its verdict on one test. It earns a group's points if it passes all of the group's tests.
- A test **catches** a solution if that solution has a recorded failure on it. Such a test is a **catch**.
- A **merge** brings the tests and solutions of another problem, the **source**, into ours, and leaves the
  source as it is. If two identical tests disagree on a result or a size, that's a **conflict**. The merge then
  waits for a **review**, in which the author picks a side for each conflict.

## Set up a problem, merge and prune

You need Stet, curl and jq. Run all of these commands in one shell, in this folder. The first ones start the
server on a practice database, and make an account for the coach Ann. The example expects that database to be
empty, so before you run it a second time, remove the folder that server.log names for it.

```sh
unset DATABASE_URL
export ADMIN_TOKEN="a secret for practice only"
stet run > server.log 2>&1 &
server=$!
until curl -sf 127.0.0.1:8080/healthz || ! kill -0 $server; do sleep 1; done; echo

call() { curl -s -X "$1" "127.0.0.1:8080$2" -H "Authorization: Bearer $TOKEN" ${3:+--json} ${3:+"$3"}; echo; }
TOKEN=$ADMIN_TOKEN
call POST /accounts '{"name":"ann","role":"coach"}'
TOKEN=$(call POST /accounts/2/token | jq -r .token)
```

Ann sets up the problem Sums, with two groups and three tests. Her brute force solution is too slow for tests
2 and 3, so it should earn only the 30 points of the small group.

```sh
call POST /problems '{"title":"Sums"}'
call PUT /problems/1/groups '{"groups":[
  {"name":"small","points":30,"limits":[{"measure":"n","max":10}]},
  {"name":"full","points":70,"limits":[{"measure":"n","max":1000}]}]}'
call POST /problems/1/tests '{"name":"tiny","input":"5","sizes":{"n":5}}'
call POST /problems/1/tests '{"name":"medium","input":"500","sizes":{"n":500}}'
call POST /problems/1/tests '{"name":"large","input":"900","sizes":{"n":900}}'
call POST /problems/1/solutions '{"name":"brute","kind":"slow","expected":30}'
call PATCH /problems/1/solutions/brute/results '{"results":[{"test":1,"verdict":"accepted"},
  {"test":2,"verdict":"time_limit"},{"test":3,"verdict":"time_limit"}]}'
```

Last year's version of the problem has one test that's new to her, and one that's identical to her test 3.

```sh
call POST /problems '{"title":"Sums, last year"}'
call POST /problems/2/tests '{"name":"old_medium","input":"700","sizes":{"n":700}}'
call POST /problems/2/tests '{"name":"old_large","input":"900","sizes":{"n":900}}'
call POST /problems/2/solutions '{"name":"brute","kind":"slow","expected":30}'
call PATCH /problems/2/solutions/brute/results '{"results":[{"test":1,"verdict":"time_limit"},
  {"test":2,"verdict":"accepted"}]}'
```

She merges it in. The first try is refused, because the two problems disagree on whether brute passes the
input 900. Her review keeps her own result, and the new test arrives as test 4.

```sh
refusal=$(call POST /problems/1/merges '{"source":2}')
echo "$refusal" | jq .reasons
call POST /problems/1/merges "$(echo "$refusal" | jq '{source: 2, review: {keep_ours: .conflicts}}')"
```

Then she prunes. The service suggests that tests 2 and 4 can go, and says why each of the others has to stay.
Once those two are deleted, it refuses to delete test 3, because that's the last one to catch brute. The final
line stops the server.

```sh
call GET /problems/1/suggestions
call POST /problems/1/deletions '{"tests":[2,4]}'
call DELETE /problems/1/tests/3
kill $server
```

[API.md](API.md) has every route, with its refusals and quotas. [NOTES.md](NOTES.md) has the rules that must
always hold, and the finer ones.

## What else it does

- A **dry run** shows what a change would do, and saves nothing. Add `?dry_run=true` to ask for one.
- A result that hasn't been recorded could go either way, so a score is shown as a **range**. A solution's
  **true score** is what it would earn if all of its missing results were known.
- A coach can **pin** a test that has to stay, such as the statement's sample, and then it can't be deleted.
- The author can give a group **margins**, which are the numbers of tests and of catches that it should keep.
- A coach can **file a test by hand** in just some of the groups that it fits, and it's then **kept out** of
  the others. A test that's filed in no group is **withdrawn**. It stays in the problem, but isn't scored.
- The author can **convert** a test's Windows line ends (CRLF) to Unix ones (LF). If another test has the
  converted input already, that one is the **twin** and stays. The converted test is the **copy**, and goes.
- A **refiling** is a change that may take a test out of a group: setting the groups or a test's sizes, filing a
  test by hand, converting one that has no twin, or taking the source's side in a conflict about a size. The
  **guard on refiling** refuses one that could lift a wrong or slow solution above its expected score. The
  author can **overrule** that guard.

## What's proved, and what's only tested

Stet's compiler proves the following of the code in src/rules/, for every problem. Deleting a whole problem is
outside these rules, so it goes whatever its tests catch, and takes its pinned tests too.
- **Filing.** A test is listed and scored in just the groups whose limits it satisfies, less those that it's
  kept out of.
- **Points.** A problem's groups total 100 points after every change. The database checks that too.
- **Numbers.** No two of a problem's tests have the same number or SHA-256, and no change gives a test a
  number that was given out before.
- **Scores.** A score's range holds the true score, whatever the missing results are. It's one number once
  every result is in and no group is empty.
- **Deletions.** A deletion of tests that exist is refused exactly if one is pinned, if a wrong or slow
  solution would gain points for some outcome of its missing results, or if it would lower a group's tests
  or catches and leave them under its margin. It removes just the tests that it names, and no other change
  but converting removes any. If tests can be deleted together, so can any few of them, and then the rest.
- **Pins.** No change but unpinning a test removes its pin, and none removes a pinned test. Pinning and
  unpinning change nothing else.
- **Refiling.** Only a refiling takes a test out of a group without deleting it. A test that's filed by hand
  is in just the groups asked for.
- **Withdrawing.** Filing a test in no group withdraws it, and no change but filing by hand puts it in a group
  again. A test that a merge adds is withdrawn exactly if it was in the source.
- **The guard on refiling.** Unless the author overrules it, no refiling raises either end of a wrong or slow
  solution's range to above its expected score. If the groups keep their names, order and points, the same
  holds for its true score. Here an expected score of 100 counts as 0. The rest of a merge isn't guarded, so
  the source's results, or a size that we hadn't declared, can raise a score.
- **Merges.** If two tests with the same SHA-256 differ in a result or a size, a merge is refused until its
  review picks one side. It's also refused if a solution is correct in one problem, and wrong or slow in the
  other. Nothing else refuses it but the quotas, and the guard on refiling if it takes a disputed size.
- **What a merge keeps.** The merged problem has the tests and solutions of both and no others, with every
  result and size that the review didn't decide against. It has our groups and margins, and the pins of
  both, with our reason where both have one. Unless the review takes the source's side somewhere, none of
  our tests leaves a group, and the top of no score's range rises.
- **Converting.** Just the carriage returns that lead up to a line feed are removed, and no CRLF is left.
  With no twin, only the test's length and SHA-256 change, and only the guard on refiling can refuse that.
  What's proved about scores assumes that a solution does the same with either kind of line end.
- **Converting a copy that has a twin.** Only the copy goes, and only if the two don't disagree. The twin gets
  every result and size of both. No count is lowered to below its margin, and no wrong or slow solution's
  true score rises. Its range can still rise past its expected score, but only if the author overrules the
  guard, or one test's result fills in the other's missing one. The twin is kept out of just the groups that
  either was, and the two never become one if either was in one of those.
- **Suggestions.** Nothing is suggested unless a wrong or slow solution has a recorded failure on a test that's
  in a group.
- **The rest stays as it was.** Each change alters only what it's about, and a refused one alters nothing.
  So correcting a test's sizes doesn't put it back in a group that a coach took it out of.

The following is proved of every route, including any that's added later:
- A dry run saves no change to a problem.
- No problem is saved with a reused test number, or over its quotas of tests, solutions, sizes and bytes.
- Only a problem's author or an admin removes it, merges into it, changes its groups or margins, deletes,
  converts or unpins a test, revises or removes a solution, or overrules the guard on refiling.
- A test's length and SHA-256 only change in a request that converts a test.
- No added or converted input is saved under a SHA-256 that isn't its own.
- A problem is only saved without one of its pinned tests, or its pin, if the request unpinned a test.
- A withdrawn test is only saved as no longer withdrawn if the request filed a test by hand.

The proofs stop at src/store.stet, since they can't see what a SQL statement does. They also trust sign-in
to say who is calling, and the library to read the request.

Two things are checked as the server runs:
- Each time that a problem is loaded, the server checks that its points total 100, that its names, numbers and
  SHA-256s are distinct, and that its numbers are below the next one. The proofs start from those facts.
- On every call for suggestions, it checks that no pin, margin or guard would refuse their deletion, and that
  deleting them would empty no group, change no score, and leave each group its smallest and largest value of
  every size, including `bytes`. Given that check, it's proved that any few of them can be deleted too.

The rest is only tested:
- A score's range is no wider than it has to be, a refiling is only refused over a gain as NOTES.md says, and
  suggestions miss no further test that could go. A deletion gets the right refusal, which lists the right pins
  or margins. All of that is compared with a brute-force model.
- A copy and its twin are only kept apart for the reasons in API.md, and in that order.
- A conversion's report names just the solutions whose failures it carries over to another input.
- A test's input is saved when it's added, merged or converted, and it downloads with the length and SHA-256
  that it's listed with, even after a race or a crash.
- For each route that changes a problem, its dry run replies as the change does, a refusal saves nothing,
  no other problem is touched, strangers are refused, and those who may use it can. A test fails if such
  a route is missing from their list.
- A misspelled dry run is refused, as is one for a write that has none.
- Each route gives the proved functions the right values, such as the input to convert, and whether the author
  overruled the guard. Reports, explanations, accounts and the hashing of an input are only tested too.
- Two changes that are made at once end as they would in turn. A deletion is raced against results, limits,
  margins, filing, sizes, a pin, a new solution and another deletion, and a merge against changes to both of
  its problems. A conversion is raced against adding its twin, a merge from its problem and another
  conversion, and withdrawing a test is raced against renaming a group.
- A problem loads as it was saved, with its next test number, even if it's from before pins and margins, or
  there was a lost reply or a crash.
- The built server handles the largest problem that the quotas allow, and bodies that hold millions of
  entries (test/largest.py).

## Running it for a team

`stet release` builds the server in out/. It needs `DATABASE_URL`, which names a database on Postgres 14
or later, and `ADMIN_TOKEN`, a secret of at least 16 bytes. It makes its own tables, and listens on
`HOST` and `PORT` (127.0.0.1:8080). To reach it by a domain name, list that in `HOSTS`.

## Before you upgrade

- Stop any older build that's running. One from before pins and margins would ignore them, so it won't start
  on a database that this one has opened.
- A build from before withdrawn tests does start on it, and can put those tests back in a group.
- Those builds only kept a test out of the groups that it fitted, and saved tests are left as they are. So a
  test that you took out of every group back then may need filing in no group again.
