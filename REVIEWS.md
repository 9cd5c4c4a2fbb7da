# Reviews

## 2027-01-09, at 083c017: no bug found

All of this went over HTTP to the release build, on Postgres:
- README.md's examples, and odd text, numbers, paths and queries: NUL, a BOM, a group named `NULL`, sizes up
  to 2^63 - 1, repeated JSON names, and 13 spellings of a dry run. Also a stranger, another coach and repeats.
- 24,000 random changes to pairs of problems, each after its dry run. Filing, scores, reports, pins, downloads
  and suggestions were checked by a separate script.
- 16 callers making 49,000 random changes to three problems, and reading them meanwhile. None got a 5xx, and
  the three were sound afterward. Then a kill during adds, conversions and merges, which lost no acknowledged test.
- The largest problems: six reviews of 29,000 conflicts and their history, four merges of 256 MiB at once,
  and conversions of 16 MiB. The slowest merge took 5.6 s, most of it waiting for the other three.

One harmless oddity: a merge's report may list `off_target` in another order than `GET P` does.

### For the owner to decide

Each of these was seen, and follows README.md or NOTES.md. "Sums" has the groups `small` (30 points, n up to
10) and `full` (70 points, n up to 1000), and tests 1 to 3 with the inputs `"5\n"`, `"500\n"` and `"900\r\n"`,
each with that n. `brute` is slow, should earn 30, passes test 1, and has `time_limit` on 2 and 3.

1. **A failure that only the CRLF caused still counts as a catch after converting.** In Sums, a wrong solution
   fails test 2 for real, and test 3 only over its carriage return. Convert test 3. Test 2 is then suggested
   and can be deleted, and once test 3 is run again the solution earns 100. The ticket asks to keep results,
   but nothing warns that they were recorded on other bytes. Should something?
2. **When a copy and its twin become one, the copy's filing is forgotten.** Add `"900\n"` to Sums with n = 900,
   take it out of every group, and convert test 3. `full` loses its largest test, and the report has only a
   `deleted` of [3] and the old warning about test 4. The other way round, take test 3 out of every group, add
   `"900\n"` with no sizes, and convert test 3. The input that a coach had ruled out is back in `full`.
3. **Converting can delete a test that a deletion may not** (an open question in NOTES.md). If `full` holds just
   test 1, `"900\r\n"` with no result, and `"900\n"` that `brute` passes, deleting the copy gets 409. Converting
   it gets 200 with no `allow_gains`, and `brute` goes from between 30 and 100 to 100. The report shows that.
4. **Merging a source again undoes a conversion.** Convert test 3 of Sums, and merge in an unconverted Sums.
   `"900\r\n"` comes back as test 4, in `full` beside its twin. If the source pinned it, converting it gets 409
   until it's unpinned (the other open question).
5. **Any coach can take a pinned test, or one that a margin needs, out of every group.** Pinned test 2 of Sums
   then counts for nothing, though it's listed as unfiled. With a `min_catches` of 2 on `full`, deleting test 2
   gets 409, but 200 once a coach has unfiled it. The shortfall is only a warning.
6. **A test that was taken out of every group comes back** when a group is renamed, or when it's merged into
   another problem. So an invalid input can be scored again. The report lists it as `refiled`.

These were seen too, and are rules that the owner has settled already:
- While results are missing, a tighter limit that's refused goes through if the group is also renamed.
- Any coach can record `accepted` over a group's last catch, and the earlier result isn't kept.
- A merge needs no `allow_gains` to take the source's verdict over a last catch, or a size that we hadn't
  declared, though setting that size directly is refused. It takes solutions with one name to be the same.

## 2027-01-09, at 19f5a61, a second look: no bug found

This tried what the review above didn't, again over HTTP to the release build, on Postgres:
- Upgrading a database that the first version had filled, with four copies starting at once. Also going back to
  three older builds, a dump and restore, and solutions' names sorted as in English rather than by bytes.
- Two copies on one database: races for a token or a title, paging, and one copy frozen while it held a lock.
- 1,658 database connections cut at random during changes. Each change was saved whole or not at all, and
  none that got "it can't be done now" was saved. Also a problem that was locked from outside for 40 s.
- Bodies that were cut short, chunked, compressed or not UTF-8, and twenty slow uploads of 15 MiB at once.
  Also a slow download while its problem was deleted, and requests held open while their token was replaced.
- The words and data of refusals, the reasons for staying, and the history of merges. A separate script checked
  those for 6,600 random problems, 3,300 merges and 79,000 dry runs of deletions.
- The largest problem beside 1.5 million other results, with stale and fresh statistics. No change that ran
  alone took over 0.7 s, and 50 solutions' results that were sent at once were all saved in 5.3 s.

One harmless oddity: if a token is replaced while a deletion's body is arriving, that gets 503 "timed out"
rather than 401. Nothing is deleted.

### For the owner to decide

Each of these was seen, and breaks no written rule. Sums is as above.

7. **Shutting out an admin may not shut them out.** The admin `eve` makes a second admin account, and its token.
   Replace her token, change `ADMIN_TOKEN` and restart. The second token still deletes any problem, and no route
   shows that its account exists. Should an admin be able to list accounts?
8. **A mistyped id hands out someone else's account.** `POST /accounts/:id/token` replies with only the token, so
   nothing shows whose it is. With an admin's id, the coach who's given it can delete anyone's problem, and that
   admin gets 401. A lost id has to be guessed: making the account again gets 409 with no id, and uses one up.
9. **Suggestions trust a wrong solution that nothing catches.** Add 30 tests to Sums, with n from 11 to 40, and
   record `accepted` for `brute` on all 33. Then 31 can go, and deleting them gets 200. With no wrong solution
   nothing is suggested, and this one says no more about which tests matter. The suggestions give no warning,
   though `GET P` lists `brute` as off target.
10. **A report doesn't say which solutions or pins come or go.** Merge into Sums a source that has only `"5\n"`,
    pinned, and a wrong solution `greedy` with no results. Every list in the dry run is empty, yet after the merge
    nothing is suggested, and deleting test 2 gets 409. The dry run of removing `brute` is just as empty, though
    that erases its results and takes the guard off tests 2 and 3.
11. **The only test that a "correct" solution fails can be deleted.** In Sums, `model` is correct, and fails just
    test 2. Suggestions keep that test for it, but deleting it gets 200, and the `off_target` warning goes. The
    report shows the rise from 30 to 100. That's right if the test was invalid, and hides a bug if `model` has one.
