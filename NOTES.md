# Notes

README.md explains the terms, and API.md gives each route's rules. There are no open questions.

## Rules that must always hold
1. A test is only ever in groups whose limits it satisfies.
2. A problem's groups are always worth one hundred points in all.
3. Test numbers are never reused in a problem.
4. The length and SHA-256 that are shown for a test are always those of the input that it downloads as.
5. No deletion of tests gives a known wrong solution points, or lowers a group's tests or catches to below
   its margin.
6. Until the author or an admin unpins it, a pinned test stays in its problem and stays pinned.
7. Deleting the suggested tests, all together or any few of them, doesn't weaken the set, and is never refused
   while the problem is otherwise unchanged. Nothing is suggested while no test in a group catches a wrong or
   slow solution.
8. Unless the author overrules it, no refiling raises either end of the score of a wrong or slow
   solution that's expected to earn 100.
9. Identical tests whose recorded results contradict each other are never merged without review.
10. A merge loses no test and no result, apart from those that its review decided against. A disputed size
    that it takes from the source is guarded just as one that's set directly.
11. Converting changes nothing in an input but its line ends, and leaves no CRLF in it. It never puts an input
    in a group that a coach took it out of, with either kind of line end.
12. A withdrawn test joins no group until a coach files it by hand.
13. Only the author or an admin makes the changes that API.md gives to the author.
14. A refused change or a dry run changes nothing, not even the history of merges, and a dry run replies as the
    change would.
15. These rules hold when coaches work at the same time.

## Other rules

### Accounts and requests
- One server is for one team. Its coaches are trusted, so there's no limit on the number of problems.
- Accounts can't be closed, and the list doesn't say who made each one.
- A request that's under way when its token is replaced may still finish.
- An `idempotency-key` header is ignored. A repeated write sets the same values again or is refused,
  and a repeated merge gets its own line in the history.
- `GET /healthz` doesn't ask the database.

### Tests, results and scores
- Test names are only labels, and may repeat.
- A test that doesn't declare a size satisfies no limit on it.
- A test with more than 8 sizes gets 409 `over_quota`, or 400 if it's new and has more than 10,000.
- Any coach may record a result over an earlier one, even `accepted` over a failure, after which the
  test may be free to go. The earlier result isn't kept, and a result can't be removed.
- An empty group counts toward the top of a score's range, and not the bottom.

### Refiling and withdrawing
- The guard on refiling is cautious while a score is a range. If a wrong solution's new top is above
  both its old bottom and its expected score, no group may lose what might be its last catch, even
  if another group would make up for it.
- A test that isn't withdrawn stays out of a group that a coach took it out of until it's filed by hand
  again, or no group has that name.
- A test also becomes withdrawn if the author removes every group but those that it's kept out of.
- Withdrawing is for one input, byte for byte. A copy with other line ends that's added or merged in is filed
  as any new test is.

### Pins, deletions and suggestions
- Any coach may replace a pin's reason, whoever pinned the test. The earlier reason isn't kept.
- A reason's characters are Unicode code points, and its control characters are those of category Cc.
- A group that's worth no points, such as the samples, blocks a deletion only by its margins. Even so, a catch
  in it is enough for suggestions to be made.
- Shortfalls order solutions by the bytes of their names, so `Z` comes before `a`.
- A test isn't suggested if it's in no group, or if it lacks a result for any solution.
- A test's reason for staying only says that nothing is caught if it has no other reason but a margin, and only
  names a margin if nothing else keeps it.

### Merging
- Any two different verdicts conflict, even if both are failures.
- A merge is refused as `disputed_solution` or `needs_review` before its sizes are judged.
- Solutions with the same name are the same, and keep our kind and expected score. The source's others keep
  their expected score, though the groups differ.
- A review's decisions about conflicts that no longer exist are ignored, and aren't recorded.
- A merge brings a source's pin each time, so it pins a test again that we've unpinned since the last.

### Converting
- A conversion looks only at the test and its LF twin. So the filing of another copy, such as one with mixed
  line ends, counts for rule 11 once that copy is converted.
- `run_again` is only in the conversion's own report and its dry run's. It isn't saved, so a repeat of the
  request names nobody.
- When a copy and its twin become one, rules 5, 6 and 9 hold for the copy, whatever `allow_gains` says. So a
  pinned copy is refused even if its twin is pinned too. The twin keeps its own pin.
- For `filed_differently`, the copy's groups are those that it's in before converting, by its old length.
- The twin stands in for the copy in each group that it ends up in, even if either lacks a result. So the bottom
  of a range can rise, as when a missing result is recorded. Margins compare the counts before the call with
  those after it, so a catch that moves to the twin isn't lost.
- The twin is withdrawn if it and the copy were kept out of every group between them.
- If the copy's sizes bring the twin into a group, that's guarded as a refiling. The results of both tests
  count on both sides of it.
