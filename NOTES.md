# Notes

## Rules that must always hold
1. A test is only ever in groups whose limits it satisfies.
2. A problem's groups are always worth one hundred points in all.
3. No deletion of tests gives a known wrong solution points.
4. Identical tests whose recorded results contradict each other are never merged without review.
5. A merge loses no test and no result, apart from those that its review decided against.
6. Deleting the suggested tests doesn't weaken the set.
7. A refused change changes nothing, so a refused merge adds no line to the history. The rules hold
   when coaches work at the same time.
8. A dry run changes nothing, and replies as the change would.
9. Test numbers are never reused in a problem.
10. Only the author or an admin makes the changes that API.md gives to the author.
11. A disputed size that a merge takes from the source is guarded just as one that's set directly.
12. Unless the author overrules it, no refiling raises either end of the score of a wrong or slow
    solution that's expected to earn 100.
13. Until the author or an admin unpins it, a pinned test stays in its problem and stays pinned.
14. No deletion of tests lowers a group's tests or catches to below its margin.
15. Deleting the suggested tests, all together or any few of them, is never refused while the problem is
    otherwise unchanged.
16. Converting changes nothing in an input but its line ends, and leaves no CRLF in it.
17. The length and SHA-256 that are shown for a test are always those of the input that it downloads as.
18. Nothing is suggested while no test in a group catches a wrong or slow solution.
19. A withdrawn test joins no group until a coach files it by hand.
20. Converting never puts an input in a group that a coach took it out of, with either kind of line end.

## Other rules
- One server is for one team. Its coaches are trusted, so there's no limit on the number of problems.
- Accounts can't be closed, and the list doesn't say who made each one.
- A test joins every group whose limits it satisfies. A coach may then keep it out of some of those.
- Two tests are identical if their inputs are the same, byte for byte. Expected outputs aren't stored.
- A result that hasn't been recorded could go either way. So a score is a range, and a deletion is
  refused if a missing result could be hiding a gain.
- A test that doesn't declare a size satisfies no limit on it.
- A test that's in no group is kept, and a group may be empty. Both are reported as warnings. An empty
  group counts toward the top of a score's range, and not the bottom.
- A group that's worth no points, such as the samples, blocks a deletion only by its margins.
- The guard on refiling is cautious while a score is a range. If a wrong solution's new top is above
  both its old bottom and its expected score, no group may lose what might be its last catch, even
  if another group would make up for it.
- A test with more than 8 sizes gets 409 `over_quota`, or 400 if it's new and has more than 10,000.
- Test names are only labels, and may repeat.
- Any coach may record a result over an earlier one, even `accepted` over a failure, after which the
  test may be free to go. The earlier result isn't kept, and a result can't be withdrawn.
- A test that isn't withdrawn stays out of a group that a coach took it out of until it's filed by hand
  again, or no group has that name.
- Withdrawing is for one input, byte for byte. A copy with other line ends that's added or merged in is filed
  as any new test is.
- A test also becomes withdrawn if the author removes every group but those that it's kept out of.
- In a merge, any two different verdicts contradict each other, even if both are failures. So do two
  different values of one size.
- A merge is refused if a solution is correct in one problem, and wrong or slow in the other.
- A merge is refused as `disputed_solution` or `needs_review` before its sizes are judged.
- A merge needs no `allow_gains` to take the source's verdict, even over a group's only catch, or a size
  that our test didn't declare. Its report, or its dry run, shows any gain.
- In a merge, solutions with the same name are the same, and keep the target's kind and expected score.
  The source's others come along with its tests, and keep their expected score though the groups differ.
- A test that a merge brings in joins every group that it fits, unless the source had withdrawn it.
- A review's decisions about conflicts that no longer exist are ignored, and aren't recorded.
- A test isn't suggested if it's in no group, or if it lacks a result for any solution.
- A catch in a group that's worth no points is enough for rule 18. A test's reason for staying only says
  that nothing is caught if the test has no other reason, apart from a margin.
- A problem's author may delete the whole problem, whatever its tests catch, and though some are pinned.
- Any coach may replace a pin's reason, whoever pinned the test. The earlier reason isn't kept.
- A reason's characters are Unicode code points, and its control characters are those of category Cc.
- A merge brings a source's pin each time, so it pins a test again that we've unpinned since the last.
- Shortfalls order solutions by the bytes of their names, so `Z` comes before `a`.
- A test's reason for staying names a margin only if nothing else keeps it.
- Converting a test is a refiling by its new length, so it has that guard, and takes `allow_gains`.
- `run_again` is only in the conversion's own report and its dry run's. It isn't saved, so a repeat of the
  request names nobody.
- When converting makes two tests one, rules 3, 4, 13 and 14 hold for the copy, whatever `allow_gains` says.
  The call has no review, so a coach first corrects any result or size on which the two differ.
- A conversion looks only at the test and its LF twin. So the filing of another copy, such as one with mixed
  line ends, counts for rule 20 once that copy is converted.
- A pinned copy is refused until it's unpinned, even if its twin is pinned.
- A copy that lacks a result may be converted away, since its twin stands in for it. So the bottom of a range
  can rise, as when the missing result is recorded.
- The twin that stays keeps its own pin. It's withdrawn if it and the copy were kept out of every group
  between them.
- For `filed_differently`, the copy's groups are those that it's in before converting, by its old length.
- The twin stands in for the copy in each group that it ends up in, even if neither has a result. Margins
  compare the counts before the call with those after it, so a catch that moves to the twin isn't lost.
- If the copy's sizes bring the twin into a group, that's guarded as a refiling. The results of both tests
  count on both sides of it.
- A request that's under way when its token is replaced may still finish.
- `GET /healthz` doesn't ask the database.
- An `idempotency-key` header is ignored. A repeated write sets the same values again or is refused,
  and a repeated merge gets its own line in the history.
