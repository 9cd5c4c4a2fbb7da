# Notes

## Open questions about the spec
- **May a change of limits give a wrong solution points?** The spec only refuses deletions. But a
  test that's refiled out of its group is as good as deleted. So a refiling is refused if it would
  raise a wrong solution above the score that it should earn, and the author can overrule that.
- **What if a result hasn't been recorded?** It could go either way. So a score is a range, and a
  deletion is refused if a missing result could be hiding a gain.
- **Do coaches file tests by hand?** A test joins every group whose limits it satisfies, as is usual
  at olympiads. A coach may then keep it out of some of those.
- **When are two tests identical?** When their inputs are the same, byte for byte. Expected outputs
  aren't stored, since the service runs nothing.
- **Who is an author?** The coach who created the problem. One server is for one team, whose
  coaches all see every problem.

## Rules that must always hold
1. A test is only ever in groups whose limits it satisfies.
2. A problem's groups are always worth one hundred points in all.
3. No deletion of tests gives a known wrong solution points.
4. Identical tests whose recorded results contradict each other are never merged without review.
5. A merge loses no test and no result, apart from those that its review decided against.
6. Deleting the suggested tests doesn't weaken the set.
7. A refused change changes nothing, and the rules hold when coaches work at the same time.

## Other rules
