// How a problem is shown to clients.
import json { Json }
import /src/rules/filing { Limit }
import /src/rules/problem { Problem }
import /src/store { Heading }

pub data GroupView is Json { name: Text, points: Int, limits: List<Limit> }

pub data ProblemView is Json { id: Int, title: Text, author_id: Int, groups: List<GroupView> }

pub fn of_problem(heading: Heading, shown: Problem) -> ProblemView {
  ProblemView {
    id: heading.id,
    title: heading.title,
    author_id: heading.author_id,
    groups: shown.groups.map(group => GroupView {
      name: group.name,
      points: group.points,
      limits: group.limits,
    }),
  }
}
