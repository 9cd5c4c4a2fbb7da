// The groups that scenes give their problems. These types are the client's own, so a scene can
// leave a field out, or send a value that the server has to refuse.
import json { Json }

pub data Limit is Json { measure: Text, min: Int? = none, max: Int? = none }

pub data Group is Json {
  name: Text,
  points: Int,
  limits: List<Limit>? = none,
  min_tests: Int? = none,
  min_catches: Int? = none,
}

pub const small = Group { name: "small", points: 30, limits: [Limit { measure: "n", max: 10 }] }
pub const full = Group { name: "full", points: 70, limits: [Limit { measure: "n", max: 1000 }] }

// It takes any test, even one that declares no n.
pub const unlimited_full = Group { name: "full", points: 70 }

// The one group that a new problem has.
pub const only_group = Group { name: "all", points: 100 }

pub fn Group.up_to(self, n: Int) -> Group {
  Group { ..self, limits: [Limit { measure: "n", max: n }] }
}

pub fn Group.named(self, name: Str) -> Group { Group { ..self, name } }

pub fn Group.with_margins(self, tests: Int, catches: Int) -> Group {
  Group { ..self, min_tests: tests, min_catches: catches }
}

pub fn groups_json(groups: [Group]) -> Text { json.object().put("groups", groups).finish() }
