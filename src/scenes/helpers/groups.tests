// The groups that scenes give their problems.

// The group small is worth 30 points and has n up to `most`, and full has every test.
pub fn two_groups(most: Int = 10) -> Text {
  small = `{"name":"small","points":30,"limits":[{"measure":"n","max":MOST}]}`
  `{"groups":[SMALL,{"name":"full","points":70}]}`.replace("SMALL", small).replace("MOST", "{most}")
}

pub fn bounded_groups(most: Int = 1000) -> Text {
  two_groups().replace("70", `70,"limits":[{"measure":"n","max":MOST}]`.replace("MOST", "{most}"))
}

// Gives one of the groups in `bounded_groups` these margins.
pub fn with_margins(group: Str, tests: Int, catches: Int) -> Text {
  margined = "\"{group}\",\"min_tests\":{tests},\"min_catches\":{catches}"
  bounded_groups().replace("\"{group}\"", margined)
}

// The group full only takes inputs of at least 5 bytes, which here are those that have a CRLF.
pub fn groups_by_length() -> Text {
  two_groups().replace("70", `70,"limits":[{"measure":"bytes","min":5}]`)
}
