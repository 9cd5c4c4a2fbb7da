import ./samples { sized, up_to }

test "both ends of a limit are inside it" {
  group = Group { name: "mid", points: 100, limits: [Limit { measure: "n", min: 5, max: 7 }] }
  expect group.members([sized(1, 4), sized(2, 5), sized(3, 7), sized(4, 8)]) == [2, 3]
}

test "a test has to satisfy all of a group's limits, and an undeclared size satisfies none" {
  var group = up_to("small", 100, 10)
  group.limits.push(Limit { measure: "m" })
  expect not sized(1, 3).belongs_to(group)

  var test = sized(1, 3)
  test.sizes["m"] = 0
  expect test.belongs_to(group)
}

test "a limit on bytes goes by the input itself" {
  limit = Limit { measure: "bytes", max: 10 }
  expect sized(1, 500).satisfies(limit)
  expect not Test { ..sized(1, 1), bytes: 11 }.satisfies(limit)
}

test "a test that's kept out of one group stays in the others" {
  test = Test { ..sized(1, 3), kept_out_of: ["small"] }
  expect not test.belongs_to(up_to("small", 30, 10)) and test.belongs_to(up_to("large", 70, 99))
}
