// A test that was filed in no group, and all that it stays out through.
import keys
import server/scenarios
import /src/main { with_server }
import ./helpers/clients { admin, restart, run_sql, server_keys }
import ./helpers/fixtures { add_sums }
import ./helpers/groups { Group, full, small }
import ./helpers/replies { filing_of, reports_nothing, tests_of }
import ./helpers/requests { add_problem, conversion, file_in, merge, set_groups, set_sizes }

with scenarios
with Keys, keys.KeyChecks = server_keys()

test "a test that's filed in no group stays out of them all, until it's filed by hand in one" {
  with_server(() => {
    sums = add_sums(admin())
    expect file_in(admin(), sums, 3, []).status() == 200
      and filing_of(sums, 3) == ([], ["small", "full"])

    renamed = set_groups(admin(), sums, [small, full.named("large")])
    expect renamed.status() == 200 and renamed.int_at("refiled.size") == 2
    expect renamed.int_at("refiled.0.test") == 1 and renamed.int_at("refiled.1.test") == 2

    expect reports_nothing(set_sizes(admin(), sums, 3, [("n", 7)]))
    expect reports_nothing(conversion(3).send(admin()))
    restart()
    expect filing_of(sums, 3) == ([], ["small", "large"])

    expect file_in(admin(), sums, 3, ["large"]).status() == 200
    expect filing_of(sums, 3) == (["large"], ["small"])
    expect set_groups(admin(), sums, [small, full]).status() == 200
    expect filing_of(sums, 3) == (["full"], ["small"])
  })
}

test "a withdrawn test stays out of a group that's added" {
  with_server(() => {
    sums = add_sums(admin())
    _ = file_in(admin(), sums, 3, [])
    three_groups = [small, full, Group { name: "any", points: 0 }]
    expect set_groups(admin(), sums, three_groups).status() == 200
    expect filing_of(sums, 3) == ([], ["small", "full", "any"])
  })
}

test "a test is withdrawn if the only groups left are those that it's kept out of" {
  with_server(() => {
    sums = add_sums(admin())
    _ = file_in(admin(), sums, 1, ["small"])
    for name in ["full", "all"] {
      only = [Group { name, points: 100 }]
      expect set_groups(admin(), sums, only).json_at("warnings.unfiled_tests") == "[1]"
    }
  })
}

test "a saved test that's only kept out of the groups that it fits isn't withdrawn" {
  with_server(() => {
    sums = add_sums(admin())
    run_sql("update test set kept_out_of = array['full'] where number = 3")

    expect filing_of(sums, 3) == ([], ["full"])
    expect set_sizes(admin(), sums, 3, [("n", 7)], "?dry_run=true").json_at("refiled")
      == `[{"test":3,"joined":["small"],"left":[]}]`
    expect reports_nothing(file_in(admin(), sums, 3, []))
      and filing_of(sums, 3) == ([], ["small", "full"])
  })
}

test "a withdrawn test arrives withdrawn in a merge, unless we have its input already" {
  with_server(() => {
    source = add_sums(admin(), "Source")
    _ = file_in(admin(), source, 3, [])
    (pruned, fresh) = (add_sums(admin(), "Pruned"), add_sums(admin()))
    expect admin().delete("{pruned}/tests/3").status() == 200

    merged = merge(admin(), pruned, source)
    expect merged.json_at("added") == "[4]" and merged.json_at("refiled") == "[]"
    expect merged.json_at("warnings.unfiled_tests") == "[4]"
    expect filing_of(pruned, 4) == ([], ["small", "full"])
    expect tests_of(pruned)[2].results["brute"] == :time_limit

    expect reports_nothing(merge(admin(), fresh, source)) and filing_of(fresh, 3) == (["full"], [])
    expect reports_nothing(merge(admin(), source, fresh))
    expect filing_of(source, 3) == ([], ["small", "full"])

    // It's the source's groups that say whether it's withdrawn, and ours that it's kept out of.
    other = add_problem(admin(), "Other")
    _ = file_in(admin(), source, 1, ["small"])
    expect merge(admin(), other, source).json_at("warnings.unfiled_tests") == "[3]"
    expect filing_of(other, 1) == (["all"], []) and filing_of(other, 3) == ([], ["all"])
  })
}
