// Making and deleting whole problems, and setting their groups.
import error
import keys
import server/scenarios
import /src/main { with_server }
import ./helpers/clients { add_coach, admin, run_sql, server_keys }
import ./helpers/fixtures { add_sums }
import ./helpers/groups { Group, Limit, full, only_group, small, unlimited_full }
import ./helpers/requests { add_problem, set_groups }

with scenarios
with Keys, keys.KeyChecks = server_keys()

test "a coach is the author of the problem that they create, and a repeat makes no second one" {
  with_server(() => {
    ann = add_coach("ann")
    expect ann.post("/problems", `{"title":"Sums"}`).int_at("author_id") == 2
    expect ann.post("/problems", `{"title":"Sums"}`).text_at("code") == "title_taken"
  })
}

test "every coach sees a problem, and only its author or an admin can delete it" {
  with_server(() => {
    (ann, bo) = (add_coach("ann"), add_coach("bo"))
    (sums, paths) = (add_problem(ann), add_problem(ann, "Paths"))
    expect bo.get("/problems").text_at("items.1.title") == "Paths"
    expect bo.delete(sums).status() == 403
    expect ann.delete("{sums}?dry_run=true").status() == 204 and ann.get(sums).status() == 200
    expect ann.delete(sums).status() == 204 and admin().delete(paths).status() == 204
    expect ann.get(sums).status() == 404 and ann.get("/problems").int_at("items.size") == 0
  })
}

test "a misspelled dry run doesn't delete a problem" {
  with_server(() => {
    sums = add_problem(admin())
    expect admin().delete("{sums}?dry-run=true").status() == 400
    expect admin().get(sums).status() == 200
  })
}

// ## Groups

test "a problem starts with one group, and only its author can replace that" {
  with_server(() => {
    (ann, bo) = (add_coach("ann"), add_coach("bo"))
    sums = add_problem(ann)
    expect set_groups(bo, sums, [small, unlimited_full]).status() == 403
    expect set_groups(ann, sums, [small, unlimited_full], "?dry_run=true").status() == 200
    expect set_groups(ann, sums, [small, unlimited_full], "?dry_run").status() == 400
    expect ann.get(sums).int_at("groups.0.points") == 100

    expect set_groups(ann, sums, [small, unlimited_full]).status() == 200
    expect bo.get(sums).int_at("groups.0.limits.0.max") == 10
    expect bo.get(sums).text_at("groups.1.name") == "full"
  })
}

test "groups that make no sense are refused, with the reason" {
  with_server(() => {
    ann = add_coach("ann")
    sums = add_problem(ann)
    short = set_groups(ann, sums, [small, Group { ..full, points: 69 }])
    expect short.status() == 400
    expect short.text_at("error") == "The groups are worth 99 points, and have to be worth 100."
    expect set_groups(ann, sums, []).text_at("code") == "wrong_total"
    expect set_groups(ann, sums, [small, full.named("small")]).text_at("code") == "repeated_group"

    backward = Group { ..small, limits: [Limit { measure: "n", min: 11, max: 10 }] }
    expect set_groups(ann, sums, [backward, full]).text_at("code") == "empty_range"

    out_of_range = [Group { ..small, points: -30 }, Group { ..full, points: 130 }]
    expect set_groups(ann, sums, out_of_range).status() == 400
  })
}

test "a problem has at most 20 groups" {
  with_server(() => {
    sums = add_sums(admin())
    groups =
      List.filled_by(21, at => Group { name: "g{at}", points: if at == 0 { 100 } else { 0 } })
    refused = set_groups(admin(), sums, groups)
    expect refused.status() == 409 and refused.text_at("code") == "over_quota"
    expect refused.text_at("error") == "There can be at most 20 groups in a problem."
    expect set_groups(admin(), sums, groups[..20]).status() == 200
  })
}

test "a group has at most 8 limits" {
  with_server(() => {
    sums = add_sums(admin())
    limits = List.filled(9, Limit { measure: "n" })
    refused = set_groups(admin(), sums, [Group { ..only_group, limits }])
    expect refused.status() == 409 and refused.text_at("code") == "over_quota"
    expect refused.text_at("error") == "There can be at most 8 limits in a group."
    expect set_groups(admin(), sums, [Group { ..only_group, limits: copy limits[..8] }]).status()
      == 200
  })
}

test "the database itself refuses points that don't total 100" {
  with_server(() => {
    _ = add_problem(admin())
    expect run_sql("update scoring_group set points = 99") fails error.Error { status: 500, .. }
    expect admin().get("/problems/1").int_at("groups.0.points") == 100
  })
}
