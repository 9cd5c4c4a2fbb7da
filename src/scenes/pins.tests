// Pinning tests, and what a pin does to deletions, suggestions and merges.
import keys
import tasks
import server/scenarios
import /src/main { with_server }
import ./helpers/clients { add_coach, admin, open_connections, restart, server_keys }
import ./helpers/fixtures { add_sums, six_tests }
import ./helpers/groups { Group }
import ./helpers/replies { can_go, margins_of, pins_of, reason_to_keep, tests_of }
import ./helpers/requests {
  add_problem, add_test, delete_tests, merge, pin, rehearse, set_groups, unpin, write,
}

with scenarios
with Keys, keys.KeyChecks = server_keys()

test "any coach pins a test or replaces its reason, and only the author unpins it" {
  with_server(() => {
    (ann, bo) = (add_coach("ann"), add_coach("bo"))
    sums = add_sums(ann, tests: six_tests)
    (shown, listed) = (ann.get(sums).body, ann.get("{sums}/tests").body)
    expect not listed.contains("pin")

    pinned = pin(ann, sums, 4, "Slowest for brute")
    expect pinned.json_at("refiled") == "[]" and pinned.json_at("rescored") == "[]"
    expect pin(bo, sums, 4, "Sample").status() == 200 and ann.get(sums).body == shown
    expect unpin(bo, sums, 4).status() == 403
    restart()
    expect pins_of(sums) == [(4, "Sample")]

    for _ in 0..2 { expect unpin(ann, sums, 4).status() == 200 }
    expect ann.get("{sums}/tests").body == listed
  })
}

test "a pin needs a test, and a reason of 1 to 200 characters with no control among them" {
  with_server(() => {
    sums = add_sums(admin(), tests: six_tests)
    for reason in ["", "a".repeat(201), "é".repeat(201)] {
      expect pin(admin(), sums, 2, reason).status() == 400
    }

    for control in [`\n`, `\r`, `\t`, `\u0000`, `\u007f`, `\u0085`] {
      expect admin().put("{sums}/tests/2/pin", `{"reason":"a` + control + `b"}`).status() == 400
    }

    expect admin().put("{sums}/tests/2/pin", `{}`).status() == 400
    expect pin(admin(), sums, 9, "Sample").status() == 404 and pins_of(sums).is_empty()

    for reason in ["é".repeat(200), "😀".repeat(200), "a", `"it's" \ {}`] {
      expect pin(admin(), sums, 2, reason).status() == 200 and pins_of(sums) == [(2, copy reason)]
    }
  })
}

test "a pinned test isn't suggested, and can't be deleted until the author unpins it" {
  with_server(() => {
    (ann, bo) = (add_coach("ann"), add_coach("bo"))
    sums = add_sums(ann, tests: six_tests)
    expect can_go(sums) == "[2,4,5]"
    expect pin(bo, sums, 2, "Sample in the statement").status() == 200 and can_go(sums) == "[4,5]"
    expect reason_to_keep(sums, 2) == `It's pinned: "Sample in the statement"`

    deletion = write("POST", "/deletions", `{"tests":[2,4]}`)
    for allow_gains in [false, true] {
      refused = rehearse(ann, deletion, allow_gains)
      expect refused.status() == 409 and refused.text_at("code") == "pinned"
      expect refused.json_at("tests") == "[2]"
      expect refused.text_at("reasons.0") == `Test 2 is pinned: "Sample in the statement"`
    }

    expect ann.get("{sums}/tests/4/input").status() == 200
    expect unpin(bo, sums, 2).status() == 403
    for _ in 0..2 { expect unpin(ann, sums, 2).status() == 200 }
    expect deletion.send(ann).json_at("deleted") == "[2,4]"
  })
}

test "a refusal lists the pinned tests in rising order, and a dry run pins nothing" {
  with_server(() => {
    sums = add_sums(admin(), tests: six_tests)
    for number in [5, 2, 1] { _ = pin(admin(), sums, number, "pin {number}") }
    expect pin(admin(), sums, 4, "Maybe", "?dry_run=true").status() == 200

    refused = delete_tests(admin(), sums, [5, 4, 2, 5])
    expect refused.json_at("tests") == "[2,5]"
    expect refused.text_at("reasons.1") == `Test 5 is pinned: "pin 5"`
    expect admin().delete("{sums}/tests/4").status() == 200
    expect admin().delete(sums).status() == 204
  })
}

test "a merge brings the source's pins to new and identical tests, and our reasons and margins stay" {
  with_server(() => {
    ann = add_coach("ann")
    sums = add_sums(ann, tests: six_tests)
    source = add_problem(ann, "Source")
    _ = set_groups(ann, source, [Group { name: "full", points: 100, min_tests: 9 }])
    for n in [1, 5, 9, 600] { _ = add_test(ann, source, "{n}\n", n: n) }
    for (number, reason) in [(1, "ours"), (3, "largest small")] {
      _ = pin(ann, sums, number, reason)
    }

    for (number, reason) in [(1, "theirs"), (2, "edge"), (4, "new")] {
      _ = pin(ann, source, number, reason)
    }

    (shown, listed) = (ann.get(source).body, tests_of(source))
    expect rehearse(ann, write("POST", "/merges", `{"source":2}`)).status() == 200
    expect pins_of(sums) == [(1, "ours"), (2, "edge"), (3, "largest small"), (7, "new")]
    expect margins_of(sums) == [(0, 0), (0, 0)] and margins_of(source) == [(9, 0)]
    expect ann.get(source).body == shown and tests_of(source) == listed
  })
}

test "merging a source again pins a test that we've unpinned since" {
  with_server(() => {
    (sums, source) = (add_sums(admin()), add_sums(admin(), "Source"))
    _ = pin(admin(), source, 2, "Edge")
    expect merge(admin(), sums, source).status() == 200 and pins_of(sums) == [(2, "Edge")]
    expect unpin(admin(), sums, 2).status() == 200 and pins_of(sums).is_empty()
    expect merge(admin(), sums, source).json_at("added") == "[]" and pins_of(sums) == [(2, "Edge")]
  })
}

test "a test that's pinned and deleted at once either stays pinned, or is gone before the pin" {
  with_server(() => {
    (ann, bo) = (add_coach("ann"), add_coach("bo"))
    sums = add_sums(ann, tests: six_tests)
    open_connections()
    (pinning, deletion) = simulate(only: [], () => {
      tasks.all(() => pin(bo, sums, 2, "Sample"), () => ann.delete("{sums}/tests/2"))
    })

    if pinning.status() == 200 {
      expect deletion.status() == 409 and deletion.text_at("code") == "pinned"
      expect pins_of(sums) == [(2, "Sample")]
    } else {
      expect pinning.status() == 404 and deletion.status() == 200
    }
  })
}
