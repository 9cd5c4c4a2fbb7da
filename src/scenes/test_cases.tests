// Adding tests, and reading them back.
import codec
import keys
import sha256
import server/scenarios
import /src/main { with_server }
import ./helpers/clients { add_coach, admin, server_keys }
import ./helpers/fixtures { add_sums }
import ./helpers/groups { Group, Limit, small, unlimited_full }
import ./helpers/replies { tests_of }
import ./helpers/requests { add_problem, add_test, file_in, pin, set_groups }

with scenarios
with Keys, keys.KeyChecks = server_keys()

test "tests are filed as they're added, and refiled when a limit changes" {
  with_server(() => {
    (ann, bo) = (add_coach("ann"), add_coach("bo"))
    sums = add_problem(ann)
    expect set_groups(ann, sums, [small, unlimited_full]).json_at("warnings.empty_groups")
      == `["small","full"]`
    expect add_test(bo, sums, "a", n: 10).json_at("refiled.0.joined") == `["small","full"]`
    expect add_test(bo, sums, "b", n: 11).json_at("added") == "[2]"
    expect ann.get(sums).json_at("groups.0.tests") == "[1]"

    raised = set_groups(ann, sums, [small.up_to(11), unlimited_full])
    expect raised.json_at("refiled") == `[{"test":2,"joined":["small"],"left":[]}]`
    expect set_groups(ann, sums, [small.up_to(9), unlimited_full]).json_at("refiled.0.left")
      == `["small"]`
    expect tests_of(sums)[0].groups == ["full"]

    narrow = [Group { name: "g", points: 100, limits: [Limit { measure: "n", min: 11 }] }]
    expect set_groups(ann, sums, narrow).json_at("warnings.unfiled_tests") == "[1]"
  })
}

// Other scenes read the list with `tests_of`, which has the server's own names for its fields.
test "any coach can list the tests, with all that's known about each" {
  with_server(() => {
    sums = add_sums(add_coach("ann"))
    _ = file_in(admin(), sums, 1, ["small"])
    _ = pin(admin(), sums, 1, "Sample")
    fields = [
      `"number":1`,
      `"name":"t1"`,
      "\"sha256\":\"{codec.hex(sha256.sha256("5\n"))}\"",
      `"bytes":2`,
      `"sizes":{"n":5}`,
      `"groups":["small"]`,
      `"kept_out_of":["full"]`,
      `"results":{"brute":"accepted"}`,
      `"pin":"Sample"`,
    ]

    expect add_coach("bo").get("{sums}/tests").json_at("tests.0") == "\{{fields.join(",")}}"
  })
}

test "an input is kept exactly, and only once in a problem" {
  with_server(() => {
    ann = add_coach("ann")
    (sums, body) = (add_problem(ann), `{"name":"odd","input":"é\u0000 \r\n"}`)
    expect ann.post("{sums}/tests?dry_run=true", body).status() == 201
    expect ann.get("{sums}/tests/1/input").status() == 404

    expect ann.post("{sums}/tests", body).status() == 201
    expect ann.get("{sums}/tests/1/input").bytes() == [0xc3, 0xa9, 0, ' ', '\r', '\n']
    expect tests_of(sums)[0].bytes == 6
    expect ann.post("{sums}/tests", body).text_at("error") == "Test 1 has the same input."
    expect ann.post("{add_problem(ann, "Paths")}/tests", body).status() == 201
  })
}

test "two inputs are only identical if all of their bytes are, whatever the tests are called" {
  with_server(() => {
    sums = add_problem(admin())
    for input in ["abc", "abc\n", "abc\r\n", " abc", "ABC"] {
      expect add_test(admin(), sums, input, name: "same").status() == 201
    }

    // This is the standard's own example.
    expect tests_of(sums)[0].sha256
      == "ba7816bf8f01cfea414140de5dae2223b00361a396177a9cb410ff61f20015ad"
  })
}

test "a test's sizes are checked" {
  with_server(() => {
    path = "{add_problem(admin())}/tests"
    for (sizes, status) in [
      (`{"bytes":1}`, 400),
      (`{"n":-1}`, 400),
      (`{"n n":1}`, 400),
      (`{"a":1,"b":1,"c":1,"d":1,"e":1,"f":1,"g":1,"h":1,"i":1}`, 409),
      (`{"n":9223372036854775807}`, 201),
    ] {
      expect admin().post(path, `{"name":"a","input":"","sizes":` + sizes + "}").status() == status
    }

    expect admin().get(path).int_at("tests.0.sizes.n") == Int.max_value()
  })
}
