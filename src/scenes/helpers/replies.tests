// Reads what the server shows, and spells what it should say.
import codec
import json
import sha256
import server/scenarios { Reply }
import /src/api/views { ProblemView, TestView }
import ./clients { admin }

data TestList is json.Json { tests: List<TestView> }

pub fn tests_of(problem: Str) -> List<TestView> {
  json.decode<TestList>(admin().get("{problem}/tests").body).tests
}

// Downloads each test's input, and checks the length and the SHA-256 that it's listed with.
pub fn inputs_of(problem: Str) -> List<Text> {
  tests_of(problem).map(test => {
    input = admin().get("{problem}/tests/{test.number}/input")
    expect input.status() == 200 and test.bytes == input.bytes().size
    expect test.sha256 == codec.hex(sha256.sha256(input.bytes()))
    copy input.body
  })
}

// The groups that a test is in, and those that it's kept out of.
pub fn filing_of(problem: Str, number: Int) -> (List<Text>, List<Text>) {
  tests = tests_of(problem)
  test = tests.first_where(test => test.number == number) else panic("it was deleted")
  (test.groups.map(name => copy name), test.kept_out_of.map(name => copy name))
}

// The number and the reason of each pinned test.
pub fn pins_of(problem: Str) -> List<(Int, Text)> {
  tests_of(problem).filter_map(test => (test.number, copy try test.pin))
}

// Each group's min_tests and min_catches.
pub fn margins_of(problem: Str) -> List<(Int, Int)> {
  json.decode<ProblemView>(admin().get(problem).body).groups
    .map(group => (group.min_tests, group.min_catches))
}

pub fn can_go(problem: Str) -> Text { admin().get("{problem}/suggestions").json_at("can_go") }

data Kept is json.Json { test: Int, reason: Text }

pub fn reason_to_keep(problem: Str, number: Int) -> Text {
  must_stay = json.decode<List<Kept>>(admin().get("{problem}/suggestions").json_at("must_stay"))
  copy (must_stay.first_where(kept => kept.test == number) else panic("it can go")).reason
}

pub fn scored(least: Int, most: Int) -> Text {
  json.object().int("least", least).int("most", most).finish()
}

pub fn reports_nothing(reply: Reply) -> Bool {
  reply.status() == 200
    and ["added", "deleted", "refiled", "rescored"].all(list => reply.json_at(list) == "[]")
}

pub const allows_no_rise: Str =
  "It's known to be wrong, so its expected score of 100 allows no rise until the author revises it."
