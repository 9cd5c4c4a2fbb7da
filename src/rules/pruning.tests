import ./samples { run_by, sized, small_and_full, up_to }
import ./scoring { Solution }

const solution_names: List<Name> = ["x", "y"]

fn wrong(name: Name) -> Solution { Solution { name, kind: :wrong, expected: 0 } }

// The solutions x and y fail this test if they're listed, and pass it if not.
fn catching(number: Int, n: filing.Amount, caught: [Str]) -> Test {
  var test = sized(number, n)
  for name in solution_names {
    test = run_by(name, test, if caught.has(name) { :wrong_answer } else { :accepted })
  }

  test
}

fn advice_for(take groups: List<Group>, take tests: List<Test>) -> Advice {
  advise(Problem.restore(groups, tests, [wrong("x"), wrong("y")], 99))
}

test "one test that catches two solutions is kept in place of two that catch one each" {
  tests = [catching(1, 5, ["x"]), catching(2, 5, ["x", "y"]), catching(3, 5, ["y"])]
  expect advice_for([up_to("all", 100, 10)], copy tests).can_go == Set.of([1, 3])
}

test "each group keeps its own catch, and its smallest and largest tests" {
  advice = advice_for(small_and_full(), [
    catching(1, 1, []),
    catching(2, 4, ["x"]),
    catching(3, 6, []),
    catching(4, 10, []),
    catching(5, 50, ["x", "y"]),
    catching(6, 60, ["y"]),
    catching(7, 100, []),
  ])

  expect advice.can_go == Set.of([3, 6])
  expect advice.must_stay[1] == :last_for("small", :smallest("n"))
  expect advice.must_stay[2] == :last_for("small", :catches("x"))
  expect advice.must_stay[7] == :last_for("full", :largest("n"))
}

test "a group keeps its shortest and longest input, and the extremes of a size that only some declare" {
  var tests = List<Test>()
  for at, bytes in [20, 10, 30, 20, 20, 20] {
    tests.push(Test { ..catching(at + 1, 5, ["x", "y"]), bytes })
  }

  for at in 3..6 { tests[at].sizes["m"] = at }

  advice = advice_for([up_to("all", 100, 10)], tests)
  expect advice.can_go == Set.of([1, 5])
  expect advice.must_stay[2] == :last_for("all", :smallest("bytes"))
  expect advice.must_stay[3] == :last_for("all", :largest("bytes"))
  expect advice.must_stay[4] == :last_for("all", :smallest("m"))
  expect advice.must_stay[6] == :last_for("all", :largest("m"))
}

test "a test isn't suggested without evidence" {
  tests = [catching(1, 5, ["x", "y"]), run_by("x", sized(2, 5), :accepted), catching(3, 500, [])]
  advice = advice_for(small_and_full(), copy tests)
  expect advice.must_stay[2] == :not_run("y") and advice.must_stay[3] == :unfiled

  unjudged = Problem.restore(small_and_full(), [sized(1, 5), sized(2, 5)], [], 3)
  expect advise(unjudged).can_go.is_empty()
  expect advise(Problem.new()).can_go.is_empty()
}

test "a pinned test does its groups' duties, and so frees the test that would have stayed" {
  var tests = [catching(1, 5, ["x", "y"]), catching(2, 5, ["x", "y"])]
  expect advice_for([up_to("all", 100, 10)], copy tests).can_go == Set.of([2])
  tests[1].pin = "Sample"
  expect advice_for([up_to("all", 100, 10)], copy tests).can_go == Set.of([1])
}

test "a pinned test's reason is its pin, whatever else keeps it" {
  tests = [catching(1, 5, ["x", "y"]), sized(2, 5), catching(3, 500, [])].map(test => Test {
    ..test,
    pin: "Sample",
  })

  solutions: List<Solution> = if each(false, true) { [wrong("x"), wrong("y")] } else { [] }
  advice = advise(Problem.restore(small_and_full(), tests, solutions, 4))
  for number in 1..=3 { expect advice.must_stay[number] == :pinned("Sample") }
}
