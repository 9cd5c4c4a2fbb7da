// Compares the rules with a slow model that's written from the spec, on small generated problems.
import ./filing { Group, Limit, Test }
import ./margins { Shortfall }
import ./merging { Review }
import ./names { Name }
import ./problem { Problem }
import ./pruning
import ./refusal
import ./scoring { Score, Solution }

type Small = Int where 0 <= it <= 3
type Seen = pass | pass_too | caught | unknown  // Passes are twice as likely, as they are in life.

// No limit is on `m`, which a test may leave undeclared, or on `bytes`.
data PlainTest {
  n: Small,
  m: Small?,
  bytes: Small,
  x: Seen,
  y: Seen,
  is_kept_out: Bool,
  is_deleted: Bool,
}

type PlainTests = List<PlainTest> where it.size <= 6

// Group 0 has n up to `high`, group 1 has n from `low`, and a test may be kept out of group 1.
// Solution 0 is x, which is wrong, and solution 1 is y.
data World { tests: PlainTests, high: Small, low: Small, share: Small, is_y_wrong: Bool }

const shares = [0, 30, 50, 100]

fn World.points(self, group: Int) -> Int {
  if group == 0 { shares[@share] } else { 100 - shares[@share] }
}

fn World.is_in(self, test: PlainTest, group: Int) -> Bool {
  if group == 0 { test.n <= @high } else { test.n >= @low and not test.is_kept_out }
}

fn PlainTest.seen(self, solution: Int) -> Seen {
  if solution == 0 { @x } else { @y }
}

// The score if the unknown results are failures just where `guess` has a bit set.
fn World.judge(self, solution: Int, guess: Int, is_after_deletion: Bool) -> Int {
  var total = 0
  for group in 0..2 {
    var has_failed = false
    for at, test in @tests {
      if not @is_in(test, group) or (is_after_deletion and test.is_deleted) { continue }
      seen = test.seen(solution)
      if seen is :caught or (seen is :unknown and ((guess >> at) & 1) == 1) { has_failed = true }
    }

    if not has_failed { total += @points(group) }
  }

  total
}

fn World.could_gain(self, solution: Int) -> Bool {
  for guess in 0..64 {
    if @judge(solution, guess, true) > @judge(solution, guess, false) { return true }
  }

  false
}

fn World.to_problem(self) -> Problem {
  var tests = List<Test>()
  for at, plain in @tests {
    var test = Test { number: at, name: "t", digest: "{at}", bytes: plain.bytes }
    test.sizes["n"] = plain.n
    if plain.m is some(m) { test.sizes["m"] = m }
    if plain.is_kept_out { test.kept_out_of.push("b") }
    for solution, name in ["x", "y"] {
      match plain.seen(solution) {
        :pass | :pass_too => test.results[name] = :accepted
        :caught => test.results[name] = :wrong_answer
        :unknown => {}
      }
    }

    tests.push(test)
  }

  groups: List<Group> = [
    Group { name: "a", points: @points(0), limits: [Limit { measure: "n", max: @high }] },
    Group { name: "b", points: @points(1), limits: [Limit { measure: "n", min: @low }] },
  ]

  solutions: List<Solution> = [
    Solution { name: "x", kind: :wrong, expected: 0 },
    Solution { name: "y", kind: if @is_y_wrong { :slow } else { :correct }, expected: 100 },
  ]

  Problem.restore(groups, tests, solutions, tests.size)
}

fn World.range(self, solution: Int) -> Score {
  waiting = [0, 1].filter(group => not @tests.any(test => @is_in(test, group)))
  Score {
    least: @judge(solution, 63, false) - waiting.sum(group => @points(group)),
    most: @judge(solution, 0, false),
  }
}

test "a score runs from the worst that the missing results could give to the best" (world: World) {
  expect world.to_problem().score("x") == world.range(0)
}

// Whether a group that's worth points loses a test that the solution may fail, and keeps none that
// it does.
fn World.loses_a_catch(self, refiled: World, solution: Int) -> Bool {
  [0, 1].any(group => {
    refiled.points(group) > 0
      and not refiled.tests.any(
        test => refiled.is_in(test, group) and test.seen(solution) is :caught
      )
      and any at, test in @tests {
        test.seen(solution) is :caught | :unknown
          and @is_in(test, group)
          and not refiled.is_in(refiled.tests[at], group)
      }
  })
}

// `refile` asks for the change that turns `world` into `refiled`.
fn expect_guarded(
  world: World,
  refiled: World,
  aim: Small,
  refile: fn(edit Problem) fails refusal.Refusal,
) {
  var real = world.to_problem(), risers = List<Name>(), might_rise = false
  real.revise_solution(Solution { name: "x", kind: :wrong, expected: shares[aim] })
  for at, solution in real.solutions {
    if solution.kind is :correct { continue }
    (before, after) = (world.range(at), refiled.range(at))
    expected = if solution.expected == 100 { 0 } else { solution.expected }
    if [(before.least, after.least), (before.most, after.most)].any(
      ((was, now)) => now > was and now > expected
    ) {
      risers.push(solution.name)
    }

    if after.most > expected and after.most > before.least and world.loses_a_catch(refiled, at) {
      might_rise = true
    }
  }

  {
    refile(edit real)
    expect risers.is_empty() and not might_rise
    expect real.score("x") == refiled.range(0)
  } catch refusal.Refusal(refused) {
    if risers.is_empty() {
      expect might_rise and refused is :refiling_might_overshoot(_)
    } else {
      expect refused is :refiling_overshoots(gains)
        and gains.map(gain => copy gain.solution) == risers
    }
  }
}

test "new groups are refused exactly when they might lift a wrong solution too high" (
  world: World,
  high: Small,
  low: Small,
  share: Small,
  aim: Small,
) {
  reshaped = World { ..world, high, low, share }
  expect_guarded(world, reshaped, aim, real => real.set_groups(reshaped.to_problem().groups, false))
}

test "so are a test's new sizes" (world: World, n: Small, aim: Small) {
  for at in 0..world.tests.size {
    var resized = copy world
    resized.tests[at].n = n
    expect_guarded(world, resized, aim, real => real.set_sizes(at, Map.of_pairs([("n", n)]), false))
  }
}

// Only the source has the last test and the results, so they have to count on both sides. It
// declares its own n for each of the other tests, and the review takes some of those.
test "so are the sizes that a merge takes" (world: World, offers: [(Small, Bool); 5], aim: Small) {
  if world.tests.is_empty() { return }
  shared = world.tests.size - 1
  var kept = copy world
  kept.tests[shared].is_kept_out = false

  var offered = copy kept, taken = copy kept
  for at in 0..shared {
    (n, is_taken) = offers[at]
    offered.tests[at].n = n
    if is_taken { taken.tests[at].n = n }
  }

  expect_guarded(kept, taken, aim, real => {
    ours = real.tests[..shared].map(test => Test { ..test, results: Map() })
    real = Problem.restore(real.groups, ours, real.solutions, shared)
    var source = offered.to_problem(), review = Review {}
    for conflict in merging.conflicts(real.tests, source.tests) {
      is_taken = conflict is :size(about) and offers[about.test].1
      if is_taken { review.keep_theirs.add(conflict) } else { review.keep_ours.add(conflict) }
    }

    real.merge(source, review, false)
  })
}

// Each test's length is what its n was, and the limits are on that.
fn by_length(real: Problem) -> Problem {
  var groups = copy real.groups, tests = copy real.tests
  for edit group in groups { group.limits[0].measure = "bytes" }
  for edit test in tests {
    test.bytes = test.sizes.swap_remove("n") else panic("each has an n")
  }

  Problem.restore(groups, tests, real.solutions, tests.size)
}

test "so is a converted test's new length" (world: World, n: Small, aim: Small) {
  for at in 0..world.tests.size {
    var resized = copy world
    resized.tests[at].n = n
    expect_guarded(world, resized, aim, real => {
      real = by_length(real)
      _ = real.convert(at, "converted", n, false)
    })
  }
}

test "so is taking a test out of a group" (world: World, aim: Small) {
  for at, test in world.tests {
    var filed = copy world, wanted = Set<Name>()
    filed.tests[at].is_kept_out = true
    if world.is_in(test, 0) { wanted.add("a") }
    expect_guarded(world, filed, aim, real => real.file_by_hand(at, wanted, false))
  }
}

// What the coaches want kept, on top of what the world itself calls for.
data Reserve {
  pins: [Bool; 6] = [false; 6],
  min_tests: [Small; 2] = [0; 2],
  min_catches: [Small; 2] = [0; 2],
}

fn Reserve.applied_to(self, world: World) -> Problem {
  var real = world.to_problem(), groups = copy real.groups
  for at in 0..2 {
    groups[at].min_tests = @min_tests[at]
    groups[at].min_catches = @min_catches[at]
  }

  real.set_groups(groups, false)
  for at in 0..world.tests.size {
    if @pins[at] { real.pin(at, "pin {at}") }
  }

  real
}

// One part of a reserve often keeps what another would, so each is also tried alone.
fn Reserve.variations(self) -> List<Reserve> {
  [
    self,
    Reserve { pins: @pins },
    Reserve { min_tests: @min_tests },
    Reserve { min_catches: @min_catches },
    Reserve {},
  ]
}

// Every count that has a margin, with what it would be without these tests.
fn Reserve.counts(self, world: World, gone: Set<Int>) -> List<Shortfall> {
  var counts = List<Shortfall>()
  for at, group in ["a", "b"] {
    var members = List<PlainTest>()
    for number, test in world.tests {
      if world.is_in(test, at) and not gone.has(number) { members.push(test) }
    }

    counts.push(Shortfall { group, solution: none, wanted: @min_tests[at], has: members.size })
    for solution, name in ["x", "y"] {
      if solution == 1 and not world.is_y_wrong { continue }
      has = members.count(test => test.seen(solution) is :caught)
      counts.push(Shortfall { group, solution: name, wanted: @min_catches[at], has })
    }
  }

  counts
}

fn Reserve.breaches(self, world: World, gone: Set<Int>) -> List<Shortfall> {
  var breaches = List<Shortfall>()
  before = @counts(world, Set())
  for at, count in @counts(world, gone) {
    if count.has < before[at].has and count.has < count.wanted { breaches.push(count) }
  }

  breaches
}

test "the warnings have each count that's short, but for a solution that's never caught" (
  world: World,
  reserve: Reserve,
) {
  real = reserve.applied_to(world)
  short = reserve.counts(world, Set()).filter(count => count.has < count.wanted)
  expect margins.warnings(real.solutions, real.groups, real.tests)
    == short.filter(count => not (count.solution is not none and count.has == 0))
}

fn refusal_of(real: Problem, numbers: Set<Int>) -> refusal.Refusal? {
  var after = copy real
  after.delete_tests(numbers) catch refused { return refused }
  none
}

fn expect_judged_deletion(world: World, reserve: Reserve) {
  var numbers = Set<Int>(), real = reserve.applied_to(world)
  for at, test in reverse world.tests {
    if test.is_deleted { numbers.add(at) }
  }

  pinned = numbers.keys().sorted().filter(at => reserve.pins[at])
  if not pinned.is_empty() {
    expect refusal_of(real, numbers) == :pinned(pinned.map(at => (at, "pin {at}")))
  } else if world.could_gain(0) or (world.is_y_wrong and world.could_gain(1)) {
    expect real.delete_tests(numbers) fails :deletion_opens_groups(_)
  } else if not reserve.breaches(world, numbers).is_empty() {
    expect refusal_of(real, numbers) == :below_margin(reserve.breaches(world, numbers))
  } else {
    real.delete_tests(numbers)
  }
}

test "a deletion is refused exactly over a pin, a possible gain or a margin, in that order" (
  world: World,
  reserve: Reserve,
) {
  for variation in reserve.variations() { expect_judged_deletion(world, variation) }
}

fn Seen.contradicts(self, other: Seen) -> Bool {
  self is not :unknown and other is not :unknown and (self is :caught) != (other is :caught)
}

// The first test is converted to the input of the last. Here n is a test's length.
fn expect_judged_folding(world: World, reserve: Reserve) {
  last = world.tests.size - 1
  (gone, twin) = (world.tests[0], world.tests[last])
  var folded = copy world, real = by_length(reserve.applied_to(world)), before = copy real
  folded.tests[last].m = twin.m else gone.m
  if twin.x is :unknown { folded.tests[last].x = gone.x }
  if twin.y is :unknown { folded.tests[last].y = gone.y }
  folded.tests[last].is_kept_out = twin.is_kept_out or gone.is_kept_out

  is_filed_differently =
    (world.is_in(gone, 1) and twin.is_kept_out) or (world.is_in(twin, 1) and gone.is_kept_out)
  left = [0, 1].filter(group => {
    world.is_in(gone, group) and not world.is_in(twin, group) and world.points(group) > 0
  })

  loses_a_catch = left.any(group => [0, 1].any(solution => {
    (solution == 0 or world.is_y_wrong)
      and gone.seen(solution) is :caught | :unknown
      and not world.tests[1..].any(
        test => world.is_in(test, group) and test.seen(solution) is :caught
      )
  }))

  var breaches = List<Shortfall>()
  for at, count in reserve.counts(folded, Set.of([0])) {
    if count.has < min(count.wanted, reserve.counts(world, Set())[at].has) { breaches.push(count) }
  }

  var refused: refusal.Refusal? = none
  _ = real.convert(0, "{last}", twin.n, false) catch reason { refused = reason }
  if gone.x.contradicts(twin.x)
      or gone.y.contradicts(twin.y)
      or (gone.m is some(m) and folded.tests[last].m != m) {
    expect refused is some(:twin_disagrees(_))
  } else if is_filed_differently {
    expect refused == :filed_differently(0, last, ["b"])
  } else if reserve.pins[0] {
    expect refused == :pinned([(0, "pin 0")])
  } else if loses_a_catch {
    expect refused is some(:deletion_opens_groups(_))
  } else if not breaches.is_empty() {
    expect refused == :below_margin(breaches)
  } else {
    expect refused is none
  }

  expect real.tests
    == if refused is none {
      by_length(reserve.applied_to(folded)).tests[1..]
    } else {
      before.tests[..]
    }
}

test "a copy is only kept from its twin by a conflict, filing, a pin, a catch or a margin, in turn" (
  world: World,
  reserve: Reserve,
) {
  for at in 1..world.tests.size {
    var paired = copy world
    paired.tests.swap(at, world.tests.size - 1)
    for n in [world.tests[at].n, world.tests[0].n] {
      paired.tests[0].n = n
      for variation in reserve.variations() { expect_judged_folding(paired, variation) }
    }
  }
}

// For each group, whether it catches each solution, and its least and greatest of each size.
fn World.strength(self, gone: Set<Int>) -> List<(Bool, Bool, List<(Small?, Small?)>)> {
  var kept = List<PlainTest>()
  for at, test in @tests {
    if not gone.has(at) { kept.push(test) }
  }

  [0, 1].map(group => {
    members = kept.filter(test => @is_in(test, group))
    measures = [
      members.map(test => test.n),
      members.filter_map(test => test.m),
      members.map(test => test.bytes),
    ]
    extremes = measures.map(sizes => (sizes.min(), sizes.max()))
    catches_x = members.any(test => test.x is :caught)
    (catches_x, members.any(test => test.y is :caught), extremes)
  })
}

fn expect_sound_suggestions(world: World, reserve: Reserve) {
  var real = reserve.applied_to(world)
  advice = pruning.advise(real)
  (gone, whole) = (copy advice.can_go, world.strength(Set()))
  expect world.strength(gone) == whole and reserve.breaches(world, gone).is_empty()

  // Any few of them can go first, and the rest after those.
  few = gone.filter(at => world.tests[at].is_deleted)
  var in_two_goes = copy real
  for numbers in [copy few, gone.difference(few)] { in_two_goes.delete_tests(numbers) }
  real.delete_tests(gone)
  expect in_two_goes.tests == real.tests

  has_evidence = world.tests.any(test => {
    (world.is_in(test, 0) or world.is_in(test, 1))
      and (test.x is :caught or (world.is_y_wrong and test.y is :caught))
  })

  expect has_evidence or gone.is_empty()
  for at, test in world.tests {
    is_filed = world.is_in(test, 0) or world.is_in(test, 1)
    if reserve.pins[at] or not is_filed or test.x is :unknown or test.y is :unknown {
      expect not gone.has(at)
    } else if not gone.has(at) and world.strength(gone.union(Set.of([at]))) == whole {
      if not has_evidence {
        expect advice.must_stay[at] == :nothing_caught
        continue
      }

      // Only a margin can keep it, and its reason has to name one that does.
      expect reserve.breaches(world, gone.union(Set.of([at]))).any(short => {
        advice.must_stay[at]
          == if short.solution is some(name) {
            :min_catches(short.group, short.wanted, name)
          } else {
            :min_tests(short.group, short.wanted)
          }
      })
    }
  }
}

// With three measures, most of six tests are the smallest or largest by one of them. So each world
// is also tried with its tests alike in some measures, which leaves the rest to decide.
test "the suggestions keep the set as strong, and leave out no test that could go too" (
  world: World,
  reserve: Reserve,
) {
  for alike in 0..8 {
    var flatter = copy world
    flatter.tests = world.tests.map(test => PlainTest {
      ..test,
      n: if (alike & 1) == 0 { test.n } else { world.high },
      m: if (alike & 2) == 0 { test.m } else { none },
      bytes: if (alike & 4) == 0 { test.bytes } else { 1 },
    })

    for variation in reserve.variations() { expect_sound_suggestions(flatter, variation) }
  }
}
