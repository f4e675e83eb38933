import random
import sim
import tasks
import ./changes { Change }
import ./fake_suite { FakeSuite, FakeTest, Run, change_at }
import ./ledger { Ledger, Verdict }
import ./suite { Reply, Suite }
import ./survey

with Suite = FakeSuite { tests: [] }

fn changes_on_lines(count: Size) -> List<Change> { List.filled_by(count, line => change_at(line)) }

fn surveyed(changes: [Change]) -> Ledger { survey.run(["test_good.py"], changes, 4, 1m).ledger }

fn verdicts(count: Size, jobs: Int = 1) -> List<Verdict> {
  changes = changes_on_lines(count)
  ledger = run(changes, surveyed(changes), jobs).ledger
  List.filled_by(count, change => ledger.verdict(change))
}

test "a change is caught, unnoticed or unreached" {
  Suite.tests = [
    FakeTest { name: "weak", reaches: [0, 1] },
    FakeTest { name: "strong", reaches: [0], catches: [0] },
  ]
  expect verdicts(3) == [:caught(1), :unnoticed, :unreached]
}

test "a run that loops forever is stopped, and catches the change" {
  Suite.tests = [FakeTest { name: "a", reaches: [0], loops_on: [0] }]
  started = Clock.monotonic()
  expect verdicts(1) == [:caught(0)]

  // There are three runs of 1s on the unchanged code, one that's stopped at 8s, and two at 2.5s.
  expect Clock.monotonic() - started < 17s
}

test "the changes that a flaky test caught are tried again without it" {
  Suite.tests = [
    FakeTest { name: "flaky", reaches: [0, 1, 2], catches: [0, 1], good_runs: 6, takes: 1ms },
    FakeTest { name: "steady", reaches: [0, 1], catches: [1] },
  ]
  expect verdicts(3) == [:unnoticed, :caught(1), :unreached]
}

test "a test that fails now and then is found out, and loses even the credit that it earned" {
  Suite.tests = [FakeTest { name: "a", reaches: [0, 1], catches: [0], flukes: [6, each(20, 58)] }]
  expect verdicts(2) == [:unreached, :unreached]
}

test "two flukes don't catch a change" {
  // Runs 0 and 1 are the survey's. Runs 2 and 4 have the change, and 3 and 5 don't.
  (second, verdict) = each((3, Verdict.unreached), (4, Verdict.dodged), (5, Verdict.unreached))
  Suite.tests = [FakeTest { name: "a", reaches: [0], flukes: [2, second] }]
  expect verdicts(1) == [verdict]
}

test "a test that hangs once doesn't catch the change" {
  Suite.tests = [FakeTest { name: "a", reaches: [0] }]
  changes = changes_on_lines(1)
  ledger = surveyed(changes)
  Suite.ask.answer_next(:replied(Reply { outcome: :timed_out, took: 8s }))
  expect run(changes, ledger, 1).ledger.verdict(0) == :dodged
}

test "a test that checks nothing and fails one time in ten all but never gets credit" {
  set_time_limit(120s)
  var rng = random.new(1), credited = 0
  lines = List.filled_by(20, line => Size(line))
  for _ in 0..300 {
    flukes = List.filled_by(200, run => run).filter(_ => rng.below(10) == 0)
    Suite.tests = [FakeTest { name: "a", reaches: lines, flukes }]
    Suite.runs = []
    if verdicts(20, 4).any(verdict => verdict is :caught(_)) { credited += 1 }
  }

  expect credited <= 3
}

test "a good test that wavers on a change keeps its credit, and is only rechecked once" {
  Suite.tests = [
    FakeTest { name: "a", reaches: [0, 1, 2], catches: [0], wavers_on: [1, 2], takes: 1ms },
    FakeTest { name: "b", reaches: [2], catches: [2] },
  ]
  expect verdicts(3) == [:caught(0), :dodged, :caught(1)]

  // There are two runs in the survey, and one after each alarm.
  expect Suite.runs.count(run => run.test == "a" and run.change is none) == 2 + 3 + 50
}

test "a slow test is rechecked for about a minute" {
  Suite.tests = [FakeTest { name: "a", reaches: [0], wavers_on: [0], takes: 25s }]
  expect verdicts(1) == [:dodged]
  expect Suite.runs.count(run => run.change is none) == 2 + 1 + 3
}

test "once a test has caught a change, it's run first on those nearby" {
  lines: List<Size> = [0, 1, 2, 3, 4]
  for number in 0..9 {
    Suite.tests.push(FakeTest { name: "weak {number}", reaches: lines })
  }

  Suite.tests.push(FakeTest { name: "strong", reaches: lines, catches: lines, takes: 2s })
  expect verdicts(5).all(verdict => verdict == :caught(9))
  expect Suite.runs.count(run => run.change == 0) == 9 + 3
  expect Suite.runs.count(run => run.change is some(1..=4)) == 4 * 3
}

test "trials run at the same time, up to the number of jobs" {
  sim.set_max_delay(0ms)
  Suite.tests = [FakeTest { name: "a", reaches: [0, 1, 2, 3, 4, 5] }]
  changes = changes_on_lines(6)
  ledger = surveyed(changes)
  started = Clock.monotonic()
  _ = run(changes, ledger, 3)
  expect Clock.monotonic() - started == 2s
}

test "an alarm doesn't count if the work is interrupted before it has been confirmed" {
  sim.set_max_delay(0ms)
  Suite.tests = [FakeTest { name: "a", reaches: [0], catches: [0] }]
  changes = changes_on_lines(1)
  ledger = surveyed(changes)
  time = each(1500ms, 2500ms, 3500ms)
  expect tasks.limit_waits(time, () => run(changes, ledger, 1)).ledger.verdict(0) == :untried
}

test "a test that can't be started stops the trials, and catches nothing" {
  Suite.tests = [FakeTest { name: "a", reaches: [0, 1] }]
  changes = changes_on_lines(2)
  ledger = surveyed(changes)
  Suite.ask.answer_next(:failed(:broken("the disk is full")))
  tried = run(changes, ledger, 2)
  expect tried.failure == "the disk is full" and tried.ledger.verdict(0) == :untried
}

type Response = misses_line | passes | fails_on_it | loops | wavers
data Behavior { responses: [Response; 4], good_runs: u8?, flukes: List<u8>, tenths: u8 }
type Behaviors = List<Behavior> where it.size <= 5

fn fake_test(name: Text, behavior: Behavior) -> FakeTest {
  var test = FakeTest { name, reaches: [], takes: 100ms * Int(behavior.tenths) }
  if behavior.good_runs is some(count) { test.good_runs = Int(count) % 10 }
  test.flukes = behavior.flukes.map(run => Int(run) % 20)
  for line, response in behavior.responses {
    if response != :misses_line { test.reaches.push(line) }
    if response == :fails_on_it { test.catches.push(line) }
    if response == :loops { test.loops_on.push(line) }
    if response == :wavers { test.wavers_on.push(line) }
  }

  test
}

// A run that the deadline interrupts counts for nothing.
fn finished_runs() -> List<Run> {
  Suite.ask.calls.filter_map(call => {
    some(:replied(reply)) = call.result else return none
    match call.args.request {
      :list(_) => none
      :trace(test) => Run { test: test.name, change: none, outcome: reply.outcome }
      :run(test, change) => Run { test: test.name, change: change?.line, outcome: reply.outcome }
    }
  })
}

// Judges a verdict by the spec's words, from the runs that the suite saw.
fn expect_fair(line: Size, verdict: Verdict) {
  finished = finished_runs()
  reliable = Suite.tests.filter(test => {
    not finished.any(run => run.test == test.name and run.change is none and run.outcome != :passed)
  })

  judges = reliable.filter(test => test.reaches.has(line)).map(test => test.name)
  runs = finished.filter(run => run.change == line)
  expect runs.all(run => Suite.tests.any(test => test.name == run.test and test.reaches.has(line)))

  if verdict is :caught(test) {
    name = Suite.tests[test].name
    own = runs.filter(run => run.test == name)
    expect judges.has(name) and own.size == 3 and own.all(run => run.outcome != :passed)
  } else if judges.is_empty() {
    expect verdict == :unreached
  } else if runs.any(run => judges.has(run.test) and run.outcome != :passed) {
    expect verdict == :dodged
    expect judges.all(name => runs.any(run => run.test == name and run.outcome == :passed))
  } else {
    expect verdict == :unnoticed
    expect judges.all(name => runs.any(run => run.test == name and run.outcome == :passed))
  }
}

test "whenever time runs out, the verdicts that were reached follow the spec" (
  behaviors: Behaviors,
  jobs: u8,
  seconds: u8,
) {
  Suite.tests = List.filled_by(behaviors.size, at => fake_test("test {at}", behaviors[at]))
  simulate(only: [], () => {
    started = Clock.monotonic()
    time = 1s * Int(seconds)
    found = tasks.limit_waits(time, () => verdicts(4, 1 + Int(jobs) % 4))
    expect Clock.monotonic() - started <= time + 1s
    for line, verdict in found {
      if verdict is :unfinished | :untried {
        expect Clock.monotonic() - started >= time
      } else {
        expect_fair(line, verdict)
      }
    }
  })
}

test "whatever the tests do, and in whatever order, the verdicts follow the spec" (
  behaviors: Behaviors,
  jobs: u8,
) {
  Suite.tests = List.filled_by(behaviors.size, at => fake_test("test {at}", behaviors[at]))
  simulate(only: [], () => {
    for line, verdict in verdicts(4, 1 + Int(jobs) % 4) { expect_fair(line, verdict) }
  })
}

test "whichever run can't be made, the verdicts that were reached follow the spec" (
  behaviors: Behaviors,
  jobs: u8,
  good_runs: u8,
) {
  Suite.tests = List.filled_by(behaviors.size, at => fake_test("test {at}", behaviors[at]))
  changes = changes_on_lines(4)
  before = surveyed(changes)
  Suite.breaks_after = Suite.runs.size + Int(good_runs) % 24
  simulate(only: [], () => {
    Tried { ledger, failure } = run(changes, before, 1 + Int(jobs) % 4)
    expect (failure is not none) == (Suite.breaks_after is none)
    for line in 0..4 {
      verdict = ledger.verdict(line)
      if verdict is :unfinished | :untried {
        expect failure is not none
      } else {
        expect_fair(line, verdict)
      }
    }
  })
}
