import sim
import tasks
import ./fake_suite { FakeSuite, FakeTest, change_at }
import ./suite { Suite, Trouble }

with Suite = FakeSuite {
  tests: [
    FakeTest { name: "good", reaches: [1] },
    FakeTest { name: "broken", reaches: [1], good_runs: 0 },
    FakeTest { name: "flaky", reaches: [1], good_runs: 1 },
    FakeTest { name: "endless", reaches: [1], takes: 24h },
  ],
}

fn survey(jobs: Int) -> Survey {
  run(["test_bad.py", "test_good.py"], [change_at(0), change_at(1)], jobs, 1m)
}

test "only a test that passes twice is reliable" {
  found = survey(2)
  expect found.ledger.tests.map(test => test.unchanged)
    == [:passed, :failed("flaky"), :failed("flaky"), :timed_out]
  expect found.ledger.judges(0) == [] and found.ledger.judges(1) == [0]
  expect found.ledger.has_every_test
  expect found.unloaded == [UnloadedFile { path: "test_bad.py", outcome: :failed("ImportError") }]
}

test "a survey that's cut short says so, and blames no test for it" {
  sim.set_max_delay(0ms)
  found = tasks.limit_waits(2500ms, () => survey(1))
  expect found.ledger.tests.map(test => test.name.name) == ["good"]
  expect not found.ledger.has_every_test and found.ledger.verdict(0) == :untried
}

test "a test that can't be started stops the survey" {
  Suite.ask.answer_next(:failed(:broken("no Python")))
  expect survey(2) fails Trouble.broken("no Python")
}

type Slowdown = Int where 1 <= it <= 50

test "a steady test is reliable exactly if it ends in time when it isn't traced" (
  seconds: u8,
  slowdown: Slowdown,
) {
  Suite.tests = [FakeTest { name: "a", reaches: [1], takes: 1s * Int(seconds), slowdown }]
  expect survey(1).ledger.judges(1).is_empty() == (seconds > 60)
}
