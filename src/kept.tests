import sim
import tasks
import ./fake_suite { FakeSuite, FakeTest, change_at }
import ./journal { Journal, Notebook }
import ./ledger { Verdict }
import ./suite { Loads, Suite }
import ./survey
import ./trials

with Suite = FakeSuite { tests: [] }

const all_lines: List<Size> = [0, 1, 2, 3]

// Does what a command does with the changes on these lines, and returns their verdicts.
fn command(edit kept: Kept, lines: [Size], time: Duration = 24h, jobs: Int = 1) -> List<Verdict> {
  changes = lines.map(line => change_at(line))
  paths: List<Text> = ["app.py"]
  earlier = kept.recall(paths, changes)
  with Journal = Notebook.open(kept, paths) {
    found = tasks.limit_waits(time, () => {
      surveyed = survey.run(["test_bad.py", "test_good.py"], changes, jobs, 1m, earlier)
      trials.run(changes, earlier.added_to(surveyed.ledger), jobs).ledger
    })

    kept = Journal.snapshot()
    List.filled_by(changes.size, change => found.verdict(change))
  }
}

test "a command that has nothing left to do runs nothing, and gives the same verdicts" {
  Suite.tests = [
    FakeTest { name: "a", reaches: [0, 1, 2], catches: [0], wavers_on: [2] },
    FakeTest { name: "broken", reaches: [3], good_runs: each(0, 1, 2) },
  ]

  var kept = Kept.new()
  verdicts: List<Verdict> = [:caught(0), :unnoticed, :dodged, :unreached]
  expect command(edit kept, all_lines) == verdicts
  asked = Suite.ask.calls.size
  expect command(edit kept, all_lines) == verdicts and Suite.ask.calls.size == asked
}

test "results stay kept while other changes are chosen" {
  Suite.tests = [FakeTest { name: "a", reaches: [0, 1], catches: [1] }]
  var kept = Kept.new()
  expect command(edit kept, [1]) == [:caught(0)]
  expect command(edit kept, [0]) == [:unnoticed]
  Suite.runs = []
  expect command(edit kept, [0, 1, 2]) == [:unnoticed, :caught(0), :unreached]
  expect Suite.runs.is_empty()
}

test "half a check isn't kept, and nor is an alarm that wasn't confirmed" {
  sim.set_max_delay(0ms)
  Suite.tests = [FakeTest { name: "a", reaches: [0], catches: [0] }]
  (time, runs_left) = each((1500ms, 6), (2500ms, 4), (5500ms, 4), (6500ms, 0))
  var kept = Kept.new()
  _ = command(edit kept, [0], time)
  Suite.runs = []
  expect command(edit kept, [0]) == [:caught(0)] and Suite.runs.size == runs_left
}

test "a kept test that fails on the unchanged code loses its earlier credit, for good" {
  Suite.tests = [FakeTest { name: "a", reaches: [0, 1], catches: [0, 1], flukes: [7] }]
  var kept = Kept.new()
  expect command(edit kept, [0]) == [:caught(0)]
  for _ in 0..2 {
    expect command(edit kept, [0, 1]) == [:unreached, :unreached]
  }
}

test "a test that caught a change earlier is run first on those nearby" {
  Suite.tests = [
    FakeTest { name: "weak", reaches: [0, 1] },
    FakeTest { name: "strong", reaches: [0, 1], catches: [0, 1], takes: 2s },
  ]

  var kept = Kept.new()
  _ = command(edit kept, [0])
  Suite.runs = []
  expect command(edit kept, [0, 1]) == [:caught(1), :caught(1)]
  expect Suite.runs.all(run => run.test == "strong")
}

fn loading(file: Text) -> Loads { Loads { files: Set.of([file]) } }

test "an edit to a test file forgets the tests that may depend on it, and those set aside" {
  Suite.tests = [
    FakeTest { name: "apart", reaches: [0], loads: loading("test_other.py") },
    FakeTest { name: "loads", reaches: [0], loads: loading("test_base.py") },
    FakeTest { name: "loads late", reaches: [0], loads_if_changed: loading("test_base.py") },
    FakeTest { name: "unseen", reaches: [0], loads: Loads { is_unseen: true } },
    FakeTest { name: "broken", reaches: [0], good_runs: 0 },
  ]

  var kept = Kept.new()
  _ = command(edit kept, [0])
  (edited, listed, checked): (List<Text>, List<Text>, List<Text>) = each(
    ([], ["test_bad.py", "test_good.py"], ["apart", "loads", "loads late", "unseen", "broken"]),
    (["test_new.py"], ["test_good.py"], ["apart", "loads", "loads late"]),
    (["test_new.py", "test_base.py"], ["test_good.py"], ["apart"]),
    (["test_good.py"], [], []),
  )

  kept.forget(Set.of(edited))
  expect kept.listings.keys() == listed and kept.checks.keys().map(test => test.name) == checked
}

fn using(paths: [Text]) -> Loads { Loads { documents: Set.of(paths) } }

fn reader(name: Text, loads: Loads, loads_if_changed: Loads = using([])) -> FakeTest {
  FakeTest { name, reaches: [0], loads, loads_if_changed }
}

test "an edit to a document forgets just the tests that used it" {
  Suite.tests = [
    reader("apart", using(["b.md"])),
    reader("reads", using(["a.md"])),
    reader("reads late", using([]), using(["a.md"])),
    FakeTest { ..reader("broken", using([])), good_runs: 0 },
    FakeTest { ..reader("reads, and is broken", using(["a.md"])), good_runs: each(0, 1) },
    reader("unseen", Loads { ..using([]), is_unseen: true }),
    reader("old", Loads { documents: none }),
  ]

  var kept = Kept.new()
  _ = command(edit kept, [0])
  (doubts_unwatched, checked): (Bool, List<Text>) =
    each((false, ["apart", "broken", "unseen", "old"]), (true, ["apart", "broken"]))
  kept.forget_users_of(Set.of(["a.md"]), doubts_unwatched)
  expect kept.checks.keys().map(test => test.name) == checked

  // The fake doesn't say which documents a listing used.
  expect kept.listings.is_empty() == doubts_unwatched
}

test "a change whose catch is forgotten is open again, and kept passes aren't repeated" {
  Suite.tests = [
    FakeTest { name: "weak", reaches: [0] },
    FakeTest {
      name: "strong",
      reaches: [0],
      catches: [0],
      takes: 2s,
      loads: loading("test_base.py"),
    },
  ]

  var kept = Kept.new()
  expect command(edit kept, [0]) == [:caught(1)]
  Suite.tests[1].catches = []
  kept.forget(Set.of(["test_base.py"]))
  Suite.runs = []
  expect command(edit kept, [0]) == [:unnoticed] and Suite.runs.all(run => run.test == "strong")
}

type Response = misses_line | passes | fails_on_it | loops
data Steady { responses: [Response; 4], is_broken: Bool }
type Steadies = List<Steady> where it.size <= 4

// Each test loads a file of its own, and `rewrite` is an edit to one of those before the command.
data Step { rewrite: (u8, Steady)?, is_chosen: [Bool; 4], seconds: u8, jobs: u8 }
type Steps = List<Step> where it.size <= 6

fn lines_where(steady: Steady, is_wanted: fn(Response) -> Bool) -> List<Size> {
  all_lines.filter(line => is_wanted(steady.responses[line]))
}

fn fake_test(name: Text, steady: Steady) -> FakeTest {
  FakeTest {
    name,
    loads: loading(name),
    reaches: lines_where(steady, response => response != :misses_line),
    catches: lines_where(steady, response => response == :fails_on_it),
    loops_on: lines_where(steady, response => response == :loops),
    good_runs: if steady.is_broken { 0 } else { Int.max_value() },
  }
}

// Works out from the spec's words whether a verdict is the final one.
fn is_right(verdict: Verdict, steadies: [Steady], line: Size) -> Bool {
  responses = steadies.filter(steady => not steady.is_broken).map(steady => steady.responses[line])
  if responses.has(:fails_on_it) or responses.has(:loops) { return verdict is :caught(_) }
  verdict == if responses.has(:passes) { :unnoticed } else { :unreached }
}

test "a series of commands, edited between and cut short anywhere, ends with a fresh one's verdicts" (
  steadies: Steadies,
  steps: Steps,
) {
  Suite.tests = List.filled_by(steadies.size, at => fake_test("test {at}", steadies[at]))
  simulate(only: [], () => {
    var kept = Kept.new(), current = copy steadies[..]
    for step in steps {
      if step.rewrite is some((at, steady)) and not current.is_empty() {
        test = Int(at) % current.size
        current[test] = steady
        Suite.tests[test] = fake_test("test {test}", steady)
        kept.forget(Suite.tests[test].loads.files)
      }

      lines = all_lines.filter(line => step.is_chosen[line])
      time = 1s * (Int(step.seconds) % 20)
      for at, verdict in command(edit kept, lines, time, 1 + Int(step.jobs) % 4) {
        expect verdict is :unfinished | :untried or is_right(verdict, current, lines[at])
      }
    }

    for line, verdict in command(edit kept, all_lines) { expect is_right(verdict, current, line) }
  })
}
