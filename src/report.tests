import ./changes
import ./ledger { Ledger, Outcome, Test, TestName }
import ./project { File, Project }
import ./survey { UnloadedFile }

fn results_for(source: Str, ledger: Ledger) -> Results {
  project = Project { files: [File { path: "shop.py", bytes: source.bytes }] }
  Results { project, changes: changes.in_file(0, source), ledger }
}

fn test_named(name: Str, reaches: [Size], take unchanged: Outcome = :passed) -> Test {
  Test { name: TestName { file: "t.py", name }, unchanged, took: 1s, reaches: Set.of(reaches) }
}

test "each kind of verdict has its section, in which changes are listed by function" {
  source = "def f(a):\n  a = a < 1\n  g(a,\n    b)\nclass C:\n  def g(): x = 2 + 3\n"
  var ledger = Ledger.new(
    [
      test_named("a", [0, 1, 2, 3, 4, 5]),
      test_named("b", [4]),
      test_named("c", [6], :failed("KeyError: 1")),
    ],
    true,
  )
  for change, outcome in [Outcome.timed_out, :passed, :passed, :skipped, :passed] {
    ledger.record(change, 0, outcome)
  }

  unloaded = [UnloadedFile { path: "u.py", outcome: :timed_out }]
  results = Results { ..results_for(source, ledger), unloaded: copy unloaded }
  expect not results.is_all_caught()
  expect results.text() == """
    Unnoticed: every reliable test that reaches the line passed
      shop.py: f (1 of 4 caught)
          2  a = a «< → <=» 1
          2  a = a < «1 → 2»

    Undecided: a test was skipped, or failed only some of the time
      shop.py: f (1 of 4 caught)
          3  «g(a, b) → pass»

    Unfinished: time ran out with tests still to run
      shop.py: C.g (0 of 3 caught)
          6  def g(): x = «2 → 3» + 3

    Never tried: time ran out
      shop.py: C.g (0 of 3 caught)
          6  def g(): x = 2 «+ → -» 3

    Never tried: no reliable test reaches the line
      shop.py: C.g (0 of 3 caught)
          6  def g(): x = 2 + «3 → 4»

    Set aside: these tests didn't pass on the unchanged code
      u.py, as a whole: it took too long
      t.py: c: KeyError: 1

    3 tests: 2 reliable.
    7 changes: 1 caught (1 by a run that had to be stopped), 2 unnoticed, 1 undecided, 1 unfinished, 1 never tried for lack of time, 1 reached by no reliable test.

    """
}

test "if everything is caught, there are only the totals" {
  var ledger = Ledger.new([test_named("a", [0])], true)
  ledger.record(0, 0, :failed(""))
  results = results_for("x = 1", ledger)
  expect results.is_all_caught()
  expect results.text() == "1 test: 1 reliable.\n1 change: 1 caught, 0 unnoticed.\n"
}

test "a long line is shortened, and can't control the terminal" {
  source = "{"é".repeat(500)} = 1, '\u{1b}[2J{"b".repeat(500)}'"
  expect results_for(source, Ledger.new([], true)).text().lines()[2]
    == "      1  …{"é".repeat(28)} = «1 → 2», '\u{fffd}[2J{"b".repeat(53)}…"
}

test "each change that wasn't caught is listed once" (outcomes: List<Outcome?>, reaches: List<u8>) {
  var source = ""
  for line in 0..outcomes.size { source += "def f{line % 3}(): x = {line}\n" }
  var ledger = Ledger.new([test_named("a", reaches.map(change => Size(change)))], true)
  for change, outcome in outcomes {
    if outcome is some(given) { ledger.record(change, 0, given) }
  }

  text = results_for(source, ledger).text()
  for change in 0..outcomes.size {
    expect text.count("«{change} →") == if ledger.verdict(change) is :caught(_) { 0 } else { 1 }
  }
}
