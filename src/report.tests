import ./changes { Change }
import ./ledger { Ledger, Outcome, Test, TestName }
import ./project { File, Project }
import ./survey { UnloadedFile }

fn results_for(source: Str, ledger: Ledger) -> Results {
  project = Project { files: [File { path: "shop.py", bytes: source.bytes }] }
  Results { project, changes: changes.in_file(0, source), ledger }
}

fn test_named(name: Str, reaches: [Size], take unchanged: Outcome = :passed) -> Test {
  Test { name: TestName { file: "t.py", name }, unchanged, took: 1s, reaches: Set.of(reaches) }
}

test "each kind of verdict has its section, in which changes are listed by function" {
  source = "def f(a):\n  a = a < 1\n  g(a,\n    b)\nclass C:\n  def g(): x = 2 + 3\n"
  var ledger = Ledger.new(
    [
      test_named("a", [0, 1, 2, 3, 4, 5]),
      test_named("b", [4]),
      test_named("c", [6], :failed("KeyError: 1")),
    ],
    true,
  )
  for change, outcome in [Outcome.timed_out, :passed, :passed, :skipped, :passed] {
    ledger.record(change, 0, outcome)
  }

  unloaded = [UnloadedFile { path: "u.py", outcome: :timed_out }]
  results = Results { ..results_for(source, ledger), unloaded: copy unloaded }
  expect not results.is_all_caught()
  expect results.text() == """
    Unnoticed: every reliable test that reaches the line passed
      shop.py: f (1 of 4 caught)
          2  a = a «< → <=» 1
          2  a = a < «1 → 2»

    Undecided: a test was skipped, or failed only some of the time
      shop.py: f (1 of 4 caught)
          3  «g(a, b) → pass»

    Unfinished: time ran out with tests still to run
      shop.py: C.g (0 of 3 caught)
          6  def g(): x = «2 → 3» + 3

    Never tried: time ran out
      shop.py: C.g (0 of 3 caught)
          6  def g(): x = 2 «+ → -» 3

    Never tried: no reliable test reaches the line
      shop.py: C.g (0 of 3 caught)
          6  def g(): x = 2 + «3 → 4»

    Set aside: these tests didn't pass on the unchanged code
      u.py, as a whole: it took too long
      t.py: c: KeyError: 1

    3 tests: 2 reliable.
    7 changes: 1 caught (1 by a run that had to be stopped), 2 unnoticed, 1 undecided, 1 unfinished, 1 never tried for lack of time, 1 reached by no reliable test.

    """
}

test "if everything is caught, there are only the totals" {
  var ledger = Ledger.new([test_named("a", [0])], true)
  ledger.record(0, 0, :failed(""))
  results = results_for("x = 1", ledger)
  expect results.is_all_caught()
  expect results.text() == "1 test: 1 reliable.\n1 change: 1 caught, 0 unnoticed.\n"
}

test "a long line is shortened, and can't control the terminal" {
  source = "{"é".repeat(500)} = 1, '\u{1b}[2J{"b".repeat(500)}'"
  expect results_for(source, Ledger.new([], true)).text().lines()[2]
    == "      1  …{"é".repeat(28)} = «1 → 2», '\u{fffd}[2J{"b".repeat(53)}…"
}

test "each change that wasn't caught is listed once" (outcomes: List<Outcome?>, reaches: List<u8>) {
  var source = ""
  for line in 0..outcomes.size { source += "def f{line % 3}(): x = {line}\n" }
  var ledger = Ledger.new([test_named("a", reaches.map(change => Size(change)))], true)
  for change, outcome in outcomes {
    if outcome is some(given) { ledger.record(change, 0, given) }
  }

  text = results_for(source, ledger).text()
  for change in 0..outcomes.size {
    expect text.count("«{change} →") == if ledger.verdict(change) is :caught(_) { 0 } else { 1 }
  }
}

// What two tests did with a change, and what the report has to call that.
table Fate    | first: Outcome? | second: Outcome? | heading: Str?              | label: Str {
  failed      | :passed         | :failed("")      | none                       | "caught"
  stopped     | :timed_out      | none             | none                       | "caught"
  missed      | :passed         | :passed          | "Unnoticed: every"         | "unnoticed"
  skipped     | :passed         | :skipped         | "Undecided: a test"        | "undecided"
  wavered     | :wavered        | :passed          | "Undecided: a test"        | "undecided"
  half_run    | :passed         | none             | "Unfinished: time"         | "unfinished"
  not_run     | none            | none             | "Never tried: time"        | "never tried for lack of time"
  not_reached | none            | none             | "Never tried: no reliable" | "reached by no reliable test"
}

type FileName = shop | cart
type FunctionName = add | remove
data Case { file: FileName, function: FunctionName, fate: Fate }

// Each case gets a line of its own, whose one number is the case's position.
fn results_of(cases: [Case]) -> Results {
  var project = Project {}, found = List<Change>(), positions = List<Size>()
  for file in FileName.all {
    var source = ""
    for at, case in cases {
      if case.file != file { continue }
      source += "def {case.function.name}(): x = {at}\n"
      positions.push(at)
    }

    found.append(changes.in_file(project.files.size, source))
    project.files.push(File { path: "{file.name}.py", bytes: source.bytes })
  }

  fates = positions.map(at => cases[at].fate)
  reached = List.filled_by(fates.size, at => Size(at)).filter(at => fates[at] != :not_reached)
  var ledger = Ledger.new([test_named("a", reached), test_named("b", reached)], true)
  for change, fate in fates {
    if fate.first is some(outcome) { ledger.record(change, 0, outcome) }
    if fate.second is some(outcome) { ledger.record(change, 1, outcome) }
  }

  Results { project, changes: found, ledger }
}

test "each change is under its own heading and function, and is in the totals" (cases: List<Case>) {
  results = results_of(cases)
  lines = results.text().lines().map(line => "{line}")
  for at, case in cases {
    mark = "«{at} → {at + 1}»"
    expect lines.count(line => line.contains(mark)) == if case.fate.heading is none { 0 } else { 1 }
    heading = case.fate.heading else continue
    position = lines.find_where(line => line.contains(mark)) else panic("it was counted above")
    above = lines[..position]
    expect above.last_where(line => not line.starts_with(" "))?.starts_with(heading) == true

    siblings = cases.filter(other => other.file == case.file and other.function == case.function)
    caught = siblings.count(other => other.fate.label == "caught")
    expect above.last_where(line => not line.contains("«"))
      == "  {case.file.name}.py: {case.function.name} ({caught} of {siblings.size} caught)"

    number = cases[..=at].count(other => other.file == case.file)
    expect lines[position].trim() == "{number}  def {case.function.name}(): x = {mark}"
  }

  for case in cases {
    count = cases.count(other => other.fate.label == case.fate.label)
    expect lines[lines.size - 1].contains(" {count} {case.fate.label}")
  }

  expect results.is_all_caught() == cases.all(case => case.fate.label == "caught")
}
