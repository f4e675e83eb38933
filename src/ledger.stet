// Keeps the result of every run, and gives each change its verdict. Verdicts are worked out afresh
// and never stored, so a test that turns out to be unreliable loses all its credit at once.
//
// Changes and tests are named by their positions in their lists.
import ./changes { Change, Line }

pub type Outcome =
  | passed
  | failed(reason: Text)
  | timed_out
  | skipped
  | wavered  // It raised an alarm, but not every time that it was run on the same code.

pub fn Outcome.is_alarm(self) -> Bool { self is :failed(_) | :timed_out }

pub data TestName { file: Text, name: Text }

pub data Test {
  name: TestName,
  // How it did on the unchanged code. This is `passed` only while it has passed every time.
  unchanged: Outcome,
  took: Duration,
  reaches: Set<Size>,
}

pub type Verdict =
  | caught(test: Size)
  | unnoticed
  | dodged      // No test caught it, but one skipped itself or wavered, so not all of them passed.
  | unfinished  // Some of its tests have been run, and others haven't.
  | untried
  | unreached

pub type Ledger {
  pub readonly tests: List<Test>,
  // Until every test has been run on the unchanged code, any line may be reached by another.
  pub readonly has_every_test: Bool,
  // By change and then test.
  pub readonly outcomes: Map<(Size, Size), Outcome> = Map(),
}
  // No test is forgotten, and one that has failed on the unchanged code is never trusted again.
  claim every method { @follows_from(old self) }

pub spec fn Ledger.follows_from(self, earlier: Ledger) -> Bool {
  @has_every_test == earlier.has_every_test
    and @tests.size == earlier.tests.size
    and every test in 0..@tests.size {
      @tests[test].name == earlier.tests[test].name
        and identical(@tests[test].reaches, earlier.tests[test].reaches)
        and (@tests[test].unchanged is not :passed or earlier.tests[test].unchanged is :passed)
    }
}

pub fn Ledger.new(take tests: List<Test>, has_every_test: Bool) -> Ledger {
  Ledger { tests, has_every_test }
}

// Whether any of these lines is in the change's statement.
pub spec fn is_reached(change: Change, lines: Set<Line>) -> Bool {
  any line in lines {
    line.file == change.file and change.first_line <= line.number <= change.last_line
  }
}

// Returns the changes that a test reaches, given the lines that it ran.
pub fn changes_reached(changes: [Change], lines: Set<Line>) -> Set<Size> {
  claim every index in 0..changes.size { result.has(index) == is_reached(changes[index], lines) }

  var reached = Set<Size>()
  for index, change in changes {
    // A table may have as many changes as lines, so those are looked at only once.
    is_run = if index > 0 and is_in_same_statement(changes[index - 1], change) {
      reached.has(index - 1)
    } else {
      runs_statement(lines, change)
    }

    if is_run { reached.add(index) }
  }

  reached
}

fn is_in_same_statement(a: Change, b: Change) -> Bool {
  a.file == b.file and a.first_line == b.first_line and a.last_line == b.last_line
}

fn runs_statement(lines: Set<Line>, change: Change) -> Bool {
  claim result == is_reached(change, lines)
  claim if change.first_line <= change.line <= change.last_line
      and lines.has(Line { file: change.file, number: change.line }) {
    result
  }

  any number in change.first_line..=change.last_line {
    lines.has(Line { file: change.file, number })
  }
}

pub fn Ledger.record_unchanged(edit self, test: Size, take outcome: Outcome) {
  require test < @tests.size
  claim (@tests[test].unchanged is :passed)
    == ((old @tests)[test].unchanged is :passed and old outcome is :passed)

  if @tests[test].unchanged is :passed { @tests[test].unchanged = outcome }
}

pub fn Ledger.record(edit self, change: Size, test: Size, take outcome: Outcome) {
  claim @outcomes.get((change, test)) == old outcome
  claim every other: (Size, Size) {
    other == (change, test) or @outcomes.get(other) == (old @outcomes).get(other)
  }

  @outcomes[(change, test)] = outcome
}

// Whether the test is reliable and reaches the change.
spec fn counts(test: Test, change: Size) -> Bool {
  test.unchanged is :passed and test.reaches.has(change)
}

// Returns the reliable tests that reach the change.
pub fn Ledger.judges(self, change: Size) -> List<Size> {
  claim every test in result { test < @tests.size and counts(@tests[test], change) }
  claim every test in 0..@tests.size {
    if counts(@tests[test], change) { result.has(test) }
  }

  var judges = List<Size>()
  for index, test in @tests {
    if test.unchanged is :passed and test.reaches.has(change) { judges.push(index) }
  }

  judges
}

pub fn Ledger.verdict(self, change: Size) -> Verdict {
  // A change is unnoticed exactly when it has reliable tests, and they've all passed.
  claim (result is :unnoticed)
    == (@has_every_test
      and (any test in 0..@tests.size { counts(@tests[test], change) })
      and every test in 0..@tests.size {
        if counts(@tests[test], change) { @outcomes.get((change, test)) is some(:passed) }
      })

  // Credit only goes to a test that always passed on the unchanged code, and didn't on the change.
  claim if result is :caught(test) {
    test < @tests.size
      and @tests[test].unchanged is :passed
      and @outcomes.get((change, test)) is some(:failed(_) | :timed_out)
  }

  // Nobody is told that their tests missed a change that a reliable one caught.
  claim every test in 0..@tests.size {
    if counts(@tests[test], change)
        and @outcomes.get((change, test)) is some(:failed(_) | :timed_out) {
      result is :caught(_)
    }
  }

  // Nor are they told that no reliable test reaches a line when one does, or might.
  claim if result is :unreached {
    @has_every_test and @tests.all(test => not counts(test, change))
  }

  judges = @judges(change)
  if judges.first_where(test => @outcomes.get((change, test))?.is_alarm() else false)
      is some(test) {
    return :caught(test)
  }

  if @has_every_test and judges.all(test => @outcomes.has((change, test))) {
    if judges.is_empty() { return :unreached }
    if judges.all(test => @outcomes[(change, test)] is :passed) { return :unnoticed }
    return :dodged
  }

  if judges.any(test => @outcomes.has((change, test))) { :unfinished } else { :untried }
}

// Returns the tests that are still worth running against the change.
pub fn Ledger.pending(self, change: Size) -> List<Size> {
  claim every test in result {
    test < @tests.size and counts(@tests[test], change) and not @outcomes.has((change, test))
  }

  // None is left out, unless the change has been caught.
  claim @verdict(change) is :caught(_) or every test in 0..@tests.size {
    if counts(@tests[test], change) and not @outcomes.has((change, test)) { result.has(test) }
  }

  // So there's something to run for as long as the change would be blamed on a lack of time.
  claim if @has_every_test {
    result.is_empty() == (@verdict(change) is not :unfinished | :untried)
  }

  if @verdict(change) is :caught(_) { return [] }
  @judges(change).filter(test => not @outcomes.has((change, test)))
}
