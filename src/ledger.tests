import ./changes { Change, Line }
import ./faults { Fault }

fn test_reaching(reaches: [Size], take unchanged: Outcome = :passed) -> Test {
  Test { name: TestName { file: "t.py", name: "t" }, unchanged, took: 1s, reaches: Set.of(reaches) }
}

test "a change is unnoticed once the last reliable test that reaches it has passed" {
  tests = [
    test_reaching([0]),
    test_reaching([1]),
    test_reaching([0], :failed("")),
    test_reaching([0]),
  ]
  var ledger = Ledger.new(copy tests, true)
  expect ledger.verdict(0) == :untried and ledger.pending(0) == [0, 3]
  ledger.record(0, 3, :passed)
  expect ledger.verdict(0) == :unfinished and ledger.pending(0) == [0]
  ledger.record(0, 0, :passed)
  expect ledger.verdict(0) == :unnoticed and ledger.pending(0) == []
}

test "one failure or one endless run catches a change, and ends its trial" {
  var ledger = Ledger.new([test_reaching([0]), test_reaching([0])], true)
  ledger.record(0, 1, each(Outcome.failed("1 != 2"), :timed_out))
  expect ledger.verdict(0) == :caught(1) and ledger.pending(0) == []
}

test "a test that later fails on the unchanged code loses its credit for good" {
  var ledger = Ledger.new([test_reaching([0, 1]), test_reaching([0])], true)
  for change in 0..2 { ledger.record(change, 0, :failed("")) }
  ledger.record_unchanged(0, each(Outcome.failed(""), :timed_out, :skipped))
  ledger.record_unchanged(0, :passed)
  expect ledger.verdict(0) == :untried and ledger.pending(0) == [1]
  expect ledger.verdict(1) == :unreached
}

test "a test that skips itself or wavers has neither passed nor caught the change" {
  var ledger = Ledger.new([test_reaching([0])], true)
  ledger.record(0, 0, each(Outcome.skipped, :wavered))
  expect ledger.verdict(0) == :dodged
}

test "with no tests, a change is unreached, unless there may be more of them" {
  expect Ledger.new([], true).verdict(0) == :unreached
  expect Ledger.new([], false).verdict(0) == :untried
}

test "a test reaches a change by running any line of its statement, in its file" {
  found = changes.in_file(1, "a = 1\nb = (\n  2)\nc = 3\n")
  lines = Set.of([Line { file: 0, number: 1 }, Line { file: 1, number: 2 }])
  expect changes_reached(found, lines).keys() == [1]
}

test "finding what a test reaches is quick, however long the statements are" {
  count = 200_000
  statement_size = each(1, 500, count)
  fault = Fault { start: 0, end: 1, replacement: "" }
  found = List.filled_by(count, line => {
    first_line = line - line % statement_size
    last_line = first_line + statement_size - 1
    Change { file: 0, fault, function: "f", line, first_line, last_line }
  })

  lines = Set.of([Line { file: 0, number: count - 1 }])
  expect changes_reached(found, lines).size == statement_size
}
