import ./fake_suite { change_at }
import ./ledger { Ledger, Test, TestName }

fn test_named(name: Str, took: Duration = 1s) -> Test {
  Test { name: TestName { file: "t.py", name }, unchanged: :passed, took, reaches: Set() }
}

test "at first, the quickest test is likeliest, or one that's named after the function" {
  tests = [test_named("a", 1s), test_named("b", 900ms), test_named("Test_Total", 1s)]
  expect History.new().likeliest([0, 1, 2], tests, change_at(1, "Cart.add")) == 1
  expect History.new().likeliest([0, 1, 2], tests, change_at(1, "Cart.total")) == 2
  expect History.new().likeliest([], tests, change_at(1)) is none
}

test "a catch in the same function counts for more than several elsewhere in the file" {
  tests = [test_named("a"), test_named("b"), test_named("c")]
  var history = History.new()
  for line in 1..4 { history.learn(1, change_at(line, "far"), true) }
  history.learn(1, change_at(10, "near"), false)
  history.learn(2, change_at(10, "near"), true)
  expect history.likeliest([0, 1, 2], tests, change_at(11, "near")) == 2
  expect history.likeliest([0, 1, 2], tests, change_at(5, "far")) == 1
}

test "a test that keeps missing makes way for one that hasn't been tried" {
  var history = History.new()
  history.learn(0, change_at(1), false)
  expect history.likeliest([0, 1], [test_named("a", 1s), test_named("b", 2s)], change_at(2)) == 1
}

test "functions take turns, and one with slow tests gets fewer" {
  functions = ["a", "a", "a", "b", "b", "slow", "unreached"]
  changes = List.filled_by(functions.size, line => change_at(line, functions[line]))
  quick = Test { ..test_named("quick", 1s), reaches: Set.of([0, 1, 2, 3, 4]) }
  slow = Test { ..test_named("slow", 2500ms), reaches: Set.of([5]) }
  expect open_changes(changes, Ledger.new([quick, slow], true)) == [0, 3, 1, 4, 5, 2]
}
