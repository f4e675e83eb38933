// A suite whose tests do as they're told, in simulated time. Its code has one change on each line.
import sim
import ./changes { Change, Line }
import ./faults { Fault }
import ./ledger { Outcome }
import ./suite { Loads, Reply, Request, Suite }

pub data FakeTest {
  name: Text,
  reaches: List<Size>,
  catches: List<Size> = [],
  loops_on: List<Size> = [],
  // It fails every run after this many, whatever the code.
  good_runs: Int = Int.max_value(),
  // It fails in these runs, counted from 0, whatever the code.
  flukes: List<Int> = [],
  // With a change on one of these lines, it fails only in its first run.
  wavers_on: List<Size> = [],
  takes: Duration = 1s,
  // How many times as long it takes when it's traced.
  slowdown: Int = 1,
  loads: Loads = Loads {},
  // What it loads instead when there's a change.
  loads_if_changed: Loads = Loads {},
}

pub data Run { test: Text, change: Size?, outcome: Outcome }

pub shared type FakeSuite {
  pub tests: List<FakeTest>,
  pub runs: List<Run> = [],
  // After this many runs, one can't be made.
  pub breaks_after: Int? = none,
}

pub fn change_at(line: Size, function: Str = "f") -> Change {
  fault = Fault { start: line, end: line + 1, replacement: "" }
  Change { file: 0, fault, function, line, first_line: line, last_line: line }
}

pub FakeSuite is Suite {
  fn ask(edit self, request: Request, limit: Duration) -> Suite.ask {
    (name, change): (Text, Size?) = match request {
      :list("test_good.py") => {
        return :replied(Reply { outcome: :passed, took: 0s, names: @tests.map(test => test.name) })
      }
      :list(_) => return :replied(Reply { outcome: :failed("ImportError"), took: 0s })
      :trace(test) => (test.name, none)
      :run(test, planted) => (test.name, planted?.line)
    }

    if @breaks_after == @runs.size {
      @breaks_after = none
      return :failed(:broken("the disk is full"))
    }

    test = copy (@tests.first_where(each => each.name == name) else panic("no such test"))
    earlier = @runs.filter(run => run.test == name)
    takes = if request is :trace(_) { test.takes * test.slowdown } else { test.takes }
    outcome: Outcome = if earlier.size >= test.good_runs or test.flukes.has(earlier.size) {
      :failed("flaky")
    } else if takes > limit or (change is some(line) and test.loops_on.has(line)) {
      :timed_out
    } else if change is some(line) and test.catches.has(line) {
      :failed("caught")
    } else if change is some(line)
        and test.wavers_on.has(line)
        and earlier.all(run => run.change != line) {
      :failed("caught by luck")
    } else {
      :passed
    }

    @runs.push(Run { test: name, change, outcome })
    took = if outcome is :timed_out { limit } else { takes }
    Sim.delay(took.ms())
    lines = Set.of(test.reaches.map(number => Line { file: 0, number }))
    loads = if change is none { test.loads } else { test.loads_if_changed }
    :replied(Reply { outcome, took, lines, loads })
  }
}
