// Tries the changes, several at once. A trial runs tests against one change until one of them
// catches it or none is left.
import tasks
import ./changes { Change }
import ./ledger { Ledger, Outcome, TestName }
import ./messages
import ./ranking { History }
import ./suite { Trouble }

// The next test to run in a trial.
data Pick { test: Size, name: TestName, limit: Duration }

// What the trials share.
shared port Board = Progress { open_changes, pick, record, record_unchanged, snapshot }

type Progress { changes: List<Change>, ledger: Ledger, history: History = History.new() }

fn Progress.open_changes(self) -> List<Size> { ranking.open_changes(@changes, @ledger) }

fn Progress.pick(self, change: Size) -> Pick? {
  // Only a reliable test that reaches the change is run against it, and only once.
  claim if result is some(Pick { test, name, .. }) {
    test < @ledger.tests.size
      and @ledger.tests[test].name == name
      and @ledger.tests[test].unchanged is :passed
      and @ledger.tests[test].reaches.has(change)
      and not @ledger.outcomes.has((change, test))
  }

  test = try @history.likeliest(@ledger.pending(change), @ledger.tests, @changes[change])
  Pick { test, name: @ledger.tests[test].name, limit: time_limit(@ledger.tests[test].took) }
}

fn Progress.record(edit self, change: Size, test: Size, outcome: Outcome) {
  claim @ledger.outcomes.get((change, test)) == outcome

  @history.learn(test, @changes[change], outcome.is_alarm())
  @ledger.record(change, test, outcome)
}

fn Progress.record_unchanged(edit self, test: Size, outcome: Outcome) {
  claim if outcome is not :passed { @ledger.tests[test].unchanged is not :passed }

  @ledger.record_unchanged(test, outcome)
}

fn Progress.snapshot(self) -> Ledger { @ledger }

// A run that takes longer than this is taken to loop forever. It's generous, since a test that's
// stopped too soon would get credit that it hasn't earned.
fn time_limit(usual: Duration) -> Duration { 3s + usual * 5 }

// Returns the ledger when every trial has ended, or as it stands if the work is interrupted.
pub fn run(changes: [Change], take ledger: Ledger, jobs: Int) -> Ledger {
  with Board = Progress { changes, ledger } {
    try_all(changes, jobs) catch Trouble.interrupted {}
    Board.snapshot()
  }
}

fn try_all(changes: [Change], jobs: Int) {
  // A test that turns out to be unreliable reopens the changes that it had caught.
  loop {
    open = Board.open_changes()
    if open.is_empty() { return }
    tasks.each_index(open.size, max_tasks: jobs, at => {
      messages.show_progress("trying change", at, open.size)
      try_change(open[at], changes[open[at]])
    })
  }
}

fn try_change(index: Size, change: Change) {
  while Board.pick(index) is some(pick) { try_test(pick, index, change) }
}

fn try_test(pick: Pick, index: Size, change: Change) {
  // What's recorded is what this test did with this change.
  claim before Board.record(recorded, test, outcome) {
    recorded == index and test == pick.test and any suite.ask(request, _) returned reply {
      request == :run(pick.name, change) and reply.outcome == outcome
    }
  }

  // An alarm may have nothing to do with the change. So before it's recorded, the test is run on
  // the unchanged code again, and that result is recorded first.
  claim before Board.record(_, test, outcome) {
    if outcome is :failed(_) | :timed_out {
      last suite.ask(request, _) returned control
        and request == :run(pick.name, none)
        and Board.record_unchanged(test, control.outcome) called
    }
  }

  outcome = suite.ask(:run(pick.name, change), pick.limit).outcome
  if outcome.is_alarm() {
    Board.record_unchanged(pick.test, suite.ask(:run(pick.name, none), pick.limit).outcome)
  }

  Board.record(index, pick.test, outcome)
}
