// Tries the changes, several at once. A trial runs tests against one change until one of them
// catches it or none is left.
import tasks
import ./changes { Change }
import ./journal { Journal }
import ./ledger { Ledger, Outcome, TestName }
import ./messages
import ./ranking { History }
import ./suite { Reply, Trouble }

// How many more times an alarm has to be raised before it counts.
const repeats = 2

// The next test to run in a trial.
data Pick { test: Size, name: TestName, limit: Duration }

// What the trials share.
shared port Board = Progress { pick, record, record_unchanged, take_rechecks, snapshot }

type Progress {
  changes: List<Change>,
  ledger: Ledger,
  history: History,
  rechecked: Set<Size> = Set(),
}
  // The trials keep to what the survey found.
  claim every method { @ledger.follows_from(old @ledger) }

fn Progress.pick(self, change: Size) -> Pick? {
  // Only a reliable test that reaches the change is run against it, and only once.
  claim if result is some(Pick { test, name, .. }) {
    test < @ledger.tests.size
      and @ledger.tests[test].name == name
      and @ledger.tests[test].unchanged is :passed
      and @ledger.tests[test].reaches.has(change)
      and not @ledger.outcomes.has((change, test))
  }

  // A trial doesn't end while there's a test to run.
  claim (result is none) == @ledger.pending(change).is_empty()

  test = try @history.likeliest(@ledger.pending(change), @ledger.tests, @changes[change])
  Pick { test, name: @ledger.tests[test].name, limit: time_limit(@ledger.tests[test].took) }
}

fn Progress.record(edit self, change: Size, test: Size, outcome: Outcome) {
  claim @ledger.outcomes.get((change, test)) == outcome
  claim every other: (Size, Size) {
    other == (change, test) or @ledger.outcomes.get(other) == (old @ledger).outcomes.get(other)
  }

  claim identical(@ledger.tests, (old @ledger).tests)

  @history.learn(test, @changes[change], outcome.is_alarm())
  @ledger.record(change, test, outcome)
}

fn Progress.record_unchanged(edit self, test: Size, outcome: Outcome) {
  claim if outcome is not :passed { @ledger.tests[test].unchanged is not :passed }

  // No other test is set aside, and nor is one that passed.
  claim every other in 0..(old @ledger).tests.size {
    (other == test and outcome is not :passed)
      or @ledger.tests[other].unchanged == (old @ledger).tests[other].unchanged
  }

  claim identical(@ledger.outcomes, (old @ledger).outcomes)

  @ledger.record_unchanged(test, outcome)
}

// Returns how many more times to run a test that has wavered on the unchanged code. Fifty runs
// show up nearly any test that fails one time in ten, but a slow one only gets about a minute.
fn Progress.take_rechecks(edit self, test: Size) -> Int {
  if @rechecked.has(test) { return 0 }
  @rechecked.add(test)
  1m.ms().ceil_div(@ledger.tests[test].took.ms() + 1).clamp(1, 50)
}

fn Progress.snapshot(self) -> Ledger {
  claim identical(result, @ledger)

  @ledger
}

// A run that takes longer than this is taken to loop forever. It's generous, since a test that's
// stopped too soon would get credit that it hasn't earned.
fn time_limit(usual: Duration) -> Duration { 3s + usual * 5 }

// `failure` says why a run couldn't be made, if that's what ended the trials.
pub data Tried { ledger: Ledger, failure: Text? = none }

// Returns the ledger when every trial has ended, or as it stands if the work is cut short.
pub fn run(changes: [Change], take ledger: Ledger, jobs: Int) -> Tried {
  // What has been learned is never thrown away.
  claim succeeds

  // No change is left unfinished or untried unless a run was interrupted, here or in the survey,
  // or there's a failure to tell of.
  claim if result.failure is none
      and result.ledger.has_every_test
      and not suite.ask failed :interrupted {
    every change in 0..changes.size { result.ledger.verdict(change) is not :unfinished | :untried }
  }

  claim if result.failure is not none { suite.ask failed :broken(_) }

  history = History.of(changes, ledger)
  with Board = Progress { changes, ledger, history } {
    (Tried { ledger: try_all(changes, jobs) }) catch trouble {
      failure: Text? = if trouble is :broken(message) { message } else { none }
      Tried { ledger: Board.snapshot(), failure }
    }
  }
}

fn try_all(changes: [Change], jobs: Int) -> Ledger {
  claim if succeeds {
    every change in 0..changes.size { result.pending(change).is_empty() }
  }

  // Each trial plants the change whose index it records, and runs a test that was picked for it.
  claim before try_test(pick, index, change) {
    changes.get(index) == change and Board.pick(index) returned some(pick)
  }

  // Nothing else runs a test or records a result.
  claim never uses suite.Suite except [try_test]
  claim never uses Board.record except [try_test]
  claim never uses Board.record_unchanged except [run_unchanged]

  // A test that turns out to be unreliable reopens the changes that it had caught.
  loop {
    ledger = Board.snapshot()
    open = ranking.open_changes(changes, ledger)
    if open.is_empty() { return ledger }
    tasks.each_index(open.size, max_tasks: jobs, at => {
      messages.show_progress("trying change", at, open.size)
      try_change(open[at], changes[open[at]])
    })
  }
}

fn try_change(index: Size, change: Change) {
  while Board.pick(index) is some(pick) { try_test(pick, index, change) }
}

fn try_test(pick: Pick, index: Size, change: Change) {
  // Only the test that was picked is run, and with no other change.
  claim before suite.ask(request, _) {
    request == :run(pick.name, change) or request == :run(pick.name, none)
  }

  // What's recorded is what this test did with this change.
  claim before Board.record(recorded, test, outcome) {
    recorded == index and test == pick.test and any suite.ask(request, _) returned reply {
      request == :run(pick.name, change)
        and if outcome is :wavered {
          reply.outcome is not :failed(_) | :timed_out
        } else {
          reply.outcome == outcome
        }
    }
  }

  // What's kept is just what's recorded.
  claim before Journal.note(finding) {
    if finding is :tried(name, planted, outcome) {
      name == pick.name and planted == change and Board.record(index, pick.test, outcome) called
    }
  }

  claim after Board.record(_, _, outcome) returned _ {
    Journal.note(:tried(pick.name, change, outcome)) called
  }

  // A test hasn't passed if it ever did anything else with this change.
  claim before Board.record(_, _, outcome) {
    if outcome is :passed {
      every suite.ask(_, _) returned reply { reply.outcome is :passed }
    }
  }

  // No run is wasted: there's a result, unless the test has been set aside.
  claim if succeeds {
    Board.record called or any run_unchanged(_) returned control { control.outcome is not :passed }
  }

  // An alarm may have nothing to do with the change. So before it's recorded, the test has passed
  // on the unchanged code again, and has failed in each of three runs with the change.
  claim before Board.record(_, _, outcome) {
    if outcome is :failed(_) | :timed_out {
      (any run_unchanged(checked) returned control {
        checked == pick and control.outcome is :passed
      })
        and suite.ask(:run(pick.name, change)).calls.size == 3
        and every suite.ask(request, _) returned reply {
          request != :run(pick.name, change) or reply.outcome is :failed(_) | :timed_out
        }
    }
  }

  // No test gets credit for being hurried: with the change, it had all the time that it had
  // without.
  claim before Board.record(_, _, _) { suite.ask(:run(pick.name, change), pick.limit) returned _ }

  outcome = run_test(pick.name, change, pick.limit).outcome
  if outcome.is_alarm() {
    control = run_unchanged(pick)
    if control.outcome is not :passed { return }

    // Endless runs are slow, and a repeat only has to show that the first one wasn't a fluke.
    limit = if outcome is :timed_out {
      min(500ms + control.took * 2, pick.limit)
    } else {
      pick.limit
    }

    for _ in 0..repeats {
      if run_test(pick.name, change, limit).outcome.is_alarm() { continue }
      Board.record(index, pick.test, :wavered)
      Journal.note(:tried(pick.name, change, :wavered))
      recheck(pick)
      return
    }
  }

  Board.record(index, pick.test, outcome)
  Journal.note(:tried(pick.name, change, outcome))
}

// A test that wavers may be flaky, or the change may have made the code so. Only a failure on the
// unchanged code sets it aside, since the changes that a good test catches mustn't go unnoticed.
fn recheck(pick: Pick) {
  for _ in 0..Board.take_rechecks(pick.test) {
    if run_unchanged(pick).outcome is not :passed { return }
  }
}

// Sets the test aside unless it passes.
fn run_unchanged(pick: Pick) -> Reply {
  claim before suite.ask(_, allowed) { allowed == pick.limit }
  claim before Board.record_unchanged(test, outcome) {
    test == pick.test and any suite.ask(request, _) returned reply {
      request == :run(pick.name, none) and reply.outcome == outcome
    }
  }

  claim if succeeds {
    (any suite.ask(request, _) returned reply {
      request == :run(pick.name, none) and reply.outcome == result.outcome
    }) and Board.record_unchanged(pick.test, result.outcome) called
  }

  // It's set aside in what's kept too.
  claim if succeeds and result.outcome is not :passed {
    Journal.note(:set_aside(pick.name, result.outcome)) called
  }

  reply = run_test(pick.name, none, pick.limit)
  Board.record_unchanged(pick.test, reply.outcome)
  if reply.outcome is not :passed { Journal.note(:set_aside(pick.name, reply.outcome)) }
  reply
}

// With a change, a test may take another path, and load a file that it doesn't otherwise.
fn run_test(name: TestName, change: Change?, limit: Duration) -> Reply {
  reply = suite.ask(:run(name, change), limit)
  Journal.note(:loaded(name, reply.loads))
  reply
}
