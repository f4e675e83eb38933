// Runs every test on the unchanged code, to learn whether it's reliable and what it reaches.
import tasks
import ./changes { Change }
import ./ledger { Ledger, Outcome, Test, TestName }
import ./messages
import ./suite { Trouble }

// A file whose tests couldn't even be listed.
pub data UnloadedFile { path: Text, outcome: Outcome }

pub data Survey { ledger: Ledger, unloaded: List<UnloadedFile> }

// If it's interrupted, it returns what it has learned so far.
pub fn run(files: [Text], changes: [Change], jobs: Int, limit: Duration) -> Survey {
  listings = tasks.map(files, max_tasks: jobs, file => {
    unless_interrupted(() => suite.ask(:list(file), limit))
  })

  var names = List<TestName>(), unloaded = List<UnloadedFile>()
  for index, file in files {
    reply = listings[index] else continue
    for name in reply.names { names.push(TestName { file, name }) }
    if reply.outcome is not :passed {
      unloaded.push(UnloadedFile { path: file, outcome: reply.outcome })
    }
  }

  tests = tasks.map_index(names.size, max_tasks: jobs, at => {
    messages.show_progress("checking test", at, names.size)
    unless_interrupted(() => measure(names[at], changes, limit))
  })

  has_every_test = not listings.has(none) and not tests.has(none)
  Survey { ledger: Ledger.new(tests.filter_map(test => test), has_every_test), unloaded }
}

// The second run finds tests that only pass sometimes, and gives a time that tracing hasn't slowed.
fn measure(name: TestName, changes: [Change], limit: Duration) -> Test {
  claim if succeeds and result.unchanged is :passed {
    every suite.ask(_, _) returned reply { reply.outcome is :passed }
  }

  traced = suite.ask(:trace(name), limit)
  if traced.outcome is not :passed {
    return Test { name, unchanged: traced.outcome, took: traced.took, reaches: Set() }
  }

  plain = suite.ask(:run(name, none), limit)
  reaches = ledger.changes_reached(changes, traced.lines)
  Test { name, unchanged: plain.outcome, took: plain.took, reaches }
}

fn unless_interrupted<T: Owned>(work: fn() -> T fails Trouble) -> T? {
  work() catch Trouble.interrupted { return none }
}
