// Runs every test on the unchanged code, to learn whether it's reliable and what it reaches.
import tasks
import ./changes { Change }
import ./journal { Journal }
import ./kept { Earlier }
import ./ledger { Ledger, Outcome, Test, TestName }
import ./messages
import ./suite { Listing, Trouble }

// Code that does nothing but call functions has been seen to take 24 times as long.
const max_trace_slowdown = 50

// A file whose tests couldn't even be listed.
pub data UnloadedFile { path: Text, outcome: Outcome }

pub data Survey { ledger: Ledger, unloaded: List<UnloadedFile> }

// If it's interrupted, it returns what it has learned so far, along with all that's `earlier`.
pub fn run(
  files: [Text],
  changes: [Change],
  jobs: Int,
  limit: Duration,
  earlier: Earlier = Earlier.nothing(),
) -> Survey {
  // The ledger says that it has every test only if each file was listed, and each name is in it.
  claim if succeeds and result.ledger.has_every_test {
    every file in files {
      any list(listed, _, known) returned listing {
        listed == file and identical(known, earlier) and every name in listing.names {
          any test in result.ledger.tests { test.name.file == file and test.name.name == name }
        }
      }
    }
  }

  claim if succeeds and not result.ledger.has_every_test { suite.ask failed :interrupted }

  // Each test is in the ledger as it was kept, or else as it was measured, against these changes.
  claim if succeeds {
    every test in result.ledger.tests {
      if earlier.tests.get(test.name) is some(known) {
        identical(known, test)
      } else {
        any measure(_, against, _) returned measured {
          against == changes and identical(measured, test)
        }
      }
    }
  }

  claim if succeeds { result.ledger.outcomes.is_empty() }

  listings = tasks.map(files, max_tasks: jobs, file => {
    unless_interrupted(() => list(file, limit, earlier))
  })

  prove every index in 0..files.size {
    if listings[index] is some(listing) {
      any list(listed, _, known) returned reply {
        listed == files[index] and identical(known, earlier) and reply.names == listing.names
      }
    } else {
      suite.ask failed :interrupted
    }
  }

  var names = List<TestName>(), unloaded = List<UnloadedFile>()
  for index, file in files {
    invariant every done in 0..index {
      if listings[done] is some(listing) {
        every name in listing.names { names.has(TestName { file: files[done], name }) }
      }
    }

    reply = listings[index] else continue
    names.append(reply.names.map(name => TestName { file, name }))
    if reply.outcome is not :passed {
      unloaded.push(UnloadedFile { path: file, outcome: reply.outcome })
    }
  }

  tests = tasks.map_index(names.size, max_tasks: jobs, at => {
    if earlier.tests.get(names[at]) is some(known) { return known }
    messages.show_progress("checking test", at, names.size)
    unless_interrupted(() => measure(names[at], changes, limit))
  })

  prove every at in 0..names.size {
    if tests[at] is some(test) { test.name == names[at] } else { suite.ask failed :interrupted }
  }

  has_every_test = not listings.has(none) and not tests.has(none)
  Survey { ledger: Ledger.new(tests.filter_map(test => test), has_every_test), unloaded }
}

fn list(file: Text, limit: Duration, earlier: Earlier) -> Listing {
  // A file is only asked if its answer wasn't kept.
  claim if earlier.listings.get(file) is some(known) {
    succeeds and result == known and suite.ask never called
  } else if succeeds {
    any suite.ask(request, _) returned reply {
      request == :list(file) and reply.names == result.names and reply.outcome == result.outcome
    }
  }

  if earlier.listings.get(file) is some(known) { return known }
  reply = suite.ask(:list(file), limit)
  listing = Listing { outcome: reply.outcome, names: reply.names, loads: reply.loads }
  Journal.note(:listed(file, listing))
  listing
}

// Only the first run is timed, since the second is slowed by its trace.
fn measure(name: TestName, changes: [Change], limit: Duration) -> Test {
  claim if succeeds { result.name == name }

  // A reliable test has been run twice, and reaches just the changes that its own trace shows.
  claim if succeeds and result.unchanged is :passed {
    suite.ask(:run(name, none)) returned _ and any suite.ask(request, _) returned traced {
      request == :trace(name) and every index in 0..changes.size {
        result.reaches.has(index) == ledger.is_reached(changes[index], traced.lines)
      }
    }
  }

  // No test is set aside for nothing.
  claim if succeeds and result.unchanged is not :passed {
    any suite.ask(_, _) returned reply { reply.outcome == result.unchanged }
  }

  claim before suite.ask(request, _) { request == :trace(name) or request == :run(name, none) }
  claim if succeeds and result.unchanged is :passed {
    every suite.ask(_, _) returned reply { reply.outcome is :passed }
  }

  plain = suite.ask(:run(name, none), limit)
  if plain.outcome is not :passed {
    Journal.note(:checked(name, plain.outcome, plain.took, Set()))
    Journal.note(:loaded(name, plain.loads))
    return Test { name, unchanged: plain.outcome, took: plain.took, reaches: Set() }
  }

  traced = suite.ask(:trace(name), limit + plain.took * max_trace_slowdown)
  reaches = ledger.changes_reached(changes, traced.lines)
  Journal.note(:checked(name, traced.outcome, plain.took, traced.lines))
  Journal.note(:loaded(name, plain.loads))
  Journal.note(:loaded(name, traced.loads))
  Test { name, unchanged: traced.outcome, took: plain.took, reaches }
}

fn unless_interrupted<T: Owned>(work: fn() -> T fails Trouble) -> T? {
  work() catch Trouble.interrupted { return none }
}
