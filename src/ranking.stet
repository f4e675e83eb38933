// Learns which tests catch faults where, so that the likeliest run first. This only decides the
// order of the runs, and never which of them a verdict needs.
import ./changes { Change }
import ./ledger { Ledger, Test }

type Place = file(Size) | function(file: Size, name: Text) | statement(file: Size, line: Size)
data Tally { runs: Int = 0, catches: Int = 0 }

// By test and then place.
pub type History { tallies: Map<(Size, Place), Tally> = Map() }

pub fn History.new() -> History { History {} }

// Starts from the results that earlier commands left in the ledger.
pub fn History.of(changes: [Change], ledger: Ledger) -> History {
  var history = History.new()
  for (change, test), outcome in ledger.outcomes {
    history.learn(test, changes[change], outcome.is_alarm())
  }

  history
}

// From the widest to the nearest.
fn places_around(change: Change) -> [Place; 3] {
  [
    :file(change.file),
    :function(change.file, change.function),
    :statement(change.file, change.first_line),
  ]
}

pub fn History.learn(edit self, test: Size, change: Change, was_caught: Bool) {
  for place in places_around(change) {
    edit tally = @tallies.get_or_insert((test, place), Tally {})
    tally.runs += 1
    if was_caught { tally.catches += 1 }
  }
}

// Returns the candidate with the best chance for the time that it takes.
pub fn History.likeliest(self, candidates: [Size], tests: [Test], change: Change) -> Size? {
  claim if result is some(test) { candidates.has(test) } else { candidates.is_empty() }

  // The millisecond keeps the divisor above zero.
  candidates.max_by(test => {
    @chance(test, first_guess(tests[test], change), change)
      / (tests[test].took + 1ms).float_seconds()
  })
}

// The estimate for each place counts as one run in the next, so the nearest results weigh most.
fn History.chance(self, test: Size, guess: F64, change: Change) -> F64 {
  var chance = guess
  for place in places_around(change) {
    if @tallies.get((test, place)) is some(tally) {
      chance = (F64(tally.catches) + chance) / (F64(tally.runs) + 1.0)
    }
  }

  chance
}

// A test that's named after a function probably checks it.
fn first_guess(test: Test, change: Change) -> F64 {
  function = change.function.split('.').last() else ""
  if test.name.name.lower_ascii().contains(function.lower_ascii()) { 0.5 } else { 0.2 }
}

// Returns the changes that still have tests to run, in an order that shares the time evenly among
// functions. So if time runs out, little has been spent on any one of them.
pub fn open_changes(changes: [Change], ledger: Ledger) -> List<Size> {
  claim every index in 0..changes.size { result.has(index) == not ledger.pending(index).is_empty() }

  var spent = Map<(Size, Text), Duration>(), queue = List<(Duration, Size)>()
  for index, change in changes {
    invariant every done in 0..changes.size {
      queue.any(entry => entry.1 == done) == (done < index and not ledger.pending(done).is_empty())
    }

    pending = ledger.pending(index)
    if pending.is_empty() { continue }
    edit total = spent.get_or_insert((change.file, change.function), 0s)
    for test in pending { total += ledger.tests[test].took }
    queue.push((total, index))
  }

  queue.sort()
  queue.map(((_, index)) => index)
}
