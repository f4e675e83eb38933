// What a series of commands has learned about one project. Each command numbers its files, tests
// and changes afresh, so here they go by name, and a test's reach is its lines and not its changes.
import bytes { Bytes }
import ./changes { Change, Line }
import ./faults { Fault }
import ./ledger { Ledger, Outcome, Test, TestName }
import ./suite { Listing, Loads }

data ChangeName { path: Text, fault: Fault }

// The lines that a test ran in one file, in order.
data LineSet { path: Text, numbers: List<Size> }

data Check {
  unchanged: Outcome,
  took: Duration,
  reach: List<Size>,        // Positions in `line_sets`.
  loads: Loads = Loads {},  // From all of its runs.
  outcomes: Map<ChangeName, Outcome> = Map(),
}

pub type Kept {
  listings: Map<Text, Listing> = Map(),
  checks: Map<TestName, Check> = Map(),
  // Each with its position. Most tests run the same lines of most files, as they import them.
  line_sets: Map<LineSet, Size> = Map(),
}

pub Kept is Bytes

pub fn Kept.new() -> Kept { Kept {} }

// A test is `checked` before anything else is found about it.
pub type Finding =
  | listed(file: Text, listing: Listing)
  | checked(test: TestName, unchanged: Outcome, took: Duration, lines: Set<Line>)
  | loaded(test: TestName, loads: Loads)
  | tried(test: TestName, change: Change, outcome: Outcome)
  | set_aside(test: TestName, outcome: Outcome)

// `paths` are those of the project's files, by position.
pub fn Kept.note(edit self, finding: Finding, paths: [Text]) {
  match finding {
    :listed(file, listing) => @listings[file] = listing
    :checked(test, unchanged, took, lines) => {
      reach = @add_line_sets(lines, paths)
      @checks[test] = Check { unchanged, took, reach, loads: Loads { documents: Set() } }
    }
    :loaded(test, loads) => {
      edit so_far = @checks[test].loads
      so_far.files.add_all(loads.files)
      if loads.is_unseen { so_far.is_unseen = true }
      if loads.documents is some(used) {
        if edit so_far.documents is some(known) { known.add_all(used) }
      } else {
        so_far.documents = none
      }
    }
    :tried(test, change, outcome) => {
      @checks[test].outcomes[ChangeName { path: paths[change.file], fault: change.fault }] = outcome
    }
    :set_aside(test, outcome) => {
      if @checks[test].unchanged is :passed { @checks[test].unchanged = outcome }
    }
  }
}

fn Kept.add_line_sets(edit self, lines: Set<Line>, paths: [Text]) -> List<Size> {
  var by_file = Map<Size, List<Size>>()
  for line in lines { by_file.get_or_insert(line.file, []).push(line.number) }

  var positions = List<Size>()
  for file, numbers in by_file {
    next = @line_sets.size
    line_set = LineSet { path: paths[file], numbers: numbers.sorted() }
    positions.push(@line_sets.get_or_insert(line_set, next))
  }

  positions
}

// Forgets all that may not hold now that these test files have been edited, added or removed.
pub fn Kept.forget(edit self, edited: Set<Text>) {
  claim @is_unaffected_by(edited)

  // Nothing else is forgotten, and what's left is as it was.
  claim every file: Text {
    if (old @listings).get(file) is some(listing)
        and not may_be_stale(file, listing.outcome, listing.loads, edited) {
      identical(@listings.get(file), (old @listings).get(file))
    } else {
      not @listings.has(file)
    }
  }

  claim every test: TestName {
    if (old @checks).get(test) is some(check)
        and (edited.is_empty() or @listings.has(test.file))
        and not may_be_stale(test.file, check.unchanged, check.loads, edited) {
      identical(@checks.get(test), (old @checks).get(test))
    } else {
      not @checks.has(test)
    }
  }

  if edited.is_empty() { return }
  @listings.retain((file, listing) => still_stands(file, listing.outcome, listing.loads, edited))
  @checks.retain((test, check) => {
    @listings.has(test.file) and still_stands(test.file, check.unchanged, check.loads, edited)
  })
}

// Whether a listing or a test is in an edited file, loaded one, may have, or was set aside.
spec fn may_be_stale(file: Text, unchanged: Outcome, loads: Loads, edited: Set<Text>) -> Bool {
  any path in edited {
    path == file or loads.files.has(path) or loads.is_unseen or unchanged is not :passed
  }
}

pub spec fn Kept.is_unaffected_by(self, edited: Set<Text>) -> Bool {
  (every file, listing in @listings {
    not may_be_stale(file, listing.outcome, listing.loads, edited)
  })
    and every test, check in @checks {
      not may_be_stale(test.file, check.unchanged, check.loads, edited)
    }
}

fn still_stands(file: Text, unchanged: Outcome, loads: Loads, edited: Set<Text>) -> Bool {
  unchanged is :passed and not (edited.has(file) or loads.is_unseen or loads.files.has_any(edited))
}

// Forgets the listings and the tests that used one of these documents, or listed one of these
// folders. If `doubts_unwatched`, so are those of which we can't tell.
pub fn Kept.forget_users_of(edit self, revised: Set<Text>, doubts_unwatched: Bool) {
  claim @has_no_user_of(revised)
  claim every edited: Set<Text> {
    @is_unaffected_by(edited) or not (old self).is_unaffected_by(edited)
  }

  // Nothing else is forgotten, and what's left is as it was.
  claim every file: Text {
    if (old @listings).get(file) is some(listing)
        and not is_user_or_doubted(listing.loads, revised, doubts_unwatched) {
      identical(@listings.get(file), (old @listings).get(file))
    } else {
      not @listings.has(file)
    }
  }

  claim every test: TestName {
    if (old @checks).get(test) is some(check)
        and not is_user_or_doubted(check.loads, revised, doubts_unwatched) {
      identical(@checks.get(test), (old @checks).get(test))
    } else {
      not @checks.has(test)
    }
  }

  @listings.retain((_, listing) => not may_have_used(listing.loads, revised, doubts_unwatched))
  @checks.retain((_, check) => not may_have_used(check.loads, revised, doubts_unwatched))
}

spec fn is_user(loads: Loads, revised: Set<Text>) -> Bool {
  loads.documents is some(used) and any path in revised { used.has(path) }
}

spec fn is_user_or_doubted(loads: Loads, revised: Set<Text>, doubts_unwatched: Bool) -> Bool {
  is_user(loads, revised) or (doubts_unwatched and (loads.is_unseen or loads.documents is none))
}

pub spec fn Kept.has_no_user_of(self, revised: Set<Text>) -> Bool {
  (every _, listing in @listings { not is_user(listing.loads, revised) })
    and every _, check in @checks { not is_user(check.loads, revised) }
}

fn may_have_used(loads: Loads, revised: Set<Text>, doubts_unwatched: Bool) -> Bool {
  used = loads.documents else return doubts_unwatched
  used.has_any(revised) or (loads.is_unseen and doubts_unwatched)
}

// What's kept, with changes named by their positions in this command's list.
pub type Earlier {
  pub readonly listings: Map<Text, Listing> = Map(),
  pub readonly tests: Map<TestName, Test> = Map(),
  outcomes: Map<TestName, Map<Size, Outcome>> = Map(),
}
  claim every name, test in @tests { test.name == name }

pub fn Earlier.nothing() -> Earlier { Earlier {} }

pub spec fn Earlier.outcome(self, test: TestName, change: Size) -> Outcome? {
  @outcomes.get(test)?.get(change)
}

pub fn Kept.recall(self, paths: [Text], changes: [Change]) -> Earlier {
  var files = Map<Text, Size>(), positions = Map<ChangeName, Size>()
  for index, change in changes {
    files[paths[change.file]] = change.file
    positions[ChangeName { path: paths[change.file], fault: change.fault }] = index
  }

  line_sets = @line_sets.keys()
  var earlier = Earlier { listings: @listings }
  for name, check in @checks {
    var lines = Set<Line>()
    for at in check.reach {
      file = files.get(line_sets[at].path) else continue
      for number in line_sets[at].numbers { lines.add(Line { file, number }) }
    }

    reaches = ledger.changes_reached(changes, lines)
    earlier.tests[name] = Test { name, unchanged: check.unchanged, took: check.took, reaches }
    earlier.outcomes[name] = outcomes_by_position(check, positions)
  }

  earlier
}

// It leaves out the changes that this command doesn't cover.
fn outcomes_by_position(check: Check, positions: Map<ChangeName, Size>) -> Map<Size, Outcome> {
  var found = Map<Size, Outcome>()
  for change, outcome in check.outcomes {
    if positions.get(change) is some(index) { found[index] = outcome }
  }

  found
}

// Gives each of a survey's tests its earlier results against the changes.
pub fn Earlier.added_to(self, take ledger: Ledger) -> Ledger {
  claim identical(result.tests, (old ledger).tests)
  claim result.has_every_test == (old ledger).has_every_test

  // No test is given another's result, or one against another change.
  claim every change: Size, test: Size {
    if result.outcomes.get((change, test)) is some(outcome) {
      (old ledger).outcomes.get((change, test)) == outcome
        or (test < result.tests.size and @outcome(result.tests[test].name, change) == outcome)
    }
  }

  var whole = ledger
  for test in 0..whole.tests.size {
    for change, outcome in (@outcomes.get(whole.tests[test].name) else continue) {
      whole.record(change, test, outcome)
    }
  }

  whole
}
