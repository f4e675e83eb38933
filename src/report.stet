// Words the results: the changes that weren't caught, by function, and then the totals.
import printf
import ./changes { Change }
import ./ledger { Ledger, Outcome, Verdict }
import ./project { Project }
import ./survey { UnloadedFile }

pub data Results {
  project: Project,
  changes: List<Change>,
  ledger: Ledger,
  unloaded: List<UnloadedFile> = [],
  // Why the command couldn't go on with the trials.
  failure: Text? = none,
  // With --keep, how many of the tests were checked by an earlier command.
  kept_tests: Int? = none,
  // Why the results couldn't be saved.
  unsaved: Text? = none,
}

table Section | heading: Str                                       | label: Str {
  unnoticed   | "Unnoticed: every reliable test that reaches the line passed" | "unnoticed"
  dodged      | "Undecided: a test was skipped, or failed only some of the time" | "undecided"
  unfinished  | "Unfinished: time ran out with tests still to run" | "unfinished"
  untried     | "Never tried: time ran out"                        | "never tried for lack of time"
  unreached   | "Never tried: no reliable test reaches the line"   | "reached by no reliable test"
}

table section_for(verdict: Verdict) -> Section? {
  :caught(_)  => none
  :unnoticed  => :unnoticed
  :dodged     => :dodged
  :unfinished => :unfinished
  :untried    => :untried
  :unreached  => :unreached
}

spec fn belongs_in(section: Section, verdict: Verdict) -> Bool {
  match section {
    :unnoticed => verdict is :unnoticed
    :dodged => verdict is :dodged
    :unfinished => verdict is :unfinished
    :untried => verdict is :untried
    :unreached => verdict is :unreached
  }
}

// A change that wasn't caught belongs in exactly one section, and one that was belongs in none.
claim every verdict: Verdict {
  Section.all.count(section => belongs_in(section, verdict))
    == if verdict is :caught(_) { 0 } else { 1 }
}

// A file's position, and a name in that file.
type Function = (Size, Text)
data Entry { listed: List<Size> = [], caught: Int = 0, total: Int = 0 }

// The most that's shown of the code before a change, in it, and after it.
const excerpt_bytes = 60
const line_breaks = ascii_set("\r\n")

pub fn Results.is_all_caught(self) -> Bool {
  every change in 0..@changes.size { @ledger.verdict(change) is :caught(_) }
}

pub fn Results.text(self) -> Text {
  // Every section is drawn up, from all the changes and the ledger's verdicts on them.
  claim every section: Section { entries(section) returned _ }
  claim before entries(_, changes, verdicts) {
    changes == @changes
      and every change in 0..changes.size { verdicts.get(change) == @ledger.verdict(change) }
  }

  verdicts = List.filled_by(@changes.size, change => @ledger.verdict(change))
  var lines = List<Text>()
  for section in Section.all {
    add_section(edit lines, section.heading, @section_lines(section, verdicts))
  }

  add_section(edit lines, "Set aside: these tests didn't pass on the unchanged code", @set_aside())
  if @kept_tests is some(count) {
    lines.push("Kept from earlier: {count.with_noun("test", "tests")}.")
  }

  lines.append(@totals(verdicts))

  // Names, code and reasons come from the client, and mustn't control the terminal.
  lines.map(line => printf.replace_control_chars(line) + "\n").join("")
}

fn add_section(edit lines: List<Text>, heading: Str, take body: List<Text>) {
  if body.is_empty() { return }
  lines.push(heading)
  lines.append(body)
  lines.push("")
}

// Returns what one section says of each function, in the order of the source.
fn entries(section: Section, changes: [Change], verdicts: [Verdict]) -> Map<Function, Entry> {
  require verdicts.size == changes.size

  // A change is listed once if it belongs in this section, and otherwise not at all.
  claim every index, change in changes {
    result.get((change.file, change.function)) is some(entry)
      and entry.listed.count_of(index) == if belongs_in(section, verdicts[index]) { 1 } else { 0 }
  }

  // It's never listed under another function.
  claim every function, entry in result {
    every index in entry.listed {
      index < changes.size and function == (changes[index].file, changes[index].function)
    }
  }

  var found = Map<Function, Entry>()
  for index, change in changes {
    invariant every _, each in found {
      every listed in each.listed { listed < index }
    }

    invariant every done in 0..index {
      found.get((changes[done].file, changes[done].function)) is some(each)
        and each.listed.count_of(done) == if belongs_in(section, verdicts[done]) { 1 } else { 0 }
    }

    edit entry = found.get_or_insert((change.file, change.function), Entry {})
    entry.total += 1
    if verdicts[index] is :caught(_) { entry.caught += 1 }
    if section_for(verdicts[index]) == section { entry.listed.push(index) }
  }

  found
}

fn Results.section_lines(self, section: Section, verdicts: [Verdict]) -> List<Text> {
  var lines = List<Text>()
  for (position, function), entry in entries(section, @changes, verdicts) {
    if entry.listed.is_empty() { continue }
    file = @project.files[position]
    lines.push("  {file.path}: {function} ({entry.caught} of {entry.total} caught)")
    for index in entry.listed {
      change = @changes[index]
      lines.push("  {"{change.line}".pad_start(5)}  {excerpt(file.bytes, change)}")
    }
  }

  lines
}

// Shows a change in its line, as in `if age «>= → >» 18:`.
fn excerpt(source: [u8], change: Change) -> Text {
  fault = change.fault

  // A line may be huge, so only a little more is looked at than can be shown.
  before = source[..fault.start].last_items(excerpt_bytes * 2)
  after = source[fault.end..].first_items(excerpt_bytes * 2)
  line_start = (before.find_last_where(byte => line_breaks.has(byte)) else -1) + 1
  line_end = after.find_in(line_breaks) else after.size

  head = shorten_start(readable(before[line_start..].trim_start()))
  original = shorten_end(readable(source[fault.start..fault.end].words().list().join(" ")))
  tail = shorten_end(readable(after[..line_end].trim_end()))
  "{head}«{original} → {fault.replacement}»{tail}"
}

fn readable(code: [u8]) -> Text { code.utf8_lossy().replace("\t", " ") }

fn shorten_start(text: Str) -> Text {
  if text.size > excerpt_bytes { "…{text.last_bytes(excerpt_bytes)}" } else { text }
}

fn shorten_end(text: Str) -> Text {
  if text.size > excerpt_bytes { "{text.first_bytes(excerpt_bytes)}…" } else { text }
}

fn Results.set_aside(self) -> List<Text> {
  var lines = @unloaded.map(file => "  {file.path}, as a whole: {describe(file.outcome)}")
  for test in @ledger.tests {
    if test.unchanged is not :passed {
      lines.push("  {test.name.file}: {test.name.name}: {describe(test.unchanged)}")
    }
  }

  lines
}

fn describe(outcome: Outcome) -> Text {
  match outcome {
    :passed => "it passed"
    :failed(reason) => reason
    :timed_out => "it took too long"
    :skipped => "it's skipped, or expected to fail"
    :wavered => "it failed only some of the time"
  }
}

fn Results.totals(self, verdicts: [Verdict]) -> List<Text> {
  var caught = 0, stopped = 0
  for change, verdict in verdicts {
    :caught(test) = verdict else continue
    caught += 1
    if @ledger.outcomes[(change, test)] is :timed_out { stopped += 1 }
  }

  var counts: List<Text> = ["{caught} caught"]
  if stopped > 0 { counts[0] += " ({stopped} by a run that had to be stopped)" }
  for section in Section.all {
    count = verdicts.count(verdict => section_for(verdict) == section)
    if count > 0 or section == :unnoticed { counts.push("{count} {section.label}") }
  }

  reliable = @ledger.tests.count(test => test.unchanged is :passed)
  tests = "{@ledger.tests.size.with_noun("test", "tests")}: {reliable} reliable"
  [
    if @ledger.has_every_test {
      "{tests}."
    } else {
      "{tests}. Time ran out before the rest were run."
    },
    "{@changes.size.with_noun("change", "changes")}: {counts.join(", ")}.",
  ]
}
