// break-it PROJECT [OPTIONS]
//
// Exits with 0 if every change was caught, 1 if some weren't, and 2 if it couldn't do its work.
import cli
import cores
import glob
import io
import sockets
import tasks
import ./changes { Change }
import ./contents { Contents }
import ./copies
import ./journal { Journal, Notebook }
import ./keep_file { KeepFile, Unusable }
import ./kept { Earlier, Kept }
import ./messages
import ./project { Project }
import ./python { Python }
import ./report { Results }
import ./saved { Settings }
import ./selection { Selection }
import ./suite { Suite, Trouble }
import ./survey
import ./trials { Tried }

// Plants small faults in copies of a Python project, and shows which ones its tests don't notice.
data Options {
  project: cli.File,
  time: TimeLimit = 10m,      // when to stop running tests, and report
  jobs: Jobs?,                // how many tests to run at once, by default one for each core
  test_time: TimeLimit = 1m,  // set aside a test that takes longer on the unchanged code
  memory: Megabytes = 4096,   // how many megabytes a test's process may use
  filters: List<Filter>,
  pytest: Bool,          // run the tests with pytest, and not with unittest
  python: cli.Setting?,  // the interpreter, such as a virtual environment's (default: python3)
  keep: cli.File?,       // keep the results in this file, and carry on from those that it has
}

Options is cli.Cli {
  project as "PROJECT"
  time as "-t --time TIME"
  jobs as "-j --jobs N"
  python as "--python PROGRAM"
  keep as "--keep FILE"
}

type Filter =
  | only(Text)   // change only the files or folders that match
  | tests(Text)  // the files that hold tests, if they aren't test_*.py or *_test.py

Filter is cli.Cli { only as "--only GLOB", tests as "--tests GLOB" }

type Jobs = Int where it >= 1
type Megabytes = Int where 1 <= it <= Int.max_value() >> 20
type TimeLimit = Duration where it > 0s, "has to be more than 0s"

// How long there is after a signal to stop the tests and remove their copies.
const cleanup_time = 15s

// Why the command couldn't do its work.
data Refusal { message: Text }

// A mistyped pattern would leave out tests or code, and nothing in the report would show it.
fn select(filters: [Filter], client: Project) -> Selection {
  var chosen = Selection {}
  for filter in filters {
    match filter {
      :only(text) => chosen.only.push(read_pattern("--only", text, client))
      :tests(text) => chosen.tests.push(read_pattern("--tests", text, client))
    }
  }

  chosen
}

fn read_pattern(option: Str, text: Str, client: Project) -> glob.Pattern {
  pattern = glob.Pattern.read(text.trim_suffix("/"), glob.Options {}) catch e {
    fail Refusal { message: "bad pattern {text}: {e}" }
  }

  if not selection.matches_python_file(pattern, client) {
    fail Refusal { message: "{option} {text} matches no Python file in the project" }
  }

  pattern
}

fn settings_of(options: Options) -> Settings {
  Settings {
    python: options.python?.text(),
    tests: options.filters.filter_map(filter => if filter is :tests(text) { text } else { none }),
    pytest: options.pytest,
    test_time: options.test_time,
    memory: options.memory,
    hash_seed: u32(python.hash_seed().to_int() else panic("the seed is a number")),
  }
}

// If the check is interrupted, so is all that follows, and there's nothing to warn of.
fn can_fence(runner: Python, limit: Duration) -> Bool {
  obstacle = runner.try_fence(limit) catch e {
    if tasks.is_canceled() { return true }
    fail e
  }

  if obstacle is some(reason) { warn_of_no_fence(reason) }
  obstacle is none
}

fn warn_of_no_fence(reason: Str) {
  claim io.print_error called

  messages.say(
    "this machine can't protect the original from all that a test starts, such as a shell "
      + "command, so only Python's own writes are stopped ({reason})"
  )
}

fn investigate(options: Options) -> Results {
  // An index means the same change in the survey, the trials and the report.
  claim before trials.run(tried, ledger, _) {
    any survey.run(_, surveyed, _, _, earlier) returned found {
      surveyed == tried
        and any Earlier.added_to(added, base) returned whole {
          identical(added, earlier) and identical(base, found.ledger) and identical(whole, ledger)
        }
    }
  }

  claim if succeeds {
    any trials.run(tried, _, _) returned found {
      tried == result.changes
        and identical(found.ledger, result.ledger)
        and found.failure == result.failure
    }
  }

  // Whatever is used from earlier still stands, and is recalled for these changes.
  claim before survey.run(_, surveyed, _, _, earlier) {
    if options.keep is none {
      identical(earlier, Earlier.nothing())
    } else {
      any KeepFile.load returned standing {
        any Kept.recall(from, _, against) returned recalled {
          identical(from, standing) and against == surveyed and identical(recalled, earlier)
        }
      }
    }
  }

  claim if succeeds and options.keep is not none and result.unsaved is none {
    last KeepFile.save returned _
  }

  // Once the trials have begun, there are results, whatever goes wrong.
  claim if trials.run called { succeeds }

  // No change or test file is dropped on the way.
  claim if succeeds {
    any Selection.changes(_, searched) returned found {
      searched == result.project and found == result.changes
    }
  }

  claim before survey.run(files, _, _, _, _) {
    any Selection.test_files returned found { found == files }
  }

  // Each run copies the project in which the changes were found.
  claim before run_tests(_, runner, _, _, _) {
    any Selection.changes(_, searched) returned _ { searched == runner.project }
  }

  // No test is run without the fence unless the user has been warned.
  claim before run_tests(_, runner, _, _, _) { runner.is_fenced or warn_of_no_fence called }

  // Only run_tests runs a test, and it keeps to the runner that it's given.
  claim never uses Python.ask_in except [run_tests]

  root = options.project.path()
  if io.is_within(copies.home(), root) {
    fail Refusal {
      message: "the copies would be inside the project, so set TMPDIR to another folder",
    }
  }

  client = project.read(root)
  for path in client.left_out {
    messages.say("left {path} out of the copies: it isn't a file in the project")
  }

  chosen = select(options.filters, client)
  changes = chosen.changes(client)
  if changes.is_empty() { fail Refusal { message: "found no Python code to change" } }
  files = chosen.test_files(client)
  if files.is_empty() {
    fail Refusal { message: "found no test files, so name them with --tests" }
  }

  original = io.real_path(root)
  keep = options.keep.map(file => KeepFile {
    path: file.path(),
    root,
    settings: settings_of(options),
    contents: Contents.of(client, project.file_name(original), files),
  })

  var earlier = Earlier.nothing(), notebook = Notebook.closed()
  if keep is some(file) {
    standing = file.load(client)
    paths = client.files.map(each => each.path)
    earlier = standing.recall(paths, changes)
    notebook = Notebook.open(standing, paths)
  }

  with Journal = take notebook {
    copies.with_work_folder(work_folder => {
      var runner = Python {
        interpreter: options.python?.setting() else "python3",
        uses_pytest: options.pytest,
        work_folder,
        project: client,
        original,
        max_memory: options.memory << 20,
        watched_files: if keep is none { Set() } else { Set.of(files) },
      }

      tasks.limit_waits(options.time, () => {
        runner.is_fenced = can_fence(runner, options.test_time)
        (results, unsaved) =
          keep_file.while_saving(keep, () => run_tests(options, runner, files, changes, earlier))
        kept_tests = keep.map(_ => results.ledger.tests.count(test => earlier.tests.has(test.name)))
        Results { ..results, kept_tests, unsaved }
      })
    })
  }
}

fn run_tests(
  options: Options,
  runner: Python,
  files: [Text],
  changes: [Change],
  earlier: Earlier,
) -> Results {
  claim before Python.ask_in(asked, _, _, _) {
    asked.project == runner.project and asked.is_fenced == runner.is_fenced
  }

  jobs = options.jobs else cores.count()
  with Suite = runner {
    surveyed = survey.run(files, changes, jobs, options.test_time, earlier)
    Tried { ledger, failure } = trials.run(changes, earlier.added_to(surveyed.ledger), jobs)
    Results { project: runner.project, changes, ledger, unloaded: surveyed.unloaded, failure }
  }
}

fn run(options: Options) -> u8 {
  // It exits with 0 only if every change was caught, and never without printing the report.
  claim if succeeds {
    any investigate returned results {
      (result == 0)
        == every change in 0..results.changes.size { results.ledger.verdict(change) is :caught(_) }
    }
  }

  claim if succeeds { io.write_stdout returned _ }

  // A failure in the trials or in saving is never passed over, and doesn't cost the report.
  claim after investigate returned _ { io.write_stdout called }
  claim if succeeds {
    any investigate returned results { results.failure is none and results.unsaved is none }
  }

  // Ctrl-C ends the work just as the deadline does, so there's still a report.
  (results, received) =
    sockets.until_signal([:int, :term, :hup], cleanup_time, () => investigate(options))
  io.write_stdout(results.text())
  if received is some(signal) {
    if results.unsaved is some(reason) { messages.say(reason) }
    Signals.exit_with_signal(signal)
  }

  if results.failure is not none or results.unsaved is not none {
    fail Refusal {
      message: [results.failure, results.unsaved].filter_map(reason => reason).join(", and "),
    }
  }

  if results.ledger.has_every_test
      and results.ledger.tests.all(test => test.unchanged is not :passed) {
    fail Refusal { message: "no test passes on the unchanged code" }
  }

  if results.is_all_caught() { 0 } else { 1 }
}

fn main() -> u8 {
  // No failure is passed off as a success. Without `run`, it has only answered the likes of --help.
  claim if succeeds and result == 0 { run never called or run returned 0 }

  options = cli.read<Options>("break-it") catch e { return cli.report(e) }
  run(options) catch e {
    messages.say(match e {
      Refusal(refusal) => refusal.message
      Unusable(file) => file.message
      io.Error(cause) => "{cause}"
      Trouble(:broken(message)) => message
      Trouble(:interrupted) => "interrupted"
    })

    2
  }
}
