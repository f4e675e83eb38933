// break-it PROJECT [OPTIONS]
import cli
import cores
import glob
import io
import ./project
import ./python { Python }
import ./selection { Selection }
import ./suite { Suite }
import ./survey
import ./trials

// Plants small faults in copies of a Python project, and shows which ones its tests don't notice.
data Options {
  project: cli.File,
  jobs: Jobs?,                // how many tests to run at once (default: one for each core)
  test_time: TimeLimit = 1m,  // set aside a test that takes longer on the unchanged code
  only: List<Text>,           // change only the files or folders that match
  tests: List<Text>,          // the files that hold tests, if they aren't test_*.py or *_test.py
  python: cli.Setting?,       // the interpreter, such as a virtual environment's (default python3)
}

Options is cli.Cli {
  project as "PROJECT"
  jobs as "-j --jobs N"
  only as "--only GLOB"
  tests as "--tests GLOB"
  python as "--python PROGRAM"
}

type Jobs = Size where it >= 1, "has to be at least 1"
type TimeLimit = Duration where it > 0s, "has to be more than 0s"

fn read_patterns(texts: [Text]) -> List<glob.Pattern> {
  texts.map(text => glob.Pattern.read(text.trim_suffix("/"), glob.Options {}))
}

fn run(options: Options) {
  selection = Selection { only: read_patterns(options.only), tests: read_patterns(options.tests) }
  root = options.project.path()
  client = project.read(root)
  changes = selection.changes(client)
  files = selection.test_files(client)
  interpreter = options.python?.setting() else "python3"
  with Suite = Python { interpreter, project: client, original: io.real_path(root) } {
    jobs = options.jobs else cores.count()
    surveyed = survey.run(files, changes, jobs, options.test_time)
    results = trials.run(changes, surveyed.ledger, jobs)
    for index, change in changes {
      Console.print("line {change.line}: {results.verdict(index)}")
    }
  }
}

fn main() -> u8 {
  options = cli.read<Options>("break-it") catch e { return cli.report(e) }
  run(options) catch e { return io.report(2, "break-it: {e}") }
  0
}
