// break-it PROJECT [OPTIONS]
import cli
import glob
import io
import ./ledger { TestName }
import ./project
import ./python { Python }
import ./selection { Selection }
import ./suite { Suite }

// Runs each test of a Python project, and counts the changes that it reaches.
data Options {
  project: cli.File,
  only: List<Text>,      // change only the files or folders that match
  tests: List<Text>,     // the files that hold tests, if they aren't test_*.py or *_test.py
  python: cli.Setting?,  // the interpreter, such as a virtual environment's (default python3)
}

Options is cli.Cli {
  project as "PROJECT", only as "--only GLOB", tests as "--tests GLOB"
}

fn read_patterns(texts: [Text]) -> List<glob.Pattern> {
  texts.map(text => glob.Pattern.read(text.trim_suffix("/"), glob.Options {}))
}

fn run(options: Options) {
  selection = Selection { only: read_patterns(options.only), tests: read_patterns(options.tests) }
  root = options.project.path()
  client = project.read(root)
  changes = selection.changes(client)
  files = selection.test_files(client)
  interpreter = options.python?.setting() else "python3"
  with Suite = Python { interpreter, project: client, original: io.real_path(root) } {
    for file in files {
      for name in suite.ask(:list(file), 1m).names {
        traced = suite.ask(:trace(TestName { file, name }), 1m)
        reached = ledger.changes_reached(changes, traced.lines)
        Console.print("{name}: {traced.outcome}, reaches {reached.size}")
      }
    }
  }
}

fn main() -> u8 {
  options = cli.read<Options>("break-it") catch e { return cli.report(e) }
  run(options) catch e { return io.report(2, "break-it: {e}") }
  0
}
