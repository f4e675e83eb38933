// break-it PROJECT [OPTIONS]
import cli
import glob
import io
import ./project
import ./selection { Selection }

// Counts the changes that could be tried in a Python project.
data Options {
  project: cli.File,
  only: List<Text>,   // change only the files or folders that match
  tests: List<Text>,  // the files that hold tests, if they aren't test_*.py or *_test.py
}

Options is cli.Cli {
  project as "PROJECT", only as "--only GLOB", tests as "--tests GLOB"
}

fn read_patterns(texts: [Text]) -> List<glob.Pattern> {
  texts.map(text => glob.Pattern.read(text.trim_suffix("/"), glob.Options {}))
}

fn run(options: Options) {
  selection = Selection { only: read_patterns(options.only), tests: read_patterns(options.tests) }
  changes = selection.changes(project.read(options.project.path()))
  Console.print("{changes.size.with_noun("change", "changes")}")
}

fn main() -> u8 {
  options = cli.read<Options>("break-it") catch e { return cli.report(e) }
  run(options) catch e { return io.report(2, "break-it: {e}") }
  0
}
