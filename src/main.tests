// These tests run the real main on a simulated machine. The scripts in test/ use a real Python.
import server/scenarios { CommandResult, check_concurrent, read_file, run_command, write_file }

fn with_tool(scene: fn()) {
  files: List<(Str, [u8])> = [
    ("client/a.py", "x = 1"),
    ("client/test_a.py", ""),
    ("client/docs/fees.txt", "499"),
    ("client/lib/deep/b.py", ""),
    ("client/node_modules/c.py", "x = 1"),
    ("untested/a.py", "x = 1"),
    ("tmp/keep", ""),
  ]

  // Every program ends at once, as one that isn't Python might.
  scenarios.run(main, autostart: false, files: files, other_programs: _ => 7, scene)
}

fn refusal(message: Str) -> CommandResult {
  CommandResult { exit_code: 2, stderr: "break-it: {message}\n" }
}

test "it refuses what it can't work on" with scenarios {
  with_tool(() => {
    expect run_command("absent") == refusal(`"absent": no such file or folder`)
    expect run_command("untested") == refusal("found no test files, so name them with --tests")
    expect run_command("client --only test_a.py") == refusal("found no Python code to change")
    expect run_command("/")
      == refusal("the copies would be inside the project, so set TMPDIR to another folder")
    for option in ["--jobs 0", "--test-time 0s", `--only {a`] {
      expect run_command("client {option}").exit_code == 2
    }
  })
}

test "a pattern that matches no Python file is refused, even if another matches" with scenarios {
  with_tool(() => {
    expect run_command("client --tests test_a.py --tests tset_b.py")
      == refusal("--tests tset_b.py matches no Python file in the project")
    expect run_command("client --only a.py --only docs")
      == refusal("--only docs matches no Python file in the project")
  })
}

table Sample  | glob: Str       | matches: Bool {
  code        | "a.py"          | true
  test_file   | "test_*"        | true
  folder      | "lib/"          | true
  deep        | "**/b.py"       | true
  mistyped    | "tset_a.py"     | false
  part_name   | "li"            | false
  text        | "docs/fees.txt" | false
  text_folder | "docs/"         | false
  not_copied  | "node_modules"  | false
}

data Given { is_only: Bool, sample: Sample }
type Givens = List<Given> where it.size <= 5

test "it names the first pattern that matches nothing, and no other" (givens: Givens)
    with scenarios {
  options =
    givens.map(given => "--{if given.is_only { "only" } else { "tests" }} {given.sample.glob}")
  with_tool(() => {
    result = run_command("client {options.join(" ")}")
    if givens.find_where(given => not given.sample.matches) is some(first) {
      expect result == refusal("{options[first]} matches no Python file in the project")
    } else {
      expect not result.stderr.contains("matches no")
    }
  })
}

test "if no test passes, it says why and calls nothing unnoticed" with scenarios {
  with_tool(() => {
    result = run_command("client")
    expect result.exit_code == 2
    expect result.stdout.contains("test_a.py, as a whole: it exited early, with code 7")
    expect result.stdout.ends_with("0 caught, 0 unnoticed, 1 reached by no reliable test.\n")
    expect result.stderr.ends_with("no test passes on the unchanged code\n")
  })
}

test "if the fence can't be shown to work, it says so first" with scenarios {
  with_tool(() => {
    first = copy run_command("client").stderr.lines()[0]
    expect first.starts_with("break-it: this machine can't protect the original")
    expect first.ends_with("(it exited early, with code 7)")
  })
}

test "a command isn't upset by another that starts and ends at any point of it" with scenarios {
  with_tool(() => check_concurrent("client", "client"))
}

test "results aren't kept inside the project, or in a file of someone's own" with scenarios {
  with_tool(() => {
    expect run_command("client --keep client/kept")
      == refusal("can't keep results in client/kept: it's inside the project")
    expect read_file("client/kept") is none

    write_file("notes.txt", "Ask about the refunds.\n")
    expect run_command("client --keep notes.txt")
      == refusal("can't keep results in notes.txt: it's damaged, or isn't one of this program's")
    expect read_file("notes.txt") == "Ask about the refunds.\n"
  })
}

test "two commands that use one file at once leave it usable" with scenarios {
  set_time_limit(120s)
  with_tool(() => check_concurrent("client --keep kept", "client --keep kept"))
}
