import ./changes { Line }
import ./project { File, Project }
import ./suite { Loads }

test "a process that ends without an answer, or badly after one, has failed" {
  answer = Answer { status: :passed }
  expect outcome_of(:exited(0), answer) == :passed
  expect outcome_of(:exited(0), none) == :failed("it exited early, with code 0")
  expect outcome_of(:killed(11), answer) == :failed("it was killed by signal 11")
  expect outcome_of(:timed_out, answer) == :timed_out
}

test "a trace gives the lines of the project's own files" {
  project = Project {
    files: [File { path: "a.py", bytes: [] }, File { path: "b c.py", bytes: [] }],
  }

  expect parse_trace(project, "3 b c.py\u{0}1 a.py\u{0}9 made.py\u{0}3 b c.py\u{0}").keys()
    == [Line { file: 1, number: 3 }, Line { file: 0, number: 1 }]
}

test "a star stands for every line of a file, or of all the code" {
  project = Project {
    files: [
      File { path: "a.py", bytes: "x\ry".bytes },
      File { path: "b.py", bytes: "z".bytes },
      File { path: "data.csv", bytes: "1".bytes },
    ],
  }

  first = [Line { file: 0, number: 1 }, Line { file: 0, number: 2 }]
  expect parse_trace(project, "* a.py\u{0}* made.py\u{0}").keys() == first
  expect parse_trace(project, "* \u{0}").keys() == first[..] + [Line { file: 1, number: 1 }]
}

test "a log of loads gives the test files in it, and whether there may be more" {
  watched: Set<Text> = Set.of(["test_a.py", "test b.py"])
  expect parse_loads(watched, "* a.py\u{0}* test b.py\u{0}")
    == Loads { files: Set.of(["test b.py"]), documents: Set() }
  expect parse_loads(watched, "* \u{0}") == Loads { is_unseen: true, documents: Set() }
}

test "a log of loads gives the documents that were used, and the folders that were listed" {
  expect parse_loads(Set(), "? a b.md\u{0}* c.md\u{0}? /\u{0}")
    == Loads { documents: Set.of(["a b.md", "/"]) }
}
