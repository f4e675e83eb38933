import ./changes { Line }
import ./contents { Contents }
import ./fake_suite { change_at }
import ./kept { Kept }
import ./ledger { TestName }
import ./project { File, Project }
import ./suite { Listing }

fn usual() -> Settings {
  Settings { python: none, tests: [], pytest: false, test_time: 1m, memory: 4096, hash_seed: 0 }
}

fn sample() -> Saved {
  test = TestName { file: "test_a.py", name: "test_x" }
  paths: List<Text> = ["a.py"]
  var kept = Kept.new()
  kept.note(:listed(test.file, Listing { outcome: :passed, names: [test.name] }), paths)
  kept.note(:checked(test, :passed, 1500us, Set.of([Line { file: 0, number: 1 }])), paths)
  kept.note(:tried(test, change_at(1), :failed("1 != 2")), paths)
  project = Project { files: [File { path: "a.py", bytes: "x = 1".bytes }] }
  Saved { settings: usual(), contents: Contents.of(project, "client", []), kept }
}

test "what's saved is read back" { expect decode(sample().encode()) == sample() }

test "a file isn't read if any byte of it is wrong, missing or extra" {
  whole = sample().encode()
  for at in 0..whole.size {
    var damaged = copy whole
    damaged[at] ^= 1
    expect decode(damaged) is none and decode(whole[..at]) is none
  }

  expect decode(concat([whole, "\n"])) is none
}

test "a setting that differs is named, with the value that it had" {
  (kept, words) = each(
    (Settings { ..usual(), python: "python3" }, "--python python3"),
    (Settings { ..usual(), tests: ["a", "b/"] }, "--tests a --tests b/"),
    (Settings { ..usual(), pytest: true }, "--pytest"),
    (Settings { ..usual(), test_time: 5s }, "--test-time 5s"),
    (Settings { ..usual(), memory: 2048 }, "--memory 2048"),
    (Settings { ..usual(), hash_seed: 7 }, "the hash seed PYTHONHASHSEED=7"),
  )

  expect kept.first_not_in(usual()) == words and kept.first_not_in(kept) is none
}
