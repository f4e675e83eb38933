import glob
import ./project { File, Project }

const paths: List<Text> = [
  "README.md", "app/cart.py", "app/cart_test.py", "app/checks/rules.py", "app/testimony.py",
  "conftest.py", "setup.py", "tests/helpers.py", "tests/test_cart.py", "tests/test_data.csv",
]

fn sample() -> Project {
  Project { files: paths.map(path => File { path, bytes: "x = 1".bytes }) }
}

fn patterns(text: Str) -> List<glob.Pattern> { [glob.Pattern.read(text, glob.Options {})] }

fn changed(selection: Selection) -> List<Text> {
  selection.changes(sample()).map(change => paths[change.file])
}

test "tests and their helpers aren't changed" {
  expect Selection {}.test_files(sample()) == ["app/cart_test.py", "tests/test_cart.py"]
  expect changed(Selection {}) == ["app/cart.py", "app/checks/rules.py", "app/testimony.py"]
}

test "a pattern picks the files or the folders to change" {
  expect changed(Selection { only: patterns("app/cart*") }) == ["app/cart.py"]
  expect changed(Selection { only: patterns("app/checks") }) == ["app/checks/rules.py"]
}

test "a pattern picks the tests, which are then not changed" {
  selection = Selection { tests: patterns("app/checks/*") }
  expect selection.test_files(sample()) == ["app/checks/rules.py"]
  expect changed(selection) == ["app/cart.py", "app/testimony.py"]
}

test "any test*.py holds tests if it has a TestCase" {
  project = Project {
    files: [File { path: "testcart.py", bytes: "class A(TestCase): x = 1".bytes }],
  }

  expect Selection {}.test_files(project) == ["testcart.py"]
  expect Selection {}.changes(project).is_empty()
}
