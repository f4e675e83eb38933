import glob
import ./project { File, Link, Project }

const paths: List<Text> = [
  "README.md", "app/cart.py", "app/cart_test.py", "app/checks/rules.py", "app/testimony.py",
  "conftest.py", "setup.py", "tests/helpers.py", "tests/test_cart.py", "tests/test_data.csv",
]

fn sample() -> Project {
  Project { files: paths.map(path => File { path, bytes: "x = 1".bytes }) }
}

fn patterns(text: Str) -> List<glob.Pattern> { [glob.Pattern.read(text, glob.Options {})] }

fn changed(selection: Selection) -> List<Text> {
  selection.changes(sample()).map(change => paths[change.file])
}

test "tests and their helpers aren't changed" {
  expect Selection {}.test_files(sample()) == ["app/cart_test.py", "tests/test_cart.py"]
  expect changed(Selection {}) == ["app/cart.py", "app/checks/rules.py", "app/testimony.py"]
}

test "a pattern picks the files or the folders to change" {
  expect changed(Selection { only: patterns("app/cart*") }) == ["app/cart.py"]
  expect changed(Selection { only: patterns("app/checks") }) == ["app/checks/rules.py"]
}

test "a pattern picks the tests, which are then not changed" {
  selection = Selection { tests: patterns("app/checks/*") }
  expect selection.test_files(sample()) == ["app/checks/rules.py"]
  expect changed(selection) == ["app/cart.py", "app/testimony.py"]
}

test "any test*.py holds tests if it has a TestCase" {
  project = Project {
    files: [File { path: "testcart.py", bytes: "class A(TestCase): x = 1".bytes }],
  }

  expect Selection {}.test_files(project) == ["testcart.py"]
  expect Selection {}.changes(project).is_empty()
}

test "in a folder of tests, any test*.py or __init__.py that defines one holds tests" {
  names = ["tests/__init__.py", "tests/testcart.py", "tests/tools.py", "__init__.py", "testing.py"]
  project = Project { files: names.map(path => File { path, bytes: "def test_a(): f()".bytes }) }
  expect Selection {}.test_files(project) == ["tests/__init__.py", "tests/testcart.py"]
}

test "a link to tests is a test file, but a link to code doesn't stop it from being changed" {
  project = Project {
    files: ["app.py", "checks.py"].map(path => File { path, bytes: "x = 1".bytes }),
    links: [
      Link { path: "tests/app.py", target: "app.py" },
      Link { path: "tests/test_app.py", target: "checks.py" },
      Link { path: "test_folder.py", target: "tests" },
    ],
  }

  expect Selection {}.test_files(project) == ["tests/test_app.py"]
  expect matches_python_file(patterns("tests")[0], project)
  expect not matches_python_file(patterns("test_folder.py")[0], project)
  selection = each(Selection {}, Selection { tests: patterns("tests") })
  expect selection.changes(project).map(change => change.file) == [0]
}
