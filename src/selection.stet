// Decides which of a project's files hold tests, and which are code to change.
import glob
import ./changes { Change }
import ./project { File, Project }

// If a list is empty, the usual names apply.
pub data Selection { only: List<glob.Pattern> = [], tests: List<glob.Pattern> = [] }

pub fn Selection.test_files(self, project: Project) -> List<Text> {
  project.files.filter_map(file => if @holds_tests(file) { file.path } else { none })
}

pub fn Selection.changes(self, project: Project) -> List<Change> {
  var found = List<Change>()
  for index, file in project.files {
    if @is_changed(file) { found.append(changes.in_file(index, file.bytes)) }
  }

  found
}

fn Selection.holds_tests(self, file: File) -> Bool {
  if not file.path.ends_with(".py") { return false }
  if @tests.is_empty() { looks_like_tests(file) } else { matches_any(@tests, file.path) }
}

fn Selection.is_changed(self, file: File) -> Bool {
  if not file.path.ends_with(".py") or looks_like_tests(file) or @holds_tests(file) { return false }
  if @only.is_empty() { not is_scaffolding(file.path) } else { matches_any(@only, file.path) }
}

fn looks_like_tests(file: File) -> Bool {
  name = project.file_name(file.path)
  if name.starts_with("test_") or name.ends_with("_test.py") or name == "tests.py" { return true }

  // unittest runs any test*.py, but testimony.py may well be code.
  name.starts_with("test") and file.bytes.contains("TestCase")
}

// Whether the file only helps to test or to package the code.
fn is_scaffolding(path: Str) -> Bool {
  path == "setup.py" or path.split('/').any(name => name is "test" | "tests" | "conftest.py")
}

// A pattern that matches a folder stands for all that's in it.
fn matches_any(patterns: [glob.Pattern], path: Str) -> Bool {
  for end, byte in path.bytes {
    if byte == '/' and patterns.any(pattern => pattern.matches(path[..end])) { return true }
  }

  patterns.any(pattern => pattern.matches(path))
}
