// Decides which of a project's files hold tests, and which are code to change.
import glob
import ./changes { Change }
import ./project { File, Link, Project }

// If a list is empty, the usual names apply.
pub data Selection { only: List<glob.Pattern> = [], tests: List<glob.Pattern> = [] }

pub fn Selection.test_files(self, project: Project) -> List<Text> {
  files: List<Text> = project.files.filter_map(file => {
    if @holds_tests(file.path, file.bytes) { file.path } else { none }
  })

  files + @links_to_tests(project).map(link => link.path)
}

pub fn Selection.changes(self, project: Project) -> List<Change> {
  // The usual names apply here, since a folder that --tests names may well link to the code.
  linked_tests = Set.of(Selection {}.links_to_tests(project).map(link => link.target))
  var found = List<Change>()
  for index, file in project.files {
    if @is_changed(file) and not linked_tests.has(file.path) {
      found.append(changes.in_file(index, file.bytes))
    }
  }

  found
}

// A link counts too, since it may be a test file.
pub fn matches_python_file(pattern: glob.Pattern, project: Project) -> Bool {
  project.files.any(file => is_python_match(pattern, file.path)) or project.links.any(link => {
    is_python_match(pattern, link.path) and project.files.any(file => file.path == link.target)
  })
}

fn is_python_match(pattern: glob.Pattern, path: Str) -> Bool {
  path.ends_with(".py") and matches_any([pattern], path)
}

// A link holds tests if a file with its name and its target's contents would.
fn Selection.links_to_tests(self, project: Project) -> List<Link> {
  project.links.filter(link => {
    link.path.ends_with(".py")
      and project.files.any(
        file => file.path == link.target and @holds_tests(link.path, file.bytes)
      )
  })
}

fn Selection.holds_tests(self, path: Str, source: [u8]) -> Bool {
  if not path.ends_with(".py") { return false }
  if @tests.is_empty() { looks_like_tests(path, source) } else { matches_any(@tests, path) }
}

fn Selection.is_changed(self, file: File) -> Bool {
  if not file.path.ends_with(".py") { return false }
  if looks_like_tests(file.path, file.bytes) or @holds_tests(file.path, file.bytes) { return false }
  if @only.is_empty() { not is_scaffolding(file.path) } else { matches_any(@only, file.path) }
}

fn looks_like_tests(path: Str, source: [u8]) -> Bool {
  name = project.file_name(path)
  if name.starts_with("test_") or name.ends_with("_test.py") or name == "tests.py" { return true }

  if is_in_test_folder(path) {
    (name.starts_with("test") or name == "__init__.py")
      and (has_sign_of_tests(source) or source.contains("def test"))
  } else {
    name.starts_with("test") and has_sign_of_tests(source)
  }
}

// unittest runs any test*.py, but testimony.py may well be code.
fn has_sign_of_tests(source: [u8]) -> Bool {
  ["TestCase", "self.assert", "load_tests"].any(sign => source.contains(sign))
}

fn is_in_test_folder(path: Str) -> Bool { path.split('/').any(name => name is "test" | "tests") }

// Whether the file only helps to test or to package the code.
fn is_scaffolding(path: Str) -> Bool {
  path == "setup.py" or project.file_name(path) == "conftest.py" or is_in_test_folder(path)
}

// A pattern that matches a folder stands for all that's in it.
fn matches_any(patterns: [glob.Pattern], path: Str) -> Bool {
  for end, byte in path.bytes {
    if byte == '/' and patterns.any(pattern => pattern.matches(path[..end])) { return true }
  }

  patterns.any(pattern => pattern.matches(path))
}
