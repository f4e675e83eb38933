// Sums up what goes into the copies, so that a later command can tell what has changed since.
import bytes { Bytes }
import sha256
import ./project { Project }

type Content = file(digest: [u8; 32], is_executable: Bool) | link(target: Text) | folder

// `is_for_tests` marks a test file, and each folder that it's in.
data Entry { content: Content, is_for_tests: Bool }

// By path. Folders come last, so that a difference is put down to a file where there is one.
pub type Contents { entries: Map<Text, Entry> }
pub Contents is Bytes

pub type Difference =
  | only_tests(paths: Set<Text>)  // It's empty if nothing differs.
  | other(path: Text)

// `name` is that of the project's top folder.
pub fn Contents.of(project: Project, name: Str, test_files: [Text]) -> Contents {
  for_tests = Set.of(test_files.flat_map(path => with_folders_above(path)))
  var found = List<(Text, Content)>()
  for file in project.files {
    found.push((file.path, :file(sha256.sha256(file.bytes), file.is_executable)))
  }

  for link in project.links { found.push((link.path, :link(link.target))) }
  for folder in project.folders { found.push((folder, :folder)) }

  // Imports and the names of tests depend on what a package is called.
  if found.any(((path, _)) => path == "__init__.py") { found.push(("../{name}", :folder)) }

  var entries = Map<Text, Entry>()
  for (path, content) in found {
    entries[path] = Entry { content, is_for_tests: for_tests.has(path) }
  }

  Contents { entries }
}

fn with_folders_above(path: Str) -> List<Text> {
  var paths: List<Text> = [path]
  for end, byte in path.bytes {
    if byte == '/' { paths.push(path[..end]) }
  }

  paths
}

// Returns `edited`, along with all that's beside or below a new file that has one of these names.
pub fn Contents.with_all_under_new(self, names: [Str], edited: Set<Text>) -> Set<Text> {
  claim every path in edited { result.has(path) }

  var affected = edited
  for path in edited {
    name = project.file_name(path)
    if @entries.has(path) or not names.has(name) { continue }
    folder = path.trim_suffix(name)
    affected.extend(@entries.keys().filter(other => other.starts_with(folder)))
  }

  affected
}

// Whether something is there, and it isn't just for the tests.
fn Contents.has_other_at(self, path: Str) -> Bool {
  @entries.get(path) is some(entry) and not entry.is_for_tests
}

spec fn Contents.differs_at(self, path: Text, other: Contents) -> Bool {
  @entries.get(path)?.content != other.entries.get(path)?.content
}

spec fn Contents.is_for_tests_or_absent(self, path: Text) -> Bool {
  @entries.get(path)?.is_for_tests != false
}

pub fn Contents.difference_from(self, earlier: Contents) -> Difference {
  // No difference is missed or made up, and none outside the tests passes for one inside them.
  claim match result {
    :only_tests(paths) => every path: Text {
      paths.has(path) == @differs_at(path, earlier)
        and (not paths.has(path)
          or (@is_for_tests_or_absent(path) and earlier.is_for_tests_or_absent(path)))
    }
    :other(path) => @differs_at(path, earlier)
      and not (@is_for_tests_or_absent(path) and earlier.is_for_tests_or_absent(path))
  }

  var paths = Set<Text>()
  for path in @entries.keys() + earlier.entries.keys() {
    if @entries.get(path)?.content == earlier.entries.get(path)?.content { continue }
    if @has_other_at(path) or earlier.has_other_at(path) { return :other(path) }
    paths.add(path)
  }

  :only_tests(paths)
}
