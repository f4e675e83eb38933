// Sums up what goes into the copies, so that a later command can tell what has changed since.
import bytes { Bytes }
import sha256
import ./documents
import ./project { Project }

type Content = file(digest: [u8; 32], is_executable: Bool) | link(target: Text) | folder

// `is_for_tests` marks a test file, and each folder that it's in.
data Entry { content: Content, is_for_tests: Bool }

// By path. Folders come last, so that a difference is put down to a file where there is one.
pub type Contents { entries: Map<Text, Entry> }
pub Contents is Bytes

pub type Difference =
  | only_tests(paths: Set<Text>)  // It's empty if nothing differs but documents.
  | other(path: Text)

// `name` is that of the project's top folder.
pub fn Contents.of(project: Project, name: Str, test_files: [Text]) -> Contents {
  for_tests = Set.of(test_files.flat_map(path => with_folders_above(path)))
  var found = List<(Text, Content)>()
  for file in project.files {
    found.push((file.path, :file(sha256.sha256(file.bytes), file.is_executable)))
  }

  for link in project.links { found.push((link.path, :link(link.target))) }
  for folder in project.folders { found.push((folder, :folder)) }

  // Imports and the names of tests depend on what a package is called.
  if found.any(((path, _)) => path == "__init__.py") { found.push(("../{name}", :folder)) }

  var entries = Map<Text, Entry>()
  for (path, content) in found {
    entries[path] = Entry { content, is_for_tests: for_tests.has(path) }
  }

  Contents { entries }
}

fn with_folders_above(path: Str) -> List<Text> {
  var paths: List<Text> = [path]
  for end, byte in path.bytes {
    if byte == '/' { paths.push(path[..end]) }
  }

  paths
}

// Returns `edited`, along with all that's beside or below a new file that has one of these names.
pub fn Contents.with_all_under_new(self, names: [Str], edited: Set<Text>) -> Set<Text> {
  claim every path in edited { result.has(path) }

  var affected = edited
  for path in edited {
    name = project.file_name(path)
    if @entries.has(path) or not names.has(name) { continue }
    folder = path.trim_suffix(name)
    affected.extend(@entries.keys().filter(other => other.starts_with(folder)))
  }

  affected
}

fn Contents.has_document_at(self, path: Str) -> Bool {
  claim result
    == (@entries.get(path)?.content is some(:file(_, _))
      and (path.ends_with(".md")
        or path.ends_with(".rst")
        or path.ends_with(".swp")
        or path.ends_with("~")))

  @entries.get(path)?.content is some(:file(_, _)) and documents.has_ending(path)
}

// Each document, and each folder that it's in.
fn Contents.paths_for_documents(self) -> Set<Text> {
  // It has every document, and no link or other file.
  claim every path: Text {
    if @entries.get(path)?.content != some(:folder) { result.has(path) == @has_document_at(path) }
  }

  var paths = Set<Text>()
  for path in @entries.keys() {
    if not @has_document_at(path) { continue }
    paths.add(path)
    paths.extend(
      with_folders_above(path).filter(above => @entries.get(above)?.content == some(:folder))
    )
  }

  paths
}

fn Contents.is_for_tests(self, path: Str) -> Bool { @entries.get(path)?.is_for_tests == true }

// Whether something is there, and it isn't just for the tests or the documents.
fn Contents.has_other_at(self, path: Str, for_documents: Set<Text>) -> Bool {
  @entries.has(path) and not @is_for_tests(path) and not for_documents.has(path)
}

spec fn Contents.differs_at(self, path: Text, other: Contents) -> Bool {
  @entries.get(path)?.content != other.entries.get(path)?.content
}

spec fn Contents.is_excused_at(self, path: Text) -> Bool {
  @entries.get(path)?.is_for_tests != false or @paths_for_documents().has(path)
}

spec fn Contents.has_other_difference_at(self, path: Text, other: Contents) -> Bool {
  @differs_at(path, other) and not (@is_excused_at(path) and other.is_excused_at(path))
}

spec fn Contents.has_test_difference_at(self, path: Text, other: Contents) -> Bool {
  @differs_at(path, other)
    and not @has_other_difference_at(path, other)
    and (@is_for_tests(path) or other.is_for_tests(path))
}

// Whether it's a link or a file, and is neither a test file nor a document.
spec fn Contents.has_code_or_data_at(self, path: Text) -> Bool {
  @entries.get(path) is some(entry)
    and entry.content is not :folder
    and not entry.is_for_tests
    and not @has_document_at(path)
}

pub fn Contents.difference_from(self, earlier: Contents) -> Difference {
  // No difference is missed or made up, and none outside the tests and the documents passes for one
  // inside them.
  claim match result {
    :only_tests(paths) => every path: Text {
      not @has_other_difference_at(path, earlier)
        and paths.has(path) == @has_test_difference_at(path, earlier)
    }
    :other(path) => @has_other_difference_at(path, earlier)
  }

  // Whatever is done to the documents, a change to code or data is never hidden.
  claim every path: Text {
    if @has_code_or_data_at(path) or earlier.has_code_or_data_at(path) {
      result is :other(_) or @entries.get(path)?.content == earlier.entries.get(path)?.content
    }
  }

  // A path that is or was a document's is only named if there's no other to name.
  claim if result is :other(named) and (@has_document_at(named) or earlier.has_document_at(named)) {
    every path: Text {
      if @has_other_difference_at(path, earlier) {
        @has_document_at(path) or earlier.has_document_at(path)
      }
    }
  }

  ours = @paths_for_documents()
  theirs = earlier.paths_for_documents()
  var paths = Set<Text>(), last_resort: Text? = none
  all_paths = @entries.keys() + earlier.entries.keys()
  for at, path in all_paths {
    invariant every done: Text {
      paths.has(done) == (all_paths[..at].has(done) and @has_test_difference_at(done, earlier))
    }

    invariant every done: Text {
      if all_paths[..at].has(done) and @has_other_difference_at(done, earlier) {
        last_resort is not none and (@has_document_at(done) or earlier.has_document_at(done))
      }
    }

    invariant if last_resort is some(named) { @has_other_difference_at(named, earlier) }

    if @entries.get(path)?.content == earlier.entries.get(path)?.content { continue }
    if @has_other_at(path, ours) or earlier.has_other_at(path, theirs) {
      if not (@has_document_at(path) or earlier.has_document_at(path)) { return :other(path) }

      // A link or a folder has changed places with a document, so its name would mislead.
      last_resort = path
    } else if @is_for_tests(path) or earlier.is_for_tests(path) {
      paths.add(path)
    }
  }

  if last_resort is some(path) { :other(path) } else { :only_tests(paths) }
}

// The documents that differ, and each folder in which one, or a folder of them, has come or gone.
// Such a folder has a slash after it.
pub fn Contents.documents_revised_since(self, earlier: Contents) -> Set<Text> {
  claim every path: Text {
    if (@has_document_at(path) or earlier.has_document_at(path)) and @differs_at(path, earlier) {
      result.has(path)
    }
  }

  var revised = Set<Text>()
  for path in @paths_for_documents().union(earlier.paths_for_documents()) {
    if @entries.get(path)?.content == earlier.entries.get(path)?.content { continue }
    revised.add(path)
    if not (@has_document_at(path) and earlier.has_document_at(path)) {
      (folder, name) = path.cut_last('/')
      revised.add(if name is none { "/" } else { "{folder}/" })
    }
  }

  revised
}
