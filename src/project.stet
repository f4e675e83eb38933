// Reads the client's project into memory, once. Every copy is made from that, so an edit that
// someone saves meanwhile can't become a second change in a trial.
import file_details
import io
import system

// All paths are relative to the project's top folder.
pub data File { path: Text, bytes: List<u8>, is_executable: Bool = false }
pub data Link { path: Text, target: Text }

pub data Project {
  folders: List<Text> = [],
  files: List<File> = [],
  links: List<Link> = [],
  // Pipes, sockets, and links that lead out of the project, through which a test could write.
  left_out: List<Text> = [],
}

// Compiled files would hide a change, and the rest are large and no part of the code.
const skipped_names: List<Text> = [
  "__pycache__", ".git", ".hg", ".svn", ".tox", ".nox", ".mypy_cache", ".pytest_cache",
  ".ruff_cache", "node_modules",
]

pub fn read(root: Path) -> Project {
  claim never uses files except [files.read]

  top = io.Folder.open_to_read(root)
  var project = Project {}
  for entry in top.walk(enter: path => not is_skipped(top, path)) {
    path = entry.name
    if is_skipped(top, path) { continue }
    match entry.stat.kind {
      :folder => project.folders.push(path)
      :file => project.files.push(read_file(top, path))
      :link if link_target(root, path) is some(target) => project.links.push(Link { path, target })
      else => project.left_out.push(path)
    }
  }

  project
}

fn is_skipped(top: io.Folder, path: Str) -> Bool {
  if skipped_names.has(file_name(path)) { return true }
  top.stat(path)?.kind is some(:folder) and is_python_environment(top, path)
}

fn is_python_environment(top: io.Folder, folder: Str) -> Bool {
  top.exists("{folder}/pyvenv.cfg") or top.exists("{folder}/conda-meta")
}

fn read_file(top: io.Folder, path: Str) -> File {
  file = top.open(path)
  mode = file_details.metadata_of(file).mode
  File { path, bytes: file.read_all(), is_executable: (mode & 0o100) != 0 }
}

// Returns none unless the link leads to a place inside the project.
fn link_target(root: Path, path: Str) -> Text? {
  file_details.resolve_inside_text(root, path, :follow) catch io.Error {
    reason: :denied | :invalid | :missing | :not_folder,
    ..,
  } {
    return none
  }
}

pub fn file_name(path: Str) -> Str {
  (before, after) = path.cut_last('/')
  after else before
}
