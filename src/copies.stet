// Writes a copy of the project for one run of one test. No copy is used twice, so nothing that a
// test leaves behind can reach another trial.
import file_details
import io
import tasks
import ./changes { Change }
import ./project { File, Link, Project }

// Fills an empty folder with the project, and with the change if there is one.
pub fn fill(top: io.Folder, project: Project, change: Change?) {
  // Each file is written as it was read, except for the one change.
  claim before write_file(_, file, bytes) {
    any index in 0..project.files.size {
      file == project.files[index] and is_copy(bytes, file.bytes, index, change)
    }
  }

  // No file is left out.
  claim if succeeds { project.files.all(file => write_file(_, file, _) returned _) }

  for folder in project.folders { top.make_folders(folder, durable: false) }
  for index, file in project.files {
    // A large project mustn't hold up the other runs, or the deadline.
    if not tasks.yield_now() { fail top.error(file.path, :canceled) }
    if change is some(made) and made.file == index {
      write_file(top, file, made.fault.plant(file.bytes))
    } else {
      write_file(top, file, file.bytes)
    }
  }

  for link in project.links {
    file_details.make_symlink_below(top, link.path, relative_target(link))
  }
}

spec fn is_copy(bytes: [u8], original: [u8], index: Size, change: Change?) -> Bool {
  if change is some(Change { file, fault, .. }) and file == index {
    fault.end <= original.size
      and bytes == original[..fault.start] + fault.replacement.bytes + original[fault.end..]
  } else {
    bytes == original
  }
}

fn write_file(top: io.Folder, file: File, bytes: [u8]) {
  created = top.create_new(file.path, none, mode: if file.is_executable { 0o755 } else { 0o644 })
  created.add(bytes)
  created.close()
}

// A link that had an absolute target mustn't lead back to the original.
fn relative_target(link: Link) -> Text {
  target = ("../".repeat(link.path.count("/")) + link.target).trim_suffix("/")
  if target.is_empty() { "." } else { target }
}
