// Writes a copy of the project for one run of one test. No copy is used twice, so nothing that a
// test leaves behind can reach another trial.
import backoff
import file_changes
import file_details
import io
import tasks
import ./changes { Change }
import ./messages
import ./project { File, Link, Project }

// The only place where this program may write. It isn't all of the temporary folder, since the
// client's project and its interpreter may be there too.
pub fn home() -> Path { "{io.temp_folder()}/break-it" }

// Lends `work` a folder of this command's own, inside `home`, which other commands may be using.
pub fn with_work_folder<T: Owned, E>(work: fn(Path) -> T fails E | io.Error) -> T {
  // Another command may remove `home` while that's still empty.
  folder = backoff.retry_any_failure(() => make_work_folder(), first_delay: 10ms)
  result = work(folder) catch e {
    remove_work_folder(folder)
    fail e
  }

  remove_work_folder(folder)
  result
}

// The name is short, since tests make sockets below it, whose paths have at most 107 bytes.
fn make_work_folder() -> Path {
  folder: Path = "{home()}/{Random.below(36.pow(6)).to_radix(36, 6)}"
  for path in [home(), folder] { io.make_private_folders(path, durable: false) }
  folder
}

// A run that was interrupted may have had no time to remove its own folder.
fn remove_work_folder(folder: Path) {
  as_cleanup(() => {
    io.remove_tree(folder, durable: false)
    _ = io.remove_folder_if_empty(home(), durable: false)
  }) catch e {
    messages.say("couldn't remove the copies: {e}")
  }
}

// The new folder is removed afterward, even if the task is canceled.
pub fn with_folder_in<T: Owned, E>(parent: Path, work: fn(Path) -> T fails E | io.Error) -> T {
  file_changes.with_temp_folder_in(parent, (name, _) => work("{parent}/{name}"))
}

// Fills an empty folder with the project, and with the change if there is one.
pub fn fill(top: io.Folder, project: Project, change: Change?) {
  // Each file is written as it was read, except for the one change.
  claim before write_file(_, file, bytes) {
    any index in 0..project.files.size {
      file == project.files[index] and is_copy(bytes, file.bytes, index, change)
    }
  }

  // No file is left out.
  claim if succeeds { project.files.all(file => write_file(_, file, _) returned _) }

  for folder in project.folders { top.make_folders(folder, durable: false) }
  for index, file in project.files {
    // A large project mustn't hold up the other runs, or the deadline.
    if not tasks.yield_now() { fail top.error(file.path, :canceled) }
    if change is some(made) and made.file == index {
      write_file(top, file, made.fault.plant(file.bytes))
    } else {
      write_file(top, file, file.bytes)
    }
  }

  for link in project.links {
    file_details.make_symlink_below(top, link.path, relative_target(link))
  }
}

spec fn is_copy(bytes: [u8], original: [u8], index: Size, change: Change?) -> Bool {
  if change is some(Change { file, fault, .. }) and file == index {
    fault.end <= original.size
      and bytes == original[..fault.start] + fault.replacement.bytes + original[fault.end..]
  } else {
    bytes == original
  }
}

fn write_file(top: io.Folder, file: File, bytes: [u8]) {
  claim before io.Folder.create_new(_, path, _, _) { path == file.path }
  claim before io.File.add(_, added) { added == bytes and io.File.add never called }
  claim if succeeds { io.File.add returned _ }

  created = top.create_new(file.path, none, mode: if file.is_executable { 0o755 } else { 0o644 })
  created.add(bytes)
  created.close()
}

// A link that had an absolute target mustn't lead back to the original.
fn relative_target(link: Link) -> Text {
  target = ("../".repeat(link.path.count("/")) + link.target).trim_suffix("/")
  if target.is_empty() { "." } else { target }
}
