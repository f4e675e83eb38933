import file_details
import io
import system { FakeDisk }
import ./changes
import ./project { File, Link, Project }

with Fs, Disk, FileInfo, FileControl = FakeDisk.new()

fn sample() -> Project {
  Project {
    folders: ["app", "empty"],
    files: [
      File { path: "app/a.py", bytes: "x = a < b\ny = a < b\n".bytes },
      File { path: "b.py", bytes: "x = a < b\n".bytes, is_executable: true },
    ],
    links: [
      Link { path: "app/b.py", target: "b.py" },
      Link { path: "app/up", target: "" },
      Link { path: "here", target: "" },
    ],
  }
}

test "a copy with no change reads back as the project" {
  fill(io.Folder.open_or_create("copy"), sample(), none)
  expect project.read("copy") == sample()
  expect file_details.link_target("copy/app/b.py") == "../b.py".bytes
}

test "a copy with a change differs in just that place" {
  change = changes.in_file(0, sample().files[0].bytes)[2]
  fill(io.Folder.open_or_create("copy"), sample(), change)
  var expected = sample()
  expected.files[0].bytes = "x = a < b\ny = a >= b\n".bytes
  expect project.read("copy") == expected
}

test "a full disk is a failure, and not a short file" {
  top = io.Folder.open_or_create("copy")
  Fs.free_bytes = 5
  expect fill(top, sample(), none) fails io.Error { reason: :full, .. }
}

test "the work folder is removed, with whatever a run had no time to remove" {
  with_work_folder(folder => io.make_folders("{folder}/run/copy"))
  expect not io.exists(home())
}
