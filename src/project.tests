import file_details
import io
import system { FakeDisk }

with Fs, Disk, FileInfo, FileControl = FakeDisk.new()

fn write(paths: [Str]) {
  for path in paths { Fs.files["client/{path}"] = path.bytes }
}

test "files are read with their folders, and programs stay executable" {
  write(["a.py", "bin/run"])
  io.make_folders("client/empty")
  file_details.chmod("client/bin/run", 0o755)
  expect read("client") == Project {
    folders: ["bin", "empty"],
    files: [
      File { path: "a.py", bytes: "a.py".bytes },
      File { path: "bin/run", bytes: "bin/run".bytes, is_executable: true },
    ],
  }
}

test "caches, history and virtual environments are skipped" {
  write(["a.py", ".git/HEAD", "b/__pycache__/a.pyc", "env/pyvenv.cfg", "env/lib/c.py"])
  expect read("client")
    == Project { folders: ["b"], files: [File { path: "a.py", bytes: "a.py".bytes }] }
}

test "a link is kept only if it stays inside the project" {
  write(["data/a.csv"])
  Fs.files["outside"] = []
  file_details.make_symlink("a.csv", "client/data/near")
  file_details.make_symlink("../outside", "client/far")
  file_details.make_symlink("circle", "client/circle")
  file_details.make_symlink("data/a.csv/b", "client/through_a_file")
  project = read("client")
  expect project.links == [Link { path: "data/near", target: "data/a.csv" }]
  expect project.left_out == ["circle", "far", "through_a_file"]
}

test "a missing project is a failure" {
  expect read("client") fails io.Error { reason: :missing, .. }
}
