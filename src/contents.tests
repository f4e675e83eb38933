import ./project { File, Link, Project }
import ./selection { Selection }

fn file(path: Str, text: Str = "") -> File { File { path, bytes: text.bytes } }

fn sample() -> Project {
  Project {
    folders: ["docs"],
    files: [file("a.py"), file("test_a.py"), file("testing.py"), file("docs/fees.txt")],
    links: [Link { path: "fees", target: "docs/fees.txt" }],
  }
}

fn summed_up(project: Project, name: Str = "client") -> Contents {
  Contents.of(project, name, Selection {}.test_files(project))
}

// It's the same whether the edit is made or undone.
fn difference(change: fn(edit Project)) -> Difference {
  var edited = sample()
  change(edit edited)
  found = summed_up(edited).difference_from(summed_up(sample()))
  expect summed_up(sample()).difference_from(summed_up(edited)) == found
  found
}

fn only_tests(paths: [Text]) -> Difference { :only_tests(Set.of(paths)) }

test "what isn't copied makes no difference, and nor does the order" {
  expect difference(project => project.left_out.push("pipe")) == only_tests([])
  expect difference(project => project.files.reverse()) == only_tests([])
}

test "test files may be edited, added or removed, along with their folders" {
  expect difference(project => project.files[1].bytes.push('#')) == only_tests(["test_a.py"])
  expect difference(project => project.links.push(Link { path: "test_b.py", target: "a.py" }))
    == only_tests(["test_b.py"])
  expect difference(project => {
    project.folders.append(["x", "x/y"])
    project.files.push(file("x/y/test_b.py"))
  }) == only_tests(["x", "x/y", "x/y/test_b.py"])
}

test "any other difference is named" {
  expect difference(project => project.files[0].bytes.push('#')) == :other("a.py")
  expect difference(project => project.files[0].is_executable = true) == :other("a.py")
  expect difference(project => project.links[0].target = "a.py") == :other("fees")
  expect difference(project => project.folders.push("empty")) == :other("empty")
  expect difference(project => {
    project.folders.push("x")
    project.files.append([file("x/test_b.py"), file("x/conftest.py")])
  }) == :other("x/conftest.py")
}

test "a file that becomes a test file, or stops being one, counts as code" {
  expect difference(project => project.files[2].bytes.extend("TestCase")) == :other("testing.py")
}

test "the top folder's name only matters if it's a package" {
  expect summed_up(sample(), "moved").difference_from(summed_up(sample())) == only_tests([])
  package = Project { files: [file("__init__.py")] }
  expect summed_up(package, "moved").difference_from(summed_up(package)) == :other("../moved")
}

test "a new file that's loaded unasked affects its own folder, and those below it" {
  paths: List<Text> = ["a/test_a.py", "a/b/test_b.py", "a/b/__init__.py", "ab/test_c.py"]
  earlier = summed_up(Project { files: paths.map(path => file(path)) })
  (edited, others): (Text, List<Text>) =
    each(("a/__init__.py", paths[..3]), ("a/b/__init__.py", []), ("a/test__init__.py", []))

  expect earlier.with_all_under_new(["__init__.py"], Set.of([edited])) == Set.of(others + [edited])
}
