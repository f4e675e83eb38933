import ./project { File, Link, Project }
import ./selection { Selection }

fn file(path: Str, text: Str = "") -> File { File { path, bytes: text.bytes } }

fn sample() -> Project {
  Project {
    folders: ["docs"],
    files: [
      file("a.py"),
      file("test_a.py"),
      file("testing.py"),
      file("docs/fees.txt"),
      file("README.md"),
    ],
    links: [Link { path: "fees", target: "docs/fees.txt" }],
  }
}

fn summed_up(project: Project, name: Str = "client") -> Contents {
  Contents.of(project, name, Selection {}.test_files(project))
}

// It's the same whether the edit is made or undone.
fn difference(change: fn(edit Project)) -> Difference {
  var edited = sample()
  change(edit edited)
  found = summed_up(edited).difference_from(summed_up(sample()))
  expect summed_up(sample()).difference_from(summed_up(edited)) == found
  found
}

fn only_tests(paths: [Text]) -> Difference { :only_tests(Set.of(paths)) }

test "what isn't copied makes no difference, and nor does the order" {
  expect difference(project => project.left_out.push("pipe")) == only_tests([])
  expect difference(project => project.files.reverse()) == only_tests([])
}

test "test files may be edited, added or removed, along with their folders" {
  expect difference(project => project.files[1].bytes.push('#')) == only_tests(["test_a.py"])
  expect difference(project => project.links.push(Link { path: "test_b.py", target: "a.py" }))
    == only_tests(["test_b.py"])
  expect difference(project => {
    project.folders.append(["x", "x/y"])
    project.files.push(file("x/y/test_b.py"))
  }) == only_tests(["x", "x/y", "x/y/test_b.py"])
}

test "any other difference is named" {
  expect difference(project => project.files[0].bytes.push('#')) == :other("a.py")
  expect difference(project => project.files[0].is_executable = true) == :other("a.py")
  expect difference(project => project.links[0].target = "a.py") == :other("fees")
  expect difference(project => project.folders.push("empty")) == :other("empty")
  expect difference(project => {
    project.folders.push("x")
    project.files.append([file("x/test_b.py"), file("x/conftest.py")])
  }) == :other("x/conftest.py")
}

test "documents may be edited, added or removed, along with their folders" {
  name = each("a.md", "a.rst", ".a.py.swp", "a.py~", "test_a.py~", ".md", "~")
  expect difference(project => project.files.push(file(name))) == only_tests([])
  expect difference(project => {
    project.files[4].bytes.push('#')
    project.files[4].is_executable = true
    project.folders.append(["x", "x/y"])
    project.files.push(file("x/y/{name}"))
  }) == only_tests([])
}

test "a name that's only like a document's is named" {
  name = each("a.MD", "a.md.py", "amd", "a.swo", "~a", "a.markdown")
  expect difference(project => project.files.push(file(name))) == :other(name)
}

test "a link or a folder isn't a document" {
  expect difference(project => project.links.push(Link { path: "a.md", target: "README.md" }))
    == :other("a.md")
  expect difference(project => project.folders.push("a.md")) == :other("a.md")
  expect difference(project => {
    project.folders.push("a.md")
    project.files.push(file("a.md/notes"))
  }) == :other("a.md/notes")
}

test "a document doesn't hide what comes with it, and isn't named" {
  (name, expected): (Text, Difference) =
    each(("x/notes.txt", :other("x/notes.txt")), ("x/test_b.py", only_tests(["x", "x/test_b.py"])))
  expect difference(project => {
    project.files[4].bytes.push('#')
    project.folders.push("x")
    project.files.append([file("x/a.md"), file(name)])
  }) == expected

  expect difference(project => {
    project.folders.append(["x", "x/empty"])
    project.files.push(file("x/a.md"))
  }) == :other("x/empty")
}

test "a link that changes places with a document is named only if nothing else can be" {
  (folders, named): (List<Text>, Text) = each(([], "README.md"), (["empty"], "empty"))
  expect difference(project => {
    _ = project.files.pop()
    project.links.push(Link { path: "README.md", target: "a.py" })
    project.folders.extend(folders)
  }) == :other(named)
}

test "a folder of documents may change places with a document" {
  expect difference(project => {
    project.files[4].path = "README.md/a.md"
    project.folders.push("README.md")
  }) == only_tests([])
}

test "a file that becomes a test file, or stops being one, counts as code" {
  expect difference(project => project.files[2].bytes.extend("TestCase")) == :other("testing.py")
}

test "the top folder's name only matters if it's a package" {
  expect summed_up(sample(), "moved").difference_from(summed_up(sample())) == only_tests([])
  package = Project { files: [file("__init__.py")] }
  expect summed_up(package, "moved").difference_from(summed_up(package)) == :other("../moved")
}

test "a new file that's loaded unasked affects its own folder, and those below it" {
  paths: List<Text> = ["a/test_a.py", "a/b/test_b.py", "a/b/__init__.py", "ab/test_c.py"]
  earlier = summed_up(Project { files: paths.map(path => file(path)) })
  (edited, others): (Text, List<Text>) =
    each(("a/__init__.py", paths[..3]), ("a/b/__init__.py", []), ("a/test__init__.py", []))

  expect earlier.with_all_under_new(["__init__.py"], Set.of([edited])) == Set.of(others + [edited])
}

fn revised(change: fn(edit Project)) -> List<Text> {
  var edited = sample()
  change(edit edited)
  found = summed_up(edited).documents_revised_since(summed_up(sample()))
  expect summed_up(sample()).documents_revised_since(summed_up(edited)) == found
  found.keys().sorted()
}

test "a document that comes or goes revises its folder too, but one that's edited doesn't" {
  expect revised(project => project.files[1].bytes.push('#')) == []
  expect revised(project => project.files[4].bytes.push('#')) == ["README.md"]
  expect revised(project => project.files.push(file("a.md"))) == ["/", "a.md"]
  expect revised(project => {
    project.folders.push("docs/x")
    project.files.push(file("docs/x/a.md"))
  }) == ["docs/", "docs/x", "docs/x/", "docs/x/a.md"]
}
