import ./project { File, Link, Project }

test "an ending is mentioned by code, a script or a link, but not by a document or .gitignore" {
  (path, is_mentioned): (Text, Bool) =
    each(("a.py", true), ("run.sh", true), ("a.py~", false), ("docs/.gitignore", false))
  client = Project { files: [File { path, bytes: "cat docs/*.md".bytes }] }
  expect is_any_ending_mentioned(["a.rst", "a.md"], client) == is_mentioned
  expect not is_any_ending_mentioned(["a.rst", "/"], client)
  expect is_any_ending_mentioned(["a~"], Project { links: [Link { path, target: "a~" }] })
}
