// Finds the changes to try in a file: each fault, with its place and the function that it's in.
import ./faults { Fault }
import ./tokens { Statement }

// `file` is a position in the project's list of files. Lines count from 1.
pub data Line { file: Size, number: Size }

pub data Change {
  file: Size,
  fault: Fault,
  function: Text,
  line: Size,
  // The lines of the whole statement. Python may run a part of one without reporting that part's
  // line, so a test that runs any of these reaches the change.
  first_line: Size,
  last_line: Size,
}

pub const top_level = "(top level)"

// A function or a class whose body is still open.
data Scope { name: Text, indent: Size }

// Returns the changes in the order of the source.
pub fn in_file(file: Size, source: [u8]) -> List<Change> {
  claim every change in result { change.file == file }

  starts = tokens.line_starts(source)
  var found = List<Change>(), scopes = List<Scope>()
  for statement in tokens.statements(source) {
    scopes.retain(scope => scope.indent < statement.indent)
    if defined_name(source, statement) is some(name) {
      scopes.push(Scope { name, indent: statement.indent })
    }

    function = if scopes.is_empty() { top_level } else { scopes.map(scope => scope.name).join(".") }
    first_line = line_at(starts, statement.tokens[0].start)
    last_line = line_at(starts, statement.tokens[statement.tokens.size - 1].end - 1)
    for fault in faults.in_statement(source, statement) {
      line = line_at(starts, fault.start)
      found.push(Change { file, fault, function, line, first_line, last_line })
    }
  }

  found
}

fn line_at(line_starts: [Size], offset: Size) -> Size {
  line_starts.partition_point(start => start <= offset)
}

fn defined_name(source: [u8], statement: Statement) -> Text? {
  match statement.tokens.first_items(3).map(token => token.text(source).utf8_lossy()) {
    ["def" | "class", name, ..] | ["async", "def", name] => name
    else => none
  }
}
