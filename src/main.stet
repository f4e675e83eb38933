// break-it FILE
import cli
import io
import ./tokens

// Counts the statements in a Python file.
data Options { file: cli.File }

Options is cli.Cli { file as "FILE" }

fn main() -> u8 {
  options = cli.read<Options>("break-it") catch e { return cli.report(e) }
  source = io.read(options.file.path()) catch e { return io.report(2, "break-it: {e}") }
  Console.print("{tokens.statements(source).size.with_noun("statement", "statements")}")
  0
}
