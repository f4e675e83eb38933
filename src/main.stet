// break-it FILE
import cli
import io
import ./faults
import ./tokens

// Counts the faults that could be planted in a Python file.
data Options { file: cli.File }

Options is cli.Cli { file as "FILE" }

fn main() -> u8 {
  options = cli.read<Options>("break-it") catch e { return cli.report(e) }
  source = io.read(options.file.path()) catch e { return io.report(2, "break-it: {e}") }
  count = tokens.statements(source).sum(statement => faults.in_statement(source, statement).size)
  Console.print("{count.with_noun("fault", "faults")}")
  0
}
