const sample = """
  LIMIT = 1

  class Cart:
  \tsize = 2

  \tasync def total(self, tax=3):
  \t\tdef inner(): x = 4
  # A comment doesn't end a function.
  \t\treturn (
  5)

  def last():
    x = 6
  y = 7
  """

test "a change knows its function and its lines" {
  places = in_file(0, sample).map(change => {
    "{change.function} {change.line} in {change.first_line}-{change.last_line}"
  })

  expect places == [
    "(top level) 1 in 1-1",
    "Cart 4 in 4-4",
    "Cart.total 6 in 6-6",
    "Cart.total.inner 7 in 7-7",
    "Cart.total 9 in 9-10",
    "Cart.total 10 in 9-10",
    "last 13 in 13-13",
    "(top level) 14 in 14-14",
  ]
}

test "an empty file has no changes" { expect in_file(0, "").is_empty() }
