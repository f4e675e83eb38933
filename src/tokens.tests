// Shows each statement as its indent and its tokens, with a bar between statements.
fn split(source: Str) -> Text {
  statements(source)
    .map(statement => {
      words = statement.tokens.map(token => token.text(source).utf8_lossy())
      " ".repeat(statement.indent) + words.join(" ")
    })
    .join("|")
}

test split {
  ""                                      => ""
  "if a<=b:\n  x//=2 # a < b\n\n  # y\nz" => "if a <= b :|  x //= 2|z"
  "f(a,\n  b)\nc \\\r\n + d\re"           => "f ( a , b )|c + d|e"
  "1e-5-0xe-1+.5.real"                    => "1e-5 - 0xe - 1 + .5.real"
  "\u{feff}def é(): ..."                  => "def é ( ) : ..."
}

test "a string is one token, whatever is in it" {
  string = each(
    `"a < b # c"`,
    `'it\'s'`,
    `rb'\\'`,
    `""`,
    "'''a\n'b' < c\n'''",
    `"{"`,
    `f"{{"`,
    `f"{a["b-c"] + f'{d["("]}'}"`,
    `f"{a:'>{width}} {b[1:2]}"`,
    `rf"\{a}\{{"`,
    `f"\N{EM DASH}"`,
    "f'''\{a # it's\n}'''",
    `f"{a:#x}"`,
  )
  expect split("x={string}+y") == "x = {string} + y"
}

test "a keyword before a string isn't its prefix" { expect split(`a or"b"`) == `a or "b"` }

test "lines end at LF, CR LF and CR" { expect line_starts("a\nb\r\nc\rd") == [0, 2, 5, 7] }

table Piece | text: Str {
  word      | "a"
  template  | `f"`
  quote     | `"`
  open      | `{`
  close     | `}`
  colon     | ":"
  backslash | `\`
  comment   | "#"
  newline   | "\n"
  number    | "1e"
}

test "the tokens of any input are in order, and inside it" (pieces: List<Piece>, tail: List<u8>) {
  source = concat([pieces.map(piece => piece.text).join(""), tail])
  var end = 0
  for statement in statements(source) {
    for token in statement.tokens {
      expect end <= token.start < token.end <= source.size
      end = token.end
    }
  }
}

test "a comment is ignored wherever it may be, whatever is in it" (pieces: List<Piece>) {
  (before, after) = each(("f(a", ")"), (`f'''{a`, `}'''`), (`f"{(a`, `)}"`), (`f"{a:{b`, `}}"`))
  comment = pieces.filter(piece => piece != :newline).map(piece => piece.text).join("")
  expect split("x = {before} #{comment}\n{after}+y").ends_with(" + y")
}
