import ./tokens

// Returns each faulty version of the source.
fn planted(source: Str) -> List<Text> {
  tokens.statements(source)
    .flat_map(statement => in_statement(source, statement))
    .map(fault => fault.plant(source).utf8_lossy())
}

test "comparisons are reversed, and their boundaries are moved" {
  expect planted("x = a < b") == ["x = a >= b", "x = a <= b"]
  expect planted("x = a <= b") == ["x = a > b", "x = a < b"]
  expect planted("x = a > b") == ["x = a <= b", "x = a >= b"]
  expect planted("x = a >= b") == ["x = a < b", "x = a > b"]
  expect planted("a == b != c") == ["a != b != c", "a == b == c"]
  expect planted("a is b is not c") == ["a is not b is not c", "a is b is c"]
  expect planted("a in b not in c") == ["a not in b not in c", "a in b in c"]
}

test "logic, arithmetic and constants are changed" {
  expect planted("not a and b or c") == ["a and b or c", "not a or b or c", "not a and b and c"]
  expect planted("a + b[i] * f() % 'c'")
    == ["a - b[i] * f() % 'c'", "a + b[i] / f() % 'c'", "a + b[i] * f() // 'c'"]
  expect planted("n -= 1_000") == ["n += 1_000", "n -= 1001"]
  expect planted("x = True") == ["x = False"]
  expect planted("break") == ["continue"]
}

test "statements with no operator are changed as a whole" {
  expect planted("return f(\n  x)") == ["return None"]
  expect planted("return x") == ["return None"]
  expect planted("return True") == ["return False"]
  expect planted("await a.b[c].save(x=y)") == ["pass"]
  expect planted("raise Full") == ["pass"]
  expect planted("if ready: go") == ["if not ready: go"]
}

test "what only looks like an operator is left alone" {
  source = each(
    "x = [a for a in b]",
    "for (a, b) in c:",
    "def f(a, /, *rest, **named) -> T:",
    "x = f(*a, -b), -c",
    "from a import *",
    "from a import (b)",
    "case *a, b:",
    `case {0: a, 1: b}:`,
    "except* Error:",
    "x = 'a < b'  # c + d",
    "x = 1.5, 0x10, 9223372036854775807",
    "@cache(size)",
    "return",
    "return None",
    "f(); g()",
    "while line := read():",
    `if __name__ == "__main__":`,
    `if (__name__ == "__main__"):`,
  )
  expect planted(source) == []
}

test "no spelling of a script's guard is changed" {
  condition = each(
    `__name__ == "__main__"`,
    `'__main__' == __name__`,
    `__name__ != u"__main__"`,
    `__name__ in ("__main__", "builtins")`,
    `sys.argv and __name__ == "__main__"`,
  )
  (before, after) =
    each(("if ", ":"), ("elif (\n", "): run(1)"), ("if not ", ":"), ("is_run = ", ""))
  expect planted(before + condition + after) == []
}

test "another use of a name is changed" {
  expect planted(`if f.__name__ == "main":`) == [`if f.__name__ != "main":`]
  expect planted(`x = name == "__main__"`) == [`x = name != "__main__"`]
}

test "an `in` after a loop's own is a comparison" {
  expect planted("x = [a for a in b if a in c]") == ["x = [a for a in b if a not in c]"]
}

table Piece | text: Str {
  name      | "a"
  less      | "<"
  not_word  | "not"
  is_word   | "is"
  in_word   | "in"
  if_word   | "if"
  returning | "return"
  minus     | "-"
  number    | "9"
  open      | "("
  close     | ")"
  newline   | "\n"
}

test "every fault changes the source, even if that isn't Python" (pieces: List<Piece>) {
  source = pieces.map(piece => piece.text).join(" ")
  expect not planted(source).has(source)
}
