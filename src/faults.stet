// The faults that can be planted in one statement. Each leaves valid Python valid, since every test
// would "catch" a syntax error.
import ./tokens { Kind, Statement }

// Replaces the bytes of a file from `start` up to `end`.
pub data Fault { start: Size, end: Size, replacement: Text } where start < end

// A comparison of order is reversed, and also has its boundary moved.
table replacements(token: Str) -> List<Text> {
  "<"        => [">=", "<="]
  "<="       => [">", "<"]
  ">"        => ["<=", ">="]
  ">="       => ["<", ">"]
  "=="       => ["!="]
  "!="       => ["=="]
  "+="       => ["-="]
  "-="       => ["+="]
  "*="       => ["/="]
  "/="       => ["*="]
  "and"      => ["or"]
  "or"       => ["and"]
  "True"     => ["False"]
  "False"    => ["True"]
  "break"    => ["continue"]
  "continue" => ["break"]
  else       => []
}

// These symbols mean other things where no operand comes before them, as in `f(*args)`.
table arithmetic_replacement(token: Str) -> Str? {
  "+"  => "-"
  "-"  => "+"
  "*"  => "/"
  "/"  => "*"
  "//" => "*"
  "%"  => "//"
  else => none
}

// Python's keywords, apart from True, False and None, which are operands.
const keywords: List<Text> = [
  "and", "as", "assert", "async", "await", "break", "class", "continue", "def", "del", "elif",
  "else", "except", "finally", "for", "from", "global", "if", "import", "in", "is", "lambda",
  "nonlocal", "not", "or", "pass", "raise", "return", "try", "while", "with", "yield",
]

// A token with its text.
data Word { text: Text, kind: Kind, start: Size, end: Size, depth: Size }

// Returns the source with this fault in it.
pub fn Fault.plant(self, source: [u8]) -> List<u8> {
  require @end <= source.size
  claim result == source[..@start] + @replacement.bytes + source[@end..]

  var planted = copy source[..@start]
  planted.extend(@replacement)
  planted.extend(source[@end..])
  planted
}

// Returns the statement's faults, in the order in which they start.
pub fn in_statement(source: [u8], statement: Statement) -> List<Fault> {
  words = statement.tokens.map(token => Word {
    text: token.text(source).utf8_lossy(),
    kind: token.kind,
    start: token.start,
    end: token.end,
    depth: token.depth,
  })

  if guards_script(words) { return [] }

  var found = in_tokens(words)
  if in_whole(words, found.is_empty()) is some(fault) { found.insert(0, fault) }
  found
}

// Reversing such a test would run a script for real whenever it's imported.
fn guards_script(words: [Word]) -> Bool {
  at = words.find_where(word => word.text == "__name__") else return false
  (at == 1 and words[0].text == "if") or words.any(word => word.text.contains("__main__"))
}

fn replacing(first: Word, last: Word, replacement: Str) -> Fault {
  Fault { start: first.start, end: last.end, replacement }
}

fn in_tokens(words: [Word]) -> List<Fault> {
  var found = List<Fault>()
  var unfinished_fors = List<Size>()  // The depth of each `for` that's still waiting for its `in`.
  for at, word in words {
    before = words.get(at - 1)?.text else ""
    after = words.get(at + 1)?.text else ""
    match word.text {
      // A key in a pattern might become the same as another, which Python refuses.
      _ if words[0].text == "case" and word.depth > 0 and after == ":" => {}
      "for" => unfinished_fors.push(word.depth)
      "in" if unfinished_fors.last() == word.depth => _ = unfinished_fors.pop()
      "in" if before != "not" => found.push(replacing(word, word, "not in"))
      "is" if after == "not" => found.push(replacing(word, words[at + 1], "is"))
      "is" => found.push(replacing(word, word, "is not"))
      // The space after it goes too, or a statement that began with it would be indented.
      "not" if before != "is" and at + 1 < words.size => {
        found.push(Fault { start: word.start, end: words[at + 1].start, replacement: "" })
      }
      else => for replacement in replacements_at(words, at) {
        found.push(replacing(word, word, replacement))
      }
    }
  }

  found
}

fn replacements_at(words: [Word], at: Size) -> List<Text> {
  text = words[at].text
  if words[at].kind is :number {
    next = text.replace("_", "").to_int()?.checked_add(1) else return []
    return ["{next}"]
  }

  if arithmetic_replacement(text) is some(other) and follows_operand(words, at) { return [other] }
  replacements(text)
}

fn follows_operand(words: [Word], at: Size) -> Bool {
  before = words.get(at - 1) else return false
  match before.kind {
    :number | :string => true
    :symbol => before.text is ")" | "]" | "}"
    // `match` and `case` are keywords only at the start of a statement.
    :word => not keywords.has(before.text) and not (at == 1 and before.text is "match" | "case")
  }
}

// Returns a fault in the statement as a whole, so that code with no operators is tried too.
fn in_whole(words: [Word], has_no_other_fault: Bool) -> Fault? {
  if words.any(word => word.text == ";") { return none }
  first = words[0]
  last = words[words.size - 1]
  match first.text {
    "raise" => replacing(first, last, "pass")
    "return" => if words.size > 2
        or (words.size == 2 and has_no_other_fault and last.text != "None") {
      replacing(first, last, "return None")
    } else {
      none
    }
    // `not` can't come before an assignment, as in `if x := f():`.
    "if" | "elif" | "while" if has_no_other_fault and words.get(2)?.text != ":=" => {
      replacing(first, first, "{first.text} not")
    }
    else => if is_call(words) { replacing(first, last, "pass") } else { none }
  }
}

fn is_call(words: [Word]) -> Bool {
  outside_brackets = words.filter(word => word.depth == 0)
  words[words.size - 1].text == ")" and outside_brackets.all(word => match word.kind {
    :word => word.text == "await" or not keywords.has(word.text)
    :symbol => word.text is "." | "(" | ")" | "[" | "]"
    :number | :string => false
  })
}
