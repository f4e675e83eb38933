// Splits Python source into statements and tokens. It works on bytes, so a file may be in any
// encoding that extends ASCII, and it accepts any input, since only Python can say what's valid.

pub type Kind = word | number | string | symbol

// `depth` counts the brackets around the token. A bracket isn't inside itself.
pub data Token { kind: Kind, start: Size, end: Size, depth: Size }

// What Python calls a logical line. It may go on over several lines of the file.
pub data Statement { indent: Size, tokens: List<Token> } where tokens.size > 0

const byte_order_mark: [u8] = [0xef, 0xbb, 0xbf]
const line_breaks = ascii_set("\r\n")

// Longer symbols come before those that they start with.
const long_symbols: List<Text> = [
  "**=", "//=", ">>=", "<<=", "...", "**", "//", ">>", "<<", "<=", ">=", "==", "!=", "->", ":=",
  "+=", "-=", "*=", "/=", "%=", "&=", "|=", "^=", "@=",
]

// The prefixes of the strings that have code between braces.
const template_prefixes: List<Text> = ["f", "fr", "rf", "t", "tr", "rt"]
const plain_prefixes: List<Text> = ["r", "b", "u", "br", "rb"]

pub fn Token.text(self, source: [u8]) -> [u8] { source[@start..@end] }

pub fn statements(source: [u8]) -> List<Statement> {
  var found = List<Statement>(), tokens = List<Token>()
  var at = if source.starts_with(byte_order_mark) { byte_order_mark.size } else { 0 }
  var line_start = at, indent = 0, depth = 0
  while at < source.size {
    match source[at] {
      ' ' | '\t' => at += 1
      '#' => at += source[at..].find_in(line_breaks) else (source.size - at)
      '\\' => at = escape_end(source, at)
      // A form feed starts the indent again.
      0x0c => {
        at += 1
        line_start = at
      }
      '\r' | '\n' => {
        at += 1
        line_start = at
        if depth == 0 and not tokens.is_empty() {
          found.push(Statement { indent, tokens: replace(edit tokens, []) })
        }
      }
      else => {
        if tokens.is_empty() { indent = at - line_start }
        (kind, end) = scan_token(source, at)
        if source[at] is ')' | ']' | '}' and depth > 0 { depth -= 1 }
        tokens.push(Token { kind, start: at, end, depth })
        if source[at] is '(' | '[' | '{' { depth += 1 }
        at = end
      }
    }
  }

  if not tokens.is_empty() { found.push(Statement { indent, tokens }) }
  found
}

// Returns the offset at which each line starts. Python ends a line at LF, CR LF or a lone CR.
pub fn line_starts(source: [u8]) -> List<Size> {
  var starts: List<Size> = [0]
  for at, byte in source {
    if byte == '\n' or (byte == '\r' and source.get(at + 1) != '\n') { starts.push(at + 1) }
  }

  starts
}

fn is_word_byte(byte: u8) -> Bool {
  byte.is_letter() or byte.is_digit() or byte == '_' or byte > 127
}

// Returns the kind of the token that starts at `start`, and where it ends.
fn scan_token(source: [u8], start: Size) -> (Kind, Size) {
  if string_opening(source, start) is some((quote_at, is_template)) {
    return (:string, string_end(source, quote_at, is_template))
  }

  rest = source[start..]
  if rest[0].is_digit() or (rest[0] == '.' and rest.get(1) is some('0'..='9')) {
    return (:number, start + number_size(rest))
  }

  if is_word_byte(rest[0]) { return (:word, start + word_size(rest)) }
  (:symbol, start + (long_symbols.first_where(symbol => rest.starts_with(symbol))?.size else 1))
}

fn word_size(rest: [u8]) -> Size {
  rest.find_where(byte => not is_word_byte(byte)) else rest.size
}

fn number_size(rest: [u8]) -> Size {
  is_hex = rest.get(1) is some('x' | 'X')
  for at in 1..rest.size {
    is_exponent_sign = rest[at] is '+' | '-' and rest[at - 1] is 'e' | 'E' and not is_hex
    if not (is_word_byte(rest[at]) or rest[at] == '.' or is_exponent_sign) { return at }
  }

  rest.size
}

// Returns where the backslash at `at` and the character that it escapes end.
fn escape_end(source: [u8], at: Size) -> Size {
  min(at + if source[at + 1..].starts_with("\r\n") { 3 } else { 2 }, source.size)
}

// If a string starts here, returns where its opening quote is, and whether it's a template.
fn string_opening(source: [u8], start: Size) -> (Size, Bool)? {
  quote_at = start + word_size(source[start..])
  if source.get(quote_at) is not some('"' | '\'') { return none }
  prefix = source[start..quote_at].lower_ascii()
  if template_prefixes.any(known => known.bytes == prefix) { return (quote_at, true) }
  if prefix.is_empty() or plain_prefixes.any(known => known.bytes == prefix) {
    return (quote_at, false)
  }

  none
}

// What a position in a string is inside. Since Python 3.12, the code in a template can have strings
// with the template's own quotes, so finding its end takes a stack of these.
type Nesting = text(quotes: List<u8>, is_template: Bool) | code | format

fn open_string(edit nestings: List<Nesting>, source: [u8], at: Size, is_template: Bool) -> Size {
  quote = source[at]
  count = if source[at..].starts_with([quote; 3]) { 3 } else { 1 }
  nestings.push(:text(List.filled(count, quote), is_template))
  at + count
}

fn string_end(source: [u8], quote_at: Size, is_template: Bool) -> Size {
  var nestings = List<Nesting>()
  var at = open_string(edit nestings, source, quote_at, is_template)
  while at < source.size and nestings.last() is some(nesting) {
    rest = source[at..]
    match nesting {
      :text(quotes, has_code) => if rest.starts_with(quotes) {
        at += quotes.size
        _ = nestings.pop()
      } else if rest[0] == '\\' and rest.get(1) != '{' {
        at = escape_end(source, at)
      } else if rest.starts_with(`{{`) {
        at += 2
      } else {
        if has_code and rest[0] == '{' { nestings.push(:code) }
        at += 1
      }
      :code if rest[0] == '#' => at += rest.find_in(line_breaks) else rest.size
      :code => if string_opening(source, at) is some((inner_at, has_code)) {
        at = open_string(edit nestings, source, inner_at, has_code)
      } else {
        is_outermost = nestings[nestings.size - 2] is not :code
        match rest[0] {
          '(' | '[' | '{' => nestings.push(:code)
          ')' | ']' | '}' => _ = nestings.pop()
          ':' if is_outermost => nestings[nestings.size - 1] = :format
          else => {}
        }

        at += max(word_size(rest), 1)
      }
      :format => {
        if rest[0] == '{' { nestings.push(:code) }
        if rest[0] == '}' { _ = nestings.pop() }
        at += 1
      }
    }
  }

  at
}
