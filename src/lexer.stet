// Splits source text into tokens.
import scan
import ./problem { Problem }

// A keyword is a symbol. A type's name begins with a capital, and any other name doesn't.
pub type Kind = name | capitalized | number | text | symbol | end

// For a text literal, `text` is its value, with the escapes decoded.
pub data Token { kind: Kind, text: Text, at: Size, starts_line: Bool }

const word_bytes = ascii_set_where(c => c is 'a'..='z' | 'A'..='Z' | '0'..='9' | '_')
const text_stops = ascii_set("\"\\\n")

const keywords: List<Text> = [
  "and", "else", "false", "fn", "for", "if", "let", "none", "not", "open", "or", "record", "some",
  "true", "var", "while",
]

// A symbol comes before any shorter one that it begins with.
const symbols: List<Text> = [
  "->",
  "==",
  "!=",
  "<=",
  ">=",
  "++",
  "(",
  ")",
  "[",
  "]",
  "\{",
  "}",
  ",",
  ":",
  ";",
  ".",
  "=",
  "<",
  ">",
  "+",
  "-",
  "*",
  "/",
  "%",
]

// The last token is always an `end`.
pub fn tokenize(source: Str) -> List<Token> {
  var input = scan.new(source, scan.Comments { line: "//" }), tokens = List<Token>()
  loop {
    gap_start = input.offset()
    _ = input.skip_to_token()
    at = input.offset()
    starts_line = input.text_since(gap_start).has('\n')
    (kind, text) = read_token(edit input)
    tokens.push(Token { kind, text, at, starts_line })
    if kind is :end { return tokens }
  }
}

fn read_token(edit input: scan.Scanner) -> (Kind, Text) {
  at = input.offset()
  first = input.peek() else return (:end, "")
  if first == '"' { return (:text, read_text(edit input)) }

  word: Text = input.eat_while(word_bytes)
  if first is '0'..='9' { return (:number, word) }
  if first is 'A'..='Z' { return (:capitalized, word) }
  if keywords.has(word) { return (:symbol, word) }
  if not word.is_empty() { return (:name, word) }

  for symbol in symbols {
    if input.eat(symbol) { return (:symbol, symbol) }
  }

  shown = if first is '!'..='~' { "`{first}`" } else { "U+{Int(first).hex(4).upper_ascii()}" }
  fail Problem { at, message: "unexpected character {shown}" }
}

fn read_text(edit input: scan.Scanner) -> Text {
  start = input.offset()
  _ = input.eat("\"")
  var value = ""
  loop {
    value.add(input.eat_until_one_of(text_stops))
    at = input.offset()
    if input.eat("\"") { return value }
    if not input.eat("\\") {
      fail Problem { at: start, message: "this text has no closing quote" }
    }

    value.add(match input.next() {
      some('n') => "\n"
      some('t') => "\t"
      some('"') => "\""
      some('\\') => "\\"
      else => fail Problem { at, message: `the only escapes are \n, \t, \" and \\` }
    })
  }
}

// Returns the literal that stands for this text.
pub fn quote(text: Str) -> Text {
  escaped = text.replace(`\`, `\\`).replace(`"`, `\"`).replace("\n", `\n`).replace("\t", `\t`)
  "\"{escaped}\""
}
