fn summary(source: Str) -> Text {
  tokenize(source).map(token => "{token.kind.name}({token.text})").join(" ")
}

expect summary("") == "end()"

expect summary("if iffy Box 12 // gone")
  == "symbol(if) name(iffy) capitalized(Box) number(12) end()"

expect summary("a<=-b+++c")
  == "name(a) symbol(<=) symbol(-) name(b) symbol(++) symbol(+) name(c) end()"

expect tokenize("a // b\r\n c d").map(token => token.starts_line) == [false, true, false, false]

expect tokenize("a $") fails Problem { at: 2, message: "unexpected character `$`", .. }
expect tokenize("\u{1b}") fails Problem { at: 0, message: "unexpected character U+001B", .. }
expect tokenize("a \"b\n\"") fails Problem { at: 2, message: "this text has no closing quote", .. }
expect tokenize(`"a\q"`) fails Problem { at: 2, .. }

test "any text reads back from its literal" (text: Text) {
  tokens = tokenize(quote(text))
  expect tokens.size == 2 and tokens[0].kind is :text and tokens[0].text == text
}
