// Shows an expression with all of its grouping.
fn grouped(expression: Expression) -> Text {
  match expression.form {
    :name(reference) => reference.name.text
    :operate(operator, operands) => "({operator.symbol} {operands.map(x => grouped(x)).join(" ")})"
    :field(record, name) => "{grouped(record)}.{name.text}"
    :call(function, arguments) => "{function.name.text}({arguments.map(x => grouped(x)).join(" ")})"
    :call_value(function, arguments) =>
      "<{grouped(function)}>({arguments.map(x => grouped(x)).join(" ")})"
    :block(statements) => statements.map(x => grouped(x)).join("; ")
    else => "other"
  }
}

fn body(code: Str) -> Text {
  :function(block) = parse("fn f() \{ {code} }")[0].form else panic("it's a function")
  grouped(block)
}

fn refusal(source: Str) -> Text {
  _ = parse(source) catch e { return e.describe("t", source) }
  "accepted"
}

expect body("a - b - c * -d.x") == "(- (- a b) (* c (- d.x)))"
expect body("not a == b and c or d") == "(or (and (not (== a b)) c) d)"
expect body("(a + b) * f[Int](c, d,).x") == "(* (+ a b) f(c d).x)"
expect body("-f(a)(b, c).next() * (g)(d)") == "(* (- <<f(a)>(b c).next>()) <g>(d))"

// From README.md, loosest first. The emitter and the models share the parser's table, so none of
// them would notice a mistake in it.
const levels: List<Text> = ["or", "and", "not", "== != < <= > >=", "++", "+ -", "* / %"]

fn level_of(symbol: Str) -> Size {
  levels.find_where(level => level.words().has(symbol)) else panic("it's an operator")
}

test "every pair of operators groups as README.md says" {
  infixes = levels.filter(level => level != "not").join(" ")
  for x in infixes.words() {
    expect body("-a {x} b") == "({x} (- a) b)"
    expect body("not a {x} b")
      == if level_of(x) > level_of("not") { "(not ({x} a b))" } else { "({x} (not a) b)" }
    for y in infixes.words() {
      expect body("a {x} b {y} c")
        == if level_of(y) > level_of(x) { "({x} a ({y} b c))" } else { "({y} ({x} a b) c)" }
    }
  }
}

test "a line break ends a statement, unless the statement is unfinished" {
  expect body("a\n-b") == "a; (- b)"
  expect body("a\n(b)") == "a; b"
  expect body("f(a)\n(b).c\n(d); f[Int]\n(e)") == "f(a); b.c; d; f; e"
  expect body("a -\nb; c") == "(- a b); c"
}

test "each kind of declaration is read" {
  declarations = parse("""
    record Pair[A, B] \{ first: A, second: Option[B] }
    open fn show[T](value: T) -> Text
    fn show for Pair[A, B](pair: Pair[A, B]) -> Text \{ "pair" }
    fn main() \{}
    """)

  expect declarations.map(each => each.type_parameters.size) == [2, 1, 2, 0]
  expect declarations[0].members[1].written_type is :named(option)
    and option.arguments is [:named(item)]
    and item.name.text == "B"
  expect declarations[1].form is :open_function
  expect declarations[2].form is :case_for(target, _) and target.text == "Pair"
  expect declarations[3].result is none
}

test "a mistake is shown where it is" {
  expect refusal("record box \{}") == "t:1:8: expected a capitalized name, but found `box`"
  expect refusal("fn f for fn(Int)() \{}") == "t:1:10: expected a capitalized name, but found `fn`"
  expect refusal("fn f() \{ fn[T](a: T) \{} }") == "t:1:12: expected `(`, but found `[`"
  expect refusal("fn f() \{ fn(a) \{} }") == "t:1:14: expected `:`, but found `)`"
  expect refusal("fn f() \{ a b }") == "t:1:12: expected a new line, `;` or `}`, but found `b`"
  expect refusal("fn f() \{ g(a b) }") == "t:1:14: expected `,` or `)`, but found `b`"
  expect refusal("fn f() \{\n") == "t:2:1: expected an expression, but found the end of the file"
  expect refusal("fn f() \{ 9223372036854775808 }")
    == "t:1:10: `9223372036854775808` isn't a 64-bit whole number"
}

test "deep nesting is refused, and doesn't overflow the stack" {
  piece = each("(", "\{", "- ", "f(", "if a \{} else ", "A[", "fn() \{")
  expect refusal("fn f() \{ {piece.repeat(5000)}").ends_with("more than 1000 levels deep")
}

test "a deeply nested function type is refused" {
  piece = each("fn(", "fn() -> ")
  expect refusal("fn f(a: {piece.repeat(5000)}").ends_with("more than 1000 levels deep")
}
