import ./parser

const library = """
  record Pair[A, B] \{ first: A, second: B }
  fn pair[A, B](first: A, second: B) -> Pair[A, B] \{ Pair(first: first, second: second) }
  fn half[T](both: Pair[T, T]) -> T \{ both.first }
  fn is_some[T](option: Option[T]) -> Bool \{ if let x = option \{ true } else \{ false } }
  fn double(n: Int) -> Int \{ n * 2 }
  open fn show[T](value: T) -> Text
  fn id[T](value: T) -> T \{ value }
  fn apply[A, B](a: A, f: fn(A) -> B) -> B \{ f(a) }
  fn maybe[A, B](a: A, f: Option[fn(A) -> B]) -> Option[B] \{ none }
  fn flip[A, B](f: fn(A) -> B, a: A) -> B \{ f(a) }
  fn shower[T]() -> fn(T) -> Text \{ show }
  fn maker[T]() -> fn() -> Option[T] \{ nothing }
  fn choose[T](a: T, b: T) -> T \{ a }
  fn mix[A, B, C](f: fn(Pair[Int, A], Pair[B, Bool]) -> C) -> Pair[A, B] \{ mix(f) }
  fn nothing[T]() -> Option[T] \{ none }
  fn or_else[T](option: Option[T], other: T) -> T \{ if let x = option \{ x } else \{ other } }
  """

// Returns the type of the last variable that this body declares, or why the body is refused.
fn outcome(body: Str) -> Text {
  program = check(parser.parse("fn f[T](t: T) \{ {body} } {library}")) catch e { return e.message }
  function = program.definitions[signatures.id_of_declaration(0)]
  variable = function.uses.last_where(use => not use.name.is_empty()) else panic("there's t")
  program.show(variable.term, function.type_parameters)
}

test "type arguments are inferred from the arguments, or from the type that's needed" {
  expect outcome("let x = pair(t, some(1))") == "Pair[T, Option[Int]]"
  expect outcome("let x = pair(1, t).second") == "T"
  expect outcome("let x: Pair[Option[T], Int] = pair(nothing(), 1)") == "Pair[Option[T], Int]"
  expect outcome("let x = or_else[Bool](none, true)") == "Bool"
  expect outcome("let x = if true \{ some(t) } else \{ none }") == "Option[T]"
  expect outcome("let x = nothing()") == "can't infer `T`, so write `nothing[...]`"
  expect outcome("let x = none") == "say which type this is, as in `none[Int]`"
}

test "a generic body has to work for every type" {
  expect outcome("let x = t + 1") == "expected `Int`, but this is `T`"
  expect outcome("let x = t == t") == "expected `Int` or `Bool` or `Text`, but this is `T`"
  expect outcome("let x = t.first") == "`T` has no field `first`"
  expect outcome("let x = T()") == "`T` isn't a record"
}

test "types have to agree" {
  expect outcome("let x = or_else(some(1), true)") == "expected `Int`, but this is `Bool`"
  expect outcome("let x = or_else(1, 1)") == "expected `Option[T]`, but this is `Int`"
  expect outcome("let x: Int = pair(1, 1)") == "expected `Int`, but this is `Pair[Int, Int]`"
  expect outcome("let x = if true \{ 1 }") == "expected `Int`, but this is `Unit`"
  expect outcome("let x = 1 == true") == "expected `Int`, but this is `Bool`"
  expect outcome("1; print(to_text(1))") == "expected `Unit`, but this is `Int`"
  expect outcome("while 1 \{}") == "expected `Bool`, but this is `Int`"
  expect outcome("if let x = 1 \{}") == "expected an `Option`, but this is `Int`"
}

test "a missing else is blamed on the block before it, and an empty one on itself" {
  (rest, column) = each(("", 25), (" else \{}", 36))
  source = "fn f() -> Int \{ if true \{ 1 }{rest} }"
  expect check(parser.parse(source)) fails Problem { at, message, .. }
    and at + 1 == column
    and message == "expected `Int`, but this is `Unit`"
}

test "calls and records have to be complete" {
  expect outcome("pair(1)") == "`pair` takes 2 arguments, not 1"
  expect outcome("print()") == "`print` takes 1 argument, not 0"
  expect outcome("pair[Int](1, 2)") == "`pair` takes 2 type arguments, not 1"
  expect outcome("pair[Int](1)") == "`pair` takes 2 arguments, not 1"
  expect outcome("print[Int]()") == "`print` takes 0 type arguments, not 1"
  expect outcome("Pair(second: 1, first: 2)")
    == "`Pair` needs the fields (first, second), in that order"
  expect outcome("Int()") == "`Int` isn't a record"
}

test "a variable lasts to the end of its block, and only a var changes" {
  expect outcome("let t = 1; let x = t") == "Int"
  expect outcome("\{ let t = 1 }; let x = t") == "T"
  expect outcome("if let y = some(1) \{} else \{ let x = y }") == "there's no variable called `y`"
  expect outcome("let x = 1; x = 2") == "`x` isn't a `var`"
  expect outcome("var x = 1; x = t") == "expected `Int`, but this is `T`"
}

test "a body can't make the checker run away" {
  expect outcome("let t = pair(t, t); ".repeat(60)) == "this needs a type of over 1000 names"
  expect outcome("let x = 1" + " + 1".repeat(2000)) == "this is nested more than 1000 levels deep"
}

// Each call asks its argument for a type that's twice the size of its own.
test "nested calls can't make the type that's needed run away" {
  expect outcome("let x: Int = {"half(".repeat(12)}1{")".repeat(12)}")
    == "this needs a type of over 1000 names"
}

test "a result or an argument can have just as many names as the limit" {
  (last, expected) = each(("Int", "Int"), ("Option[Int]", "this needs a type of over 1000 names"))
  item = "{"Pair[Int, ".repeat(499)}{last}{"]".repeat(499)}"  // 999 or 1,000 names
  call = each("nothing[{item}]()", "is_some[{item}](none)")
  expect outcome("let x = {call}; let y = 1") == expected
}

test "a message writes a function type as the source does" {
  written = each("fn()", "fn(T, Int) -> Bool", "fn(fn(T)) -> fn() -> Option[fn(Text)]")
  expect outcome("let x: {written} = 1") == "expected `{written}`, but this is `Int`"
  expect outcome("let x: Option[fn(T) -> Unit] = none[fn(T)]") == "Option[fn(T)]"
}

test "any function's name is a value" {
  expect outcome("let x = double") == "fn(Int) -> Int"
  expect outcome("let x = pair(print, to_text)") == "Pair[fn(Text), fn(Int) -> Text]"
  expect outcome("let x = half[T]") == "fn(Pair[T, T]) -> T"
  expect outcome("let x: fn() -> Option[T] = nothing") == "fn() -> Option[T]"
  expect outcome("let x = half") == "can't infer `T`, so write `half[...]`"
  expect outcome("let x = print[Int]") == "`print` takes 0 type arguments, not 1"
  expect outcome("double = double") == "there's no variable called `double`"
  expect outcome("let x = double {each("==", "!=")} double")
    == "expected `Int` or `Bool` or `Text`, but this is `fn(Int) -> Int`"
}

test "only a function can be called, with just its parameters" {
  expect outcome("let x = pair(t, to_text).second(1)") == "Text"
  expect outcome("let g = double; g()") == "`fn(Int) -> Int` takes 1 argument, not 0"
  expect outcome("let g = double; g(t)") == "expected `Int`, but this is `T`"
  expect outcome("t(1)") == "expected a function, but this is `T`"
  expect outcome("double(1)(2)") == "expected a function, but this is `Int`"
  expect outcome("missing(1)") == "`missing` isn't defined"
}

test "a variable always hides a function as a value, but in a call only if it's a function" {
  expect outcome("let double = t; let x = double") == "T"
  expect outcome("let double = t; let x = double(1)") == "Int"
  expect outcome("let double = to_text; let x = double(1)") == "Text"
  expect outcome("let double = to_text; let double = t; let x = double(1)") == "Int"
  expect outcome("let print = double; let x = print(1)") == "Int"
  expect outcome("let double = t; (double)(1)") == "expected a function, but this is `T`"
  expect outcome("let half = t; let x = half[T]") == "`half` takes 0 type arguments, not 1"
}

test "type arguments are inferred from as much of the needed type as is known" {
  function = each("show", "id(show)", "if true \{ show } else \{ show }", "shower()")
  expect outcome("let x = apply(t, {function})") == "Text"
  expect outcome("let x = maybe(t, some({function}))") == "Option[Text]"
}

test "what's known of a needed type is put together from all of its parts" {
  expect outcome("let x = apply(some(t), id)") == "Option[T]"
  expect outcome("let x: Int = flip(id, 1)") == "Int"
  expect outcome("let x = mix(choose)") == "Pair[Bool, Int]"
  expect outcome("let x: Option[T] = maker()()") == "Option[T]"
}

test "where too little is known, the message asks for type arguments" {
  expect outcome("let x = flip(show, 1)") == "can't infer `T`, so write `show[...]`"
  expect outcome("let x = apply(1, half)") == "can't infer `T`, so write `half[...]`"
  expect outcome("let x = maybe(1, none)") == "say which type this is, as in `none[Int]`"
}

test "a function has to fit the part of the needed type that's known" {
  function = each("double", "id(double)", "\{ double }")
  expect outcome("let x = apply(t, {function})")
    == "expected `fn(T) -> B`, but this is `fn(Int) -> Int`"
  expect outcome("let x = apply(1, choose[Int])")
    == "expected `fn(Int) -> B`, but this is `fn(Int, Int) -> Int`"
  expect outcome("let x = apply(1, nothing[Int])")
    == "expected `fn(Int) -> B`, but this is `fn() -> Option[Int]`"
}

test "an anonymous function has the types that are written, and its own parameters" {
  expect outcome("let x = fn(n: Int) -> fn() -> T \{ fn() -> T \{ t } }") == "fn(Int) -> fn() -> T"
  expect outcome("let g = fn(t: Int) \{}; let x = t") == "T"
  expect outcome("let x = fn() \{ 1 }") == "expected `Unit`, but this is `Int`"
  expect outcome("let x = fn(a: T, a: T) \{}") == "`a` is already defined"
  expect outcome("let x = fn() \{ x() }") == "`x` isn't defined"
}

test "a variable can't be assigned from inside a function that captures it" {
  body = each(
    "var a = 1; let g = fn() \{ a = 2 }",
    "let a = 1; let g = fn() \{ a = 2 }",
    "let g = fn() \{ var a = 1; let h = fn() \{ if true \{ a = 2 } } }",
    "var a = 1; let g = fn() \{ let h = fn() \{}; a = 2 }",
  )

  expect outcome(body) == "`a` is captured, so it can't be assigned here"
}

test "a function can assign to its own variables, before and after one inside it" {
  expect outcome("var a = 1; let g = fn() \{ var a = a; a = 2 }; a = 3; let x = a") == "Int"
  expect outcome("let g = fn(a: Int) \{ a = 2 }") == "`a` isn't a `var`"
}

test "type_name takes one type, which has to be written, and no arguments" {
  expect outcome("let x = type_name[T]()") == "Text"
  expect outcome("let x = type_name[Pair[T, Int]]") == "fn() -> Text"
  expect outcome(each("type_name()", "let x = type_name", "let x: fn() -> Text = type_name"))
    == "can't infer `T`, so write `type_name[...]`"
  expect outcome("type_name[T](t)") == "`type_name` takes 0 arguments, not 1"
  expect outcome("type_name[T, T]()") == "`type_name` takes 1 type argument, not 2"
  expect outcome("type_name[Pair]()") == "`Pair` takes 2 type arguments, not 0"
}

test "a variable hides type_name as it hides any function" {
  expect outcome("let type_name = t; let x = type_name") == "T"
  expect outcome("let type_name = t; let x = type_name[T]()") == "Text"
  expect outcome("let type_name = double; let x = type_name(1)") == "Int"
  expect outcome("let type_name = double; let x = type_name[T]()")
    == "`type_name` takes 0 type arguments, not 1"
}
