import ./parser

fn refusal(source: Str) -> Text {
  _ = declare(parser.parse(source)) catch e { return e.message }
  "accepted"
}

const show = "record Box[T] \{ item: T } open fn show[T](value: T) -> Text "

test "a signature can name a type that's declared later" {
  program = declare(parser.parse("fn f[A](a: Box[Option[A]], b: Int) \{} record Box[T] \{}"))
  f = program.definitions[id_of_declaration(0)]
  expect f.uses.map(use => program.show(use.term, f.type_parameters))
    == ["Box[Option[A]]", "Int", "Unit"]
}

test "a name is defined once" {
  expect refusal("record Int \{}") == "`Int` is already defined"
  expect refusal("fn print() \{}") == "`print` is already defined"
  expect refusal("fn f() \{} fn f() \{}") == "`f` is already defined"
  expect refusal("fn f[T, T]() \{}") == "`T` is already defined"
  expect refusal("record R \{ a: Int, a: Int }") == "`a` is already defined"
}

test "a type has to exist, and have the right number of arguments" {
  expect refusal("fn f(a: T) \{}") == "`T` isn't defined"
  expect refusal("fn f(a: Option) \{}") == "`Option` takes 1 type argument, not 0"
  expect refusal("fn f[T](a: T[Int]) \{}") == "`T` takes 0 type arguments, not 1"
}

test "a case has to fit its open function" {
  case = "fn show for Box[U](box: Box[U]) -> Text \{} "
  expect refusal(case + show) == "accepted"
  expect refusal(show + case + case) == "`show for Box` is already defined"
  expect refusal(show + "fn show for Box[U](box: Box[Int]) -> Text \{}")
    == "`show for Box` must have the types `(Box[U]) -> Text`"
  expect refusal(show + "fn show for Int(n: Int) \{}")
    == "`show for Int` must have the types `(Int) -> Text`"
  expect refusal(show + "fn show for Box() \{}") == "`Box` takes 1 type parameter, not 0"
  expect refusal("fn f() \{} fn f for Int() \{}") == "`f` isn't an open function"
  expect refusal("open fn f[A, B]()") == "an open function has exactly one type parameter"
}

test "a type in a case's brackets is called one, even if it's repeated or has arguments" {
  target = each("Pair[Box, Box]", "Option[Box]", "Option[Box[T]]", "Pair[A, Box[Int]]")
  expect refusal("{show} record Pair[A, B] \{} fn show for {target}(x: Box[Int]) -> Text \{}")
    == "`Box` is a type, but a case covers every type argument"
}

test "a type in a case's brackets is found before other mistakes" {
  is_a_type = "is a type, but a case covers every type argument"
  expect refusal("record R \{} record R \{} fn f for Option[R]() \{}") == "`R` {is_a_type}"
  expect refusal("fn f for Pair[Int, Missing[T]]() \{} fn (") == "`Missing` {is_a_type}"
}

test "a case can't multiply its open function's types past the limit" {
  parameters = List.filled_by(40, i => "T{i}").join(", ")
  open = "record Wide[{parameters}] \{} open fn f[T]() -> Wide[{"T, ".repeat(40)}]"
  expect refusal("{open} fn f for Wide[{parameters}]() \{}")
    == "this needs a type of over 1000 names"
}

fn resolved(written: Str) -> Term {
  program = declare(parser.parse("fn f[A, Unit](a: {written}) \{}"))
  program.definitions[id_of_declaration(0)].uses[0].term
}

test "an arrow groups to the right, and a missing result is the built-in Unit" {
  (a, unit) = (Term.parameter(0), BuiltIn.unit.term())
  takes_a = generic.function_of([a], unit)
  expect resolved("fn(A)") == takes_a
  expect resolved("fn(A) -> Unit") == generic.function_of([a], :parameter(1))
  expect resolved("fn() -> fn(A) -> A") == generic.function_of([], generic.function_of([a], a))
  expect resolved("fn(fn(A), A) -> A") == generic.function_of([takes_a, a], a)
}
