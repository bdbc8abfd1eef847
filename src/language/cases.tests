// Tests the cases of open functions, from the source to what's printed.
import random
import server/scenarios
import ../compiler { compile, printed_by }
import ../main { expect_refusal, expect_to_print }

test "a case for just one type argument is refused, even if main doesn't need it" with scenarios {
  (source, place, name) = each(
    (
      """
        record Meters \{}
        record Feet \{}
        record Length[U] \{ n: Int }
        open fn show[T](x: T) -> Text
        fn show for Length[Meters](x: Length[Meters]) -> Text \{ to_text(x.n) ++ " m" }
        fn main() \{ print(show(Length[Feet](n: 10))) }
        """,
      "5:20",
      "Meters",
    ),
    (
      """
        open fn kind[T](x: T) -> Text
        fn kind for Option[Int](x: Option[Int]) -> Text \{ "maybe a number" }
        fn main() \{ print(kind(some("a"))) }
        """,
      "2:20",
      "Int",
    ),
    (
      """
        record Pair[A, B] \{ first: A, second: B }
        open fn show[T](x: T) -> Text
        fn show for Pair[A, Grams](x: Pair[A, Grams]) -> Text \{ "weighed" }
        fn main() \{ print("unused") }
        record Grams \{ n: Int }
        """,
      "3:21",
      "Grams",
    ),
  )

  message = "`{name}` is a type, but a case covers every type argument"
  expect_refusal(source, "in.gen:{place}: {message}\n")
}

test "a case tells its type arguments apart by another open function" with scenarios {
  source = """
    record Meters \{}
    record Feet \{}
    record Length[U] \{ n: Int }
    open fn unit[T]() -> Text
    fn unit for Meters() -> Text \{ " m" }
    fn unit for Feet() -> Text \{ " ft" }
    open fn show[T](x: T) -> Text
    fn show for Length[U](x: Length[U]) -> Text \{ to_text(x.n) ++ unit[U]() }
    fn same[Feet](x: Feet) -> Feet \{ x }
    fn main() \{
      print(show(Length[Feet](n: 10)))
      print(show(Length[Meters](n: 3)))
      print(same("hidden"))
    }
    """

  expect_to_print(source, "10 ft\n3 m\nhidden\n")
}

// Every type in the program below. Those that take no type arguments come first.
const all_types: List<Text> = ["Unit", "Bool", "Int", "Text", "Early", "Late", "Option", "Pair"]

// Whatever a case has in its brackets, it's used here for a drawn pair of types.
test "a case never runs for a type that it wasn't written for" (seed: u32) {
  var rng = random.new(seed)
  written = ["A", "B"].map(own => if rng.chance(0.5) { "{own}" } else { all_types[rng.below(8)] })
  used = List.filled_by(2, _ => all_types[rng.below(6)])
  source = """
    record Early \{} record Pair[Int, Late] \{} open fn name[Early]() -> Text
    fn name for Pair[{written.join(", ")}]() -> Text \{ type_name[Pair[{written.join(", ")}]]() }
    fn main() \{ print(name[Pair[{used.join(", ")}]]()) }
    record Late \{}
    """

  program = compile(source) catch refusal {
    position = written.find_where(name => all_types.has(name)) else fail refusal
    column = "fn name for Pair[".size + 1 + written[..position].sum(name => name.size + 2)
    expect refusal.describe("t", source)
      == "t:2:{column}: `{written[position]}` is a type, but a case covers every type argument"
    return
  }

  for position, name in written { expect name == used[position] or not all_types.has(name) }
  expect printed_by(program) == ["Pair[{used.join(", ")}]"]
}

test "a case for a type inside its type's brackets is refused" with scenarios {
  source = """
    record Box[T] \{ item: T }
    open fn show[T](x: T) -> Text
    fn show for Option[Box[T]](x: Option[Box[T]]) -> Text \{ "boxed" }
    fn main() \{ print("unused") }
    """

  expect_refusal(source, "in.gen:3:20: `Box` is a type, but a case covers every type argument\n")
}

test "a missing case is refused, even in code that can't run" with scenarios {
  source = """
    open fn show[T](x: T) -> Text
    fn show for Int(n: Int) -> Text \{ to_text(n) }
    fn log[T](x: T) \{ print(show(x)) }
    fn main() \{ log(1); if false \{ log(true) } }
    """

  stderr = """
    in.gen:3:25: `show` has no case for `Bool`
      in.gen:4:32: main needs log[Bool]
      in.gen:3:25: log[Bool] needs show[Bool]

    """

  expect_refusal(source, stderr)
}
