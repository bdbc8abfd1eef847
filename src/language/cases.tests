// Tests the cases of open functions, from the source to what's printed.
import server/scenarios
import ../main { expect_refusal, expect_to_print }

test "a case for just one type argument is refused, even if main doesn't need it" with scenarios {
  (source, place, name) = each(
    (
      """
        record Meters \{}
        record Feet \{}
        record Length[U] \{ n: Int }
        open fn show[T](x: T) -> Text
        fn show for Length[Meters](x: Length[Meters]) -> Text \{ to_text(x.n) ++ " m" }
        fn main() \{ print(show(Length[Feet](n: 10))) }
        """,
      "5:20",
      "Meters",
    ),
    (
      """
        open fn kind[T](x: T) -> Text
        fn kind for Option[Int](x: Option[Int]) -> Text \{ "maybe a number" }
        fn main() \{ print(kind(some("a"))) }
        """,
      "2:20",
      "Int",
    ),
    (
      """
        record Pair[A, B] \{ first: A, second: B }
        open fn show[T](x: T) -> Text
        fn show for Pair[A, Grams](x: Pair[A, Grams]) -> Text \{ "weighed" }
        fn main() \{ print("unused") }
        record Grams \{ n: Int }
        """,
      "3:21",
      "Grams",
    ),
  )

  message = "`{name}` is a type, but a case covers every type argument"
  expect_refusal(source, "in.gen:{place}: {message}\n")
}

test "a case tells its type arguments apart by another open function" with scenarios {
  source = """
    record Meters \{}
    record Feet \{}
    record Length[U] \{ n: Int }
    open fn unit[T]() -> Text
    fn unit for Meters() -> Text \{ " m" }
    fn unit for Feet() -> Text \{ " ft" }
    open fn show[T](x: T) -> Text
    fn show for Length[U](x: Length[U]) -> Text \{ to_text(x.n) ++ unit[U]() }
    fn same[Feet](x: Feet) -> Feet \{ x }
    fn main() \{
      print(show(Length[Feet](n: 10)))
      print(show(Length[Meters](n: 3)))
      print(same("hidden"))
    }
    """

  expect_to_print(source, "10 ft\n3 m\nhidden\n")
}
