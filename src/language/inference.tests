// Tests what's inferred from built-in functions and operators, from the source to what's printed.
import server/scenarios
import ../main { expect_refusal, expect_to_print }

const zeros = """
  open fn zero[T]() -> T
  fn zero for Text() -> Text \{ "z" }
  fn zero for Int() -> Int \{ 5 }
  fn zero for Bool() -> Bool \{ false }
  """

test "type arguments are inferred from the type that a built-in needs" with scenarios {
  source = """
    {zeros}
    fn or_else[T](option: Option[T], other: T) -> T \{
      if let item = option \{ item } else \{ other }
    }
    fn main() \{
      print(zero())
      print(or_else(none, "x"))
      print(if true \{ zero() } else \{ "a" })
      print(to_text(zero()))
      print(zero() ++ "!")
      print(to_text(zero() * zero() + 1))
      print(to_text(-zero()))
      if not zero() \{ print("not") }
      if zero() or true \{ print("or") }
      if zero() and true \{ print("and") }
    }
    """

  expect_to_print(source, "z\nx\nz\n5\nz!\n26\n-5\nnot\nor\n")
}

test "a comparison takes several types, so it says nothing of its first operand" with scenarios {
  comparison = each("==", "!=", "<", "<=", ">", ">=")
  expect_refusal(
    "{zeros}\nfn main() \{ if zero() {comparison} 0 \{ print(\"equal\") } }",
    "in.gen:5:16: can't infer `T`, so write `zero[...]`\n",
  )
}
