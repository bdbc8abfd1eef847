// Tests what's inferred from built-in functions and operators, from the source to what's printed.
import random { Rng }
import server/scenarios
import ../compiler { compile, printed_by }
import ../main { expect_refusal, expect_to_print }
import ../syntax { Operator }

const zeros = """
  open fn zero[T]() -> T
  fn zero for Text() -> Text \{ "z" }
  fn zero for Int() -> Int \{ 5 }
  fn zero for Bool() -> Bool \{ false }
  """

test "type arguments are inferred from the type that a built-in needs" with scenarios {
  source = """
    {zeros}
    fn or_else[T](option: Option[T], other: T) -> T \{
      if let item = option \{ item } else \{ other }
    }
    fn main() \{
      print(zero())
      print(or_else(none, "x"))
      print(if true \{ zero() } else \{ "a" })
      print(to_text(zero()))
      print(zero() ++ "!")
      print(to_text(zero() * zero() + 1))
      print(to_text(-zero()))
      if not zero() \{ print("not") }
      if zero() or true \{ print("or") }
      if zero() and true \{ print("and") }
    }
    """

  expect_to_print(source, "z\nx\nz\n5\nz!\n26\n-5\nnot\nor\n")
}

test "a comparison takes several types, so it says nothing of its first operand" with scenarios {
  comparison = each("==", "!=", "<", "<=", ">", ">=")
  expect_refusal(
    "{zeros}\nfn main() \{ if zero() {comparison} 0 \{ print(\"equal\") } }",
    "in.gen:5:16: can't infer `T`, so write `zero[...]`\n",
  )
}

// The type that each operand has to have, and the result's. A comparison takes several.
table signature_of(operator: Operator) -> (Str, Str)? {
  :either or :both or :invert => ("Bool", "Bool")
  :add or :subtract or :multiply or :divide or :remainder or :negate => ("Int", "Int")
  :join                       => ("Text", "Text")
  :print                      => ("Text", "Unit")
  :to_text                    => ("Int", "Text")
  :equal or :unequal or :less or :at_most or :greater or :at_least => none
}

fn applied(operator: Operator, operands: [Text]) -> Text {
  [left, right] = operands else return "{operator.symbol}({operands[0]})"
  "({left}) {operator.symbol} ({right})"
}

// Returns an expression that gets its type from its place, unless a literal inside it has another.
fn open_operand(edit rng: Rng) -> Text {
  match rng.below(14) {
    0 => "id({open_operand(edit rng)})"
    1 => "or_else(none, {open_operand(edit rng)})"
    2 => "\{ let n = 1; {open_operand(edit rng)} }"
    3 => "if true \{ {open_operand(edit rng)} } else \{ {open_operand(edit rng)} }"
    4 => "if let n = none[Int] \{ {open_operand(edit rng)} } else \{ zero() }"
    5 => "id(zero)()"
    6 => "apply({open_operand(edit rng)}, id)"
    7 => "3"
    8 => "true"
    9 => `"a"`
    else => "zero()"
  }
}

// Returns the lines that the program prints, or why it's refused.
fn outcome_of(source: Str) -> Text {
  program = compile(source) catch refusal { return refusal.message }
  printed_by(program).join("\n")
}

test "a built-in that takes one type treats its operands as an ordinary function does" (seed: u32) {
  operator = each(Operator.all)
  (takes, gives) = signature_of(operator) else return
  var rng = random.new(seed)
  operands = List.filled_by(operator.operand_count, _ => open_operand(edit rng))
  names = List.filled_by(operator.operand_count, position => "p{position}")
  parameters = names.map(name => "{name}: {takes}").join(", ")
  library = """
    fn own({parameters}) -> {gives} \{ {applied(operator, names)} }
    fn id[T](x: T) -> T \{ x }
    fn or_else[T](option: Option[T], other: T) -> T \{ if let x = option \{ x } else \{ other } }
    fn apply[A, B](a: A, f: fn(A) -> B) -> B \{ f(a) }
    open fn zero[T]() -> T
    fn zero for Bool() -> Bool \{ false }
    fn zero for Int() -> Int \{ 5 }
    fn zero for Text() -> Text \{ "z" }
    open fn show[T](x: T)
    fn show for Unit(x: Unit) \{}
    fn show for Bool(x: Bool) \{ if x \{ print("yes") } }
    fn show for Int(x: Int) \{ print(to_text(x)) }
    fn show for Text(x: Text) \{ print(x) }
    """

  expect outcome_of("{library} fn main() \{ show({applied(operator, operands)}) }")
    == outcome_of("{library} fn main() \{ show(own({operands.join(", ")})) }")
}
