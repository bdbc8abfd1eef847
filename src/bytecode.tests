import ./compiler { compile }

test "a copy that was merged away gets no bytecode" {
  program = compile(`fn f[T]() { print("a") } fn main() { f[Int](); f[Bool](); f[Text]() }`)
  expect lower(program).count(function => not function.instructions.is_empty()) == 2
}
