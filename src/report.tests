import ./compiler

fn report_on(source: Str) -> Text { report(compiler.compile(source), source) }

// By hand: id is itself, a parameter, a block and a variable, which is 4, and twin is 6. Main is
// itself, a block, 5 lets, 7 calls, 5 literals and a record, which is 20. With Pair, Box and Cell,
// that's 4 + 6 + 20 + 3 + 2 + 2 = 37.
test "generic definitions are ranked by growth, and unused ones are left out" {
  expect report_on("""
    record Pair[A, B] \{ first: A, second: B }
    record Box[T] \{ item: T }
    record Cell \{ item: Int }
    fn id[T](value: T) -> T \{ value }
    fn twin[T](value: T) -> Pair[T, T] \{ Pair(first: value, second: value) }
    fn unused[T]() \{}
    fn main() \{
      let a = twin(id(1)); let b = twin(id(true)); let c = id("c")
      let d = id(Box(item: 1)); let e: Option[Cell] = id(none)
    }
    """)
    == """
      Definition  Line  Size  Copies  Merged  Kept  Growth
      id[T]          4     4       5       0     5     +16
      twin[T]        5     6       2       0     2      +6
      Pair[A, B]     1     3       2       0     2      +3
      Box[T]         2     2       1       1     0      -2

      Size: 37 as written, 62 with every copy, 60 after merging.

      """
}

expect report_on("fn main() \{}")
  == "No generic definition is used.\nSize: 2 as written, 2 with every copy, 2 after merging.\n"
