import ./compiler

const library = """
  record Meters \{ length: Int }
  record Seconds \{ time: Int }
  record Box[T] \{ item: T }
  fn id[T](value: T) -> T \{ value }
  fn need[T]() \{ let option = none[T] }
  """

// Lists each merge, as `merged=survivor`.
fn merges(source: Str) -> Text {
  program = compiler.compile("{source}\n{library}")
  var found = List<Text>()
  for id, instance in program.instances {
    survivor = instance.merged_into else continue
    found.push("{program.title(id)}={program.title(survivor)}")
  }

  found.sorted().join(" ")
}

test "copies for types with the same layout are merged" {
  expect merges("fn main() \{ need[Meters](); need[Seconds]() }")
    == "Option[Seconds]=Option[Meters] Seconds=Meters need[Seconds]=need[Meters]"
}

test "the same code isn't enough if the layouts differ" {
  expect merges("fn main() \{ need[Int](); need[Bool](); need[Meters](); need[Box[Meters]]() }")
    == ""
  expect merges("""
    record A \{ x: Int, y: Text } record B \{ x: Text, y: Int }
    fn main() \{ need[A](); need[B]() }
    """)
    == ""
}

test "the same code and layouts aren't enough if the functions called differ" {
  source = """
    open fn unit[T]() -> Text
    fn unit for Meters() -> Text \{ "m" }
    fn unit for Seconds() -> Text \{ "s" }
    fn inner[T]() \{ print(unit[T]()) }
    fn outer[T]() \{ inner[T]() }
    fn main() \{ outer[Meters](); outer[Seconds]() }
    """

  expect merges(source) == ""
  expect merges(source.replace(`"s"`, `"m"`))
    == "inner[Seconds]=inner[Meters] outer[Seconds]=outer[Meters] unit[Seconds]=unit[Meters]"
}

test "recursive records and functions are merged" {
  expect merges("""
    record List[T] \{ item: T, rest: Option[List[T]] }
    fn walk[T](list: List[T]) \{ if let rest = list.rest \{ walk(rest) } }
    fn main() \{
      walk(List(item: Meters(length: 1), rest: none))
      walk(List(item: Seconds(time: 1), rest: none))
    }
    """)
    .ends_with("Seconds=Meters walk[Seconds]=walk[Meters]")
}

test "names and annotations don't matter, but which variable is read does" {
  expect merges("""
    fn f(a: Int, b: Int) -> Int \{ let c = a; c }
    fn g(x: Int, y: Int) -> Int \{ var z: Int = x; (z) }
    fn h(a: Int, b: Int) -> Int \{ let c = b; c }
    fn main() \{ let n = f(1, 2) + g(1, 2) + h(1, 2) }
    """)
    == "g=f"
}

test "a plain definition survives a generic one" {
  expect merges("fn same(n: Int) -> Int \{ n } fn main() \{ let n = id(1) + same(1) }")
    == "id[Int]=same"
  expect merges("fn again() \{ again() } fn main() \{ again() }") == "again=main"
}

test "function types have the same layout if their parameters, in order, and their results do" {
  expect merges("fn main() \{ need[fn(Meters) -> Int](); need[fn(Seconds) -> Int]() }")
    .ends_with("need[fn(Seconds) -> Int]=need[fn(Meters) -> Int]")

  kinds = ["fn(Int, Text)", "fn(Text, Int)", "fn(Int) -> Text", "fn(Int)", "fn()", "Option[Unit]"]
  expect merges("fn main() \{ {kinds.map(kind => "need[{kind}]()").join("; ")} }") == ""
}

test "copies merge whatever is passed to them, but not if they name functions that differ" {
  source = """
    open fn unit[T]() -> Text
    fn unit for Meters() -> Text \{ "m" }
    fn unit for Seconds() -> Text \{ "s" }
    fn use[T](f: fn() -> Text) \{ print(f()) }
    fn name[T]() \{ let never_called = unit[T] }
    fn main() \{
      use[Meters](unit[Meters]); use[Seconds](unit[Seconds])
      name[Meters](); name[Seconds]()
    }
    """

  expect merges(source) == "use[Seconds]=use[Meters]"
  expect merges(source.replace(`"s"`, `"m"`))
    == "name[Seconds]=name[Meters] unit[Seconds]=unit[Meters] use[Seconds]=use[Meters]"
}

test "an anonymous function is merged only with the code around it" {
  expect merges("""
    fn f(a: Int, b: Int) -> fn(Int) -> Int \{ fn(c: Int) -> Int \{ a } }
    fn g(x: Int, y: Int) -> fn(Int) -> Int \{ fn(z: Int) -> Int \{ x } }
    fn h(a: Int, b: Int) -> fn(Int) -> Int \{ fn(c: Int) -> Int \{ b } }
    fn i(a: Int, b: Int) -> fn(Int) -> Int \{ fn(a: Int) -> Int \{ a } }
    fn main() \{ let n = f(1, 2)(3) + g(1, 2)(3) + h(1, 2)(3) + i(1, 2)(id(3)) }
    """)
    == "g=f"
}

test "copies that use type_name merge only if it's for the same type" {
  use = each("print(type_name[T]())", "let never_called = type_name[T]")
  source = """
    fn inner[T]() \{ {use} }
    fn outer[T, U]() \{ inner[T]() }
    fn main() \{ outer[Meters, Int](); outer[Seconds, Int](); outer[Meters, Bool]() }
    """

  expect merges(source) == "outer[Meters, Bool]=outer[Meters, Int]"
}
