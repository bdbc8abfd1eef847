// Tests the built-in `type_name`, from the source to what's printed.
import random { Rng }
import server/scenarios { CommandResult }
import ../census { Type }
import ../compiler { compile, printed_by }
import ../emitter
import ../main { expect_refusal, expect_result, expect_to_print }
import ../problem { Problem }
import ../stamper { Limits }

test "type_name spells a type as messages do, whatever its spacing" with scenarios {
  source = """
    record Meters \{ n: Int }
    record Pair[A, B] \{ first: A, second: B }
    fn main() \{
      print(type_name[Int]())
      print(type_name[Unit]())
      print(type_name[Meters]())
      print(type_name[Pair[ Int,Option[ Text ] ]]())
    }
    """

  expect_to_print(source, "Int\nUnit\nMeters\nPair[Int, Option[Text]]\n")
}

test "type_name spells function types" with scenarios {
  source = """
    fn log[T](x: T) \{ print(type_name[T]()) }
    fn main() \{
      log(print)
      log(to_text)
      print(type_name[fn(Int,Text)->Bool]())
      print(type_name[fn(fn(Int) -> Unit) -> fn() -> Int]())
    }
    """

  expect_to_print(
    source,
    "fn(Text)\nfn(Int) -> Text\nfn(Int, Text) -> Bool\nfn(fn(Int)) -> fn() -> Int\n",
  )
}

const logger = """
  record Box[T] \{ item: T }
  fn log[T](x: T) \{ print(type_name[T]() ++ " in " ++ type_name[Box[T]]()) }
  fn main() \{
    log(1)
    log("a")
    log(some(true))
  }
  """

test "type_name replaces each type parameter by what it stands for" with scenarios {
  expect_to_print(logger, "Int in Box[Int]\nText in Box[Text]\nOption[Bool] in Box[Option[Bool]]\n")
}

test "the report has the copies that use type_name, and not its own" with scenarios {
  stdout = """
    Definition  Line  Size  Copies  Merged  Kept  Growth
    log[T]         2     9       3       0     3     +18

    Size: 18 as written, 36 with every copy, 36 after merging.

    """

  expect_result(logger, "report in.gen", CommandResult { stdout })
}

test "type_name works in a case, in an anonymous function and as a value" with scenarios {
  source = """
    open fn show[T](x: T) -> Text
    fn show for Option[T](x: Option[T]) -> Text \{
      let later = fn() -> Text \{ "maybe " ++ type_name[T]() }
      later()
    }
    fn twice(name: fn() -> Text) -> Text \{ name() ++ name() }
    fn main() \{
      print(show(some(1)))
      print(twice(type_name[Bool]))
    }
    """

  expect_to_print(source, "maybe Int\nBoolBool\n")
}

test "a record that was merged away keeps its own name" with scenarios {
  source = """
    record Meters \{ n: Int }
    record Seconds \{ n: Int }
    fn log[T](x: T) \{ print(type_name[T]()) }
    fn later[T](x: T) -> fn() -> Text \{ type_name[Option[T]] }
    fn main() \{
      log(Meters(n: 1)); log(Seconds(n: 2))
      print(later(Meters(n: 1))() ++ later(Seconds(n: 2))())
    }
    """

  expect_to_print(source, "Meters\nSeconds\nOption[Meters]Option[Seconds]\n")
}

test "type_name can name a record that could never be made" with scenarios {
  source = """
    record Knot \{ inner: Knot }
    record Nest[T] \{ deeper: Option[Nest[Nest[T]]] }
    fn main() \{ print(type_name[Nest[Knot]]()) }
    """

  expect_to_print(source, "Nest[Knot]\n")
}

test "a program's own type_name is the one that's meant, before it's declared too" with scenarios {
  (source, stdout) = each(
    (
      """
        open fn type_name[T]() -> Text
        fn type_name for Int() -> Text \{ "a whole number" }
        fn main() \{ print(type_name[Int]()) }
        """,
      "a whole number\n",
    ),
    (`fn main() { print(type_name(1)) } fn type_name(n: Int) -> Text { "mine" }`, "mine\n"),
    (`fn main() { print((type_name[Int])()) } fn type_name[T]() -> Text { "mine" }`, "mine\n"),
  )

  expect_to_print(source, stdout)
}

test "type_name is refused without its type" with scenarios {
  expect_refusal(
    `fn main() { print(type_name()) }`,
    "in.gen:1:19: can't infer `T`, so write `type_name[...]`\n",
  )
}

test "type_name is refused over a limit" with scenarios {
  stderr = """
    in.gen:1:19: types grow too large: one combination has over 2 names (--max-names)
      in.gen:1:19: main needs type_name[Option[Int]]

    """

  expect_refusal(`fn main() { print(type_name[Option[Int]]()) }`, stderr, "--max-names 2")
}

// Returns a type with exactly this many names. Most are in one argument, so that it's deep.
fn deep_type(edit rng: Rng, name_count: Int) -> Type {
  leaves = ["Unit", "Int", "Text", "Meters"]
  if name_count == 1 { return census.named(leaves[rng.below(leaves.size)]) }

  other_count = rng.below(min(3, name_count - 1))
  var arguments = List.filled_by(other_count, _ => deep_type(edit rng, 1))
  inner = deep_type(edit rng, name_count - 1 - other_count)
  arguments.insert(rng.below(other_count + 1), inner)
  name = if rng.chance(0.5) { "fn" } else { ["Option", "Pair", "Triple"][other_count] }
  Type { name, arguments }
}

type NameCount = Int where 1 <= it <= 998  // With `type_name`, that's the most that can be allowed.

test "type_name gives the whole name of any type, as a message spells it" (
  seed: u32,
  name_count: NameCount,
) {
  var rng = random.new(seed)
  name = deep_type(edit rng, name_count).written()
  records = "record Meters \{} record Pair[A, B] \{} record Triple[A, B, C] \{}"
  source = """
    {records}
    fn log[T]() \{ print(type_name[T]()); print((type_name[T])()) }
    fn main() \{ log[{name.replace(" ", "")}]() }
    """

  program = compile(source, Limits { max_names: name_count + 1 })
  expect printed_by(program) == [name, name]
  expect printed_by(compile(emitter.emit(program))) == [name, name]
  expect compile("{records} fn f() -> {name} \{ true }") fails Problem { message, .. }
    and message == "expected `{name}`, but this is `Bool`"
}

test "a record that's merged away can be named by a value of type_name" with scenarios {
  source = """
    record Meters \{ length: Int }
    record Seconds \{ time: Int }
    fn same[T](x: T) -> T \{ x }
    fn main() \{
      let name = type_name[Seconds]
      if same(Meters(length: 1)).length < same(Seconds(time: 2)).time \{ print(name()) } else \{}
      print(type_name[Meters]())
    }
    """

  stdout = """
    // Meters: 1 word
    // also Seconds
    record Meters \{ length: Int }

    // same[Meters]
    // also same[Seconds]
    fn same_Meters(x: Meters) -> Meters \{
      x
    }

    fn main() \{
      let name: fn() -> Text = type_name_Seconds
      if same_Meters(Meters(length: 1)).length < same_Meters(Meters(length: 2)).length \{
        print(name())
      }
      print("Meters")
    }

    // type_name[Seconds]
    fn type_name_Seconds() -> Text \{
      "Seconds"
    }

    """

  expect_result(source, "build in.gen", CommandResult { stdout })
}

test "type_name is a value wherever an expression can be" with scenarios {
  value = "type_name[Int]"
  place = each(
    "Holder(f: {value}).f",
    "fn() -> fn() -> Text \{ {value} }()",
    "fn(f: fn() -> Text) -> fn() -> Text \{ f }({value})",
    "if let f = some({value}) \{ f } else \{ other }",
    "if let n = some(1) \{ {value} } else \{ other }",
    "if let n = none[Int] \{ other } else \{ {value} }",
    "if true \{ {value} } else \{ other }",
    "if false \{ other } else \{ {value} }",
    `if (type_name[Int])() == "Int" { fn() -> Text { "Int" } } else { other }`,
    `{ var t = ""; while t != (type_name[Int])() { t = "Int" }; fn() -> Text { t } }`,
    "\{ var f = other; while f() == other() \{ f = {value} }; f }",
  )

  source = """
    record Holder \{ f: fn() -> Text }
    fn other() -> Text \{ "other" }
    fn main() \{ let name = {place}; print(name()) }
    """

  expect_to_print(source, "Int\n")
}
