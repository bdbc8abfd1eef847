// These tests run the real main on a simulated machine.
import server/scenarios { CommandResult, read_file, run_command, write_file }

const units: Str = embed "../examples/units.gen"
const endless: Str = embed "../examples/endless.gen"

fn with_tool(scene: fn()) {
  files: List<(Str, Str)> = [
    ("units.gen", units),
    ("endless.gen", endless),
    ("wrong.gen", "fn main() \{ print(1) }"),
    ("marked.gen", "\u{feff}fn main() \{ print(1) }"),
    ("fault.gen", `fn main() { print("before"); print(to_text(1 / 0)) }`),
  ]

  scenarios.run(main, autostart: false, files: files.map(x => (x.0, x.1.bytes)), scene)
}

test "run prints what the program prints" with scenarios {
  with_tool(() => {
    expect run_command("run units.gen") == CommandResult { stdout: "9 m\n80 s\n650 g\n" }
  })
}

test "each kind of failure has its exit code" with scenarios {
  with_tool(() => {
    expect run_command("run wrong.gen") == CommandResult {
      exit_code: 1,
      stderr: "wrong.gen:1:19: expected `Text`, but this is `Int`\n",
    }

    expect run_command("run x")
      == CommandResult { exit_code: 2, stderr: "stamp: \"x\": no such file or folder\n" }
    expect run_command("run units.gen --max-names 0").exit_code == 2
    expect run_command("run fault.gen") == CommandResult {
      exit_code: 3,
      stdout: "before\n",
      stderr: "stamp: the program stopped: division by zero\n",
    }
  })
}

test "a byte-order mark is skipped, and isn't a column" with scenarios {
  with_tool(() => {
    expect run_command("run marked.gen").stderr
      == "marked.gen:1:19: expected `Text`, but this is `Int`\n"
  })
}

test "the limits can be changed" with scenarios {
  with_tool(() => {
    expect run_command("run endless.gen").stderr.contains("over 100 names")
    expect run_command("run endless.gen --max-names 3") == CommandResult {
      exit_code: 1,
      stderr: """
        endless.gen:5:18: types grow too large: one combination has over 3 names (--max-names)
          endless.gen:8:13: main needs wrap[Int]
          endless.gen:5:18: wrap[Int] needs wrap[Box[Int]]
          endless.gen:5:18: wrap[Box[Int]] needs wrap[Box[Box[Int]]]

        """,
    }

    expect run_command("run units.gen --max-copies 8").exit_code == 1
    expect run_command("run units.gen --max-copies 9").exit_code == 0
  })
}

test "build writes a program that runs like its source" with scenarios {
  with_tool(() => {
    expect run_command("build units.gen -o out.gen").exit_code == 0
    expect run_command("run out.gen") == run_command("run units.gen")
    expect read_file("out.gen") == run_command("build units.gen").stdout
  })
}

test "build replaces neither its source, nor an earlier output when it fails" with scenarios {
  with_tool(() => {
    expect run_command("build units.gen -o ./units.gen")
      == CommandResult { exit_code: 2, stderr: "stamp: the output would replace the source\n" }
    expect run_command("build endless.gen -o units.gen").exit_code == 1
    expect read_file("units.gen") == units
  })
}

// By hand: the records come to 9, the cases of `beats` to 27, `best` to 15 and main to 41.
test "the report is printed by itself, or beside a build to a file" with scenarios {
  with_tool(() => {
    printed = CommandResult {
      stdout: """
        Definition  Line  Size  Copies  Merged  Kept  Growth
        best[T]       13    15       3       1     2     +15
        Pair[A, B]     6     3       3       2     1       0

        Size: 92 as written, 128 with every copy, 94 after merging.

        """,
    }

    expect run_command("report units.gen") == printed
    expect run_command("build units.gen -o out.gen") == printed
  })
}

// Runs a source and the program that's built from it, which have to print the same.
fn expect_to_print(source: Str, stdout: Str) {
  with_tool(() => {
    write_file("in.gen", source)
    expect run_command("run in.gen") == CommandResult { stdout }
    expect run_command("build in.gen -o out.gen").exit_code == 0
    expect run_command("run out.gen") == CommandResult { stdout }
  })
}

test "named and anonymous functions are passed to a generic map" with scenarios {
  source = """
    record Node[T] \{ item: T, rest: Option[Node[T]] }
    open fn show[T](x: T) -> Text
    fn show for Int(n: Int) -> Text \{ "#" ++ to_text(n) }
    fn cons[T](item: T, rest: Option[Node[T]]) -> Option[Node[T]] \{
      some(Node(item: item, rest: rest))
    }
    fn map[A, B](list: Option[Node[A]], f: fn(A) -> B) -> Option[Node[B]] \{
      if let node = list \{ cons(f(node.item), map(node.rest, f)) } else \{ none }
    }
    fn each[T](list: Option[Node[T]], f: fn(T)) \{
      if let node = list \{ f(node.item); each(node.rest, f) } else \{}
    }
    fn square(n: Int) -> Int \{ n * n }
    fn main() \{
      let numbers = cons(2, cons(3, none))
      let labels = map(map(numbers, square), show)
      each(labels, print)
      let step = 10
      each(map(numbers, fn(n: Int) -> Text \{ to_text(n + step) }), print)
    }
    """

  expect_to_print(source, "#4\n#9\n12\n13\n")
}

test "functions are returned and stored, and keep what they captured" with scenarios {
  source = """
    record Stream[T] \{ head: T, next: fn() -> Stream[T] }
    fn iterate[T](x: T, step: fn(T) -> T) -> Stream[T] \{
      Stream(head: x, next: fn() -> Stream[T] \{ iterate(step(x), step) })
    }
    fn times(n: Int) -> fn(Int) -> Int \{ print("times"); fn(x: Int) -> Int \{ x * n } }
    fn seven() -> Int \{ print("seven"); 7 }
    fn main() \{
      print(to_text(times(6)(seven())))
      print(to_text(iterate(1, times(3)).next().next().head))
      var i = 1
      let seen = fn() -> Int \{ i }
      i = 2
      print(to_text(seen() * 10 + i))
    }
    """

  expect_to_print(source, "times\nseven\n42\ntimes\n9\n12\n")
}

test "a variable hides a function in a call only if it's written as a function" with scenarios {
  source = """
    fn f(n: Int) -> Int \{ n + 1 }
    fn double(n: Int) -> Int \{ n * 2 }
    fn plain(f: Int) -> Int \{ f(f) }
    fn hidden(f: fn(Int) -> Int) -> Int \{ f(10) }
    fn unknown[T](f: T) -> Int \{ f(10) }
    fn main() \{
      print(to_text(plain(3)))
      print(to_text(hidden(double)))
      print(to_text(unknown(double)))
    }
    """

  expect_to_print(source, "4\n20\n11\n")
}

test "copies that name different functions are kept apart, and reported" with scenarios {
  source = """
    record Meters \{ n: Int }
    record Seconds \{ n: Int }
    record Grams \{ n: Int }
    open fn show[T](x: T) -> Text
    fn show for Meters(x: Meters) -> Text \{ to_text(x.n) }
    fn show for Seconds(x: Seconds) -> Text \{ to_text(x.n) }
    fn show for Grams(x: Grams) -> Text \{ to_text(x.n) ++ "g" }
    fn apply[A, B](x: A, f: fn(A) -> B) -> B \{ f(x) }
    fn later[T](x: T) -> fn() -> Text \{ fn() -> Text \{ apply(x, show[T]) } }
    fn main() \{
      print(later(Meters(n: 1))())
      print(later(Seconds(n: 2))())
      print(later(Grams(n: 3))())
    }
    """

  with_tool(() => {
    write_file("in.gen", source)
    expect run_command("build in.gen -o out.gen") == CommandResult {
      stdout: """
        Definition   Line  Size  Copies  Merged  Kept  Growth
        later[T]        9     8       3       1     2      +8
        apply[A, B]     8     7       3       2     1       0

        Size: 58 as written, 88 with every copy, 56 after merging.

        """,
    }

    expect run_command("run out.gen") == CommandResult { stdout: "1\n2\n3g\n" }
  })
}

test "assigning to what's captured, growing through a name and comparing are refused"
    with scenarios {
  (source, reason) = each(
    (
      "fn main() \{\n  var total = 0\n  let add = fn(n: Int) \{ total = total + n }\n  add(1)\n}\n",
      "captured",
    ),
    ("fn grow[T](x: T) \{ let next = grow[fn() -> T] }\nfn main() \{ grow(1) }\n", "--max-names"),
    (
      `fn double(n: Int) -> Int { n * 2 } fn main() { if double == double { print("same") } }`,
      "fn(Int)",
    ),
  )

  with_tool(() => {
    write_file("in.gen", source)
    result = run_command("run in.gen")
    expect result.exit_code == 1 and result.stdout == "" and result.stderr.contains(reason)
  })
}

test "type_name spells a type as messages do, whatever its spacing" with scenarios {
  source = """
    record Meters \{ n: Int }
    record Pair[A, B] \{ first: A, second: B }
    fn main() \{
      print(type_name[Int]())
      print(type_name[Unit]())
      print(type_name[Meters]())
      print(type_name[Pair[ Int,Option[ Text ] ]]())
    }
    """

  expect_to_print(source, "Int\nUnit\nMeters\nPair[Int, Option[Text]]\n")
}

const logger = """
  record Box[T] \{ item: T }
  fn log[T](x: T) \{ print(type_name[T]() ++ " in " ++ type_name[Box[T]]()) }
  fn main() \{
    log(1)
    log("a")
    log(some(true))
  }
  """

test "type_name replaces each type parameter by what it stands for" with scenarios {
  expect_to_print(logger, "Int in Box[Int]\nText in Box[Text]\nOption[Bool] in Box[Option[Bool]]\n")
}

test "the report has the copies that use type_name, and not its own" with scenarios {
  with_tool(() => {
    write_file("in.gen", logger)
    expect run_command("report in.gen") == CommandResult {
      stdout: """
        Definition  Line  Size  Copies  Merged  Kept  Growth
        log[T]         2     9       3       0     3     +18

        Size: 18 as written, 36 with every copy, 36 after merging.

        """,
    }
  })
}

test "type_name spells function types" with scenarios {
  source = """
    fn log[T](x: T) \{ print(type_name[T]()) }
    fn main() \{
      log(print)
      log(to_text)
      print(type_name[fn(Int,Text)->Bool]())
      print(type_name[fn(fn(Int) -> Unit) -> fn() -> Int]())
    }
    """

  expect_to_print(
    source,
    "fn(Text)\nfn(Int) -> Text\nfn(Int, Text) -> Bool\nfn(fn(Int)) -> fn() -> Int\n",
  )
}

test "type_name works in a case, in an anonymous function and as a value" with scenarios {
  source = """
    open fn show[T](x: T) -> Text
    fn show for Option[T](x: Option[T]) -> Text \{
      let later = fn() -> Text \{ "maybe " ++ type_name[T]() }
      later()
    }
    fn twice(name: fn() -> Text) -> Text \{ name() ++ name() }
    fn main() \{
      print(show(some(1)))
      print(twice(type_name[Bool]))
    }
    """

  expect_to_print(source, "maybe Int\nBoolBool\n")
}

test "a record that was merged away keeps its own name" with scenarios {
  source = """
    record Meters \{ n: Int }
    record Seconds \{ n: Int }
    fn log[T](x: T) \{ print(type_name[T]()) }
    fn later[T](x: T) -> fn() -> Text \{ type_name[Option[T]] }
    fn main() \{
      log(Meters(n: 1)); log(Seconds(n: 2))
      print(later(Meters(n: 1))() ++ later(Seconds(n: 2))())
    }
    """

  expect_to_print(source, "Meters\nSeconds\nOption[Meters]Option[Seconds]\n")
}

test "type_name can name a record that could never be made" with scenarios {
  source = """
    record Knot \{ inner: Knot }
    record Nest[T] \{ deeper: Option[Nest[Nest[T]]] }
    fn main() \{ print(type_name[Nest[Knot]]()) }
    """

  expect_to_print(source, "Nest[Knot]\n")
}

test "a program's own type_name is the one that's meant, before it's declared too" with scenarios {
  (source, stdout) = each(
    (
      """
        open fn type_name[T]() -> Text
        fn type_name for Int() -> Text \{ "a whole number" }
        fn main() \{ print(type_name[Int]()) }
        """,
      "a whole number\n",
    ),
    (`fn main() { print(type_name(1)) } fn type_name(n: Int) -> Text { "mine" }`, "mine\n"),
    (`fn main() { print((type_name[Int])()) } fn type_name[T]() -> Text { "mine" }`, "mine\n"),
  )

  expect_to_print(source, stdout)
}

test "type_name is refused without its type, or over a limit" with scenarios {
  (source, options, reason) = each(
    ("fn main() \{ print(type_name()) }\n", "", "can't infer `T`"),
    ("fn main() \{ print(type_name[Option[Int]]()) }\n", " --max-names 2", "--max-names"),
  )

  with_tool(() => {
    write_file("in.gen", source)
    result = run_command("run in.gen{options}")
    expect result.exit_code == 1 and result.stdout == "" and result.stderr.contains(reason)
  })
}

fn expect_refusal(source: Str, stderr: Str) {
  with_tool(() => {
    write_file("in.gen", source)
    expect run_command("run in.gen") == CommandResult { exit_code: 1, stderr }
  })
}

test "a case for just one type argument is refused, even if main doesn't need it" with scenarios {
  (source, place, name) = each(
    (
      """
        record Meters \{}
        record Feet \{}
        record Length[U] \{ n: Int }
        open fn show[T](x: T) -> Text
        fn show for Length[Meters](x: Length[Meters]) -> Text \{ to_text(x.n) ++ " m" }
        fn main() \{ print(show(Length[Feet](n: 10))) }
        """,
      "5:20",
      "Meters",
    ),
    (
      """
        open fn kind[T](x: T) -> Text
        fn kind for Option[Int](x: Option[Int]) -> Text \{ "maybe a number" }
        fn main() \{ print(kind(some("a"))) }
        """,
      "2:20",
      "Int",
    ),
    (
      """
        record Pair[A, B] \{ first: A, second: B }
        open fn show[T](x: T) -> Text
        fn show for Pair[A, Grams](x: Pair[A, Grams]) -> Text \{ "weighed" }
        fn main() \{ print("unused") }
        record Grams \{ n: Int }
        """,
      "3:21",
      "Grams",
    ),
  )

  message = "`{name}` is a type, but a case covers every type argument"
  expect_refusal(source, "in.gen:{place}: {message}\n")
}

test "a case tells its type arguments apart by another open function" with scenarios {
  source = """
    record Meters \{}
    record Feet \{}
    record Length[U] \{ n: Int }
    open fn unit[T]() -> Text
    fn unit for Meters() -> Text \{ " m" }
    fn unit for Feet() -> Text \{ " ft" }
    open fn show[T](x: T) -> Text
    fn show for Length[U](x: Length[U]) -> Text \{ to_text(x.n) ++ unit[U]() }
    fn same[Feet](x: Feet) -> Feet \{ x }
    fn main() \{
      print(show(Length[Feet](n: 10)))
      print(show(Length[Meters](n: 3)))
      print(same("hidden"))
    }
    """

  expect_to_print(source, "10 ft\n3 m\nhidden\n")
}

const zeros = """
  open fn zero[T]() -> T
  fn zero for Text() -> Text \{ "z" }
  fn zero for Int() -> Int \{ 5 }
  fn zero for Bool() -> Bool \{ false }
  """

test "type arguments are inferred from the type that a built-in needs" with scenarios {
  source = """
    {zeros}
    fn or_else[T](option: Option[T], other: T) -> T \{
      if let item = option \{ item } else \{ other }
    }
    fn main() \{
      print(zero())
      print(or_else(none, "x"))
      print(if true \{ zero() } else \{ "a" })
      print(to_text(zero()))
      print(zero() ++ "!")
      print(to_text(zero() * zero() + 1))
      print(to_text(-zero()))
      if not zero() \{ print("not") }
      if zero() or true \{ print("or") }
      if zero() and true \{ print("and") }
    }
    """

  expect_to_print(source, "z\nx\nz\n5\nz!\n26\n-5\nnot\nor\n")
}

test "a comparison takes several types, so it says nothing of its first operand" with scenarios {
  comparison = each("==", "!=", "<", "<=", ">", ">=")
  expect_refusal(
    "{zeros}\nfn main() \{ if zero() {comparison} 0 \{ print(\"equal\") } }",
    "in.gen:5:16: can't infer `T`, so write `zero[...]`\n",
  )
}

test "a type that's merely large isn't said to keep growing" with scenarios {
  source = """
    record P[A, B] \{ a: A, b: B }
    fn d[T](x: T) -> P[T, T] \{ P(a: x, b: x) }
    fn main() \{ let x = d(d(d(d(d(d(1)))))); print("ok") }
    """

  with_tool(() => {
    write_file("in.gen", source)
    half = "P[P[P[..., ...], P[..., ...]], P[P[..., ...], P[..., ...]]]"
    expect run_command("run in.gen") == CommandResult {
      exit_code: 1,
      stderr: """
        in.gen:3:17: types grow too large: one combination has over 100 names (--max-names)
          in.gen:3:17: main needs P[{half}, {half}]

        """,
    }

    expect run_command("run in.gen --max-names 200") == CommandResult { stdout: "ok\n" }
  })
}
