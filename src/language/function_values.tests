// Tests functions as values, from the source to what's printed.
import server/scenarios { CommandResult, run_command }
import ../main { expect_refusal, expect_result, expect_to_print, with_source }

test "named and anonymous functions are passed to a generic map" with scenarios {
  source = """
    record Node[T] \{ item: T, rest: Option[Node[T]] }
    open fn show[T](x: T) -> Text
    fn show for Int(n: Int) -> Text \{ "#" ++ to_text(n) }
    fn cons[T](item: T, rest: Option[Node[T]]) -> Option[Node[T]] \{
      some(Node(item: item, rest: rest))
    }
    fn map[A, B](list: Option[Node[A]], f: fn(A) -> B) -> Option[Node[B]] \{
      if let node = list \{ cons(f(node.item), map(node.rest, f)) } else \{ none }
    }
    fn each[T](list: Option[Node[T]], f: fn(T)) \{
      if let node = list \{ f(node.item); each(node.rest, f) } else \{}
    }
    fn square(n: Int) -> Int \{ n * n }
    fn main() \{
      let numbers = cons(2, cons(3, none))
      let labels = map(map(numbers, square), show)
      each(labels, print)
      let step = 10
      each(map(numbers, fn(n: Int) -> Text \{ to_text(n + step) }), print)
    }
    """

  expect_to_print(source, "#4\n#9\n12\n13\n")
}

test "functions are returned and stored, and keep what they captured" with scenarios {
  source = """
    record Stream[T] \{ head: T, next: fn() -> Stream[T] }
    fn iterate[T](x: T, step: fn(T) -> T) -> Stream[T] \{
      Stream(head: x, next: fn() -> Stream[T] \{ iterate(step(x), step) })
    }
    fn times(n: Int) -> fn(Int) -> Int \{ print("times"); fn(x: Int) -> Int \{ x * n } }
    fn seven() -> Int \{ print("seven"); 7 }
    fn main() \{
      print(to_text(times(6)(seven())))
      print(to_text(iterate(1, times(3)).next().next().head))
      var i = 1
      let seen = fn() -> Int \{ i }
      i = 2
      print(to_text(seen() * 10 + i))
    }
    """

  expect_to_print(source, "times\nseven\n42\ntimes\n9\n12\n")
}

test "a variable hides a function in a call only if it's written as a function" with scenarios {
  source = """
    fn f(n: Int) -> Int \{ n + 1 }
    fn double(n: Int) -> Int \{ n * 2 }
    fn plain(f: Int) -> Int \{ f(f) }
    fn hidden(f: fn(Int) -> Int) -> Int \{ f(10) }
    fn unknown[T](f: T) -> Int \{ f(10) }
    fn main() \{
      print(to_text(plain(3)))
      print(to_text(hidden(double)))
      print(to_text(unknown(double)))
    }
    """

  expect_to_print(source, "4\n20\n11\n")
}

test "copies that name different functions are kept apart, and reported" with scenarios {
  source = """
    record Meters \{ n: Int }
    record Seconds \{ n: Int }
    record Grams \{ n: Int }
    open fn show[T](x: T) -> Text
    fn show for Meters(x: Meters) -> Text \{ to_text(x.n) }
    fn show for Seconds(x: Seconds) -> Text \{ to_text(x.n) }
    fn show for Grams(x: Grams) -> Text \{ to_text(x.n) ++ "g" }
    fn apply[A, B](x: A, f: fn(A) -> B) -> B \{ f(x) }
    fn later[T](x: T) -> fn() -> Text \{ fn() -> Text \{ apply(x, show[T]) } }
    fn main() \{
      print(later(Meters(n: 1))())
      print(later(Seconds(n: 2))())
      print(later(Grams(n: 3))())
    }
    """

  with_source(source, () => {
    expect run_command("build in.gen -o out.gen") == CommandResult {
      stdout: """
        Definition   Line  Size  Copies  Merged  Kept  Growth
        later[T]        9     8       3       1     2      +8
        apply[A, B]     8     7       3       2     1       0

        Size: 58 as written, 88 with every copy, 56 after merging.

        """,
    }

    expect run_command("run out.gen") == CommandResult { stdout: "1\n2\n3g\n" }
  })
}

test "assigning to a captured variable is refused" with scenarios {
  source = """
    fn main() \{
      var total = 0
      let add = fn(n: Int) \{ total = total + n }
      add(1)
    }
    """

  expect_refusal(source, "in.gen:3:26: `total` is captured, so it can't be assigned here\n")
}

test "types that grow through a function's name are refused" with scenarios {
  source = """
    fn grow[T](x: T) \{ let next = grow[fn() -> T] }
    fn main() \{ grow(1) }
    """

  with_source(source, () => {
    result = run_command("run in.gen")
    expect result.exit_code == 1 and result.stdout == "" and result.stderr.contains("--max-names")
  })
}

test "comparing functions is refused" with scenarios {
  expect_refusal(
    `fn double(n: Int) -> Int { n * 2 } fn main() { if double == double { print("same") } }`,
    "in.gen:1:51: expected `Int` or `Bool` or `Text`, but this is `fn(Int) -> Int`\n",
  )
}

test "print and to_text are called and named beside a variable called print" with scenarios {
  source = """
    fn keep[T](print: T) -> T \{ print("kept"); print }
    fn main() \{ keep(print)(to_text(keep(1))) }
    """

  stdout = """
    // keep[fn(Text)]
    fn keep_fn_Text(print_2: fn(Text)) -> fn(Text) \{
      print("kept")
      print_2
    }

    // keep[Int]
    fn keep_Int(print: Int) -> Int \{
      print("kept")
      print
    }

    fn main() \{
      keep_fn_Text(print)(to_text(keep_Int(1)))
    }

    """

  expect_result(source, "build in.gen", CommandResult { stdout })
}
