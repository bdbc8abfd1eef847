import ./checker
import ./layout
import ./parser
import ./stamper

const library = """
  record Pair[A, B] \{ first: A, second: B }
  record Link \{ item: Int, next: Option[Link] }
  fn swap[A, B](p: Pair[A, B]) -> Pair[B, A] \{ Pair(first: p.second, second: p.first) }
  fn say(n: Int) \{ print(to_text(n)) }
  fn tell(b: Bool) \{ print(if b \{ "yes" } else \{ "no" }) }
  fn loud(b: Bool) -> Bool \{ print("ran"); b }
  fn pick(b: Bool) -> fn(Bool) \{ print("picked"); tell }
  fn again(n: Int) \{ if n > 0 \{ (again)(n - 1) } }
  fn depth(n: Int) -> Int \{ if n == 0 \{ 0 } else \{ 1 + depth(n - 1) } }
  """

fn lowered(body: Str) -> List<Function> {
  checked = checker.check(parser.parse("fn main() \{ {body} }\n{library}"))
  var program = stamper.stamp(checked, stamper.Limits {})
  layout.measure(edit program)
  bytecode.lower(program)
}

// Returns the lines that this body of main prints, and then its fault if it has one.
fn output(body: Str) -> Text {
  functions = lowered(body)
  var lines = List<Text>()
  run(functions, line => lines.push(line), () => {}) catch fault { lines.push(fault.name) }
  lines.join(" ")
}

expect output("say(1 + 2 * 3 - -4); say(-7 / 2); say(-7 % 2)") == "11 -3 -1"
expect output("tell(1 < 1); tell(1 <= 1); tell(2 > 1); tell(1 >= 2)") == "no yes yes no"
expect output(`tell("ab" < "b"); tell("a" ++ "b" == "ab"); tell(true != true)`) == "yes yes no"
expect output("tell(false and loud(true)); tell(true or loud(true))") == "no yes"
expect output("tell(true and loud(false)); tell(not true or loud(true))") == "ran no ran yes"
expect output("var i = 0; while i < 3 \{ let j = i; say(j); i = j + 1 }") == "0 1 2"

test "values of different sizes are moved whole" {
  expect output("""
    let p = swap(Pair(first: Pair(first: 1, second: "a"), second: Pair(first: \{}, second: 2)))
    say(p.first.second); say(p.second.first); print(p.second.second)
    if let q = some(p.second) \{ print(q.second) } else \{ print("lost") }
    if let u = some(\{}) \{ print("unit") }
    if let n = none[Int] \{ say(n) } else \{ print("none") }
    """)
    == "2 1 a a unit none"
}

test "a fault stops the program, and keeps what it printed" {
  smallest = "(-9223372036854775807 - 1)"
  expect output("say(1); say(1 {each("/", "%")} 0); say(2)") == "1 division_by_zero"
  expect output("say({each("-", "2 * ", "-1 + ", "0 - ")}{smallest})") == "overflow"
  expect output("say({smallest} % -1); say({smallest} / -1)") == "0 overflow"
}

test "deep recursion works, and endless recursion is a fault" {
  expect output("say(depth(100000)); say(depth(-1))") == "100000 stack_overflow"
}

test "a long linked list is built and dropped" {
  expect output("""
    var list = none[Link]; var i = 0
    while i < 500000 \{ list = some(Link(item: i, next: list)); i = i + 1 }
    list = none; say(i)
    """)
    == "500000"
}

test "a function value is stored, and called with arguments of any size" {
  expect output("""
    let p = Pair(first: swap[Unit, Pair[Int, Int]], second: Pair(first: print, second: to_text))
    let q = p.first(Pair(first: \{}, second: Pair(first: 1, second: 2))).first
    var f = say; f(q.first); p.second.first(p.second.second(q.second))
    """)
    == "1 2"
}

test "the function is evaluated before its arguments" {
  expect output("pick(true)(loud(true))") == "picked ran yes"
  expect output("var f = say; f(\{ f = again; 1 })") == "1"
}

test "a call of a value counts toward the stack's limit" {
  expect output("again(999999); say(1); again(1000000); say(2)") == "1 stack_overflow"
}

test "an anonymous function keeps the values that its variables had when it was made" {
  expect output("""
    var i = 0; var all = fn() \{}
    while i < 3 \{ let tens = i * 10; all = fn() \{ all(); say(tens + i) }; i = i + 1 }
    all(); all()
    """)
    == "0 11 22 0 11 22"
}

test "values of any size are captured at any depth, and outlive their frames" {
  expect output("""
    let u = \{}; let p = Pair(first: 1, second: "a"); let q = Pair(first: 2, second: 3)
    let f = fn(x: Pair[Int, Int]) -> fn(Int) -> fn() \{
      say(q.first)
      fn(y: Int) -> fn() \{
        var z = y; z = z + 1
        fn() \{ u; print(p.second); say(x.second); say(z); say(q.second) }
      }
    }
    let g = f(Pair(first: 4, second: 5))
    let h = g(6); g(8)(); h()
    """)
    == "2 a 5 9 3 a 5 7 3"
}

test "a long chain of closures is built and dropped, and calling it can fill the stack" {
  expect output("""
    var f = fn() \{}; var i = 0
    while i < 500000 \{ f = fn() \{ f() }; i = i + 1 }
    f(); say(i)
    while i < 1000000 \{ f = fn() \{ f() }; i = i + 1 }
    f(); say(i)
    """)
    == "500000 stack_overflow"
}

test "many lines share each flush" {
  body = "var i = 0; while i < 200000 \{ say(i); i = i + 1 }"
  var flushes = 0
  run(lowered(body), _ => {}, () => { flushes += 1 })
  expect 1 <= flushes <= 20
}
