import ./census { Type }
import ./checker
import ./generator { Growth, Sample }
import ./parser
import ./syntax { Declaration }

const library = """
  record Box[T] \{ item: T }
  record Pair[A, B] \{ first: A, second: B }
  fn id[T](value: T) -> T \{ value }
  open fn weigh[T](value: T) -> Int
  fn weigh for Int(n: Int) -> Int \{ n }
  fn weigh for Box[T](box: Box[T]) -> Int \{ weigh(box.item) }
  """

// Lists what's created, apart from built-in types, or says why the program is refused.
fn outcome(code: Str, limits: Limits = Limits {}) -> Text {
  source = "{code}\n{library}"
  program = stamp(checker.check(parser.parse(source)), limits) catch e {
    return e.describe("t", source)
  }

  var titles = List<Text>()
  for id in 0..program.instances.size {
    if program.definition_of(id).form is not :built_in(_) { titles.push(program.title(id)) }
  }

  titles.sorted().join(" ")
}

test "each combination that main needs is created once, and no other" {
  expect outcome("fn main() \{}") == "main"
  expect outcome("fn main() \{ let a = id(1) + id(2); let b = id(Box(item: id(true))) }")
    == "Box[Bool] id[Bool] id[Box[Bool]] id[Int] main"
  expect outcome("fn main() \{} fn unused() -> Int \{ id(1) }") == "main"
}

test "a type that's only named as an argument isn't created" {
  expect outcome("fn main() \{ f[Box[Int]]() } fn f[T]() \{}") == "f[Box[Int]] main"
}

test "recursion is fine while its types don't grow" {
  expect outcome("fn main() \{ f[Int, Bool]() } fn f[A, B]() \{ f[B, A]() }")
    == "f[Bool, Int] f[Int, Bool] main"
  expect outcome("fn main() \{ let a = none[L[Int]] } record L[T] \{ next: Option[L[T]] }")
    == "L[Int] main"
}

test "an open function leads to the case for its type" {
  expect outcome("fn main() \{ let a = weigh(Box(item: 1)) }")
    == "Box[Int] main weigh[Box[Int]] weigh[Int]"
  expect outcome("fn main() \{ let a = weigh(Box(item: true)) }") == """
    t:7:43: `weigh` has no case for `Bool`
      t:1:21: main needs weigh[Box[Bool]]
      t:7:43: weigh[Box[Bool]] needs weigh[Bool]
    """
}

test "a function whose types grow stops at the limit, and its chain is shown" {
  code = "fn main() \{ f[Int]() }\nfn f[T]() \{ f[Box[T]]() }"
  expect outcome(code, Limits { max_names: 8 }) == """
    t:2:13: types grow too large: one combination has over 8 names (--max-names)
      t:1:13: main needs f[Int]
      t:2:13: f[Int] needs f[Box[Int]]
      t:2:13: f[Box[Int]] needs f[Box[Box[Int]]]
      t:2:13: f[Box[Box[Int]]] needs f[Box[Box[Box[Int]]]]
      ... 3 more steps through the same places ...
      t:2:13: f[Box[Box[Box[Box[Box[Box[Int]]]]]]] needs f[Box[Box[Box[Box[Box[Box[Box[Int]]]]]]]]
    """
}

test "a record whose types grow stops too" {
  code = "fn main() \{ let a = none[R[Int]] }\nrecord R[T] \{ next: Option[R[Box[T]]] }"
  expect outcome(code, Limits { max_names: 4 }) == """
    t:2:21: types grow too large: one combination has over 4 names (--max-names)
      t:1:21: main needs R[Int]
      t:2:21: R[Int] needs Option[R[Box[Int]]]
      t:2:21: Option[R[Box[Int]]] needs R[Box[Int]]
      t:2:21: R[Box[Int]] needs Option[R[Box[Box[Int]]]]
    """
}

test "a chain shows which of many type arguments grows" {
  code = """
    fn main() \{ f[Int, Int, Int, Int, Int, Int]() }
    fn f[A, B, C, D, E, F]() \{ f[A, B, C, D, E, Box[F]]() }
    """

  expect outcome(code, Limits { max_names: 9 }).replace("Int, ", "") == """
    t:2:28: types grow too large: one combination has over 9 names (--max-names)
      t:1:13: main needs f[Int]
      t:2:28: f[Int] needs f[Box[Int]]
      t:2:28: f[Box[Int]] needs f[Box[Box[Int]]]
      t:2:28: f[Box[Box[Int]]] needs f[Box[Box[Box[Int]]]]
    """
}

test "a chain shows a combination that's within the limit in full, however deep it is" {
  deep = "{"Pair[Int, ".repeat(70)}Int{"]".repeat(70)}"
  expect outcome("fn main() \{ let f = weigh[{deep}] }", Limits { max_names: 143 })
    .ends_with("main needs weigh[{deep}]")
}

test "types that double, branch or grow through other functions stop quickly, with a short chain" {
  body = each("f[Pair[T, T]]()", "f[Box[T]](); f[Option[T]]()", "g[Option[T]]()")
  refusal = outcome("fn main() \{ f[Int]() } fn f[T]() \{ {body} } fn g[T]() \{ f[T]() }")
  expect refusal.contains("types grow too large") and refusal.contains("main needs f[Int]")
  expect refusal.size < 1500
}

test "a program that's exactly at a limit is accepted" {
  code = "fn main() \{ let a = id(Box(item: 1)) }"
  expect outcome(code, Limits { max_names: 3, max_copies: 2 }) == "Box[Int] id[Box[Int]] main"
  expect outcome(code, Limits { max_names: 2 }).contains("over 2 names")
  expect outcome(code, Limits { max_copies: 1 }) == """
    t:1:21: this needs over 1 copies of generic definitions (--max-copies)
      t:1:21: main needs id[Box[Int]]
    """
}

test "a function type counts toward both limits, and needs its parameters and result" {
  code = "fn main() \{ let a = none[fn(Box[Int]) -> Box[Text]] }"  // With an Option, 4 copies.
  expect outcome(code, Limits { max_copies: 4 }) == "Box[Int] Box[Text] main"
  expect outcome(code, Limits { max_copies: 3 }).contains("over 3 copies")

  with_unit = "fn main() \{ let a = none[fn(Int)] }"
  expect outcome(with_unit, Limits { max_names: 4 }) == "main"
  expect outcome(with_unit, Limits { max_names: 2 }).ends_with("main needs fn(Int)")
}

test "a record that grows through a function type stops, and that type is a step in the chain" {
  code = "fn main() \{ let a = none[R[Int]] }\nrecord R[T] \{ next: fn() -> R[Box[T]] }"
  expect outcome(code, Limits { max_names: 4 }) == """
    t:2:21: types grow too large: one combination has over 4 names (--max-names)
      t:1:21: main needs R[Int]
      t:2:21: R[Int] needs fn() -> R[Box[Int]]
      t:2:21: fn() -> R[Box[Int]] needs R[Box[Int]]
      t:2:21: R[Box[Int]] needs fn() -> R[Box[Box[Int]]]
    """
}

test "naming a function needs its copy, and is a step in a chain" {
  expect outcome("fn main() \{ let f = weigh[Box[Int]] }")
    == "Box[Int] main weigh[Box[Int]] weigh[Int]"

  code = "fn main() \{ let f = grow[Int] }\nfn grow[T]() \{ let next = grow[fn() -> T] }"
  expect outcome(code, Limits { max_names: 3 }) == """
    t:2:27: types grow too large: one combination has over 3 names (--max-names)
      t:1:21: main needs grow[Int]
      t:2:27: grow[Int] needs grow[fn() -> Int]
      t:2:27: grow[fn() -> Int] needs grow[fn() -> fn() -> Int]
    """
}

test "a function type is needed for a call of a value, even if no variable holds it" {
  expect outcome(`fn main() { (print)("a") }`, Limits { max_copies: 0 })
    .ends_with("main needs fn(Text)")
}

test "an anonymous function needs what its types and its body do, even if it's never called" {
  expect outcome("fn main() \{ f[Int]() } fn f[T]() \{ let g = fn(b: Box[T]) \{ id(\{}) } }")
    == "Box[Int] f[Int] id[Unit] main"
}

test "a copy of type_name counts toward both limits, and doesn't need its type" {
  code = "fn main() \{ print(type_name[Box[Int]]()); print(type_name[Box[Int]]()) }"
  expect outcome(code, Limits { max_names: 3, max_copies: 1 }) == "main type_name[Box[Int]]"
  expect outcome(code, Limits { max_copies: 0 }).contains("over 0 copies")
  expect outcome(code, Limits { max_names: 2 }) == """
    t:1:19: types grow too large: one combination has over 2 names (--max-names)
      t:1:19: main needs type_name[Box[Int]]
    """
}

expect outcome("fn main() \{ if let f = none[fn(Int)] \{ let n = weigh(f) } }")
  .contains("`weigh` has no case for `fn(Int)`\n")

test "main has to exist, and be plain" {
  expect outcome("") == "t:1:1: there's no `fn main()`"
  expect outcome(each("fn main[T]() \{}", "fn main(a: Int) \{}", "fn main() -> Int \{ 1 }"))
    == "t:1:4: `main` can't have type parameters, parameters or a result"
}

type FewNames = Int where 1 <= it <= 14

test "a generated program is refused just when a type is too large, with a true chain" (
  seed: u32,
  growth: Growth,
  max_names: FewNames,
) {
  sample = generator.sample(seed, growth)
  needed = census.all_needed(parser.parse(sample.explicit), max_names)
  fits = needed.all(each => each.name_count() <= max_names)
  program = stamp(checker.check(parser.parse(sample.source)), Limits { max_names }) catch refusal {
    // The message says only what's known, since the growth may or may not be endless.
    expect not fits
    expect refusal.message
      == "types grow too large: one combination has over {max_names} names (--max-names)"
    expect_true_chain(sample, refusal, max_names)
    return
  }

  expect fits and program.instances.size == needed.size
}

// Follows the chain from main in the model. Since it leaves out steps, that keeps every combination
// that it could have reached. Only the one that's too large may be shortened.
fn expect_true_chain(sample: Sample, refusal: Problem, max_names: Int) {
  (written, explicit) = (parser.parse(sample.source), parser.parse(sample.explicit))
  var reached: List<Type> = [census.named("main")]
  for step in refusal.chain {
    match step {
      :repeats(count) => for _ in 0..count { reached = one_step_on(explicit, reached, max_names) }
      :at(at, text) => {
        (user, some(used)) = text.cut_text(" needs ") else panic("a step has two parts")
        place = written.find_last_where(declaration => declaration.name.at <= at)
        reached.retain(
          each => user == each.written()
            and (each.name is "Option" | "fn"
              or census.template(explicit, each).map(found => found.0) == place)
        )
        reached = one_step_on(explicit, reached, max_names).filter(
          each => used == each.written() or (each.name_count() > max_names and could_be(used, each))
        )
      }
    }
  }

  expect reached.any(each => each.name_count() > max_names)
  expect refusal.chain.last() is some(:at(at, _)) and at == refusal.at
}

fn one_step_on(declarations: List<Declaration>, users: [Type], max_names: Int) -> List<Type> {
  allowed = users.filter(user => user.name_count() <= max_names)
  needed = allowed.flat_map(user => census.needed_by(declarations, user))
  Map.of(needed, each => (each.written(), each)).values()
}

// In a title, `...` stands for any text, but each type argument is at least named.
fn could_be(title: Str, candidate: Type) -> Bool {
  fills_in(title, candidate.written())
    and candidate.arguments.all(each => title.contains(each.name))
}

fn fills_in(pattern: Str, text: Str) -> Bool {
  (start, some(rest)) = pattern.cut_text("...") else return pattern == text
  if not text.starts_with(start) { return false }
  for at in start.size..text.size {
    if fills_in(rest, text[at..]) { return true }
  }

  false
}

test "generated functions and records do grow without end, and stop with a true chain" {
  growth = each(Growth.functions, Growth.records)
  var endless = 0
  for seed in 0..12 {
    sample = generator.sample(seed, growth)
    checked = checker.check(parser.parse(sample.source))
    refusal = refusal_of(checked, Limits {}) else continue
    expect refusal.message.contains("over 100 names")
    endless += 1

    sooner = refusal_of(checked, Limits { max_names: 16 }) else panic("the limit is lower")
    expect_true_chain(sample, sooner, 16)
  }

  expect endless >= 4
}

fn refusal_of(checked: generic.Program, limits: Limits) -> Problem? {
  _ = stamp(checked, limits) catch refusal { return refusal }
  none
}

test "a generated program is accepted at its limits, and refused just below either" (seed: u32) {
  sample = generator.sample(seed)
  needed = census.all_needed(parser.parse(sample.explicit))
  max_names = needed.map(each => each.name_count()).max() else panic("main is needed")
  max_copies = needed.count(each => not each.arguments.is_empty())

  checked = checker.check(parser.parse(sample.source))
  expect refusal_of(checked, Limits { max_names, max_copies }) is none
  expect refusal_of(checked, Limits { max_names: max_names - 1 }) is some(refusal)
    and refusal.message.ends_with("(--max-names)")
  expect refusal_of(checked, Limits { max_copies: max_copies - 1 }) is some(refusal)
    and refusal.message.ends_with("(--max-copies)")
}
