import random { Rng }
import ./census
import ./compiler
import ./emitter
import ./generator
import ./parser
import ./stamper { Limits }
import ./syntax { Declaration, Expression, Member }

fn report_on(source: Str) -> Text { report(compiler.compile(source), source) }

// By hand: id is itself, a parameter, a block and a variable, which is 4, and twin is 6. Main is
// itself, a block, 5 lets, 7 calls, 5 literals and a record, which is 20. With Pair, Box and Cell,
// that's 4 + 6 + 20 + 3 + 2 + 2 = 37.
test "generic definitions are ranked by growth, and unused ones are left out" {
  expect report_on("""
    record Pair[A, B] \{ first: A, second: B }
    record Box[T] \{ item: T }
    record Cell \{ item: Int }
    fn id[T](value: T) -> T \{ value }
    fn twin[T](value: T) -> Pair[T, T] \{ Pair(first: value, second: value) }
    fn unused[T]() \{}
    fn main() \{
      let a = twin(id(1)); let b = twin(id(true)); let c = id("c")
      let d = id(Box(item: 1)); let e: Option[Cell] = id(none)
    }
    """)
    == """
      Definition  Line  Size  Copies  Merged  Kept  Growth
      id[T]          4     4       5       0     5     +16
      twin[T]        5     6       2       0     2      +6
      Pair[A, B]     1     3       2       0     2      +3
      Box[T]         2     2       1       1     0      -2

      Size: 37 as written, 62 with every copy, 60 after merging.

      """
}

expect report_on("fn main() \{}")
  == "No generic definition is used.\nSize: 2 as written, 2 with every copy, 2 after merging.\n"

// By hand: main is itself and a block, and then 2, 3, 2 and 3 for its statements.
test "a function's name is one expression, and so is the value that a call calls" {
  expect report_on(`fn main() { print("a"); (print)("b"); let say = print; say("c") }`)
    .contains("Size: 12 as written")
}

// By hand: f is itself, a parameter and a block, and then 1 + 2 + 2 for the anonymous function.
test "an anonymous function adds to the definition around it, and has no row" {
  expect report_on("""
    fn f[T](t: T) -> fn(T, T) -> T \{ fn(a: T, b: T) -> T \{ t } }
    fn main() \{ let g = f(1) }
    """)
    == """
      Definition  Line  Size  Copies  Merged  Kept  Growth
      f[T]           1     8       1       0     1       0

      Size: 13 as written, 13 with every copy, 13 after merging.

      """
}

// By hand: main is itself and a block, and then 2, 2 and 3 for its statements.
test "type_name has no row, and calling or naming it is one expression" {
  expect report_on(`fn main() { print(type_name[Int]()); let f = type_name[Bool]; print(f()) }`)
    == "No generic definition is used.\nSize: 9 as written, 9 with every copy, 9 after merging.\n"
}

test "a missing or empty else counts nothing, and the two forms merge" {
  expect report_on("""
    fn f[T]() \{ if true \{ print("a") } }
    fn g[T]() \{ if true \{ print("a") } else \{} }
    fn h[T](o: Option[T]) \{ if let x = o \{ print("a") } else if false \{ print("b") } }
    fn main() \{ f[Int](); g[Int](); h(some(1)); h(some("a")) }
    """)
    == """
      Definition  Line  Size  Copies  Merged  Kept  Growth
      h[T]           3    13       2       0     2     +13
      f[T]           1     7       1       0     1       0
      g[T]           2     7       1       1     0      -7

      Size: 37 as written, 50 with every copy, 43 after merging.

      """
}

// Source text, with a size that's added up as it's written, and so owes nothing to the parser.
type Written { text: Text, size: Int }

// Counted by hand. Between them they have each kind of expression that holds no block.
const simple_statements: List<(Text, Int)> = [
  (`print("a")`, 2),
  (`(print)(to_text(1))`, 4),
  ("print(type_name[Int]())", 2),
  ("main()", 1),
  ("let a = main", 2),
  ("let a: Int = (1 + -2)", 5),
  ("let a = true or not false and 1 < 2", 9),
  ("let a = some(none[Int])", 3),
  ("v = Cell(n: v).n", 4),
]

fn drawn_block(edit rng: Rng, depth: Int) -> Written {
  statements = List.filled_by(rng.below(3), _ => drawn_statement(edit rng, depth))
  Written {
    text: "\{{statements.map(statement => statement.text).join("; ")}}",
    size: 1 + statements.sum(statement => statement.size),
  }
}

fn drawn_statement(edit rng: Rng, depth: Int) -> Written {
  if depth == 0 or rng.chance(0.3) {
    (text, size) = simple_statements[rng.below(simple_statements.size)]
    return Written { text, size }
  }

  if rng.chance(0.5) { return drawn_if(edit rng, depth - 1) }
  block = drawn_block(edit rng, depth - 1)
  match rng.below(3) {
    0 => block
    1 => Written { text: "while false {block.text}", size: 2 + block.size }
    else => Written { text: "fn(p: Int) \{ var v = p; {block.text} }(1)", size: 7 + block.size }
  }
}

fn drawn_if(edit rng: Rng, depth: Int) -> Written {
  then = drawn_block(edit rng, depth)
  text = "if {if rng.chance(0.5) { "true" } else { "let x = none[Int]" }} {then.text}"
  size = 2 + then.size
  if rng.chance(0.3) { return Written { text, size } }

  other = if rng.chance(0.3) { drawn_if(edit rng, depth) } else { drawn_block(edit rng, depth) }
  other_size = if other.text == "\{}" { 0 } else { other.size }
  Written { text: "{text} else {other.text}", size: size + other_size }
}

// Apart from its drawn block, main is 6 and Cell is 2.
test "the report counts just what's written, in the source and in the output" (seed: u32) {
  var rng = random.new(seed)
  block = drawn_block(edit rng, 3)
  source = "record Cell \{ n: Int } fn main() \{ var v = Cell(n: 1).n; {block.text} }"
  expect report_on(source).contains("Size: {8 + block.size} as written")
  expect report_on(emitter.emit(compiler.compile(source))) == report_on(source)
}

// A declaration's figures, worked out from the texts of the source and the output.
type Figures { position: Int, size: Int, copies: Int = 0, kept: Int = 0 }

// `functions` has the names that mean a function in a call. A call of any other is of a variable.
fn written_size(declaration: Declaration, functions: Set<Text>) -> Int {
  match declaration.form {
    :function(body) | :case_for(_, body) =>
      1 + nodes_in_function(declaration.members, body, functions)
    :record | :open_function => 1 + declaration.members.size
  }
}

fn function_names(declarations: [Declaration]) -> Set<Text> {
  Set.of(declarations.map(declaration => declaration.name.text) + ["print", "to_text", "type_name"])
}

fn nodes_in_function(parameters: [Member], body: Expression, functions: Set<Text>) -> Int {
  var visible = copy functions
  for parameter in parameters {
    if parameter.written_type is :function(_, _, _) { _ = visible.swap_remove(parameter.name.text) }
  }

  parameters.size + nodes_in([body], visible)
}

// Counts statements, or any other expressions in a row.
fn nodes_in(expressions: [Expression], functions: Set<Text>) -> Int {
  var count = 0
  for at, expression in expressions {
    count += 1 + nodes_below(expression, functions)
    if expression.form is :declare(name, _, some(:function(_, _, _)), _)
        and functions.has(name.text) {
      return count + nodes_in(expressions[at + 1..], functions.difference(Set.of([name.text])))
    }
  }

  count
}

fn nodes_below(expression: Expression, functions: Set<Text>) -> Int {
  match expression.form {
    :literal(_) | :name(_) | :absent(_) => 0
    :field(x, _) | :present(x) | :declare(_, _, _, x) | :assign(_, x) => nodes_in([x], functions)
    :call(callee, xs) => nodes_in(xs, functions)
      + if functions.has(callee.name.text) { 0 } else { 1 }
    :operate(_, xs) | :block(xs) => nodes_in(xs, functions)
    :anonymous(parameters, _, body) => nodes_in_function(parameters, body, functions)
    :call_value(x, xs) => nodes_in([x], functions) + nodes_in(xs, functions)
    :construct(_, _, values) => nodes_in(values, functions)
    :repeat(x, y) => nodes_in([x, y], functions)
    :branch(x, y, z) | :unwrap(_, x, y, z) => nodes_in(
      if z is some(w) and w.form is not :block([]) { [x, y, w] } else { [x, y] },
      functions,
    )
  }
}

// A copy is kept unless a comment in the output says that another stands for it.
fn expected_figures(declarations: List<Declaration>, output: Str) -> List<Figures> {
  lines = Set.of(output.lines().map(line => "{line}"))
  functions = function_names(declarations)
  var figures = List<Figures>()
  for position, declaration in declarations {
    figures.push(Figures { position, size: written_size(declaration, functions) })
  }

  for needed in census.all_needed(declarations) {
    (position, _) = census.template(declarations, needed) else continue
    figures[position].copies += 1
    if not lines.has("// also {needed.written()}") { figures[position].kept += 1 }
  }

  figures.filter(row => row.copies > 0)
}

fn expected_row(source: Str, declaration: Declaration, row: Figures) -> Text {
  var name = copy declaration.name.text
  if declaration.form is :case_for(target, _) { name.add(" for {target.text}") }
  parameters = declaration.type_parameters.map(parameter => parameter.text).join(", ")
  line = source[..declaration.name.at].count("\n") + 1
  counts = "{row.copies} {row.copies - row.kept} {row.kept}"
  sign = if row.kept > 1 { "+" } else { "" }
  "{name}[{parameters}] {line} {row.size} {counts} {sign}{row.kept * row.size - row.size}"
}

test "the report has the right rows, order and totals for generated programs" (seed: u32) {
  sample = generator.sample(seed)
  program = compiler.compile(sample.source, Limits { max_names: 1000 })
  output = emitter.emit(program)
  declarations = parser.parse(sample.explicit)
  figures = expected_figures(declarations, output)

  written = figures.sum(row => row.size)
  stamped = figures.sum(row => row.size * row.copies)
  survivors = parser.parse(output)
  functions = function_names(survivors)
  merged = survivors
    .filter(declaration => not declaration.name.text.starts_with("type_name_"))  // It's built in.
    .sum(declaration => written_size(declaration, functions))
  expect figures.sum(row => row.size * row.kept) == merged

  rows = figures
    .filter(row => not declarations[row.position].type_parameters.is_empty())
    .sorted_by(row => (row.size - row.kept * row.size, -row.copies, row.position))
    .map(row => expected_row(sample.explicit, declarations[row.position], row))

  printed = report(program, sample.source)
  expect printed.lines().map(line => line.words().list().join(" ")).join("\n") == """
    Definition Line Size Copies Merged Kept Growth
    {rows.join("\n")}

    Size: {written} as written, {stamped} with every copy, {merged} after merging.
    """
}
