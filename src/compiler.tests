// Holds whole programs to the rules in NOTES.md.
import graph { Graph }
import random { Rng }
import ./bytecode
import ./census { Type }
import ./emitter
import ./generator
import ./machine
import ./problem { Problem }
import ./reference
import ./report
import ./syntax { Operator }

const sorting: Str = embed "../examples/sorting.gen"
const units: Str = embed "../examples/units.gen"
const orders: Str = embed "../examples/orders.gen"
const roomy = Limits { max_names: 1000 }

fn printed_by(program: concrete.Program) -> List<Text> {
  var lines = List<Text>()
  machine.run(bytecode.lower(program), line => lines.push(line), () => {})
  lines
}

fn instruction_count(program: concrete.Program) -> Int {
  bytecode.lower(program).sum(function => function.instructions.size)
}

// `explicit` is the same program, in a spelling that the reference interpreter can run.
fn expect_rules_to_hold(source: Str, explicit: Str) {
  program = compile(source, roomy)
  output = emitter.emit(program)
  recompiled = compile(output)

  // The program does what its source says, whether it's run at once or from the output.
  expected = reference.interpret(explicit)
  expect printed_by(program) == expected
  expect printed_by(recompiled) == expected

  // No type parameter is left, and nothing that's unused or that could still be merged.
  declarations = parser.parse(output)
  expect declarations.all(declaration => declaration.type_parameters.is_empty())
  expect recompiled.ids().count(id => recompiled.is_in_output(id)) == declarations.size

  // What's run at once is no larger than what's written.
  expect instruction_count(program) == instruction_count(recompiled)

  // The report's last figure is the size of the output, apart from the code of `type_name` itself.
  // Each function for that is itself, a block and a text.
  figure = report.report(program, source).words().list().reversed()[2].to_int() else panic("a size")
  size = figure + 3 * output.count("// type_name[")
  expect report.report(recompiled, output).contains("Size: {size} as written")
}

test "the rules hold for the examples" {
  source = each(sorting, units, orders)
  expect_rules_to_hold(source, source)
}

expect printed_by(compile(sorting))
  == ["1 2 3", `"apple" "fig" "pear"`, "7 19 40", "1066 1999 2024", `(1, "z") (2, "a") (2, "b")`]

expect printed_by(compile(orders)) == ["Denver, Lima, Quito", "Quito, Denver, Lima"]

test "the rules hold for generated programs" (seed: u32) {
  sample = generator.sample(seed)
  expect_rules_to_hold(sample.source, sample.explicit)
}

test "exactly the needed functions, records and Options are created, once each" (seed: u32) {
  sample = generator.sample(seed)
  program = compile(sample.source, roomy)
  needed = census.all_needed(parser.parse(sample.explicit))
  expect program.ids().map(id => program.title(id)).sorted()
    == needed.map(each => each.written()).sorted()
}

test "types that are inferred give the same output as types that are written" (seed: u32) {
  sample = generator.sample(seed)
  expect emitter.emit(compile(sample.source, roomy))
    == emitter.emit(compile(sample.explicit, roomy))
}

test "generated programs have functions that merge and functions that don't" {
  var merged = 0, kept = 0
  for seed in 0..20 {
    program = compile(generator.sample(seed).source, roomy)
    for id in program.ids()
        .filter(id => program.definition_of(id).name is "f0" | "f1" | "f2" | "f3") {
      if program.is_in_output(id) { kept += 1 } else { merged += 1 }
    }
  }

  expect merged > 50 and kept > 50
}

test "generated programs need recursive definitions, and open functions with no parameter" {
  var needed = Set<Text>(), recursive = Set<Text>()
  for seed in 0..40 {
    program = compile(generator.sample(seed).source, roomy)
    links = Graph.of(program.instances, (edges, instance) => edges.add_all(instance.links))
    components = links.strongly_connected_components()
    for id in program.ids() {
      needed.add(program.definition_of(id).name)
      if links.is_on_cycle(components, id) { recursive.add(program.definition_of(id).name) }
    }
  }

  expect ["f0", "f3", "Chain", "Zig", "show for Zig"].all(name => recursive.has(name))
  expect needed.has("make for Pair") and needed.has("label for Pair")
}

test "generated programs pass functions, nest them, and need their variables renamed" {
  var outputs = ""
  for seed in 0..20 {
    outputs.add(emitter.emit(compile(generator.sample(seed).source, roomy)))
  }

  for piece in ["keep_fn", "print_2", "show_Int_2", "(f3_", "}(", "let show: fn(", "-> fn("] {
    expect outputs.contains(piece)
  }
}

test "generated programs call type_name and name it, for records that are merged too" {
  var outputs = ""
  for seed in 0..20 {
    outputs.add(emitter.emit(compile(generator.sample(seed).source, roomy)))
  }

  for piece in [`print("Meters")`, `print("Seconds")`, `print("fn(`, "\nfn type_name_"] {
    expect outputs.contains(piece)
  }
}

// Returns a type with exactly this many names. Most are in one argument, so that it's deep.
fn deep_type(edit rng: Rng, name_count: Int) -> Type {
  leaves = ["Unit", "Int", "Text", "Meters"]
  if name_count == 1 { return census.named(leaves[rng.below(leaves.size)]) }

  other_count = rng.below(min(3, name_count - 1))
  var arguments = List.filled_by(other_count, _ => deep_type(edit rng, 1))
  inner = deep_type(edit rng, name_count - 1 - other_count)
  arguments.insert(rng.below(other_count + 1), inner)
  name = if rng.chance(0.5) { "fn" } else { ["Option", "Pair", "Triple"][other_count] }
  Type { name, arguments }
}

type NameCount = Int where 1 <= it <= 998  // With `type_name`, that's the most that can be allowed.

test "type_name gives the whole name of any type, as a message spells it" (
  seed: u32,
  name_count: NameCount,
) {
  var rng = random.new(seed)
  name = deep_type(edit rng, name_count).written()
  records = "record Meters \{} record Pair[A, B] \{} record Triple[A, B, C] \{}"
  source = """
    {records}
    fn log[T]() \{ print(type_name[T]()); print((type_name[T])()) }
    fn main() \{ log[{name.replace(" ", "")}]() }
    """

  program = compile(source, Limits { max_names: name_count + 1 })
  expect printed_by(program) == [name, name]
  expect printed_by(compile(emitter.emit(program))) == [name, name]
  expect compile("{records} fn f() -> {name} \{ true }") fails Problem { message, .. }
    and message == "expected `{name}`, but this is `Bool`"
}

// Every type in the program below. Those that take no type arguments come first.
const type_names: List<Text> = ["Unit", "Bool", "Int", "Text", "Early", "Late", "Option", "Pair"]

// Whatever a case has in its brackets, it's used here for a drawn pair of types.
test "a case never runs for a type that it wasn't written for" (seed: u32) {
  var rng = random.new(seed)
  written = ["A", "B"].map(own => if rng.chance(0.5) { "{own}" } else { type_names[rng.below(8)] })
  used = List.filled_by(2, _ => type_names[rng.below(6)])
  source = """
    record Early \{} record Pair[Int, Late] \{} open fn name[Early]() -> Text
    fn name for Pair[{written.join(", ")}]() -> Text \{ type_name[Pair[{written.join(", ")}]]() }
    fn main() \{ print(name[Pair[{used.join(", ")}]]()) }
    record Late \{}
    """

  program = compile(source) catch refusal {
    position = written.find_where(name => type_names.has(name)) else fail refusal
    column = "fn name for Pair[".size + 1 + written[..position].sum(name => name.size + 2)
    expect refusal.describe("t", source)
      == "t:2:{column}: `{written[position]}` is a type, but a case covers every type argument"
    return
  }

  for position, name in written { expect name == used[position] or not type_names.has(name) }
  expect printed_by(program) == ["Pair[{used.join(", ")}]"]
}

// The type that each operand has to have, and the result's. A comparison takes several.
table signature_of(operator: Operator) -> (Str, Str)? {
  :either or :both or :invert => ("Bool", "Bool")
  :add or :subtract or :multiply or :divide or :remainder or :negate => ("Int", "Int")
  :join                       => ("Text", "Text")
  :print                      => ("Text", "Unit")
  :to_text                    => ("Int", "Text")
  :equal or :unequal or :less or :at_most or :greater or :at_least => none
}

fn applied(operator: Operator, operands: [Text]) -> Text {
  [left, right] = operands else return "{operator.symbol}({operands[0]})"
  "({left}) {operator.symbol} ({right})"
}

// Returns an expression that gets its type from its place, unless a literal inside it has another.
fn open_operand(edit rng: Rng) -> Text {
  match rng.below(14) {
    0 => "id({open_operand(edit rng)})"
    1 => "or_else(none, {open_operand(edit rng)})"
    2 => "\{ let n = 1; {open_operand(edit rng)} }"
    3 => "if true \{ {open_operand(edit rng)} } else \{ {open_operand(edit rng)} }"
    4 => "if let n = none[Int] \{ {open_operand(edit rng)} } else \{ zero() }"
    5 => "id(zero)()"
    6 => "apply({open_operand(edit rng)}, id)"
    7 => "3"
    8 => "true"
    9 => `"a"`
    else => "zero()"
  }
}

// Returns the lines that the program prints, or why it's refused.
fn outcome_of(source: Str) -> Text {
  program = compile(source) catch refusal { return refusal.message }
  printed_by(program).join("\n")
}

test "a built-in that takes one type treats its operands as an ordinary function does" (seed: u32) {
  operator = each(Operator.all)
  (takes, gives) = signature_of(operator) else return
  var rng = random.new(seed)
  operands = List.filled_by(operator.operand_count, _ => open_operand(edit rng))
  names = List.filled_by(operator.operand_count, position => "p{position}")
  parameters = names.map(name => "{name}: {takes}").join(", ")
  library = """
    fn own({parameters}) -> {gives} \{ {applied(operator, names)} }
    fn id[T](x: T) -> T \{ x }
    fn or_else[T](option: Option[T], other: T) -> T \{ if let x = option \{ x } else \{ other } }
    fn apply[A, B](a: A, f: fn(A) -> B) -> B \{ f(a) }
    open fn zero[T]() -> T
    fn zero for Bool() -> Bool \{ false }
    fn zero for Int() -> Int \{ 5 }
    fn zero for Text() -> Text \{ "z" }
    open fn show[T](x: T)
    fn show for Unit(x: Unit) \{}
    fn show for Bool(x: Bool) \{ if x \{ print("yes") } }
    fn show for Int(x: Int) \{ print(to_text(x)) }
    fn show for Text(x: Text) \{ print(x) }
    """

  expect outcome_of("{library} fn main() \{ show({applied(operator, operands)}) }")
    == outcome_of("{library} fn main() \{ show(own({operands.join(", ")})) }")
}

test "a copy that was merged away gets no bytecode" {
  program = compile(`fn f[T]() { print("a") } fn main() { f[Int](); f[Bool](); f[Text]() }`)
  expect bytecode.lower(program).count(function => not function.instructions.is_empty()) == 2
}

test "damaged source is refused, or compiled to a valid program" (position: u16, byte: u8?) {
  var bytes = copy each(sorting, orders).bytes
  at = Int(position) % bytes.size
  if byte is some(value) { bytes[at] = value } else { _ = bytes.remove(at) }
  source = bytes.utf8_lossy()
  program = compile(source) catch problem {
    expect problem.describe("t", source).starts_with("t:")
    return
  }

  _ = compile(emitter.emit(program))
}
