// Writes random well-typed programs, in which many copies are nearly alike.
//
// Whatever the compiler can infer is written between bars, as in `show|[Int]|(1)`, so that each
// program can be spelled both with it and without it.
import random { Rng }
import ./census { Type, named }

// Meters and Seconds can be merged everywhere, and Grams wherever they aren't shown. Pair and Entry
// have the same layout and the same field names, but in the other order.
const library = """
  record Meters \{ length: Int }
  record Seconds \{ time: Int }
  record Grams \{ weight: Int }
  record Box[T] \{ item: T }
  record Pair[A, B] \{ left: A, right: B }
  record Entry[A, B] \{ right: A, left: B }
  open fn show[T](value: T) -> Text
  fn show for Unit(u: Unit) -> Text \{ "unit" }
  fn show for Int(n: Int) -> Text \{ to_text(n) }
  fn show for Bool(b: Bool) -> Text \{ if b \{ "yes" } else \{ "no" } }
  fn show for Text(t: Text) -> Text \{ t }
  fn show for Meters(m: Meters) -> Text \{ show|[Int]|(m.length) }
  fn show for Seconds(s: Seconds) -> Text \{ show|[Int]|(s.time) }
  fn show for Grams(g: Grams) -> Text \{ show|[Int]|(-g.weight) }
  fn show for Box[T](b: Box[T]) -> Text \{ show|[T]|(b.item) }
  fn show for Option[T](o: Option[T]) -> Text \{ if let x = o \{ show|[T]|(x) } else \{ "none" } }
  fn show for Pair[A, B](p: Pair[A, B]) -> Text \{
    show|[A]|(p.left) ++ "," ++ show|[B]|(p.right)
  }
  fn show for Entry[A, B](e: Entry[A, B]) -> Text \{
    show|[B]|(e.left) ++ "," ++ show|[A]|(e.right)
  }

  """

const function_count = 4
const plain_types: List<Text> = ["Unit", "Int", "Bool", "Text", "Meters", "Seconds", "Grams"]

// One program in two spellings, with the same lines. In `explicit`, every type is written.
pub data Sample { source: Text, explicit: Text }

type Generator {
  rng: Rng,
  callable: Int,  // A function only calls those before it, so that every program ends.
  variables: List<(Text, Type)>,
}

pub fn sample(seed: Int) -> Sample {
  var text: Text = library
  for index in 0..=function_count {
    var generator = Generator { rng: random.stream(seed, index), callable: index, variables: [] }
    text.add(if index == function_count { generator.main() } else { generator.function() })
  }

  var source = ""
  for position, part in text.split('|').list() {
    if position % 2 == 0 { source.add(part) }
  }

  Sample { source, explicit: text.replace("|", "") }
}

fn Generator.main(edit self) -> Text {
  "fn main() \{\n{@look_alike_calls()}{@block(named("Unit"), 3)}\n}\n"
}

fn Generator.function(edit self) -> Text {
  @variables = [("t", named("T")), ("u", named("U"))]
  "fn f{@callable}[T, U](t: T, u: U) -> T {@block(named("T"), 2)}\n"
}

// Writes a function's or a record's name, and leaves its type arguments to be inferred.
fn inferred(applied: Type) -> Text { "{applied.name}|{applied.written()[applied.name.size..]}|" }

fn show(kind: Type, value: Str) -> Text { "show|[{kind.written()}]|({value})" }

fn fields_of(record: Type) -> List<(Text, Type)> {
  match (record.name[..], record.arguments[..]) {
    ("Meters", []) => [("length", named("Int"))]
    ("Seconds", []) => [("time", named("Int"))]
    ("Grams", []) => [("weight", named("Int"))]
    ("Box", [item]) => [("item", item)]
    ("Pair", [a, b]) => [("left", a), ("right", b)]
    ("Entry", [a, b]) => [("right", a), ("left", b)]
    else => []
  }
}

fn Generator.pick(edit self, words: Str) -> Text {
  choices = words.words().list()
  choices[@rng.below(choices.size)]
}

fn Generator.simple_type(edit self) -> Type {
  if @callable < function_count and @rng.chance(0.5) { return named(@pick("T U")) }
  named(plain_types[@rng.below(plain_types.size)])
}

fn Generator.any_type(edit self) -> Type {
  match @rng.below(4) {
    0 => Type { name: @pick("Box Option"), arguments: [@simple_type()] }
    1 => Type { name: @pick("Pair Entry"), arguments: [@simple_type(), @simple_type()] }
    else => @simple_type()
  }
}

// Calls the last function for three types with one layout.
fn Generator.look_alike_calls(edit self) -> Text {
  other = @any_type()
  var lines = ""
  for name in "Meters Seconds Grams".words() {
    call = "f{function_count - 1}[{name}, {other.written()}]"
    value = "{call}({@expression(named(name), 1)}, {@expression(other, 1)})"
    lines.add("print({show(named(name), value)})\n")
  }

  lines
}

fn Generator.block(edit self, wanted: Type, depth: Int) -> Text {
  name = "v{@variables.size}"
  kind = @any_type()
  var lines: List<Text> = ["var {name}|: {kind.written()}| = {@expression(kind, depth)}"]
  @variables.push((name, kind))
  if @rng.chance(0.3) {
    lines.push(
      "var i|: Int| = 0; while i < 2 \{ {name} = {@expression(kind, depth - 1)}; i = i + 1 }"
    )
  }

  if @rng.chance(0.5) { lines.push("print({show(kind, name)})") }
  lines.push(@expression(wanted, depth))
  _ = @variables.pop()
  "\{\n{lines.join("\n")}\n}"
}

fn Generator.expression(edit self, wanted: Type, depth: Int) -> Text {
  if depth <= 0 { return @simple_value(wanted, 0) }

  other = @any_type()
  match @rng.below(8) {
    0 | 1 | 2 if @callable > 0 => {
      function = Type { name: "f{@rng.below(@callable)}", arguments: [wanted, other] }
      spelled = if @rng.chance(0.5) { function.written() } else { inferred(function) }
      "{spelled}({@expression(wanted, depth - 1)}, {@expression(other, depth - 1)})"
    }
    3 => @block(wanted, depth - 1)
    4 => {
      (name, field) = if @rng.chance(0.5) { ("Pair", "right") } else { ("Entry", "left") }
      "({@expression(Type { name, arguments: [other, wanted] }, depth - 1)}).{field}"
    }
    5 => {
      option = @expression(Type { name: "Option", arguments: [wanted] }, depth - 1)
      "if let x = {option} \{ x } else \{ {@expression(wanted, depth - 1)} }"
    }
    6 => {
      condition = @expression(named("Bool"), depth - 1)
      "if {condition} \{ {@expression(wanted, depth - 1)} } else \{ {@simple_value(wanted, 0)} }"
    }
    else => @simple_value(wanted, depth - 1)
  }
}

fn Generator.simple_value(edit self, wanted: Type, depth: Int) -> Text {
  visible = @variables.filter(variable => variable.1 == wanted)
  if (wanted.name is "T" | "U" or @rng.chance(0.5)) and @rng.choice(visible) is some((name, _)) {
    return name
  }

  number = named("Int")
  match wanted.name {
    "Unit" => "\{}"
    "Int" if depth > 0 => {
      (a, b) = (@expression(number, depth), @expression(number, depth))
      "(({a} {@pick("+ - *")} ({b} {@pick("+ - * / %")} -3)) % 1000)"
    }
    "Int" => "{@rng.below(20)}"
    "Bool" if depth > 0 => {
      (a, b) = (@expression(number, depth), @expression(wanted, depth))
      "(not {a} {@pick("< <= > >= == !=")} 9 {@pick("and or")} {b})"
    }
    "Bool" => @pick("true false")
    "Text" if depth > 0 => {
      shown = @any_type()
      show(shown, @expression(shown, depth))
    }
    "Text" => @pick(`"" "a" "\"\\\n"`)
    "Option" if @rng.chance(0.3) => "none[{wanted.arguments[0].written()}]"
    "Option" => "some({@expression(wanted.arguments[0], depth)})"
    else => {
      fields = fields_of(wanted).map(((name, kind)) => "{name}: {@expression(kind, depth)}")
      "{inferred(wanted)}({fields.join(", ")})"
    }
  }
}
