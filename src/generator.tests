// Writes random well-typed programs, in which many copies are nearly alike.
//
// Whatever the compiler can infer is written between bars, as in `show|[Int]|(1)`, so that each
// program can be spelled both with it and without it.
import random { Rng }
import ./census { Type, function_of, named }

// Meters and Seconds can be merged everywhere, and Grams wherever they aren't shown. Pair and Entry
// have the same layout and the same field names, but in the other order. Zig[A, B] and Zig[B, A]
// hold each other, and Zig[T, T] has the layout of Chain[T]. Thunk[T] and Rule[A, B] hold
// functions, which have no cases of their own.
const library = """
  record Meters \{ length: Int }
  record Seconds \{ time: Int }
  record Grams \{ weight: Int }
  record Box[T] \{ item: T }
  record Pair[A, B] \{ left: A, right: B }
  record Entry[A, B] \{ right: A, left: B }
  record Chain[T] \{ item: T, rest: Option[Chain[T]] }
  record Zig[A, B] \{ here: A, zag: Option[Zig[B, A]] }
  record Thunk[T] \{ force: fn() -> T }
  record Rule[A, B] \{ run: fn(A) -> B }

  fn apply[A, B](a: A, f: fn(A) -> B) -> B \{ |(|f|)|(a) }

  // Its variables hide nothing here, but they may in a copy.
  fn keep[T](print: T, show_Int: Int) -> T \{
    print(apply|[Int, Text]|(show_Int, show|[Int]|))
    print
  }

  open fn show[T](value: T) -> Text
  fn show for Unit(u: Unit) -> Text \{ "unit" }
  fn show for Int(n: Int) -> Text \{ to_text(n) }
  fn show for Bool(b: Bool) -> Text \{ if b \{ "yes" } else \{ "no" } }
  fn show for Text(t: Text) -> Text \{ t }
  fn show for Meters(m: Meters) -> Text \{ show|[Int]|(m.length) }
  fn show for Seconds(s: Seconds) -> Text \{ show|[Int]|(s.time) }
  fn show for Grams(g: Grams) -> Text \{ show|[Int]|(-g.weight) }
  fn show for Box[T](b: Box[T]) -> Text \{ show|[T]|(b.item) }
  fn show for Option[T](o: Option[T]) -> Text \{ if let x = o \{ show|[T]|(x) } else \{ "none" } }
  fn show for Pair[A, B](p: Pair[A, B]) -> Text \{
    show|[A]|(p.left) ++ "," ++ show|[B]|(p.right)
  }
  fn show for Entry[A, B](e: Entry[A, B]) -> Text \{
    show|[B]|(e.left) ++ "," ++ show|[A]|(e.right)
  }
  fn show for Chain[T](c: Chain[T]) -> Text \{
    show|[T]|(c.item) ++ ">" ++ show|[Option[Chain[T]]]|(c.rest)
  }
  fn show for Zig[A, B](z: Zig[A, B]) -> Text \{
    show|[A]|(z.here) ++ ">" ++ show|[Option[Zig[B, A]]]|(z.zag)
  }
  fn show for Thunk[T](t: Thunk[T]) -> Text \{ show|[T]|(t.force()) }
  fn show for Rule[A, B](r: Rule[A, B]) -> Text \{ show|[B]|(r.run(make|[A]|())) }

  // Only its result chooses the case.
  open fn make[T]() -> T
  fn make for Unit() \{}
  fn make for Int() -> Int \{ 42 }
  fn make for Bool() -> Bool \{ true }
  fn make for Text() -> Text \{ "made" }
  fn make for Meters() -> Meters \{ Meters(length: make|[Int]|()) }
  fn make for Seconds() -> Seconds \{ Seconds(time: make|[Int]|()) }
  fn make for Grams() -> Grams \{ Grams(weight: 7) }
  fn make for Box[T]() -> Box[T] \{ Box|[T]|(item: make|[T]|()) }
  fn make for Option[T]() -> Option[T] \{ some(make|[T]|()) }
  fn make for Pair[A, B]() -> Pair[A, B] \{ Pair|[A, B]|(left: make|[A]|(), right: make|[B]|()) }
  fn make for Entry[A, B]() -> Entry[A, B] \{ Entry|[A, B]|(right: make|[A]|(), left: make|[B]|()) }
  fn make for Chain[T]() -> Chain[T] \{ Chain|[T]|(item: make|[T]|(), rest: none|[Chain[T]]|) }
  fn make for Zig[A, B]() -> Zig[A, B] \{ Zig|[A, B]|(here: make|[A]|(), zag: none|[Zig[B, A]]|) }
  fn make for Thunk[T]() -> Thunk[T] \{ Thunk|[T]|(force: make|[T]|) }
  fn make for Rule[A, B]() -> Rule[A, B] \{
    Rule|[A, B]|(run: fn(a: A) -> B \{ print(show|[A]|(a)); make|[B]|() })
  }

  // Only a written type argument chooses the case.
  open fn label[T]() -> Text
  fn label for Unit() -> Text \{ "u" }
  fn label for Int() -> Text \{ "i" }
  fn label for Bool() -> Text \{ "b" }
  fn label for Text() -> Text \{ "t" }
  fn label for Meters() -> Text \{ "si" }
  fn label for Seconds() -> Text \{ "si" }
  fn label for Grams() -> Text \{ "g" }
  fn label for Box[T]() -> Text \{ label[T]() ++ "?" }
  fn label for Option[T]() -> Text \{ label[T]() ++ "?" }
  fn label for Pair[A, B]() -> Text \{ label[A]() ++ label[B]() }
  fn label for Entry[A, B]() -> Text \{ label[B]() ++ label[A]() }
  fn label for Chain[T]() -> Text \{ label[T]() ++ "*" }
  fn label for Zig[A, B]() -> Text \{ label[A]() ++ "/" ++ label[B]() }
  fn label for Thunk[T]() -> Text \{ (label[T])() ++ "!" }
  fn label for Rule[A, B]() -> Text \{ label[A]() ++ "=" ++ label[B]() }

  """

const function_count = 4
const plain_types: List<Text> = ["Unit", "Int", "Bool", "Text", "Meters", "Seconds", "Grams"]

// One program in two spellings, with the same lines. In `explicit`, every type is written.
pub data Sample { source: Text, explicit: Text }

// What is allowed to grow without end. It only does if main needs it.
pub type Growth = nothing | functions | records

type Generator {
  growth: Growth,
  rng: Rng,
  index: Int,  // Which function is being written. Main is the last.
  variables: List<(Text, Type)>,
}

pub fn sample(seed: Int, growth: Growth = :nothing) -> Sample {
  var text: Text = library
  for index in 0..=function_count {
    var generator = Generator { growth, rng: random.stream(seed, index), index, variables: [] }
    text.add(if generator.is_in_main() { generator.main() } else { generator.function() })
  }

  var source = ""
  for position, part in text.split('|').list() {
    if position % 2 == 0 { source.add(part) }
  }

  Sample { source, explicit: text.replace("|", "") }
}

fn Generator.main(edit self) -> Text {
  body = "{@look_alike_calls()}{@block(named("Unit"), 3)}"
  if @growth is not :records { return "fn main() \{\n{body}\n}\n" }

  nest = "Nest[{@any_type().written()}]"
  inner = @pick("T Int Box[T] Option[T] Pair[T,T] Zig[Int,T] Nest[T] fn(T) fn(Int)->T")
  """
    fn main() \{\n{body}\nlet nest: Option[{nest}] = none|[{nest}]|\n}
    record Nest[T] \{ item: T, deeper: Option[Nest[{inner}]] }
    """
}

fn Generator.function(edit self) -> Text {
  @variables = [("t", named("T")), ("u", named("U"))]
  "fn f{@index}[T, U](t: T, u: U, fuel: Int) -> T {@block(named("T"), 2)}\n"
}

// Writes a function's or a record's name, and leaves its type arguments to be inferred.
fn inferred(applied: Type) -> Text { "{applied.name}|{applied.written()[applied.name.size..]}|" }

fn show(kind: Type, value: Str) -> Text { "show|[{kind.written()}]|({value})" }

// Returns whether `show`, `make` and `label` can be used with the type.
fn has_cases(kind: Type) -> Bool { not kind.written().contains("fn(") }

fn option_of(item: Type) -> Type { Type { name: "Option", arguments: [item] } }

fn fields_of(record: Type) -> List<(Text, Type)> {
  match (record.name[..], record.arguments[..]) {
    ("Meters", []) => [("length", named("Int"))]
    ("Seconds", []) => [("time", named("Int"))]
    ("Grams", []) => [("weight", named("Int"))]
    ("Box", [item]) => [("item", item)]
    ("Pair", [a, b]) => [("left", a), ("right", b)]
    ("Entry", [a, b]) => [("right", a), ("left", b)]
    ("Chain", [item]) => [("item", item), ("rest", option_of(record))]
    ("Zig", [a, b]) => [("here", a), ("zag", option_of(Type { name: "Zig", arguments: [b, a] }))]
    ("Thunk", [item]) => [("force", function_of([], item))]
    ("Rule", [a, b]) => [("run", function_of([a], b))]
    else => []
  }
}

fn Generator.pick(edit self, words: Str) -> Text {
  choices = words.words().list()
  choices[@rng.below(choices.size)]
}

fn Generator.is_in_main(self) -> Bool { @index == function_count }

fn Generator.simple_type(edit self, is_closed: Bool = false) -> Type {
  if not (is_closed or @is_in_main()) and @rng.chance(0.5) { return named(@pick("T U")) }
  named(plain_types[@rng.below(plain_types.size)])
}

// A closed type mentions neither T nor U.
fn Generator.any_type(edit self, is_closed: Bool = false) -> Type {
  first = @simple_type(is_closed)
  match @rng.below(4) {
    0 => Type { name: @pick("Box Option Chain Thunk"), arguments: [first] }
    1 => Type { name: @pick("Pair Entry Zig Rule"), arguments: [first, @simple_type(is_closed)] }
    else => first
  }
}

fn Generator.function_type(edit self, result: Type) -> Type {
  function_of(List.filled_by(@rng.below(3), _ => @any_type()), result)
}

// A simple type is often T, which tells apart copies that would otherwise merge.
fn Generator.type_name(edit self) -> Text {
  kind = match @rng.below(4) {
    0 => @function_type(@any_type())
    1 => @any_type()
    else => @simple_type()
  }

  "type_name[{kind.written()}]"
}

// Calls the last function for three types with one layout.
fn Generator.look_alike_calls(edit self) -> Text {
  other = @any_type()
  var lines = ""
  for name in "Meters Seconds Grams".words() {
    call = "f{function_count - 1}[{name}, {other.written()}]"
    value = "{call}({@expression(named(name), 1)}, {@expression(other, 1)}, 1)"
    lines.add("print({show(named(name), value)})\n")
  }

  lines
}

fn Generator.block(edit self, wanted: Type, depth: Int) -> Text {
  name = "v{@variables.size}"
  kind = @any_type()
  var lines: List<Text> = ["var {name}|: {kind.written()}| = {@expression(kind, depth)}"]
  @variables.push((name, kind))
  if @rng.chance(0.3) {
    getter = function_of([], kind).written()
    lines.push("let before|: {getter}| = fn() -> {kind.written()} \{ {name} }")
    lines.push(
      "var i|: Int| = 0; while i < 2 \{ {name} = {@expression(kind, depth - 1)}; i = i + 1 }"
    )

    lines.push("print({show(kind, "|(|before|)|()")})")
  }

  if @rng.chance(0.5) { lines.push("print({show(kind, name)})") }
  if @rng.chance(0.2) { lines.push("print(label[{@any_type().written()}]())") }
  if @rng.chance(0.15) { lines.push("print({@type_name()}())") }
  if not @is_in_main() and @rng.chance(0.4) { lines.push(@recursion()) }
  lines.push(@expression(wanted, depth))
  _ = @variables.pop()
  "\{\n{lines.join("\n")}\n}"
}

fn Generator.expression(edit self, wanted: Type, depth: Int) -> Text {
  if depth <= 0 { return @simple_value(wanted, 0) }

  other = @any_type()
  match @rng.below(13) {
    0 | 1 | 2 if @index > 0 and has_cases(wanted) => @call(
      @rng.below(@index),
      [wanted, other],
      if @is_in_main() { "1" } else { "fuel" },
      depth - 1,
    )
    3 => @block(wanted, depth - 1)
    4 => {
      (name, field) = if @rng.chance(0.5) { ("Pair", "right") } else { ("Entry", "left") }
      "({@expression(Type { name, arguments: [other, wanted] }, depth - 1)}).{field}"
    }
    5 => {
      option = @expression(option_of(wanted), depth - 1)
      "if let x = {option} \{ x } else \{ {@expression(wanted, depth - 1)} }"
    }
    6 => {
      condition = @expression(named("Bool"), depth - 1)
      "if {condition} \{ {@expression(wanted, depth - 1)} } else \{ {@simple_value(wanted, 0)} }"
    }
    7 if has_cases(wanted) =>
      "\{ let made: {wanted.written()} = make|[{wanted.written()}]|(); made }"
    8 | 9 => @call_of_value(@function_type(wanted), depth - 1)
    10 => "keep|[{wanted.written()}]|({@expression(wanted, depth - 1)}, {@rng.below(20)})"
    else => @simple_value(wanted, depth - 1)
  }
}

fn Generator.call(edit self, callee: Int, types: [Type], fuel: Str, depth: Int) -> Text {
  function = Type { name: "f{callee}", arguments: types }
  spelled = if @rng.chance(0.5) { function.written() } else { inferred(function) }
  called: Text = if @rng.chance(0.2) { "({function.written()})" } else { spelled }
  "{called}({@expression(types[0], depth)}, {@expression(types[1], depth)}, {fuel})"
}

// Calls a function at once, or from a variable whose name may be a function's in the source or in
// the output.
fn Generator.call_of_value(edit self, kind: Type, depth: Int) -> Text {
  function = @expression(kind, depth + @rng.below(2))
  arguments = kind.parameters().map(parameter => @expression(parameter, depth)).join(", ")
  if @rng.chance(0.4) { return "({function})({arguments})" }

  name = @pick(
    if arguments.is_empty() {
      "show print f0 type_name type_name_Int"
    } else {
      "g show_Int make_Int keep_Int"
    }
  )
  "\{ let {name}|: {kind.written()}| = {function}; |(|{name}|)|({arguments}) }"
}

// Names a function of this type if there is one, or else writes one.
fn Generator.function_value(edit self, kind: Type, depth: Int) -> Text {
  result = kind.result()
  if @rng.chance(0.6) {
    match (kind.parameters(), result.name[..]) {
      ([only], "Unit") if only.name == "Text" => return "print"
      ([only], "Text") if only.name == "Int" => return "to_text"
      ([only], "Text") => return "show[{only.written()}]"
      ([], "Text") if @rng.chance(0.5) => return @type_name()
      ([], "Text") => return "label[{@any_type().written()}]"
      ([], _) if has_cases(result) => return "make[{result.written()}]"
      else => {}
    }
  }

  outer_size = @variables.size
  for parameter in kind.parameters() { @variables.push(("p{@variables.size}", parameter)) }
  listed = @variables[outer_size..].map(((name, each)) => "{name}: {each.written()}").join(", ")
  body = @expression(result, depth)
  @variables.truncate(outer_size)
  "fn({listed}) -> {result.written()} \{ {body} }"
}

// Returns a type argument for a recursive call. One that's bare or closed can't grow.
fn Generator.type_to_pass(edit self, callee: Int) -> Type {
  if @growth is :functions { return @any_type() }
  if callee == @index { @simple_type() } else { @any_type(is_closed: true) }
}

// Calls this function or a later one. That uses up fuel, so every program ends.
fn Generator.recursion(edit self) -> Text {
  callee = @index + @rng.below(function_count - @index)
  types = [@type_to_pass(callee), @type_to_pass(callee)]
  "if fuel > 0 \{ print({show(types[0], @call(callee, types, "fuel - 1", 0))}) }"
}

fn Generator.simple_value(edit self, wanted: Type, depth: Int) -> Text {
  visible = @variables.filter(variable => variable.1 == wanted)
  if (wanted.name is "T" | "U" or @rng.chance(0.5)) and @rng.choice(visible) is some((name, _)) {
    return name
  }

  number = named("Int")
  match wanted.name {
    "Unit" => "\{}"
    "Int" if depth > 0 => {
      (a, b) = (@expression(number, depth), @expression(number, depth))
      "(({a} {@pick("+ - *")} ({b} {@pick("+ - * / %")} -3)) % 1000)"
    }
    "Int" => "{@rng.below(20)}"
    "Bool" if depth > 0 => {
      (a, b) = (@expression(number, depth), @expression(wanted, depth))
      "(not {a} {@pick("< <= > >= == !=")} 9 {@pick("and or")} {b})"
    }
    "Bool" => @pick("true false")
    "Text" if depth > 0 => {
      shown = @any_type()
      value = @expression(shown, depth)
      if @rng.chance(0.7) { return show(shown, value) }
      "apply|[{shown.written()}, Text]|({value}, show|[{shown.written()}]|)"
    }
    "Text" => @pick(`"" "a" "\"\\\n"`)
    "fn" => @function_value(wanted, depth)
    "Option" if @rng.chance(0.3) => "none[{wanted.arguments[0].written()}]"
    "Option" => "some({@expression(wanted.arguments[0], depth)})"
    else => {
      fields = fields_of(wanted).map(((name, kind)) => "{name}: {@expression(kind, depth)}")
      "{inferred(wanted)}({fields.join(", ")})"
    }
  }
}
