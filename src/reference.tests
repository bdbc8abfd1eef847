// A slow interpreter for generic programs, which shares only the parser with the compiler. It makes
// no copies and infers no types. An open function chooses its case by its written type argument, or
// else by its first argument, since a value carries its record's name. So a program has to write
// all of its type arguments, or none. Without types, it can't tell whether a variable hides a
// function in a call, so one that does has to be called as `(f)(x)`.
import ./census { Scope, Type, named }
import ./parser
import ./syntax { Declaration, Expression, Operator, Reference }

type Value =
  | unit
  | int(Int)
  | bool(Bool)
  | text(Text)
  | option(List<Value>)
  | record(name: Text, fields: List<(Text, Value)>)
  | function(Type)
  // It keeps every variable and type parameter that was around it.
  | closure(parameters: List<Text>, body: Expression, Variables, Scope)

type Variables = List<(Text, Value)>

type Interpreter {
  declarations: read List<Declaration>,
  types: Scope = Scope(),  // What the running function's type parameters stand for.
  printed: List<Text> = [],
}

// Returns the lines that the program prints.
pub fn interpret(source: Str) -> List<Text> {
  declarations = parser.parse(source)
  var interpreter = Interpreter { declarations }
  _ = interpreter.call(named("main"), [])
  interpreter.printed
}

fn name_of_type(value: Value) -> Text {
  match value {
    :unit => "Unit"
    :int(_) => "Int"
    :bool(_) => "Bool"
    :text(_) => "Text"
    :option(_) => "Option"
    :record(name, _) => name
    :function(_) | :closure(_, _, _, _) => "fn"
  }
}

fn Interpreter.call(edit self, function: Type, arguments: [Value]) -> Value {
  match (function.name[..], arguments) {
    ("to_text", [:int(number)]) => return :text("{number}")
    ("print", [:text(line)]) => {
      @printed.push(line)
      return :unit
    }
    else => {}
  }

  declarations = @declarations
  if census.is_type_name(declarations, function) { return :text(function.arguments[0].written()) }
  for declaration in declarations {
    if declaration.name.text != function.name { continue }
    body = match declaration.form {
      :function(body) => body
      :case_for(target, body) if target.text == case_name(function, arguments) => body
      else => continue
    }

    var variables = Variables()
    for i, member in declaration.members { variables.push((member.name.text, arguments[i])) }
    outer = replace(edit @types, types_in(declarations, function))
    value = @evaluate(body, edit variables)
    @types = outer
    return value
  }

  panic("there's no function {function.name}")
}

fn Interpreter.call_value(edit self, function: Value, arguments: [Value]) -> Value {
  if function is :function(name) { return @call(name, arguments) }
  :closure(parameters, body, captured, types) = function else panic("not a function")
  var variables = copy captured
  for i, name in parameters { variables.push((name, arguments[i])) }
  outer = replace(edit @types, types)
  value = @evaluate(body, edit variables)
  @types = outer
  value
}

fn Interpreter.is_function(self, name: Str) -> Bool {
  name is "print" | "to_text" | "type_name"
    or @declarations.any(declaration => declaration.name.text == name)
}

fn Interpreter.look_up(self, written: Reference, variables: [(Text, Value)]) -> Value {
  variable = variables.last_where(pair => pair.0 == written.name.text)
    else return :function(census.resolve_name(written, @types))
  variable.1
}

fn case_name(function: Type, arguments: [Value]) -> Text {
  if function.arguments is [written] { written.name } else { name_of_type(arguments[0]) }
}

fn types_in(declarations: [Declaration], function: Type) -> Scope {
  if function.arguments.is_empty() { return Scope() }
  (_, scope) = census.template(declarations, function) else panic("the function was just found")
  scope
}

fn position(variables: Variables, name: Str) -> Size {
  variables.find_last_where(pair => pair.0 == name) else panic("there's no {name}")
}

fn Interpreter.evaluate(edit self, expression: Expression, edit variables: Variables) -> Value {
  match expression.form {
    :literal(:int(value)) => :int(value)
    :literal(:bool(value)) => :bool(value)
    :literal(:text(value)) => :text(value)
    :name(written) => @look_up(written, variables)
    :anonymous(parameters, _, body) =>
      :closure(parameters.map(parameter => parameter.name.text), body, variables, @types)
    :call(written, arguments) => {
      function = @look_up(written, if @is_function(written.name.text) { [] } else { variables })
      @call_value(function, arguments.map(argument => @evaluate(argument, edit variables)))
    }
    :call_value(callee, arguments) => {
      function = @evaluate(callee, edit variables)
      @call_value(function, arguments.map(argument => @evaluate(argument, edit variables)))
    }
    :construct(record, fields, values) => :record(
      record.name.text,
      List.filled_by(fields.size, i => (copy fields[i].text, @evaluate(values[i], edit variables))),
    )
    :field(record, name) => {
      :record(_, fields) = @evaluate(record, edit variables) else panic("not a record")
      fields[position(fields, name.text)].1
    }
    :absent(_) => :option([])
    :present(item) => :option([@evaluate(item, edit variables)])
    :operate(operator, operands) => {
      var values: List<Value> = [@evaluate(operands[0], edit variables)]
      if (operator, values[0]) is (:both, :bool(false)) | (:either, :bool(true)) {
        return values[0]
      }

      for operand in operands[1..] { values.push(@evaluate(operand, edit variables)) }
      operate(operator, values)
    }
    :branch(condition, then, otherwise) => {
      is_true = @evaluate(condition, edit variables) == :bool(true)
      if is_true { return @evaluate(then, edit variables) }
      @evaluate(otherwise else return :unit, edit variables)
    }
    :unwrap(name, option, then, otherwise) => {
      subject = @evaluate(option, edit variables)
      :option([item]) = subject else return @evaluate(otherwise else return :unit, edit variables)
      variables.push((name.text, item))
      value = @evaluate(then, edit variables)
      _ = variables.pop()
      value
    }
    :repeat(condition, body) => {
      while @evaluate(condition, edit variables) == :bool(true) {
        _ = @evaluate(body, edit variables)
      }

      :unit
    }
    :block(statements) => {
      size = variables.size
      var value = Value.unit
      for statement in statements { value = @evaluate(statement, edit variables) }
      variables.truncate(size)
      value
    }
    :declare(name, _, _, initial) => {
      value = @evaluate(initial, edit variables)
      variables.push((name.text, value))
      :unit
    }
    :assign(name, assigned) => {
      value = @evaluate(assigned, edit variables)
      at = position(variables, name.text)
      variables[at].1 = value
      :unit
    }
  }
}

fn operate(operator: Operator, values: [Value]) -> Value {
  match (operator.symbol, values) {
    ("and" | "or", [_, right]) => right
    ("not", [:bool(a)]) => :bool(not a)
    ("==", [a, b]) => :bool(a == b)
    ("!=", [a, b]) => :bool(a != b)
    ("<", [:int(a), :int(b)]) => :bool(a < b)
    ("<=", [:int(a), :int(b)]) => :bool(a <= b)
    (">", [:int(a), :int(b)]) => :bool(a > b)
    (">=", [:int(a), :int(b)]) => :bool(a >= b)
    ("<", [:text(a), :text(b)]) => :bool(a < b)
    ("++", [:text(a), :text(b)]) => :text(a + b)
    ("-", [:int(a)]) => :int(-a)
    ("+", [:int(a), :int(b)]) => :int(a + b)
    ("-", [:int(a), :int(b)]) => :int(a - b)
    ("*", [:int(a), :int(b)]) => :int(a * b)
    ("/", [:int(a), :int(b)]) => :int(a / b)
    ("%", [:int(a), :int(b)]) => :int(a % b)
    else => panic("no test uses {operator.symbol} on these values")
  }
}
