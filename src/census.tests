// A slow model of what main needs, which shares only the parser with the compiler. It infers
// nothing, so every type argument and every variable's type has to be written, and a call of a
// variable has to be written `(f)(x)`.
import ./syntax { Declaration, Expression, Reference, WrittenType }

// A type, or a function with its type arguments. A function type is named `fn`, and its result is
// its last argument.
pub data Type { name: Text, arguments: List<Type> = [] }

// The type of each type parameter and variable. Their names differ in case, so they can't clash.
pub type Scope = Map<Text, Type>

pub fn named(name: Str) -> Type { Type { name } }

pub fn function_of(parameters: [Type], result: Type) -> Type {
  Type { name: "fn", arguments: parameters + [result] }
}

pub fn Type.parameters(self) -> [Type] { @arguments[..@arguments.size - 1] }
pub fn Type.result(self) -> Type { @arguments[@arguments.size - 1] }

pub fn Type.written(self) -> Text {
  if @name == "fn" {
    start = "fn({@parameters().map(parameter => parameter.written()).join(", ")})"
    return if @result().name == "Unit" { start } else { "{start} -> {@result().written()}" }
  }

  if @arguments.is_empty() { return @name }
  "{@name}[{@arguments.map(argument => argument.written()).join(", ")}]"
}

pub fn Type.name_count(self) -> Int { 1 + @arguments.sum(argument => argument.name_count()) }

fn resolve(written: WrittenType, scope: Scope) -> Type {
  match written {
    :named(reference) => resolve_name(reference, scope)
    :function(_, parameters, result) =>
      function_of(parameters.map(inner => resolve(inner, scope)), resolve_result(result, scope))
  }
}

fn resolve_result(written: WrittenType?, scope: Scope) -> Type {
  if written is some(result) { resolve(result, scope) } else { named("Unit") }
}

pub fn resolve_name(written: Reference, scope: Scope) -> Type {
  if scope.get(written.name.text) is some(bound) { return bound }
  Type { name: written.name.text, arguments: type_arguments(written, scope) }
}

fn type_arguments(written: Reference, scope: Scope) -> List<Type> {
  written.arguments.map(inner => resolve(inner, scope))
}

// Returns the position of the declaration to copy, and its scope. A built-in has none.
pub fn template(declarations: [Declaration], wanted: Type) -> (Int, Scope)? {
  for position, declaration in declarations {
    if declaration.name.text != wanted.name { continue }
    arguments = match declaration.form {
      :record | :function(_) => wanted.arguments
      :case_for(target, _) if target.text == wanted.arguments[0].name =>
        wanted.arguments[0].arguments
      else => continue
    }

    var scope = Scope()
    for i, parameter in declaration.type_parameters { scope[parameter.text] = arguments[i] }
    return (position, scope)
  }

  none
}

// Returns whether this is the built-in `type_name`, and not a program's own.
pub fn is_type_name(declarations: [Declaration], function: Type) -> Bool {
  function.name == "type_name" and declarations.all(each => each.name.text != "type_name")
}

// Returns main, and all that it leads to. It stops early once it has found one with too many names.
pub fn all_needed(declarations: List<Declaration>, max_names: Int = Int.max_value()) -> List<Type> {
  var found = Map<Text, Type>(), pending: List<Type> = [named("main")]
  while pending.pop() is some(next) {
    if found.put(next.written(), next) is none { pending.append(needed_by(declarations, next)) }
    if next.name_count() > max_names { break }
  }

  found.values()
}

type Walk { declarations: read List<Declaration>, needed: List<Type> = [] }

pub fn needed_by(declarations: List<Declaration>, user: Type) -> List<Type> {
  if is_type_name(declarations, user) { return [named("Text")] }
  (position, bindings) = template(declarations, user) else return user.arguments
  declaration = declarations[position]
  var walk = Walk { declarations }, scope = copy bindings
  for member in declaration.members {
    scope[member.name.text] = walk.need(resolve(member.written_type, bindings))
  }

  if declaration.form is :function(body) | :case_for(_, body) {
    _ = walk.need(walk.type_of(body, scope))
  }

  walk.needed
}

fn Walk.need(edit self, take needed: Type) -> Type {
  @needed.push(needed)
  needed
}

fn Walk.option_of(edit self, item: Type) -> Type {
  Type { name: "Option", arguments: [@need(item)] }
}

// Returns the type of a function that's called or named, and notes that it's needed.
fn Walk.function(edit self, written: Reference, scope: Scope) -> Type {
  if written.name.text == "print" { return function_of([named("Text")], named("Unit")) }
  if written.name.text == "to_text" { return function_of([named("Int")], named("Text")) }
  function = @need(Type { name: written.name.text, arguments: type_arguments(written, scope) })
  if is_type_name(@declarations, function) { return function_of([], named("Text")) }
  (position, bindings) = template(@declarations, function) else panic("no {function.written()}")
  declaration = @declarations[position]
  parameters = declaration.members.map(member => resolve(member.written_type, bindings))
  function_of(parameters, resolve_result(declaration.result, bindings))
}

// Returns the expression's type, and notes what it needs.
fn Walk.type_of(edit self, expression: Expression, scope: Scope) -> Type {
  match expression.form {
    :literal(:int(_)) => named("Int")
    :literal(:bool(_)) => named("Bool")
    :literal(:text(_)) => named("Text")
    :name(written) => scope.get(written.name.text) else @function(written, scope)
    :anonymous(parameters, result, body) => {
      var inner = copy scope
      types = parameters.map(parameter => @need(resolve(parameter.written_type, scope)))
      for i, parameter in parameters { inner[parameter.name.text] = types[i] }
      _ = @type_of(body, inner)
      @need(function_of(types, resolve_result(result, scope)))
    }
    :call(function, arguments) => {
      for argument in arguments { _ = @type_of(argument, scope) }
      @function(function, scope).result()
    }
    :call_value(function, arguments) => {
      for argument in arguments { _ = @type_of(argument, scope) }
      @need(@type_of(function, scope)).result()
    }
    :construct(record, _, values) => {
      for value in values { _ = @type_of(value, scope) }
      @need(resolve_name(record, scope))
    }
    :field(value, name) => {
      record = @need(@type_of(value, scope))
      (position, bindings) = template(@declarations, record) else panic("not a record")
      field = @declarations[position].members.first_where(member => member.name.text == name.text)
        else panic("there's no {name.text}")
      resolve(field.written_type, bindings)
    }
    :absent(item) => @option_of(resolve(item else panic("`none` has no type"), scope))
    :present(item) => @option_of(@type_of(item, scope))
    :operate(operator, operands) => {
      types = operands.map(operand => @type_of(operand, scope))
      if operator.symbol is "==" | "!=" | "<" | "<=" | ">" | ">=" {
        named("Bool")
      } else {
        types[0]
      }
    }
    :branch(condition, then, otherwise) => {
      _ = @type_of(condition, scope)
      _ = @type_of(then, scope)
      if otherwise is some(arm) { @type_of(arm, scope) } else { named("Unit") }
    }
    :unwrap(name, option, then, otherwise) => {
      var inner = copy scope
      inner[name.text] = @need(@type_of(option, scope).arguments[0])
      _ = @type_of(then, inner)
      if otherwise is some(arm) { @type_of(arm, scope) } else { named("Unit") }
    }
    :repeat(condition, body) => {
      _ = @type_of(condition, scope)
      @type_of(body, scope)
    }
    :block(statements) => {
      var inner = copy scope, last = named("Unit")
      for statement in statements {
        last = @type_of(statement, inner)
        if statement.form is :declare(name, _, written, _) {
          inner[name.text] = @need(resolve(written else panic("{name.text} has no type"), scope))
        }
      }

      last
    }
    :declare(_, _, _, value) | :assign(_, value) => {
      _ = @type_of(value, scope)
      named("Unit")
    }
  }
}
