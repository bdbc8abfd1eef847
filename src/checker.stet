// Checks the types in each function's body, once for all of its copies, and turns it into Code.
//
// Types flow from left to right. An expression is checked against the type that its place needs,
// and type arguments are inferred from as much of that as is known, and then from each argument in
// turn.
import ./generic {
  BuiltIn, Code, Definition, DefinitionId, Program, Term, TooManyNames, Use, UseId,
}
import ./problem { Problem }
import ./scope { Scope }
import ./signatures { Meaning }
import ./syntax { Declaration, Expression, Member, Name, Operator, Reference, WrittenType }

type Checker {
  program: read Program,
  function: read Definition,
  uses: List<Use>,
  scope: Scope,
  first_own: UseId = 0,  // Earlier variables are from outside the innermost anonymous function.
}

type Typed { code: Code, term: Term }

pub fn check(declarations: [Declaration]) -> Program {
  var program = signatures.declare(declarations)
  for position, declaration in declarations {
    match declaration.form {
      :function(body) | :case_for(_, body) => {
        id = signatures.id_of_declaration(position)
        checked = with_body(program, program.definitions[id], body)
        program.definitions[id] = checked
      }
      :record | :open_function => {}
    }
  }

  program
}

fn with_body(program: Program, function: Definition, body: Expression) -> Definition {
  var checker = Checker { program, function, uses: function.uses, scope: Scope.new() }
  for id, parameter in function.members() { checker.scope.add(parameter.name, id) }

  typed = checker.check(body, function.result()) catch TooDeep(_) {
    fail problem.nested_too_deeply(body.at)
  }

  Definition { ..function, uses: checker.uses, form: :function(typed.code) }
}

fn unit(take code: Code) -> Typed { Typed { code, term: BuiltIn.unit.term() } }

fn Checker.show(self, term: Term) -> Text { @program.show(term, @function.type_parameters) }

fn Checker.resolve(self, written: WrittenType) -> Term {
  signatures.resolve(@program, written, @function)
}

fn Checker.mismatch(self, at: Size, wanted: Str, found: Term) -> Problem {
  Problem { at, message: "expected {wanted}, but this is `{@show(found)}`" }
}

fn Checker.add_use(edit self, at: Size, term: Term) -> UseId {
  @uses.push(Use { at, term })
  @uses.size - 1
}

fn Checker.add_variable(edit self, name: Name, term: Term, is_var: Bool) -> UseId {
  id = @uses.size
  @uses.push(Use { at: name.at, term, name: name.text, is_var })
  @scope.add(name.text, id)
  id
}

fn no_variable(at: Size, name: Str) -> Problem {
  Problem { at, message: "there's no variable called `{name}`" }
}

// If `wanted` is only partly known, comparing the answer with it is left to whoever asked for it.
fn Checker.check(edit self, expression: Expression, wanted: Term) -> Typed {
  typed = @infer(expression, wanted)
  @check_type(expression.at, wanted, typed.term)
  typed
}

fn Checker.check_type(self, at: Size, wanted: Term, found: Term) {
  if wanted.is_known() and wanted != found { fail @mismatch(at, "`{@show(wanted)}`", found) }
}

// Here `hint` only fills in what the expression leaves open.
fn Checker.infer(edit self, expression: Expression, hint: Term) -> Typed {
  max_depth syntax.max_nesting

  at = expression.at
  typed = @infer_form(expression, hint) catch TooManyNames(_) { fail problem.too_many_names(at) }
  typed.term.check_size() catch _ { fail problem.too_many_names(at) }
  typed
}

fn Checker.infer_form(edit self, expression: Expression, hint: Term) -> Typed {
  at = expression.at
  match expression.form {
    :literal(literal) => literal_value(literal)
    :name(reference) => @name(at, reference, hint)
    :anonymous(parameters, result, body) => @anonymous(at, parameters, result, body)
    :call(function, arguments) => @call(function, arguments, hint)
    :call_value(function, arguments) => @call_expression(function, arguments, hint)
    :construct(record, fields, values) => @construct(record, fields, values, hint)
    :field(record, name) => @field(record, name)
    :absent(item_type) => @absent(at, item_type, hint)
    :present(item) => @present(at, item, hint)
    :operate(operator, operands) => @operate(operator, operands)
    :branch(condition, then, otherwise) => @conditional(none, condition, then, otherwise, hint)
    :unwrap(name, option, then, otherwise) => @conditional(name, option, then, otherwise, hint)
    :repeat(condition, body) => @repeat(condition, body)
    :block(statements) => @block(statements, hint)
    :declare(name, is_var, written, value) => @declare(name, is_var, written, value)
    :assign(name, value) => @assign(at, name.text, value)
  }
}

fn literal_value(literal: syntax.Literal) -> Typed {
  Typed { code: :literal(literal), term: type_of(literal).term() }
}

table type_of(literal: syntax.Literal) -> BuiltIn {
  :int(_)  => :int
  :bool(_) => :bool
  :text(_) => :text
}

fn arguments_of(term: Term, built_in: BuiltIn) -> List<Term>? {
  :applied(id, arguments) = term else return none
  if id == Int(built_in) { arguments } else { none }
}

fn item_of(option: Term) -> Term? { (try arguments_of(option, :option))[0] }

fn Checker.absent(edit self, at: Size, written: WrittenType?, hint: Term) -> Typed {
  item = if written is some(item_type) { @resolve(item_type) } else { item_of(hint) else :unknown }
  if not item.is_known() {
    fail Problem { at, message: "say which type this is, as in `none[Int]`" }
  }

  Typed { code: :absent(@add_use(at, item)), term: generic.option_of(item) }
}

fn Checker.present(edit self, at: Size, value: Expression, hint: Term) -> Typed {
  item = @check(value, item_of(hint) else :unknown)
  term = generic.option_of(item.term)
  Typed { code: :present(@add_use(at, item.term), take item.code), term }
}

// Checks an `if`, or with a binding an `if let`.
fn Checker.conditional(
  edit self,
  binding: read Name?,
  subject: Expression,
  then: Expression,
  otherwise: Expression?,
  hint: Term,
) -> Typed {
  test = @check(subject, if binding is none { BuiltIn.bool.term() } else { :unknown })
  outer_size = @scope.size()
  variable = binding.map(name => {
    item = item_of(test.term) else fail @mismatch(subject.at, "an `Option`", test.term)
    @add_variable(name, item, is_var: false)
  })

  yes = @check(then, hint)
  @scope.truncate(outer_size)
  no = @otherwise(otherwise, then.at, yes.term)
  code: Code = if variable is some(id) {
    :unwrap(id, take test.code, take yes.code, no)
  } else {
    :branch(take test.code, take yes.code, no)
  }

  Typed { code, term: take yes.term }
}

// An empty `else` is the same as a missing one, so no later pass sees it. Either gives the Unit.
fn Checker.otherwise(edit self, written: Expression?, then_at: Size, wanted: Term) -> Code? {
  if written is some(arm) and arm.form is not :block([]) { return @check(arm, wanted).code }
  @check_type(written?.at else then_at, wanted, BuiltIn.unit.term())
  none
}

fn Checker.repeat(edit self, condition: Expression, body: Expression) -> Typed {
  test = @check(condition, BuiltIn.bool.term())
  unit(:repeat(take test.code, @check(body, BuiltIn.unit.term()).code))
}

fn Checker.block(edit self, statements: [Expression], hint: Term) -> Typed {
  outer_size = @scope.size()
  var codes = List<Code>(), term = BuiltIn.unit.term()
  for position, statement in statements {
    is_last = position == statements.size - 1
    typed = @check(statement, if is_last { hint } else { BuiltIn.unit.term() })
    codes.push(take typed.code)
    term = take typed.term
  }

  @scope.truncate(outer_size)
  Typed { code: :block(codes), term }
}

fn Checker.declare(
  edit self,
  name: Name,
  is_var: Bool,
  written: WrittenType?,
  value: Expression,
) -> Typed {
  typed = @check(value, written.map(each => @resolve(each)) else :unknown)
  unit(:declare(@add_variable(name, typed.term, is_var), take typed.code))
}

fn Checker.assign(edit self, at: Size, name: Str, value: Expression) -> Typed {
  id = @scope.find(name) else fail no_variable(at, name)
  if id < @first_own {
    fail Problem { at, message: "`{name}` is captured, so it can't be assigned here" }
  }

  if not @uses[id].is_var { fail Problem { at, message: "`{name}` isn't a `var`" } }
  unit(:assign(id, @check(value, @uses[id].term).code))
}

// Returns the types that an operator takes, and the type that it gives.
fn operator_types(operator: Operator) -> (List<BuiltIn>, BuiltIn) {
  match operator {
    :either | :both | :invert => ([:bool], :bool)
    :equal | :unequal => ([:int, :bool, :text], :bool)
    :less | :at_most | :greater | :at_least => ([:int, :text], :bool)
    :join => ([:text], :text)
    :add | :subtract | :multiply | :divide | :remainder | :negate => ([:int], :int)
    :print => ([:text], :unit)
    :to_text => ([:int], :text)
  }
}

fn Checker.operate(edit self, operator: Operator, operands: [Expression]) -> Typed {
  (allowed, gives) = operator_types(operator)
  first = @check(operands[0], if allowed is [only] { only.term() } else { :unknown })
  if not allowed.any(built_in => built_in.term() == first.term) {
    names = allowed.map(built_in => "`{built_in.spelling}`").join(" or ")
    fail @mismatch(operands[0].at, names, first.term)
  }

  var codes: List<Code> = [take first.code]
  for operand in operands[1..] { codes.push(@check(operand, first.term).code) }
  Typed { code: :operate(operator, codes), term: gives.term() }
}

fn Checker.field(edit self, record: Expression, name: Name) -> Typed {
  typed = @check(record, :unknown)
  if typed.term is :applied(id, arguments)
      and @program.definitions[id].positions.get(name.text) is some(position) {
    term = @program.definitions[id].uses[position].term.instance(arguments)
    return Typed { code: :field(@add_use(name.at, typed.term), position, take typed.code), term }
  }

  fail Problem { at: name.at, message: "`{@show(typed.term)}` has no field `{name.text}`" }
}

// As a value, a name means the variable if there is one, and otherwise the function.
fn Checker.name(edit self, at: Size, written: Reference, hint: Term) -> Typed {
  name = written.name
  if @scope.find(name.text) is some(variable) { return @load(variable, written) }
  function = signatures.meaning(@program, name.text) else fail no_variable(at, name.text)
  @use_function(function, written, none, hint)
}

fn Checker.load(self, variable: UseId, written: Reference) -> Typed {
  signatures.check_count(written.name, "type argument", 0, written.arguments.size)
  Typed { code: :load(variable), term: @uses[variable].term }
}

fn Checker.anonymous(
  edit self,
  at: Size,
  parameters: [Member],
  result: WrittenType?,
  body: Expression,
) -> Typed {
  signatures.check_distinct(parameters.map(parameter => parameter.name))
  takes = parameters.map(parameter => @resolve(parameter.written_type))
  gives = signatures.resolve_result(@program, result, @function)
  term = generic.function_of(takes, gives)
  function_type = @add_use(at, term)

  // Ids are given out in order, so this function's own variables begin at the next one.
  outer_first = replace(edit @first_own, @uses.size)
  outer_size = @scope.size()
  var ids = List<UseId>()
  for position, parameter in parameters {
    ids.push(@add_variable(parameter.name, takes[position], is_var: false))
  }

  typed = @check(body, gives)
  @first_own = outer_first
  @scope.truncate(outer_size)
  Typed { code: :anonymous(function_type, ids, take typed.code), term }
}

// Only the number of parameters and the result are known before the function has been checked.
fn Checker.call_expression(
  edit self,
  function: Expression,
  arguments: [Expression],
  hint: Term,
) -> Typed {
  needed = generic.function_of(List.filled(arguments.size, Term.unknown), hint)
  needed.check_size()
  @call_value(function.at, @infer(function, needed), arguments)
}

fn Checker.call_value(edit self, at: Size, take function: Typed, arguments: [Expression]) -> Typed {
  types =
    arguments_of(function.term, :function) else fail @mismatch(at, "a function", function.term)
  count = types.size - 1
  if arguments.size != count {
    fail problem.wrong_count(at, @show(function.term), "argument", count, arguments.size)
  }

  var codes = List<Code>()
  for position, argument in arguments { codes.push(@check(argument, types[position]).code) }
  function_type = @add_use(at, function.term)
  Typed { code: :call_value(function_type, take function.code, codes), term: types[count] }
}

fn Checker.call(edit self, written: Reference, arguments: [Expression], hint: Term) -> Typed {
  name = written.name
  function = signatures.meaning(@program, name.text)

  // A variable only hides a function if its own type is a function type here, before any copying.
  if @scope.find(name.text) is some(variable)
      and (@uses[variable].term.is_function() or function is none) {
    return @call_value(name.at, @load(variable, written), arguments)
  }

  @use_function(function else fail signatures.not_defined(name), written, arguments, hint)
}

// Checks a call of a function by its name. If `arguments` is none, the function is only named.
fn Checker.use_function(
  edit self,
  function: Meaning,
  written: Reference,
  arguments: [Expression]?,
  hint: Term,
) -> Typed {
  match function {
    :operator(operator) => @use_operator(operator, written, arguments)
    :definition(id) => @use_definition(id, written, arguments, hint)
  }
}

fn Checker.use_operator(
  edit self,
  operator: Operator,
  written: Reference,
  arguments: [Expression]?,
) -> Typed {
  signatures.check_count(written.name, "type argument", 0, written.arguments.size)
  if arguments is some(operands) {
    signatures.check_count(written.name, "argument", operator.operand_count, operands.size)
    return @operate(operator, operands)
  }

  (takes, gives) = operator_types(operator)
  term = generic.function_of([takes[0].term()], gives.term())
  Typed { code: :built_in_function(operator), term }
}

fn Checker.use_definition(
  edit self,
  id: DefinitionId,
  written: Reference,
  arguments: [Expression]?,
  hint: Term,
) -> Typed {
  program = @program
  definition = program.definitions[id]
  if arguments is some(values) {
    signatures.check_count(written.name, "argument", definition.member_count, values.size)
  }

  gives: Term = if arguments is none { definition.function_type() } else { definition.result() }
  (codes, types) = @apply(id, written, arguments else [], gives, hint)
  use = @add_use(written.name.at, :applied(id, types))
  code: Code = if arguments is none { :function(use) } else { :call(use, codes) }
  Typed { code, term: gives.instance(types) }
}

fn Checker.construct(
  edit self,
  record: Reference,
  fields: [Name],
  values: [Expression],
  hint: Term,
) -> Typed {
  name = record.name
  not_a_record = Problem { at: name.at, message: "`{name.text}` isn't a record" }
  if @function.positions.has(name.text) { fail not_a_record }
  id = signatures.find(@program, name)
  if @program.definitions[id].form is not :record { fail not_a_record }

  field_names = @program.definitions[id].members().map(use => use.name)
  if fields.map(field => field.text) != field_names {
    listed = field_names.join(", ")
    fail Problem {
      at: name.at,
      message: "`{name.text}` needs the fields ({listed}), in that order",
    }
  }

  gives = generic.with_own_parameters(id, @program.definitions[id].type_parameters.size)
  (codes, types) = @apply(id, record, values, gives, hint)
  term = Term.applied(id, types)
  Typed { code: :construct(@add_use(name.at, term), codes), term }
}

// Checks a value for each member of a definition, or none for a function that's only named. Returns
// their code and the type arguments.
fn Checker.apply(
  edit self,
  id: DefinitionId,
  written: Reference,
  values: [Expression],
  gives: Term,
  hint: Term,
) -> (List<Code>, List<Term>) {
  parameters = copy @program.definitions[id].type_parameters
  var bindings = List.filled(parameters.size, Term.unknown)
  if not written.arguments.is_empty() {
    signatures.check_count(written.name, "type argument", parameters.size, written.arguments.size)
    for position, argument in written.arguments { bindings[position] = @resolve(argument) }
  } else {
    _ = bind(gives, hint, edit bindings)  // If they don't fit, `check` finds the mismatch.
  }

  var codes = List<Code>()
  for position, value in values {
    pattern = copy @program.definitions[id].uses[position].term
    typed = @check(value, pattern.instance(bindings))
    if not bind(pattern, typed.term, edit bindings) {
      // What's wrong with a function is usually a type that an earlier argument settled.
      names = if typed.term.is_function() { @settled(parameters, bindings) } else { parameters }
      fail @mismatch(value.at, "`{@program.show(pattern, names)}`", typed.term)
    }

    codes.push(take typed.code)
  }

  if bindings.find_where(binding => not binding.is_known()) is some(position) {
    fail Problem {
      at: written.name.at,
      message: "can't infer `{parameters[position]}`, so write `{written.name.text}[...]`",
    }
  }

  (codes, bindings)
}

// Returns the type that each parameter stands for, or its own name if that isn't known yet.
fn Checker.settled(self, parameters: [Text], bindings: [Term]) -> List<Text> {
  List.filled_by(parameters.size, at => if bindings[at].is_known() {
    @show(bindings[at])
  } else {
    parameters[at]
  })
}

// Binds the pattern's parameters so that it equals the term, and returns whether that's possible.
// The term's own parameters belong to the function that's being checked, and are never bound.
// A binding that's only partly known is a hint, which gives way to the term.
fn bind(pattern: Term, term: Term, edit bindings: [Term]) -> Bool {
  if term is :unknown { return true }
  match pattern {
    :parameter(position) => {
      if bindings[position].is_known() { return bindings[position] == term or not term.is_known() }
      bindings[position] = term.completed_by(bindings[position])
      true
    }
    :unknown => panic("a signature is known")
    :applied(id, patterns) => {
      :applied(found, arguments) = term else return false
      if found != id or arguments.size != patterns.size { return false }
      for position, inner in patterns {
        if not bind(inner, arguments[position], edit bindings) { return false }
      }

      true
    }
  }
}
