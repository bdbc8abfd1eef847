// Checks the types in each function's body, once for all of its copies, and turns it into Code.
//
// Types flow from left to right. An expression is checked against the type that its place needs,
// and type arguments are inferred from as much of that as is known, and then from each argument in
// turn.
part checker/calls, checker/inference

import ./generic {
  BuiltIn, Code, Definition, DefinitionId, Program, Term, TooManyNames, Use, UseId,
}
import ./problem { Problem }
import ./scope { Scope }
import ./signatures { Meaning }
import ./syntax { Declaration, Expression, Member, Name, Operator, Reference, WrittenType }

type Checker {
  program: read Program,
  function: read Definition,
  uses: List<Use>,
  scope: Scope,
  first_own: UseId = 0,  // Earlier variables are from outside the innermost anonymous function.
}

type Typed { code: Code, term: Term }

pub fn check(declarations: [Declaration]) -> Program {
  var program = signatures.declare(declarations)
  for position, declaration in declarations {
    match declaration.form {
      :function(body) | :case_for(_, body) => {
        id = signatures.id_of_declaration(position)
        checked = with_body(program, program.definitions[id], body)
        program.definitions[id] = checked
      }
      :record | :open_function => {}
    }
  }

  program
}

fn with_body(program: Program, function: Definition, body: Expression) -> Definition {
  var checker = Checker { program, function, uses: function.uses, scope: Scope.new() }
  for id, parameter in function.members() { checker.scope.add(parameter.name, id) }

  typed = checker.check(body, function.result()) catch TooDeep(_) {
    fail problem.nested_too_deeply(body.at)
  }

  Definition { ..function, uses: checker.uses, form: :function(typed.code) }
}

fn unit(take code: Code) -> Typed { Typed { code, term: BuiltIn.unit.term() } }

fn Checker.show(self, term: Term) -> Text { @program.show(term, @function.type_parameters) }

fn Checker.resolve(self, written: WrittenType) -> Term {
  signatures.resolve(@program, written, @function)
}

fn Checker.mismatch(self, at: Size, wanted: Str, found: Term) -> Problem {
  Problem { at, message: "expected {wanted}, but this is `{@show(found)}`" }
}

fn Checker.add_use(edit self, at: Size, term: Term) -> UseId {
  @uses.push(Use { at, term })
  @uses.size - 1
}

fn Checker.add_variable(edit self, name: Name, term: Term, is_var: Bool) -> UseId {
  id = @uses.size
  @uses.push(Use { at: name.at, term, name: name.text, is_var })
  @scope.add(name.text, id)
  id
}

fn no_variable(at: Size, name: Str) -> Problem {
  Problem { at, message: "there's no variable called `{name}`" }
}

// If `wanted` is only partly known, comparing the answer with it is left to whoever asked for it.
fn Checker.check(edit self, expression: Expression, wanted: Term) -> Typed {
  typed = @infer(expression, wanted)
  @check_type(expression.at, wanted, typed.term)
  typed
}

fn Checker.check_type(self, at: Size, wanted: Term, found: Term) {
  if wanted.is_known() and wanted != found { fail @mismatch(at, "`{@show(wanted)}`", found) }
}

// Here `hint` only fills in what the expression leaves open.
fn Checker.infer(edit self, expression: Expression, hint: Term) -> Typed {
  max_depth syntax.max_nesting

  at = expression.at
  typed = @infer_form(expression, hint) catch TooManyNames(_) { fail problem.too_many_names(at) }
  typed.term.check_size() catch _ { fail problem.too_many_names(at) }
  typed
}

fn Checker.infer_form(edit self, expression: Expression, hint: Term) -> Typed {
  at = expression.at
  match expression.form {
    :literal(literal) => literal_value(literal)
    :name(reference) => @name(at, reference, hint)
    :anonymous(parameters, result, body) => @anonymous(at, parameters, result, body)
    :call(function, arguments) => @call(function, arguments, hint)
    :call_value(function, arguments) => @call_expression(function, arguments, hint)
    :construct(record, fields, values) => @construct(record, fields, values, hint)
    :field(record, name) => @field(record, name)
    :absent(item_type) => @absent(at, item_type, hint)
    :present(item) => @present(at, item, hint)
    :operate(operator, operands) => @operate(operator, operands)
    :branch(condition, then, otherwise) => @conditional(none, condition, then, otherwise, hint)
    :unwrap(name, option, then, otherwise) => @conditional(name, option, then, otherwise, hint)
    :repeat(condition, body) => @repeat(condition, body)
    :block(statements) => @block(statements, hint)
    :declare(name, is_var, written, value) => @declare(name, is_var, written, value)
    :assign(name, value) => @assign(at, name.text, value)
  }
}

fn literal_value(literal: syntax.Literal) -> Typed {
  Typed { code: :literal(literal), term: type_of(literal).term() }
}

table type_of(literal: syntax.Literal) -> BuiltIn {
  :int(_)  => :int
  :bool(_) => :bool
  :text(_) => :text
}

fn arguments_of(term: Term, built_in: BuiltIn) -> List<Term>? {
  :applied(id, arguments) = term else return none
  if id == Int(built_in) { arguments } else { none }
}

fn item_of(option: Term) -> Term? { (try arguments_of(option, :option))[0] }

fn Checker.absent(edit self, at: Size, written: WrittenType?, hint: Term) -> Typed {
  item = if written is some(item_type) { @resolve(item_type) } else { item_of(hint) else :unknown }
  if not item.is_known() {
    fail Problem { at, message: "say which type this is, as in `none[Int]`" }
  }

  Typed { code: :absent(@add_use(at, item)), term: generic.option_of(item) }
}

fn Checker.present(edit self, at: Size, value: Expression, hint: Term) -> Typed {
  item = @check(value, item_of(hint) else :unknown)
  term = generic.option_of(item.term)
  Typed { code: :present(@add_use(at, item.term), take item.code), term }
}

// Checks an `if`, or with a binding an `if let`.
fn Checker.conditional(
  edit self,
  binding: read Name?,
  subject: Expression,
  then: Expression,
  otherwise: Expression?,
  hint: Term,
) -> Typed {
  test = @check(subject, if binding is none { BuiltIn.bool.term() } else { :unknown })
  outer_size = @scope.size()
  variable = binding.map(name => {
    item = item_of(test.term) else fail @mismatch(subject.at, "an `Option`", test.term)
    @add_variable(name, item, is_var: false)
  })

  yes = @check(then, hint)
  @scope.truncate(outer_size)
  no = @otherwise(otherwise, then.at, yes.term)
  code: Code = if variable is some(id) {
    :unwrap(id, take test.code, take yes.code, no)
  } else {
    :branch(take test.code, take yes.code, no)
  }

  Typed { code, term: take yes.term }
}

// An empty `else` is the same as a missing one, so no later pass sees it. Either gives the Unit.
fn Checker.otherwise(edit self, written: Expression?, then_at: Size, wanted: Term) -> Code? {
  if written is some(arm) and arm.form is not :block([]) { return @check(arm, wanted).code }
  @check_type(written?.at else then_at, wanted, BuiltIn.unit.term())
  none
}

fn Checker.repeat(edit self, condition: Expression, body: Expression) -> Typed {
  test = @check(condition, BuiltIn.bool.term())
  unit(:repeat(take test.code, @check(body, BuiltIn.unit.term()).code))
}

fn Checker.block(edit self, statements: [Expression], hint: Term) -> Typed {
  outer_size = @scope.size()
  var codes = List<Code>(), term = BuiltIn.unit.term()
  for position, statement in statements {
    is_last = position == statements.size - 1
    typed = @check(statement, if is_last { hint } else { BuiltIn.unit.term() })
    codes.push(take typed.code)
    term = take typed.term
  }

  @scope.truncate(outer_size)
  Typed { code: :block(codes), term }
}

fn Checker.declare(
  edit self,
  name: Name,
  is_var: Bool,
  written: WrittenType?,
  value: Expression,
) -> Typed {
  typed = @check(value, written.map(each => @resolve(each)) else :unknown)
  unit(:declare(@add_variable(name, typed.term, is_var), take typed.code))
}

fn Checker.assign(edit self, at: Size, name: Str, value: Expression) -> Typed {
  id = @scope.find(name) else fail no_variable(at, name)
  if id < @first_own {
    fail Problem { at, message: "`{name}` is captured, so it can't be assigned here" }
  }

  if not @uses[id].is_var { fail Problem { at, message: "`{name}` isn't a `var`" } }
  unit(:assign(id, @check(value, @uses[id].term).code))
}

fn Checker.field(edit self, record: Expression, name: Name) -> Typed {
  typed = @check(record, :unknown)
  if typed.term is :applied(id, arguments)
      and @program.definitions[id].positions.get(name.text) is some(position) {
    term = @program.definitions[id].uses[position].term.instance(arguments)
    return Typed { code: :field(@add_use(name.at, typed.term), position, take typed.code), term }
  }

  fail Problem { at: name.at, message: "`{@show(typed.term)}` has no field `{name.text}`" }
}

fn Checker.anonymous(
  edit self,
  at: Size,
  parameters: [Member],
  result: WrittenType?,
  body: Expression,
) -> Typed {
  signatures.check_distinct(parameters.map(parameter => parameter.name))
  takes = parameters.map(parameter => @resolve(parameter.written_type))
  gives = signatures.resolve_result(@program, result, @function)
  term = generic.function_of(takes, gives)
  function_type = @add_use(at, term)

  // Ids are given out in order, so this function's own variables begin at the next one.
  outer_first = replace(edit @first_own, @uses.size)
  outer_size = @scope.size()
  var ids = List<UseId>()
  for position, parameter in parameters {
    ids.push(@add_variable(parameter.name, takes[position], is_var: false))
  }

  typed = @check(body, gives)
  @first_own = outer_first
  @scope.truncate(outer_size)
  Typed { code: :anonymous(function_type, ids, take typed.code), term }
}

fn Checker.construct(
  edit self,
  record: Reference,
  fields: [Name],
  values: [Expression],
  hint: Term,
) -> Typed {
  name = record.name
  not_a_record = Problem { at: name.at, message: "`{name.text}` isn't a record" }
  if @function.positions.has(name.text) { fail not_a_record }
  id = signatures.find(@program, name)
  if @program.definitions[id].form is not :record { fail not_a_record }

  field_names = @program.definitions[id].members().map(use => use.name)
  if fields.map(field => field.text) != field_names {
    listed = field_names.join(", ")
    fail Problem {
      at: name.at,
      message: "`{name.text}` needs the fields ({listed}), in that order",
    }
  }

  gives = generic.with_own_parameters(id, @program.definitions[id].type_parameters.size)
  (codes, types) = @apply(id, record, values, gives, hint)
  term = Term.applied(id, types)
  Typed { code: :construct(@add_use(name.at, term), codes), term }
}
