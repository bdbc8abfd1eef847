// Checks names, calls and operators.
part of checker

// As a value, a name means the variable if there is one, and otherwise the function.
fn Checker.name(edit self, at: Size, written: Reference, hint: Term) -> Typed {
  name = written.name
  if @scope.find(name.text) is some(variable) { return @load(variable, written) }
  function = signatures.meaning(@program, name.text) else fail no_variable(at, name.text)
  @use_function(function, written, none, hint)
}

fn Checker.load(self, variable: UseId, written: Reference) -> Typed {
  signatures.check_count(written.name, "type argument", 0, written.arguments.size)
  Typed { code: :load(variable), term: @uses[variable].term }
}

fn Checker.call(edit self, written: Reference, arguments: [Expression], hint: Term) -> Typed {
  name = written.name
  function = signatures.meaning(@program, name.text)

  // A variable only hides a function if its own type is a function type here, before any copying.
  if @scope.find(name.text) is some(variable)
      and (@uses[variable].term.is_function() or function is none) {
    return @call_value(name.at, @load(variable, written), arguments)
  }

  @use_function(function else fail signatures.not_defined(name), written, arguments, hint)
}

// Only the number of parameters and the result are known before the function has been checked.
fn Checker.call_expression(
  edit self,
  function: Expression,
  arguments: [Expression],
  hint: Term,
) -> Typed {
  needed = generic.function_of(List.filled(arguments.size, Term.unknown), hint)
  needed.check_size()
  @call_value(function.at, @infer(function, needed), arguments)
}

fn Checker.call_value(edit self, at: Size, take function: Typed, arguments: [Expression]) -> Typed {
  types =
    arguments_of(function.term, :function) else fail @mismatch(at, "a function", function.term)
  count = types.size - 1
  if arguments.size != count {
    fail problem.wrong_count(at, @show(function.term), "argument", count, arguments.size)
  }

  var codes = List<Code>()
  for position, argument in arguments { codes.push(@check(argument, types[position]).code) }
  function_type = @add_use(at, function.term)
  Typed { code: :call_value(function_type, take function.code, codes), term: types[count] }
}

// Checks a call of a function by its name. If `arguments` is none, the function is only named.
fn Checker.use_function(
  edit self,
  function: Meaning,
  written: Reference,
  arguments: [Expression]?,
  hint: Term,
) -> Typed {
  match function {
    :operator(operator) => @use_operator(operator, written, arguments)
    :definition(id) => @use_definition(id, written, arguments, hint)
  }
}

fn Checker.use_operator(
  edit self,
  operator: Operator,
  written: Reference,
  arguments: [Expression]?,
) -> Typed {
  signatures.check_count(written.name, "type argument", 0, written.arguments.size)
  if arguments is some(operands) {
    signatures.check_count(written.name, "argument", operator.operand_count, operands.size)
    return @operate(operator, operands)
  }

  (takes, gives) = operator_types(operator)
  term = generic.function_of([takes[0].term()], gives.term())
  Typed { code: :built_in_function(operator), term }
}

fn Checker.use_definition(
  edit self,
  id: DefinitionId,
  written: Reference,
  arguments: [Expression]?,
  hint: Term,
) -> Typed {
  program = @program
  definition = program.definitions[id]
  if arguments is some(values) {
    signatures.check_count(written.name, "argument", definition.member_count, values.size)
  }

  gives: Term = if arguments is none { definition.function_type() } else { definition.result() }
  (codes, types) = @apply(id, written, arguments else [], gives, hint)
  use = @add_use(written.name.at, :applied(id, types))
  code: Code = if arguments is none { :function(use) } else { :call(use, codes) }
  Typed { code, term: gives.instance(types) }
}

// Returns the types that an operator takes, and the type that it gives.
fn operator_types(operator: Operator) -> (List<BuiltIn>, BuiltIn) {
  match operator {
    :either | :both | :invert => ([:bool], :bool)
    :equal | :unequal => ([:int, :bool, :text], :bool)
    :less | :at_most | :greater | :at_least => ([:int, :text], :bool)
    :join => ([:text], :text)
    :add | :subtract | :multiply | :divide | :remainder | :negate => ([:int], :int)
    :print => ([:text], :unit)
    :to_text => ([:int], :text)
  }
}

fn Checker.operate(edit self, operator: Operator, operands: [Expression]) -> Typed {
  (allowed, gives) = operator_types(operator)
  first = @check(operands[0], if allowed is [only] { only.term() } else { :unknown })
  if not allowed.any(built_in => built_in.term() == first.term) {
    names = allowed.map(built_in => "`{built_in.spelling}`").join(" or ")
    fail @mismatch(operands[0].at, names, first.term)
  }

  var codes: List<Code> = [take first.code]
  for operand in operands[1..] { codes.push(@check(operand, first.term).code) }
  Typed { code: :operate(operator, codes), term: gives.term() }
}
