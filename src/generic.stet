// A checked program that's still generic.
//
// Each definition is a template. Everything in it that can depend on a type parameter is listed in
// its `uses`, so a concrete copy of it is just that list with the parameters filled in.
import ./syntax { Literal, Operator }

pub type DefinitionId = Size  // A position in `Program.definitions`.
pub type UseId = Size         // A position in `Definition.uses`.

// A type such as `Pair[T, Int]`, or a function with its type arguments, such as `swap[T, Int]`. The
// arguments of a function type are its parameters, and then its result.
pub type Term =
  | parameter(Size)
  | applied(DefinitionId, arguments: List<Term>)
  | unknown  // A part of a needed type that has yet to be inferred. No use has one.

// A few lines can double a type again and again, so its size needs a limit before any copy is made.
pub const max_type_names = 1000

pub data TooManyNames {}

// A type or a function that a definition needs. A field, a parameter or a variable has a name too.
pub data Use { at: Size, term: Term, name: Text = "", is_var: Bool = false }

// The first `member_count` uses are a record's fields or a function's parameters. A function's next
// use is its result, and the rest come from its body, anonymous functions included.
pub data Definition {
  at: Size,
  name: Text,
  type_parameters: List<Text>,
  member_count: Size,
  positions: Map<Text, Size>,  // Of each type parameter and member. Their names differ in case.
  uses: List<Use>,
  form: Form,
}

pub type Form =
  | built_in(BuiltIn)
  | record
  | function(body: Code)
  | open_function(cases: Map<DefinitionId, DefinitionId>)  // From a type to its case.
  | type_name  // The built-in function. Each of its copies gives another text.

// A function's body. It has no names, types or source positions of its own, so `==` says whether
// two functions have identical code.
pub type Code =
  | literal(Literal)
  | load(variable: UseId)
  | function(UseId)
  | built_in_function(Operator)
  | anonymous(function_type: UseId, parameters: List<UseId>, body: Code)
  | call(function: UseId, arguments: List<Code>)
  | call_value(function_type: UseId, function: Code, arguments: List<Code>)
  | construct(record_type: UseId, fields: List<Code>)
  | field(record_type: UseId, position: Size, record: Code)
  | absent(item_type: UseId)
  | present(item_type: UseId, item: Code)
  | operate(Operator, operands: List<Code>)
  | branch(condition: Code, then: Code, otherwise: Code?)
  | unwrap(variable: UseId, option: Code, then: Code, otherwise: Code?)
  | repeat(condition: Code, body: Code)
  | block(List<Code>)
  | declare(variable: UseId, value: Code)
  | assign(variable: UseId, value: Code)

// These are the first definitions of every program, in this order.
pub table BuiltIn | spelling: Str {
  unit            | "Unit"
  bool            | "Bool"
  int             | "Int"
  text            | "Text"
  option          | "Option"
  function        | "fn"
}

pub data Program { definitions: List<Definition> = [], ids: Map<Text, DefinitionId> = Map() }

pub fn BuiltIn.term(self) -> Term { :applied(Int(self), []) }
pub fn option_of(item: Term) -> Term { :applied(Int(BuiltIn.option), [item]) }

pub fn function_of(parameters: [Term], result: Term) -> Term {
  :applied(Int(BuiltIn.function), parameters + [result])
}

pub fn Term.is_function(self) -> Bool { self is :applied(id, _) and id == Int(BuiltIn.function) }

pub fn Term.is_known(self) -> Bool {
  match self {
    :parameter(_) => true
    :applied(_, arguments) => arguments.all(argument => argument.is_known())
    :unknown => false
  }
}

// Returns the term with each unknown part taken from the other, where that has the same shape.
pub fn Term.completed_by(self, other: Term) -> Term {
  match (self, other) {
    (:unknown, _) => other
    (:applied(id, own), :applied(other_id, others)) if id == other_id and own.size == others.size =>
      :applied(id, List.filled_by(own.size, at => own[at].completed_by(others[at])))
    else => self
  }
}

pub fn Definition.is_generic(self) -> Bool { not @type_parameters.is_empty() }
pub fn Definition.is_built_in(self) -> Bool { @form is :built_in(_) | :type_name }
pub fn Definition.members(self) -> [Use] { @uses[..@member_count] }
pub fn Definition.result(self) -> read Term { @uses[@member_count].term }

// Returns the type that a function has as a value.
pub fn Definition.function_type(self) -> Term {
  function_of(@members().map(member => member.term), @result())
}

// Calls `visit` with each expression that's directly inside this one.
pub fn Code.each_part(self, visit: fn(Code)) {
  match self {
    :literal(_) | :load(_) | :function(_) | :built_in_function(_) | :absent(_) => {}
    :anonymous(_, _, inner) | :field(_, _, inner) | :present(_, inner) => visit(inner)
    :declare(_, value) | :assign(_, value) => visit(value)
    :call(_, parts)
      | :construct(_, parts)
      | :operate(_, parts)
      | :block(parts) => for inner in parts { visit(inner) }
    :call_value(_, function, arguments) => {
      visit(function)
      for argument in arguments { visit(argument) }
    }
    :branch(subject, then, otherwise) | :unwrap(_, subject, then, otherwise) => {
      visit(subject)
      visit(then)
      if otherwise is some(arm) { visit(arm) }
    }
    :repeat(condition, body) => {
      visit(condition)
      visit(body)
    }
  }
}

// Returns the uses of a built-in type, which are its arguments. Its definition can't list them,
// since a function type has any number.
pub fn argument_uses(count: Size) -> List<Use> {
  List.filled_by(count, position => Use { at: 0, term: :parameter(position) })
}

// Returns how many names the term has when it's written out.
pub spec fn Term.name_count(self) -> Int {
  :applied(_, arguments) = self else return 1
  1 + arguments.sum(argument => argument.name_count())
}

pub fn Term.check_size(self) {
  var room = max_type_names
  @take_names(edit room)
}

fn Term.take_names(self, edit room: Int) {
  claim if succeeds { 0 <= room == old room - @name_count() }

  take_one_name(edit room)
  :applied(_, arguments) = self else return
  for argument in arguments { argument.take_names(edit room) }
}

fn take_one_name(edit room: Int) {
  if room < 1 { fail TooManyNames {} }
  room -= 1
}

// Returns the term with each parameter replaced by its argument.
pub fn Term.instance(self, arguments: [Term]) -> Term {
  // Only this can multiply a type's size, so no series of calls can make one run away.
  claim if succeeds { result.name_count() <= max_type_names }

  var room = max_type_names
  @fill_within(arguments, edit room)
}

// Takes each name out of `room` before it's built, and fails as soon as there's too little.
fn Term.fill_within(self, bindings: [Term], edit room: Int) -> Term {
  claim if succeeds { 0 <= room == old room - result.name_count() }

  match self {
    :parameter(position) => {
      bound = bindings[position]
      bound.take_names(edit room)
      bound
    }
    :applied(definition, arguments) => {
      take_one_name(edit room)
      var filled = List<Term>()
      for argument in arguments { filled.push(argument.fill_within(bindings, edit room)) }

      Term.applied(definition, filled)
    }
    :unknown => {
      take_one_name(edit room)
      self
    }
  }
}

// Returns a term such as `Pair[A, B]`.
pub fn with_own_parameters(definition: DefinitionId, count: Size) -> Term {
  :applied(definition, List.filled_by(count, position => Term.parameter(position)))
}

// Returns `name[a, b]`, or just the name if there are no arguments.
pub fn with_arguments(name: Str, arguments: [Text]) -> Text {
  if arguments.is_empty() { name } else { "{name}[{arguments.join(", ")}]" }
}

// Spells the definition with its arguments, as the source does. `ends_in_unit` says whether the
// last of them is the built-in Unit, which a function type leaves out.
pub fn Definition.spell(self, arguments: [Text], ends_in_unit: Bool) -> Text {
  if @form is not :built_in(:function) { return with_arguments(@name, arguments) }
  last = arguments.size - 1
  "fn({arguments[..last].join(", ")}){arrow(arguments[last], ends_in_unit)}"
}

pub fn arrow(result: Str, is_unit: Bool) -> Text {
  if is_unit { "" } else { " -> {result}" }
}

pub fn Program.show(self, term: Term, type_parameters: [Text]) -> Text {
  match term {
    :parameter(position) => type_parameters[position]
    :applied(definition, arguments) => @definitions[definition].spell(
      arguments.map(argument => @show(argument, type_parameters)),
      ends_in_unit: arguments.last() == BuiltIn.unit.term(),
    )
    :unknown => "_"
  }
}
