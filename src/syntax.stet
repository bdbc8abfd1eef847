// A program as it's written. Each `at` is a byte offset in the source.

// How deep expressions, and types, may nest. It keeps every pass within the native stack.
pub const max_nesting = 1000

pub data Name { at: Size, text: Text }

// The name of a type or a function, with whatever type arguments are written after it.
pub data Reference { name: Name, arguments: List<WrittenType> }

pub type WrittenType =
  | named(Reference)
  | function(at: Size, parameters: List<WrittenType>, result: WrittenType?)

pub fn WrittenType.at(self) -> Size {
  match self {
    :named(reference) => reference.name.at
    :function(at, _, _) => at
  }
}

// A record's field or a function's parameter.
pub data Member { name: Name, written_type: WrittenType }

pub data Declaration {
  name: Name,
  type_parameters: List<Name>,
  members: List<Member>,
  result: WrittenType?,
  form: DeclarationForm,
}

pub type DeclarationForm =
  | record
  | function(body: Expression)
  | open_function
  | case_for(target: Name, body: Expression)  // What an open function does for one type.

pub data Expression { at: Size, form: Form }

pub type Form =
  | literal(Literal)
  | name(Reference)  // Of a variable or a function.
  | anonymous(parameters: List<Member>, result: WrittenType?, body: Expression)
  | call(function: Reference, arguments: List<Expression>)
  | call_value(function: Expression, arguments: List<Expression>)
  | construct(record: Reference, fields: List<Name>, values: List<Expression>)
  | field(record: Expression, field: Name)
  | absent(item_type: WrittenType?)
  | present(Expression)
  | operate(Operator, operands: List<Expression>)
  | branch(condition: Expression, then: Expression, otherwise: Expression?)
  | unwrap(Name, option: Expression, then: Expression, otherwise: Expression?)
  | repeat(condition: Expression, body: Expression)
  | block(List<Expression>)
  | declare(Name, is_var: Bool, WrittenType?, value: Expression)
  | assign(Name, value: Expression)

pub type Literal = int(Int) | bool(Bool) | text(Text)

// An operator with a higher precedence binds more tightly. The last two are written as calls.
pub table Operator | symbol: Str | operand_count: Int | precedence: Int {
  either           | "or"        | 2                  | 1
  both             | "and"       | 2                  | 2
  invert           | "not"       | 1                  | 3
  equal            | "=="        | 2                  | 4
  unequal          | "!="        | 2                  | 4
  less             | "<"         | 2                  | 4
  at_most          | "<="        | 2                  | 4
  greater          | ">"         | 2                  | 4
  at_least         | ">="        | 2                  | 4
  join             | "++"        | 2                  | 5
  add              | "+"         | 2                  | 6
  subtract         | "-"         | 2                  | 6
  multiply         | "*"         | 2                  | 7
  divide           | "/"         | 2                  | 7
  remainder        | "%"         | 2                  | 7
  negate           | "-"         | 1                  | 8
  print            | "print"     | 1                  | 9
  to_text          | "to_text"   | 1                  | 9
}

// The precedence of calls, fields and whatever else needs no parentheses.
pub const tightest = 9

pub fn Operator.is_call(self) -> Bool { @precedence == tightest }

pub fn built_in_function(name: Str) -> Operator? {
  Operator.all.first_where(operator => operator.is_call() and operator.symbol == name)
}
