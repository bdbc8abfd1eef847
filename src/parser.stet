// Reads tokens into declarations, by recursive descent.
import ./case_parameters
import ./lexer { Kind, Token }
import ./problem { Problem }
import ./syntax {
  Declaration, Expression, Form, Member, Name, Operator, Reference, WrittenType, max_nesting,
}

type Parser { tokens: List<Token>, next: Size = 0 }

pub fn parse(source: Str) -> List<Declaration> {
  var parser = Parser { tokens: lexer.tokenize(source) }, declarations = List<Declaration>()
  while parser.peek().kind is not :end {
    declaration = parser.declaration() catch TooDeep(_) {
      fail problem.nested_too_deeply(parser.peek().at)
    }

    declarations.push(declaration)
  }

  declarations
}

fn Parser.peek(self) -> read Token { @tokens[@next] }
fn Parser.sees(self, symbol: Str) -> Bool { @peek().kind is :symbol and @peek().text == symbol }

// A line break ends a statement wherever it can, so `(` or `[` on a new line isn't part of a call.
fn Parser.continues_with(self, symbol: Str) -> Bool { @sees(symbol) and not @peek().starts_line }

fn Parser.eat(edit self, symbol: Str) -> Bool {
  if not @sees(symbol) { return false }
  @next += 1
  true
}

fn Parser.skip(edit self, symbol: Str) {
  if not @eat(symbol) { fail @expected("`{symbol}`") }
}

fn Parser.expected(self, what: Str) -> Problem {
  token = @peek()
  found: Text = match token.kind {
    :end => "the end of the file"
    :text => "a text"
    :name | :capitalized | :number | :symbol => "`{token.text}`"
  }

  Problem { at: token.at, message: "expected {what}, but found {found}" }
}

fn Parser.name(edit self, kind: Kind = :name) -> Name {
  if @peek().kind != kind {
    fail @expected(if kind is :name { "a lower-case name" } else { "a capitalized name" })
  }

  name = Name { at: @peek().at, text: @peek().text }
  @next += 1
  name
}

// Returns whether a list with commas has another item, after `count` of them. If not, it consumes
// the closing bracket.
fn Parser.has_item(edit self, count: Int, close: Str) -> Bool {
  if count > 0 and not @eat(",") and not @sees(close) { fail @expected("`,` or `{close}`") }
  not @eat(close)
}

fn Parser.declaration(edit self) -> Declaration {
  if @eat("record") {
    name = @name(:capitalized)
    type_parameters = @type_parameters()
    members = @members("\{", "}")
    return Declaration { name, type_parameters, members, result: none, form: :record }
  }

  is_open = @eat("open")
  if not @eat("fn") {
    fail @expected(if is_open { "`fn`" } else { "`record`, `fn` or `open fn`" })
  }

  name = @name()
  target: Name? = if not is_open and @eat("for") { @name(:capitalized) } else { none }
  type_parameters = if target is none { @type_parameters() } else { @case_parameters() }
  members = @members("(", ")")
  result = @result()
  if is_open {
    return Declaration { name, type_parameters, members, result, form: :open_function }
  }

  body = @block()
  form: syntax.DeclarationForm = if target is some(case_type) {
    :case_for(case_type, body)
  } else {
    :function(body)
  }

  Declaration { name, type_parameters, members, result, form }
}

fn Parser.type_parameters(edit self) -> List<Name> {
  var names = List<Name>()
  if not @eat("[") { return names }
  while @has_item(names.size, "]") { names.push(@name(:capitalized)) }
  names
}

fn Parser.case_parameters(edit self) -> List<Name> {
  var names = List<Name>()
  if not @eat("[") { return names }
  while @has_item(names.size, "]") {
    name = @name(:capitalized)
    case_parameters.check_as_read(name, has_brackets: @sees("["))
    names.push(name)
  }

  names
}

fn Parser.members(edit self, open: Str, close: Str) -> List<Member> {
  @skip(open)
  var members = List<Member>()
  while @has_item(members.size, close) {
    name = @name()
    @skip(":")
    members.push(Member { name, written_type: @written_type() })
  }

  members
}

fn Parser.result(edit self) -> WrittenType? {
  if @eat("->") { @written_type() } else { none }
}

fn Parser.written_type(edit self) -> WrittenType {
  max_depth max_nesting

  at = @peek().at
  if not @eat("fn") { return :named(@reference(:capitalized)) }
  @skip("(")
  var parameters = List<WrittenType>()
  while @has_item(parameters.size, ")") { parameters.push(@written_type()) }
  :function(at, parameters, @result())
}

fn Parser.reference(edit self, kind: Kind) -> Reference {
  name = @name(kind)
  var arguments = List<WrittenType>()
  if @continues_with("[") {
    @skip("[")
    while @has_item(arguments.size, "]") { arguments.push(@written_type()) }
  }

  Reference { name, arguments }
}

fn Parser.block(edit self) -> Expression {
  at = @peek().at
  @skip("\{")
  var statements = List<Expression>()
  while not @eat("}") {
    statements.push(@statement())
    if not (@eat(";") or @sees("}") or @peek().starts_line) {
      fail @expected("a new line, `;` or `}`")
    }
  }

  Expression { at, form: :block(statements) }
}

fn Parser.statement(edit self) -> Expression {
  at = @peek().at
  is_var = @eat("var")
  if is_var or @eat("let") {
    name = @name()
    written_type: WrittenType? = if @eat(":") { @written_type() } else { none }
    @skip("=")
    return Expression { at, form: :declare(name, is_var, written_type, @expression()) }
  }

  expression = @expression()
  if expression.form is :name(target) and target.arguments.is_empty() and @eat("=") {
    return Expression { at, form: :assign(Name { at, text: target.name.text }, @expression()) }
  }

  expression
}

// Consumes the next token if it's an operator with this many operands and at least this precedence.
fn Parser.operator(edit self, operand_count: Int, lowest: Int) -> Operator? {
  if @peek().kind is not :symbol or (operand_count == 2 and @peek().starts_line) { return none }
  operator = try Operator.all.first_where(
    each => each.operand_count == operand_count and each.precedence >= lowest and @sees(each.symbol)
  )

  @next += 1
  operator
}

fn Parser.expression(edit self, lowest: Int = 0) -> Expression {
  max_depth max_nesting

  start = @peek().at
  var left = if @operator(1, lowest) is some(prefix) {
    Expression { at: start, form: :operate(prefix, [@expression(prefix.precedence)]) }
  } else {
    @primary_with_suffixes()
  }

  loop {
    at = @peek().at
    operator = @operator(2, lowest) else return left
    right = @expression(operator.precedence + 1)
    left = Expression { at, form: :operate(operator, [left, right]) }
  }
}

fn Parser.primary_with_suffixes(edit self) -> Expression {
  start = @peek().at
  var value = Expression { at: start, form: @primary() }
  loop {
    if @eat(".") {
      name = @name()
      value = Expression { at: name.at, form: :field(value, name) }
    } else if @continues_with("(") {
      at = @peek().at
      value = Expression { at, form: :call_value(value, @arguments()) }
    } else {
      return value
    }
  }
}

fn Parser.primary(edit self) -> Form {
  token = copy @peek()
  match token.kind {
    :number => {
      value = token.text.to_int()
        else fail Problem { at: token.at, message: "`{token.text}` isn't a 64-bit whole number" }
      @next += 1
      :literal(:int(value))
    }
    :text => {
      @next += 1
      :literal(:text(token.text))
    }
    :name => @name_or_call()
    :capitalized => @construction()
    :symbol | :end => @keyword_or_bracket()
  }
}

fn Parser.name_or_call(edit self) -> Form {
  reference = @reference(:name)
  if @continues_with("(") { :call(reference, @arguments()) } else { :name(reference) }
}

fn Parser.arguments(edit self) -> List<Expression> {
  @skip("(")
  var arguments = List<Expression>()
  while @has_item(arguments.size, ")") { arguments.push(@expression()) }
  arguments
}

fn Parser.construction(edit self) -> Form {
  record = @reference(:capitalized)
  @skip("(")
  var fields = List<Name>(), values = List<Expression>()
  while @has_item(fields.size, ")") {
    fields.push(@name())
    @skip(":")
    values.push(@expression())
  }

  :construct(record, fields, values)
}

fn Parser.keyword_or_bracket(edit self) -> Form {
  if @eat("true") { return :literal(:bool(true)) }
  if @eat("false") { return :literal(:bool(false)) }
  if @eat("some") { return :present(@parenthesized()) }
  if @sees("(") { return @parenthesized().form }
  if @sees("\{") { return @block().form }
  if @eat("if") { return @conditional() }
  if @eat("while") {
    condition = @expression()
    return :repeat(condition, @block())
  }

  if @eat("fn") {
    parameters = @members("(", ")")
    result = @result()
    return :anonymous(parameters, result, @block())
  }

  if not @eat("none") { fail @expected("an expression") }
  if not @eat("[") { return :absent(none) }
  item_type = @written_type()
  @skip("]")
  :absent(item_type)
}

fn Parser.parenthesized(edit self) -> Expression {
  @skip("(")
  inner = @expression()
  @skip(")")
  inner
}

// Reads what follows `if`.
fn Parser.conditional(edit self) -> Form {
  max_depth max_nesting

  binding: Name? = if @eat("let") { @name() } else { none }
  if binding is not none { @skip("=") }
  subject = @expression()
  then = @block()
  var otherwise: Expression? = none
  if @eat("else") {
    at = @peek().at
    otherwise = if @eat("if") { Expression { at, form: @conditional() } } else { @block() }
  }

  if binding is some(name) { return :unwrap(name, subject, then, otherwise) }
  :branch(subject, then, otherwise)
}
