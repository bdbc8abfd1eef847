// Writes a concrete program as source text, which this compiler can read and run again.
import ./concrete { InstanceId, Program }
import ./contents { Contents, Item }
import ./generic { Code, Use, UseId }
import ./lexer
import ./naming { Mentions, Variable }
import ./syntax { Operator, tightest }

// Writes one record or function.
type Writer {
  program: read Program,
  names: [Text],
  contents: read Contents,
  uses: [Use],
  links: [InstanceId],
  renamed: Map<UseId, Text> = Map(),
  mentions: Mentions = Mentions {},
  text: Text = "",
  indent: Size = 0,
}

pub fn emit(program: Program) -> Text {
  names = naming.output_names(program)
  contents = Contents(program)
  var headings = program.ids().map(id => heading(program, id))
  for id, instance in program.instances {
    if instance.merged_into is some(survivor) {
      headings[survivor].add("// also {program.title(id)}\n")
    }
  }

  items = contents.items.sorted_by(item => program.instances[item.id].definition)
  items.map(item => headings[item.id] + declaration(program, names, contents, item)).join("\n")
}

fn heading(program: Program, id: InstanceId) -> Text {
  if program.definition_of(id).form is :record {
    return "// {program.title(id)}: {program.instances[id].words.with_noun("word", "words")}\n"
  }

  if program.is_copy(id) { "// {program.title(id)}\n" } else { "" }
}

fn declaration(program: Program, names: [Text], contents: Contents, item: Item) -> Text {
  name = names[item.id]
  definition = program.definition_of(item.id)
  links = program.instances[item.id].links
  var writer = Writer { program, names, contents, uses: definition.uses, links }
  match item.form {
    :record => {
      members = writer.members(definition.member_count)
      "record {name} {if members.is_empty() { "\{}" } else { "\{ {members} }" }}\n"
    }
    :constant(text) => "fn {name}() -> Text \{\n  {lexer.quote(text)}\n}\n"
    :function(body) => {
      writer.write_body(body)
      arrow = writer.arrow(links[definition.member_count])
      "fn {name}({writer.members(definition.member_count)}){arrow} {writer.text}\n"
    }
  }
}

// Writing the body shows which functions it mentions, and so whether a variable is in the way.
fn Writer.write_body(edit self, body: Code) {
  @write(body)
  @renamed = naming.renamed_variables(@variables(), @mentions)
  if not @renamed.is_empty() {
    @text = ""
    @write(body)
  }
}

// Returns one for each use. Those that aren't variables have an empty name, which hides nothing.
fn Writer.variables(self) -> List<Variable> {
  List.filled_by(@uses.size, use => Variable {
    name: @uses[use].name,
    is_function: @program.definition_of(@links[use]).form is :built_in(:function),
  })
}

fn Writer.name(self, use: UseId) -> Text { @name_of_instance(@links[use]) }
fn Writer.variable(self, use: UseId) -> Text { @renamed.get(use) else @uses[use].name }
fn Writer.with_type(self, use: UseId) -> Text { "{@variable(use)}: {@name(use)}" }

fn Writer.members(self, count: Size) -> Text {
  List.filled_by(count, use => @with_type(use)).join(", ")
}

// An Option or a function value is a pointer whatever it points to, so its type stays built in.
fn Writer.name_of_instance(self, id: InstanceId) -> Text {
  definition = @program.definition_of(id)
  if definition.form is not :built_in(:option | :function) { return @names[id] }
  links = @program.instances[id].links
  definition.spell(links.map(link => @name_of_instance(link)), @is_unit(links[links.size - 1]))
}

fn Writer.is_unit(self, id: InstanceId) -> Bool {
  @program.definition_of(id).form is :built_in(:unit)
}

fn Writer.arrow(self, result: InstanceId) -> Text {
  generic.arrow(@name_of_instance(result), @is_unit(result))
}

fn Writer.field_name(self, record_type: UseId, position: Size) -> Text {
  @program.definition_of(@links[record_type]).uses[position].name
}

fn Writer.new_line(edit self) { @text.add("\n{"  ".repeat(@indent)}") }

// Writes code, in parentheses if it binds less tightly than `lowest`.
fn Writer.write(edit self, code: Code, lowest: Int = 0) {
  match code {
    :literal(:int(value)) => @text.add_int(value)
    :literal(:bool(value)) => @text.add("{value}")
    :literal(:text(value)) => @text.add(lexer.quote(value))
    :load(variable) => @text.add(@variable(variable))
    :function(function) => @function(@name(function))
    :built_in_function(operator) => @function(operator.symbol)
    :anonymous(function_type, parameters, body) => {
      result = @program.instances[@links[function_type]].links[parameters.size]
      listed = parameters.map(parameter => @with_type(parameter)).join(", ")
      @after("fn({listed}){@arrow(result)} ", body)
    }
    :call(function, _) if @contents.text_for_call(@links[function]) is some(text) =>
      @text.add(lexer.quote(text))
    :call(function, arguments) => @call(@name(function), arguments)
    :call_value(_, function, arguments) => {
      // Without parentheses, this would be read as a direct call, which has another size.
      is_named = function is :function(_) | :built_in_function(_)
      @after(if is_named { "(" } else { "" }, function)
      if is_named { @text.add(")") }
      @arguments(arguments)
    }
    :construct(record_type, fields) => {
      @text.add("{@name(record_type)}(")
      for position, field in fields {
        if position > 0 { @text.add(", ") }
        @after("{@field_name(record_type, position)}: ", field)
      }

      @text.add(")")
    }
    :field(record_type, position, record) => {
      @write(record, tightest)
      @text.add(".{@field_name(record_type, position)}")
    }
    :absent(item_type) => @text.add("none[{@name(item_type)}]")
    :present(_, item) => {
      @after("some(", item)
      @text.add(")")
    }
    :operate(operator, operands) => {
      if operator.precedence < lowest { @text.add("(") }
      @operation(operator, operands)
      if operator.precedence < lowest { @text.add(")") }
    }
    :branch(condition, then, otherwise) => {
      @after("if ", condition)
      @arms(then, otherwise)
    }
    :unwrap(variable, option, then, otherwise) => {
      @after("if let {@variable(variable)} = ", option)
      @arms(then, otherwise)
    }
    :repeat(condition, body) => {
      @after("while ", condition)
      @after(" ", body)
    }
    :block(statements) => @block(statements)
    :declare(variable, value) => {
      keyword = if @uses[variable].is_var { "var" } else { "let" }
      @after("{keyword} {@with_type(variable)} = ", value)
    }
    :assign(variable, value) => @after("{@variable(variable)} = ", value)
  }
}

fn Writer.after(edit self, prefix: Str, code: Code, lowest: Int = 0) {
  @text.add(prefix)
  @write(code, lowest)
}

fn Writer.function(edit self, name: Str) {
  @mentions.named.add(name)
  @text.add(name)
}

fn Writer.call(edit self, name: Str, arguments: [Code]) {
  @mentions.called.add(name)
  @text.add(name)
  @arguments(arguments)
}

fn Writer.arguments(edit self, arguments: [Code]) {
  @text.add("(")
  for position, argument in arguments {
    @after(if position > 0 { ", " } else { "" }, argument)
  }

  @text.add(")")
}

fn Writer.operation(edit self, operator: Operator, operands: [Code]) {
  if operator.is_call() { return @call(operator.symbol, operands) }
  if operands is [operand] {
    space = if operator is :invert { " " } else { "" }
    return @after("{operator.symbol}{space}", operand, operator.precedence)
  }

  @write(operands[0], operator.precedence)
  @after(" {operator.symbol} ", operands[1], operator.precedence + 1)
}

fn Writer.arms(edit self, then: Code, otherwise: Code?) {
  @after(" ", then)
  if otherwise is some(arm) { @after(" else ", arm) }
}

fn Writer.block(edit self, statements: [Code]) {
  @text.add("\{")
  @indent += 1
  for statement in statements {
    @new_line()
    @write(statement)
  }

  @indent -= 1
  if not statements.is_empty() { @new_line() }
  @text.add("}")
}
