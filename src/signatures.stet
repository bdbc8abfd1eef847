// Turns declarations into definitions, with every name resolved. It doesn't look inside bodies.
import ./case_parameters
import ./generic { BuiltIn, Definition, DefinitionId, Program, Term, Use }
import ./problem { Problem }
import ./syntax { Declaration, Name, Operator, Reference, WrittenType }

pub fn id_of_declaration(position: Size) -> DefinitionId { BuiltIn.all.size + position }

pub fn declare(declarations: [Declaration]) -> Program {
  var program = Program {}
  for built_in in BuiltIn.all {
    program.ids[built_in.spelling] = program.definitions.size
    program.definitions.push(built_in_definition(built_in))
  }

  // Every name is known before any is looked up, so the order of declarations doesn't matter.
  add_names(edit program, declarations)
  case_parameters.check_all(declarations, program.ids)
  for declaration in declarations { add_definition(edit program, declaration) }
  add_type_name(edit program)

  for position, declaration in declarations {
    id = id_of_declaration(position)
    program.definitions[id].uses = signature(program, declaration, program.definitions[id])
  }

  for position, declaration in declarations {
    if declaration.form is :case_for(target, _) {
      add_case(edit program, id_of_declaration(position), declaration.name, target)
    }
  }

  program
}

// Gives each name to its first declaration. Only its open function leads to a case.
fn add_names(edit program: Program, declarations: [Declaration]) {
  for position, declaration in declarations {
    if declaration.form is :case_for(_, _) { continue }
    _ = program.ids.get_or_insert(declaration.name.text, id_of_declaration(position))
  }
}

fn built_in_definition(built_in: BuiltIn) -> Definition {
  Definition {
    at: 0,
    name: built_in.spelling,
    type_parameters: if built_in is :option { ["T"] } else { [] },
    member_count: 0,
    positions: Map(),
    uses: [],
    form: :built_in(built_in),
  }
}

// This is `fn type_name[T]() -> Text`, unless the program has its own function of that name.
fn add_type_name(edit program: Program) {
  name = "type_name"
  if program.ids.has(name) { return }

  program.ids[name] = program.definitions.size
  program.definitions.push(Definition {
    at: 0,
    name,
    type_parameters: ["T"],
    member_count: 0,
    positions: Map(),
    uses: [Use { at: 0, term: BuiltIn.text.term() }],
    form: :type_name,
  })
}

fn already_defined(name: Name) -> Problem {
  Problem { at: name.at, message: "`{name.text}` is already defined" }
}

fn add_positions(edit positions: Map<Text, Size>, names: [Name]) {
  for position, name in names {
    if positions.has(name.text) { fail already_defined(name) }
    positions[name.text] = position
  }
}

pub fn check_distinct(names: [Name]) {
  var positions = Map<Text, Size>()
  add_positions(edit positions, names)
}

fn add_definition(edit program: Program, declaration: Declaration) {
  name = declaration.name
  var positions = Map<Text, Size>()
  add_positions(edit positions, declaration.type_parameters)
  add_positions(edit positions, declaration.members.map(member => member.name))
  if declaration.form is :open_function and declaration.type_parameters.size != 1 {
    fail Problem { at: name.at, message: "an open function has exactly one type parameter" }
  }

  var title = copy name.text
  if declaration.form is :case_for(target, _) {
    title.add(" for {target.text}")
  } else if meaning(program, title) != :definition(program.definitions.size) {
    fail already_defined(name)
  }

  program.definitions.push(Definition {
    at: name.at,
    name: title,
    type_parameters: declaration.type_parameters.map(parameter => parameter.text),
    member_count: declaration.members.size,
    positions,
    uses: [],
    form: match declaration.form {
      :record => :record
      :function(_) | :case_for(_, _) => :function(:block([]))  // The checker fills this in.
      :open_function => :open_function(Map())
    },
  })
}

fn signature(program: Program, declaration: Declaration, definition: Definition) -> List<Use> {
  var uses = List<Use>()
  for member in declaration.members {
    term = resolve(program, member.written_type, definition)
    uses.push(Use { at: member.written_type.at(), term, name: member.name.text })
  }

  if declaration.result is some(written) {
    uses.push(Use { at: written.at(), term: resolve(program, written, definition) })
  } else if declaration.form is not :record {
    uses.push(Use { at: definition.at, term: BuiltIn.unit.term() })
  }

  uses
}

// `print` and `to_text` are operators that are written as calls, and so have no definitions.
pub type Meaning = operator(Operator) | definition(DefinitionId)

// Returns what a name means where no variable or type parameter hides it.
pub fn meaning(program: Program, name: Str) -> Meaning? {
  if syntax.built_in_function(name) is some(operator) { return :operator(operator) }
  :definition(try program.ids.get(name))
}

pub fn find(program: Program, name: Name) -> DefinitionId {
  program.ids.get(name.text) else fail not_defined(name)
}

pub fn not_defined(name: Name) -> Problem {
  Problem { at: name.at, message: "`{name.text}` isn't defined" }
}

pub fn check_count(name: Name, noun: Str, wanted: Size, given: Size) {
  if given != wanted {
    fail problem.wrong_count(name.at, name.text, noun, wanted, given)
  }
}

// Resolves a type that's written inside `owner`, whose type parameters are in scope.
pub fn resolve(program: Program, written: WrittenType, owner: Definition) -> Term {
  match written {
    :named(reference) => resolve_name(program, reference, owner)
    :function(_, parameters, result) => generic.function_of(
      parameters.map(parameter => resolve(program, parameter, owner)),
      resolve_result(program, result, owner),
    )
  }
}

pub fn resolve_result(program: Program, written: WrittenType?, owner: Definition) -> Term {
  if written is some(result) { resolve(program, result, owner) } else { BuiltIn.unit.term() }
}

fn resolve_name(program: Program, written: Reference, owner: Definition) -> Term {
  if owner.positions.get(written.name.text) is some(position) {
    check_count(written.name, "type argument", 0, written.arguments.size)
    return :parameter(position)
  }

  id = find(program, written.name)
  wanted = program.definitions[id].type_parameters.size
  check_count(written.name, "type argument", wanted, written.arguments.size)
  :applied(id, written.arguments.map(argument => resolve(program, argument, owner)))
}

fn add_case(edit program: Program, id: DefinitionId, name: Name, target: Name) {
  open_id = find(program, name)
  target_id = find(program, target)
  if program.definitions[open_id].form is not :open_function(_) {
    fail Problem { at: name.at, message: "`{name.text}` isn't an open function" }
  }

  case = program.definitions[id]
  count = case.type_parameters.size
  check_count(target, "type parameter", program.definitions[target_id].type_parameters.size, count)

  arguments = [generic.with_own_parameters(target_id, count)]
  wanted = program.definitions[open_id].uses.map(use => use.term.instance(arguments)) catch _ {
    fail problem.too_many_names(name.at)
  }

  if case.uses.map(use => use.term) != wanted {
    shown = wanted.map(term => program.show(term, case.type_parameters))
    types = "({shown[..shown.size - 1].join(", ")}) -> {shown[shown.size - 1]}"
    fail Problem { at: name.at, message: "`{case.name}` must have the types `{types}`" }
  }

  title = Name { at: name.at, text: case.name }
  :open_function(cases) = edit program.definitions[open_id].form else panic("tested above")
  if cases.has(target_id) { fail already_defined(title) }
  cases[target_id] = id
}
