// What the output contains, whether it's written as text or lowered to bytecode.
//
// That's each of the author's records and functions that wasn't merged away, and what's left of the
// built-in `type_name`. A call of that is replaced by its text, and a copy that's named as a value
// becomes a function that returns it.
import ./concrete { InstanceId, Program }
import ./generic { Code, UseId }

// A record or a function that the output has.
pub data Item { id: InstanceId, form: Form }

pub type Form =
  | record
  | function(body: read Code)
  | constant(Frozen<Text>)  // A function that takes nothing, and returns this.

pub type Contents {
  pub readonly items: List<Item>,
  texts: Map<InstanceId, Frozen<Text>>,  // For each copy of `type_name`.
}

pub fn Contents.new(program: Program) -> Contents {
  var items = List<Item>(), texts = Map<InstanceId, Frozen<Text>>()
  for id, instance in program.instances {
    if instance.merged_into is not none { continue }
    match program.definition_of(id).form {
      :record => items.push(Item { id, form: :record })
      :function(body) => items.push(Item { id, form: :function(body) })
      :type_name => texts[id] = Frozen.of(text_of(program, id))
      :built_in(_) | :open_function(_) => {}
    }
  }

  // Finding the values takes a walk through all of the code, which most programs can do without.
  if not texts.is_empty() {
    is_value = function_values(program)
    for id, text in texts {
      if is_value[id] { items.push(Item { id, form: :constant(text) }) }
    }
  }

  Contents { items, texts }
}

// Returns the text that takes the place of a call, if one does.
pub fn Contents.text_for_call(self, callee: InstanceId) -> read Frozen<Text>? { @texts.get(callee) }

// Merging changes links but never a combination, so this is the type that the source meant.
fn text_of(program: Program, id: InstanceId) -> Text {
  arguments = program.combinations[program.instances[id].combination].arguments
  concrete.title(program.definitions, program.combinations, arguments[0])
}

// Returns whether each instance is a function that's named as a value.
fn function_values(program: Program) -> List<Bool> {
  named = program.definitions.map(definition => {
    var uses = List<UseId>()
    if definition.form is :function(body) { add_named(edit uses, body) }
    uses
  })

  var is_value = List.filled(program.instances.size, false)
  for instance in program.instances {
    for use in named[instance.definition] { is_value[instance.links[use]] = true }
  }

  is_value
}

// Adds each function that the code names as a value.
fn add_named(edit uses: List<UseId>, code: Code) {
  if code is :function(use) { uses.push(use) }
  code.each_part(part => add_named(edit uses, part))
}
