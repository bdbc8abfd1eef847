// What becomes of the built-in `type_name`, both in the output and in bytecode.
//
// A call is replaced by its text. Only a copy that's used as a value needs a function.
import ./concrete { InstanceId, Program }

// Both have just copies of `type_name`.
pub data TypeNames { texts: Map<InstanceId, Frozen<Text>>, values: Set<InstanceId> }

pub fn TypeNames.new(program: Program) -> TypeNames {
  var found = TypeNames { texts: Map(), values: Set() }
  for id, instance in program.instances {
    definition = program.definition_of(id)
    if definition.form is :type_name { found.texts[id] = Frozen.of(text_of(program, id)) }
    for position, use in definition.uses {
      if not use.is_function_value { continue }
      link = instance.links[position]
      if program.definition_of(link).form is :type_name { found.values.add(link) }
    }
  }

  found
}

// Merging changes links but never a combination, so this is the type that the source meant.
fn text_of(program: Program, id: InstanceId) -> Text {
  arguments = program.combinations[program.instances[id].combination].arguments
  concrete.title(program.definitions, program.combinations, arguments[0])
}
