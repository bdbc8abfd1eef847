// Merges the instances that have the same code and layouts, and call the same functions.
import ./catalog { Catalog }
import ./concrete { InstanceId, Program }
import ./folding
import ./generic { BuiltIn, Code, Definition }
import ./refinement { Node }

// All that matters about a definition, apart from what its uses stand for. Names don't.
type Label = built_in(BuiltIn) | record | function(parameter_count: Size, Code) | open_function

fn label_of(definition: Definition) -> Label {
  match definition.form {
    :built_in(built_in) => :built_in(built_in)
    :record => :record
    :function(body) => :function(definition.member_count, body)
    :open_function(_) => :open_function
  }
}

pub fn merge(edit program: Program) {
  var labels = Catalog<Label>.new()
  label_ids = program.definitions.map(definition => labels.add(label_of(definition)))
  nodes = program.instances.map(instance => Node {
    label: label_ids[instance.definition],
    links: instance.links,
  })

  // Plain definitions survive first, and main first of all, so that a generic one is only charged
  // for code that wouldn't be there without it.
  preference = program.ids().sorted_by(id => program.definition_of(id).is_generic())
  survivors = folding.fold(nodes, preference)
  for id, survivor in survivors {
    edit instance = program.instances[id]
    instance.links = instance.links.map(link => survivors[link])
    if survivor != id { instance.merged_into = survivor }
  }
}
