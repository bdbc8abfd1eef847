// Merges the instances that have the same code and layouts, and call the same functions.
import ./catalog { Catalog }
import ./concrete { InstanceId, Program }
import ./folding
import ./generic { BuiltIn, Code, Definition }
import ./refinement { Node }

// All that matters about a definition, apart from what its uses stand for. Names don't.
type Label = built_in(BuiltIn) | record | function(parameter_count: Size, Code) | open_function

fn label_of(definition: Definition) -> Label {
  match definition.form {
    :built_in(built_in) => :built_in(built_in)
    :record => :record
    :function(body) => :function(definition.member_count, body)
    :open_function(_) => :open_function
  }
}

spec fn has_same_code(a: Definition, b: Definition) -> Bool {
  match (a.form, b.form) {
    (:built_in(x), :built_in(y)) => x == y
    (:function(x), :function(y)) => x == y and a.member_count == b.member_count
    (:record, :record) | (:open_function(_), :open_function(_)) => true
    else => false
  }
}

// Returns a number for each definition's label.
fn number_labels(definitions: [Definition]) -> List<Size> {
  claim result.size == definitions.size
  claim every i in 0..result.size {
    every j in 0..result.size {
      if result[i] == result[j] { has_same_code(definitions[i], definitions[j]) }
    }
  }

  var labels = Catalog<Label>.new(), numbers = List<Size>()
  for definition in definitions {
    invariant every i, number in numbers {
      number < labels.keys.size and labels.keys[number] == label_of(definitions[i])
    }

    numbers.push(labels.add(label_of(definition)))
  }

  numbers
}

pub fn merge(edit program: Program) {
  require program.instances.all(instance => instance.merged_into is none)

  // An instance is only replaced by one that stays, has the same code, and links to the same types
  // and functions.
  claim every instance in program.instances {
    if instance.merged_into is some(id) {
      id < program.instances.size
        and program.instances[id].merged_into is none
        and program.instances[id].links == instance.links
        and has_same_code(program.definition_of(id), program.definitions[instance.definition])
    }
  }

  // Each instance keeps its code, and each link leads to what it did before, or to its survivor.
  claim program.instances.size == (old program).instances.size
  claim every id, before in (old program).instances {
    program.instances[id].definition == before.definition
      and program.instances[id].links
        == before.links.map(link => program.instances[link].merged_into else link)
  }

  label_ids = number_labels(program.definitions)
  nodes = program.instances.map(instance => Node {
    label: label_ids[instance.definition],
    links: instance.links,
  })

  // Plain definitions survive first, and main first of all, so that a generic one is only charged
  // for code that wouldn't be there without it.
  preference = program.ids().sorted_by(id => program.definition_of(id).is_generic())
  survivors = folding.fold(nodes, preference)
  for id, survivor in survivors {
    invariant program.instances.size == nodes.size
    invariant every i, each in program.instances {
      each.definition == (old program).instances[i].definition
        and each.links
          == (if i < id { nodes[i].links.map(link => survivors[link]) } else { nodes[i].links })
        and each.merged_into
          == (if i < id and survivors[i] != i { some(survivors[i]) } else { none })
    }

    edit instance = program.instances[id]
    instance.links = instance.links.map(link => survivors[link])
    if survivor != id { instance.merged_into = survivor }
  }
}
