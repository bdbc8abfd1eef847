// Merges the instances that have the same code and layouts, and call the same functions.
import ./catalog { Catalog }
import ./concrete { CombinationId, Instance, InstanceId, Program }
import ./folding
import ./generic { BuiltIn, Code, Definition }
import ./refinement { Node }

// All that matters about a definition, apart from what its uses stand for. Names don't.
type Shape =
  | built_in(BuiltIn)
  | record
  | function(parameter_count: Size, Code)
  | open_function
  | type_name

// All that matters about an instance, apart from its links. The shape is numbered, so that its code
// is only compared once. Each copy of `type_name` gives its own text, so there the combination
// matters too.
type Label { shape: Size, combination: CombinationId? }

fn shape_of(definition: Definition) -> Shape {
  match definition.form {
    :built_in(built_in) => :built_in(built_in)
    :record => :record
    :function(body) => :function(definition.member_count, body)
    :open_function(_) => :open_function
    :type_name => :type_name
  }
}

spec fn has_same_code(a: Definition, b: Definition) -> Bool {
  match (a.form, b.form) {
    (:built_in(x), :built_in(y)) => x == y
    (:function(x), :function(y)) => x == y and a.member_count == b.member_count
    (:record, :record) | (:open_function(_), :open_function(_)) | (:type_name, :type_name) => true
    else => false
  }
}

// Returns a number for each key. Different keys get different numbers.
fn number<K: Key + Copy + Owned>(keys: [K]) -> List<Size> {
  claim result.size == keys.size
  claim every i in 0..result.size {
    every j in 0..result.size {
      if result[i] == result[j] { keys[i] == keys[j] }
    }
  }

  var known = Catalog<K>.new(), numbers = List<Size>()
  for key in keys {
    invariant every i, id in numbers { id < known.keys.size and known.keys[id] == keys[i] }

    numbers.push(known.add(key))
  }

  numbers
}

fn nodes_of(program: Program) -> List<Node<Label>> {
  claim result.size == program.instances.size
  claim every id, node in result { node.links == program.instances[id].links }
  claim every i, a in program.instances {
    every j, b in program.instances {
      if result[i].label == result[j].label { are_copies_of_same_code(program.definitions, a, b) }
    }
  }

  shapes = number(program.definitions.map(definition => shape_of(definition)))
  program.instances.map(instance => Node {
    label: label_of(instance, program.definitions, shapes),
    links: instance.links,
  })
}

fn label_of(instance: Instance, definitions: [Definition], shapes: [Size]) -> Label {
  is_type_name = definitions[instance.definition].form is :type_name
  Label {
    shape: shapes[instance.definition],
    combination: if is_type_name { instance.combination } else { none },
  }
}

spec fn are_copies_of_same_code(definitions: [Definition], a: Instance, b: Instance) -> Bool {
  a.definition < definitions.size
    and b.definition < definitions.size
    and has_same_code(definitions[a.definition], definitions[b.definition])
    and if definitions[a.definition].form is :type_name { a.combination == b.combination }
}

// An instance is only replaced by one that stays, has the same code and size, and links to the same
// types and functions.
pub spec fn only_equals_are_merged(program: Program) -> Bool {
  every instance in program.instances {
    if instance.merged_into is some(id) {
      id < program.instances.size
        and program.instances[id].merged_into is none
        and program.instances[id].links == instance.links
        and program.instances[id].words == instance.words
        and are_copies_of_same_code(program.definitions, program.instances[id], instance)
    }
  }
}

// Each link leads to what it did before, or to that one's survivor, and nothing else has changed.
pub spec fn is_relinked(before: Instance, after: Instance, instances: [Instance]) -> Bool {
  after.combination == before.combination
    and after.definition == before.definition
    and after.words == before.words
    and after.links.size == before.links.size
    and every k, link in before.links {
      link < instances.size and after.links[k] == (instances[link].merged_into else link)
    }
}

pub fn merge(edit program: Program) {
  require program.instances.all(instance => instance.merged_into is none)
  claim only_equals_are_merged(program)

  // Main, which is first and plain, always survives.
  claim if program.instances.first() is some(main)
      and program.definitions.get(main.definition) is some(definition)
      and definition.type_parameters.is_empty() {
    main.merged_into is none
  }

  claim identical(program.definitions, (old program).definitions)
  claim program.combinations == (old program).combinations
  claim program.instances.size == (old program).instances.size
  claim every id, before in (old program).instances {
    is_relinked(before, program.instances[id], program.instances)
  }

  nodes = nodes_of(program)
  survivors = folding.fold(nodes, preference(program))
  if not keeps_sizes(program.instances, survivors) { panic("equal layouts have different sizes") }

  for id, survivor in survivors {
    // The instances before this one are relinked, and the rest are untouched.
    invariant every i, each in program.instances {
      each.definition == (old program).instances[i].definition
        and each.combination == (old program).instances[i].combination
        and each.words == (old program).instances[i].words
        and each.links
          == (if i < id { nodes[i].links.map(link => survivors[link]) } else { nodes[i].links })
        and each.merged_into
          == (if i < id and survivors[i] != i { some(survivors[i]) } else { none })
    }

    edit instance = program.instances[id]
    instance.links = instance.links.map(link => survivors[link])
    if survivor != id { instance.merged_into = survivor }
  }

  prove every id, survivor in survivors {
    program.instances[survivor].words == program.instances[id].words
  }
}

fn keeps_sizes(instances: [Instance], survivors: [InstanceId]) -> Bool {
  every id, survivor in survivors {
    id < instances.size
      and survivor < instances.size
      and instances[survivor].words == instances[id].words
  }
}

// Plain definitions survive first, and main first of all, so that a generic one is only charged for
// code that wouldn't be there without it.
fn preference(program: Program) -> List<InstanceId> {
  claim if program.instances.first() is some(main)
      and program.definitions.get(main.definition) is some(definition)
      and definition.type_parameters.is_empty() {
    result.first() == 0
  }

  ids = program.ids()
  plain = ids.filter(id => not program.definition_of(id).is_generic())
  plain + ids.filter(id => program.definition_of(id).is_generic())
}
