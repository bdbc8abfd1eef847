// Works out the size of every type. A record holds its fields in line, and an Option or a function
// value is a pointer.
import graph { Graph }
import ./concrete { Instance, InstanceId, Program }
import ./generic { Form }
import ./problem { Problem, Step }

// Records of records can double in size at each line, and a value has to fit on the runtime's
// stack.
pub const max_words = 1 << 20

// A record is as large as its fields together, and any other value but the Unit takes one word.
spec fn has_right_size(form: Form, links: [InstanceId], sizes: [Size], words: Int) -> Bool {
  match form {
    :record => words == links.sum(field => sizes.get(field) else 0)
      and words <= max_words
      and every field in links { field < sizes.size }
    :built_in(built_in) => words == if built_in is :unit { 0 } else { 1 }
    else => words == 0
  }
}

pub spec fn fits(program: Program, sizes: [Size], id: Int) -> Bool {
  0 <= id < program.instances.size == sizes.size
    and program.instances[id].definition < program.definitions.size
    and has_right_size(
      program.definitions[program.instances[id].definition].form,
      program.instances[id].links,
      sizes,
      sizes[id],
    )
}

pub spec fn is_measured(program: Program) -> Bool {
  every id in 0..program.instances.size {
    fits(program, program.instances.map(instance => instance.words), id)
  }
}

pub fn measure(edit program: Program) {
  claim if succeeds { is_measured(program) }

  // Nothing but the sizes changes.
  claim identical(program.definitions, (old program).definitions)
  claim program.combinations == (old program).combinations
  claim program.instances.size == (old program).instances.size
  claim every id, before in (old program).instances {
    program.instances[id] == Instance { ..before, words: program.instances[id].words }
  }

  sizes = sizes_of(program)
  for id, words in sizes {
    invariant every i, before in (old program).instances {
      program.instances[i]
        == Instance { ..before, words: if i < id { sizes[i] } else { before.words } }
    }

    program.instances[id].words = words
  }
}

fn sizes_of(program: Program) -> List<Size> {
  claim if succeeds { result.size == program.instances.size }
  claim if succeeds {
    every id in 0..result.size { fits(program, result, id) }
  }

  order = innermost_first(program)
  var sizes = List.filled(program.instances.size, Size(0))
  for at, id in order {
    // Every size so far is right, and stays right.
    invariant every i in 0..at { fits(program, sizes, order[i]) }

    words = words_in(program, sizes, id)
    proof keeps_earlier_sizes(program, order, sizes, at, words)
    sizes[id] = words
  }

  sizes
}

fn words_in(program: Program, sizes: [Size], id: InstanceId) -> Size {
  claim id < program.instances.size and program.instances[id].definition < program.definitions.size
  claim if succeeds {
    has_right_size(program.definition_of(id).form, program.instances[id].links, sizes, result)
  }

  words = match program.definition_of(id).form {
    :built_in(:unit) | :function(_) | :open_function(_) | :type_name => 0
    :built_in(:bool | :int | :text | :option | :function) => 1
    :record => program.instances[id].links.sum(field => sizes[field])
  }

  if words > max_words {
    message = "`{program.title(id)}` takes over {max_words} words"
    fail Problem { at: program.definition_of(id).at, message }
  }

  Size(words)
}

spec fn fields_of(program: Program, id: Int) -> [InstanceId] {
  instance = program.instances.get(id) else return []
  definition = program.definitions.get(instance.definition) else return []
  if definition.form is :record { instance.links } else { [] }
}

spec fn has_fields_first(program: Program, order: [InstanceId]) -> Bool {
  every at, id in order {
    every field in fields_of(program, id) {
      any i in 0..at { order[i] == field }
    }
  }
}

// Returns every instance, with each record after its fields.
fn innermost_first(program: Program) -> List<InstanceId> {
  claim if succeeds { has_fields_first(program, result) }
  claim if succeeds {
    every id in 0..program.instances.size {
      any listed in result { listed == id }
    }
  }

  edges = field_edges(program)
  fields = Graph.from_edges(program.instances.size, edges) else panic("a field is an instance")

  order = fields.reverse_toposort() catch cycle {
    fail contains_itself(program, cycle.nodes.map(node => InstanceId(node)))
  }

  order.map(node => InstanceId(node))
}

fn field_edges(program: Program) -> List<(Int, Int)> {
  claim every id in 0..program.instances.size {
    every field in fields_of(program, id) { result.has((id, field)) }
  }

  var edges = List<(Int, Int)>()
  for id, instance in program.instances {
    if program.definition_of(id).form is not :record { continue }
    for link in instance.links { edges.push((id, link)) }
  }

  edges
}

// Setting the next size spoils no earlier one, since either nothing so far holds that type, or it
// had this size already.
proof fn keeps_earlier_sizes(
  program: Program,
  order: [InstanceId],
  sizes: [Size],
  at: Size,
  words: Size,
) {
  require has_fields_first(program, order), at < order.size, order[at] < sizes.size
  require sizes.size == program.instances.size
  require every i in 0..at { fits(program, sizes, order[i]) }
  require program.instances[order[at]].definition < program.definitions.size
  require has_right_size(
    program.definitions[program.instances[order[at]].definition].form,
    program.instances[order[at]].links,
    sizes,
    words,
  )
  claim every i in 0..=at {
    fits(program, sizes.with_item_at(order[at], words), order[i])
  }

  next = sizes.with_item_at(order[at], words)
  prove every i in 0..at { next[order[i]] == sizes[order[i]] }
}

fn contains_itself(program: Program, cycle: [InstanceId]) -> Problem {
  titles = cycle.map(id => program.title(id))
  var chain = List<Step>()
  for position, id in cycle {
    next = (position + 1) % cycle.size
    field = program.instances[id].links.find(cycle[next]) else panic("a cycle follows fields")
    at = program.definition_of(id).uses[field].at
    chain.push(:at(at, "{titles[position]} contains {titles[next]}"))
  }

  message =
    "`{titles[0]}` contains itself, so it has no size. Put one of these fields in an `Option`"
  Problem { at: program.definition_of(cycle[0]).at, message, chain }
}
