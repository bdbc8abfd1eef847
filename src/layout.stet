// Works out the size of every type. A record holds its fields in line, and an Option is a pointer.
import graph { Graph }
import ./concrete { InstanceId, Program, names_in_a_message }
import ./problem { Problem, Step }

// Records of records can double in size at each line, and a value has to fit on the runtime's
// stack.
pub const max_words = 1 << 20

pub fn measure(edit program: Program) {
  fields = Graph.filled_by(program.instances.size, (edges, id) => {
    if program.definition_of(id).form is :record { edges.add_all(program.instances[id].links) }
  })

  innermost_first = fields.reverse_toposort() catch cycle {
    fail contains_itself(program, cycle.nodes.map(node => InstanceId(node)))
  }

  for id in innermost_first {
    words = match program.definition_of(id).form {
      :built_in(:unit) | :function(_) | :open_function(_) => 0
      :built_in(:bool | :int | :text | :option) => 1
      :record => program.instances[id].links.sum(field => program.instances[field].words)
    }

    if words > max_words {
      message = "`{program.title(id, names_in_a_message)}` takes over {max_words} words"
      fail Problem { at: program.definition_of(id).at, message }
    }

    program.instances[id].words = words
  }
}

fn contains_itself(program: Program, cycle: [InstanceId]) -> Problem {
  titles = cycle.map(id => program.title(id, names_in_a_message))
  var chain = List<Step>()
  for position, id in cycle {
    next = (position + 1) % cycle.size
    field = program.instances[id].links.find(cycle[next]) else panic("a cycle follows fields")
    at = program.definition_of(id).uses[field].at
    chain.push(:at(at, "{titles[position]} contains {titles[next]}"))
  }

  message =
    "`{titles[0]}` contains itself, so it has no size. Put one of these fields in an `Option`"
  Problem { at: program.definition_of(cycle[0]).at, message, chain }
}
