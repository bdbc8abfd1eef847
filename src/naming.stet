// Chooses the name that each instance has in the output.
import ./concrete { InstanceId, Program }

// A longer name wouldn't be read, and the comment above each copy gives its combination in full.
const max_names = 8
const separators = ascii_set("[](), .->")

// Plain definitions keep their names. `swap[Int, Text]` becomes `swap_Int_Text`, with a number
// after it if that's taken.
pub fn output_names(program: Program) -> List<Text> {
  // No two instances get the same name, whatever they're called in the source.
  claim result.size == program.instances.size
  claim every i, name in result {
    every j in 0..i { name != result[j] }
  }

  wishes = program.ids().map(id => wish(program, id))
  var reserved = Set<Text>()
  for id, name in wishes {
    if not program.is_copy(id) { reserved.add(name) }
  }

  var names = List<Text>(), taken = Set<Text>(), last_numbers = Map<Text, Int>()
  for id, wished in wishes {
    invariant names.size == id
    invariant every given in names { taken.has(given) }

    var name = copy wished
    while taken.has(name) or (program.is_copy(id) and reserved.has(name)) {
      edit number = last_numbers.get_or_insert(wished, 1)
      number += 1
      name = "{wished}_{number}"
    }

    taken.add(name)
    names.push(name)
  }

  names
}

fn wish(program: Program, id: InstanceId) -> Text {
  program.title(id, max_names).split_in(separators).filter(part => not part.is_empty()).join("_")
}
