// Chooses the name that each instance and each variable has in the output.
import ./concrete { InstanceId, Program }

// A longer name wouldn't be read, and the comment above each copy gives its combination in full.
const max_names = 8
const separators = ascii_set("[](), .->")

// Plain definitions keep their names. `swap[Int, Text]` becomes `swap_Int_Text`, with a number
// after it if that's taken.
pub fn output_names(program: Program) -> List<Text> {
  // No two instances get the same name, whatever they're called in the source.
  claim result.size == program.instances.size
  claim every i, name in result {
    every j in 0..i { name != result[j] }
  }

  wishes = program.ids().map(id => wish(program, id))
  var reserved = Set<Text>()
  for id, name in wishes {
    if not program.is_copy(id) { reserved.add(name) }
  }

  var names = List<Text>(), taken = Set<Text>(), last_numbers = Map<Text, Int>()
  for id, wished in wishes {
    invariant every given in names { taken.has(given) }

    var name = copy wished
    while taken.has(name) or (program.is_copy(id) and reserved.has(name)) {
      name = numbered(wished, edit last_numbers)
    }

    taken.add(name)
    names.push(name)
  }

  names
}

fn wish(program: Program, id: InstanceId) -> Text {
  program.title(id, max_names).split_in(separators).filter(part => not part.is_empty()).join("_")
}

pub data Variable { name: Str, is_function: Bool }

// The output's names for the functions that one definition calls, and that it names as values.
pub data Mentions { called: Set<Text> = Set(), named: Set<Text> = Set() }

fn Mentions.could_be_hidden_by(self, name: Str, is_function: Bool) -> Bool {
  @named.has(name) or (is_function and @called.has(name))
}

// A variable that hid nothing in the source may do so in the output, where functions have new names
// and a type parameter may have become a function type. Returns a new name for each one that could.
pub fn renamed_variables(variables: [Variable], mentions: Mentions) -> Map<Size, Text> {
  // Afterwards no variable could hide a function, and only those that could have were renamed.
  claim every id, variable in variables {
    result.has(id) == mentions.could_be_hidden_by(variable.name, variable.is_function)
      and if result.get(id) is some(name) {
        not mentions.could_be_hidden_by(name, variable.is_function)
      }
  }

  // Nor can a new name hide a variable.
  claim every id, name in result {
    (every variable in variables { variable.name != name })
      and every other_id, other in result { other_id == id or other != name }
  }

  var renamed = Map<Size, Text>(), last_numbers = Map<Text, Int>()
  var taken = Set.of(variables.map(variable => "{variable.name}"))
  for id, variable in variables {
    invariant every each in variables { taken.has(each.name) }
    invariant every _, given in renamed { taken.has(given) }

    if not mentions.could_be_hidden_by(variable.name, variable.is_function) { continue }

    var name: Text = variable.name
    while taken.has(name) or mentions.could_be_hidden_by(name, variable.is_function) {
      name = numbered(variable.name, edit last_numbers)
    }

    taken.add(name)
    renamed[id] = name
  }

  renamed
}

// Returns the name with the next number that it hasn't had.
fn numbered(name: Str, edit last_numbers: Map<Text, Int>) -> Text {
  edit number = last_numbers.get_or_insert(name, 1)
  number += 1
  "{name}_{number}"
}
