// A program in which every type is known. These types have no way to hold a type parameter.
import ./generic { BuiltIn, Definition, DefinitionId }

pub type CombinationId = Size  // A position in `Program.combinations`.
pub type InstanceId = Size     // A position in `Program.instances`.

// A type or a function with all of its type arguments, such as `swap[Int, Box[Text]]`.
pub data Combination { definition: DefinitionId, arguments: List<CombinationId> }

// A concrete copy of a definition.
pub data Instance {
  combination: CombinationId,
  definition: DefinitionId,  // For an open function, this is the case that was chosen.
  links: List<InstanceId> = [],  // What each of the definition's uses stands for in this copy.
  words: Size = 0,  // For a type, the size of its values, once the program has been measured.
  merged_into: InstanceId? = none,  // If this is set, nothing links to this instance any more.
}

pub const main_id: InstanceId = 0

pub data Program {
  definitions: List<Definition>,
  combinations: List<Combination>,
  instances: List<Instance>,
}

pub fn Program.ids(self) -> List<InstanceId> {
  List.filled_by(@instances.size, id => InstanceId(id))
}

pub fn Program.definition_of(self, id: InstanceId) -> read Definition {
  @definitions[@instances[id].definition]
}

// Returns whether the instance has type arguments.
pub fn Program.is_copy(self, id: InstanceId) -> Bool {
  not @combinations[@instances[id].combination].arguments.is_empty()
}

// Returns the name as the author would write it.
pub fn Program.title(self, id: InstanceId, name_count: Int? = none) -> Text {
  title(@definitions, @combinations, @instances[id].combination, name_count)
}

// Shows all of a combination's names, or else about `name_count` of them and `...` for the rest.
pub fn title(
  definitions: [Definition],
  combinations: [Combination],
  id: CombinationId,
  name_count: Int? = none,
) -> Text {
  if name_count is some(count) and count < 1 { return "..." }
  arguments = combinations[id].arguments
  share = if arguments.is_empty() { none } else { name_count.map(n => (n - 1) / arguments.size) }
  shown = arguments.map(argument => title(definitions, combinations, argument, share))
  ends_in_unit =
    arguments.last() is some(last) and combinations[last].definition == Int(BuiltIn.unit)
  definitions[combinations[id].definition].spell(shown, ends_in_unit)
}
