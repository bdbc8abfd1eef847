// The rule that a case covers every type argument, and so has only new type parameters in its
// brackets. If they could hide types, a case for every Option could be written `Option[Int]`.
//
// A type there shows itself at one of two moments, and so the rule has two checks.
import ./generic { DefinitionId }
import ./problem { Problem }
import ./syntax { Declaration, Name }

// Only a type has brackets of its own, as in `Option[Box[T]]`. The parser can't read past them, so
// it asks as it reads each name.
pub fn check_as_read(parameter: Name, has_brackets: Bool) {
  if has_brackets { fail is_a_type(parameter) }
}

// A bare name may be a record that's declared later, so this waits until all of the names are
// known. A parameter is capitalized, so it can't be a function's.
pub fn check_all(declarations: [Declaration], names: Map<Text, DefinitionId>) {
  for declaration in declarations {
    if declaration.form is not :case_for(_, _) { continue }
    for parameter in declaration.type_parameters {
      if names.has(parameter.text) { fail is_a_type(parameter) }
    }
  }
}

fn is_a_type(name: Name) -> Problem {
  Problem { at: name.at, message: "`{name.text}` is a type, but a case covers every type argument" }
}
