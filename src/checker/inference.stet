// Infers the type arguments of a function or a record.
part of checker

// Checks a value for each member of a definition, or none for a function that's only named. Returns
// their code and the type arguments.
fn Checker.apply(
  edit self,
  id: DefinitionId,
  written: Reference,
  values: [Expression],
  gives: Term,
  hint: Term,
) -> (List<Code>, List<Term>) {
  parameters = copy @program.definitions[id].type_parameters
  var bindings = List.filled(parameters.size, Term.unknown)
  if not written.arguments.is_empty() {
    signatures.check_count(written.name, "type argument", parameters.size, written.arguments.size)
    for position, argument in written.arguments { bindings[position] = @resolve(argument) }
  } else {
    _ = bind(gives, hint, edit bindings)  // If they don't fit, `check` finds the mismatch.
  }

  var codes = List<Code>()
  for position, value in values {
    pattern = copy @program.definitions[id].uses[position].term
    typed = @check(value, pattern.instance(bindings))
    if not bind(pattern, typed.term, edit bindings) {
      // What's wrong with a function is usually a type that an earlier argument settled.
      names = if typed.term.is_function() { @settled(parameters, bindings) } else { parameters }
      fail @mismatch(value.at, "`{@program.show(pattern, names)}`", typed.term)
    }

    codes.push(take typed.code)
  }

  if bindings.find_where(binding => not binding.is_known()) is some(position) {
    fail Problem {
      at: written.name.at,
      message: "can't infer `{parameters[position]}`, so write `{written.name.text}[...]`",
    }
  }

  (codes, bindings)
}

// Returns the type that each parameter stands for, or its own name if that isn't known yet.
fn Checker.settled(self, parameters: [Text], bindings: [Term]) -> List<Text> {
  List.filled_by(parameters.size, at => if bindings[at].is_known() {
    @show(bindings[at])
  } else {
    parameters[at]
  })
}

// Binds the pattern's parameters so that it equals the term, and returns whether that's possible.
// The term's own parameters belong to the function that's being checked, and are never bound.
// A binding that's only partly known is a hint, which gives way to the term.
fn bind(pattern: Term, term: Term, edit bindings: [Term]) -> Bool {
  if term is :unknown { return true }
  match pattern {
    :parameter(position) => {
      if bindings[position].is_known() { return bindings[position] == term or not term.is_known() }
      bindings[position] = term.completed_by(bindings[position])
      true
    }
    :unknown => panic("a signature is known")
    :applied(id, patterns) => {
      :applied(found, arguments) = term else return false
      if found != id or arguments.size != patterns.size { return false }
      for position, inner in patterns {
        if not bind(inner, arguments[position], edit bindings) { return false }
      }

      true
    }
  }
}
