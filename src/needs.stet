// Says what it means to have made just the copies that main needs. Only claims use this.
import ./concrete { Combination, CombinationId, Instance }
import ./generic { Definition, Term }

// The combination `id` is what the term becomes when its parameters are replaced by `bindings`.
pub spec fn stands_for(all: [Combination], term: Term, bindings: [CombinationId], id: Int) -> Bool {
  match term {
    :parameter(position) => position < bindings.size and bindings[position] == id
    :applied(definition, terms) => 0 <= id < all.size
      and all[id].definition == definition
      and all[id].arguments.size == terms.size
      and every k in 0..terms.size { stands_for(all, terms[k], bindings, all[id].arguments[k]) }
    :unknown => false
  }
}

// Returns the definition to copy for a combination, and what its type parameters stand for. For an
// open function that's the case for its type, with that type's own arguments.
pub spec fn template_of(
  definitions: [Definition],
  all: [Combination],
  id: Int,
) -> (Int, [CombinationId])? {
  combination = try all.get(id)
  definition = try definitions.get(combination.definition)
  :open_function(cases) =
    definition.form else return (combination.definition, combination.arguments)
  target = try all.get(try combination.arguments.get(0))
  (try cases.get(target.definition), target.arguments)
}

// Returns what a copy of the definition needs. A built-in type needs each of its arguments.
pub spec fn terms_used(definition: Definition, bindings: [CombinationId]) -> [Term] {
  if definition.form is not :built_in(_) { return definition.uses.map(use => use.term) }
  range_list(0, bindings.size).map(position => Term.parameter(position))
}

// The instance copies the right definition, and has a link to the right combination for each use.
pub spec fn is_linked(
  definitions: [Definition],
  all: [Combination],
  combination_of: [CombinationId],
  instance: Instance,
) -> Bool {
  template_of(definitions, all, instance.combination) is some((definition, bindings))
    and instance.definition == definition
    and definition < definitions.size
    and instance.links.size == terms_used(definitions[definition], bindings).size
    and every k, link in instance.links {
      link < combination_of.size
        and stands_for(
          all,
          terms_used(definitions[definition], bindings)[k],
          bindings,
          combination_of[link],
        )
    }
}

// Each instance but the first is linked from an earlier one, so all are reached from the first.
pub spec fn are_all_reached(instances: [Instance]) -> Bool {
  every id in 1..instances.size {
    any user in 0..id { instances[user].links.has(id) }
  }
}

// Returns how many names each combination has when it's written out: its own, and its arguments'.
pub spec fn count_names(all: [Combination]) -> [Int] {
  claim result.size == all.size

  last = all.last() else return []
  earlier = count_names(all[..all.size - 1])
  earlier + [1 + last.arguments.sum(argument => earlier.get(argument) else 0)]
}

// Every combination is finite, since its arguments come before it.
pub spec fn has_arguments_first(all: [Combination]) -> Bool {
  every id, combination in all {
    every argument in combination.arguments { argument < id }
  }
}

pub spec fn has_arguments(all: [Combination], id: Int) -> Bool {
  all.get(id) is some(combination) and combination.arguments.size > 0
}

pub proof fn still_stands_for(
  all: [Combination],
  more: [Combination],
  term: Term,
  bindings: [CombinationId],
  id: Int,
) {
  require all.is_prefix_of(more), stands_for(all, term, bindings, id)
  claim stands_for(more, term, bindings, id)

  if term is :applied(_, terms) {
    prove every k in 0..terms.size {
      stands_for(more, terms[k], bindings, all[id].arguments[k])
    } by {
      still_stands_for(all, more, terms[k], bindings, all[id].arguments[k])
    }
  }
}

pub proof fn still_linked(
  definitions: [Definition],
  all: [Combination],
  more: [Combination],
  needed: [CombinationId],
  more_needed: [CombinationId],
  instance: Instance,
) {
  require all.is_prefix_of(more), needed.is_prefix_of(more_needed)
  require is_linked(definitions, all, needed, instance)
  claim is_linked(definitions, more, more_needed, instance)

  if template_of(definitions, all, instance.combination) is some((definition, bindings)) {
    terms = terms_used(definitions[definition], bindings)
    prove every k, link in instance.links {
      stands_for(more, terms[k], bindings, more_needed[link])
    } by {
      still_stands_for(all, more, terms[k], bindings, needed[link])
    }
  }
}
