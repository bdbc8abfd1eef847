// Starts at main, and makes a concrete copy of each definition for each combination that's needed.
part proofs/stamper

import ./catalog { Catalog }
import ./combinations { Combinations }
import ./concrete { Combination, CombinationId, Instance, InstanceId }
import ./generic { BuiltIn, Definition, DefinitionId, Term, Use }
import ./needs
import ./problem { Problem, Step }

pub data Limits {
  max_names: Int = 100,       // In one combination. `swap[Int, Box[Text]]` has four.
  max_copies: Int = 100_000,  // Of all generic definitions together.
}

// A chain shows each place in the source this many times, which is enough to see a pattern.
const max_repeats = 3

// A combination that's over the limit can be huge, so a chain shows only the start of each
// argument.
const names_shown_per_argument = 11

// Which instance first needed another, and where.
type Cause { needed_by: InstanceId, at: Size }

type Stamper {
  definitions: read List<Definition>,
  limits: Limits,
  combinations: Combinations,
  needed: Catalog<CombinationId>,  // This gives each instance its id.
  instances: List<Instance> = [],
  causes: List<Cause?> = [],  // One for each instance. Only main has none.
  copy_count: Int = 0,
}
  claim @instances.size == @needed.keys.size
  claim every id, instance in @instances { instance.combination == @needed.keys[id] }

// No combination has two ids, and no id has two instances.
pub spec fn has_no_duplicates(program: concrete.Program) -> Bool {
  (every i, a in program.combinations {
    every j in 0..i { a != program.combinations[j] }
  })
    and every i, a in program.instances {
      every j in 0..i { a.combination != program.instances[j].combination }
    }
}

pub spec fn combinations_made(program: concrete.Program) -> [CombinationId] {
  program.instances.map(instance => instance.combination)
}

pub spec fn starts_at_main(source: generic.Program, program: concrete.Program) -> Bool {
  source.ids.get("main") is some(main)
    and program.instances.get(concrete.main_id) is some(first)
    and needs.stands_for(program.combinations, :applied(main, []), [], first.combination)
    and program.definitions.get(first.definition) is some(definition)
    and definition.type_parameters.is_empty()
}

pub spec fn is_within(limits: Limits, all: [Combination], made: [CombinationId]) -> Bool {
  needs.has_arguments_first(all)
    and made.count(id => needs.has_arguments(all, id)) <= limits.max_copies
    and every id in made {
      id < all.size and needs.count_names(all)[id] <= limits.max_names
    }
}

pub fn stamp(program: generic.Program, limits: Limits) -> concrete.Program {
  claim if succeeds { identical(result.definitions, program.definitions) }
  claim if succeeds { has_no_duplicates(result) }

  // Main is made, and so is all that it needs, and nothing else.
  claim if succeeds { starts_at_main(program, result) }
  claim if succeeds {
    every instance in result.instances {
      needs.is_linked(result.definitions, result.combinations, combinations_made(result), instance)
    }
  }

  claim if succeeds { needs.are_all_reached(result.instances) }
  claim if succeeds {
    is_within(limits, result.combinations, combinations_made(result))
  }

  var stamper = Stamper {
    definitions: program.definitions,
    limits,
    combinations: Combinations.new(),
    needed: Catalog.new(),
  }

  main_term = Term.applied(find_main(program), [])
  main = stamper.combinations.combine(main_term, [])
  spec at_first = stamper.all()

  // Taking the newest first follows a growing type straight to the limit. Taking the oldest would
  // make every smaller copy first, and there may be exponentially many.
  var pending: List<InstanceId> = [stamper.need(main, none)]
  while pending.pop() is some(id) {
    invariant identical(stamper.definitions, program.definitions) and stamper.limits == limits
    invariant at_first.is_prefix_of(stamper.all()) and stamper.needed.keys.get(0) == main
    invariant stamper.is_within_limits()
    invariant needs.are_all_reached(stamper.instances)
    invariant stamper.has_only_left(pending)

    spec before = stamper
    spec rest = pending
    prove before.has_only_left(rest + [id])
    known = stamper.instances.size
    stamper.link(id)
    push_in_reverse(edit pending, known, stamper.instances.size)
    proof link_keeps_the_rest(before, stamper, id, rest, pending)
    proof link_reaches_what_it_adds(before, stamper, id)
  }

  proof needs.still_stands_for(at_first, stamper.all(), main_term, [], main)
  prove stamper.instances.map(instance => instance.combination) == stamper.needed.keys
  concrete.Program {
    definitions: program.definitions,
    combinations: stamper.combinations.catalog.keys,
    instances: stamper.instances,
  }
}

fn push_in_reverse(edit pending: List<InstanceId>, start: Size, end: Size) {
  require start <= end
  claim (old pending).is_prefix_of(pending) and pending.size == (old pending).size + end - start
  claim every at in (old pending).size..pending.size {
    pending[at] == start + pending.size - 1 - at
  }

  for id in reverse start..end { pending.push(id) }
}

fn find_main(program: generic.Program) -> DefinitionId {
  id = program.ids.get("main") else fail Problem { at: 0, message: "there's no `fn main()`" }
  main = program.definitions[id]
  if main.is_generic() or main.member_count > 0 or main.result() != BuiltIn.unit.term() {
    fail Problem {
      at: main.at,
      message: "`main` can't have type parameters, parameters or a result",
    }
  }

  id
}

// Returns the combination's instance. A new one isn't linked yet.
fn Stamper.need(edit self, combination: CombinationId, cause: Cause?) -> InstanceId {
  claim @has_grown_from(old self) and identical(@combinations, old @combinations)
  claim (old @instances).is_prefix_of(@instances)
  claim if succeeds {
    result < @instances.size and @needed.keys[result] == combination
  }

  claim if succeeds {
    every id in old @instances.size..@instances.size {
      id == result and @instances[id].links.is_empty()
    }
  }

  claim if succeeds and (old self).is_within_limits() { @is_within_limits() }

  id = @needed.add(combination)
  if id < @instances.size { return id }

  @instances.push(Instance {
    combination,
    definition: @combinations.catalog.keys[combination].definition,
  })

  @causes.push(cause)
  if @combinations.name_counts[combination] > @limits.max_names {
    fail @problem(
      id,
      "types grow too large: one combination has over {@limits.max_names} names (--max-names)",
    )
  }

  if not @combinations.catalog.keys[combination].arguments.is_empty() { @copy_count += 1 }
  if @copy_count > @limits.max_copies {
    fail @problem(
      id,
      "this needs over {@limits.max_copies} copies of generic definitions (--max-copies)",
    )
  }

  id
}

// Returns the instance that a term stands for, given the combinations of its parameters.
fn Stamper.need_term(edit self, term: Term, bindings: [CombinationId], cause: Cause) -> InstanceId {
  claim @has_grown_from(old self) and (old @instances).is_prefix_of(@instances)
  claim if succeeds {
    result < @instances.size and needs.stands_for(@all(), term, bindings, @needed.keys[result])
  }

  claim if succeeds {
    every id in old @instances.size..@instances.size {
      id == result and @instances[id].links.is_empty()
    }
  }

  claim if succeeds and (old self).is_within_limits() { @is_within_limits() }

  combination = @combinations.combine(term, bindings)
  proof only_instances_count(old self, self)
  @need(combination, cause)
}

fn Stamper.link(edit self, id: InstanceId) {
  proved require id < @instances.size and @instances[id].links.is_empty()
  claim if succeeds { @has_linked(old self, id) }
  claim if succeeds and (old self).is_within_limits() { @is_within_limits() }

  (definition_id, bindings) = @choose_definition(id)
  @instances[id].definition = definition_id
  definitions = @definitions
  definition = definitions[definition_id]
  links = if definition.form is :built_in(_) {
    @need_uses(id, generic.argument_uses(bindings.size), bindings)
  } else {
    @need_uses(id, definition.uses, bindings)
  }

  @instances[id].links = links
}

// Returns an instance for each use in the definition that `user` copies.
fn Stamper.need_uses(
  edit self,
  user: InstanceId,
  uses: [Use],
  bindings: [CombinationId],
) -> List<InstanceId> {
  claim if succeeds {
    @has_grown_from(old self) and (old @instances).is_prefix_of(@instances)
  }

  claim if succeeds {
    result.size == uses.size and @are_links_for(uses, bindings, result)
  }

  claim if succeeds { @has_added_only(old @instances.size, result) }
  claim if succeeds and (old self).is_within_limits() { @is_within_limits() }

  is_built_in = @definitions[@instances[user].definition].form is :built_in(_)
  var links = List<InstanceId>()
  for position, use in uses {
    invariant links.size == position and @are_links_for(uses, bindings, links)

    // A built-in type isn't in the source, so what it needs is blamed on the place that named it.
    at = if is_built_in { @place(user) } else { use.at }
    spec before = self
    link = @need_term(use.term, bindings, Cause { needed_by: user, at })
    proof links_stay_right(before, self, uses, bindings, links)
    links.push(link)
  }

  links
}

// Returns the definition to copy, and what its type parameters stand for.
fn Stamper.choose_definition(self, id: InstanceId) -> (DefinitionId, List<CombinationId>) {
  claim if succeeds {
    needs.template_of(@definitions, @all(), @instances[id].combination) is some((chosen, bindings))
      and result.0 == chosen
      and result.1 == bindings
  }

  combination = @combinations.catalog.keys[@instances[id].combination]
  definition = @definitions[combination.definition]
  :open_function(cases) =
    definition.form else return (combination.definition, combination.arguments)

  target = @combinations.catalog.keys[combination.arguments[0]]
  case = cases.get(target.definition) else fail @problem(
    id,
    "`{definition.name}` has no case for `{@case_name(combination.arguments[0])}`",
  )

  (case, target.arguments)
}

// A case is named after its type's definition. A function type has no such name.
fn Stamper.case_name(self, target: CombinationId) -> Text {
  all = @combinations.catalog.keys
  definition = @definitions[all[target].definition]
  if definition.form is not :built_in(:function) { return definition.name }
  concrete.title(@definitions, all, target)
}

fn Stamper.place(self, id: InstanceId) -> Size {
  @causes[id]?.at else @definitions[@instances[id].definition].at
}

fn Stamper.title(self, id: InstanceId) -> Text {
  all = @combinations.catalog.keys
  combination = @instances[id].combination
  name_count: Int? = if @combinations.name_counts[combination] > @limits.max_names {
    1 + names_shown_per_argument * all[combination].arguments.size
  } else {
    none
  }

  concrete.title(@definitions, all, combination, name_count)
}

// Returns a problem with an instance, along with the chain of needs from main to it.
fn Stamper.problem(self, culprit: InstanceId, message: Str) -> Problem {
  var path = List<(Cause, InstanceId)>(), current = culprit
  while @causes[current] is some(cause) {
    path.push((cause, current))
    current = cause.needed_by
  }

  var chain = List<Step>(), visits = Map<(DefinitionId, Size), Int>(), skipped = 0
  for (cause, id) in reverse path {
    edit count = visits.get_or_insert((@instances[cause.needed_by].definition, cause.at), 0)
    count += 1
    if count > max_repeats and id != culprit {
      skipped += 1
      continue
    }

    if skipped > 0 { chain.push(:repeats(skipped)) }
    skipped = 0
    chain.push(:at(cause.at, "{@title(cause.needed_by)} needs {@title(id)}"))
  }

  Problem { at: @place(culprit), message, chain }
}
