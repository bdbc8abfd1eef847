// Starts at main, and makes a concrete copy of each definition for each combination that's needed.
import ./catalog { Catalog }
import ./combinations { Combinations }
import ./concrete { CombinationId, Instance, InstanceId, names_in_a_message }
import ./generic { BuiltIn, Definition, DefinitionId }
import ./problem { Problem, Step }

pub data Limits {
  max_names: Int = 100,       // In one combination. `swap[Int, Box[Text]]` has four.
  max_copies: Int = 100_000,  // Of all generic definitions together.
}

// A chain shows each place in the source this many times, which is enough to see a pattern.
const max_repeats = 3

// Which instance first needed another, and where.
type Cause { needed_by: InstanceId, at: Size }

type Stamper {
  definitions: read List<Definition>,
  limits: Limits,
  combinations: Combinations,
  needed: Catalog<CombinationId>,  // This gives each instance its id.
  instances: List<Instance> = [],
  causes: List<Cause?> = [],  // One for each instance. Only main has none.
  copy_count: Int = 0,
}
  claim @instances.size == @needed.keys.size
  claim every id, instance in @instances { instance.combination == @needed.keys[id] }

pub fn stamp(program: generic.Program, limits: Limits) -> concrete.Program {
  // No combination has two ids, and no id has two instances.
  claim if succeeds {
    every i, a in result.combinations {
      every j in 0..i { a != result.combinations[j] }
    }
  }

  claim if succeeds {
    every i, a in result.instances {
      every j in 0..i { a.combination != result.instances[j].combination }
    }
  }

  var stamper = Stamper {
    definitions: program.definitions,
    limits,
    combinations: Combinations.new(),
    needed: Catalog.new(),
  }

  main = stamper.combinations.combine(:applied(find_main(program), []), [])

  // Taking the newest first follows a growing type straight to the limit. Taking the oldest would
  // make every smaller copy first, and there may be exponentially many.
  var pending: List<InstanceId> = [stamper.need(main, none)]
  while pending.pop() is some(id) {
    known = stamper.instances.size
    stamper.link(id)
    for added in reverse known..stamper.instances.size { pending.push(added) }
  }

  concrete.Program {
    definitions: program.definitions,
    combinations: stamper.combinations.catalog.keys,
    instances: stamper.instances,
  }
}

fn find_main(program: generic.Program) -> DefinitionId {
  id = program.ids.get("main") else fail Problem { at: 0, message: "there's no `fn main()`" }
  main = program.definitions[id]
  if main.is_generic() or main.member_count > 0 or main.result() != BuiltIn.unit.term() {
    fail Problem {
      at: main.at,
      message: "`main` can't have type parameters, parameters or a result",
    }
  }

  id
}

// Returns the combination's instance. A new one isn't linked yet.
fn Stamper.need(edit self, combination: CombinationId, cause: Cause?) -> InstanceId {
  id = @needed.add(combination)
  if id < @instances.size { return id }

  @instances.push(Instance {
    combination,
    definition: @combinations.catalog.keys[combination].definition,
  })

  @causes.push(cause)
  if @combinations.name_counts[combination] > @limits.max_names {
    fail @problem(
      id,
      "types keep growing: one combination has over {@limits.max_names} names (--max-names)",
    )
  }

  if not @combinations.catalog.keys[combination].arguments.is_empty() { @copy_count += 1 }
  if @copy_count > @limits.max_copies {
    fail @problem(
      id,
      "this needs over {@limits.max_copies} copies of generic definitions (--max-copies)",
    )
  }

  id
}

fn Stamper.link(edit self, id: InstanceId) {
  (definition_id, bindings) = @choose_definition(id)
  @instances[id].definition = definition_id
  definitions = @definitions
  definition = definitions[definition_id]
  for use in definition.uses {
    // A built-in type isn't in the source, so what it needs is blamed on the place that named it.
    at = if definition.form is :built_in(_) { @place(id) } else { use.at }
    combination = @combinations.combine(use.term, bindings)
    link = @need(combination, Cause { needed_by: id, at })
    @instances[id].links.push(link)
  }
}

// Returns the definition to copy, and what its type parameters stand for.
fn Stamper.choose_definition(self, id: InstanceId) -> (DefinitionId, List<CombinationId>) {
  combination = @combinations.catalog.keys[@instances[id].combination]
  definition = @definitions[combination.definition]
  :open_function(cases) =
    definition.form else return (combination.definition, combination.arguments)

  target = @combinations.catalog.keys[combination.arguments[0]]
  case = cases.get(target.definition) else fail @problem(
    id,
    "`{definition.name}` has no case for `{@definitions[target.definition].name}`",
  )

  (case, target.arguments)
}

fn Stamper.place(self, id: InstanceId) -> Size {
  @causes[id]?.at else @definitions[@instances[id].definition].at
}

fn Stamper.title(self, id: InstanceId) -> Text {
  concrete.title(
    @definitions,
    @combinations.catalog.keys,
    @instances[id].combination,
    names_in_a_message,
  )
}

// Returns a problem with an instance, along with the chain of needs from main to it.
fn Stamper.problem(self, culprit: InstanceId, message: Str) -> Problem {
  var path = List<(Cause, InstanceId)>(), current = culprit
  while @causes[current] is some(cause) {
    path.push((cause, current))
    current = cause.needed_by
  }

  var chain = List<Step>(), visits = Map<(DefinitionId, Size), Int>(), skipped = 0
  for (cause, id) in reverse path {
    edit count = visits.get_or_insert((@instances[cause.needed_by].definition, cause.at), 0)
    count += 1
    if count > max_repeats and id != culprit {
      skipped += 1
      continue
    }

    if skipped > 0 { chain.push(:repeats(skipped)) }
    skipped = 0
    chain.push(:at(cause.at, "{@title(cause.needed_by)} needs {@title(id)}"))
  }

  Problem { at: @place(culprit), message, chain }
}
