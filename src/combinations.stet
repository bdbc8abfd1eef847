// Numbers the combinations, and keeps count of the names in each.
import ./catalog { Catalog }
import ./concrete { Combination, CombinationId }
import ./generic { Term }
import ./needs { count_names, has_arguments_first, stands_for, still_stands_for }

pub type Combinations {
  pub readonly catalog: Catalog<Combination>,
  pub readonly name_counts: List<Int>,
}
  claim has_arguments_first(@catalog.keys)
  claim @name_counts == count_names(@catalog.keys)

pub fn Combinations.new() -> Combinations {
  claim result.catalog.keys.is_empty()

  Combinations { catalog: Catalog.new(), name_counts: [] }
}

// Returns the combination that a term stands for, given those of its parameters.
pub fn Combinations.combine(edit self, term: Term, bindings: [CombinationId]) -> CombinationId {
  claim (old @catalog.keys).is_prefix_of(@catalog.keys)
  claim (old @name_counts).is_prefix_of(@name_counts)
  claim stands_for(@catalog.keys, term, bindings, result)

  match term {
    :parameter(position) => bindings[position]
    :applied(definition, terms) => {
      var arguments = List<CombinationId>()
      for at, argument in terms {
        invariant (old @catalog.keys).is_prefix_of(@catalog.keys) and arguments.size == at

        spec before = @catalog.keys
        arguments.push(@combine(argument, bindings))
        prove every k in 0..at { stands_for(@catalog.keys, terms[k], bindings, arguments[k]) } by {
          still_stands_for(before, @catalog.keys, terms[k], bindings, arguments[k])
        }
      }

      @add(Combination { definition, arguments })
    }
    :unknown => panic("the checker infers all of a use's type")
  }
}

fn Combinations.add(edit self, combination: Combination) -> CombinationId {
  claim (old @catalog.keys).is_prefix_of(@catalog.keys)
  claim (old @name_counts).is_prefix_of(@name_counts)
  claim result < @catalog.keys.size and @catalog.keys[result] == combination

  var count = 1
  for at, argument in combination.arguments {
    invariant count == 1 + combination.arguments[..at].sum(each => @name_counts.get(each) else 0)

    count += @name_counts[argument]
  }

  id = @catalog.add(combination)
  if id == @name_counts.size { @name_counts.push(count) }
  id
}

test "a term's parameters are filled in, and its names are counted" {
  var combinations = Combinations.new()
  int = combinations.combine(:applied(2, []), [])
  pair = combinations.combine(:applied(7, [:parameter(0), :applied(2, [])]), [int])
  expect combinations.catalog.keys[pair] == Combination { definition: 7, arguments: [int, int] }
  expect combinations.catalog.keys.size == 2 and combinations.name_counts[pair] == 3
}
