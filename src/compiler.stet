// The compiler's passes, in order.
part proofs/compiler

import ./checker
import ./concrete { Instance }
import ./generic
import ./layout
import ./merger
import ./needs
import ./parser
import ./stamper { Limits }

pub fn compile(source: Str, limits: Limits = Limits {}) -> concrete.Program {
  claim if succeeds {
    keeps_the_rules(checker.check(parser.parse(source)), limits, result)
  }

  specialize(checker.check(parser.parse(source)), limits)
}

fn specialize(checked: generic.Program, limits: Limits) -> concrete.Program {
  claim if succeeds { keeps_the_rules(checked, limits, result) }

  var program = stamper.stamp(checked, limits)
  spec stamped = program
  layout.measure(edit program)
  spec measured = program
  proof measuring_keeps_links(stamped, measured)
  merger.merge(edit program)
  proof merging_keeps_sizes(measured, program)
  proof merging_keeps_links(measured, program)
  proof merging_keeps_needs(measured, program)
  program
}

// All that's proved of the program that's written, run and reported on.
spec fn keeps_the_rules(
  checked: generic.Program,
  limits: Limits,
  program: concrete.Program,
) -> Bool {
  identical(program.definitions, checked.definitions)
    and stamper.starts_at_main(checked, program)
    and program.instances[concrete.main_id].merged_into is none
    and stamper.has_no_duplicates(program)
    and has_only_what_is_needed(program)
    and stamper.is_within(limits, program.combinations, stamper.combinations_made(program))
    and layout.is_measured(program)
    and merger.only_equals_are_merged(program)
    and keeps_each_type_name(program)
    and every instance in program.instances { has_right_links(program, instance) }
}

// No copy of `type_name` is merged away, so no use of it is ever linked to another type's.
spec fn keeps_each_type_name(program: concrete.Program) -> Bool {
  every instance in program.instances {
    if program.definitions.get(instance.definition) is some(definition)
        and definition.form is :type_name {
      instance.merged_into is none
    }
  }
}

// The instance copies the right definition. Each use leads to the instance of the right
// combination, or to the one that it was merged into.
spec fn has_right_links(program: concrete.Program, instance: Instance) -> Bool {
  needs.template_of(program.definitions, program.combinations, instance.combination)
      is some((definition, bindings))
    and instance.definition == definition
    and definition < program.definitions.size
    and instance.links.size == needs.terms_used(program.definitions[definition], bindings).size
    and every k, term in needs.terms_used(program.definitions[definition], bindings) {
      any id, target in program.instances {
        instance.links[k] == (target.merged_into else id)
          and needs.stands_for(program.combinations, term, bindings, target.combination)
      }
    }
}

// Each instance but main is used by an earlier one, so a chain of uses leads to it from main.
spec fn has_only_what_is_needed(program: concrete.Program) -> Bool {
  every id in 1..program.instances.size {
    any user in 0..id {
      has_use_for(program, program.instances[user], program.instances[id])
    }
  }
}

spec fn has_use_for(program: concrete.Program, user: Instance, used: Instance) -> Bool {
  needs.template_of(program.definitions, program.combinations, user.combination)
      is some((id, bindings))
    and program.definitions.get(id) is some(definition)
    and any term in needs.terms_used(definition, bindings) {
      needs.stands_for(program.combinations, term, bindings, used.combination)
    }
}
