// Why the later passes keep what the earlier ones proved.
part of compiler

spec fn is_merged_from(before: concrete.Program, after: concrete.Program) -> Bool {
  identical(after.definitions, before.definitions)
    and after.combinations == before.combinations
    and after.instances.size == before.instances.size
    and every id, instance in before.instances {
      merger.is_relinked(instance, after.instances[id], after.instances)
    }
}

spec fn is_linked(program: concrete.Program, instance: Instance) -> Bool {
  made = stamper.combinations_made(program)
  needs.is_linked(program.definitions, program.combinations, made, instance)
}

proof fn measuring_keeps_links(before: concrete.Program, after: concrete.Program) {
  require identical(after.definitions, before.definitions),
    after.combinations == before.combinations
  require after.instances.size == before.instances.size
  require every id, instance in before.instances {
    after.instances[id] == Instance { ..instance, words: after.instances[id].words }
  }

  require every instance in before.instances { is_linked(before, instance) }
  require needs.are_all_reached(before.instances)
  claim stamper.combinations_made(after) == stamper.combinations_made(before)
  claim every instance in after.instances { is_linked(after, instance) }
  claim needs.are_all_reached(after.instances)
}

proof fn merging_keeps_sizes(before: concrete.Program, after: concrete.Program) {
  require is_merged_from(before, after), merger.only_equals_are_merged(after)
  require layout.is_measured(before)
  claim layout.is_measured(after)

  sizes = after.instances.map(instance => instance.words)

  // A field only moves to a type of the same size, so each sum stays as it was.
  prove every id in 0..sizes.size { layout.fits(after, sizes, id) }
}

proof fn merging_keeps_links(before: concrete.Program, after: concrete.Program) {
  require is_merged_from(before, after)
  require every instance in before.instances { is_linked(before, instance) }
  claim every instance in after.instances { has_right_links(after, instance) }
}

proof fn merging_keeps_needs(before: concrete.Program, after: concrete.Program) {
  require is_merged_from(before, after), needs.are_all_reached(before.instances)
  require every instance in before.instances { is_linked(before, instance) }
  claim has_only_what_is_needed(after)
}
