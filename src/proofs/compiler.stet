// Why the later passes keep what the earlier ones proved.
part of compiler

spec fn is_merged_from(before: concrete.Program, after: concrete.Program) -> Bool {
  identical(after.definitions, before.definitions)
    and after.combinations == before.combinations
    and after.instances.size == before.instances.size
    and every id, instance in before.instances {
      merger.is_relinked(instance, after.instances[id], after.instances)
    }
}

spec fn is_linked(program: concrete.Program, instance: Instance) -> Bool {
  made = stamper.combinations_made(program)
  needs.is_linked(program.definitions, program.combinations, made, instance)
}

proof fn measuring_keeps_links(before: concrete.Program, after: concrete.Program) {
  require identical(after.definitions, before.definitions),
    after.combinations == before.combinations
  require after.instances.size == before.instances.size
  require every id, instance in before.instances {
    after.instances[id] == Instance { ..instance, words: after.instances[id].words }
  }

  require every instance in before.instances { is_linked(before, instance) }
  require needs.are_all_reached(before.instances)
  claim stamper.combinations_made(after) == stamper.combinations_made(before)
  claim every instance in after.instances { is_linked(after, instance) }
  claim needs.are_all_reached(after.instances)

  prove stamper.combinations_made(after) == stamper.combinations_made(before)
  prove every id, instance in after.instances { is_linked(after, instance) } by {
    prove is_linked(before, before.instances[id])
  }
}

proof fn merging_keeps_sizes(before: concrete.Program, after: concrete.Program) {
  require is_merged_from(before, after), merger.only_equals_are_merged(after)
  require layout.is_measured(before)
  claim layout.is_measured(after)

  sizes = after.instances.map(instance => instance.words)
  prove sizes == before.instances.map(instance => instance.words)
  prove every id in 0..sizes.size { layout.fits(after, sizes, id) } by {
    prove layout.fits(before, sizes, id)
    prove merger.is_relinked(before.instances[id], after.instances[id], after.instances)
    equal_sizes_have_equal_sums(sizes, before.instances[id].links, after.instances[id].links)
  }
}

proof fn equal_sizes_have_equal_sums(sizes: [Size], a: [Size], b: [Size]) {
  require a.size == b.size, every k in 0..a.size { sizes.get(a[k]) == sizes.get(b[k]) }
  claim a.sum(field => sizes.get(field) else 0) == b.sum(field => sizes.get(field) else 0)

  if a.size > 0 {
    equal_sizes_have_equal_sums(sizes, a[..a.size - 1], b[..b.size - 1])
  }
}

proof fn merging_keeps_links(before: concrete.Program, after: concrete.Program) {
  require is_merged_from(before, after)
  require every instance in before.instances { is_linked(before, instance) }
  claim every instance in after.instances { has_right_links(after, instance) }

  prove every id, instance in before.instances { has_right_links(after, after.instances[id]) } by {
    prove is_linked(before, instance)
    prove merger.is_relinked(instance, after.instances[id], after.instances)
    prove every link in instance.links {
      after.instances[link].combination == before.instances[link].combination
    }
  }
}

proof fn merging_keeps_needs(before: concrete.Program, after: concrete.Program) {
  require is_merged_from(before, after), needs.are_all_reached(before.instances)
  require every instance in before.instances { is_linked(before, instance) }
  claim has_only_what_is_needed(after)

  prove every user, instance in before.instances {
    every link in instance.links {
      link < after.instances.size
        and has_use_for(after, after.instances[user], after.instances[link])
    }
  } by {
    prove is_linked(before, instance)
    prove merger.is_relinked(instance, after.instances[user], after.instances)
    prove after.instances[link].combination == before.instances[link].combination
  }
}
