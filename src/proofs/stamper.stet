// What holds while the stamper is partway through, and why each step keeps it.
part of stamper

spec fn Stamper.all(self) -> [Combination] { @combinations.catalog.keys }

spec fn Stamper.is_linked(self, id: Int) -> Bool {
  0 <= id < @instances.size and needs.is_linked(@definitions, @all(), @needed.keys, @instances[id])
}

spec fn Stamper.is_within_limits(self) -> Bool {
  @copy_count == @needed.keys.count(id => needs.has_arguments(@all(), id))
    and (@instances.is_empty() or @copy_count <= @limits.max_copies)
    and every id in @needed.keys {
      id < @combinations.name_counts.size and @combinations.name_counts[id] <= @limits.max_names
    }
}

// Every id still means what it did.
spec fn Stamper.has_grown_from(self, before: Stamper) -> Bool {
  identical(@definitions, before.definitions)
    and @limits == before.limits
    and before.all().is_prefix_of(@all())
    and before.combinations.name_counts.is_prefix_of(@combinations.name_counts)
    and before.needed.keys.is_prefix_of(@needed.keys)
}

// These are the right links for the first few uses.
spec fn Stamper.are_links_for(
  self,
  uses: [Use],
  bindings: [CombinationId],
  links: [InstanceId],
) -> Bool {
  links.size <= uses.size and every k, link in links {
    link < @needed.keys.size
      and needs.stands_for(@all(), uses[k].term, bindings, @needed.keys[link])
  }
}

// Each instance from `start` on is one of these links, and has none of its own yet.
spec fn Stamper.has_added_only(self, start: Size, links: [InstanceId]) -> Bool {
  every id in start..@instances.size { links.has(id) and @instances[id].links.is_empty() }
}

// One instance has been linked, and the only other change is that what it needs was added.
spec fn Stamper.has_linked(self, before: Stamper, id: InstanceId) -> Bool {
  @has_grown_from(before)
    and id < before.instances.size <= @instances.size
    and @is_linked(id)
    and @has_added_only(before.instances.size, @instances[id].links)
    and every other, instance in before.instances { other == id or @instances[other] == instance }
}

// The pending instances are listed once and have no links, and all the others are linked.
spec fn Stamper.has_only_left(self, pending: [InstanceId]) -> Bool {
  (every at, id in pending {
    id < @instances.size
      and @instances[id].links.is_empty()
      and every i in 0..at { pending[i] != id }
  }) and every id in 0..@instances.size { pending.has(id) or @is_linked(id) }
}

proof fn only_instances_count(before: Stamper, after: Stamper) {
  require after.has_grown_from(before)
  require after.needed.keys == before.needed.keys, after.copy_count == before.copy_count
  claim if before.is_within_limits() { after.is_within_limits() }
}

proof fn links_stay_right(
  before: Stamper,
  after: Stamper,
  uses: [Use],
  bindings: [CombinationId],
  links: [InstanceId],
) {
  require after.has_grown_from(before), before.are_links_for(uses, bindings, links)
  claim after.are_links_for(uses, bindings, links)

  prove every k, link in links {
    needs.stands_for(after.all(), uses[k].term, bindings, after.needed.keys[link])
  } by {
    needs.still_stands_for(
      before.all(),
      after.all(),
      uses[k].term,
      bindings,
      before.needed.keys[link],
    )
  }
}

proof fn link_keeps_the_rest(
  before: Stamper,
  after: Stamper,
  id: InstanceId,
  rest: [InstanceId],
  pending: [InstanceId],
) {
  require before.has_only_left(rest + [id]), after.has_linked(before, id)
  require rest.is_prefix_of(pending)
  require pending.size == rest.size + after.instances.size - before.instances.size
  require every at in rest.size..pending.size {
    pending[at] == before.instances.size + pending.size - 1 - at
  }

  claim after.has_only_left(pending)

  prove every other in 0..after.instances.size { pending.has(other) or after.is_linked(other) } by {
    if other >= before.instances.size {
      prove pending[before.instances.size + pending.size - 1 - other] == other
    } else if before.is_linked(other) {
      needs.still_linked(
        before.definitions,
        before.all(),
        after.all(),
        before.needed.keys,
        after.needed.keys,
        before.instances[other],
      )
    }
  }
}

proof fn link_reaches_what_it_adds(before: Stamper, after: Stamper, id: InstanceId) {
  require needs.are_all_reached(before.instances), after.has_linked(before, id)
  require before.instances[id].links.is_empty()
  claim needs.are_all_reached(after.instances)
}
