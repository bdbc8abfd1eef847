// Sorts a graph's nodes into the fewest classes whose members can't be told apart, by Hopcroft's
// algorithm. It starts by supposing that nodes with one label are alike, and splits a class only on
// evidence, which is how two recursive functions can end up together.

// Links are positions in the list of nodes, and their order matters.
pub data Node<L> { label: L, links: List<Size> }

type Partition {
  class_of: List<Size> = [],
  members: List<Set<Size>> = [],
  pending: List<Size> = [],  // Classes whose incoming links have yet to be examined.
}

// Returns a class number for each node.
pub fn classes<L: Key + Copy + Owned>(nodes: [Node<L>]) -> List<Size> {
  var incoming = List.filled(nodes.size, List<(Size, Size)>())
  for source, node in nodes {
    for position, target in node.links { incoming[target].push((source, position)) }
  }

  var partition = by_label(nodes)
  while partition.pending.pop() is some(class) {
    var sources_at = Map<Size, List<Size>>()
    for target in partition.members[class] {
      for (source, position) in incoming[target] {
        sources_at.get_or_insert(position, []).push(source)
      }
    }

    for _, sources in sources_at {
      for split, group in sources.group_by(source => partition.class_of[source]) {
        partition.split(split, Set.of(group))
      }
    }
  }

  partition.class_of
}

fn by_label<L: Key + Copy + Owned>(nodes: [Node<L>]) -> Partition {
  var groups = Map<(L, Size), Set<Size>>()
  for id, node in nodes {
    groups.get_or_insert((node.label, node.links.size), Set()).add(id)
  }

  var partition = Partition { class_of: List.filled(nodes.size, 0) }
  for _, group in groups { partition.add_class(group) }
  partition
}

fn Partition.add_class(edit self, take group: Set<Size>) {
  class = @members.size
  for id in group { @class_of[id] = class }
  @members.push(group)
  @pending.push(class)
}

// Separates some of a class's members from the rest. The smaller side becomes the new class, so a
// node moves at most log n times.
fn Partition.split(edit self, class: Size, take group: Set<Size>) {
  if group.size == @members[class].size { return }

  var moved = group
  for id in moved { _ = @members[class].swap_remove(id) }
  if moved.size > @members[class].size { swap(edit moved, edit @members[class]) }
  @add_class(moved)
}
