// Decides which nodes of a graph may stand in for others. Refinement proposes an answer, and a
// small proved check decides.
import ./refinement { Node }

// Each node has a survivor, which has its label, and whose links have the same survivors as its
// own.
pub spec fn is_sound<L: Equal>(nodes: [Node<L>], survivors: [Size]) -> Bool {
  survivors.size == nodes.size and every id in 0..nodes.size { can_stand_in(nodes, survivors, id) }
}

spec fn can_stand_in<L: Equal>(nodes: [Node<L>], survivors: [Size], id: Int) -> Bool {
  if not (0 <= id < nodes.size == survivors.size and survivors[id] < nodes.size) { return false }
  own = nodes[id]
  other = nodes[survivors[id]]
  survivors[survivors[id]] == survivors[id]
    and own.label == other.label
    and own.links.size == other.links.size
    and every k in 0..own.links.size {
      own.links[k] < nodes.size
        and other.links[k] < nodes.size
        and survivors[own.links[k]] == survivors[other.links[k]]
    }
}

// Returns the label that's reached by taking the link at each position in the path, in turn.
pub spec fn label_along<L: Equal>(nodes: [Node<L>], start: Int, path: [Size]) -> L? {
  node = try nodes.get(start)
  if path.size == 0 { return node.label }
  label_along(nodes, try node.links.get(path[0]), path[1..])
}

// However far you follow the calls and fields of two merged nodes, you never find a difference.
pub proof fn merged_nodes_never_differ<L: Equal>(
  nodes: [Node<L>],
  survivors: [Size],
  a: Size,
  b: Size,
  path: [Size],
) {
  require is_sound(nodes, survivors), a < nodes.size, b < nodes.size, survivors[a] == survivors[b]
  claim label_along(nodes, a, path) == label_along(nodes, b, path)

  if path.size > 0 and path[0] < nodes[a].links.size {
    next = path[0]
    merged_nodes_never_differ(
      nodes,
      survivors,
      nodes[a].links[next],
      nodes[b].links[next],
      path[1..],
    )
  }
}

fn passes_check<L: Equal>(nodes: [Node<L>], survivors: [Size]) -> Bool {
  claim result == is_sound(nodes, survivors)

  if survivors.size != nodes.size { return false }
  for id in 0..nodes.size {
    if not node_passes(nodes, survivors, id) { return false }
  }

  true
}

fn node_passes<L: Equal>(nodes: [Node<L>], survivors: [Size], id: Size) -> Bool {
  require id < nodes.size, survivors.size == nodes.size
  claim result == can_stand_in(nodes, survivors, id)

  survivor = survivors[id]
  if survivors.get(survivor) != survivor { return false }
  own = nodes[id]
  other = nodes[survivor]
  if own.label != other.label or own.links.size != other.links.size { return false }
  for position, link in own.links {
    if link >= nodes.size or survivors.get(other.links[position]) != survivors[link] {
      return false
    }
  }

  true
}

// Returns each node's survivor, which is the member of its class that comes first in `preference`.
// That has to list every node.
pub fn fold<L: Key + Copy + Owned>(nodes: [Node<L>], preference: [Size]) -> List<Size> {
  claim is_sound(nodes, result)
  claim if preference.first() is some(favorite) { result.get(favorite) == favorite }

  classes = refinement.classes(nodes)
  var first = Map<Size, Size>()
  for at, id in preference {
    invariant if at == 0 {
      first.is_empty()
    } else {
      preference[0] < classes.size and first.get(classes[preference[0]]) == preference[0]
    }

    _ = first.get_or_insert(classes[id], id)
  }

  survivors = classes.map(class => first.get(class) else panic("every node has a preference"))
  if not passes_check(nodes, survivors) { panic("refinement merged two nodes that differ") }
  survivors
}
