fn node(label: Int, links: [Size] = []) -> Node<Int> { Node { label, links } }
fn in_order(count: Size) -> List<Size> { List.filled_by(count, id => Size(id)) }
fn fold_in_order(nodes: [Node<Int>]) -> List<Size> { fold(nodes, in_order(nodes.size)) }

expect fold_in_order([]).is_empty()
expect fold([node(1), node(1), node(2)], [2, 1, 0]) == [1, 1, 2]

test "a difference anywhere below two nodes keeps them apart" {
  expect fold_in_order([node(0, [2]), node(0, [3]), node(1), node(2)]) == [0, 1, 2, 3]
  expect fold_in_order([node(0, [2, 3]), node(0, [3, 2]), node(1), node(2)]) == [0, 1, 2, 3]
}

test "cycles of different lengths are merged" {
  expect fold_in_order([node(0, [0]), node(0, [2]), node(0, [1])]) == [0, 0, 0]
}

test "the check refuses a wrong answer" {
  nodes = [node(0, [2]), node(0, [3]), node(1), node(2)]
  wrong: List<Size> = each([0, 0, 2, 3], [0, 0, 2, 2], [0, 1, 2], [0, 1, 2, 4], [1, 0, 2, 3])
  expect not passes_check(nodes, wrong)
}

// The slow way: suppose that every pair is alike, and strike pairs out until nothing changes.
fn alike_pairs(nodes: [Node<Int>]) -> List<List<Bool>> {
  var alike = nodes.map(a => nodes.map(b => a.label == b.label and a.links.size == b.links.size))
  var has_changed = true
  while has_changed {
    has_changed = false
    for i, a in nodes {
      for j, b in nodes {
        for k, link in a.links {
          if alike[i][j] and not alike[link][b.links[k]] {
            alike[i][j] = false
            has_changed = true
          }
        }
      }
    }
  }

  alike
}

// A node's label decides how many links it has, as in a program.
test "nodes are merged exactly when the slow way finds them alike" (shapes: List<(Bool, u8, u8)>) {
  nodes = shapes.map(((is_fork, left, right)) => {
    links = [Size(Int(left) % shapes.size), Size(Int(right) % shapes.size)]
    if is_fork { node(0, links) } else { node(1, links[..1]) }
  })

  survivors = fold_in_order(nodes)
  for id, row in alike_pairs(nodes) { expect survivors[id] == row.find(true) }
}

test "two long chains, which differ only at their ends, are told apart quickly" {
  size = 40_000
  nodes = List.filled_by(size, id => if id < size - 2 { node(0, [id + 2]) } else { node(id) })
  expect fold_in_order(nodes) == in_order(size)
}
