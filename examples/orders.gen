// One list, sorted in two orders. The order is a function that's passed to `sort`, so one copy of
// `sort` does for both.
record Node[T] { item: T, rest: Option[Node[T]] }
record City { name: Text, height: Int }

fn cons[T](item: T, rest: Option[Node[T]]) -> Option[Node[T]] { some(Node(item: item, rest: rest)) }

// Combines the items, starting with the last.
fn fold[T, R](list: Option[Node[T]], start: R, add: fn(T, R) -> R) -> R {
  if let node = list { add(node.item, fold(node.rest, start, add)) } else { start }
}

fn insert[T](item: T, list: Option[Node[T]], before: fn(T, T) -> Bool) -> Option[Node[T]] {
  if let node = list {
    if before(node.item, item) {
      cons(node.item, insert(item, node.rest, before))
    } else {
      cons(item, list)
    }
  } else {
    cons(item, none)
  }
}

fn sort[T](list: Option[Node[T]], before: fn(T, T) -> Bool) -> Option[Node[T]] {
  fold(list, none, fn(item: T, sorted: Option[Node[T]]) -> Option[Node[T]] {
    insert(item, sorted, before)
  })
}

fn by_name(a: City, b: City) -> Bool { a.name < b.name }

fn largest_first[T](key: fn(T) -> Int) -> fn(T, T) -> Bool {
  fn(a: T, b: T) -> Bool { key(a) > key(b) }
}

fn add_name(city: City, rest: Text) -> Text {
  if rest == "" { city.name } else { city.name ++ ", " ++ rest }
}

fn main() {
  var cities = cons(City(name: "Lima", height: 154), none)
  cities = cons(City(name: "Denver", height: 1609), cities)
  cities = cons(City(name: "Quito", height: 2850), cities)

  print(fold(sort(cities, by_name), "", add_name))
  let by_height = largest_first(fn(city: City) -> Int { city.height })
  print(fold(sort(cities, by_height), "", add_name))
}
