// A generic linked list, sorted and printed for several types. Age and Year are printed and ordered
// in the same way, so every copy for Year is merged into the one for Age.
record Node[T] { item: T, rest: Option[Node[T]] }
record Pair[A, B] { first: A, second: B }
record Age { years: Int }
record Year { number: Int }

open fn show[T](value: T) -> Text
fn show for Int(n: Int) -> Text { to_text(n) }
fn show for Text(text: Text) -> Text { "\"" ++ text ++ "\"" }
fn show for Age(age: Age) -> Text { show(age.years) }
fn show for Year(year: Year) -> Text { show(year.number) }
fn show for Pair[A, B](pair: Pair[A, B]) -> Text {
  "(" ++ show(pair.first) ++ ", " ++ show(pair.second) ++ ")"
}

open fn less[T](a: T, b: T) -> Bool
fn less for Int(a: Int, b: Int) -> Bool { a < b }
fn less for Text(a: Text, b: Text) -> Bool { a < b }
fn less for Age(a: Age, b: Age) -> Bool { a.years < b.years }
fn less for Year(a: Year, b: Year) -> Bool { a.number < b.number }
fn less for Pair[A, B](a: Pair[A, B], b: Pair[A, B]) -> Bool {
  less(a.first, b.first) or not less(b.first, a.first) and less(a.second, b.second)
}

// Returns the sorted list with one more item in it.
fn insert[T](item: T, list: Option[Node[T]]) -> Option[Node[T]] {
  if let node = list {
    if less(node.item, item) {
      some(Node(item: node.item, rest: insert(item, node.rest)))
    } else {
      some(Node(item: item, rest: list))
    }
  } else {
    some(Node(item: item, rest: none))
  }
}

fn join[T](list: Option[Node[T]], separator: Text) -> Text {
  if let node = list { separator ++ show(node.item) ++ join(node.rest, " ") } else { "" }
}

fn print_sorted[T](a: T, b: T, c: T) { print(join(insert(a, insert(b, insert(c, none))), "")) }
fn pair[A, B](first: A, second: B) -> Pair[A, B] { Pair(first: first, second: second) }

fn main() {
  print_sorted(3, 1, 2)
  print_sorted("pear", "fig", "apple")
  print_sorted(Age(years: 40), Age(years: 7), Age(years: 19))
  print_sorted(Year(number: 1999), Year(number: 2024), Year(number: 1066))
  print_sorted(pair(2, "b"), pair(1, "z"), pair(2, "a"))
}
