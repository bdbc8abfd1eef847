import ./checker
import ./parser
import ./stamper

// Returns the size of a type, or why it has none.
fn size_of(written: Str, records: Str = "") -> Text {
  source = """
    fn main() \{ let a = none[{written}] }
    record Pair[A, B] \{ first: A, second: B }
    {records}
    """

  var program = stamper.stamp(checker.check(parser.parse(source)), stamper.Limits {})
  measure(edit program) catch e { return e.describe("t", source) }
  "{program.instances[program.instances[concrete.main_id].links[1]].words}"
}

expect size_of("Pair[Unit, Empty]", "record Empty \{}") == "0"
expect size_of("Pair[Pair[Int, Text], Pair[Bool, Option[Pair[Int, Int]]]]") == "4"
expect size_of("Node", "record Node \{ item: Int, next: Option[Node] }") == "2"
expect size_of("fn(Pair[Int, Int], Unit) -> Pair[Int, Int]") == "1"
expect size_of("Stream", "record Stream \{ head: Int, next: fn(Stream) -> Stream }") == "2"

test "a record can't contain itself, even through a generic one" {
  expect size_of("Knot", "record Knot \{ inner: Pair[Int, Knot] }") == """
    t:3:8: `Knot` contains itself, so it has no size. Put one of these fields in an `Option`
      t:3:22: Knot contains Pair[Int, Knot]
      t:2:39: Pair[Int, Knot] contains Knot
    """
  expect size_of("Knot", "record Box[T] \{ item: T } record Knot \{ inner: Box[Knot] }")
    .contains("`Knot` contains itself")
  expect size_of("Knot", "record Knot \{ inner: Knot }").ends_with("Knot contains Knot")
}

test "a message names a record in full" {
  knot = "Knot[Pair[Pair[Pair[Int, Bool], Int], Int]]"
  expect size_of(knot, "record Knot[T] \{ inner: Knot[T] }").ends_with("{knot} contains {knot}")
}

test "records that double in size stop at the limit" {
  var records = "record R0 \{ a: Int }"
  for level in 1..=70 {
    records.add(" record R{level} \{ a: R{level - 1}, b: R{level - 1} }")
  }

  expect size_of("R20", records) == "1048576"
  expect size_of("R70", records).ends_with("`R21` takes over 1048576 words")
}
