// Meters, Seconds and Grams have the same layout. More is better for Meters and Seconds, so they
// can share one copy of `best`. Less is better for Grams, so they need their own.
record Meters { length: Int }
record Seconds { time: Int }
record Grams { weight: Int }
record Pair[A, B] { first: A, second: B }

open fn beats[T](a: T, b: T) -> Bool
fn beats for Meters(a: Meters, b: Meters) -> Bool { a.length > b.length }
fn beats for Seconds(x: Seconds, y: Seconds) -> Bool { x.time > y.time }
fn beats for Grams(a: Grams, b: Grams) -> Bool { a.weight < b.weight }

fn best[T](pair: Pair[T, T]) -> T {
  if beats(pair.first, pair.second) { pair.first } else { pair.second }
}

fn main() {
  let jump = best(Pair(first: Meters(length: 7), second: Meters(length: 9)))
  let dive = best(Pair(first: Seconds(time: 80), second: Seconds(time: 45)))
  let pack = best(Pair(first: Grams(weight: 900), second: Grams(weight: 650)))
  print(to_text(jump.length) ++ " m")
  print(to_text(dive.time) ++ " s")
  print(to_text(pack.weight) ++ " g")
}
