record Meters { length: Int }
record Seconds { time: Int }

fn first[T](a: T, b: T) -> T { a }

fn main() {
  let jump = first(Meters(length: 7), Meters(length: 9))
  let dive = first(Seconds(time: 80), Seconds(time: 45))
  print(to_text(jump.length) ++ " " ++ to_text(dive.time))
  print(first("done", "unused"))
}
