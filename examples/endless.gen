// Each call needs a copy of `wrap` for a larger type, so this can't be compiled.
record Box[T] { item: T }

fn wrap[T](value: T, times: Int) {
  if times > 0 { wrap(Box(item: value), times - 1) }
}

fn main() { wrap(1, 3) }
