#!/bin/sh
# Checks that what a program prints is shown while it is still running.
. "$(dirname "$0")/helpers.sh"
seconds=2

# Stops in.gen when its time is up, and expects this output, both from a pipe and in a file.
expect_shown() {
  begin "$1"
  stamp run in.gen | cat > piped &
  expect_exit 124 stamp run in.gen
  wait
  expect_file piped "$2"
  expect_file out "$2"
}

echo 'fn main() { print("started"); while true {} }' > in.gen
expect_shown 'an empty loop' started

# R16 has 65,536 words, so a program that handles one takes very few steps in a second.
library() {
  doubling_records 16 Int 1
  cat <<'END'
fn long() -> Text { var t = "a"; var i = 0; while i < 23 { t = t ++ t; i = i + 1 }; t }
fn tree(n: Int) { if n > 0 { tree(n - 1); tree(n - 1) } }
fn value_tree(n: Int) { if n > 0 { (value_tree)(n - 1); (value_tree)(n - 1) } }
fn roomy() { if false { let r = r16() } }
fn bottom() -> R16 { let r = r16(); print("started"); r }
fn descend(n: Int) -> R16 { if n == 0 { bottom() } else { descend(n - 1) } }
END
}

# Runs the second argument, prints a line, and then keeps busy with the third.
expect_shown_during() {
  { library; echo "fn main() { $2"; echo "print(\"started\"); $3 }"; } > in.gen
  expect_shown "$1" started
}

expect_shown_during 'recursion' '' 'tree(99)'
expect_shown_during 'recursion through a value' '' 'value_tree(99)'
expect_shown_during 'joining long texts' 'let t = long()' 'while true { let u = t ++ t }'
expect_shown_during 'comparing long texts' 'let t = long(); let u = long()' 'while t == u {}'
expect_shown_during 'copying a record' 'let r = r16()' 'while true { let s = r }'
expect_shown_during 'opening an Option' 'let o = some(r16())' 'while true { if let r = o {} }'
expect_shown_during 'capturing' 'let r = r16()' 'while true { let f = fn() -> R16 { r } }'
expect_shown_during 'reading a capture' 'let r = r16()' 'fn() { while true { let s = r } }()'
expect_shown_during 'calls with large frames' '' 'while true { roomy() }'

{ library; echo 'fn main() { let r = descend(900000); while true {} }'; } > in.gen
expect_shown 'returning from deep recursion' started

cat > in.gen <<'END'
fn main() { var i = 1; while i <= 100000 { print(to_text(i)); i = i + 1 }; while true {} }
END
expect_shown 'a loop after many lines' "$(seq 100000)"
