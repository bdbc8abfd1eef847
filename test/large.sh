#!/bin/sh
# Runs the built program, $PROGRAM, on inputs that are at its limits.
set -eu

# Each level calls the one below for two new types, so there are about 6 * 2^levels copies.
doubling() {
  echo 'record A[T] { a: T }'
  echo "record B[T] { a: T$2 }"
  echo 'fn f0[T]() { let x = none[T] }'
  awk -v n="$1" 'BEGIN {
    for (i = 1; i <= n; i++) printf "fn f%d[T]() { f%d[A[T]](); f%d[B[T]]() }\n", i, i - 1, i - 1
    printf "fn main() { f%d[Int](); print(\"ok\") }\n", n
  }'
}

repeated() { awk -v text="$1" -v n="$2" 'BEGIN { while (n--) printf "%s", text }'; }

# Builds a program, and checks that the output runs and has this many functions.
expect_functions() {
  "$PROGRAM" build in.gen -o out.gen > report
  test "$("$PROGRAM" run out.gen)" = ok
  test "$(grep -c '^fn ' out.gen)" = "$1"
}

expect_refusal() {
  code=0
  "$PROGRAM" run in.gen 2> err || code=$?
  test "$code" = 1
  grep -qF -- "$1" err
}

echo 'copies that all differ'
doubling 14 ', b: Int' > in.gen
expect_functions 32768

echo 'copies that all merge'
doubling 14 '' > in.gen
expect_functions 16

echo 'too many copies'
doubling 40 '' > in.gen
expect_refusal 'over 100000 copies'

echo 'a chain of exactly as many copies as are allowed'
awk 'BEGIN {
  print "fn f0[T]() { print(\"ok\") }"
  for (i = 1; i < 100000; i++) printf "fn f%d[T]() { f%d[T]() }\n", i, i - 1
  print "fn main() { f99999[Int]() }"
}' > in.gen
expect_functions 100001

echo 'deep nesting'
echo "fn id[T](a: T) -> T { a } fn main() { print($(repeated 'id(' 997)\"ok\"$(repeated ')' 997)) }" > in.gen
expect_functions 2
echo "fn main() { let a = 1$(repeated ' + 1' 200000) }" > in.gen
expect_refusal 'more than 1000 levels deep'

echo 'a needed type that doubles at each call'
cat > in.gen <<END
record Pair[A, B] { a: A, b: B }
fn half[T](both: Pair[T, T]) -> T { both.a }
fn main() { let x: Int = $(repeated 'half(' 900)1$(repeated ')' 900) }
END
expect_refusal 'over 1000 names'

echo 'the largest type that can be allowed'
cat > in.gen <<END
fn f[T](x: T) { if let y = some(some(x)) { print("ok") } }
fn main() { f(none[$(repeated 'Option[' 996)Int$(repeated ']' 996)]) }
END
"$PROGRAM" build in.gen -o out.gen --max-names 999 > report
test "$("$PROGRAM" run out.gen --max-names 999)" = ok
