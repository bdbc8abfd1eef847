#!/bin/sh
# Runs the built program, $PROGRAM, on inputs that are at its limits.
set -eu

# Each level calls the one below for two new types, so there are about 6 * 2^levels copies.
doubling() {
  echo 'record A[T] { a: T }'
  echo "record B[T] { a: T$2 }"
  echo 'fn f0[T]() { let x = none[T] }'
  awk -v n="$1" 'BEGIN {
    for (i = 1; i <= n; i++) printf "fn f%d[T]() { f%d[A[T]](); f%d[B[T]]() }\n", i, i - 1, i - 1
    printf "fn main() { f%d[Int](); print(\"ok\") }\n", n
  }'
}

repeated() { awk -v text="$1" -v n="$2" 'BEGIN { while (n--) printf "%s", text }'; }

# Builds a program, and checks that the output runs and has this many functions.
expect_functions() {
  "$PROGRAM" build in.gen -o out.gen > report
  test "$("$PROGRAM" run out.gen)" = ok
  test "$(grep -c '^fn ' out.gen)" = "$1"
}

expect_refusal() {
  code=0
  "$PROGRAM" run in.gen 2> err || code=$?
  test "$code" = 1
  grep -qF -- "$1" err
}

echo 'copies that all differ'
doubling 14 ', b: Int' > in.gen
expect_functions 32768

echo 'copies that all merge'
doubling 14 '' > in.gen
expect_functions 16

echo 'too many copies'
doubling 40 '' > in.gen
expect_refusal 'over 100000 copies'

echo 'a chain of exactly as many copies as are allowed'
awk 'BEGIN {
  print "fn f0[T]() { print(\"ok\") }"
  for (i = 1; i < 100000; i++) printf "fn f%d[T]() { f%d[T]() }\n", i, i - 1
  print "fn main() { f99999[Int]() }"
}' > in.gen
expect_functions 100001

echo 'deep nesting'
echo "fn id[T](a: T) -> T { a } fn main() { print($(repeated 'id(' 997)\"ok\"$(repeated ')' 997)) }" > in.gen
expect_functions 2
echo "fn main() { let a = 1$(repeated ' + 1' 200000) }" > in.gen
expect_refusal 'more than 1000 levels deep'

echo 'a needed type that doubles at each call'
cat > in.gen <<END
record Pair[A, B] { a: A, b: B }
fn half[T](both: Pair[T, T]) -> T { both.a }
fn main() { let x: Int = $(repeated 'half(' 900)1$(repeated ')' 900) }
END
expect_refusal 'over 1000 names'

echo 'the largest type that can be allowed'
cat > in.gen <<END
fn f[T](x: T) { if let y = some(some(x)) { print("ok") } }
fn main() { f(none[$(repeated 'Option[' 996)Int$(repeated ']' 996)]) }
END
"$PROGRAM" build in.gen -o out.gen --max-names 999 > report
test "$("$PROGRAM" run out.gen --max-names 999)" = ok

echo 'anonymous functions and calls that nest as deeply as is allowed'
echo "fn main() { let t = \"ok\"; $(repeated 'fn() { ' 332)print(t)$(repeated ' }()' 332) }" > in.gen
expect_functions 1
echo "fn main() { main$(repeated '()' 200000) }" > in.gen
expect_refusal 'more than 1000 levels deep'

echo 'the largest function type that can be allowed'
cat > in.gen <<END
fn f[T](x: T) { (fn(a: T, b: T) { print("ok") })(x, x) }
fn main() { f(none[$(repeated 'fn() -> ' 496)Int]) }
END
"$PROGRAM" build in.gen -o out.gen --max-names 998 > report
test "$("$PROGRAM" run out.gen --max-names 998)" = ok
expect_refusal 'over 100 names'

echo 'captured values that would not fit on the stack beside their variables'
awk 'BEGIN {
  print "record R0 { a: Text } fn r0() -> R0 { R0(a: \"ok\") }"
  for (i = 1; i <= 20; i++) {
    printf "record R%d { a: R%d, b: R%d }\n", i, i - 1, i - 1
    printf "fn r%d() -> R%d { let r = r%d(); R%d(a: r, b: r) }\n", i, i, i - 1, i
  }
  printf "fn main() {"
  for (i = 0; i < 9; i++) printf " let v%d = r20();", i
  printf " fn() { var last = v0;"
  for (i = 1; i < 9; i++) printf " last = v%d;", i
  printf " print(last"
  for (i = 0; i <= 20; i++) printf ".a"
  print ") }() }"
}' > in.gen
expect_functions 22

echo 'the name of the largest type that can be allowed'
name="$(repeated 'Pair[Int, ' 498)Option[Int]$(repeated ']' 498)"
echo "record Pair[A, B] {} fn main() { print(type_name[$name]()) }" > in.gen
test "$("$PROGRAM" run in.gen --max-names 999)" = "$name"
"$PROGRAM" build in.gen -o out.gen --max-names 999 > report
test "$("$PROGRAM" run out.gen)" = "$name"
expect_refusal 'over 100 names'

echo 'type_name as a value, as deep as is allowed'
cat > in.gen <<END
fn id[T](a: T) -> T { a }
fn main() { let f = $(repeated 'id(' 997)type_name[Int]$(repeated ')' 997); print("ok") }
END
expect_functions 3

echo 'as many copies of type_name as are allowed'
awk 'BEGIN {
  for (i = 1; i < 100000; i++) printf "record R%d {}\n", i
  printf "fn main() {"
  for (i = 1; i < 100000; i++) printf " let f = type_name[R%d];", i
  print " print(\"ok\") }"
}' > in.gen
expect_functions 100000  # The last copy is their type, fn() -> Text.
