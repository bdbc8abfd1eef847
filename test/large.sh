#!/bin/sh
# Runs the built program on inputs that are at its limits.
. "$(dirname "$0")/helpers.sh"

# Each level calls the one below for two new types, so there are about 6 * 2^levels copies.
doubling() {
  echo 'record A[T] { a: T }'
  echo "record B[T] { a: T$2 }"
  echo 'fn f0[T]() { let x = none[T] }'
  awk -v n="$1" 'BEGIN {
    for (i = 1; i <= n; i++) printf "fn f%d[T]() { f%d[A[T]](); f%d[B[T]]() }\n", i, i - 1, i - 1
    printf "fn main() { f%d[Int](); print(\"ok\") }\n", n
  }'
}

# Builds in.gen, and checks that the output runs and has this many functions.
expect_functions() {
  expect_to_build
  expect_equal 'the number of functions to be' "$1" "$(grep -c '^fn ' out.gen)"
}

expect_refusal() {
  expect_exit 1 stamp run in.gen
  expect_in_file err "$1"
}

begin 'copies that all differ'
doubling 14 ', b: Int' > in.gen
expect_functions 32768

begin 'copies that all merge'
doubling 14 '' > in.gen
expect_functions 16

begin 'too many copies'
doubling 40 '' > in.gen
expect_refusal 'over 100000 copies'

begin 'a chain of exactly as many copies as are allowed'
awk 'BEGIN {
  print "fn f0[T]() { print(\"ok\") }"
  for (i = 1; i < 100000; i++) printf "fn f%d[T]() { f%d[T]() }\n", i, i - 1
  print "fn main() { f99999[Int]() }"
}' > in.gen
expect_functions 100001

begin 'deep nesting'
echo "fn id[T](a: T) -> T { a } fn main() { print($(repeated 'id(' 997)\"ok\"$(repeated ')' 997)) }" > in.gen
expect_functions 2
echo "fn main() { let a = 1$(repeated ' + 1' 200000) }" > in.gen
expect_refusal 'more than 1000 levels deep'

begin 'a needed type that doubles at each call'
cat > in.gen <<END
record Pair[A, B] { a: A, b: B }
fn half[T](both: Pair[T, T]) -> T { both.a }
fn main() { let x: Int = $(repeated 'half(' 900)1$(repeated ')' 900) }
END
expect_refusal 'over 1000 names'

begin 'the largest type that can be allowed'
cat > in.gen <<END
fn f[T](x: T) { if let y = some(some(x)) { print("ok") } }
fn main() { f(none[$(repeated 'Option[' 996)Int$(repeated ']' 996)]) }
END
expect_to_build --max-names 999

begin 'anonymous functions and calls that nest as deeply as is allowed'
echo "fn main() { let t = \"ok\"; $(repeated 'fn() { ' 332)print(t)$(repeated ' }()' 332) }" > in.gen
expect_functions 1
echo "fn main() { main$(repeated '()' 200000) }" > in.gen
expect_refusal 'more than 1000 levels deep'

begin 'the largest function type that can be allowed'
cat > in.gen <<END
fn f[T](x: T) { (fn(a: T, b: T) { print("ok") })(x, x) }
fn main() { f(none[$(repeated 'fn() -> ' 496)Int]) }
END
expect_to_build --max-names 998
expect_refusal 'over 100 names'

begin 'captured values that would not fit on the stack beside their variables'
cat > in.gen <<END
$(doubling_records 20 Text '"ok"')
fn main() {
  $(repeated 'let v# = r20(); ' 9)
  fn() { var last = v0; $(repeated 'last = v#; ' 9) print(last$(repeated '.a' 21)) }()
}
END
expect_functions 22

begin 'the name of the largest type that can be allowed'
name="$(repeated 'Pair[Int, ' 498)Option[Int]$(repeated ']' 498)"
echo "record Pair[A, B] {} fn main() { print(type_name[$name]()) }" > in.gen
expect_to_print "$name" in.gen --max-names 999
expect_exit 0 stamp build in.gen -o out.gen --max-names 999
expect_to_print "$name" out.gen
expect_refusal 'over 100 names'

begin 'type_name as a value, as deep as is allowed'
cat > in.gen <<END
fn id[T](a: T) -> T { a }
fn main() { let f = $(repeated 'id(' 997)type_name[Int]$(repeated ')' 997); print("ok") }
END
expect_functions 3

begin 'as many copies of type_name as are allowed'
cat > in.gen <<END
$(repeated 'record R# {} ' 99999)
fn main() { $(repeated 'let f = type_name[R#]; ' 99999) print("ok") }
END
expect_functions 100000  # The last copy is their type, fn() -> Text.
