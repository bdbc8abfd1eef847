#!/bin/sh
# Checks that the time that $PROGRAM takes keeps in step with the size of the source. Each case
# takes about a second, and far longer than it's allowed if any pass is quadratic.
. "$(dirname "$0")/helpers.sh"
seconds=20
many=200000

expect_quick() {
  begin "$1"
  echo "$2 fn main() { f(); print(\"ok\") }" > in.gen
  expect_to_print ok in.gen
}

expect_quick variables "fn f() { let a = 1; $(repeated 'let v# = a; ' $many) }"
expect_quick parameters "fn f() {}
  fn g($(repeated 'p#: Unit, ' $many)) { $(repeated 'p#; ' $many) }"
expect_quick fields "record R { $(repeated 'f#: Unit, ' $many) }
  fn f() { let r = R($(repeated 'f#: {}, ' $many)); $(repeated 'r.f#; ' $many) }"
expect_quick 'type parameters' "fn f() {}
  record R[$(repeated 'T#, ' $many)] { $(repeated 'f#: T#, ' $many) }"
expect_quick 'records and cases' "open fn g[T]()
  $(repeated 'record R# {} fn g for R#() {} ' 90000)
  fn f() { $(repeated 'g[R#](); ' 90000) }"
expect_quick 'anonymous functions' "fn f() { let a = 1
  $(repeated 'let v# = fn() -> Int { a }; ' $many) }"
expect_quick 'captured variables' "fn f() { $(repeated 'let v# = {}; ' $many)
  fn() { $(repeated 'v#; ' $many) }() }"
expect_quick 'named functions' "fn id[T](a: T) -> T { a }
  fn f() { $(repeated 'let v#: fn(Int) -> Int = id; let p# = print; ' 100000) }"
expect_quick 'calls of type_name' "fn g[T]() { $(repeated 'let v# = type_name[T](); ' $many) }
  fn f() { g[$(repeated 'Option[' 98)Int$(repeated ']' 98)]() }"

begin 'renamed variables'
echo "fn g[T]() {} fn main() { $(repeated 'let g_Int = g[Int]; ' $many) print(\"ok\") }" > in.gen
expect_to_build

# Forty functions, each with a long block inside hundreds of levels of one kind of expression.
expect_quick_inside() {
  block="{ $(repeated 'print(t); ' 10000) 1 }"
  nest="$(repeated "$1" "${3:-450}")$block$(repeated "$2" "${3:-450}")"
  expect_quick "$1 ... $2" "record R { n: Int } fn id[T](a: T) -> T { a } fn f() {}
    $(for i in $(seq 40); do echo "fn g$i(t: Text) -> Int { $nest }"; done)"
}

expect_quick_inside 'R(n: ' ').n'
expect_quick_inside 'id(' ')'
expect_quick_inside '(1 + ' ')'
expect_quick_inside '{ let a = ' '; a }'
expect_quick_inside 'if true { ' ' } else { 0 }'
expect_quick_inside 'if let a = some(' ') { a } else { 0 }'
expect_quick_inside 'fn() -> Int { ' ' }()' 300
expect_quick_inside '(id[Int])(' ')'
