#!/bin/sh
# Checks that the time that $PROGRAM takes keeps in step with the size of the source. Each case
# takes about a second, and far longer than it's allowed if any pass is quadratic.
set -eu
status=0

# Prints a text many times, with its number in place of each #.
many() {
  awk -v text="$1" -v n="${2:-200000}" 'BEGIN {
    count = split(text, parts, "#")
    for (i = 0; i < n; i++) {
      for (k = 1; k < count; k++) printf "%s%d", parts[k], i
      printf "%s", parts[count]
    }
  }'
}

expect_quick() {
  echo "$2 fn main() { f(); print(\"ok\") }" > in.gen
  test "$(timeout 20 "$PROGRAM" run in.gen)" = ok || { echo "slow or wrong: $1"; status=1; }
}

expect_quick variables "fn f() { let a = 1; $(many 'let v# = a; ') }"
expect_quick parameters "fn f() {} fn g($(many 'p#: Unit, ')) { $(many 'p#; ') }"
expect_quick fields "record R { $(many 'f#: Unit, ') }
  fn f() { let r = R($(many 'f#: {}, ')); $(many 'r.f#; ') }"
expect_quick 'type parameters' "fn f() {} record R[$(many 'T#, ')] { $(many 'f#: T#, ') }"
expect_quick 'records and cases' "open fn g[T]() $(many 'record R# {} fn g for R#() {} ' 90000)
  fn f() { $(many 'g[R#](); ' 90000) }"
expect_quick 'anonymous functions' "fn f() { let a = 1; $(many 'let v# = fn() -> Int { a }; ') }"
expect_quick 'captured variables' "fn f() { $(many 'let v# = {}; ') fn() { $(many 'v#; ') }() }"
expect_quick 'named functions' "fn id[T](a: T) -> T { a }
  fn f() { $(many 'let v#: fn(Int) -> Int = id; let p# = print; ' 100000) }"
expect_quick 'calls of type_name' "fn g[T]() { $(many 'let v# = type_name[T](); ') }
  fn f() { g[$(many 'Option[' 98)Int$(many ']' 98)]() }"

echo "fn g[T]() {} fn main() { $(many 'let g_Int = g[Int]; ') print(\"ok\") }" > in.gen
timeout 20 "$PROGRAM" build in.gen -o out.gen > report && test "$("$PROGRAM" run out.gen)" = ok ||
  { echo 'slow or wrong: renamed variables'; status=1; }

# Forty functions, each with a long block inside hundreds of levels of one kind of expression.
expect_quick_inside() {
  block="{ $(many 'print(t); ' 10000) 1 }"
  nest="$(many "$1" "${3:-450}")$block$(many "$2" "${3:-450}")"
  expect_quick "$1 ... $2" "record R { n: Int } fn id[T](a: T) -> T { a } fn f() {}
    $(for i in $(seq 40); do echo "fn g$i(t: Text) -> Int { $nest }"; done)"
}

expect_quick_inside 'R(n: ' ').n'
expect_quick_inside 'id(' ')'
expect_quick_inside '(1 + ' ')'
expect_quick_inside '{ let a = ' '; a }'
expect_quick_inside 'if true { ' ' } else { 0 }'
expect_quick_inside 'if let a = some(' ') { a } else { 0 }'
expect_quick_inside 'fn() -> Int { ' ' }()' 300
expect_quick_inside '(id[Int])(' ')'

exit $status
