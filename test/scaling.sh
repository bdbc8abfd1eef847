#!/bin/sh
# Checks that the time that $PROGRAM takes keeps in step with the size of the source. Each case
# takes about a second, and far longer than it's allowed if any pass is quadratic.
set -eu
status=0

# Prints a text many times, with its number in place of each #.
many() {
  awk -v text="$1" -v n="${2:-200000}" 'BEGIN {
    count = split(text, parts, "#")
    for (i = 0; i < n; i++) {
      for (k = 1; k < count; k++) printf "%s%d", parts[k], i
      printf "%s", parts[count]
    }
  }'
}

expect_quick() {
  echo "$2 fn main() { f(); print(\"ok\") }" > in.gen
  test "$(timeout 20 "$PROGRAM" run in.gen)" = ok || { echo "slow or wrong: $1"; status=1; }
}

expect_quick variables "fn f() { let a = 1; $(many 'let v# = a; ') }"

exit $status
