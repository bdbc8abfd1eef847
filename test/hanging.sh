#!/bin/sh
# Checks that what a program prints is shown while $PROGRAM is still running it.
set -eu
status=0

# Stops in.gen after two seconds, and expects this in its output, both from a pipe and in a file.
expect_shown() {
  timeout 2 "$PROGRAM" run in.gen | cat > piped &
  code=0
  timeout 2 "$PROGRAM" run in.gen > saved || code=$?
  wait
  test "$code" = 124 || { echo "$1: it ended by itself, with $code"; status=1; }
  for output in piped saved; do
    test "$(cat $output)" = "$2" || { echo "$1: the $output output is missing"; status=1; }
  done
}

echo 'fn main() { print("started"); while true {} }' > in.gen
expect_shown 'an empty loop' started

exit $status
