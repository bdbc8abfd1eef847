#!/bin/sh
# Tests the output and exit codes of the built program, $PROGRAM. It runs in an empty folder.
set -eu

# Runs a command, saves what it prints in the files out and err, and checks its exit code.
expect_exit() {
  expected_code=$1
  shift
  code=0
  "$@" > out 2> err || code=$?
  if [ "$code" != "$expected_code" ]; then
    echo "$*: expected exit code $expected_code, but got $code: $(cat err)"
    exit 1
  fi
}

expect_text() {
  grep -qF -- "$2" "$1" || { echo "expected '$2' in $1, but got: $(cat "$1")"; exit 1; }
}

cat > hello.gen <<'END'
fn id[T](value: T) -> T { value }
fn main() { print(id("hello")) }
END
expect_exit 0 "$PROGRAM" run hello.gen
expect_text out hello

expect_exit 2 "$PROGRAM" run missing
expect_text err 'no such file or folder'

on_full_disk() { timeout 20 "$PROGRAM" "$@" > /dev/full; }

for command in build report run; do
  expect_exit 2 on_full_disk "$command" hello.gen
  expect_text err 'the disk is full'
done

echo 'fn main() { while true { print("more") } }' > endless.gen
expect_exit 2 on_full_disk run endless.gen
expect_text err 'the disk is full'

echo 'fn main() { print("once"); while true {} }' > hanging.gen
expect_exit 2 on_full_disk run hanging.gen
expect_text err 'the disk is full'

expect_exit 0 "$PROGRAM" --help
expect_text out usage
