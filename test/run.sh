#!/bin/sh
# Tests the output and exit codes of the built program.
. "$(dirname "$0")/helpers.sh"
seconds=20

begin 'a program that runs'
cat > hello.gen <<'END'
fn id[T](value: T) -> T { value }
fn main() { print(id("hello")) }
END
expect_to_print hello hello.gen

begin 'a missing file'
expect_exit 2 stamp run missing
expect_in_file err 'no such file or folder'

on_full_disk() { stamp "$@" > /dev/full; }

expect_full_disk() {
  expect_exit 2 on_full_disk "$@"
  expect_in_file err 'the disk is full'
}

begin 'a full disk'
for command in build report run; do expect_full_disk "$command" hello.gen; done

echo 'fn main() { while true { print("more") } }' > endless.gen
expect_full_disk run endless.gen

echo 'fn main() { print("once"); while true {} }' > hanging.gen
expect_full_disk run hanging.gen

begin 'help'
expect_exit 0 stamp --help
expect_in_file out usage
