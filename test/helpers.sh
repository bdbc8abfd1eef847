# What the scripts here share. Each runs in an empty folder, with the built program in $PROGRAM.
# A check that fails says what it expected and what it got, and the script fails at its end.
set -eu
status=0
trap '[ $? != 0 ] || exit $status' EXIT

# Names the checks that follow.
begin() { title=$1; }

# Takes what was checked, what was expected, and what it was.
fail() {
  printf '%s: expected %s %.300s, but got %.300s\n' "$title" "$1" "$2" "$3"
  status=1
}

expect_equal() { [ "$2" = "$3" ] || fail "$1" "'$2'" "'$3'"; }
expect_file() { expect_equal "the file $1 to be" "$2" "$(cat "$1")"; }
expect_in_file() { grep -qF -- "$2" "$1" || fail "the file $1 to have" "'$2'" "'$(cat "$1")'"; }

# Runs the program. If a script sets `seconds`, it's stopped after that long, with the code 124.
stamp() { timeout "${seconds:-0}" "$PROGRAM" "$@"; }

# Runs a command, saves what it prints in the files out and err, and checks its exit code.
expect_exit() {
  expected_code=$1
  shift
  code=0
  "$@" > out 2> err || code=$?
  [ "$code" = "$expected_code" ] || fail "'$*' to exit with" "$expected_code" "$code: $(cat err)"
}

# Expects this output from `run` with the other arguments.
expect_to_print() {
  expected_output=$1
  shift
  expect_exit 0 stamp run "$@"
  expect_file out "$expected_output"
}

# Builds in.gen as out.gen, with any options, and expects that to print `ok`.
expect_to_build() {
  rm -f out.gen
  expect_exit 0 stamp build in.gen -o out.gen "$@"
  expect_to_print ok out.gen "$@"
}

# Prints a text this many times, with its number from 0 in place of each #.
repeated() {
  awk -v text="$1" -v n="$2" 'BEGIN {
    count = split(text, parts, "#")
    for (i = 0; i < n; i++) {
      for (k = 1; k < count; k++) printf "%s%d", parts[k], i
      printf "%s", parts[count]
    }
  }'
}

# Takes a count, a type and a value. Prints a record R0 that holds the value, and that many more,
# each twice as large as the last. The function r0 makes an R0, and so on.
doubling_records() {
  echo "record R0 { a: $2 } fn r0() -> R0 { R0(a: $3) }"
  awk -v n="$1" 'BEGIN {
    for (i = 1; i <= n; i++) {
      printf "record R%d { a: R%d, b: R%d }\n", i, i - 1, i - 1
      printf "fn r%d() -> R%d { let r = r%d(); R%d(a: r, b: r) }\n", i, i, i - 1, i
    }
  }'
}
