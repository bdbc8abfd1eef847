# Reviews

## 2027-01-07, after `type_name` was added

### Bug: nothing is inferred from the type that `print` or `to_text` needs

    open fn zero[T]() -> T
    fn zero for Text() -> Text { "z" }
    fn say(text: Text) { print(text) }
    fn main() { print(zero()) }

- **The right answer:** `stamp run` prints `z`. README.md says that type arguments are inferred from
  the type that's needed, and that the function is `print(Text)`. With `say(zero())` or
  `(print)(zero())` in main, it does print `z`.
- **What it did:** it refused the program, with exit code 1:
  ``bug.gen:4:19: can't infer `T`, so write `zero[...]` ``.
- **Refused in the same way:** `print(or_else(none, "x"))`, with README.md's `or_else`, though
  `say(or_else(none, "x"))` runs. So is `to_text(zero())`, given a case for Int. So is the first
  operand of an operator that takes only one type: `zero() ++ "!"`, `zero() + 1` and `not zero()`,
  though `"" ++ zero()`, `1 + zero()` and `if zero() { … }` are accepted.

Writing the type gets round it. I found no accepted program that gives a wrong answer.

### Known gaps, for the owner to decide
README.md or NOTES.md names each of these, so they aren't counted as bugs.
- **A small source can use a lot of memory, within the default limits.** Take 15 functions that each
  call the next for `B[T]` and for `C[T]`, and a last one with 400 `let`s. That's 4.7 KB, and it takes
  570 MB to compile. If the last one also calls `type_name[T]()`, nothing merges, and `build` writes
  245 MB with no warning. Running that file took 32 s and 9.6 GB.
- **A running program's texts have no limit.** Doubling a text 30 times took 1.5 GB, so a loop that
  goes a few more rounds would use up the computer's memory.
- **A program that's stopped loses what it last printed.** With
  `fn main() { print("started"); while true {} }`, `stamp run` leaves a file or a pipe empty after
  SIGTERM or SIGINT. That's the line that would show where it hung.
- **With `type_name`, the output can have two identical functions.** One whose body is
  `type_name[Int]()` and one whose body is `"Int"` are both written as `"Int"`. Compiling the output
  again merges them, and its size falls from 12 to 9. Nothing runs differently.

### What I tried, and found right
- 6,000 programs from a generator and an evaluator of my own, under `run` and when built. They had
  closures, records that merge, open functions, `type_name`, and variables and definitions named like
  the output's copies. Also 18,000 of them with one token changed: none panicked, and each that was
  accepted ran the same when built.
- The limits: nesting near 1,000 and at 1,000,000, types of 990 names, 100,000 copies and one more,
  a cycle of 100,000 records, 20,000 fields, 30,000 cases, 999,990 calls, and lists and closures
  3,000,000 deep. Types that grow through calls, fields, cases and function types stop with a chain.
- `type_name` on function types and Unit, at the limits, and as a program's own plain or open function.
- Files: the source as the output by a link, a hard link or `/dev/stdin`, a full disk, `build` piped
  into `run`, and a source that's empty, cut short, doubled, in CR LF or not UTF-8.
