# Reviews

## 2027-01-07, after `type_name` was added

### Bug: nothing is inferred from the type that `print` or `to_text` needs

    open fn zero[T]() -> T
    fn zero for Text() -> Text { "z" }
    fn say(text: Text) { print(text) }
    fn main() { print(zero()) }

- **The right answer:** `stamp run` prints `z`. README.md says that type arguments are inferred from
  the type that's needed, and that the function is `print(Text)`. With `say(zero())` or
  `(print)(zero())` in main, it does print `z`.
- **What it did:** it refused the program, with exit code 1:
  ``bug.gen:4:19: can't infer `T`, so write `zero[...]` ``.
- **Refused in the same way:** `print(or_else(none, "x"))`, with README.md's `or_else`, though
  `say(or_else(none, "x"))` runs. So is `to_text(zero())`, given a case for Int. So is the first
  operand of an operator that takes only one type: `zero() ++ "!"`, `zero() + 1` and `not zero()`,
  though `"" ++ zero()`, `1 + zero()` and `if zero() { … }` are accepted.

Writing the type gets round it. I found no accepted program that gives a wrong answer.

### Known gaps, for the owner to decide
README.md or NOTES.md names each of these, so they aren't counted as bugs.
- **A small source can use a lot of memory, within the default limits.** Take 15 functions that each
  call the next for `B[T]` and for `C[T]`, and a last one with 400 `let`s. That's 4.7 KB, and it takes
  570 MB to compile. If the last one also calls `type_name[T]()`, nothing merges, and `build` writes
  245 MB with no warning. Running that file took 32 s and 9.6 GB.
- **A running program's texts have no limit.** Doubling a text 30 times took 1.5 GB, so a loop that
  goes a few more rounds would use up the computer's memory.
- **A program that's stopped loses what it last printed.** With
  `fn main() { print("started"); while true {} }`, `stamp run` leaves a file or a pipe empty after
  SIGTERM or SIGINT. That's the line that would show where it hung.
- **With `type_name`, the output can have two identical functions.** One whose body is
  `type_name[Int]()` and one whose body is `"Int"` are both written as `"Int"`. Compiling the output
  again merges them, and its size falls from 12 to 9. Nothing runs differently.

### What I tried, and found right
- 6,000 programs from a generator and an evaluator of my own, under `run` and when built. They had
  closures, records that merge, open functions, `type_name`, and variables and definitions named like
  the output's copies. Also 18,000 of them with one token changed: none panicked, and each that was
  accepted ran the same when built.
- The limits: nesting near 1,000 and at 1,000,000, types of 990 names, 100,000 copies and one more,
  a cycle of 100,000 records, 20,000 fields, 30,000 cases, 999,990 calls, and lists and closures
  3,000,000 deep. Types that grow through calls, fields, cases and function types stop with a chain.
- `type_name` on function types and Unit, at the limits, and as a program's own plain or open function.
- Files: the source as the output by a link, a hard link or `/dev/stdin`, a full disk, `build` piped
  into `run`, and a source that's empty, cut short, doubled, in CR LF or not UTF-8.

## 2027-01-07, a second review of the same code

### Bug: a case that's written for `Length[Meters]` is used for `Length[Feet]`, with no warning

    record Meters {}
    record Feet {}
    record Length[U] { n: Int }
    open fn show[T](x: T) -> Text
    fn show for Length[Meters](x: Length[Meters]) -> Text { to_text(x.n) ++ " m" }
    fn main() { print(show(Length[Feet](n: 10))) }

- **The right answer:** a refusal, with exit code 1. README.md says that an open function has "a
  case for each type that it's used with", and NOTES.md that a missing case is refused if main needs
  it. There's none for `Length[Feet]`. If a case can't be for just one type argument, then line 5
  should be refused. Neither file says that `Meters` there stops meaning the record.
- **What it did:** it printed `10 m`, with exit code 0, both under `run` and when built. The report
  has a row for `show for Length[Meters]`, a type that main never uses.
- **Built-in types go the same way.** A case `fn kind for Option[Int](x: Option[Int]) -> Text` that
  gives `"maybe a number"` also gives it for `kind(some("a"))`. If such a case calls `to_text` on the
  item, it's refused with ``expected `Int`, but this is `Int` ``.

Adding a case for `Length[Feet]` is refused, as ``already defined``, so the wrong answer comes just
when a case was forgotten, or was written for one type only.

### For the owner to decide
These aren't counted as bugs, since a small runtime or a simple count could fairly work this way.
- **Building a long text a piece at a time takes minutes.** A loop of `s = s ++ "0123456789"` took
  2.6 s for 100,000 rounds, 57 s for 300,000, and 131 s for 400,000, which is a text of 4 MB.
- **Reading one field takes time in step with the whole record's size.** A million reads of one Int
  took 0.1 s from a record of 16 words, and 6 s from nested ones of 4,096. At 65,536 words, a tenth
  as many reads took 14 s.
- **The report counts an `else` that isn't there.** `fn f[T]() { if true { print("a") } }` has the
  size 8, the same as with `else {}`. By README.md's rule I count 7. The output has no `else` either.

### What I tried, and found right
- Against answers worked out separately: how many functions survive in 1,500 random recursive call
  graphs, and what they print; 200 reports of up to 300 rows with many ties; and 60 programs that
  capture up to 2,000 values of mixed sizes through nested anonymous functions.
- Merging records whose fields have the same names in another order, mutually recursive records, and
  a copy into main. Naming copies that have eight type arguments.
- Growth through a case, behind `show`, among permuted type arguments, and round a cycle of 2,000
  functions. Chains of 100,000 steps in a source of one line, which took 9 s.
- Thirty short programs that mix inference with hiding and function values. A type 990 deep inside
  990 blocks, and long rows of `else if`. Odd numbers, control characters, and the smallest Int.
- Output to a terminal from a program that hangs, a fault after some output, closed streams, eight
  builds to one file at once, dangling and looping links, file names that aren't UTF-8, and the source
  as the output by way of `..`, `/dev/stdout` or `/dev/fd/3`.
