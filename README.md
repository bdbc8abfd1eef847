# stamp

A compiler that replaces generic functions and records with concrete copies, and merges the copies
that turn out to be identical. It reads a small language, described below, and writes the same
language without type parameters. It also has a small runtime, which knows only the size of each
value.

    stet build -o tmp/stamp

    tmp/stamp run examples/sorting.gen                    # compile it, and run it
    tmp/stamp build examples/units.gen                    # print the program without generics
    tmp/stamp build examples/units.gen -o tmp/units.gen   # save that, and print the report
    tmp/stamp run tmp/units.gen
    tmp/stamp report examples/sorting.gen                 # print just the report
    tmp/stamp run examples/endless.gen                    # refused, with the chain that grows

The exit code is 1 if the program is refused, 2 for a wrong option, a file that can't be used or
output that can't be written, and 3 if the program stops with a fault.

## Merging
Two records are merged if they hold the same kinds of value in the same order and nesting. Two
functions are merged if they have the same code, use the same layouts, and call functions that are
merged too. Names don't matter, and recursive copies can merge. In the output, a comment above each
survivor lists what it stands for. From examples/units.gen:

    // best[Meters]
    // also best[Seconds]
    fn best_Meters(pair: Pair_Meters_Meters) -> Meters {

## The report
    Definition  Line  Size  Copies  Merged  Kept  Growth
    best[T]       13    15       3       1     2     +15
    Pair[A, B]     6     3       3       2     1       0

    Size: 92 as written, 128 with every copy, 94 after merging.

A definition's size is 1, plus 1 for each field, parameter and expression. Its growth is
(kept − 1) × size, and the largest comes first. What main doesn't need is left out of every figure.

## Limits
`--max-names` (100) limits the names in one combination: `swap[Int, Box[Text]]` has four.
`--max-copies` (100,000) limits the number of copies. A program that passes either is refused, with
the chain of needs that led there from main.

## The language
    record Pair[A, B] { first: A, second: B }

    // An open function has one type parameter, and a case for each type that it's used with.
    open fn show[T](value: T) -> Text
    fn show for Int(n: Int) -> Text { to_text(n) }
    fn show for Pair[A, B](p: Pair[A, B]) -> Text { show(p.first) ++ ", " ++ show(p.second) }

    fn or_else[T](option: Option[T], other: T) -> T {
      if let item = option { item } else { other }
    }

    fn main() {
      var i = 0
      while i < 2 {
        let pair = Pair(first: or_else(some(i), 7), second: or_else[Int](none, 7))
        print(show(pair))
        i = i + 1
      }
    }

- The built-in types are `Int` (64 bits), `Bool`, `Text`, `Unit` and `Option[T]`. An Option is a
  pointer, so a record can refer to itself through one.
- The names of types are capitalized, and other names aren't. Fields are given in declared order.
- A block's value is its last expression. A line break or `;` ends a statement, and `{}` is the Unit.
- From loosest to tightest, the operators are `or`, `and`, `not`, comparisons, `++` (which joins
  texts), `+ -`, `* / %` and negation. `==` and `!=` take Ints, Bools or Texts, and the other
  comparisons take Ints or Texts. The built-in functions are `print(Text)` and `to_text(Int)`.
- Type arguments are inferred from the type that's needed, and then from the arguments, left to
  right. Where that isn't enough, write them, as in `or_else[Int](none, 7)` or `none[Int]`.

## What's proved, and what's tested
**Proved,** of every program that's accepted (`keeps_the_rules` in src/compiler.stet):
- Main is made, and is never merged away. Each copy is of the right definition, or for an open
  function, the right case. Each type and function that it uses is linked to the copy for the right
  combination, or to the one that this was merged into.
- Nothing is made unless a chain of uses leads to it from main, and no combination is made twice.
- It's within `--max-names` and `--max-copies`.
- A record's size is the sum of its fields' sizes, and is at most 2^20 words. After merging, that
  rests on the check below.
- That program, unchanged, is what the command hands on to be written, run or reported on.
- No two definitions are given the same name for the output (src/naming.stet).

These proofs start at the type checker's list of what each definition uses, and end at the linked
copies. They don't cover parsing and type checking before that, nor the output's text, the bytecode,
the runtime and the report after it. Nor do they say that a valid program is accepted, or that
compiling ends.

Two smaller things are proved too:
- Putting type arguments into a type never gives the type checker one of over 1,000 names.
- `build` only saves to a file after finding that it isn't the source.

**Checked on every compilation,** by a check that's proved: a copy is only replaced by one that has
the same code and size, and whose types and callees are the same after merging. It's proved that two
copies which pass that check never differ, however far their calls and fields are followed. If the
check failed, the compiler would stop and write nothing.

**Only tested,** on generated programs. Those have recursive functions and records, growing types,
and open functions whose case is chosen by an argument, by the result or by a written type.
- The compiled program prints what a separate interpreter of the generic source prints.
- The output is a valid program with no type parameter, and compiling it again merges nothing more.
- The functions, records and Options that are made are just those that a separate model finds in
  the source. Inferred types give the same output as written ones.
- A program that's within the limits is accepted. One whose types are too large is refused, and its
  chain is a true one from main to such a type. Only that last type may be shortened.
- `run` makes no more code than `build` writes.
- The report's rows, their order and its three totals.

**Only tested on fixed examples:** the parser (which the interpreter and the model share), the other
refusals and their chains, run-time faults, the spelling of names, the command's files and exit
codes, and the time that large sources take.
