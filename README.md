# stamp

`stamp` is a compiler that takes the generics out of a program. Generic code is pleasant to write,
but a small runtime needs to know the size of every value. So `stamp` starts at `main`, and makes a
concrete copy of each generic function and record for each combination of types that's used. It then
merges the copies that turn out to be identical.

You give it a program in a small language, which is described below. You get back a program in the
same language with no type parameters, and a report of which generic definitions caused the most
growth. `stamp` can also run either program.

## An example
This program is in examples/first.gen. It uses the generic function `first` for three types.

    record Meters { length: Int }
    record Seconds { time: Int }

    fn first[T](a: T, b: T) -> T { a }

    fn main() {
      let jump = first(Meters(length: 7), Meters(length: 9))
      let dive = first(Seconds(time: 80), Seconds(time: 45))
      print(to_text(jump.length) ++ " " ++ to_text(dive.time))
      print(first("done", "unused"))
    }

From the top of this project, build `stamp`, and then use it to compile the program:

    stet build -o tmp/stamp
    tmp/stamp build examples/first.gen -o tmp/first.gen

The second command prints this report. Three copies of `first` were made, one was merged away, and
two were kept. Each has the size 5, so the second one is a growth of 5.

    Definition  Line  Size  Copies  Merged  Kept  Growth
    first[T]       4     5       3       1     2      +5

    Size: 37 as written, 47 with every copy, 40 after merging.

It also saves this program in tmp/first.gen. `Meters` and `Seconds` each hold one `Int`, so they
share one record and one copy of `first`. `Text` needs a copy of its own.

    // Meters: 1 word
    // also Seconds
    record Meters { length: Int }

    // first[Meters]
    // also first[Seconds]
    fn first_Meters(a: Meters, b: Meters) -> Meters {
      a
    }

    // first[Text]
    fn first_Text(a: Text, b: Text) -> Text {
      a
    }

    fn main() {
      let jump: Meters = first_Meters(Meters(length: 7), Meters(length: 9))
      let dive: Meters = first_Meters(Meters(length: 80), Meters(length: 45))
      print(to_text(jump.length) ++ " " ++ to_text(dive.length))
      print(first_Text("done", "unused"))
    }

Run that with `tmp/stamp run tmp/first.gen`. It prints the same as the source would:

    7 80
    done

## What's proved, and what's only tested
In short, if the type checker is right, then each copy that main needs is made once, and no other is
made. That's proved. Every compilation also checks that no two copies that differ were merged, and
that check is proved. It's only tested that the compiled program does what its source says.

**These things are proved** of every program that's accepted (`keeps_the_rules` in
src/compiler.stet):
- Main is made, and is never merged away.
- Each copy is of the right definition, or for an open function, the right case.
- Wherever a copy uses a type or a function, it gets the copy for the right type arguments, or the
  one that this was merged into. So do a function type's parameters and result, in order.
- Nothing is made unless a chain of uses leads to it from main, and no combination is made twice.
- The program is within `--max-names` and `--max-copies`.
- A record's size is the sum of its fields' sizes, and is at most 2^20 words. After merging, that
  rests on the merge check below. A function value takes one word.
- Each use of `type_name` gets the copy for its own type, since none of those is merged away. That
  rests on the merge check too. The text that a copy gives is only tested.
- That program, unchanged, is what the command hands on to be written, run or reported on.
- No two definitions are given the same name for the output (src/naming.stet).

These proofs cover making, measuring and merging the copies. They take on trust what the type
checker found: each definition's code, the types and functions that it uses, and each open
function's cases. They don't cover parsing, type checking, the output's text, the bytecode, the
runtime or the report, so it isn't proved that the compiled program does what its source says. Nor
is it proved that a valid program is accepted, that all identical copies are merged, or that
compiling ends.

Three smaller things are proved too:
- Putting type arguments into a type never gives the type checker one of over 1,000 names.
- `build` only saves to a file after finding that it isn't the source.
- A variable that's found to hide a function in the output gets a new name, which no other variable
  in its definition has. Finding which names could hide a function, and writing the new names, are
  only tested.

**The merge check** is proved, and runs on every compilation. It lets a copy be replaced only by one
that has the same code and size, and that uses the same types and functions after merging. It's
proved that two such copies never differ, however far their calls and fields are followed. If the
check failed, the compiler would stop and write nothing.

**These things are only tested,** on generated programs. Those have recursive functions and records,
growing types, and open functions whose case is chosen by an argument, by the result or by a written
type. They also pass, return and store functions, capture variables that change later, hide
functions, and call and name `type_name`.
- The compiled program prints what a separate interpreter of the generic source prints, both under
  `run` and when it's built.
- The output is a valid program with no type parameter.
- Compiling the output again merges nothing more. The exception is code that differed only in having
  `type_name[Int]()` in place of `"Int"`, since the output has the text for both.
- The functions, records, Options and function types that are made are just those that a separate
  model finds in the source. Inferred types give the same output as written ones.
- A program that's within the limits is accepted. One whose types are too large is refused, and its
  chain is a true one from main to such a type. Only that last type may be shortened.
- `type_name` gives the whole name, as a type error spells it, for types of up to 998 names.
- A case with a type's name in its brackets is refused, and any other runs for all type arguments.
- `print`, `to_text` and each operator that takes one type accept and refuse the same operands as a
  function with those parameter types.
- `run` makes no more code than `build` writes.
- The report has the right rows, in the right order, and the right totals. Its sizes are also
  compared with ones that are counted without the parser.

**The rest is only tested on fixed examples.** That covers the parser (which the interpreter and the
model share), the other refusals and their chains, run-time faults, the spelling of the output's
names, a program's own `type_name`, the command's files and exit codes, how soon a printed line is
shown, and the time that large sources take.

To check all of this, run `stet prove --thorough` and `stet test --thorough --scripts`.

## Commands
| Command | What it does |
|-|-|
| `stamp build FILE` | It prints the program without generics. |
| `stamp build FILE -o OUT` | It saves that program in OUT, and prints the report. |
| `stamp report FILE` | It prints just the report. |
| `stamp run FILE` | It compiles the program, and runs it. |

There are more programs to try in examples/. sorting.gen sorts lists of several types, orders.gen
sorts one list in two orders, and units.gen has records that merge. endless.gen is refused, with the
chain of types that grows.

The exit code is 1 if the program is refused, 2 for a wrong option, a file that can't be used or
output that can't be written, and 3 if the program stops with a fault. What a running program prints
reaches a pipe or a file within about a second, even if the program then hangs. If that output can't
be written, the program stops.

## The language
A program is a list of records and functions, and starts at `main`.

    record Pair[A, B] { first: A, second: B }

    // An open function has one type parameter, and a case for each type that it's used with.
    open fn show[T](value: T) -> Text
    fn show for Int(n: Int) -> Text { to_text(n) }
    fn show for Pair[A, B](p: Pair[A, B]) -> Text { show(p.first) ++ ", " ++ show(p.second) }

    fn or_else[T](option: Option[T], other: T) -> T {
      if let item = option { item } else { other }
    }

    fn main() {
      var i = 0
      while i < 2 {
        let pair = Pair(first: or_else(some(i), 7), second: or_else[Int](none, 7))
        print(show(pair))
        i = i + 1
      }
    }

- The built-in types are `Int` (64 bits), `Bool`, `Text`, `Unit`, `Option[T]` and function types. An
  Option is a pointer, so a record can refer to itself through one.
- The names of types are capitalized, and other names aren't. Fields are given in declared order.
- A case covers every type argument, so the names in its brackets are new type parameters. None may
  be the name of a built-in type, or of a record anywhere in the file: `fn show for Option[Int]` is
  refused, even if main never needs it. A function's or a record's own type parameter may hide a
  type.
- A block's value is its last expression. A line break or `;` ends a statement, and `{}` is the
  Unit.
- From loosest to tightest, the operators are `or`, `and`, `not`, comparisons, `++` (which joins
  texts), `+ -`, `* / %` and negation. `==` and `!=` take Ints, Bools or Texts, and the other
  comparisons take Ints or Texts. The built-in functions are `print(Text)`, `to_text(Int)` and
  `type_name[T]()`.
- Type arguments are inferred from the type that's needed, and then from the arguments, left to
  right. Where that isn't enough, write them, as in `or_else[Int](none, 7)` or `none[Int]`.
  `print`, `to_text` and an operator that takes one type need that type, as any function does. A
  comparison takes several, so nothing is inferred for its first operand: `zero() == 0` needs
  `zero[Int]`.

### Functions as values
    fn apply[A, B](value: A, f: fn(A) -> B) -> B { f(value) }
    fn times(n: Int) -> fn(Int) -> Int { fn(x: Int) -> Int { x * n } }

    fn main() { apply(apply(times(6)(7), to_text), print) }

- **Types.** `fn(A, B) -> R` is allowed wherever a type is, except after `for` in a case. `fn(A)`
  means `fn(A) -> Unit`, and messages and the output use the shorter form. `->` groups to the right.
  A function value takes one word, whatever it captures, so a record can refer to itself through
  one. `==` and `!=` refuse it.
- **Named functions.** Any function's name is a value, whether it's plain, generic, open or built
  in. Type arguments are inferred from as much of the needed type as is known, so in
  `apply(1, show)` the `1` settles which `show` is meant, and that settles the result. Where that
  isn't enough, write them, as in `show[Int]`. Naming a function needs its copy, even if it's never
  called, and is a step in a chain.
- **Anonymous functions.** `fn(x: T) -> R { … }` has its types written, and no type parameters of
  its own. It can use the type parameters and variables around it, at any depth, and can outlive
  them. It captures the values that the variables have when it's made, and can't assign to them.
- **Calls.** Any expression of a function type can be called, with `(` on the same line: `f(x)`,
  `stream.next()`, `times(6)(7)`. The function is evaluated first, and then the arguments in order.
  The stack's limits apply, as to any call.
- **Hiding.** As a value, a name means the variable if there is one. In a call, that variable hides
  a function of its name only if its type, in the definition as it's written, is a function type. So
  a variable of type `T` hides nothing in a call, whatever `T` stands for.

### The name of a type
    record Box[T] { item: T }
    fn log[T](x: T) { print(type_name[Box[T]]()) }

    fn main() { log(1) }   // prints Box[Int]

- `type_name[T]()` gives the name of any type as a Text, with each type parameter replaced by what
  it stands for. The type has to be written, since there's nothing to infer it from.
- The name is spelled as messages spell it, and is never shortened: `Unit`,
  `Pair[Int, Option[Text]]`, `fn(Int, Text) -> Bool`, and `fn(Text)` without its `-> Unit`.
- It's the name in the source, whatever was merged. So `log[Meters]` and `log[Seconds]` stay apart,
  even if the two records merge. For merging, `type_name[Int]()` is a call, and so isn't the same
  code as `"Int"`.
- `type_name[Int]` is a value of type `fn() -> Text`, and a variable hides it as it hides any
  function. If a program defines its own `type_name`, the name means that one everywhere.
- For the limits, `type_name[Int]` has two names and is one copy. In the report, calling or naming
  it is one expression.
- The output has the text in place of each call. If it's used as a value, the output has a function
  such as `type_name_Int` that returns the text.

## Merging
Two records are merged if they have the same layout, which means the same kinds of value in the same
order and nesting. `Int` and `Bool` differ, though each takes one word. Two functions are merged if
they have the same code, use the same layouts, and call or name functions that are merged too. Names
don't matter, so copies of different definitions can merge, and so can plain and recursive ones. In
the output, a comment above each survivor lists what it stands for. From examples/units.gen:

    // best[Meters]
    // also best[Seconds]
    fn best_Meters(pair: Pair_Meters_Meters) -> Meters {

Function types stay built in, as Option does. Two have the same layout if their parameters, in
order, and their results do. So copies of `map` with the same layouts merge, whatever is passed to
them. An anonymous function is part of the code around it, and is copied and merged only with that.
The output adds a number to a variable's name if it could hide a function that the same definition
calls or names.

## The report
The report has a row for each generic definition that main needs. This one is for
examples/units.gen:

    Definition  Line  Size  Copies  Merged  Kept  Growth
    best[T]       13    15       3       1     2     +15
    Pair[A, B]     6     3       3       2     1       0

    Size: 92 as written, 128 with every copy, 94 after merging.

A definition's size is 1, plus 1 for each field, parameter and expression. Its growth is
(kept − 1) × size, and the largest comes first. What main doesn't need is left out of every figure.
A missing `else` counts nothing, and nor does an empty `else {}`, which the output leaves out.

Naming a function counts as one expression. Calling a value counts one, plus the expression that's
called and the arguments. An anonymous function has no row. It adds 1, plus its parameters and body,
to the definition around it. A built-in function has no row either, and its own code isn't counted.

## Limits
`--max-names` (100) limits the names in one combination: `swap[Int, Box[Text]]` has four.
`--max-copies` (100,000) limits the number of copies. A program that passes either is refused, with
the chain of needs that led there from main.

A function type counts as one name, plus those in its parameters and result, so `fn(Int)` has three
with its Unit. Each one that's needed counts as a copy, and needs its parameters and result.

The copies' total size isn't limited, and nor are a running program's texts, Options and captured
values. Any of those can use up the computer's memory.

## Two things that are slow
- Joining copies both texts, so building a long text a piece at a time is slow. 100,000 joins of ten
  bytes take about 2 seconds, and 200,000 take about 15.
- Reading a field takes time in step with the whole record's size. A million reads take about 0.1
  seconds from a record of 16 words, and about 7 from one of 4,096.
