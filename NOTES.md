# Notes

## Open questions about the spec
None.

## Rules that must always hold
1. My compiled program does what my generic program says.
2. No type parameter remains in the output, even inside a function type or an anonymous function,
   and the output is a valid program.
3. Each combination that main needs is created once, and no other is created.
4. Copies are merged only when their code, their layouts and the functions that they call or name
   agree. When all of those agree, they are merged.
5. Endlessly growing types stop at a limit, and I'm shown the chain that's responsible.
6. The report's numbers describe the program that I got.
7. A record's size is the sum of its fields' sizes, and merged records have the same size.
8. No two definitions in the output have the same name.
9. A function value does what its source says, with the values that it captured, both under `run`
   and in the built program, whatever was merged.
10. Copies that name functions which differ are never merged.
11. `type_name` gives the whole name of the type, in the same spelling as messages use. That's its
    name in my source, both under `run` and in the built program, whatever was merged.
12. A program's own `type_name` keeps its meaning.
13. A case never runs for a type that it wasn't written for.
14. A built-in function, or an operator that takes only one type, accepts whatever my own function
    with those parameter types would.
15. The report counts only what's written in the program.

## Other rules that a user would notice
- The compiler reads a small language of its own, and writes the same language without generics,
  which its runtime runs.
- The same layout means the same kinds of value in the same order and nesting, whatever the records
  and fields are called. `Int` and `Bool` differ, though each takes one word.
- Copies of different definitions may be merged, and so may plain records and functions.
- The limits on growing types have defaults, which options can change.
- A combination that's over `--max-names` gets one message, "types grow too large", whether or not
  the growth is endless.
- The number of copies is limited, but not their total size, and all are made before any is merged.
- A running program's stack is limited, but not its texts, Options and captured values.
- Every body is type-checked, even one that main doesn't need. A missing case, a growing type or a
  record that contains itself is only refused if main needs it.
- In a case's brackets, a name with brackets of its own is refused as a type, even if there's no
  such type.
- Code that can never run still counts as needed, as in an `if false`.
- A type that's only named as a type argument, and never holds a value, gets no copy.
- `Option[T]` and function types stay built in, since each is one word whatever it holds. Each one
  that's needed, and each use of an open function for a new type, counts toward `--max-copies`.
- A function type is needed wherever a value of it is held or called. No open function has a case
  for one.
- `type_name[T]` doesn't need `T`, so it can name a record that grows or that contains itself.
- For merging, `type_name[Int]()` is a call, and so isn't the same code as `"Int"`.
- The report leaves out the function that the output has for `type_name[T]` as a value. A report on
  the output itself can't tell it from one of mine, and is 3 larger for each such type.
- A name in parentheses is a value, so `(f)(1)` calls the variable `f` if there is one, whatever its
  type, and the report counts it as a call of a value.
- A needed type that's only partly known is used by calls and records too, as by a function's name.
- Messages and the output leave out a function type's `-> Unit`.
- Of merged copies, one from a plain definition survives if there is one, and otherwise the first
  that was found. The report charges the survivor's definition, so another's growth can be negative.
- A plain definition keeps its name. A copy is named like `swap_Int_Text`, with a number added if
  that's taken.
- The output adds a number to a variable's name if it could hide a function that the same definition
  calls or names.
- Rows of the report with equal growth are ordered by copies, most first, and then as in the source.
- A chain from main shows each need in the source at most three times, and always shows its last
  step. What an Option or a function type needs counts separately. Only a combination that's over
  `--max-names` is shortened.
- Compiling stops at the first mistake. `build` then leaves its output file alone, and it never
  replaces its source.
- Overflow, division by zero and a full stack stop a running program. The message names no function,
  since merging may have replaced it. Division rounds toward zero, and texts compare by their bytes.
- A running program stops if its output can't be written. A line reaches a pipe or a file within
  about a second, whatever the program goes on to do, so killing it loses only what it just printed.
  Only freeing gigabytes of values at once can hold a line up for longer.
- A number has no sign of its own, so the smallest Int is written `-9223372036854775807 - 1`.
- An expression that goes on to another line has its operator before the break, even in parentheses.
- These limits are fixed: 1,000 levels of nesting (each operator in a row counts as one), 1,000
  names in the type of an expression or in a type in a case's signature, 2^20 words in a value, and
  1,000,000 calls or 2^24 words on the stack.
