# Notes

## Open questions about the spec
None.

## Rules that must always hold
1. My compiled program does what my generic program says, both under `run` and when it's built,
   whatever was merged. That includes each function value, with the values that it captured.
2. No type parameter remains in the output, even inside a function type or an anonymous function,
   and the output is a valid program.
3. Each combination that main needs is created once, and no other is created.
4. Copies are merged only when their code, their layouts and the functions that they call or name
   agree. When all of those agree, they are merged.
5. Endlessly growing types stop at a limit, and I'm shown the chain that's responsible.
6. The report's numbers describe the program that I got, and count only what's written in it.
7. A record's size is the sum of its fields' sizes, and merged records have the same size.
8. No two definitions in the output have the same name.
9. `type_name` gives the whole name that the type has in my source, spelled as messages spell it.
10. A case never runs for a type that it wasn't written for.
11. A built-in function, or an operator that takes only one type, accepts whatever my own function
    with those parameter types would.

## Other rules that a user would notice
**The language**
- A number has no sign of its own, so the smallest Int is written `-9223372036854775807 - 1`.
- An expression that goes on to another line has its operator before the break, even in parentheses.
- A name in parentheses is a value, so `(f)(1)` calls the variable `f` if there is one, whatever its
  type, and the report counts it as a call of a value.
- A needed type that's only partly known is used by calls and records too, as by a function's name.
- In a case's brackets, a name with brackets of its own is refused as a type, even if there's no
  such type.

**What main needs**
- Every body is type-checked, even one that main doesn't need. A missing case, a growing type or a
  record that contains itself is only refused if main needs it.
- Code that can never run still counts as needed, as in an `if false`.
- A type that's only named as a type argument, and never holds a value, gets no copy. So
  `type_name` can name a record that grows or that contains itself.
- A function type is needed wherever a value of it is held or called.

**Refusals and limits**
- Compiling stops at the first mistake, and `build` then leaves its output file alone.
- Copies count toward `--max-copies` before any is merged. So does each Option that's needed, and
  each use of an open function for a new type.
- A combination that's over `--max-names` gets one message, "types grow too large", whether or not
  the growth is endless.
- A chain from main shows each need in the source at most three times, and always shows its last
  step. What an Option or a function type needs counts separately. Only a combination that's over
  `--max-names` is shortened.
- These limits are fixed: 1,000 levels of nesting (each operator in a row counts as one), 1,000
  names in the type of an expression or in a type in a case's signature, 2^20 words in a value, and
  1,000,000 calls or 2^24 words on the stack.

**The output and the report**
- Of merged copies, one from a plain definition survives if there is one, and otherwise the first
  that was found. The report charges the survivor's definition, so another's growth can be negative.
- A plain definition keeps its name. A copy is named like `swap_Int_Text`, with a number added if
  that's taken.
- Rows of the report with equal growth are ordered by copies, most first, and then as in the source.
- A report on the output itself takes each function such as `type_name_Int` for one of mine, and so
  is 3 larger for each.

**Running**
- Overflow, division by zero and a full stack stop a running program. The message names no function,
  since merging may have replaced it.
- Division rounds toward zero, and texts compare by their bytes.
- Freeing gigabytes of values at once is the one thing that can hold up a printed line for more than
  about a second.
