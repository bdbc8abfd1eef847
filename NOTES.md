# Notes

## Open questions about the spec
- **Which language is compiled, and into what?** The spec names neither. This compiler reads a small
  language of its own, and writes the same language without generics, which its runtime runs.
- **What is "the same layout"?** Here it's the same kinds of value in the same order and nesting,
  whatever the records and fields are called. `Int` and `Bool` differ, though each takes one word.
- **May copies of different definitions be merged?** Here they may, and so may plain records and
  functions. Otherwise `Box[Meters]` could never share code with `Box[Seconds]`.
- **What is the limit on growing types?** The spec gives no number, so there are defaults that
  options can change.

## Rules that must always hold
1. My compiled program does what my generic program says.
2. No type parameter remains in the output, and the output is a valid program.
3. Each combination that main needs is created once, and no other is created.
4. Copies are merged only when their code, their layouts and the functions that they call agree.
   When all of those agree, they are merged.
5. Endlessly growing types stop at a limit, and I'm shown the chain that's responsible.
6. The report's numbers describe the program that I got.
