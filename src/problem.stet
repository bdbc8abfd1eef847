// Why a program can't be compiled, and how that's shown to its author.
import scan
import ./syntax

// `at` is a byte offset in the source.
pub data Problem { at: Size, message: Text }

pub fn nested_too_deeply(at: Size) -> Problem {
  Problem { at, message: "this is nested more than {syntax.max_nesting} levels deep" }
}

pub fn Problem.describe(self, file_name: Str, source: Str) -> Text {
  position = scan.position(source, @at)
  "{file_name}:{position.line}:{position.column}: {@message}"
}

expect Problem { at: 6, message: "oops" }.describe("a.gen", "ab\né c") == "a.gen:2:3: oops"
