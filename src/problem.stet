// Why a program can't be compiled, and how that's shown to its author.
import scan
import ./generic
import ./syntax

// `at` is a byte offset in the source. `chain` is the steps that led to the problem, if any did.
pub data Problem { at: Size, message: Text, chain: List<Step> = [] }

pub type Step = at(Size, Text) | repeats(count: Int)

pub fn nested_too_deeply(at: Size) -> Problem {
  Problem { at, message: "this is nested more than {syntax.max_nesting} levels deep" }
}

pub fn too_many_names(at: Size) -> Problem {
  Problem { at, message: "this needs a type of over {generic.max_type_names} names" }
}

// `subject` is the name or the type of what was given the wrong number of something.
pub fn wrong_count(at: Size, subject: Str, noun: Str, wanted: Size, given: Size) -> Problem {
  Problem { at, message: "`{subject}` takes {wanted.with_noun(noun, "{noun}s")}, not {given}" }
}

pub fn Problem.describe(self, file_name: Str, source: Str) -> Text {
  index = scan.LineIndex.new(source)
  var lines: List<Text> = [located(file_name, index.position(@at), @message)]
  for step in @chain {
    lines.push(match step {
      :at(at, text) => located(file_name, index.position(at), text)
      :repeats(count) =>
        "... {count.with_noun("more step", "more steps")} through the same places ..."
    })
  }

  lines.join("\n  ")
}

fn located(file_name: Str, position: scan.Position, text: Str) -> Text {
  "{file_name}:{position.line}:{position.column}: {text}"
}

expect Problem { at: 6, message: "oops" }.describe("a.gen", "ab\né c") == "a.gen:2:3: oops"
