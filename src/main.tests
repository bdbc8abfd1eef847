// Tests the command: its files, options and exit codes. It runs on a simulated machine, and the
// tests in language/ use the same helpers.
import server/scenarios { CommandResult, read_file, run_command }

const units: Str = embed "../examples/units.gen"
const endless: Str = embed "../examples/endless.gen"
const first: Str = embed "../examples/first.gen"
const readme: Str = embed "../README.md"

// Plays a scene on a machine that has the command, and this source in the file in.gen.
pub fn with_source(source: Str, scene: fn()) {
  scenarios.run(main, autostart: false, files: [("in.gen", source.bytes)], scene)
}

pub fn expect_result(source: Str, arguments: Str, result: CommandResult) {
  with_source(source, () => { expect run_command(arguments) == result })
}

// Runs a source and the program that's built from it, which have to print the same.
pub fn expect_to_print(source: Str, stdout: Str) {
  with_source(source, () => {
    expect run_command("run in.gen") == CommandResult { stdout }
    expect run_command("build in.gen -o out.gen").exit_code == 0
    expect run_command("run out.gen") == CommandResult { stdout }
  })
}

pub fn expect_refusal(source: Str, stderr: Str, options: Str = "") {
  expect_result(source, "run in.gen {options}", CommandResult { exit_code: 1, stderr })
}

test "run prints what the program prints" with scenarios {
  expect_to_print(units, "9 m\n80 s\n650 g\n")
}

test "a program that's refused has the exit code 1" with scenarios {
  expect_refusal(`fn main() { print(1) }`, "in.gen:1:19: expected `Text`, but this is `Int`\n")
}

test "a missing file or a wrong option has the exit code 2" with scenarios {
  with_source(units, () => {
    expect run_command("run x")
      == CommandResult { exit_code: 2, stderr: "stamp: \"x\": no such file or folder\n" }
    expect run_command("run in.gen --max-names 0").exit_code == 2
  })
}

test "a program that stops with a fault has the exit code 3" with scenarios {
  source = `fn main() { print("before"); print(to_text(1 / 0)) }`
  stderr = "stamp: the program stopped: division by zero\n"
  expect_result(source, "run in.gen", CommandResult { exit_code: 3, stdout: "before\n", stderr })
}

test "a byte-order mark is skipped, and isn't a column" with scenarios {
  source = "\u{feff}fn main() \{ print(1) }"
  expect_refusal(source, "in.gen:1:19: expected `Text`, but this is `Int`\n")
}

test "--max-names stops growing types sooner" with scenarios {
  with_source(endless, () => {
    expect run_command("run in.gen").stderr.contains("over 100 names")
    expect run_command("run in.gen --max-names 3") == CommandResult {
      exit_code: 1,
      stderr: """
        in.gen:5:18: types grow too large: one combination has over 3 names (--max-names)
          in.gen:8:13: main needs wrap[Int]
          in.gen:5:18: wrap[Int] needs wrap[Box[Int]]
          in.gen:5:18: wrap[Box[Int]] needs wrap[Box[Box[Int]]]

        """,
    }
  })
}

test "--max-names lets through a large type that's refused by default" with scenarios {
  source = """
    record P[A, B] \{ a: A, b: B }
    fn d[T](x: T) -> P[T, T] \{ P(a: x, b: x) }
    fn main() \{ let x = d(d(d(d(d(d(1)))))); print("ok") }
    """

  with_source(source, () => {
    half = "P[P[P[..., ...], P[..., ...]], P[P[..., ...], P[..., ...]]]"
    expect run_command("run in.gen") == CommandResult {
      exit_code: 1,
      stderr: """
        in.gen:3:17: types grow too large: one combination has over 100 names (--max-names)
          in.gen:3:17: main needs P[{half}, {half}]

        """,
    }

    expect run_command("run in.gen --max-names 200") == CommandResult { stdout: "ok\n" }
  })
}

test "--max-copies limits the number of copies" with scenarios {
  with_source(units, () => {
    expect run_command("run in.gen --max-copies 8").exit_code == 1
    expect run_command("run in.gen --max-copies 9").exit_code == 0
  })
}

test "build writes a program that runs like its source" with scenarios {
  with_source(units, () => {
    expect run_command("build in.gen -o out.gen").exit_code == 0
    expect run_command("run out.gen") == run_command("run in.gen")
    expect read_file("out.gen") == run_command("build in.gen").stdout
  })
}

test "build never replaces its source" with scenarios {
  with_source(units, () => {
    expect run_command("build in.gen -o ./in.gen")
      == CommandResult { exit_code: 2, stderr: "stamp: the output would replace the source\n" }
    expect read_file("in.gen") == units
  })
}

test "build leaves an earlier output alone when it fails" with scenarios {
  with_source(endless, () => {
    scenarios.write_file("out.gen", units)
    expect run_command("build in.gen -o out.gen").exit_code == 1
    expect read_file("out.gen") == units
  })
}

// By hand: the records come to 9, the cases of `beats` to 27, `best` to 15 and main to 41.
test "the report is printed by itself, or beside a build to a file" with scenarios {
  with_source(units, () => {
    printed = CommandResult {
      stdout: """
        Definition  Line  Size  Copies  Merged  Kept  Growth
        best[T]       13    15       3       1     2     +15
        Pair[A, B]     6     3       3       2     1       0

        Size: 92 as written, 128 with every copy, 94 after merging.

        """,
    }

    expect run_command("report in.gen") == printed
    expect run_command("build in.gen -o out.gen") == printed
  })
}

fn expect_in_readme(block: Str) {
  indented = block.lines().map(line => if line.is_empty() { "\n" } else { "    {line}\n" })
  expect readme.contains("\n\n{indented.join("")}\n")
}

test "the example in README.md runs as shown" with scenarios {
  with_source(first, () => {
    expect_in_readme(first)
    expect_in_readme(run_command("build in.gen -o out.gen").stdout)
    expect_in_readme(read_file("out.gen") else panic("it was just built"))
    expect_in_readme(run_command("run out.gen").stdout)
  })
}
