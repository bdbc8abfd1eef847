// These tests run the real main on a simulated machine.
import server/scenarios { CommandResult, read_file, run_command }

const units: Str = embed "../examples/units.gen"
const endless: Str = embed "../examples/endless.gen"

fn with_tool(scene: fn()) {
  files: List<(Str, Str)> = [
    ("units.gen", units),
    ("endless.gen", endless),
    ("wrong.gen", "fn main() \{ print(1) }"),
    ("marked.gen", "\u{feff}fn main() \{ print(1) }"),
    ("fault.gen", `fn main() { print("before"); print(to_text(1 / 0)) }`),
  ]

  scenarios.run(main, autostart: false, files: files.map(x => (x.0, x.1.bytes)), scene)
}

test "run prints what the program prints" with scenarios {
  with_tool(() => {
    expect run_command("run units.gen") == CommandResult { stdout: "9 m\n80 s\n650 g\n" }
  })
}

test "each kind of failure has its exit code" with scenarios {
  with_tool(() => {
    expect run_command("run wrong.gen") == CommandResult {
      exit_code: 1,
      stderr: "wrong.gen:1:19: expected `Text`, but this is `Int`\n",
    }

    expect run_command("run x")
      == CommandResult { exit_code: 2, stderr: "stamp: \"x\": no such file or folder\n" }
    expect run_command("run units.gen --max-names 0").exit_code == 2
    expect run_command("run fault.gen") == CommandResult {
      exit_code: 3,
      stdout: "before\n",
      stderr: "stamp: the program stopped: division by zero\n",
    }
  })
}

test "a byte-order mark is skipped, and isn't a column" with scenarios {
  with_tool(() => {
    expect run_command("run marked.gen").stderr
      == "marked.gen:1:19: expected `Text`, but this is `Int`\n"
  })
}

test "the limits can be changed" with scenarios {
  with_tool(() => {
    expect run_command("run endless.gen").stderr.contains("over 100 names")
    expect run_command("run endless.gen --max-names 3") == CommandResult {
      exit_code: 1,
      stderr: """
        endless.gen:5:18: types keep growing: one combination has over 3 names (--max-names)
          endless.gen:8:13: main needs wrap[Int]
          endless.gen:5:18: wrap[Int] needs wrap[Box[Int]]
          endless.gen:5:18: wrap[Box[Int]] needs wrap[Box[Box[Int]]]

        """,
    }

    expect run_command("run units.gen --max-copies 8").exit_code == 1
    expect run_command("run units.gen --max-copies 9").exit_code == 0
  })
}

test "build writes a program that runs like its source" with scenarios {
  with_tool(() => {
    expect run_command("build units.gen -o out.gen").exit_code == 0
    expect run_command("run out.gen") == run_command("run units.gen")
    expect read_file("out.gen") == run_command("build units.gen").stdout
  })
}

test "build replaces neither its source, nor an earlier output when it fails" with scenarios {
  with_tool(() => {
    expect run_command("build units.gen -o ./units.gen")
      == CommandResult { exit_code: 2, stderr: "stamp: the output would replace the source\n" }
    expect run_command("build endless.gen -o units.gen").exit_code == 1
    expect read_file("units.gen") == units
  })
}

// By hand: the records come to 9, the cases of `beats` to 27, `best` to 15 and main to 41.
test "the report is printed by itself, or beside a build to a file" with scenarios {
  with_tool(() => {
    printed = CommandResult {
      stdout: """
        Definition  Line  Size  Copies  Merged  Kept  Growth
        best[T]       13    15       3       1     2     +15
        Pair[A, B]     6     3       3       2     1       0

        Size: 92 as written, 128 with every copy, 94 after merging.

        """,
    }

    expect run_command("report units.gen") == printed
    expect run_command("build units.gen -o out.gen") == printed
  })
}
