// Holds whole programs to the rules in NOTES.md.
import ./bytecode
import ./emitter
import ./machine
import ./reference
import ./report

const sorting: Str = embed "../examples/sorting.gen"
const units: Str = embed "../examples/units.gen"

fn printed_by(program: concrete.Program) -> List<Text> {
  var lines = List<Text>()
  machine.run(bytecode.lower(program), line => lines.push(line))
  lines
}

fn expect_rules_to_hold(source: Str) {
  program = compile(source)
  output = emitter.emit(program)
  recompiled = compile(output)

  // The program does what its source says, whether it's run at once or from the output.
  expected = reference.interpret(source)
  expect printed_by(program) == expected
  expect printed_by(recompiled) == expected

  // No type parameter is left, and nothing that's unused or that could still be merged.
  declarations = parser.parse(output)
  expect declarations.all(declaration => declaration.type_parameters.is_empty())
  expect recompiled.ids().count(id => recompiled.is_in_output(id)) == declarations.size

  // The report's last figure is the size of the output.
  size = report.report(program, source).words().list().reversed()[2]
  expect report.report(recompiled, output).contains("Size: {size} as written")
}

test "the rules hold for the examples" { expect_rules_to_hold(each(sorting, units)) }

expect printed_by(compile(sorting))
  == ["1 2 3", `"apple" "fig" "pear"`, "7 19 40", "1066 1999 2024", `(1, "z") (2, "a") (2, "b")`]
