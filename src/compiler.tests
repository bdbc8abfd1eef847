// Holds whole programs to the rules in NOTES.md.
import ./bytecode
import ./census
import ./contents { Contents }
import ./emitter
import ./generator
import ./machine
import ./reference
import ./report

const sorting: Str = embed "../examples/sorting.gen"
const units: Str = embed "../examples/units.gen"
const orders: Str = embed "../examples/orders.gen"
pub const roomy = Limits { max_names: 1000 }

pub fn printed_by(program: concrete.Program) -> List<Text> {
  var lines = List<Text>()
  machine.run(bytecode.lower(program), line => lines.push(line), () => {})
  lines
}

fn instruction_count(program: concrete.Program) -> Int {
  bytecode.lower(program).sum(function => function.instructions.size)
}

// `explicit` is the same program, in a spelling that the reference interpreter can run.
fn expect_rules_to_hold(source: Str, explicit: Str) {
  program = compile(source, roomy)
  output = emitter.emit(program)
  recompiled = compile(output)

  // The program does what its source says, whether it's run at once or from the output.
  expected = reference.interpret(explicit)
  expect printed_by(program) == expected
  expect printed_by(recompiled) == expected

  // No type parameter is left, and nothing that's unused or that could still be merged.
  declarations = parser.parse(output)
  expect declarations.all(declaration => declaration.type_parameters.is_empty())
  expect Contents(recompiled).items.size == declarations.size

  // What's run at once is no larger than what's written.
  expect instruction_count(program) == instruction_count(recompiled)

  // The report's last figure is the size of the output, apart from the code of `type_name` itself.
  // Each function for that is itself, a block and a text.
  figure = report.report(program, source).words().list().reversed()[2].to_int() else panic("a size")
  size = figure + 3 * output.count("// type_name[")
  expect report.report(recompiled, output).contains("Size: {size} as written")
}

test "the rules hold for the examples" {
  source = each(sorting, units, orders)
  expect_rules_to_hold(source, source)
}

expect printed_by(compile(sorting))
  == ["1 2 3", `"apple" "fig" "pear"`, "7 19 40", "1066 1999 2024", `(1, "z") (2, "a") (2, "b")`]

expect printed_by(compile(orders)) == ["Denver, Lima, Quito", "Quito, Denver, Lima"]

test "the rules hold for generated programs" (seed: u32) {
  sample = generator.sample(seed)
  expect_rules_to_hold(sample.source, sample.explicit)
}

test "exactly the needed functions, records and Options are created, once each" (seed: u32) {
  sample = generator.sample(seed)
  program = compile(sample.source, roomy)
  needed = census.all_needed(parser.parse(sample.explicit))
  expect program.ids().map(id => program.title(id)).sorted()
    == needed.map(each => each.written()).sorted()
}

test "types that are inferred give the same output as types that are written" (seed: u32) {
  sample = generator.sample(seed)
  expect emitter.emit(compile(sample.source, roomy))
    == emitter.emit(compile(sample.explicit, roomy))
}

test "damaged source is refused, or compiled to a valid program" (position: u16, byte: u8?) {
  var bytes = copy each(sorting, orders).bytes
  at = Int(position) % bytes.size
  if byte is some(value) { bytes[at] = value } else { _ = bytes.remove(at) }
  source = bytes.utf8_lossy()
  program = compile(source) catch problem {
    expect problem.describe("t", source).starts_with("t:")
    return
  }

  _ = compile(emitter.emit(program))
}
