// Checks that generated programs reach the hard cases, or the tests that use them would show
// little.
import graph { Graph }
import ./compiler { roomy }
import ./concrete { Program }
import ./emitter
import ./generator

fn compiled_samples(count: Size) -> List<Program> {
  List.filled_by(count, seed => compiler.compile(generator.sample(seed).source, roomy))
}

fn expect_in_outputs(pieces: [Str]) {
  outputs = compiled_samples(20).map(program => emitter.emit(program)).join("")
  for piece in pieces { expect outputs.contains(piece) }
}

test "generated programs have functions that merge and functions that don't" {
  var merged = 0, kept = 0
  for program in compiled_samples(20) {
    for id in program.ids()
        .filter(id => program.definition_of(id).name is "f0" | "f1" | "f2" | "f3") {
      if program.instances[id].merged_into is none { kept += 1 } else { merged += 1 }
    }
  }

  expect merged > 50 and kept > 50
}

test "generated programs need recursive definitions, and open functions with no parameter" {
  var needed = Set<Text>(), recursive = Set<Text>()
  for program in compiled_samples(40) {
    links = Graph.of(program.instances, (edges, instance) => edges.add_all(instance.links))
    components = links.strongly_connected_components()
    for id in program.ids() {
      needed.add(program.definition_of(id).name)
      if links.is_on_cycle(components, id) { recursive.add(program.definition_of(id).name) }
    }
  }

  expect ["f0", "f3", "Chain", "Zig", "show for Zig"].all(name => recursive.has(name))
  expect needed.has("make for Pair") and needed.has("label for Pair")
}

test "generated programs pass functions, nest them, and need their variables renamed" {
  expect_in_outputs(["keep_fn", "print_2", "show_Int_2", "(f3_", "}(", "let show: fn(", "-> fn("])
}

test "generated programs call type_name and name it, for records that are merged too" {
  expect_in_outputs([`print("Meters")`, `print("Seconds")`, `print("fn(`, "\nfn type_name_"])
}
