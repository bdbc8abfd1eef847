// Says which generic definitions made the program grow the most.
import scan
import unicode
import ./concrete { Program }
import ./generic { Code, Definition }

// What became of a definition that main needs.
type Tally { definition: read Definition, size: Int, copies: Int = 0, kept: Int = 0 }

// How much larger the output is than if the definition appeared once, as it does in the source.
fn Tally.growth(self) -> Int { (@kept - 1) * @size }

// A definition counts 1, and so does each field, parameter and expression in it.
fn size_of(definition: Definition) -> Int {
  body_size = if definition.form is :function(body) { expression_count(body) } else { 0 }
  1 + definition.member_count + body_size
}

fn expression_count(code: Code) -> Int {
  var count = if code is :anonymous(_, parameters, _) { 1 + parameters.size } else { 1 }
  code.each_part(inner => { count += expression_count(inner) })
  count
}

fn tally(program: Program) -> List<Tally> {
  var tallies = List<Tally>()
  for definition in program.definitions {
    tallies.push(Tally { definition, size: size_of(definition) })
  }

  for instance in program.instances {
    tallies[instance.definition].copies += 1
    if instance.merged_into is none { tallies[instance.definition].kept += 1 }
  }

  tallies.retain(item => item.copies > 0 and not item.definition.is_built_in())
  tallies
}

pub fn report(program: Program, source: Str) -> Text {
  var tallies = tally(program)
  written = tallies.sum(item => item.size)
  stamped = tallies.sum(item => item.size * item.copies)
  merged = tallies.sum(item => item.size * item.kept)
  totals = "Size: {written} as written, {stamped} with every copy, {merged} after merging.\n"

  tallies.retain(item => item.definition.is_generic())
  if tallies.is_empty() { return "No generic definition is used.\n{totals}" }
  tallies.sort_by(item => (-item.growth(), -item.copies))
  "{growth_table(tallies, source)}\n{totals}"
}

fn growth_table(tallies: [Tally], source: Str) -> Text {
  lines = scan.LineIndex.new(source)
  var rows: List<List<Text>> = [
    ["Definition", "Line", "Size", "Copies", "Merged", "Kept", "Growth"],
  ]
  for item in tallies {
    definition = item.definition
    rows.push([
      generic.with_arguments(definition.name, definition.type_parameters),
      "{lines.line_at(definition.at)}",
      "{item.size}",
      "{item.copies}",
      "{item.copies - item.kept}",
      "{item.kept}",
      "{if item.growth() > 0 { "+" } else { "" }}{item.growth()}",
    ])
  }

  unicode.format_table(rows, [:left, :right, :right, :right, :right, :right, :right])
}
