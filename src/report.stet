// Puts what the search found into words and tables.
import unicode
import ./counterexample { Counterexample }
import ./rules { Operation, Relation, Rules, Variable, person }
import ./search { Finding }
import ./world { Individual, Row }

pub fn describe(rules: Rules, operation: Operation, finding: Finding) -> Text {
  // An operation that nothing was found against is always reported with the size that was covered.
  claim if finding.counterexamples.all(found => found is none) {
    result.contains(coverage(rules, finding.limits))
  }

  covered = coverage(rules, finding.limits)
  if not finding.is_ever_permitted {
    return "UNTESTED  {operation.name} can't run in any valid world of {covered}\n"
  }

  var text = ""
  for found in finding.counterexamples {
    if found is some(example) { text.add(counterexample_text(example)) }
  }

  total = finding.counterexamples.size
  kept = finding.counterexamples.count(found => found is none)
  if kept == total {
    conditions = match total {
      1 => "the condition"
      2 => "both conditions"
      else => "all {total} conditions"
    }

    return "CLEAN     {operation.name} keeps {conditions} in every world of {covered}\n"
  }

  if kept > 0 {
    others = if kept == 1 { "the other condition" } else { "the other {kept} conditions" }
    text.add("          {operation.name} keeps {others} in every world of {covered}\n")
  }

  text
}

fn coverage(rules: Rules, limits: [Size]) -> Text { "up to {population(rules, limits)}" }

// Returns "3 people, 1 Address record and 2 Passport records".
fn population(rules: Rules, sizes: [Size]) -> Text {
  var text = ""
  for kind, name in rules.kinds {
    if kind == person {
      text.add(sizes[kind].with_noun("person", "people"))
    } else {
      text.add(if kind == rules.kinds.size - 1 { " and " } else { ", " })
      text.add(sizes[kind].with_noun("{name} record", "{name} records"))
    }
  }

  text
}

fn counterexample_text(example: Counterexample) -> Text {
  (rules, name) = (example.rules, example.operation.name)
  size = population(rules, example.before.sizes)
  var text = "BROKEN    {name} breaks {example.broken().name} in a world of {size}\n\n"
  text.add(
    "  Operation  {name}({bindings(rules, example.operation.parameters, example.arguments)})\n"
  )
  text.add("  Condition  {example.broken().text}\n")
  if example.culprits() is some((variables, choice)) {
    text.add("  Fails for  {bindings(rules, variables, choice)}\n")
  }

  var empty = List<Text>()
  for at, relation in rules.relations {
    (before, after) = (example.before.tables[at], example.after.tables[at])
    if before.is_empty() and after.is_empty() {
      empty.push(relation.name)
    } else {
      text.add("\n{before_and_after(rules, relation, before, after)}")
    }
  }

  if not empty.is_empty() { text.add("\n  Empty before and after: {empty.join(", ")}\n") }
  text + "\n"
}

// Sets a relation's two tables side by side, with equal rows on the same line.
fn before_and_after(rules: Rules, relation: Relation, before: Set<Row>, after: Set<Row>) -> Text {
  columns = relation.columns
  headings = columns.map(column => copy column.name)
  blanks = List<Text>.filled(columns.size, "")
  var title = copy blanks
  title[0] = "BEFORE"
  var lines: List<List<Text>> = [
    side_by_side(title, ["AFTER"], ""),
    side_by_side(headings, headings, ""),
  ]

  for row in before.union(after).keys().sorted() {
    cells = List.filled_by(row.size, at => individual_name(rules, columns[at], row[at]))
    lines.push(match (before.has(row), after.has(row)) {
      (true, true) => side_by_side(cells, cells, "")
      (true, false) => side_by_side(cells, blanks, "(removed)")
      (false, _) => side_by_side(blanks, cells, "(added)")
    })
  }

  var text = "  {relation.name}{if before == after { " (unchanged)" } else { "" }}\n"
  for line in unicode.format_table(lines, []).lines() { text.add("    {line}\n") }
  text
}

fn side_by_side(take cells: List<Text>, right: [Text], note: Str) -> List<Text> {
  cells.push("|")
  cells.extend(right)
  if not note.is_empty() { cells.push(note) }
  cells
}

// Returns "a = Person1, home = Address2".
fn bindings(rules: Rules, variables: [Variable], values: [Individual]) -> Text {
  pairs = List.filled_by(variables.size, at => {
    "{variables[at].name} = {individual_name(rules, variables[at], values[at])}"
  })

  pairs.join(", ")
}

fn individual_name(rules: Rules, variable: Variable, individual: Individual) -> Text {
  "{rules.kinds[variable.kind]}{individual + 1}"
}
