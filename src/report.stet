// Puts what the search found into words and tables.
import unicode
import ./counterexample { Counterexample }
import ./rules { Relation, Rules, Variable, person }
import ./search { Finding }
import ./world { Individual, Row }

// The lines that a check's output begins with.
pub fn describe_skipped(names: [Text]) -> Text {
  claim result == names.flat_map(name => "SKIPPED   " + name + "\n")

  var text = ""
  for name in names { text.add("SKIPPED   {name}\n") }
  text
}

// The line that a check's output ends with, if no valid world is as large as the limit for people.
pub fn describe_note(most_people: Size) -> Text {
  claim result == note_words(most_people)

  people = most_people.with_noun("person", "people")
  "NOTE      no valid world within these limits has more than {people}\n"
}

pub spec fn note_words(most_people: Size) -> [u8] {
  "NOTE      no valid world within these limits has more than "
    + counted(most_people, "person", "people")
    + "\n"
}

// Whether the finding's report ends with the limits that were searched.
pub fn states_limits(finding: Finding) -> Bool {
  claim result == (finding.kept().count(is_kept => is_kept) > 0 or not finding.is_broken())

  not finding.is_broken() or finding.kept().has(true)
}

pub fn describe(finding: Finding) -> Text {
  spec name = finding.operation.name
  spec covered = "world of up to " + population_words(finding.rules, finding.limits) + "\n"
  spec kept_count = finding.kept().count(is_kept => is_kept)
  spec is_untested = not finding.ever_changes_a_row and not finding.is_broken()

  // Whatever is kept or untested is reported with the size that was searched.
  claim if states_limits(finding) { result.ends_with(covered) }
  claim if not finding.is_ever_permitted {
    result == "UNTESTED  {name} can't run in any valid " + covered
  }

  claim if finding.is_ever_permitted and is_untested {
    result == "UNTESTED  {name} can run, but changes nothing in any valid " + covered
  }

  claim result.starts_with("UNTESTED") == is_untested
  claim result.starts_with("CLEAN") == finding.is_clean()
  claim if finding.is_clean() { result.starts_with("CLEAN     {name} keeps ") }
  claim if kept_count > 0 and not is_untested {
    result.ends_with("{name} keeps " + kept_words(finding) + " in every " + covered)
  }

  // If nothing is kept, the report ends with the last counterexample, and clears nothing.
  claim every at, found in finding.counterexamples {
    if kept_count == 0 and found is some(example) and is_last_found(finding.counterexamples, at) {
      result.ends_with(counterexample_text(example))
    }
  }

  claim every found in finding.counterexamples {
    if found is some(example) { result.contains(counterexample_text(example)) }
  }

  operation = finding.operation
  size = "up to {population(finding.rules, finding.limits)}"
  if not finding.is_ever_permitted {
    return "UNTESTED  {operation.name} can't run in any valid world of {size}\n"
  }

  if not finding.ever_changes_a_row and not finding.is_broken() {
    return "UNTESTED  {operation.name} can run, but changes nothing in any valid world of {size}\n"
  }

  var text = ""
  for at, found in finding.counterexamples {
    invariant every i in 0..at {
      if finding.counterexamples[i] is some(example)
          and is_last_found(finding.counterexamples[..at], i) {
        text.ends_with(counterexample_text(example))
      }
    }

    invariant every each in finding.counterexamples[..at] {
      if each is some(example) {
        text.starts_with("BROKEN") and text.contains(counterexample_text(example))
      }
    }

    invariant text.is_empty() or text.starts_with("BROKEN")

    if found is some(example) { append(edit text, counterexample_text(example)) }
  }

  kept = all_that_is_kept(finding)
  line = "{operation.name} keeps {kept} in every world of {size}\n"
  if not finding.is_broken() { return "CLEAN     {line}" }
  if not kept.is_empty() { append(edit text, "          {line}") }

  text
}

spec fn is_last_found(counterexamples: [Counterexample?], at: Size) -> Bool {
  every later in at + 1..counterexamples.size { counterexamples[later] is none }
}

// The conditions that are kept, and then the promises. A sort with none kept is left out.
spec fn kept_words(finding: Finding) -> [u8] {
  split = finding.rules.conditions.size
  conditions = tally_words(finding.kept()[..split], "condition")
  promises = tally_words(finding.kept()[split..], "promise")
  if promises.is_empty() { return conditions }
  if conditions.is_empty() { promises } else { conditions + " and " + promises }
}

spec fn tally_words(are_kept: [Bool], noun: [u8]) -> [u8] {
  kept = are_kept.count(is_kept => is_kept)
  is_any_left_out = kept < are_kept.size
  if kept == 0 { return [] }
  if kept == 1 {
    return if is_any_left_out { "the other " + noun } else { "the " + noun }
  }

  if is_any_left_out {
    return "the other " + signed_decimal(kept) + " " + noun + "s"
  }

  if kept == 2 { "both " + noun + "s" } else { "all " + signed_decimal(kept) + " " + noun + "s" }
}

// Returns "both conditions and the other 2 promises", or nothing if nothing is kept.
fn all_that_is_kept(finding: Finding) -> Text {
  claim result == kept_words(finding)

  split = finding.rules.conditions.size
  are_kept = finding.kept()
  conditions = tally(are_kept[..split], "condition")
  promises = tally(are_kept[split..], "promise")
  separator = if conditions.is_empty() or promises.is_empty() { "" } else { " and " }
  "{conditions}{separator}{promises}"
}

fn tally(are_kept: [Bool], noun: Str) -> Text {
  claim result == tally_words(are_kept, noun)

  kept = are_kept.count(is_kept => is_kept)
  are_all_kept = kept == are_kept.size
  match (kept, are_all_kept) {
    (0, _) => ""
    (1, true) => "the {noun}"
    (2, true) => "both {noun}s"
    (_, true) => "all {kept} {noun}s"
    (1, false) => "the other {noun}"
    (_, false) => "the other {kept} {noun}s"
  }
}

spec fn counted(count: Int, one: [u8], many: [u8]) -> [u8] {
  decimal_with_commas(count) + " " + if count == 1 { one } else { many }
}

// The number of people, and then the number and the name of each other kind.
spec fn population_words(rules: Rules, sizes: [Size]) -> [u8] {
  counted(sizes.get(person) else 0, "person", "people")
    + range_list(1, rules.kinds.size).flat_map(kind => kind_words(rules.kinds, sizes, kind))
}

spec fn kind_words(kinds: [Text], sizes: [Size], kind: Int) -> [u8] {
  name = kinds.get(kind) else return []
  separator = if kind == kinds.size - 1 { " and " } else { ", " }
  separator + counted(sizes.get(kind) else 0, name + " record", name + " records")
}

// Returns "3 people, 1 Address record and 2 Passport records".
fn population(rules: Rules, sizes: [Size]) -> Text {
  claim result == population_words(rules, sizes)

  var text = sizes[person].with_noun("person", "people")
  for kind in 1..rules.kinds.size {
    invariant text
      == counted(sizes[person], "person", "people")
        + range_list(1, kind).flat_map(each => kind_words(rules.kinds, sizes, each))

    name = rules.kinds[kind]
    text.add(if kind == rules.kinds.size - 1 { " and " } else { ", " })
    text.add(sizes[kind].with_noun("{name} record", "{name} records"))
  }

  text
}

fn counterexample_text(example: Counterexample) -> Text {
  claim result.starts_with(
    "BROKEN    {example.operation.name} breaks {example.broken.statement.name} in a world of "
      + population_words(example.rules, example.before.sizes)
  )
  claim result.contains(bindings(example.rules, example.operation.parameters, example.arguments))

  // Each relation that has any row is drawn from the two states that were replayed.
  claim every at, relation in example.rules.relations {
    (before, after) = (example.before.tables[at], example.after.tables[at])
    (before.is_empty() and after.is_empty())
      or result.contains(before_and_after(example.rules, relation, before, after))
  }

  (rules, name, broken) = (example.rules, example.operation.name, example.broken.statement)
  size = population(rules, example.before.sizes)
  var text = "BROKEN    {name} breaks {broken.name} in a world of {size}\n\n"
  arguments = bindings(rules, example.operation.parameters, example.arguments)
  text.add("  Operation  {name}(")
  append(edit text, arguments)
  label = if example.broken.sort == :condition { "Condition" } else { "Promise  " }
  append(edit text, ")\n  {label}  {broken.text}\n")
  if example.culprits() is some((variables, choice)) {
    append(edit text, "  Fails for  {bindings(rules, variables, choice)}\n")
  }

  var empty = List<Text>()
  for at, relation in rules.relations {
    invariant every i in 0..at {
      (was, now) = (example.before.tables[i], example.after.tables[i])
      (was.is_empty() and now.is_empty())
        or text.contains(before_and_after(rules, rules.relations[i], was, now))
    }

    (before, after) = (example.before.tables[at], example.after.tables[at])
    if before.is_empty() and after.is_empty() {
      empty.push(relation.name)
    } else {
      append(edit text, before_and_after(rules, relation, before, after))
    }
  }

  if not empty.is_empty() {
    append(edit text, "\n  Empty before and after: {empty.join(", ")}\n")
  }

  append(edit text, "\n")
  text
}

// Sets a relation's two tables side by side, with equal rows on the same line.
fn before_and_after(rules: Rules, relation: Relation, before: Set<Row>, after: Set<Row>) -> Text {
  // What's laid out is two lines of headings, and then a line for each row of either table.
  claim unicode.format_table.calls.size == 1
  claim before unicode.format_table(lines, _) {
    lines.size >= 2 and shows_rows(lines[2..], rules, relation.columns, before, after)
  }

  claim any unicode.format_table(_, _) returned laid_out {
    every line in laid_out.lines() { result.contains(line) }
  }

  columns = relation.columns
  headings = columns.map(column => copy column.name)
  var title = List<Text>.filled(columns.size, "")
  title[0] = "BEFORE"
  var lines: List<List<Text>> = [
    side_by_side(title, ["AFTER"], ""),
    side_by_side(headings, headings, ""),
  ]

  lines.append(row_lines(rules, columns, before, after))
  var text = "\n  {relation.name}{if before == after { " (unchanged)" } else { "" }}\n"
  laid_out = unicode.format_table(lines, [])
  printed = laid_out.lines()
  for at, line in printed {
    invariant every each in printed[..at] { text.contains(each) }

    append(edit text, "    ")
    append(edit text, line)
    append(edit text, "\n")
  }

  text
}

fn row_lines(
  rules: Rules,
  columns: [Variable],
  before: Set<Row>,
  after: Set<Row>,
) -> List<List<Text>> {
  claim shows_rows(result, rules, columns, before, after)

  blanks = List<Text>.filled(columns.size, "")
  rows = before.union(after).keys().sorted()
  prove every row in before { rows.has(row) }
  prove every row in after { rows.has(row) }
  prove every row in rows { before.has(row) or after.has(row) }
  var lines = List<List<Text>>()
  for done, row in rows {
    invariant lines.size == done
    invariant every at, line in lines { shows_row(line, rows[at], rules, columns, before, after) }

    cells = List.filled_by(columns.size, at => individual_name(rules, columns[at], row[at]))
    lines.push(match (before.has(row), after.has(row)) {
      (true, true) => side_by_side(cells, cells, "")
      (true, false) => side_by_side(cells, blanks, "(removed)")
      (false, _) => side_by_side(blanks, cells, "(added)")
    })
  }

  lines
}

// Whether each row of either table has a line, and each line is of such a row.
spec fn shows_rows(
  lines: [List<Text>],
  rules: Rules,
  columns: [Variable],
  before: Set<Row>,
  after: Set<Row>,
) -> Bool {
  (every row: Row {
    if before.has(row) or after.has(row) {
      any line in lines { shows_row(line, row, rules, columns, before, after) }
    }
  })
    and every line in lines {
      any row: Row {
        (before.has(row) or after.has(row)) and shows_row(line, row, rules, columns, before, after)
      }
    }
}

// Whether the row is left of the bar just if it was there before, and right of it just if it's
// there after, with a note just if those differ.
spec fn shows_row(
  line: [Text],
  row: Row,
  rules: Rules,
  columns: [Variable],
  before: Set<Row>,
  after: Set<Row>,
) -> Bool {
  bar = columns.size
  has_changed = before.has(row) != after.has(row)
  line.size == 2 * bar + 1 + Int(has_changed)
    and line[bar] == "|"
    and (every at, column in columns {
      name = name_words(rules, column, row.get(at) else 0)
      line[at] == (if before.has(row) { name } else { "" })
        and line[bar + 1 + at] == (if after.has(row) { name } else { "" })
    })
    and (not has_changed
      or line[2 * bar + 1] == if after.has(row) { "(added)" } else { "(removed)" })
}

spec fn name_words(rules: Rules, variable: Variable, individual: Individual) -> [u8] {
  kind = rules.kinds.get(variable.kind) else return []
  kind + signed_decimal(individual + 1)
}

fn side_by_side(take cells: List<Text>, right: [Text], note: Str) -> List<Text> {
  cells.push("|")
  cells.extend(right)
  if not note.is_empty() { cells.push(note) }
  cells
}

// Returns "a = Person1, home = Address2".
fn bindings(rules: Rules, variables: [Variable], values: [Individual]) -> Text {
  claim result
    == range_list(0, variables.size)
      .map(
        at => variables[at].name + " = " + name_words(rules, variables[at], values.get(at) else 0)
      )
      .join(", ")

  pairs = List.filled_by(variables.size, at => {
    "{variables[at].name} = {individual_name(rules, variables[at], values[at])}"
  })

  pairs.join(", ")
}

fn individual_name(rules: Rules, variable: Variable, individual: Individual) -> Text {
  "{rules.kinds[variable.kind]}{individual + 1}"
}

// Adds to the text. The claims let a caller say what its text contains.
fn append(edit text: Text, more: Str) {
  claim text == old text + more and text.contains(more)
  claim every part: Text {
    if (old text).contains(part) { text.contains(part) }
  }

  text.add(more)
}
