// The command line, as it's read before the rules file is.
import cli
import unicode

// The search counts up to a limit, so one more than it has to be a Size too.
pub type Limit = Int where 0 <= it < 1 << 56

const default_people = 4

// Searches small invented populations for a valid state that one permitted operation makes invalid.
// It also checks promises, which compare the states before and after an operation, as in
// `promise for_life: all p: Person, c: Code | before code(p, c) implies code(p, c)`.
// A row reads the state after, unless `before` is in front of it. At the top level, a promise binds
// every operation. At the end of an operation, it binds that one, and may use its parameters.
// A condition or a promise that's skipped is listed first, and is neither broken nor kept. Every
// world that an operation starts from still meets a skipped condition.
// No kind but Person can have a limit above 10,000, so with more people, give each an --up-to.
// Exits with 0 if all is clean, 1 if a condition or a promise breaks, 2 for a mistake in the
// command or the file, and 3 if nothing breaks but some operation can never run, or never changes
// a row.
pub data Options {
  file: cli.File,  // the relations, conditions, promises and operations
  people: Limit = default_people,  // try every world of up to N people
  up_to: List<Text>,  // try up to N of another kind (by default as --people, or 3 if that's more)
  operations: List<Text>,  // check only the operations named this way
  skipped: List<Text>,  // leave the condition or the promises of this name out of the check
}

pub Options is cli.Cli {
  file as "FILE",
  people as "--people N",
  up_to as "--up-to KIND=N",
  operations as "--operation NAME",
  skipped as "--skip NAME"
}

// Spells the names as the parser does.
pub fn Options.operation_names(self) -> List<Text> { @operations.map(name => unicode.nfc(name)) }

// Spells the names as the parser does, and gives each once, in the order first given.
pub fn Options.skipped_names(self) -> List<Text> {
  claim every name in result { @skipped.any(given => unicode.nfc(given) == name) }
  claim every given in @skipped { result.count(name => name == unicode.nfc(given)) == 1 }

  var names = List<Text>()
  for given in @skipped { names.push_unique(unicode.nfc(given)) }
  names
}
