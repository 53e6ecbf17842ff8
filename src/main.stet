import cli
import io
import scan
import system
import unicode
import ./kinds { is_well_kinded }
import ./meaning { Attempt, obligations_of }
import ./parser
import ./population { has_room_for, max_others }
import ./report
import ./rules { KindId, Operation, Rules, Statement, person }
import ./search { Finding, can_change, is_in_scope }
import ./valid_worlds { is_most_people, most_people }

// The search counts up to a limit, so one more than it has to be a Size too.
type Limit = Int where 0 <= it < 1 << 56

const default_people = 4
const min_default_others = 3  // Other kinds go as far as people do, and at least this far.

// Searches small invented populations for a valid state that one permitted operation makes invalid.
// It also checks promises, which compare the states before and after an operation, as in
// `promise for_life: all p: Person, c: Code | before code(p, c) implies code(p, c)`.
// A row reads the state after, unless `before` is in front of it. At the top level, a promise binds
// every operation. At the end of an operation, it binds that one, and may use its parameters.
// A condition or a promise that's skipped is listed first, and is neither broken nor kept. Every
// world that an operation starts from still meets a skipped condition.
// No kind but Person can have a limit above 10,000, so with more people, give each an --up-to.
// Exits with 0 if all is clean, 1 if a condition or a promise breaks, 2 for a mistake in the
// command or the file, and 3 if nothing breaks but some operation can never run, or never changes
// a row.
data Options {
  file: cli.File,  // the relations, conditions, promises and operations
  people: Limit = default_people,  // try every world of up to N people
  up_to: List<Text>,  // try up to N of another kind (by default as --people, or 3 if that's more)
  operations: List<Text>,  // check only the operations named this way
  skipped: List<Text>,  // leave the condition or the promises of this name out of the check
}

Options is cli.Cli {
  file as "FILE",
  people as "--people N",
  up_to as "--up-to KIND=N",
  operations as "--operation NAME",
  skipped as "--skip NAME"
}

// Spells the names as the parser does.
fn Options.operation_names(self) -> List<Text> { @operations.map(name => unicode.nfc(name)) }

// Spells the names as the parser does, and gives each once, in the order first given.
fn Options.skipped_names(self) -> List<Text> {
  claim every name in result { @skipped.any(given => unicode.nfc(given) == name) }
  claim every given in @skipped { result.count(name => name == unicode.nfc(given)) == 1 }

  var names = List<Text>()
  for given in @skipped { names.push_unique(unicode.nfc(given)) }
  names
}

// From best to worst. A run exits with the code of its worst operation.
table Verdict | exit_code: u8 {
  clean       | 0
  untested    | 3
  broken      | 1
}

const mistake_exit_code = 2

data Mistake { message: Text }

// Whether the operation leaves some valid world within the limits breaking a condition or a
// promise that isn't skipped.
spec fn can_break(operation: Operation, rules: Rules, limits: [Size], skipped: [Text]) -> Bool {
  any attempt: Attempt {
    is_in_scope(attempt, rules, operation, limits)
      and not breaks_nothing(attempt, operation, rules, skipped)
  }
}

// This doesn't use the search's list of obligations, so nothing can be left out of that unnoticed.
spec fn breaks_nothing(
  attempt: Attempt,
  operation: Operation,
  rules: Rules,
  skipped: [Text],
) -> Bool {
  Attempt { state, arguments } = attempt
  after = state.updated(operation, arguments)
  (every condition in rules.conditions {
    skipped.has(condition.name) or after.satisfies_since(state, condition.formula, [])
  })
    and (every shared in rules.promises {
      skipped.has(shared.name) or after.satisfies_since(state, shared.formula, [])
    })
    and every own in operation.promises {
      skipped.has(own.name) or after.satisfies_since(state, own.formula, arguments)
    }
}

// What an exit code tells the reader, in terms of the rules' meaning alone.
spec fn is_right(
  verdict: Verdict,
  operations: [Operation],
  rules: Rules,
  limits: [Size],
  skipped: [Text],
) -> Bool {
  is_broken = any operation in operations { can_break(operation, rules, limits, skipped) }
  is_tested = every operation in operations { can_change(operation, rules, limits) }
  verdict.exit_code == if is_broken { 1 } else if is_tested { 0 } else { 3 }
}

fn verdict_of(finding: Finding) -> Verdict {
  claim (result == :broken)
    == can_break(finding.operation, finding.rules, finding.limits, finding.skipped)
  claim (result == :untested)
    == (result != :broken and not can_change(finding.operation, finding.rules, finding.limits))

  if finding.is_broken() { return :broken }
  if finding.ever_changes_a_row { :clean } else { :untested }
}

fn load(path: Path) -> Rules {
  claim if succeeds { is_well_kinded(result) and not result.operations.is_empty() }
  claim if succeeds {
    every operation in result.operations { not obligations_of(result, operation).is_empty() }
  }

  rules = parser.parse(io.read_text(path))
  if rules.conditions.is_empty() and rules.promises.is_empty() {
    message = "the file has no conditions to check"
    if rules.operations.is_empty() { fail Mistake { message } }
    if rules.operations.first_where(operation => operation.promises.is_empty()) is some(unbound) {
      fail Mistake { message: "{message}, and `{unbound.name}` has no promise to keep" }
    }
  }

  if rules.operations.is_empty() {
    fail Mistake { message: "the file has no operations to check" }
  }

  rules
}

// Whether people have the limit that was given, and so does each kind that no --up-to names, unless
// that's below 3.
spec fn follow_people(limits: [Size], rules: Rules, options: Options) -> Bool {
  limits.size == rules.kinds.size
    and limits.get(person) == options.people
    and every kind in 1..rules.kinds.size {
      options.up_to.any(setting => unicode.nfc(setting.cut('=').0) == rules.kinds[kind])
        or limits[kind] == max(options.people, 3)
    }
}

fn limits_for(rules: Rules, options: Options) -> List<Size> {
  claim if succeeds {
    follow_people(result, rules, options) and has_room_for(result)
  }

  var limits = List<Size>.filled(rules.kinds.size, max(options.people, min_default_others))
  limits[person] = options.people
  var too_large_to_read = Set<KindId>()
  for setting in options.up_to {
    (name, digits) = setting.cut('=')
    limit = parse_limit(digits)
    if limit is none and not is_number(digits) {
      fail Mistake { message: "--up-to takes KIND=N, not `{setting}`" }
    }

    kind = rules.kinds.find_where(known => known == unicode.nfc(name))
      else fail Mistake { message: "the file has no kind `{name}`" }
    if kind == person {
      fail Mistake { message: "use --people for the number of people" }
    }

    if limit is some(number) { limits[kind] = number } else { too_large_to_read.add(kind) }
  }

  for kind in 1..limits.size {
    if limits[kind] > max_others or too_large_to_read.has(kind) {
      name = rules.kinds[kind]
      fail Mistake {
        message: "the limit for `{name}` can't be above {max_others.with_commas()}. "
          + "Use --up-to {name}=N to set a lower one",
      }
    }
  }

  limits
}

fn parse_limit(digits: Str?) -> Limit? { Limit.of(try (try digits).to_int()) }

fn is_number(digits: Str?) -> Bool {
  digits is some(text) and not text.is_empty() and text.bytes.all(byte => byte.is_digit())
}

fn chosen_operations(rules: Rules, names: [Text]) -> List<Operation> {
  claim if succeeds {
    result == rules.operations.filter(operation => names.is_empty() or names.has(operation.name))
  }

  // A misspelled name can't make a run pass by leaving nothing to check.
  claim if succeeds {
    every name in names {
      any operation in result { operation.name == name }
    }
  }

  for name in names {
    if not rules.operations.any(operation => operation.name == name) {
      fail Mistake { message: "the file has no operation `{name}`" }
    }
  }

  rules.operations.filter(operation => names.is_empty() or names.has(operation.name))
}

// The operations that were named, or all of them if none was, in the file's order.
spec fn chosen_by(options: Options, rules: Rules) -> [Operation] {
  names = options.operation_names()
  rules.operations.filter(each => names.is_empty() or names.has(each.name))
}

// Whether a condition or a promise anywhere in the file has this name.
spec fn is_declared(name: Text, rules: Rules) -> Bool {
  (any condition in rules.conditions { condition.name == name })
    or (any shared in rules.promises { shared.name == name })
    or any operation in rules.operations {
      any own in operation.promises { own.name == name }
    }
}

// Whether every name is the file's, and each operation is still left with something to keep.
spec fn can_skip(skipped: [Text], operations: [Operation], rules: Rules) -> Bool {
  (every name in skipped { is_declared(name, rules) }) and every operation in operations {
    any obligation in obligations_of(rules, operation) {
      not skipped.has(obligation.statement.name)
    }
  }
}

fn validate_skipped(skipped: [Text], operations: [Operation], rules: Rules) {
  claim succeeds == can_skip(skipped, operations, rules)

  for name in skipped {
    is_named = has_name(rules.conditions, name)
      or has_name(rules.promises, name)
      or rules.operations.any(operation => has_name(operation.promises, name))
    if not is_named {
      fail Mistake { message: "the file has no condition or promise `{name}`" }
    }
  }

  for operation in operations {
    if rules.obligations(operation).all(obligation => skipped.has(obligation.statement.name)) {
      fail Mistake { message: "--skip leaves `{operation.name}` with nothing to keep" }
    }
  }
}

fn has_name(statements: [Statement], name: Str) -> Bool {
  statements.any(statement => statement.name == name)
}

fn run(options: Options) -> Verdict {
  claim if succeeds { check_all.calls.size == 1 }
  claim before check_all(operations, rules, limits, skipped) {
    last load returned loaded
      and rules == loaded
      and operations == chosen_by(options, rules)
      and follow_people(limits, rules, options)
      and skipped == options.skipped_names()
      and can_skip(skipped, operations, rules)
  }

  claim if succeeds {
    any load(path) returned rules {
      any limits_for(_, _) returned limits {
        chosen = chosen_by(options, rules)
        path == options.file.path()
          and follow_people(limits, rules, options)
          and not chosen.is_empty()
          and is_right(result, chosen, rules, limits, options.skipped_names())
      }
    }
  }

  rules = load(options.file.path())
  limits = limits_for(rules, options)
  operations = chosen_operations(rules, options.operation_names())
  skipped = options.skipped_names()
  validate_skipped(skipped, operations, rules)
  check_all(operations, rules, limits, skipped)
}

fn check_all(operations: [Operation], rules: Rules, limits: [Size], skipped: [Text]) -> Verdict {
  proved require is_well_kinded(rules),
    has_room_for(limits),
    every operation in operations { rules.operations.has(operation) }
  claim if succeeds { is_right(result, operations, rules, limits, skipped) }

  // What's skipped is printed first, then each operation's finding, in order, then any note, and
  // nothing else.
  claim never uses Stdout except [io.write_stdout]
  claim if succeeds { io.write_stdout.calls.size == 2 + operations.size }
  claim before io.write_stdout(text) {
    if io.write_stdout.calls.size == 0 {
      text == report.describe_skipped(skipped).bytes
    } else if io.write_stdout.calls.size <= operations.size {
      last search.check returned finding
        and operations.get(io.write_stdout.calls.size - 1) == finding.operation
        and finding.rules == rules
        and finding.limits == limits
        and finding.skipped == skipped
        and text == report.describe(finding).bytes
    } else if any search.check(_, _, _, _) returned finding { report.states_limits(finding) } {
      last most_people returned most
        and is_most_people(most, rules, limits)
        and text == report.shortfall_words(most, limits)
    } else {
      text.is_empty()
    }
  }

  io.write_stdout(report.describe_skipped(skipped))
  var worst = Verdict.clean, are_limits_stated = false
  for operation in operations {
    invariant are_limits_stated
      == any search.check(_, _, _, _) returned each { report.states_limits(each) }

    finding = search.check(rules, operation, limits, skipped)
    io.write_stdout(report.describe(finding))
    if report.states_limits(finding) { are_limits_stated = true }
    verdict = verdict_of(finding)
    if Int(verdict) > Int(worst) { worst = verdict }
  }

  // If nothing was kept, the search may have stopped far short of a limit that's out of reach.
  most = if are_limits_stated { most_people(rules, limits) } else { none }
  io.write_stdout(report.describe_shortfall(most, limits))
  worst
}

fn main() -> u8 {
  claim never uses Stdout except [check_all, cli.read, cli.report]

  // Once the command line has been read, the exit code is the verdict on it, or 2 if there's none.
  claim (cli.read<Options> failed _ and run never called)
    or (run failed _ and result == 2)
    or any cli.read<Options>(_) returned options {
      any run(given) returned verdict { identical(given, options) and result == verdict.exit_code }
    }

  options = cli.read<Options>("regcheck") catch e { return cli.report(e) }
  verdict = run(options) catch e {
    message = match e {
      scan.ParseError(at) => "{options.file.path()}:{at.line}:{at.column}: {at.message}"
      io.Error(error) => "regcheck: {error.unquoted()}"
      Mistake(mistake) => "regcheck: {mistake.message}"
    }

    return io.report(mistake_exit_code, system.unquoted_line(message))
  }

  verdict.exit_code
}
