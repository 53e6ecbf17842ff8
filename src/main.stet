import cli
import io
import scan
import system
import ./parser
import ./report
import ./rules { Operation, Rules, person }
import ./search { Finding }

// The search counts up to a limit, so one more than it has to be a Size too.
type Limit = Int where 0 <= it < 1 << 56

const default_people = 4
const default_others = 3

// Searches small invented populations for a valid state that one permitted operation makes invalid.
// Exits with 0 if all is clean, 1 if a condition breaks, 2 for a mistake in the command or the
// file, and 3 if nothing breaks but some operation can never run.
data Options {
  file: cli.File,                  // the relations, conditions and operations
  people: Limit = default_people,  // try every world of up to N people
  up_to: List<Text>,               // try up to N of another kind, in place of 3
  operations: List<Text>,          // check only the operations named this way
}

Options is cli.Cli {
  file as "FILE",
  people as "--people N",
  up_to as "--up-to KIND=N",
  operations as "--operation NAME"
}

// From best to worst. A run exits with the code of its worst operation.
table Verdict | exit_code: u8 {
  clean       | 0
  untested    | 3
  broken      | 1
}

const mistake_exit_code = 2

data Mistake { message: Text }

fn verdict_of(finding: Finding) -> Verdict {
  if finding.counterexamples.any(found => found is not none) { return :broken }
  if finding.is_ever_permitted { :clean } else { :untested }
}

fn load(path: Path) -> Rules {
  rules = parser.parse(io.read_text(path))
  if rules.conditions.is_empty() {
    fail Mistake { message: "the file has no conditions to check" }
  }

  if rules.operations.is_empty() {
    fail Mistake { message: "the file has no operations to check" }
  }

  rules
}

fn limits_for(rules: Rules, options: Options) -> List<Size> {
  var limits = List<Size>.filled(rules.kinds.size, default_others)
  limits[person] = options.people
  for setting in options.up_to {
    (name, digits) = setting.cut('=')
    limit = parse_limit(digits)
      else fail Mistake { message: "--up-to takes KIND=N, not `{setting}`" }
    kind = rules.kinds.find_where(known => known == name)
      else fail Mistake { message: "the file has no kind `{name}`" }
    if kind == person {
      fail Mistake { message: "use --people for the number of people" }
    }

    limits[kind] = limit
  }

  limits
}

fn parse_limit(digits: Str?) -> Limit? { Limit.of(try (try digits).to_int()) }

fn chosen_operations(rules: Rules, names: [Text]) -> List<Operation> {
  for name in names {
    if not rules.operations.any(operation => operation.name == name) {
      fail Mistake { message: "the file has no operation `{name}`" }
    }
  }

  rules.operations.filter(operation => names.is_empty() or names.has(operation.name))
}

fn run(options: Options) -> Verdict {
  rules = load(options.file.path())
  limits = limits_for(rules, options)
  var worst = Verdict.clean
  for operation in chosen_operations(rules, options.operations) {
    finding = search.check(rules, operation, limits)
    io.write_stdout(report.describe(finding))
    verdict = verdict_of(finding)
    if Int(verdict) > Int(worst) { worst = verdict }
  }

  worst
}

fn main() -> u8 {
  options = cli.read<Options>("regcheck") catch e { return cli.report(e) }
  verdict = run(options) catch e {
    message = match e {
      scan.ParseError(at) => "{options.file.path()}:{at.line}:{at.column}: {at.message}"
      io.Error(error) => "regcheck: {error.unquoted()}"
      Mistake(mistake) => "regcheck: {mistake.message}"
    }

    return io.report(mistake_exit_code, system.unquoted_line(message))
  }

  verdict.exit_code
}
