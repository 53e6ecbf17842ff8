import cli
import io
import scan
import system
import ./parser
import ./report
import ./rules { Rules, person }
import ./search { Finding }

const default_people = 4
const default_others = 3

// Searches small invented populations for a valid state that one permitted operation makes invalid.
// Exits with 0 if all is clean, 1 if a condition breaks, 2 for a mistake in the command or the
// file, and 3 if nothing breaks but some operation can never run.
data Options {
  file: cli.File,                 // the relations, conditions and operations
  people: Size = default_people,  // try every world of up to N people
}

Options is cli.Cli { file as "FILE", people as "--people N" }

// From best to worst. A run exits with the code of its worst operation.
table Verdict | exit_code: u8 {
  clean       | 0
  untested    | 3
  broken      | 1
}

const mistake_exit_code = 2

fn verdict_of(finding: Finding) -> Verdict {
  if finding.counterexamples.any(found => found is not none) { return :broken }
  if finding.is_ever_permitted { :clean } else { :untested }
}

fn load(path: Path) -> Rules {
  rules = parser.parse(io.read_text(path))
  if rules.conditions.is_empty() {
    fail Mistake { message: "the file has no conditions to check" }
  }

  if rules.operations.is_empty() {
    fail Mistake { message: "the file has no operations to check" }
  }

  rules
}

data Mistake { message: Text }

fn run(options: Options) -> Verdict {
  rules = load(options.file.path())
  var limits = List<Size>.filled(rules.kinds.size, default_others)
  limits[person] = options.people

  var worst = Verdict.clean
  for operation in rules.operations {
    finding = search.check(rules, operation, limits)
    io.write_stdout(report.describe(rules, operation, finding))
    verdict = verdict_of(finding)
    if Int(verdict) > Int(worst) { worst = verdict }
  }

  worst
}

fn main() -> u8 {
  options = cli.read<Options>("regcheck") catch e { return cli.report(e) }
  verdict = run(options) catch e {
    message = match e {
      scan.ParseError(at) => "{options.file.path()}:{at.line}:{at.column}: {at.message}"
      io.Error(error) => "regcheck: {error.unquoted()}"
      Mistake(mistake) => "regcheck: {mistake.message}"
    }

    return io.report(mistake_exit_code, system.unquoted_line(message))
  }

  verdict.exit_code
}
