import cli
import io
import scan
import system
import ./checker { Verdict, check_all, is_right }
import ./options { Options }
import ./request {
  Mistake, can_skip, chosen_by, chosen_operations, follow_people, limits_for, load,
  validate_skipped,
}

const mistake_exit_code = 2

fn run(options: Options) -> Verdict {
  claim if succeeds { check_all.calls.size == 1 }
  claim before check_all(operations, rules, limits, skipped) {
    last load returned loaded
      and rules == loaded
      and operations == chosen_by(options, rules)
      and follow_people(limits, rules, options)
      and skipped == options.skipped_names()
      and can_skip(skipped, operations, rules)
  }

  claim if succeeds {
    any load(path) returned rules {
      any limits_for(_, _) returned limits {
        chosen = chosen_by(options, rules)
        path == options.file.path()
          and follow_people(limits, rules, options)
          and not chosen.is_empty()
          and is_right(result, chosen, rules, limits, options.skipped_names())
      }
    }
  }

  rules = load(options.file.path())
  limits = limits_for(rules, options)
  operations = chosen_operations(rules, options.operation_names())
  skipped = options.skipped_names()
  validate_skipped(skipped, operations, rules)
  check_all(operations, rules, limits, skipped)
}

fn main() -> u8 {
  claim never uses Stdout except [check_all, cli.read, cli.report]

  // Once the command line has been read, the exit code is the verdict on it, or 2 if there's none.
  claim (cli.read<Options> failed _ and run never called)
    or (run failed _ and result == 2)
    or any cli.read<Options>(_) returned options {
      any run(given) returned verdict { identical(given, options) and result == verdict.exit_code }
    }

  options = cli.read<Options>("regcheck") catch e { return cli.report(e) }
  verdict = run(options) catch e {
    message = match e {
      scan.ParseError(at) => "{options.file.path()}:{at.line}:{at.column}: {at.message}"
      io.Error(error) => "regcheck: {error.unquoted()}"
      Mistake(mistake) => "regcheck: {mistake.message}"
    }

    return io.report(mistake_exit_code, system.unquoted_line(message))
  }

  verdict.exit_code
}
