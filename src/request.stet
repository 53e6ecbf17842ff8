// Works out what the options and the rules file ask to have checked, and refuses any mistake in
// them.
import io
import unicode
import ./kinds { is_well_kinded }
import ./meaning { obligations_of }
import ./options { Limit, Options }
import ./parser
import ./population { has_room_for, max_others }
import ./rules { KindId, Operation, Rules, Statement, person }

const min_default_others = 3  // Other kinds go as far as people do, and at least this far.

pub data Mistake { message: Text }

pub fn load(path: Path) -> Rules {
  claim if succeeds { is_well_kinded(result) and not result.operations.is_empty() }
  claim if succeeds {
    every operation in result.operations { not obligations_of(result, operation).is_empty() }
  }

  rules = parser.parse(io.read_text(path))
  if rules.conditions.is_empty() and rules.promises.is_empty() {
    message = "the file has no conditions to check"
    if rules.operations.is_empty() { fail Mistake { message } }
    if rules.operations.first_where(operation => operation.promises.is_empty()) is some(unbound) {
      fail Mistake { message: "{message}, and `{unbound.name}` has no promise to keep" }
    }
  }

  if rules.operations.is_empty() {
    fail Mistake { message: "the file has no operations to check" }
  }

  rules
}

// Whether people have the limit that was given, and so does each kind that no --up-to names, unless
// that's below 3.
pub spec fn follow_people(limits: [Size], rules: Rules, options: Options) -> Bool {
  limits.size == rules.kinds.size
    and limits.get(person) == options.people
    and every kind in 1..rules.kinds.size {
      options.up_to.any(setting => unicode.nfc(setting.cut('=').0) == rules.kinds[kind])
        or limits[kind] == max(options.people, 3)
    }
}

pub fn limits_for(rules: Rules, options: Options) -> List<Size> {
  claim if succeeds {
    follow_people(result, rules, options) and has_room_for(result)
  }

  var limits = List<Size>.filled(rules.kinds.size, max(options.people, min_default_others))
  limits[person] = options.people
  var too_large_to_read = Set<KindId>()
  for setting in options.up_to {
    (name, digits) = setting.cut('=')
    limit = parse_limit(digits)
    if limit is none and not is_number(digits) {
      fail Mistake { message: "--up-to takes KIND=N, not `{setting}`" }
    }

    kind = rules.kinds.find_where(known => known == unicode.nfc(name))
      else fail Mistake { message: "the file has no kind `{name}`" }
    if kind == person {
      fail Mistake { message: "use --people for the number of people" }
    }

    if limit is some(number) { limits[kind] = number } else { too_large_to_read.add(kind) }
  }

  for kind in 1..limits.size {
    if limits[kind] > max_others or too_large_to_read.has(kind) {
      name = rules.kinds[kind]
      fail Mistake {
        message: "the limit for `{name}` can't be above {max_others.with_commas()}. "
          + "Use --up-to {name}=N to set a lower one",
      }
    }
  }

  limits
}

fn parse_limit(digits: Str?) -> Limit? { Limit.of(try (try digits).to_int()) }

fn is_number(digits: Str?) -> Bool {
  digits is some(text) and not text.is_empty() and text.bytes.all(byte => byte.is_digit())
}

pub fn chosen_operations(rules: Rules, names: [Text]) -> List<Operation> {
  claim if succeeds {
    result == rules.operations.filter(operation => names.is_empty() or names.has(operation.name))
  }

  // A misspelled name can't make a run pass by leaving nothing to check.
  claim if succeeds {
    every name in names {
      any operation in result { operation.name == name }
    }
  }

  for name in names {
    if not rules.operations.any(operation => operation.name == name) {
      fail Mistake { message: "the file has no operation `{name}`" }
    }
  }

  rules.operations.filter(operation => names.is_empty() or names.has(operation.name))
}

// The operations that were named, or all of them if none was, in the file's order.
pub spec fn chosen_by(options: Options, rules: Rules) -> [Operation] {
  names = options.operation_names()
  rules.operations.filter(each => names.is_empty() or names.has(each.name))
}

// Whether a condition or a promise anywhere in the file has this name.
spec fn is_declared(name: Text, rules: Rules) -> Bool {
  (any condition in rules.conditions { condition.name == name })
    or (any shared in rules.promises { shared.name == name })
    or any operation in rules.operations {
      any own in operation.promises { own.name == name }
    }
}

// Whether every name is the file's, and each operation is still left with something to keep.
pub spec fn can_skip(skipped: [Text], operations: [Operation], rules: Rules) -> Bool {
  (every name in skipped { is_declared(name, rules) }) and every operation in operations {
    any obligation in obligations_of(rules, operation) {
      not skipped.has(obligation.statement.name)
    }
  }
}

pub fn validate_skipped(skipped: [Text], operations: [Operation], rules: Rules) {
  claim succeeds == can_skip(skipped, operations, rules)

  for name in skipped {
    is_named = has_name(rules.conditions, name)
      or has_name(rules.promises, name)
      or rules.operations.any(operation => has_name(operation.promises, name))
    if not is_named {
      fail Mistake { message: "the file has no condition or promise `{name}`" }
    }
  }

  for operation in operations {
    if rules.obligations(operation).all(obligation => skipped.has(obligation.statement.name)) {
      fail Mistake { message: "--skip leaves `{operation.name}` with nothing to keep" }
    }
  }
}

fn has_name(statements: [Statement], name: Str) -> Bool {
  statements.any(statement => statement.name == name)
}
