// Works out what the options and the rules file ask to have checked, and refuses any mistake in
// them.
import io
import unicode
import ./kinds { is_well_kinded }
import ./meaning { obligations_of }
import ./options { Limit, Options }
import ./parser
import ./population { has_room_for, max_others }
import ./rules { KindId, Operation, Rules, Statement, person }

const min_default_others = 3  // Other kinds go as far as people do, and at least this far.

// Stands for any number that's above every Limit. Unlike one that's only too high for its kind, it
// is refused even if a later --up-to names the same kind.
const too_large_to_read: Size = 1 << 56

pub data Mistake { message: Text }

pub fn load(path: Path) -> Rules {
  claim if succeeds { is_well_kinded(result) and not result.operations.is_empty() }
  claim if succeeds {
    every operation in result.operations { not obligations_of(result, operation).is_empty() }
  }

  rules = parser.parse(io.read_text(path))
  has_nothing_shared = rules.conditions.is_empty() and rules.promises.is_empty()
  if rules.operations.is_empty() {
    missing = if has_nothing_shared { "conditions" } else { "operations" }
    fail Mistake { message: "the file has no {missing} to check" }
  }

  for operation in rules.operations {
    if has_nothing_shared and operation.promises.is_empty() {
      fail Mistake {
        message: "the file has no conditions to check, and `{operation.name}` has no promise to keep",
      }
    }
  }

  rules
}

// Whether people have the limit that was given, and so does each kind that no --up-to names, unless
// that's below 3.
pub spec fn follow_people(limits: [Size], rules: Rules, options: Options) -> Bool {
  limits.size == rules.kinds.size
    and limits.get(person) == options.people
    and every kind in 1..rules.kinds.size {
      options.up_to.any(setting => unicode.nfc(setting.cut('=').0) == rules.kinds[kind])
        or limits[kind] == max(options.people, 3)
    }
}

pub fn limits_for(rules: Rules, options: Options) -> List<Size> {
  claim if succeeds {
    follow_people(result, rules, options) and has_room_for(result)
  }

  var limits = List<Size>.filled(rules.kinds.size, max(options.people, min_default_others))
  limits[person] = options.people
  for setting in options.up_to {
    (kind, limit) = read_up_to(setting, rules)
    if limits[kind] != too_large_to_read { limits[kind] = limit }
  }

  for kind in 1..limits.size {
    if limits[kind] > max_others {
      name = rules.kinds[kind]
      fail Mistake {
        message: "the limit for `{name}` can't be above {max_others.with_commas()}. "
          + "Use --up-to {name}=N to set a lower one",
      }
    }
  }

  limits
}

// Returns the kind and the limit in a setting such as `Address=2`.
fn read_up_to(setting: Str, rules: Rules) -> (KindId, Size) {
  (name, digits) = setting.cut('=')
  limit = read_limit(digits else "")
    else fail Mistake { message: "--up-to takes KIND=N, not `{setting}`" }
  kind = rules.kinds.find_where(known => known == unicode.nfc(name))
    else fail Mistake { message: "the file has no kind `{name}`" }
  if kind == person {
    fail Mistake { message: "use --people for the number of people" }
  }

  (kind, limit)
}

// Returns none unless the text is a number.
fn read_limit(text: Str) -> Size? {
  if text.to_int() is some(number) and Limit.of(number) is some(limit) { return limit }
  if text.is_empty() or not text.bytes.all(byte => byte.is_digit()) { return none }
  too_large_to_read
}

pub fn chosen_operations(rules: Rules, names: [Text]) -> List<Operation> {
  claim if succeeds {
    result == rules.operations.filter(operation => names.is_empty() or names.has(operation.name))
  }

  // A misspelled name can't make a run pass by leaving nothing to check.
  claim if succeeds {
    every name in names {
      any operation in result { operation.name == name }
    }
  }

  for name in names {
    if not rules.operations.any(operation => operation.name == name) {
      fail Mistake { message: "the file has no operation `{name}`" }
    }
  }

  rules.operations.filter(operation => names.is_empty() or names.has(operation.name))
}

// The operations that were named, or all of them if none was, in the file's order.
pub spec fn chosen_by(options: Options, rules: Rules) -> [Operation] {
  names = options.operation_names()
  rules.operations.filter(each => names.is_empty() or names.has(each.name))
}

// Whether a condition or a promise anywhere in the file has this name.
spec fn is_declared(name: Text, rules: Rules) -> Bool {
  (any condition in rules.conditions { condition.name == name })
    or (any shared in rules.promises { shared.name == name })
    or any operation in rules.operations {
      any own in operation.promises { own.name == name }
    }
}

// Whether every name is the file's, and each operation is still left with something to keep.
pub spec fn can_skip(skipped: [Text], operations: [Operation], rules: Rules) -> Bool {
  (every name in skipped { is_declared(name, rules) }) and every operation in operations {
    any obligation in obligations_of(rules, operation) {
      not skipped.has(obligation.statement.name)
    }
  }
}

pub fn validate_skipped(skipped: [Text], operations: [Operation], rules: Rules) {
  claim succeeds == can_skip(skipped, operations, rules)

  for name in skipped {
    is_named = has_name(rules.conditions, name)
      or has_name(rules.promises, name)
      or rules.operations.any(operation => has_name(operation.promises, name))
    if not is_named {
      fail Mistake { message: "the file has no condition or promise `{name}`" }
    }
  }

  for operation in operations {
    if rules.obligations(operation).all(obligation => skipped.has(obligation.statement.name)) {
      fail Mistake { message: "--skip leaves `{operation.name}` with nothing to keep" }
    }
  }
}

fn has_name(statements: [Statement], name: Str) -> Bool {
  statements.any(statement => statement.name == name)
}
